{
  "site/src/words.Say.page_name: Bilingual Public Notice Form": "Formulaire d’avis public bilingue",
  "site/src/words.Say.tagline: Write each field in both languages, in either order. Their dates, amounts, contacts and names are compared as you type.": "Rédigez chaque champ dans les deux langues, dans l’ordre qui vous convient. Les dates, montants, coordonnées et noms sont comparés à mesure.",
  "site/src/words.Say.title: Title": "Titre",
  "site/src/words.Say.places: Affected places": "Lieux touchés",
  "site/src/words.Say.deadlines: Deadlines": "Dates limites",
  "site/src/words.Say.fees: Fees": "Droits",
  "site/src/words.Say.instructions: Instructions": "Marche à suivre",
  "site/src/words.Say.half: {section} in {language, select, english {English} other {French}}": "{section} en {language, select, english {anglais} other {français}}",
  "site/src/words.Say.untitled: Untitled notice": "Avis sans titre",
  "site/src/words.Say.matching_facts: Facts that match": "Faits concordants",
  "site/src/words.Say.kind: {kind, select, date {Date} day_or_month {Day or month} time {Time} time_zone {Time zone} amount {Amount} percentage {Percentage} duration {Length of time} age {Age} measure {Measurement} phone {Phone number} email {E-mail address} link {Web address} postal_code {Postal code} reference {Reference} name {Official name} other {Number}}": "{kind, select, date {Date} day_or_month {Jour ou mois} time {Heure} time_zone {Fuseau horaire} amount {Montant} percentage {Pourcentage} duration {Durée} age {Âge} measure {Mesure} phone {Numéro de téléphone} email {Adresse courriel} link {Adresse Web} postal_code {Code postal} reference {Référence} name {Nom officiel} other {Nombre}}",
  "site/src/words.Say.differs: {kind} differs": "{kind} : les versions diffèrent",
  "site/src/words.Say.unclear: {kind} needs a look": "{kind} à vérifier",
  "site/src/words.Say.only_in: {kind} only in {language, select, english {English} other {French}}": "{kind} en {language, select, english {anglais} other {français}} seulement",
  "site/src/words.Say.not_mentioned: Not mentioned": "Aucune mention",
  "site/src/words.Say.change_to: Change to {words}": "Remplacer par {words}",
  "site/src/words.Say.reads_as: reads as {value}": "se lit {value}",
  "site/src/words.Say.bad_numeral: {language, select, english {English writes numbers like 1,250.50.} other {French writes numbers like 1 250,50.}}": "{language, select, english {En anglais, on écrit 1,250.50.} other {En français, on écrit 1 250,50.}}",
  "site/src/words.Say.no_such_time: There’s no such time.": "Cette heure n’existe pas.",
  "site/src/words.Say.no_half: Add a.m. or p.m.": "Ajoutez a.m. ou p.m.",
  "site/src/words.Say.no_such_date: There’s no such date.": "Cette date n’existe pas.",
  "site/src/words.Say.unknown_order: Spell out the month, so that nobody takes it for the day.": "Écrivez le mois en lettres pour qu’on ne le confonde pas avec le jour.",
  "site/src/words.Say.wrong_weekday: That date is a {actual}.": "Cette date tombe un {actual}.",
  "site/src/words.Say.untranslated: The official name in this language is {name}.": "Dans cette langue, le nom officiel est {name}.",
  "site/src/words.Say.empty: Empty": "Vide",
  "site/src/words.Say.missing: {language, select, english {English} other {French}} is missing": "{language, select, english {Anglais} other {Français}} manquant",
  "site/src/words.Say.stale: {language, select, english {English} other {French}} is stale": "{language, select, english {Anglais} other {Français}} périmé",
  "site/src/words.Say.conflicting: Facts differ": "Faits divergents",
  "site/src/words.Say.needs_reason: Needs a reason": "Motif requis",
  "site/src/words.Say.ready: Ready for review": "Prêt à réviser",
  "site/src/words.Say.approved: Approved": "Approuvé",
  "site/src/words.Say.changed_since: The {source, select, english {English has changed since the French} other {French has changed since the English}} was written": "{source, select, english {L’anglais a changé depuis la rédaction du français} other {Le français a changé depuis la rédaction de l’anglais}}",
  "site/src/words.Say.what_changed: What changed in the {source, select, english {English} other {French}}": "Ce qui a changé en {source, select, english {anglais} other {français}}",
  "site/src/words.Say.still_right: The {language, select, english {English} other {French}} is still right": "{language, select, english {L’anglais} other {Le français}} reste exact",
  "site/src/words.Say.approve: Approve": "Approuver",
  "site/src/words.Say.approve_section: Approve {name}": "Approuver {name}",
  "site/src/words.Say.leave_out: Leave out": "Omettre",
  "site/src/words.Say.leave_out_section: Leave out {name}": "Omettre {name}",
  "site/src/words.Say.withdraw: Withdraw": "Retirer",
  "site/src/words.Say.withdraw_section: Withdraw approval of {name}": "Retirer l’approbation : {name}",
  "site/src/words.Say.why_different: If the difference is intended, say why": "Si la différence est voulue, dites pourquoi",
  "site/src/words.Say.sample_reason: Such as “each language has its own address”": "Par exemple, « chaque langue a sa propre adresse »",
  "site/src/words.Say.accepted_because: Accepted because: {reason}": "Motif de l’acceptation : {reason}",
  "site/src/words.Say.reviewer: Reviewer’s name": "Révision par",
  "site/src/words.Say.form: Form": "Formulaire",
  "site/src/words.Say.preview: Preview": "Aperçu",
  "site/src/words.Say.review: Review": "Révision",
  "site/src/words.Say.approved_count: {count} of 5 approved": "Approuvés : {count} sur 5",
  "site/src/words.Say.finalize: Finalize both notices": "Finaliser les deux avis",
  "site/src/words.Say.still_to_approve: Still to approve: {names}": "Reste à approuver : {names}",
  "site/src/words.Say.locked: Both notices are final, so the form is locked.": "Les deux avis sont définitifs; le formulaire est donc verrouillé.",
  "site/src/words.Say.reopen: Reopen": "Rouvrir",
  "site/src/words.Say.reopen_question: Reopen both notices?": "Rouvrir les deux avis?",
  "site/src/words.Say.reopen_detail: The English and the French both become drafts, until you finalize them as a new version.": "L’anglais et le français redeviennent des ébauches, jusqu’à ce que vous en finalisiez une nouvelle version.",
  "site/src/words.Say.reopen_both: Reopen both": "Rouvrir les deux",
  "site/src/words.Say.draft_heading: Two drafts": "Deux ébauches",
  "site/src/words.Say.draft_detail: They become final together, once every pair is approved.": "Elles deviennent définitives ensemble, une fois chaque paire approuvée.",
  "site/src/words.Say.final_heading: Both notices are final": "Les deux avis sont définitifs",
  "site/src/words.Say.final_detail: Every download, copy and printout has both languages.": "Chaque fichier, copie ou impression contient les deux langues.",
  "site/src/words.Say.lapsed: Pairs that no longer stand approved: {names}": "Paires dont l’approbation ne tient plus : {names}",
  "site/src/words.Say.lapsed_detail: A difference was found after these notices became final. The form shows it.": "Une différence a été relevée depuis que ces avis sont définitifs. Le formulaire l’indique.",
  "site/src/words.Say.download: Download": "Télécharger",
  "site/src/words.Say.copy_both: Copy text": "Copier le texte",
  "site/src/words.Say.print: Print": "Imprimer",
  "site/src/words.Say.copied: Both notices were copied.": "Les deux avis ont été copiés.",
  "site/src/words.Say.not_copied: This browser wouldn’t copy them. Try Download.": "Ce navigateur a refusé de les copier. Essayez de les télécharger.",
  "site/src/words.Say.all_notices: All notices": "Tous les avis",
  "site/src/words.Say.kept_here: They’re saved in this browser, and nowhere else.": "Ils sont enregistrés dans ce navigateur, et nulle part ailleurs.",
  "site/src/words.Say.unreadable: The notices that are saved in this browser can’t be read, so this is the example. Any change that you make will set them aside. Ask whoever runs this page to recover them.": "Les avis enregistrés dans ce navigateur sont illisibles; voici donc l’exemple. Toute modification les mettra de côté. Demandez à la personne responsable de cette page de les récupérer.",
  "site/src/words.Say.new_notice: New notice": "Nouvel avis",
  "site/src/words.Say.no_notices: There are no notices yet.": "Il n’y a pas encore d’avis.",
  "site/src/words.Say.none_open: No notice is open. Start a new one, or choose one from All notices.": "Aucun avis n’est ouvert. Créez-en un ou choisissez-en un dans Tous les avis.",
  "site/src/words.Say.notice: Notice": "Avis",
  "site/src/words.Say.status: Status": "État",
  "site/src/words.Say.final: Final": "Définitif",
  "site/src/words.Say.stale_translations: Stale translations": "Traductions périmées",
  "site/src/words.Say.stale_in: {language, select, english {English} other {French}}: {names}": "{language, select, english {Anglais} other {Français}} : {names}",
  "site/src/words.Say.actions: Actions": "Actions",
  "site/src/words.Say.duplicate: Duplicate": "Dupliquer",
  "site/src/words.Say.duplicate_notice: Duplicate {title}": "Dupliquer {title}",
  "site/src/words.Say.duplicated: Duplicated. This is the new draft.": "Avis dupliqué. Voici la nouvelle ébauche.",
  "site/src/words.Say.delete: Delete": "Supprimer",
  "site/src/words.Say.delete_notice: Delete {title}": "Supprimer {title}",
  "site/src/words.Say.delete_question: Delete “{title}”?": "Supprimer « {title} »?",
  "site/src/words.Say.delete_detail: Both languages will be deleted. This can’t be undone.": "Les deux langues seront supprimées. Cette action est irréversible.",
  "site/src/words.Say.names: Official names": "Noms officiels",
  "site/src/words.Say.names_detail: A place or an office is compared only if it’s listed here. Adding or removing one withdraws the approval of any draft’s pair that mentions it.": "Un lieu ou un organisme n’est comparé que s’il figure ici. En ajouter ou en retirer un annule l’approbation de toute paire qui le mentionne dans une ébauche.",
  "site/src/words.Say.english_name: English name": "Nom anglais",
  "site/src/words.Say.french_name: French name": "Nom français",
  "site/src/words.Say.add_name: Add name": "Ajouter le nom",
  "site/src/words.Say.name_added: The name was added.": "Le nom a été ajouté.",
  "site/src/words.Say.remove_name: Remove {name}": "Retirer {name}",
  "site/src/words.Say.name_refused: {why, select, incomplete {Give the name in both languages.} listed {That name is already listed.} other {The two names give different dates, times or amounts.}}": "{why, select, incomplete {Donnez le nom dans les deux langues.} listed {Ce nom figure déjà dans la liste.} other {Les deux noms donnent des dates, des heures ou des montants différents.}}",
  "site/src/words.Say.english: English": "Anglais",
  "site/src/words.Say.french: French": "Français",
  "site/src/words.Say.reordered: {kind}: the same values come in a different order. Check that each goes with the right thing.": "{kind} : les mêmes valeurs figurent dans un autre ordre. Vérifiez que chacune est à sa place.",
  "site/src/words.Say.same_words: The two halves have the same words. Has one been translated?": "Les deux versions sont identiques. Manque-t-il la traduction?",
  "site/src/words.Say.unlisted: Not listed, so not compared: {names}.": "Hors de la liste, donc sans comparaison : {names}.",
  "site/src/words.Say.add_official_name: Add an official name": "Ajouter un nom officiel",
  "site/src/words.Say.must_match: Dates, times and amounts have to match": "Dates, heures et montants doivent concorder",
  "site/src/words.Say.example_note: This notice is a made-up example.": "Cet avis est un exemple fictif.",
  "site/src/words.Say.left_out: Left out": "Omis",
  "site/src/words.Say.save_copy: Save a working copy": "Enregistrer une copie de travail",
  "site/src/words.Say.too_large: That file is over 5 MB, so it can’t be opened.": "Ce fichier dépasse 5 Mo; il ne peut donc pas être ouvert.",
  "site/src/words.Say.open_copy: Open a working copy": "Ouvrir une copie de travail",
  "site/src/words.Say.not_a_copy: That file is damaged, or isn’t a working copy. Nothing was changed.": "Ce fichier est endommagé ou n’est pas une copie de travail. Rien n’a été modifié.",
  "site/src/words.Say.final_here: This notice is final here, so nothing was changed. Reopen it, and then open the file again.": "Cet avis est définitif ici; rien n’a donc été modifié. Rouvrez-le, puis ouvrez de nouveau le fichier.",
  "site/src/words.Say.nothing_new: This file has nothing new, so nothing was changed.": "Ce fichier ne contient rien de nouveau; rien n’a donc été modifié.",
  "site/src/words.Say.will_add: “{title}” will be added as a new notice. Nothing changes until you accept.": "« {title} » sera ajouté comme nouvel avis. Rien ne change tant que vous n’acceptez pas.",
  "site/src/words.Say.will_merge: The file will be merged into “{title}”. Nothing changes until you accept.": "Le fichier sera fusionné avec « {title} ». Rien ne change tant que vous n’acceptez pas.",
  "site/src/words.Say.will_note: This file has nothing new for any pair of “{title}”. Accepting only notes that you’ve seen the other copy’s work.": "Ce fichier n’apporte rien de nouveau aux paires de « {title} ». L’accepter indique seulement que vous avez vu le travail fait dans l’autre copie.",
  "site/src/words.Say.changed_meanwhile: Another tab has just made a change, so this is shown afresh. Look it over again.": "Un autre onglet vient de faire une modification; cet aperçu a donc été refait. Relisez-le.",
  "site/src/words.Say.no_change: No change": "Aucun changement",
  "site/src/words.Say.becomes: becomes": "devient",
  "site/src/words.Say.needs_choice: Needs a choice": "Choix requis",
  "site/src/words.Say.choose_half: {half}: which words should stay?": "{half} : quel texte faut-il garder?",
  "site/src/words.Say.in_this_browser: In this browser": "Dans ce navigateur",
  "site/src/words.Say.in_the_file: In the file": "Dans le fichier",
  "site/src/words.Say.choose_first: Make each choice before you accept.": "Faites chaque choix avant d’accepter.",
  "site/src/words.Say.name_to_add: Will be added": "Sera ajouté",
  "site/src/words.Say.name_skipped: Skipped": "Ignoré",
  "site/src/words.Say.names_withdraw: Adding names withdraws approvals in “{title}”: {names}": "L’ajout de noms retire des approbations dans « {title} » : {names}",
  "site/src/words.Say.last_version: It was last finalized as version {number}.": "Sa dernière version définitive porte le numéro {number}.",
  "site/src/words.Say.accept: Accept": "Accepter",
  "site/src/words.Say.cancel: Cancel": "Annuler",
  "site/src/words.Say.close: Close": "Fermer",
  "site/src/words.Say.copy_accepted: The working copy was accepted.": "La copie de travail a été acceptée.",
  "deps/extra/data_table/data_table.Say.table_search: Search": "Rechercher",
  "deps/extra/data_table/data_table.Say.table_filter: Filter by {column}": "Filtrer par {column}",
  "deps/extra/data_table/data_table.Say.table_filter_in_use: Filter by {column} ({count, number})": "Filtrer par {column} ({count, number})",
  "deps/extra/data_table/data_table.Say.table_yes: Yes": "Oui",
  "deps/extra/data_table/data_table.Say.table_no: No": "Non",
  "deps/extra/data_table/data_table.Say.table_number: {n, number}": "{n, number}",
  "deps/extra/data_table/data_table.Say.table_reset: Reset": "Réinitialiser",
  "deps/extra/data_table/data_table.Say.table_columns: Columns": "Colonnes",
  "deps/extra/data_table/data_table.Say.table_resize: Resize {column}": "Redimensionner {column}",
  "deps/extra/data_table/data_table.Say.table_sort: Sort by": "Trier par",
  "deps/extra/data_table/data_table.Say.table_unsorted: Default order": "Ordre par défaut",
  "deps/extra/data_table/data_table.Say.table_ascending: {column}, ascending": "{column}, ordre croissant",
  "deps/extra/data_table/data_table.Say.table_descending: {column}, descending": "{column}, ordre décroissant",
  "deps/extra/data_table/data_table.Say.table_sort_rank: {column}, sort {rank, number}": "{column}, tri {rank, number}",
  "deps/extra/data_table/data_table.Say.table_blank: (blank)": "(vide)",
  "deps/extra/data_table/data_table.Say.table_loading: Loading…": "Chargement…",
  "deps/extra/data_table/data_table.Say.table_no_rows: Nothing here yet": "Rien pour l’instant",
  "deps/extra/data_table/data_table.Say.table_no_matches: No results": "Aucun résultat",
  "deps/extra/data_table/data_table.Say.table_no_matches_hint: Try other words, or fewer filters.": "Essayez d’autres mots ou moins de filtres.",
  "deps/extra/data_table/data_table.Say.table_clear_filters: Clear filters": "Effacer les filtres",
  "deps/extra/data_table/data_table.Say.table_select_row: Select {row}": "Sélectionner {row}",
  "deps/extra/data_table/data_table.Say.table_select_page: Select all rows shown": "Sélectionner les lignes affichées",
  "deps/extra/data_table/data_table.Say.table_select_all: Select all {total, number}": "Sélectionner les {total, number}",
  "deps/extra/data_table/data_table.Say.table_selected: {count, number} of {total, number} selected": "Sélection : {count, number} sur {total, number}",
  "deps/extra/data_table/data_table.Say.table_clear_selection: Clear selection": "Annuler la sélection",
  "deps/extra/data_table/data_table.Say.table_showing: {first, number}–{last, number} of {total, number}": "{first, number}–{last, number} sur {total, number}",
  "deps/extra/data_table/data_table.Say.table_page_size: Rows per page": "Lignes par page",
  "deps/extra/data_table/pagination.Say.pagination_pages: Pages": "Pages",
  "deps/extra/data_table/pagination.Say.pagination_page: Page {page, number}": "Page {page, number}",
  "deps/extra/data_table/pagination.Say.pagination_number: {page, number}": "{page, number}",
  "deps/extra/data_table/pagination.Say.pagination_previous: Previous page": "Page précédente",
  "deps/extra/data_table/pagination.Say.pagination_next: Next page": "Page suivante",
  "deps/extra/diff_view/diff_view.Say.layout: Layout": "Disposition",
  "deps/extra/diff_view/diff_view.Say.inline_layout: Inline": "En ligne",
  "deps/extra/diff_view/diff_view.Say.side_by_side: Side by side": "Côte à côte",
  "deps/extra/diff_view/diff_view.Say.file_count: {count, plural, one {# file} other {# files}}": "{count, plural, one {# fichier} other {# fichiers}}",
  "deps/extra/diff_view/diff_view.Say.counts: {added, number} added, {removed, number} removed": "Ajouts : {added, number}, suppressions : {removed, number}",
  "deps/extra/diff_view/diff_view.Say.unfold: Show {count, number} unchanged lines": "Afficher {count, number} lignes inchangées",
  "deps/extra/diff_view/diff_view.Say.added: Added": "Ajouté",
  "deps/extra/diff_view/diff_view.Say.removed: Removed": "Supprimé",
  "deps/extra/diff_view/diff_view.Say.new_file: New": "Nouveau",
  "deps/extra/diff_view/diff_view.Say.deleted_file: Deleted": "Supprimé",
  "deps/extra/diff_view/diff_view.Say.no_newline: No newline at the end": "Aucun saut de ligne à la fin",
  "deps/extra/diff_view/diff_view.Say.no_changes: No changes": "Aucune modification",
  "deps/extra/diff_view/diff_view.Say.not_a_patch: This text isn't a patch that can be shown.": "Ce texte n’est pas un correctif affichable.",
  "deps/extra/diff_view/diff_view.Say.changed_count: {count, plural, =0 {No changes} one {# paragraph changed} other {# paragraphs changed}}": "{count, plural, =0 {Aucune modification} one {# paragraphe modifié} other {# paragraphes modifiés}}",
  "deps/extra/diff_view/diff_view.Say.whole_text: Show the whole text": "Afficher tout le texte",
  "deps/extra/diff_view/diff_view.Say.unfold_paragraphs: Show {count, number} unchanged paragraphs": "Afficher {count, number} paragraphes inchangés",
  "deps/extra/diff_view/diff_view.Say.paragraph_added: {kind} added": "Ajout : {kind}",
  "deps/extra/diff_view/diff_view.Say.paragraph_removed: {kind} removed": "Suppression : {kind}",
  "deps/extra/diff_view/diff_view.Say.moved_away: Moved from here": "Déplacé d’ici",
  "deps/extra/diff_view/diff_view.Say.moved_here: Moved to here": "Déplacé ici",
  "deps/extra/diff_view/diff_view.Say.kind_changed: {old_kind} changed to {new_kind}": "{old_kind} devient {new_kind}",
  "deps/extra/diff_view/diff_view.Say.split: Paragraph split": "Paragraphe scindé",
  "deps/extra/diff_view/diff_view.Say.joined: Paragraphs joined": "Paragraphes fusionnés",
  "deps/extra/diff_view/diff_view.Say.space_added: Space added": "Espace ajoutée",
  "deps/extra/diff_view/diff_view.Say.space_removed: Space removed": "Espace supprimée",
  "deps/extra/diff_view/diff_view.Say.space_changed: Kind of space changed": "Type d’espace modifié",
  "deps/extra/diff_view/diff_view.Say.old_label: (was {label})": "(auparavant {label})",
  "deps/extra/diff_view/diff_view.Say.mark_added: {mark} added": "Ajout : {mark}",
  "deps/extra/diff_view/diff_view.Say.mark_removed: {mark} removed": "Suppression : {mark}",
  "deps/extra/diff_view/diff_view.Say.blank_line: Blank line": "Ligne vide",
  "deps/extra/diff_view/diff_view.Say.paragraph: Paragraph": "Paragraphe",
  "deps/extra/diff_view/diff_view.Say.heading: {level, plural, =1 {Heading} other {Level # heading}}": "{level, plural, =1 {Titre} other {Titre de niveau #}}",
  "deps/extra/diff_view/diff_view.Say.bullet: {level, plural, =1 {Bulleted item} other {Level # bulleted item}}": "{level, plural, =1 {Puce} other {Puce de niveau #}}",
  "deps/extra/diff_view/diff_view.Say.numbered: {level, plural, =1 {Numbered item} other {Level # numbered item}}": "{level, plural, =1 {Élément numéroté} other {Élément numéroté de niveau #}}",
  "deps/extra/diff_view/diff_view.Say.quote: Quote": "Citation",
  "deps/extra/diff_view/diff_view.Say.code: Code": "Code",
  "deps/extra/diff_view/diff_view.Say.bold: Bold": "Gras",
  "deps/extra/diff_view/diff_view.Say.italic: Italic": "Italique",
  "deps/extra/diff_view/diff_view.Say.underline: Underline": "Souligné",
  "deps/extra/diff_view/diff_view.Say.strikethrough: Strikethrough": "Barré",
  "deps/extra/diff_view/diff_view.Say.link: Link to {address}": "Lien vers {address}",
  "document: Bilingual Public Notice Form": "Formulaire d’avis public bilingue",
  "text: This page changed before you could answer “{text}”": "Cette page a changé avant votre réponse à « {text} »",
  "text: Your changes couldn't be saved on this device.": "Vos modifications n’ont pas pu être enregistrées sur cet appareil.",
  "text: There's nothing at this address.": "Il n’y a rien à cette adresse.",
  "text: This page couldn't be brought up to date. It will keep trying.": "Cette page n’a pas pu être mise à jour. Elle réessaiera.",
  "text: Dismiss": "Fermer",
  "text: This isn't valid.": "Cette valeur n’est pas valide.",
  "text: This page has changed, and your text may not have been saved. You had typed: “{text}”": "Cette page a changé et votre texte n’a peut-être pas été enregistré. Vous aviez écrit : « {text} »",
  "text: That changed just as you pressed it, so nothing was done. Please check it and press again.": "Cet élément a changé au moment où vous l’activiez; rien n’a donc été fait. Vérifiez-le et réessayez.",
  "text: Something went wrong.": "Une erreur s’est produite.",
  "text: The server can't be reached. Please try again.": "Le serveur est injoignable. Veuillez réessayer.",
  "text: This page did not load fully.": "Cette page ne s’est pas chargée entièrement.",
  "text: Reload": "Recharger",
  "text: (what you haven't saved will be lost)": "(ce qui n’est pas enregistré sera perdu)",
  "text: A change wasn't kept, because its item has been closed, replaced or removed.": "Une modification n’a pas été conservée, car l’élément visé a été fermé, remplacé ou supprimé.",
  "text: Cancel": "Annuler",
  "text: OK": "OK",
  "text: Notifications": "Notifications",
  "text: This browser is too old for this page, so parts of it may not work.": "Ce navigateur est trop ancien; certaines parties de la page pourraient ne pas fonctionner."
}
