// Everything that the page says. Its French is in site/catalogs/fr.json.
import locale
import messages
import ./cabinet { NameRefusal }
import ./fact { Kind }
import ./language { Language }
import ./notice { Notice }
import ./section { Section }

pub table Say                               | text: Literal? {
  page_name                                 | `Bilingual Public Notice Form`
  tagline                                   | `Write each field in both languages, in either order. Their dates, amounts, contacts and names are compared as you type.`
  title                                     | `Title`
  places                                    | `Affected places`
  deadlines                                 | `Deadlines`
  fees                                      | `Fees`
  instructions                              | `Instructions`
  half(section: Text, language: Language)   | `{section} in {language, select, english {English} other {French}}`
  untitled                                  | `Untitled notice`
  matching_facts                            | `Facts that match`
  kind(kind: Kind)                          | `{kind, select, date {Date} day_or_month {Day or month} time {Time} time_zone {Time zone} amount {Amount} percentage {Percentage} duration {Length of time} age {Age} measure {Measurement} phone {Phone number} email {E-mail address} link {Web address} postal_code {Postal code} reference {Reference} name {Official name} other {Number}}`
  differs(kind: Text)                       | `{kind} differs`
  unclear(kind: Text)                       | `{kind} needs a look`
  only_in(kind: Text, language: Language)   | `{kind} only in {language, select, english {English} other {French}}`
  not_mentioned                             | `Not mentioned`
  change_to(words: Text)                    | `Change to {words}`
  reads_as(value: Text)                     | `reads as {value}`
  bad_numeral(language: Language)           | `{language, select, english {English writes numbers like 1,250.50.} other {French writes numbers like 1 250,50.}}`
  no_such_time                              | `There’s no such time.`
  no_half                                   | `Add a.m. or p.m.`
  no_such_date                              | `There’s no such date.`
  unknown_order                             | `Spell out the month, so that nobody takes it for the day.`
  wrong_weekday(actual: Text)               | `That date is a {actual}.`
  untranslated(name: Text)                  | `The official name in this language is {name}.`
  empty                                     | `Empty`
  missing(language: Language)               | `{language, select, english {English} other {French}} is missing`
  stale(language: Language)                 | `{language, select, english {English} other {French}} is stale`
  conflicting                               | `Facts differ`
  needs_reason                              | `Needs a reason`
  ready                                     | `Ready for review`
  approved                                  | `Approved`
  changed_since(source: Language)           | `The {source, select, english {English has changed since the French} other {French has changed since the English}} was written`
  what_changed(source: Language)            | `What changed in the {source, select, english {English} other {French}}`
  still_right(language: Language)           | `The {language, select, english {English} other {French}} is still right`
  approve                                   | `Approve`
  approve_section(name: Text)               | `Approve {name}`
  leave_out                                 | `Leave out`
  leave_out_section(name: Text)             | `Leave out {name}`
  withdraw                                  | `Withdraw`
  withdraw_section(name: Text)              | `Withdraw approval of {name}`
  why_different                             | `If the difference is intended, say why`
  sample_reason                             | `Such as “each language has its own address”`
  accepted_because(reason: Text)            | `Accepted because: {reason}`
  reviewer                                  | `Reviewer’s name`
  form                                      | `Form`
  preview                                   | `Preview`
  review                                    | `Review`
  approved_count(count: Int)                | `{count} of 5 approved`
  finalize                                  | `Finalize both notices`
  still_to_approve(names: Text)             | `Still to approve: {names}`
  locked                                    | `Both notices are final, so the form is locked.`
  reopen                                    | `Reopen`
  reopen_question                           | `Reopen both notices?`
  reopen_detail                             | `The English and the French both become drafts, until you finalize them as a new version.`
  reopen_both                               | `Reopen both`
  draft_heading                             | `Two drafts`
  draft_detail                              | `They become final together, once every pair is approved.`
  final_heading                             | `Both notices are final`
  final_detail                              | `Every download, copy and printout has both languages.`
  lapsed(names: Text)                       | `Pairs that no longer stand approved: {names}`
  lapsed_detail                             | `A difference was found after these notices became final. The form shows it.`
  download                                  | `Download`
  copy_both                                 | `Copy text`
  print                                     | `Print`
  copied                                    | `Both notices were copied.`
  not_copied                                | `This browser wouldn’t copy them. Try Download.`
  all_notices                               | `All notices`
  kept_here                                 | `They’re saved in this browser, and nowhere else.`
  unreadable                                | `The notices that are saved in this browser can’t be read, so this is the example. Any change that you make will set them aside. Ask whoever runs this page to recover them.`
  new_notice                                | `New notice`
  no_notices                                | `There are no notices yet.`
  none_open                                 | `No notice is open. Start a new one, or choose one from All notices.`
  notice                                    | `Notice`
  status                                    | `Status`
  final                                     | `Final`
  stale_translations                        | `Stale translations`
  stale_in(language: Language, names: Text) | `{language, select, english {English} other {French}}: {names}`
  actions                                   | `Actions`
  duplicate                                 | `Duplicate`
  duplicate_notice(title: Text)             | `Duplicate {title}`
  duplicated                                | `Duplicated. This is the new draft.`
  delete                                    | `Delete`
  delete_notice(title: Text)                | `Delete {title}`
  delete_question(title: Text)              | `Delete “{title}”?`
  delete_detail                             | `Both languages will be deleted. This can’t be undone.`
  names                                     | `Official names`
  names_detail                              | `A place or an office is compared only if it’s listed here. Adding or removing one withdraws the approval of any draft’s pair that mentions it.`
  english_name                              | `English name`
  french_name                               | `French name`
  add_name                                  | `Add name`
  name_added                                | `The name was added.`
  remove_name(name: Text)                   | `Remove {name}`
  name_refused(why: NameRefusal)            | `{why, select, incomplete {Give the name in both languages.} listed {That name is already listed.} other {The two names give different dates, times or amounts.}}`
  english                                   | `English`
  french                                    | `French`
  reordered(kind: Text)                     | `{kind}: the same values come in a different order. Check that each goes with the right thing.`
  same_words                                | `The two halves have the same words. Has one been translated?`
  unlisted(names: Text)                     | `Not listed, so not compared: {names}.`
  add_official_name                         | `Add an official name`
  must_match                                | `Dates, times and amounts have to match`
  example_note                              | `This notice is a made-up example.`
  left_out                                  | `Left out`
  save_copy                                 | `Save a working copy`
  too_large                                 | `That file is over 5 MB, so it can’t be opened.`
  open_copy                                 | `Open a working copy`
  not_a_copy                                | `That file is damaged, or isn’t a working copy. Nothing was changed.`
  final_here                                | `This notice is final here, so nothing was changed. Reopen it, and then open the file again.`
  nothing_new                               | `This file has nothing new, so nothing was changed.`
  will_add(title: Text)                     | `“{title}” will be added as a new notice. Nothing changes until you accept.`
  will_merge(title: Text)                   | `The file will be merged into “{title}”. Nothing changes until you accept.`
  will_note(title: Text)                    | `This file has nothing new for any pair of “{title}”. Accepting only notes that you’ve seen the other copy’s work.`
  changed_meanwhile                         | `Another tab has just made a change, so this is shown afresh. Look it over again.`
  no_change                                 | `No change`
  becomes                                   | `becomes`
  needs_choice                              | `Needs a choice`
  choose_half(half: Text)                   | `{half}: which words should stay?`
  in_this_browser                           | `In this browser`
  in_the_file                               | `In the file`
  choose_first                              | `Make each choice before you accept.`
  name_to_add                               | `Will be added`
  name_skipped                              | `Skipped`
  names_withdraw(title: Text, names: Text)  | `Adding names withdraws approvals in “{title}”: {names}`
  last_version(number: Int)                 | `It was last finalized as version {number}.`
  accept                                    | `Accept`
  cancel                                    | `Cancel`
  close                                     | `Close`
  copy_accepted                             | `The working copy was accepted.`
}

pub Say is translated

pub fn page_language() -> Language {
  if locale.language().starts_with("fr") { :french } else { :english }
}

pub fn section_name(section: Section) -> Text {
  say(match section {
    :title => :title
    :places => :places
    :deadlines => :deadlines
    :fees => :fees
    :instructions => :instructions
  })
}

// What a file or a message calls a notice. A draft that's on its way to a translator may have a
// title in only the other language. All notices doesn't use this, since it shows both titles.
pub fn title_of(notice: Notice) -> Text {
  title = notice.pair(:title)
  language = [page_language(), page_language().other()].first_where(it => title.is_written(it))
  title.texts.get(language else return say(:untitled))
}
