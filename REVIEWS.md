# Reviews

Each review says what was true at its commit. Bugs 1 and 5 of the first have since been fixed. So have
bugs 1 to 3 of the second, and the currency in its bug 5. README.md's Limits gives what's still open.

## 2027-01-09, at daadd6b

I compared about 300 pairs of phrases, and confirmed each bug in reading on the built page in
Chromium. I also tried duplicating (with double clicks at several widths, and of a stale notice that
had been merged), working copies (returned untouched, opened twice, cut short, and saved with storage
full), reopening, names added after finalizing, tables of up to 200 rows, and 20 random sessions.
Nothing panicked or lost words, and I found no fault in duplicating or in merging pairs. I added
nothing to the project's own tests of two tabs. Bugs 1 to 7 are all in how facts are read, and
README.md's Limits lists none of them.

### Bugs, worst first

Each input is the English half and then the French half of one pair, in a new notice.

1. **`16 h 30 heure locale` is read as 4 p.m., and the offered correction publishes the wrong time.**
   - Input: `Bids close at 4:30 p.m. local time` and `Clôture à 16 h 30 heure locale`.
   - Right: "Ready for review", since SPEC.md says that the same time always matches.
   - Seen: "Facts differ", with `16 h` as 4 p.m. and `30 heure` as 30 hours. After a click on "Change
     to 4 p.m.", the times match and only the 30 hours needs a reason. I gave one, and finalized
     `Bids close at 4 p.m. local time` beside `16 h 30`, though README.md says that nobody may
     override a time. `16 h 30 heure de Fredericton` is misread in the same way.

2. **`de 1 h à 4 h de l’après-midi` starts at 1 a.m.**
   - Input: `Open from 1 to 4 p.m.` and `Ouvert de 1 h à 4 h de l’après-midi`.
   - Right: "Ready for review". README.md says that a range passes its half of the day back across
     "à", and `de 1 à 4 h de l’après-midi` does match.
   - Seen: "Facts differ". After a click on "Change to 1 a.m.", the pair is "Ready for review", and I
     finalized `Open from 1 a.m. to 4 p.m.` beside that French with no warning. The first hour is also
     a.m. in `De 7 h à 9 h du soir` and `À 7 h et 9 h du soir`.

3. **Short months that differ aren't pointed out, unless they have a day or a year.**
   - Input: `Closed Nov.–Apr.` and `Fermé oct.–avr.` Also `Closed Jan. to Mar. 2027` and `Fermé de
     févr. à mars 2027`.
   - Right: a difference, as there is for `November–April` and `octobre–avril`. SPEC.md says that a
     different value never matches.
   - Seen: both are "Ready for review", with nothing pointed out. I finalized the first.

4. **Adding an official name hides a difference that was pointed out without it.**
   - Input: add the name `Highway 11` / `route 11`. Then write `Highway 11A is closed` and `La route
     11B est fermée`.
   - Right: "Needs a reason", with 11A against 11B, as it is before the name is added.
   - Seen: "Ready for review", with nothing pointed out, and I finalized it. `Highway 11A` also
     matches `route 11`.

5. **An amount that's marked American in brackets can match a Canadian one.**
   - Input: `Fee: $50 (U.S. funds)` and `Droits : 50 $`. Also `Fee: $50` and `Droits : 50 $ (en
     dollars américains)`.
   - Right: "Facts differ". README.md says that "U.S." in brackets after an amount makes it American.
   - Seen: both are "Ready for review". The correct French, `50 $ US`, gets "Facts differ", with an
     offer to change it to `50 $`.

6. **A minus sign is lost if a space follows it.**
   - Input: `Adjustment: $25` and `Rajustement : − 25 $`, with the real minus sign U+2212.
   - Right: "Facts differ", since one is a charge and the other a credit.
   - Seen: "Ready for review". The correct English, `−$25`, gets "Facts differ", with an offer to
     change it to `$25`.

7. **Correct translations can't be approved.** Each of these gives the same values in both halves, so
   it should be "Ready for review". Each gets "Facts differ", which no reason overrides.

   | English | French | What the page did |
   |-|-|-|
   | `Meet at Fire Station 3 at 7 p.m.` | `Rendez-vous à la caserne 3 à 19 h` | The French 3 is 3 a.m. |
   | `The fee rises in 2027 to $2,500` | `Les droits passent en 2027 à 2 500 $` | The French year is $2,027. |
   | `Reduced from $1,500 to $1,000` | `Réduit de 1 500 à 1 000 $` | `1 500` is no amount, though the 150 in `de 150 à 100 $` is. |
   | `$5, $10 or $15` | `5, 10 ou 15 $` | The French 5 is no amount. |
   | `July 1, 2027 hours: 9 a.m. to noon` | `Horaire du 1er juillet 2027 : de 9 h à midi` | The English year is 2,027 hours. A correction gives `July 1, 2027, 2027 hours`. |
   | `March 3, 4, 5, 2027` | `Les 3, 4, 5 mars 2027` | Only March 3 is a date. A correction gives `March 3, 2027, 4, 5, 2027`, though README.md says that none strands a list's days. |
   | `March 1 & 2, 2027` | `Les 1er et 2 mars 2027` | The same, and so with `March 1 thru 5, 2027`. |

8. **A file that was opened before brings back a name that has been removed.** This one is small, since
   the dialog shows the name first.
   - Input: browser A adds the name `Main Street` / `rue Main`, uses it in a draft, and sends that to
     B. B accepts it, and saves a working copy with no change. A opens that, and is told that it has
     nothing new. A removes the name, and opens the same file again.
   - Right: "nothing new". README.md says that a file which was opened before "doesn't even bring back
     a name that you've removed".
   - Seen: the dialog says that the name "Will be added", and accepting adds it.

### For the owner to decide

These look deliberate, or README.md names them. I tried each, and each could hurt someone.

- **Known gaps that are "Ready for review" with nothing pointed out:** `Tomorrow at 7 a.m.` and
  `Demain soir à 7 h`; `5 p.m.` and `17 h moins quart`; `$2 m` and `2 $`; `Mon., June 7` and `mar. 7
  juin`; `first Monday` and `deuxième lundi`; `03/04` and `04/03`; `4 p.m. Eastern` and `16 h, heure
  locale`; `o'neil@gnb.ca` and `d'neil@gnb.ca`. The page doesn't warn a reviewer of any of these.
- **What a value belongs to isn't compared.** `$5 per day` matches `5 $ par semaine`. Places, weekdays
  and measurements may change places with no reason asked, so `Moncton: $5`, `Dieppe: $10` matches
  `Dieppe : 5 $`, `Moncton : 10 $`, and two speed limits can be swapped.
- **Known misreadings block approval, and some offer a wrong correction.** `à une heure ultérieure` is
  1 a.m. `17 h deux samedis par mois` offers "Change to 5:02 p.m." for the English, and `Classe 1 120
  $` offers "Change to $1,120".
- **An old translation can pass as fresh.** In an approved pair, empty the English, add a space to the
  French, and then type different English: the pair is "Ready for review". Adding only a period to a
  stale half also freshens it.
- **A final notice in which a new name finds a difference still downloads,** with no warning in the
  file.
- **Two browsers can each issue a first edition of one notice,** with different words and no version
  number, since sending a working copy locks nothing.
- **Many differences in one paragraph slow every key, in any field.** With last year's dates in the
  French, 100 of them in one 4 KB paragraph cost 1.7 s a key, and 200 cost 6.5 s. The same 200 on
  lines of their own cost 0.2 s.

## 2027-01-09, second review, at 5960372

I looked where the review above didn't. The code hasn't changed since, so its eight bugs are still
open, and I don't repeat them. I compared about 250 more pairs of phrases, with contacts, units, pasted
line breaks and lists among them, and saw all that's below on the built page in Chromium.

I also tried two live tabs (typing in turn, deleting and reopening), a killed browser, unreadable and
full storage, dead keys, Undo, control characters and markup in a field, double clicks on Approve, a
correction and Remove, the French page on a phone, the download and the print styles, and up to 440
saved notices. Nothing panicked, and no words were lost without a warning. I tried no other browser.

### Bugs, worst first

Each input is the English half and then the French half of one pair, in a new notice. `⏎` is a line
break, and `⇥` is a tab.

1. **A line break cuts a value short, and the offered correction publishes the wrong one.** Text that's
   pasted from a PDF or an e-mail has such breaks, and README.md doesn't mention them.
   - Input: `Grants total $2⏎million a year` and `Les subventions totalisent 2 millions de dollars par
     an`. Also `Opens at 7 p.m.` and `Ouvre à 7 h⏎du soir`.
   - Right: "Ready for review", since SPEC.md says that the same amount or time always matches.
   - Seen: "Facts differ". After a click on "Change to 2 $" or "Change to 7 a.m.", the pair is "Ready for
     review". I finalized `$2⏎million a year` beside `2 $ par an`, and `7 a.m.` beside `7 h⏎du soir`.
     `May 3,⏎2027` against `3 mai⏎2028` needs only a reason, though nobody may override a date.

2. **911 and 811 can change places with nothing pointed out.**
   - Input: `Call 911 in an emergency, or 811 for advice` and `Composez le 811 en cas d’urgence, ou le
     911 pour des conseils`. It's the same with `9-1-1` and `8-1-1`.
   - Right: "Needs a reason", as it is with `555-0101` and `555-0102`. README.md says that phone numbers
     in another order need one.
   - Seen: "Ready for review", with no caution, and I finalized it.

3. **In the published notice, a tab can be too narrow to part two numbers.**
   - Input: `Class 10⇥$100` and `Classe 10⇥100 $`. README.md tells editors to put a tab there.
   - Right: a French notice in which the fee can be read as 100 $, which is what was approved.
   - Seen: the tab is 2.4 px wide in the preview and the download, where a space is 4.3 px, and 2 px in
     print. So the French looks like `Classe 10 100 $` or `Classe 10100 $`, beside a plain `$100` in the
     English. Which rows this hits depends on the font, and I had the page's fallback serif.

4. **Some common parts of the day are passed over, so an evening is read as a morning.**
   - Input: `Meet at 8 p.m.` and `Rendez-vous à 8 h dans la soirée`. Also `Closes at 4 p.m.` and `Ferme à
     4 h en fin d’après-midi`.
   - Right: "Ready for review". README.md says that a part of the day picks the hour that's in it.
   - Seen: "Facts differ". After a click on "Change to 8 a.m.", I finalized `Meet at 8 a.m.` beside that
     French with no warning. `4 a.m.` matches the second, and `8 a.m.` matches `8 h, le soir`.

5. **A scale or a currency in these wordings is dropped, so different amounts match.**
   - Input: `Budget: $5 million` and `Budget : 5 $ millions`. Also `Fee: $50 in U.S. dollars` and `Droits :
     50 $`, which has no brackets, unlike bug 5 above.
   - Right: the first is no conflict, or else is unclear. The second is "Facts differ".
   - Seen: the first offers "Change to $5", and I finalized `$5` beside `5 $ millions`. The second is
     "Ready for review". The correct `$2,500,000` and `2 millions 500 000 $` get "Facts differ" too, with
     an offer to change the English to `$500,000`.

6. **A list whose dashes have no space after them loses its dates and times.** README.md gives this only
   for the dash in `1 -4 p.m.`
   - Input: `Sessions:⏎-7 p.m.` and `Séances :⏎-20 h`. Also `-March 5⏎-April 6` and `-5 mars⏎-6 avril`.
   - Right: "Facts differ" for the first, and "Ready for review" for the second.
   - Seen: the first "Needs a reason", just as the correct `-19 h` does, for −7 against −20 hours. I gave
     one, and finalized it. The second gets "Facts differ", and can't be approved.

7. **An unlisted place gets no caution if it's the first word.**
   - Input, in Affected places: `Elgin and Alma` and `Minto et Alma`. Also `Minto (all wards)` and `Chipman
     (tous les quartiers)`.
   - Right: "Not listed, so not compared", as there is for `Alma and Elgin` and `Alma et Minto`. README.md
     says that places which aren't listed get a caution.
   - Seen: "Ready for review", with no caution. I finalized the first.

8. **A French range of dates with short months doesn't match its English.**
   - Input: `Jan. 5 to Feb. 6, 2027` and `Du 5 janv. au 6 févr. 2027`.
   - Right: "Ready for review". README.md says that linked dates share their year.
   - Seen: "Facts differ", since the first French date has no year. The one correction gives `Du 5
     janvier 2027. au 6 févr. 2027`, with a stray period, and that's "Ready for review".

9. **A working copy with new names freezes the page, for longer with each notice that's saved.**
   - Input: browser A has 300 final notices, each with about 2 KB in each language. It sends a draft to B,
     which adds 20 street names and lists them in the draft. Both change the French title. A opens B's
     file, chooses a title, and accepts.
   - Right: a second or so. Without the names, the file opens in 0.4 s, and names change no final notice.
   - Seen: 24 s to open it, 23 s for the choice and 23 s to accept. With 100 notices, opening such a
     file takes 8 s.

### For the owner to decide

These look deliberate, or README.md names them. I tried each, and each could hurt someone.

- **Units, letters and words that aren't read.** These are "Ready for review" with nothing pointed out,
  and Limits doesn't list them: `10 mg/L` and `10 µg/L`; `10 clear days` and `10 prochaines semaines`;
  `paragraph 12(1)(a), Schedule A, Phase II` and `l’alinéa 12(1)c), annexe B, phase III`. So are `Kent and
  York counties` and `comtés de Kent et de Carleton` in Instructions, though all three are official names.
- **Words that change a value from outside it also lead to wrong corrections.** For `one-half of one per
  cent` and `0,5 %`, a click on "Change to 1 %" doubles the French rate, and I finalized that. `11:59 p.m.`
  and `minuit moins une` get "Change to 12 a.m."
- **Days that are spelled out show as a match when they differ.** `the twenty-first day of May, 2027` and
  `le vingt-troisième jour de mai 2027` are "Ready for review", with "twenty = vingt" ticked.
- **More correct translations that no reason can approve:** `over the lunch hour` and `à l’heure du midi`;
  `5 per cent` and `5 p. cent`; `4-Mar-2027` and `4 mars 2027`; `the third of May 2027` and `le 3 mai 2027`.
- **An added name ignores case.** Adding `WHO` / `OMS` withdraws the approval of `People who live here must
  leave`, which then needs a reason.
- **A reason needn't be about the difference.** One that was typed for two phone numbers, and never used,
  is still in the field when that pair later differs in its counties. A zero-width space counts as a
  reason too.
