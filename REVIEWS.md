# Reviews

## 2027-01-09, at daadd6b

I compared about 300 pairs of phrases, and confirmed each bug in reading on the built page in
Chromium. I also tried duplicating (with double clicks at several widths, and of a stale notice that
had been merged), working copies (returned untouched, opened twice, cut short, and saved with storage
full), reopening, names added after finalizing, tables of up to 200 rows, and 20 random sessions.
Nothing panicked or lost words, and I found no fault in duplicating or in merging pairs. I added
nothing to the project's own tests of two tabs. Bugs 1 to 7 are all in how facts are read, and
README.md's Limits lists none of them.

### Bugs, worst first

Each input is the English half and then the French half of one pair, in a new notice.

1. **`16 h 30 heure locale` is read as 4 p.m., and the offered correction publishes the wrong time.**
   - Input: `Bids close at 4:30 p.m. local time` and `Clôture à 16 h 30 heure locale`.
   - Right: "Ready for review", since SPEC.md says that the same time always matches.
   - Seen: "Facts differ", with `16 h` as 4 p.m. and `30 heure` as 30 hours. After a click on "Change
     to 4 p.m.", the times match and only the 30 hours needs a reason. I gave one, and finalized
     `Bids close at 4 p.m. local time` beside `16 h 30`, though README.md says that nobody may
     override a time. `16 h 30 heure de Fredericton` is misread in the same way.

2. **`de 1 h à 4 h de l’après-midi` starts at 1 a.m.**
   - Input: `Open from 1 to 4 p.m.` and `Ouvert de 1 h à 4 h de l’après-midi`.
   - Right: "Ready for review". README.md says that a range passes its half of the day back across
     "à", and `de 1 à 4 h de l’après-midi` does match.
   - Seen: "Facts differ". After a click on "Change to 1 a.m.", the pair is "Ready for review", and I
     finalized `Open from 1 a.m. to 4 p.m.` beside that French with no warning. The first hour is also
     a.m. in `De 7 h à 9 h du soir` and `À 7 h et 9 h du soir`.

3. **Short months that differ aren't pointed out, unless they have a day or a year.**
   - Input: `Closed Nov.–Apr.` and `Fermé oct.–avr.` Also `Closed Jan. to Mar. 2027` and `Fermé de
     févr. à mars 2027`.
   - Right: a difference, as there is for `November–April` and `octobre–avril`. SPEC.md says that a
     different value never matches.
   - Seen: both are "Ready for review", with nothing pointed out. I finalized the first.

4. **Adding an official name hides a difference that was pointed out without it.**
   - Input: add the name `Highway 11` / `route 11`. Then write `Highway 11A is closed` and `La route
     11B est fermée`.
   - Right: "Needs a reason", with 11A against 11B, as it is before the name is added.
   - Seen: "Ready for review", with nothing pointed out, and I finalized it. `Highway 11A` also
     matches `route 11`.

5. **An amount that's marked American in brackets can match a Canadian one.**
   - Input: `Fee: $50 (U.S. funds)` and `Droits : 50 $`. Also `Fee: $50` and `Droits : 50 $ (en
     dollars américains)`.
   - Right: "Facts differ". README.md says that "U.S." in brackets after an amount makes it American.
   - Seen: both are "Ready for review". The correct French, `50 $ US`, gets "Facts differ", with an
     offer to change it to `50 $`.

6. **A minus sign is lost if a space follows it.**
   - Input: `Adjustment: $25` and `Rajustement : − 25 $`, with the real minus sign U+2212.
   - Right: "Facts differ", since one is a charge and the other a credit.
   - Seen: "Ready for review". The correct English, `−$25`, gets "Facts differ", with an offer to
     change it to `$25`.

7. **Correct translations can't be approved.** Each of these gives the same values in both halves, so
   it should be "Ready for review". Each gets "Facts differ", which no reason overrides.

   | English | French | What the page did |
   |-|-|-|
   | `Meet at Fire Station 3 at 7 p.m.` | `Rendez-vous à la caserne 3 à 19 h` | The French 3 is 3 a.m. |
   | `The fee rises in 2027 to $2,500` | `Les droits passent en 2027 à 2 500 $` | The French year is $2,027. |
   | `Reduced from $1,500 to $1,000` | `Réduit de 1 500 à 1 000 $` | `1 500` is no amount, though the 150 in `de 150 à 100 $` is. |
   | `$5, $10 or $15` | `5, 10 ou 15 $` | The French 5 is no amount. |
   | `July 1, 2027 hours: 9 a.m. to noon` | `Horaire du 1er juillet 2027 : de 9 h à midi` | The English year is 2,027 hours. A correction gives `July 1, 2027, 2027 hours`. |
   | `March 3, 4, 5, 2027` | `Les 3, 4, 5 mars 2027` | Only March 3 is a date. A correction gives `March 3, 2027, 4, 5, 2027`, though README.md says that none strands a list's days. |
   | `March 1 & 2, 2027` | `Les 1er et 2 mars 2027` | The same, and so with `March 1 thru 5, 2027`. |

8. **A file that was opened before brings back a name that has been removed.** This one is small, since
   the dialog shows the name first.
   - Input: browser A adds the name `Main Street` / `rue Main`, uses it in a draft, and sends that to
     B. B accepts it, and saves a working copy with no change. A opens that, and is told that it has
     nothing new. A removes the name, and opens the same file again.
   - Right: "nothing new". README.md says that a file which was opened before "doesn't even bring back
     a name that you've removed".
   - Seen: the dialog says that the name "Will be added", and accepting adds it.

### For the owner to decide

These look deliberate, or README.md names them. I tried each, and each could hurt someone.

- **Known gaps that are "Ready for review" with nothing pointed out:** `Tomorrow at 7 a.m.` and
  `Demain soir à 7 h`; `5 p.m.` and `17 h moins quart`; `$2 m` and `2 $`; `Mon., June 7` and `mar. 7
  juin`; `first Monday` and `deuxième lundi`; `03/04` and `04/03`; `4 p.m. Eastern` and `16 h, heure
  locale`; `o'neil@gnb.ca` and `d'neil@gnb.ca`. The page doesn't warn a reviewer of any of these.
- **What a value belongs to isn't compared.** `$5 per day` matches `5 $ par semaine`. Places, weekdays
  and measurements may change places with no reason asked, so `Moncton: $5`, `Dieppe: $10` matches
  `Dieppe : 5 $`, `Moncton : 10 $`, and two speed limits can be swapped.
- **Known misreadings block approval, and some offer a wrong correction.** `à une heure ultérieure` is
  1 a.m. `17 h deux samedis par mois` offers "Change to 5:02 p.m." for the English, and `Classe 1 120
  $` offers "Change to $1,120".
- **An old translation can pass as fresh.** In an approved pair, empty the English, add a space to the
  French, and then type different English: the pair is "Ready for review". Adding only a period to a
  stale half also freshens it.
- **A final notice in which a new name finds a difference still downloads,** with no warning in the
  file.
- **Two browsers can each issue a first edition of one notice,** with different words and no version
  number, since sending a working copy locks nothing.
- **Many differences in one paragraph slow every key, in any field.** With last year's dates in the
  French, 100 of them in one 4 KB paragraph cost 1.7 s a key, and 200 cost 6.5 s. The same 200 on
  lines of their own cost 0.2 s.
