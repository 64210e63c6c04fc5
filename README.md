# Bilingual Public Notice Form

A form for writing a public notice in English and French at once. It reads the facts in each
language by that language's conventions, so `4:30 p.m.` matches `16 h 30` and `$1,250` matches
`1 250 $`, while `1,250 $` is pointed out as a dollar and a quarter.

It's a web page with no server, written in Stet. Stet's pages are experimental, and this one has
been tried only in Chromium.

    stet run              # serves it at http://127.0.0.1:8080
    stet test --scripts   # runs the tests, some of which need Chromium, and one Python
    stet prove            # proves the claims
    stet release          # writes site/dist, which works in any folder of a static host

## Using it

It opens on a made-up notice that has mistakes to find. The page itself is in both languages.

1. Fill each pair of fields, in either order. Facts are highlighted as you type.
2. Mend what differs. Where it can, the form offers to rewrite either half in its own style.
3. Approve each pair, or leave out one that doesn't apply, which then says "Left out". A title and
   instructions are required.
4. Finalize both notices, and then download, copy or print them.

**All notices** shows which translations are stale, and which final notices have been found to
differ. **Official names** lists the places and offices that are compared, and takes your own.
Everything is saved in this browser only. If what's saved can't be read, the page says so, and the
next change moves it to the key `cabinet.unread`.

## Starting from an earlier notice

In All notices, press **Duplicate** on a draft or a final notice. That opens a new draft with the same
ten halves, exactly as they're saved, and changes no other notice. If another tab has deleted the
original, nothing is made.

- **Its review starts over.** No approval, reviewer's label or reason comes along, and a pair that was
  left out is empty again. It has never been issued, so its first edition has no version number.
- **A stale half is still stale,** and the form still shows the revision that it has to follow.
  Duplicating translates nothing, so it's no way round that.
- **It ends work on a translation,** as writing in another pair does. So in a pair that has no
  conflict, changing either half of the duplicate makes the other stale.
- **It's a notice that was started separately.** Its working copies are never merged with the
  original's.

## Sending a draft, and taking it back

1. On the draft's form, press **Save a working copy**, and send the file however you like. A final
   notice has none until it's reopened.
2. The translator or reviewer presses **Open a working copy** in All notices, looks at what would
   change, and accepts. They work on the draft, save a working copy, and send that back or pass it on.
3. Open the file that comes back in the same way. You can go on working while it's away.

**The files aren't signed, so anyone who holds one could forge an approval.** Open only those that
come from someone you trust. A file has both languages, the earlier words that a revision is compared
with, the approvals with their reviewers, times and reasons, and the added names that the draft
mentions. One that's damaged, of another kind or over 5 MB (5,000,000 bytes) is refused.

- **A notice is known by where it started,** and not by its title. One that this browser lacks is
  added as it was saved. Two that were started separately are never merged, and nor are two browsers'
  examples.
- **Words merge half by half.** A half that one copy changed takes that copy's words, even if it was
  emptied. You choose if both changed it to different words, or if the page can't tell which is later,
  as when two browsers have each made the opposite choice. An edit that's undone is no change, unless
  the pair was approved or confirmed in between, or a working copy was saved or accepted.
- **Two halves that one copy had together are stale or fresh as they were there.** If neither copy
  had them and both are written, one is stale: the one that alone was empty or stale when the copies
  parted, or else the file's. If both had them, the later copy counts. Where neither is later, a stale
  half stays stale unless somebody has confirmed or approved those two halves. After files that
  changed the same pair have crossed in the mail, the copies may count as having parted at either.
- **Approving, leaving out, withdrawing and confirming travel with the two halves that they were
  about.** If both copies acted, each one's last act counts: a withdrawal wins, and of two approvals
  this browser's stays. An edit or a change of names withdraws an approval as the button does, and no
  file brings that approval back. One that arrives counts only while it stands by this browser's
  rules and names.
- **Names are added first,** just as if you'd typed them, and those that would be refused are skipped.
  So they can withdraw approvals here, but that doesn't count against a new one that comes with them.
- **A file never finalizes or reopens anything.** A notice that's final here refuses it, names and
  all. The higher of the two version numbers is kept.
- **A file with nothing new changes nothing.** One that was accepted before, or that a later
  accepted one has passed, doesn't even bring back a name that you've removed. If both copies did the
  same work, no pair changes, but you can accept the file so that it isn't asked about later.

## The rules

These three things are only tested, though the rules below depend on them.

- **Finding the facts in a sentence.** The proofs are about the facts that the form found, as it read
  them. If it misses or misreads one, a difference can go unnoticed, or a correction can be wrong.
  Limits, below, gives the known cases.
- **The screens.** That covers each field and button doing its job, what the page shows, and what two
  tabs do to each other.
- **Getting from a file to a merge.** The proofs cover merging two copies of a notice. They don't show
  that opening a working copy uses that merge, asks for each choice and passes on your answers, or that
  a notice which is new here is added as it was saved.

A *conflict* is a date, a time, an amount or a percentage that has no match in the other half.

### Comparing and correcting

| Rule | Proved | Also only tested |
|-|-|-|
| Any text can be read | Reading and comparing two texts never crashes, and always ends. Highlighting, offering a correction and working out a pair's status never crash. Each fact has the very words that were typed at its place, line breaks and all. Highlighting never alters the text that's shown. | That facts don't overlap, and that no digit is overlooked. Nothing limits how long a very long text takes. |
| The same amount, date or time matches, and a different one never does | Only equal values match, and no value is left unmatched in both halves unless it's ambiguous or invalid. With no conflict, the same dates, amounts and percentages were found in each half, as often. Once a number has been picked out, no digit of it is lost or moved, and the page's English and French ways of writing it give the same value. No two times on the 12-hour clock are taken for the same one. | Where a number starts and ends, which line breaks it crosses, and its currency, scale and half of the day. Also which meaning is picked where there are two, as for `4 heures` or a number that may be an age. |
| A day that repeats is pointed out if the other half lacks it | Every fact that was found is either matched or pointed out. | Which days repeat. |
| A one-click correction replaces the whole fact | It replaces the words that were found with the other half's fact, or with an official name. Nothing else changes, except that a period isn't doubled. A click does nothing if either half has changed since it was offered. | That the words which were found are the whole fact, and that the new words say its value. |
| A correction never undoes a match | This is checked on every click, by comparing the halves again. A click that fails the check changes nothing. | That each correction which is offered passes the check. |

### Approving and finalizing

| Rule | Proved | Also only tested |
|-|-|-|
| Editing either half withdraws the pair's approval | An approval is only ever of the two texts that are there now. An edit or a correction withdraws it, and leaves the other pairs alone. A pair gains one only by being approved, or from a working copy. | |
| A contact, a name, a time zone, an age or a day that differs needs a reason | A pair counts as approved just when it has an approval, no conflict, and a reason that was given for each difference and each change of order found now. Adding or removing a name withdraws the approval of each draft's pair that then reads differently. See the two exceptions below. | |
| Values in a different order need a reason | A pair counts as approved only with a reason that was given for each change of order found now. Order is compared only among dates, times, time zones, amounts, percentages, phone numbers, lengths of time and ages. The same two exceptions apply. | Finding that the order differs, and counting 211 to 911 among the phone numbers. |
| Stale translations are tracked | An edit to a pair that's approved makes the other half stale, unless it empties its own half. That half stays stale through corrections and changes to its own white space. It also stays stale through more edits to the first half, unless they undo the change or empty it. Only an edit, a correction, "still right" or a working copy changes what's stale. A stale pair can't be approved. | When a half goes stale in a pair that isn't approved at the time, as when one half is emptied and then retyped. Also which characters are white space. |
| Neither notice can be finalized alone | The two are finalized together, just when all five pairs count as approved by the saved names. No half is then missing or stale, and there's no conflict. Only a final notice can be issued, with the approved words of the same sections in both languages. | The download, the copied text and the printout that are made from those words, with their date, their version number and the gaps that their tabs leave. Also that a half of only invisible characters counts as missing. |
| A final notice is locked | No action on a final notice changes it, apart from reopening, which changes nothing else. It can still be deleted. | |

### Duplicates and working copies

To tell which of two copies is later, each keeps a record of the saves and changes that it has seen.
That this record stays true is only tested, with three browsers that pass files late and out of order.

| Rule | Proved | Also only tested |
|-|-|-|
| A duplicate starts with exactly the original's words, and with no approval | Duplicating adds one draft, with the same ten halves and the same ones stale. It has no approval, and has never been issued or sent. | When its halves go stale later. |
| Duplicating changes no notice that was already there | Each of them is just as it was, as are the names. If the original is gone, nothing changes at all. | That changing or deleting one afterward leaves the other alone. |
| Opening a file never loses words that the other copy hasn't seen, unless the editor chooses to | Each merged half has one copy's words. The other words are dropped only if that was the choice between those very two, or if the record shows that the first copy had seen them. No other notice's words change. | Which half wins, and that nothing is asked needlessly. |
| A translation of words that have since changed never arrives fresh | If both merged halves are written and neither is stale, then one copy had just those two together, with neither stale. | Which half is marked stale. |
| Opening a file never leaves a pair approved unless someone approved those two halves, and neither copy has withdrawn that | A merged pair's approval is one that a copy holds now, of exactly those two halves, and the other copy's record doesn't show it as withdrawn. Files aren't signed, so this takes the file at its word. | Which act wins if both copies acted. |
| A file never finalizes or reopens anything | Accepting one leaves every final notice as it was, and makes no other final. A merge keeps the higher version number. Either the notice is saved as it was worked out for the dialog, or nothing changes. | Adding its names, telling that it has nothing new, and refusing a damaged or large one. |

No index, sum or slice in the page's own code can fail, apart from counters that would have to pass
2⁶³. The proofs assume that Stet's libraries work as they say, and that memory doesn't run out.

The tests of reading try every minute of the day in several styles, and each way to write a time zone
against every other zone. They generate prices, tables, lists, ranges, ages, sentences and corrections,
wrap values over several lines, and try about 100 phrases that only look like a date, a time or an
amount. A test checks that a printout of the preview has just the two notices, with a stamp on a draft,
but not how it breaks into sheets. test/tabs.py measures the gaps that tabs leave in the preview and the
download, with screen and print styles, in the page's fonts and three others.

The rules about reasons have two exceptions:

- **A final notice stays final,** and can be downloaded, even if a new name or a newer reader finds
  a difference in it. The preview and All notices then say which pairs no longer stand approved, but
  the file, the copied text and the printout never do. The form shows each such pair as it stands,
  and once the notice is reopened, the pair has to be approved again.
- **The oldest approvals don't say which differences their reason was for.** One that has a reason
  is taken to cover whatever differs, even in its order, apart from a conflict. One that has none
  covers nothing.

## What the brief left open

- **Dates, times, amounts and percentages have to match** before a pair is approved. Nobody may
  override that for anything that's read as one, even wrongly, since rewording is the safer cost.
  Contacts, names, time zones, days that repeat, ages and other numbers may differ if the reviewer
  gives a reason, since each language may have its own phone line. One reason covers the differences
  that the pair has at the time.
- **Each mention needs its own match.** Identical halves get a caution, which doesn't hold up an
  approval. So do most unlisted places in Affected places.
- **Values that match in another order need a reason.** That goes for dates, times, time zones,
  amounts, percentages, phone numbers, lengths of time and ages, each among its own kind. An earlier
  reason for something else doesn't cover their order. 211, 311 and so on to 911 count among the phone
  numbers here, bare or written as `9-1-1`. That goes even for `Route 511`, but not with a unit or a
  currency.
- **What's ambiguous isn't guessed.** `03/04/2027`, an English `7:30` or `11:59`, a French `12.50 $`
  and a weekday that doesn't fit its date match nothing. One exception is French such as `jusqu’à
  4 heures`, which is a time or a length of time according to which of them the English gives.
  An English `1 – 4 p.m.` is settled by the French in the same way.
- **The half that's written second is the translation,** and working on it makes nothing stale.
  That ends once the pair is approved, or you write in another pair while this one has no conflict.
  From then on, changing either half makes the other stale, until that's edited or confirmed.
- **A change of white space alone leaves a stale half stale,** as does one of invisible characters. In
  any other half it's an edit like the rest, and withdraws the approval.
- **Undoing an edit doesn't bring its approval back.** Adding or removing an official name withdraws
  the approval of the drafts' pairs that mention it.
- **A name is refused if its two forms give different dates, times or amounts.** Nor is it read
  where it would end inside one of those, as `Pier 2` would in `pier 2 p.m.`
- **A final notice is locked.** Reopening it makes both languages drafts of a new version.
- **A tab leaves a gap of three spaces or more** in the preview, the download and the printout, even
  if that puts a column out of line. The saved and copied text keep the tab.

## How facts are read

Limits, below, gives the exceptions that are known.

- **A hyphen reads as a space** before a scale or a unit, as in `$2.5-million` and `10-per-cent`.
- **A tab, or two spaces or more, ends a number.** A unit or a word such as "million" may still
  follow, unless it starts a number of its own.
- **A single line break, with any spaces beside it, reads as one space** in three places: before a
  word that starts with a small letter, before a `$` or `%` that no digits follow on its line, and
  inside a date that then has its day, month and year. A correction replaces the whole value, break
  and all. A tab beside the break still ends a number.
- **For that, a date takes in the days that share its month or year,** as in `March 3 to 5, 2027`,
  though not across a break before a dash. It takes in a weekday on the line above if that fits it, or
  has a comma after it. It takes no day or year from another value, as in `$10-20` or `2026-27`.
- **"US", "U.S." or "USD" makes an amount American,** before it, after it or alone in brackets after
  it, as in `U.S. $50`, `$50 US` and `50 $ (US)`. So do `American dollars`, `É.-U.` and `des États-Unis`
  after it. The word "us" is no currency. Both ends of `US$10 to $20` are American, but `US$15 or
  $20` is one price in two currencies.
- **So do words such as `in U.S. funds` straight after it,** with or without brackets, and with or
  without "in" or "en". They are "US", "U.S." or "American" and then "funds", "dollars" or "currency",
  or else "dollars", "fonds" or "devises" and then "US", "américains" or "américaines". A correction
  replaces them too. In brackets that go on, as in `$50 (U.S. funds only)`, they count but have to be
  changed by hand.
- **A scale may be abbreviated,** as in `$40 K`, `$2 bn` and `2 Md$`. After a space, a single letter
  has to be a capital. One that a period and another letter follow at once is no scale, as in `$25
  B.C. residents`. Halves and quarters of a million are read too.
- **A fraction such as ⅛ is part of its number.** One with no exact decimals, such as ⅓, is unclear.
- **A range passes its unit, scale or half of the day back** across "to", "or", "à", "ou" or a tight
  dash. After "from", so do "until" and "through". Those and a loose dash also join two prices, or a
  time such as `10:30` to the next. A first value that has its own `h`, or its own `$` after it, takes
  nothing.
- **Before a loose dash and a time, an English number has two readings.** The 1 in `1 – 4 p.m.`
  matches `13 h`, as it would before a tight dash, or else a plain 1. The 3 in `Ward 3 – 7 p.m.` is
  only a number, and the 12 in `under 12 – 4 p.m.` is a number or an age.
- **The usual words for a part of the day pick the hour that's in it,** if they come straight after
  it. So `12 h le matin` is noon, `12:00 tonight` is midnight and `1:30 tonight` is 1:30 a.m. An
  English `12 in the morning` is unclear, and so is the end of `7 p.m. to 10:30`.
- **An hour just after `ce soir à` or `cet après-midi à` is in that part of the day,** unless it has
  its own. Nor is it if it must be the next day's, as in `de 8 h ce soir à 6 h`, or before `demain` or
  `lundi matin`.
- **The singular `heure` after a time's minutes reads as it does after a comma,** as in `16 h 30 heure
  locale`. After a 1 it has to say whose time it is, since `14 h 1 heure avant` has an hour in it.
- **A time zone is read just after a time,** with or without a comma or brackets. Each of Canada's
  six is three zones: standard, daylight and plain, as in `AST`, `ADT` and `Atlantic Time`. An
  abbreviation has to be in capitals, and matches its full form. A zone that's left in the other
  language is unclear, or isn't read if it has just two letters. `AT` is a word before a number or
  more capitals, as in `7 P.M. AT CITY HALL`.
- **A list of days needs a word such as "du" or "les" before it, or else no word,** as at the start
  of a line or after a comma. The 10 in `route 10, 15 mars` is no day.
- **A web address is known by its `www.`, its `://`, its path or a common ending.** A long dash
  ends it.
- **Linked dates share their year,** with or without a comma before "to" or "au", but not across the
  period of a short month. `15th day of March` and `15e jour de mars` are dates. A list of weekdays
  goes in order with as many days after it.
- **Two or more short weekdays in a range or a list are read as the full ones are,** with or without
  their periods, as in `Mon–Fri` and `lun., mer. et ven.` A lone one is no fact.
- **Days that repeat are facts of their own,** as in `Saturdays, June 1 to 30, 2027`. Each needs
  its match, and none is checked against the calendar. They stand just before a range of dates,
  joined by "to", "through", "until", "au" or a dash, that ends seven days or more after it starts.
  There are several of them, or one that's plural or follows "every", "each" or "chaque".
- **A single plural weekday is checked against every date of its list,** as in `Wednesdays, June 2, 9
  and 16, 2027`. The list ends at a range, or at another weekday.
- **After "at" or "à", each hour in a list is a time,** so long as the last is written as one. An
  hour with no a.m. or p.m. is the last such time before the next, so `at 10 and 2 p.m.` starts at
  10 a.m. A French one may still be a length of time if it goes on as one, as `2 heures avant` does.
- **A half of the day is passed back along linked times,** as in `10:00 or 10:30 or 11 p.m.`, for
  up to 48 links.
- **An English time from 10:00 to 12:59 needs a half of the day.** It's on the 24-hour clock only if
  it's linked to a time that's written with a leading zero or as 13:00 or later, and has no p.m., as
  in `09:30 to 11:00`. The links are those of a range or a list, up to 48 of them in either direction.
- **Some lookalikes are told apart.** `in June 10%` and `in June 5,000 people` have no day, `$5 M-F`
  has no million, and `10 PM2.5 monitors` has no time. Nor has `1:10` after "ratio", "scale" or
  "échelle", unless a.m. or p.m. follows.
- **Hours after `limité à`, `estimé à`, `évalué à` or `réduit à` are a length of time,** in any gender
  or number, unless `du matin`, `de l’après-midi` or `du soir` follows. The accent counts, so `date
  limite à 16 h` is a time. It also tells `à` and `dès` from the words in `a 24 heures pour payer`
  and `au cours des 24 heures`.
- **An English number is an age** after "age", "ages", "aged", "age of", "under" or "over". It's also
  one before "+", or before "and" or "or" with "older", "younger", "over", "under" or "up". In a
  range, both ends are. An age matches as many years in the French, or the same plain number, as in
  `over 20 people`. Two ages that differ are one difference, which needs a reason.
- **A correction copies plain digits and web addresses as they are,** and keeps the 1 before a phone
  number. So a year isn't written `2,027`.
- **A day in a list is offered no correction** that would strand the month, year or weekday that it
  shares, as `March 4, 2027 to 5, 2027` would. That holds only where the list is read as one.
- **No correction is offered that would undo a match,** as `$2 to $4,000,000` would if `$2 to $3
  million` had its two million right. One may still change a neighbour that didn't match.

## Limits

The form compares facts and not meaning, so it can't tell "open" from "fermé". That's what the review
is for. It follows Canadian conventions, takes every dollar for a Canadian one unless it's marked US,
and doesn't convert units or read ordinals that are spelled out, apart from a date's "premier" or
"first day of". The built-in names are a sample for New Brunswick, and haven't been checked against a
gazetteer. A reviewer's name is a label, and not a sign-in.

A working copy holds each half up to four times, and grows by about 40 bytes with each save. One that
comes to over 5 MB is still saved, with a warning that it can't be opened.

Below, `⏎` is a line break. These can differ with nothing pointed out, so the reviewer has to look:

- What a value belongs to, as in `$5 per day` and `5 $ par semaine`. Places, weekdays and measurements
  may change places, so two towns' fees or two speed limits can be swapped.
- A lone short weekday, as in `Mon., June 7 to Fri., June 11`, and a short month with no day or year of
  its own, as in `Nov.–Apr.` and `Jan. to Mar. 2027`.
- Ordinals such as `first Monday`. In `the twenty-first day of May`, only the twenty is compared.
- Units that aren't known, as in `10 mg/L` and `10 clear days`, letters and Roman numerals, as in
  `12(1)(a)`, `Schedule A` and `Phase II`, social media handles, and currencies other than dollars and
  euros.
- Words for American money that are further off, as in `$50, payable in U.S. funds` and `$50⏎US`, or
  that aren't those above, as in `$50 in USD`.
- A minus sign that a space follows, as in `− 25 $`.
- A time zone that isn't Canada's, that has no "Time", as in `4 p.m. Eastern`, or that's neither
  just after a time nor an official name.
- Words that change a value from outside it, as in `minus 5%`, `one-half of one per cent`, `quarter
  before 5 p.m.`, `17 h moins quart`, `minuit moins une` and `demain soir à 7 h`. So can the small letter
  in `$2 m`, and the second hour of `ce soir à 7 h et 9 h`. A correct translation of one may be
  offered a wrong correction.
- The order of the numbers in `03/04`, and the part of an e-mail address before an apostrophe.
- Names that share a word, as in `Kent and York counties`, and a letter after an added name that ends in
  a number, as in `Highway 11A` once `Highway 11` is added. An unlisted place gets no caution if it's
  the first word of several, as in `Elgin and Alma`.

These are misread, and have to be reworded. **A correction that's offered for one may be wrong.**

- Any line break but those above ends a value, and so does a blank line. So `$2⏎Million`, `7⏎PM`,
  `16 h⏎30`, `1⏎250 $` and `May⏎3` are cut short, and their lines have to be joined. Two rows are read as
  one in `Step 1⏎hours` and `Phase 1⏎May 2027`, so put a blank line between them.
- One space doesn't end a number, so `Classe 1 120 $` is $1,120. Put a tab after the 1.
- A number that could be a day, a year or some minutes is taken for one, as in `12 May Street`,
  `March 5 km`, `June 5 and 10 people`, `June 5, 2000 people`, `à 14 h 30 personnes` and `17 h deux
  samedis`. But the year in `July 1, 2027 hours` is a length of time. Any other `1:10` is a time, and
  `16 h 30 pour cent personnes` has a percentage. `Weigh scale 7:30 to 4 p.m.` starts with a ratio, so
  give the 7:30 its a.m.
- After any word but the four above, `à 2 heures` is 2 a.m., even in `fixé à 2 heures`. So `à une heure
  ultérieure` is 1 a.m., and `l’heure du midi` is noon. Hours with minutes are a time, even in `dure
  2 h 30`. Seconds aren't read, and nor is `seven thirty p.m.`
- `8 h dans la soirée`, `8 h, le soir` and `4 h en fin d’après-midi` are in the morning. So is the first
  hour of `de 1 h à 4 h de l’après-midi` and `à 7 h et 9 h du soir`. Use the 24-hour clock.
- The first number takes nothing from the last in `9 – 11 h`, `5 – 10%`, `5 et 10 %`, `5, 10 ou 15 $`,
  `de 1 500 à 1 000 $`, `de 10 $ à 20 $ en dollars américains`, `Audiences 3 au 5 mars` and `de 500 000 à
  2 millions de dollars`. Write each in full. It takes too much in `caserne 3 à 19 h` and `en 2027 à
  2 500 $`, and in `$5 or $10 million` and `$5 – $10 million`, if five dollars were meant.
- Only the first day is a date in `March 3, 4, 5, 2027`, `March 1 & 2, 2027` and `March 1 thru 5, 2027`,
  and correcting it strands the rest. The first date of `du 5 janv. au 6 févr. 2027` has no year, and its
  correction leaves a stray period. `4-Mar-2027` has no year, and `the third of May 2027` has no day.
- A dash just before a number is a minus sign, as in `1 -4 p.m.` and in a list such as `-7 p.m.⏎-5 mars`.
  Those are then no time or date, so one that differs may need only a reason. `one – four p.m.` has only
  one time.
- `5 $ millions` is $5, and `2 millions 500 000 $` is $500,000. `2 millions en dollars américains` is no
  amount, and `5 p. cent` is no percentage.
- `2 1/2%` is three numbers, `cinq cents` is 500, and the B in `$5 B only` is a billion.
- Only the weekdays that are described above repeat. Any other that's just before a date with a year
  is checked against that date, and needs no match of its own. That goes for `le samedi, 1er au 30 juin
  2027`, `every other Saturday` and a range that's shorter than seven days. Write `Saturdays from
  June 1`, or `le samedi, du 1er juin`.
- No plain number but an age matches years. So add "years" to `children 12 to 17`, `ages 5 and 6` and
  `between the ages of 6 and 17`. Add it to `under one` too, since "one" is a number only with a unit.
- In capitals "us" can't be told from the currency, so `SEND US $50` is American. So is an amount
  that opens a sentence just after "the U.S."
- An added name ignores case, so once `WHO` is added, every "who" needs its match.

These are gaps in the review, and in working copies:

- Any edit but one of white space freshens a stale half, even an added period.
- Nothing checks that a reason is about the difference. One that was typed and never used is still in
  its field when the pair differs in another way, and a zero-width space counts as one.
- Sending a working copy locks nothing, so two browsers can each issue a first edition of one notice.
- A file that had nothing new isn't remembered. Opened again, it offers a name that you've since removed.

These are slow:

- Many differences in one paragraph slow every key. Two hundred cost more than a second.
- Each new name has every saved notice read again. With hundreds of notices, a working copy with 20 new
  names freezes the page for tens of seconds, when it's opened, at each choice and when it's accepted.

## The code

All of it is in site/src, with each file's tests beside it. One script is in test/.

| Where | What |
|-|-|
| reading/ | Finds the facts in a text, starting from reader.stet. lookalikes.tests says what it mustn't find |
| matching, check, order, caution, correction | Compares two texts |
| pair, notice, edition, cabinet | Staleness, approval, finalizing, duplicating and what's saved |
| history, merge | The stamps that tell which of two copies is later, and merging a pair by them |
| working_copy, opening | The file, and what opening it does. round_trips.tests has the three browsers |
| desk | The page's state |
| views/, words | The screens and what they say. The French is in site/catalogs/fr.json |

The page uses Stet's look, icons, dialog, toasts, data_table, diff_view and the file button of
uploads, whose queue it has no use for, since nothing is sent. It leaves out tabs, since its screens
are links with addresses. A pair's findings are a list and not a data_table, because they line up
under the two fields and have nothing to sort. The fields aren't code_view's `CodeField`, whose lines
don't wrap, whose marks are all of one kind, and which takes the Tab key.
