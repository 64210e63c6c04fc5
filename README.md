# Bilingual Public Notice Form

This form is for provincial editors who have to release each public notice in English and French at
once, and for the translators and reviewers who work with them. It reads the dates, times, amounts,
contacts and names in each language by that language's conventions, and points out any that differ.
So `4:30 p.m.` matches `16 h 30` and `$1,250` matches `1 250 $`, while `1,250 $` is pointed out as a
dollar and a quarter. It issues the two notices together, once a person has approved every part.

A notice has five *pairs* of fields: its title, affected places, deadlines, fees and instructions.
Each pair has an English *half* and a French one, which you can fill in either order.

## Starting it

It's a web page with no server, written in Stet. Stet's pages are experimental, and this one has been
tried only in Chromium. You need Stet, and node 22.15 or later. Run this in the project's folder:

    stet run

Then open http://127.0.0.1:8080. The page opens on a made-up notice that has mistakes to find. It
speaks both languages, and saves everything in this browser only.

## A first notice

1. Press **New notice**.
2. Type these four texts. The facts in them are highlighted as you type.

   | Pair | English (EN) | French (FR) |
   |-|-|-|
   | Title | `Ferry closure` | `Fermeture du traversier` |
   | Instructions | `Cross by 4:30 p.m. on May 3, 2027.` | `Traversez avant 14 h 30 le 3 mai 2027.` |

3. Look at Instructions, which says "Facts differ" and can't be approved. The dates match, but it
   says "Time differs", since `14 h 30` reads as 2:30 p.m. The form offers to rewrite either half.
4. Press **Change to 16 h 30**. The French becomes `Traversez avant 16 h 30 le 3 mai 2027.`, with
   no-break spaces in the time, and the pair is "Ready for review".
5. Press **Approve** on Title and on Instructions.
6. Press **Leave out** on Affected places, Deadlines and Fees. Each then says "Left out".
7. Press **Finalize both notices**. The preview opens, and says "Both notices are final".
8. Press **Download**. You get one web page with both notices, whose name has the day of issue, as in
   `notice-avis-2027-03-01.html`. **Copy text** and **Print** give both languages too.

**All notices** lists your notices, and shows which translations are out of date. **Official names**
lists the places and offices that are compared, and takes your own.

## What's proved, and what's only tested

Stet's prover has shown that these hold for every input. [The rules](#the-rules) give the exact terms.

- Reading and comparing two texts never crashes, and facts match only if their values are equal.
- A correction changes only the words of the fact that it was offered for.
- Editing either half of a pair withdraws its approval.
- The two notices become final together, and only when every pair is approved. No date, time, amount or
  percentage that was found then differs, and no translation is marked out of date.
- A final notice can't be changed until it's reopened.
- A duplicate has the original's words, and none of its approvals.
- Merging two copies of a draft gives no approval that neither had. By their own records, it drops no
  words unseen unless you choose to.
- No index, sum or slice in the page's own code can fail, apart from counters that would have to pass
  2⁶³.

The proofs assume that Stet's libraries work as they say, and that memory doesn't run out. They also
depend on three things that are only tested.

- **Finding the facts in a sentence is only tested.** The proofs are about the facts that the form
  found, as it read them. If it misses or misreads one, a difference can go unnoticed, or a correction
  can be wrong. [Limits](#limits) gives the known cases.
- **The screens are only tested.** That covers each field and button doing its job, what the page
  shows, what two tabs do to each other, and the download, the copied text and the printout.
- **Getting from a file to a merge is only tested.** The proofs cover merging two copies of a notice.
  They don't show that opening a working copy uses that merge, asks for each choice and passes on your
  answers, or that a notice which is new here is added as it was saved.

## The rules

Under each heading, the rules that are proved come first, and the rest are only tested.

### Comparing

A *conflict* is a date, a time, an amount or a percentage that has no match in the other half.

These are proved:

- Reading and comparing two texts never crashes, and always ends. Highlighting, offering a correction
  and working out a pair's status never crash.
- Each fact has the very words that were typed at its place, line breaks and all. Highlighting never
  alters the text that's shown.
- Every fact that was found is either matched or pointed out. Only equal values match, and no value is
  left unmatched in both halves unless it's ambiguous or invalid.
- Each mention needs its own match. So with no conflict, the same dates, amounts and percentages were
  found in each half, as often.
- Once a number has been picked out, no digit of it is lost or moved, and the page's English and French
  ways of writing it give the same value.
- No two times on the 12-hour clock are taken for the same one.

These are only tested:

- Facts don't overlap, and no digit is overlooked.
- What's ambiguous isn't guessed. `03/04/2027`, an English `7:30` or `11:59`, a French `12.50 $` and a
  weekday that doesn't fit its date match nothing. One exception is French such as `jusqu’à 4 heures`,
  which is a time or a length of time according to which of them the English gives. Ages and loose
  dashes, under [How facts are read](#how-facts-are-read), are settled by the other half in that way.
- Identical halves get a caution, which doesn't hold up an approval. So do most unlisted places in
  Affected places.

### Correcting

These are proved:

- A correction replaces the words that were found with the other half's fact in this half's style, or
  with an official name. Nothing else changes, except that a period isn't doubled.
- A click does nothing if either half has changed since the correction was offered.

These are only tested:

- The words that were found are the whole fact, and the new words say its value.
- No correction is offered that would undo a match, as `$2 to $4,000,000` would if `$2 to $3 million`
  had its two million right. One may still change a neighbour that didn't match. The rule is also
  checked on every click, by comparing the halves again, and a click that fails changes nothing.
- A day in a list is offered no correction that would strand the month, year or weekday that it shares,
  as `March 4, 2027 to 5, 2027` would. That holds only where the list is read as one.
- A correction copies plain digits and web addresses as they are, and keeps the 1 before a phone
  number. So a year isn't written `2,027`.

### Approving

These are proved:

- A pair counts as approved just when it has an approval, no conflict, and a reason that was given for
  each difference and each change of order that's found now.
- So nobody may override a conflict, even one that was misread, since rewording is the safer cost.
  Contacts, names, time zones, days that repeat, ages and other numbers may differ, since each language
  may have its own phone line. One reason covers the differences that the pair has at the time.
- An approval is only ever of the two texts that are there now. An edit or a correction withdraws it,
  and leaves the other pairs alone.
- A pair gains an approval only by being approved, or from a working copy. So undoing an edit doesn't
  bring one back.
- A title and instructions are required, and any other pair may be left out.

One exception is only tested. The oldest approvals don't say which differences their reason was for.
One that has a reason is taken to cover whatever differs, even in its order, apart from a conflict. One
that has none covers nothing.

### Values in another order

It's proved that order is compared only among dates, times, time zones, amounts, percentages, phone
numbers, lengths of time and ages. These are only tested:

- The form finds each change of order among the values of one kind that match. An earlier reason for
  something else doesn't cover it.
- 211, 311 and so on to 911 count among the phone numbers here, bare or written as `9-1-1`. That goes
  even for `Route 511`, but not with a unit or a currency.

### Stale translations

A half is *stale* if the other has changed since the two were in step. These are proved:

- An edit to a pair that's approved makes the other half stale, unless it empties its own half.
- That half stays stale through corrections and changes to its own white space. It also stays stale
  through more edits to the first half, unless they undo the change or empty it.
- Only an edit, a correction, "still right" or a working copy changes what's stale.
- A stale pair can't be approved.

These are only tested:

- The half that's written second is the translation, and working on it makes nothing stale. That ends
  once the pair is approved, or you write in another pair while this one has no conflict. From then on,
  changing either half makes the other stale, until that's edited or confirmed. Emptying a half and
  retyping it doesn't hide the change.
- Invisible characters count as white space here, and a half that has only those is missing. In a half
  that isn't stale, a change of white space is an edit like the rest.

### Official names

It's proved that adding or removing a name withdraws the approval of each draft's pair that then reads
differently. These are only tested:

- A pair that mentions the name does then read differently.
- A name is refused if its two forms give different dates, times or amounts. Nor is it read where it
  would end inside one of those, as `Pier 2` would in `pier 2 p.m.`

### Final notices

These are proved:

- The two notices are finalized together, just when all five pairs count as approved by the saved
  names. No half is then missing or stale, and there's no conflict.
- Only a final notice can be issued, with the approved words of the same sections in both languages.
- No action on a final notice changes it, apart from reopening. That makes both languages drafts of a
  new version, and changes nothing else. A final notice can still be deleted.

These are only tested:

- The download, the copied text and the printout have those words, their date and any version number.
- A tab leaves a gap of three spaces or more in the preview, the download and the printout, even if
  that puts a column out of line. The saved and copied text keep the tab.
- A final notice stays final, and can be downloaded, even if a new name or a newer reader finds a
  difference in it that has no reason. The preview and All notices then say which pairs no longer stand
  approved, but the file, the copied text and the printout never do. The form shows each such pair as
  it stands, and once the notice is reopened, the pair has to be approved again.

### Duplicates

To start from an earlier notice, press **Duplicate** on a draft or a final notice in All notices. That
opens the new draft. These are proved:

- Duplicating adds one draft, with the same ten halves exactly as they're saved, and the same ones
  stale. It translates nothing, so it's no way round a stale half.
- The draft has no approval, and so no reviewer's label or reason, and a pair that was left out is empty
  again. It has never been issued or sent.
- Every notice that was already there is just as it was, as are the names. If the original is gone, as
  when another tab has deleted it, nothing changes at all.

These are only tested:

- The duplicate's first edition has no version number, and its form still shows the revision that a
  stale half has to follow.
- Duplicating ends work on a translation, as writing in another pair does. So in a pair that has no
  conflict, changing either half of the duplicate makes the other stale.
- A duplicate counts as a notice that was started separately. Changing or deleting either of the two
  leaves the other alone, and their working copies are never merged.

### Working copies

A working copy is a file that takes a draft to another browser, and brings it back.

1. On the draft's form, press **Save a working copy**, and send the file however you like. A final
   notice has none until it's reopened.
2. The translator or reviewer presses **Open a working copy** in All notices, looks at what would
   change, and accepts. They work on the draft, save a working copy, and send that back or pass it on.
3. Open the file that comes back in the same way. You can go on working while it's away.

**The files aren't signed, so anyone who holds one could forge an approval.** Open only those that
come from someone you trust. A file has both languages, the earlier words that a revision is compared
with, the approvals with their reviewers, times and reasons, and the added names that the draft
mentions.

To tell which of two copies is later, each keeps a record of the saves and changes that it has seen.
That this record stays true is only tested, with three browsers that pass files late and out of order.
These are proved, taking the file at its word:

- Each merged half has one copy's words. The other words are dropped only if that was your choice
  between those very two, or if the record shows that the first copy had seen them. No other notice's
  words change.
- A translation of words that have since changed never arrives fresh. If both merged halves are written
  and neither is stale, then one copy had just those two together, with neither stale.
- A merged pair's approval is one that a copy holds now, of exactly those two halves, and the other
  copy's record doesn't show it as withdrawn.
- A file never finalizes or reopens anything. Accepting one leaves every final notice as it was, and
  makes no other final. A merge keeps the higher of the two version numbers.
- Either the notice is saved as it was worked out for the dialog, or nothing changes.

These are only tested:

- A file that's damaged, of another kind or over 5 MB (5,000,000 bytes) is refused. So is one whose
  notice is final here, names and all.
- A notice is known by where it started, and not by its title. One that this browser lacks is added as
  it was saved. Two that were started separately are never merged, and nor are two browsers' examples.
- A half that one copy changed takes that copy's words, even if it was emptied. You're asked to choose
  only if both changed it to different words, or if the page can't tell which is later, as when two
  browsers have each made the opposite choice. An edit that's undone is no change, unless the pair was
  approved or confirmed in between, or a working copy was saved or accepted.
- Two halves that one copy had together are stale or fresh as they were there. If neither copy had them
  and both are written, the stale one is the one that alone was empty or stale when the copies parted,
  or else the file's. If both had them, the later copy counts. Where neither is later, a stale half
  stays stale unless somebody has confirmed or approved those two halves. After files that changed the
  same pair have crossed in the mail, the copies may count as having parted at either.
- Approving, leaving out, withdrawing and confirming travel with the two halves that they were about.
  If both copies acted, each one's last act counts: a withdrawal wins, and of two approvals this
  browser's stays. An edit or a change of names withdraws an approval as the button does, and no file
  brings that approval back. One that arrives counts only while it stands by this browser's rules and
  names.
- Names are added first, just as if you'd typed them, and those that would be refused are skipped. So
  they can withdraw approvals here, but that doesn't count against a new one that comes with them.
- A file with nothing new changes nothing. One that was accepted before, or that a later accepted one
  has passed, doesn't even bring back a name that you've removed. If both copies did the same work, no
  pair changes, but you can accept the file so that it isn't asked about later.

### Saved work that can't be read

If what's saved in the browser can't be read, the page says so, and the next change moves it to the key
`cabinet.unread`. That's only tested.

## How facts are read

All of this is only tested: where a value starts and ends, its currency, scale and half of the day,
which days repeat, and which meaning is picked where there are two. [Limits](#limits) gives the
exceptions that are known.

### Spaces and line breaks

- **A hyphen reads as a space** before a scale or a unit, as in `$2.5-million` and `10-per-cent`.
- **A tab, or two spaces or more, ends a number.** A unit or a word such as "million" may still
  follow, unless it starts a number of its own.
- **A single line break, with any spaces beside it, reads as one space** in three places: before a
  word that starts with a small letter, before a `$` or `%` that no digits follow on its line, and
  inside a date that then has its day, month and year. A correction replaces the whole value, break
  and all. A tab beside the break still ends a number.
- **For that, a date takes in the days that share its month or year,** as in `March 3 to 5, 2027`,
  though not across a break before a dash. It takes in a weekday on the line above if that fits it, or
  has a comma after it. It takes no day or year from another value, as in `$10-20` or `2026-27`.

### Amounts and other numbers

- **"US", "U.S." or "USD" makes an amount American,** before it, after it or alone in brackets after
  it, as in `U.S. $50`, `$50 US` and `50 $ (US)`. So do `American dollars`, `É.-U.` and `des États-Unis`
  after it. The word "us" is no currency. Both ends of `US$10 to $20` are American, but `US$15 or
  $20` is one price in two currencies.
- **So do words such as `in U.S. funds` straight after it,** with or without brackets, and with or
  without "in" or "en". They are "US", "U.S." or "American" and then "funds", "dollars" or "currency",
  or else "dollars", "fonds" or "devises" and then "US", "américains" or "américaines". A correction
  replaces them too. In brackets that go on, as in `$50 (U.S. funds only)`, they count but have to be
  changed by hand.
- **A scale may be abbreviated,** as in `$40 K`, `$2 bn` and `2 Md$`. After a space, a single letter
  has to be a capital. One that a period and another letter follow at once is no scale, as in `$25
  B.C. residents`. Halves and quarters of a million are read too.
- **A fraction such as ⅛ is part of its number.** One with no exact decimals, such as ⅓, is unclear.
- **A range passes its unit, scale or half of the day back** across "to", "or", "à", "ou" or a tight
  dash. After "from", so do "until" and "through". Those and a loose dash also join two prices, or a
  time such as `10:30` to the next. A first value that has its own `h`, or its own `$` after it, takes
  nothing.
- **An English number is an age** after "age", "ages", "aged", "age of", "under" or "over". It's also
  one before "+", or before "and" or "or" with "older", "younger", "over", "under" or "up". In a
  range, both ends are. An age matches as many years in the French, or the same plain number, as in
  `over 20 people`. Two ages that differ are one difference, which needs a reason.

### Times

- **An English time from 10:00 to 12:59 needs a half of the day.** It's on the 24-hour clock only if
  it's linked to a time that's written with a leading zero or as 13:00 or later, and has no p.m., as
  in `09:30 to 11:00`. The links are those of a range or a list, up to 48 of them in either direction.
- **The usual words for a part of the day pick the hour that's in it,** if they come straight after
  it. So `12 h le matin` is noon, `12:00 tonight` is midnight and `1:30 tonight` is 1:30 a.m. An
  English `12 in the morning` is unclear, and so is the end of `7 p.m. to 10:30`.
- **An hour just after `ce soir à` or `cet après-midi à` is in that part of the day,** unless it has
  its own. Nor is it if it must be the next day's, as in `de 8 h ce soir à 6 h`, or before `demain` or
  `lundi matin`.
- **The singular `heure` after a time's minutes reads as it does after a comma,** as in `16 h 30 heure
  locale`. After a 1 it has to say whose time it is, since `14 h 1 heure avant` has an hour in it.
- **Hours after `limité à`, `estimé à`, `évalué à` or `réduit à` are a length of time,** in any gender
  or number, unless `du matin`, `de l’après-midi` or `du soir` follows. The accent counts, so `date
  limite à 16 h` is a time. It also tells `à` and `dès` from the words in `a 24 heures pour payer`
  and `au cours des 24 heures`.
- **Before a loose dash and a time, an English number has two readings.** The 1 in `1 – 4 p.m.`
  matches `13 h`, as it would before a tight dash, or else a plain 1. The 3 in `Ward 3 – 7 p.m.` is
  only a number, and the 12 in `under 12 – 4 p.m.` is a number or an age.
- **After "at" or "à", each hour in a list is a time,** so long as the last is written as one. An
  hour with no a.m. or p.m. is the last such time before the next, so `at 10 and 2 p.m.` starts at
  10 a.m. A French one may still be a length of time if it goes on as one, as `2 heures avant` does.
- **A half of the day is passed back along linked times,** as in `10:00 or 10:30 or 11 p.m.`, for
  up to 48 links.
- **A time zone is read just after a time,** with or without a comma or brackets. Each of Canada's
  six is three zones: standard, daylight and plain, as in `AST`, `ADT` and `Atlantic Time`. An
  abbreviation has to be in capitals, and matches its full form. A zone that's left in the other
  language is unclear, or isn't read if it has just two letters. `AT` is a word before a number or
  more capitals, as in `7 P.M. AT CITY HALL`.

### Dates

- **A list of days needs a word such as "du" or "les" before it, or else no word,** as at the start
  of a line or after a comma. The 10 in `route 10, 15 mars` is no day.
- **Linked dates share their year,** with or without a comma before "to" or "au", but not across the
  period of a short month. `15th day of March` and `15e jour de mars` are dates. A list of weekdays
  goes in order with as many days after it.
- **Two or more short weekdays in a range or a list are read as the full ones are,** with or without
  their periods, as in `Mon–Fri` and `lun., mer. et ven.` A lone one is no fact.
- **Days that repeat are facts of their own,** as in `Saturdays, June 1 to 30, 2027`. Each needs
  its match, and none is checked against the calendar. They stand just before a range of dates,
  joined by "to", "through", "until", "au" or a dash, that ends seven days or more after it starts.
  There are several of them, or one that's plural or follows "every", "each" or "chaque".
- **A single plural weekday is checked against every date of its list,** as in `Wednesdays, June 2, 9
  and 16, 2027`. The list ends at a range, or at another weekday.

### Web addresses and lookalikes

- **A web address is known by its `www.`, its `://`, its path or a common ending.** A long dash
  ends it.
- **Some lookalikes are told apart.** `in June 10%` and `in June 5,000 people` have no day, `$5 M-F`
  has no million, and `10 PM2.5 monitors` has no time. Nor has `1:10` after "ratio", "scale" or
  "échelle", unless a.m. or p.m. follows.

## Limits

The form compares facts and not meaning, so it can't tell "open" from "fermé". That's what the review
is for. It follows Canadian conventions, takes every dollar for a Canadian one unless it's marked US,
and doesn't convert units or read ordinals that are spelled out, apart from a date's "premier" or
"first day of". The built-in names are a sample for New Brunswick, and haven't been checked against a
gazetteer. A reviewer's name is a label, and not a sign-in.

A working copy holds each half up to four times, and grows by about 40 bytes with each save. One that
comes to over 5 MB is still saved, with a warning that it can't be opened.

Below, `⏎` is a line break.

### Differences that go unnoticed

These can differ with nothing pointed out, so the reviewer has to look:

- What a value belongs to, as in `$5 per day` and `5 $ par semaine`. Places, weekdays and measurements
  may change places, so two towns' fees or two speed limits can be swapped.
- A lone short weekday, as in `Mon., June 7 to Fri., June 11`, and a short month with no day or year of
  its own, as in `Nov.–Apr.` and `Jan. to Mar. 2027`.
- Ordinals such as `first Monday`. In `the twenty-first day of May`, only the twenty is compared.
- Units that aren't known, as in `10 mg/L` and `10 clear days`, letters and Roman numerals, as in
  `12(1)(a)`, `Schedule A` and `Phase II`, social media handles, and currencies other than dollars and
  euros.
- Words for American money that are further off, as in `$50, payable in U.S. funds` and `$50⏎US`, or
  that aren't those above, as in `$50 in USD`.
- A minus sign that a space follows, as in `− 25 $`.
- A time zone that isn't Canada's, that has no "Time", as in `4 p.m. Eastern`, or that's neither
  just after a time nor an official name.
- Words that change a value from outside it, as in `minus 5%`, `one-half of one per cent`, `quarter
  before 5 p.m.`, `17 h moins quart`, `minuit moins une` and `demain soir à 7 h`. So can the small letter
  in `$2 m`, and the second hour of `ce soir à 7 h et 9 h`. A correct translation of one may be
  offered a wrong correction.
- The order of the numbers in `03/04`, and the part of an e-mail address before an apostrophe.
- Names that share a word, as in `Kent and York counties`, and a letter after an added name that ends in
  a number, as in `Highway 11A` once `Highway 11` is added. An unlisted place gets no caution if it's
  the first word of several, as in `Elgin and Alma`.

### Misreadings

These are misread, and have to be reworded. **A correction that's offered for one may be wrong.**

- Any line break but those above ends a value, and so does a blank line. So `$2⏎Million`, `7⏎PM`,
  `16 h⏎30`, `1⏎250 $` and `May⏎3` are cut short, and their lines have to be joined. Two rows are read as
  one in `Step 1⏎hours` and `Phase 1⏎May 2027`, so put a blank line between them.
- One space doesn't end a number, so `Classe 1 120 $` is $1,120. Put a tab after the 1.
- A number that could be a day, a year or some minutes is taken for one, as in `12 May Street`,
  `March 5 km`, `June 5 and 10 people`, `June 5, 2000 people`, `à 14 h 30 personnes` and `17 h deux
  samedis`. But the year in `July 1, 2027 hours` is a length of time. Any other `1:10` is a time, and
  `16 h 30 pour cent personnes` has a percentage. `Weigh scale 7:30 to 4 p.m.` starts with a ratio, so
  give the 7:30 its a.m.
- After any word but `limité`, `estimé`, `évalué` or `réduit`, `à 2 heures` is 2 a.m., even in `fixé à
  2 heures`. So `à une heure ultérieure` is 1 a.m., and `l’heure du midi` is noon. Hours with minutes are
  a time, even in `dure 2 h 30`. Seconds aren't read, and nor is `seven thirty p.m.`
- `8 h dans la soirée`, `8 h, le soir` and `4 h en fin d’après-midi` are in the morning. So is the first
  hour of `de 1 h à 4 h de l’après-midi` and `à 7 h et 9 h du soir`. Use the 24-hour clock.
- The first number takes nothing from the last in `9 – 11 h`, `5 – 10%`, `5 et 10 %`, `5, 10 ou 15 $`,
  `de 1 500 à 1 000 $`, `de 10 $ à 20 $ en dollars américains`, `Audiences 3 au 5 mars` and `de 500 000 à
  2 millions de dollars`. Write each in full. It takes too much in `caserne 3 à 19 h` and `en 2027 à
  2 500 $`, and in `$5 or $10 million` and `$5 – $10 million`, if five dollars were meant.
- Only the first day is a date in `March 3, 4, 5, 2027`, `March 1 & 2, 2027` and `March 1 thru 5, 2027`,
  and correcting it strands the rest. The first date of `du 5 janv. au 6 févr. 2027` has no year, and its
  correction leaves a stray period. `4-Mar-2027` has no year, and `the third of May 2027` has no day.
- A dash just before a number is a minus sign, as in `1 -4 p.m.` and in a list such as `-7 p.m.⏎-5 mars`.
  Those are then no time or date, so one that differs may need only a reason. `one – four p.m.` has only
  one time.
- `5 $ millions` is $5, and `2 millions 500 000 $` is $500,000. `2 millions en dollars américains` is no
  amount, and `5 p. cent` is no percentage.
- `2 1/2%` is three numbers, `cinq cents` is 500, and the B in `$5 B only` is a billion.
- Only the weekdays that are described above repeat. Any other that's just before a date with a year
  is checked against that date, and needs no match of its own. That goes for `le samedi, 1er au 30 juin
  2027`, `every other Saturday` and a range that's shorter than seven days. Write `Saturdays from
  June 1`, or `le samedi, du 1er juin`.
- No plain number but an age matches years. So add "years" to `children 12 to 17`, `ages 5 and 6` and
  `between the ages of 6 and 17`. Add it to `under one` too, since "one" is a number only with a unit.
- In capitals "us" can't be told from the currency, so `SEND US $50` is American. So is an amount
  that opens a sentence just after "the U.S."
- An added name ignores case, so once `WHO` is added, every "who" needs its match.

### Gaps in the review, and in working copies

- Any edit but one of white space freshens a stale half, even an added period.
- Nothing checks that a reason is about the difference. One that was typed and never used is still in
  its field when the pair differs in another way, and a zero-width space counts as one.
- Sending a working copy locks nothing, so two browsers can each issue a first edition of one notice.
- A file that had nothing new isn't remembered. Opened again, it offers a name that you've since removed.

### Speed

- Nothing limits how long a very long text takes.
- Many differences in one paragraph slow every key. Two hundred cost more than a second.
- Each new name has every saved notice read again. With hundreds of notices, a working copy with 20 new
  names freezes the page for tens of seconds, when it's opened, at each choice and when it's accepted.

## The code

    stet test --scripts   # runs the tests, some of which need Chromium, and one Python
    stet prove            # proves the claims
    stet release          # writes site/dist, which works in any folder of a static host

The code is in site/src, and app.stet is where the page starts.

| Where | What it does |
|-|-|
| fact, calendar, clock, unit, language | They define the values that a text can state, and write them in each language. |
| official_names, time_zones | They list the built-in names and zones. |
| reading/ | It finds the facts in a text, starting from reader.stet. passage.stet cuts the text into tokens, and breaks.stet tells which line breaks only wrap it. |
| reading/quantities, endings, currencies | They read a number with its scale and unit. Every wording for American dollars is at the top of currencies.stet. |
| reading/times, lone_times, time_ranges, time_lists, timetables | They read a time alone or among others. They share faces.stet for the hour and minutes, day_parts.stet for "p.m." and "du soir", and french_hours.stet for hours that may be a length of time. |
| reading/dates, date_parts, weekdays | They read dates, and ranges and lists of them. |
| matching, check, order, caution, marking | They compare two texts, and highlight their facts. |
| correction, correction_shortcuts | The first decides which corrections are offered. The second only saves it time. |
| section, pair, notice, edition, cabinet | They have staleness, approval, finalizing, duplicating and what's saved. |
| history, merge | They keep the stamps that tell which of two copies is later, and merge a pair by them. |
| working_copy, opening | They have the file, and what opening it does. |
| desk, example | They hold the page's state, and the notice of a first visit. |
| views/, words | They draw the screens, and have what those say. The French is in site/catalogs/fr.json. |

The page uses Stet's look, icons, dialog, toasts, data_table, diff_view and the file button of
uploads, whose queue it has no use for, since nothing is sent. It leaves out tabs, since its screens
are links with addresses. A pair's findings are a list and not a data_table, because they line up
under the two fields and have nothing to sort. The fields aren't code_view's `CodeField`, whose lines
don't wrap, whose marks are all of one kind, and which takes the Tab key.

### The tests

A file's tests are beside it, and the three files whose names end in helpers.tests have the steps that
tests share. Each spec function, and each model in a test, is kept apart from the code that it checks,
even where they look alike, so that one slip can't change both.

- The tests in reading/ try every minute of the day in several styles, and each way to write a time
  zone against every other zone. They generate prices, tables, lists, ranges and wrapped values, and
  check.tests and correction.tests generate ages, sentences and corrections. lookalikes.tests has about
  100 phrases that only look like a date, a time or an amount.
- In views/, the comparing_*.tests files type amounts, times, dates and other facts into the page.
  pasting.tests does that with tabs and line breaks, and correcting.tests clicks on corrections.
- round_trips.tests has the three browsers that pass working copies round, and desk.tests has tabs that
  are behind.
- app.tests follows [A first notice](#a-first-notice) step by step, so change the two together.
- views/preview.tests checks that a printout has just the two notices, with a stamp on a draft, but not
  how it breaks into sheets.
- The script test/tabs.py measures the gaps that tabs leave in the preview and the download, with
  screen and print styles, in the page's fonts and three others.
