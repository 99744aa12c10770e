# Guardian's Cash Diary

This is a diary of small spending on a relative's behalf, such as a woman keeps for her brother's
allowance. Below, "she" is the guardian, and the purse is his. She writes down what's spent and
counts the purse now and then. If a count is off, the page suggests what might explain it. It also
shows what she's owed, and prints the year's account.

It's a web page with no server, and the diary stays in the browser. Its main rules about money are
proved, and what the screens show is only tested. [What's
proved](#whats-proved-and-whats-only-tested) has the details, and [Limits](#limits) says what the
page can miss.

## Starting it

You need Stet, whose pages are experimental, and Node 22.15 or later. Run this in the project's
folder, and open http://127.0.0.1:8080.

    stet run --watch

Start a diary, or look around the sample, which has four differences to investigate.

## An example

A haircut cost $12.50, but gets written down as $21.50. Leave each date at today's.

1. Under "Start a diary", type `Daniel` as the name and `100` as the cash, and press **Open the
   diary**.
2. Press **Write an entry**. Type `Haircut` and `21.50`, choose Health and care, tick "I have the
   receipt", and press **Save**. The purse should now hold $78.50.
3. Press **Count the purse**, type `87.50`, and press **Check it**. The page says "The purse was
   $9.00 over", and its first suggestion is "Was “Haircut” really $12.50?"
4. Press that suggestion's **Review this fix**, read what it will change, and press **Approve**. The
   page says "The purse agreed to the cent".
5. Open **Report**. It has no unresolved difference, $12.50 of spending under Health and care, and
   the correction that you approved. Press **Print** for the sheet to sign.

## The rules

### Entries

On the **Diary** screen she writes down purchases, pocket money, money in, and things that she paid
for herself ("I paid"). Each entry gets a number, which she can write on its receipt. An expense is
*undocumented* if it has no receipt, or for pocket money, no signature.

Nothing can be dated in the future or before the opening count, which can be moved back. On the day
of a count, the entry form asks which side of it the entry is on. A mistyped amount or date stays in
that form, and has to be put right before she saves, splits or chooses another kind of entry. No
dialog changes or removes an entry or a count that has changed since it opened.

### Counts

The **Counts** screen checks each count against the one before and the entries between the two.
After a count, the diary goes on from the cash that was found. A difference stays unresolved until
the entries or the count are corrected. A note on a count goes in the report, and doesn't resolve
it. To change the day of any count but the opening, she deletes it and counts again.

### Suggestions

A suggestion has to match the difference to the cent, and changes nothing until she approves it.
They come in this order:

1. **Fixes that clear two counts** are on both counts' screens. The dialog and the correction give
   both differences.
   - *Wrong side of a count.* A purchase, pocket money or money in that's dated within seven days of
     either count moves to that count's day, just before or after it. It never crosses the opening
     or a second count.
   - *Miscount.* If one count's difference and the next one's cancel, the first found what was
     expected. No miscount is offered that would change another count's difference without clearing
     it.
2. **Duplicates and missed entries** come next. An entry that's added starts out undocumented.
   - *Duplicate.* An entry has a [lookalike](#paying-her-back) within three days. One that she has
     been paid back for is never the one to delete. If the deleted expense has a receipt or
     signature and its twin has none, the twin gets it, and the dialog and the report say so.
   - *Late duplicate.* Two expenses have the same title and price up to 14 days apart, and no third
     has those within 14 days of either.
   - *Regular entry.* A turn of a [regular entry](#regular-entries) was missed.
   - *Set weekday.* A day, which may be either count's, lacks an expense that's on that weekday in
     at least three of the four weeks before. Each price that it had on those days is tried. So are
     all of the title's missed days between the two counts together, each at its latest such price,
     unless one has only estimates to go by.
3. **Mistyped amounts** follow. An entry or a count has two digits swapped, or an entry is exactly
   10 or 100 times too large or small.
4. **Mix-ups of payer** are offered whatever else fits. The other of them paid for something, or she
   took one repayment without writing it down, in that order for one purchase. If the count is short
   by everything that she bought before it and is still owed for, she may have taken it all that
   day, before counting.
5. **Other moves** cross the latest count.
6. **Estimates** are last. An expense was missed, as a regular entry or on a set weekday, and no
   known price fits that title on that day. It's added at the shortfall, if that's from the lowest
   to the highest of its last eight known prices before that day.

If a regular entry has three or more missed turns, they're also tried all together. Duplicates
within three days and missed turns may be tried in pairs, within the [limits](#limits). Other slips
are tried alone, unless the list says otherwise. No fix comes twice, and two are the same if they
differ only in the category or spelling of an entry that they add.

### Regular entries

The page learns that a title comes every week, two weeks or month. Two entries are enough for a
suggestion, and three for a reminder. A short month doesn't move the next turn, and nor does a
single entry that's early, late or extra, but two in a row on a new day do. A missed turn is looked
for at its latest known price, up to four times in a row. A reminder opens as "I paid" only if she
has always paid.

### Estimates

An estimate is called one in its suggestion, its dialog and its correction. Its entry is marked
"Estimated" whenever it has no receipt or signature, whatever else she changes. The mark is in the
diary, the report, the spreadsheet and backups, and on her debt and its repayment. A year's report,
long or short, gives the total of its marked entries, if it has any. One that she changes into money
in stays marked and in that total, and its form keeps the box for a receipt.

A marked entry counts as a day on which the expense came, but its amount is never a *known price*.
So the entry form doesn't offer it to copy, and a reminder for a title that has had only estimates
has no amount.

### Paying her back

On the **Owed to you** screen she pays herself back from the purse, for all of an entry or none of
it. Taking a repayment back returns its cash to the purse. A repayment of more than the purse should
hold gets a warning, since an entry may be missing.

One purchase may have been written twice. Two entries are *lookalikes* if they have the same price,
and one of these holds:

- They have the same title up to 14 days apart, and either was written as "I paid", even for a
  regular purchase.
- They have the same title within three days, whoever paid.
- They have the same category and day.

The entry form warns of a lookalike, but lets her save. Before a repayment or an approval has the
purse pay for two, the page names each one, and she has to say that they differ. Such a suggestion
is still offered. She isn't asked about two of his own purchases, which often repeat.

She may also have taken the money already. So the repayment form names each count that's short by
exactly the price of one chosen entry bought before it, or by the total of those, unless the
repayment is dated so that it makes that count agree. It then pays only once she ticks "I haven't
taken this already".

### Splitting a receipt

If one receipt covers several categories, she opens its entry and presses Split. Any saved expense
can be split, whoever paid, apart from pocket money. She first has to save or cancel any changes in
its form, and take back any repayment. She gives the other part a title, which starts as the entry's
own and can't be blank, an amount from a cent to less than the entry's, and a category that's
neither the entry's own nor Pocket money.

That amount comes off the entry, which keeps everything else. It becomes a new entry with the next
number, and the same day, side of that day's count, payer, receipt tick and mark of an estimate.
Either part can then be changed, deleted or split like any entry, and two parts can be lookalikes. A
refused split says why and changes nothing, and Undo takes one back.

The diary, the report and the spreadsheet say "Split from No. 1" beside the new entry, but not
beside its repayment. That's the number on the paper receipt, even for a part of a part. Those words
stay whatever she changes, and backups keep them.

The parts that still share a day and a payer, and aren't money in, are also one purchase, the
*whole*. It has their total, and the title and category of the lowest number. It gets the warnings,
ticks and suggestions that it would get unsplit, within the [limits](#limits), besides those for
each part.

- Paying for any part raises the whole's questions, and it counts as paid for once any part is. In a
  short count, it may stand in for its chosen parts.
- A fix names and changes every part, and isn't offered if it can't, as when she has been paid back
  for just one.
- The whole has its receipt if every part does, and a duplicate's receipt goes to every part that
  lacks it.
- For missed entries and reminders, the whole stands in for the parts that have its title. The entry
  form offers only the parts to copy.

### The report

The **Report** screen prints a year by category, with undocumented items and estimates marked.
Something that she paid for is spending in the year that she paid. If the diary has a later date
than this device's clock, the report goes on to that year.

An unresolved difference is listed in each year that has any of its days, and in every later one. An
approved correction is listed in the year of each count that it cleared, and in any other where it
changed something, such as a moved entry's old year. A correction from before receipts were passed
on reads as it did, and passes none. A fix to a count is listed as a correction, and a split isn't.

"Counts changed by hand" has a line for each count that she deleted, and each change that she made
to a count's cash. The line gives a difference only if there was one, and the opening's new day if
that moved along with its cash. It prints in every year from that of the count before (for the
opening, its own) through that of the change, or of the diary's last day if the clock is behind it.
If the diary no longer reaches any of those years, the line goes in the nearest that it does. Undo
takes the line away with its change.

### Backups and erasing

In **Settings** she chooses when the year begins, downloads or restores a backup, exports a
spreadsheet, or erases the diary. The spreadsheet's Note column has any "Estimated", then any "Split
from No. 1", and then her note.

She's asked before a diary is erased or replaced, even the sample or one that can't be read. If
what's saved has changed since she was asked, her yes erases nothing, and the page says so. Undo
never erases another tab's work.

Before a backup is restored, the question says how many of this browser's entries and counts it
lacks or has differently, and whether lines about corrections or changed counts would go. It names
each repayment that the backup doesn't have for the same entry number, day and amount. What only the
backup has isn't a loss. If just the settings would be lost, the question says so.

## Limits

**A suggestion can be wrong or missing.**

- A match to the cent can still be a coincidence.
- Pairs of slips are tried only if no single duplicate or missed regular entry fits, and three pairs
  at most are offered.
- An extra that's written twice on one day can move a regular entry's day.
- A regular entry that changes its rhythm may be looked for on the old one. A missed one may not be
  found if it's off its day across a count, is the first at a new price, or comes twice a day.
- An entry that's written three times may not be explained, and the twin that's named may be one
  that the same fix deletes.
- No change of payer is offered for something that she has been paid back for.
- No fix changes a whole's amount, as for swapped digits in its total, since the part would be a
  guess. Each part's own amount is still tried.

**Some repeats raise no question before she's paid.**

- She isn't asked about anything less alike than a lookalike, such as a coat that's written again 15
  days later, or the next day under another title.
- She isn't asked about other shortfalls, such as one that's a cent off, or the sum of two out of
  three entries.
- A part that's split again is known only at its new amounts, and the receipt at its total. So if a
  $49.99 receipt's $40.00 part becomes $35.00 and $5.00, she's asked about another $49.99 or $35.00,
  but not another $40.00.

**Some things leave no record.**

- Changes by hand to entries, to a count's note or to the opening day aren't logged. So if she
  clears a difference by writing, changing or deleting an entry, the report doesn't say that there
  was one.
- Undo of a count that she has just written leaves no line.
- Moving the opening back keeps no count on the old day.

**The diary has bounds.**

- A new count comes after all that's already written for its day.
- An amount is under a million, and parts that she has changed to total a million or more make no
  whole.
- A browser holds one diary, and receipts stay on paper.
- The downloaded copy of a diary that can't be read can't be restored.

## What's proved, and what's only tested

"Proved" means that `stet prove` shows it for every input, in any call that returns. Proofs about
what the page may do rest on Stet's experimental model of a page. No proof covers what a screen
draws or says, what a form hands to the rules, the spreadsheet or the browser's storage. Page tests
read those back against answers worked out by hand. Any rule that isn't called proved here is only
tested.

**Her money and his are kept apart.** It's proved that an entry is hers just when its form says "I
paid", that writing it leaves the purse alone and adds just its price to what she's owed, and that
no other new entry changes what she's owed. A repayment takes just the price from the purse, and
from what she's owed. Paying back several entries pays for just those she chose, or for none.
Writing, changing or deleting one entry or count leaves the others alone.

**No entry is reimbursed twice.** It's proved that she's paid back only for an entry that she's
still owed for, and isn't owed for it afterward. No edit or removal makes a repayment, or alters its
day or amount, and only an approved fix can correct its amount, along with the entry's. No change
puts a repayment on a day before its purchase, or before a count that the purchase follows. Undo and
restoring a backup replace the whole diary.

**She's asked before one purchase is paid for again.** Every repayment and approval is checked, and
it's proved that only the sample skips that. It's proved that neither has the purse newly pay for
something of hers and its lookalike, or for any part of each, unless she says that they differ. For
an approval, it's proved that she said so in a dialog. That two entries are seen to look alike is
proved for titles that are spelled the same: within the 14 days, and within the three days if
they're of one kind and category. It's also proved that each short count that the rule names is
found, and no other, and that she isn't paid without her word on each as it then stands, unless it
then agrees. These are only tested: any other likeness, the forms' warnings, that the repayment form
passes on her ticks, the sum that a split receipt adds to a total, and that a fix to an amount asks
about a whole that it then looks like.

**A mismatch is confined to the days between two counts.** It's proved that each movement of cash
between the first count and the last is in exactly one check, and that leaving an entry out throws
off that check by its amount, and no other. The running balance and the chart are only tested.

**A suggestion matches to the cent.** This is checked on every call, by trying each guess on a copy
of the diary, and again when it's approved. It's proved that nothing gets past that check, so the
count then agrees, and every other count's difference is as it was or is cleared.

**Some slips are always found.** It's proved that these are offered, if one in a single entry
between the two counts is the size of the difference:

- A duplicate within three days is offered, though the proof doesn't say which of that amount.
- A misplaced decimal point or swapped digits are offered. Listing an amount's swaps is only tested.
- A missed regular entry is offered at its price. Learning what's regular, which days were missed
  and which price to use is only tested.
- A mix-up of payer is offered, unless she has been paid back for the entry. So is one unwritten
  repayment, whatever else she's owed for.

It's also proved that the search for moves finds only his own entries within seven days of a count,
and takes them across no other. For a whole, that goes by its lowest number. Finding any other slip
is only tested, as are a whole's fixes, pairs, the order, and that no fix comes twice. Moves,
miscounts that cancel, late duplicates, set weekdays, several repayments and estimates are also
compared with a plain model of the rules, on random diaries.

**No suggestion is applied without her approval.** It's proved that the page applies one only after
a yes in the dialog about that very suggestion, and that the diary then changes just as its fixes
say, including any receipt that they pass on. Any entry or count that they don't name stays as it
was, what she's owed moves only by a change of payer or a repayment among them, and the correction
is recorded. A yes is refused if it would now clear a count that she wasn't told of. That the dialog
puts each change into the right words is only tested.

**An estimate never passes for a known amount.** It's proved that whatever the search for estimates
would add is marked, that no change to an entry makes the diary forget that it was worked back from
a count, and that a year's estimates are just its worked-back entries with no receipt or signature.
Each price for a reminder, a missed regular entry or a set weekday is proved to be that of some
unmarked entry, or of a whole with no marked part. That it's the right entry is only tested, and so
is an estimate's range.

**A split moves no money.** It's proved that the two parts add up to the old amount, and that the
other entries, the purse, her debt and each difference stay as they were. The first part changes
only in its amount. The new one has the next number and the same day, payer, receipt tick and mark
of an estimate, and it keeps the receipt's number through any change. A split is refused just for
money in, pocket money, an entry that's gone or paid back, or an amount or category that isn't
allowed, and then changes nothing. It's also proved that each whole is found, with just its parts,
at their total and under the lowest number's title. That splitting an unsplit receipt takes away no
warning, tick, reminder or suggestion, other than a change to its amount, is only tested, on random
diaries.

**Unresolved differences always appear in the report.** It's proved that a year's report holds every
difference that has a day in that year or an earlier one, and that the latest year's holds them all.
It's proved that saving a count's deletion or a change by hand to its cash adds a line after the
earlier ones, and that saving any other adds none. Each difference is then as it was, or in a line
that prints in every year that listed it until then, and some year always prints each line. It's
only tested that the count's form saves in that way, that other years leave a line out, and which
corrections and notes a year lists.

**The figures that she signs add up.** These are proved:

- The years run from the opening to the diary's last day or later, with no gap or overlap.
- A report has each of the year's expenses once, under its own category, and the categories come to
  what the purse and she spent. The undocumented expenses are just those with no receipt.
- The purse at the end is the purse at the start, plus money in, less spending and repayments, plus
  the differences at that year's counts. What she's owed adds up in the same way.
- The first year starts with the opening count and no debt, each later one starts where the last
  ended, and the latest ends with the diary's own purse and debt.

The split of money in by source, and the totals that the sheet works out as it's drawn, are only
tested.

**No diary is erased without her yes.** It's proved that erasing it, restoring a backup and clearing
the sample each come after a yes, through the one function that asks. It's proved that a repayment
is found lost whenever a backup lacks its entry or has that unpaid, and that nothing is found lost
only if the backup has every entry, count and line. It's only tested that a repayment with another
day or amount is named, that she's asked about a diary that can't be read, and that a yes, Undo or a
dialog is refused once the diary has changed.

## The code

    stet prove --thorough
    stet test --thorough --scripts    # some tests need Chromium
    stet release                      # writes site/dist, for any host of plain files

In site/src, store.stet has what's saved, app.stet has the claims about the whole page, and views/
has the screens. The rules and their claims are in rules/, with the longer proofs' steps in its
proofs/ folders.

- Begin with entries.stet, diary.stet, wholes.stet and checks.stet.
- For suggestions, search.stet has the order, and search/ has a file for each kind of slip. A slip
  (slips.stet) is what she's asked about, and its fixes (fixes.stet) are what her yes does.
  explanations.stet decides which guesses fit.
- repayments.stet pays her back, once she has answered the questions in doubts.stet and
  shortfalls.stet. likeness.stet says which entries are lookalikes.

The page uses Stet's look, icons, data_table, dialog, toasts, combobox and uploads. It leaves three
parts:

- The report has plain tables and not **extra/data_table**, which draws a page of rows or those in
  view. A sheet has to print every row, with totals, in one order.
- A toast undoes only the latest change, in place of **extra/undo**, since an account shouldn't be
  wound back many steps unnoticed.
- There's no use for **widgets/tabs**, since the screens are links and the four kinds of entry share
  one form.
