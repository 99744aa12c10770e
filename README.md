# Guardian's Cash Diary

A diary of small spending on a relative's behalf. It checks itself against counts of the purse, and
suggests what might explain a difference. It's a web page with no server, written in Stet, whose
pages are experimental. The diary stays in the browser.

## Open questions

- **Should a part that's split again still be known at its old amount?** The checks know a receipt's whole
  and each part as it now is. So if a $49.99 receipt has a $40.00 part, and she splits that into $35.00 and
  $5.00, she's still asked about another $49.99, but no longer about another $40.00. The diary would have to
  record which part each came from, where now it has only the number on the paper receipt.

## Using it

Start a diary with the cash that's in the purse, or look around the sample, which has four
differences to investigate.

- **Diary.** Write down purchases, pocket money, money in, and things you paid for yourself. Tick
  whether you have the receipt. Each entry gets a number, which you can write on it. If one receipt
  covers several categories, open its entry and press Split.
- **Counts.** Count the purse now and then. If it's off, the page shows the days between that count
  and the one before, and looks there for the slips that are listed below.
- **Owed to you.** See what you're owed, and pay yourself back from the purse.
- **Report.** Print the year by category, with undocumented items and estimates marked, and any counts
  that you changed or deleted.
- **Settings.** Choose when the year begins, download or restore a backup, or export a spreadsheet.

## Splitting an entry

A saved expense can be split, whether the purse paid or she did, but money in and pocket money can't.
She gives the other part a title, which starts as the entry's own and can't be blank, an amount from a
cent to less than the entry's, and a category that's neither the entry's own nor Pocket money.

That amount comes off the entry, which keeps its number, title, category and note. It becomes a new entry
with the next number, and the same day, payer and receipt tick. Either part can then be changed, deleted
or split like any entry. A refused split says why and changes nothing, and Undo takes one back.
An entry that she has been paid back for can't be split until the repayment is taken back.

The diary, the report and the spreadsheet say "Split from No. 1" beside the new entry, with the number
that's on the paper receipt, even for a part of a part. Those words stay whatever she changes, and backups
keep them. A split isn't listed among the report's corrections.

A receipt's parts that still share a day and a payer are also one purchase, the *whole*, at their total and
with the title and category of the lowest number. It gets the warnings, ticks and suggestions that it would
get unsplit, besides those for each part.

- Paying for any part raises the whole's questions, and it counts as paid for once any part is.
- A fix for the whole names and changes every part.
- For missed entries and reminders, the whole stands in for the parts that have its title.
- **No fix changes a whole's amount,** as for swapped digits or a decimal point in its total, since the part
  would be a guess. Each part's own amount is still tried.
- **A part with another day or payer leaves the whole,** and so does one that's changed into money in.

## What's suggested

In this order, and no fix twice:

1. **Fixes that clear two counts,** which are on both screens. Their dialog and their correction give
   both differences, and the correction prints in both counts' years.
   - *Wrong side of a count.* A purchase, pocket money or money in that's dated within seven days of
     either count moves to that count's day, just before or after it. It never crosses the opening or
     a second count. The correction also prints in the entry's old and new years.
   - *Miscount.* If one count's difference and the next one's cancel, the first found what was expected.
2. **Duplicates and missed entries.**
   - *Duplicate.* An entry has a lookalike within three days.
   - *Late duplicate.* Two expenses have the same title and price up to 14 days apart, and no third
     has those within 14 days of either.
   - *Regular entry.* A title that comes every week, two weeks or month was missed.
   - *Set weekdays.* A day lacks an expense's title, which is on that weekday in at least three of the
     four weeks before. Each price that it had on those days is tried. So are all of the title's missed
     days between the two counts together, each at its latest such price.
3. **Swaps and decimal points.** An entry or a count has two digits swapped, or an entry is exactly 10
   or 100 times too large or small.
4. **Mix-ups of payer, and repayments.** The other of them paid, or she took one repayment without
   writing it down. These are offered whatever else fits. Or the count is short by the total of
   everything that she bought before it and is still owed for, and she took it all on that day, before
   counting.
5. **Other moves,** across the latest count.
6. **Estimates.** An expense was missed, as a regular entry or on a set weekday, and neither rule's
   prices fit. If the shortfall is from the lowest to the highest of its last eight prices before that
   day, it's added at the shortfall.

An estimate is called one in its suggestion, its dialog and its correction. Its entry is marked
"Estimated" in the diary, the report and the spreadsheet whenever it has no receipt or signature,
whatever else she changes, and backups keep that. A year's report, long or short, gives the total of
its marked entries, if it has any. A marked entry counts as a day on which the expense came, but its
amount is never a price for a suggested entry or a reminder.

## The rules, and what's proved

"Proved" means that `stet prove` shows it for every input, in any call that returns. No proof covers
what a screen draws, what a form hands to the rules, or the browser's storage, so page tests read
those back against answers worked out by hand. Proofs about what the page may do rest on Stet's
experimental model of a page.

**Her money and his are kept apart.** It's proved that an entry is hers just when its form says
"I paid", that writing it down leaves the purse alone and adds just its price to what she's owed, and
that no other new entry changes what she's owed. A repayment takes just the price from the purse, and
the same from what she's owed. Paying back several entries pays for those she chose and no others,
or for none. Writing, changing or deleting one entry or count leaves all the others alone.

**No purchase is reimbursed twice.** It's proved that she can be paid back only for an entry that
she's still owed for, and isn't owed for it afterward. No edit or removal makes a repayment, or alters
one's day or amount, and only an approved explanation can correct its amount, along with the entry's.
No change puts a repayment on a day before its purchase, or before a count that the purchase follows.
An entry that she has been paid back for can't be split. Taking a repayment back returns its cash to the
purse, and Undo and restoring a backup replace the whole diary.

Those proofs are about a single entry. One purchase may have been written as two entries, so the page
asks before it pays for the second. Two entries look alike if they have the same price, and:

- the same title, **up to 14 days apart,** if either was written as "I paid", even for a regular purchase;
- the same title within three days, whoever paid; or
- the same category and day.

**Anything less alike raises no question,** such as a coat that's written again 15 days later, or the
next day under another title.

The page checks for lookalikes on every repayment and every approval. It's proved that neither leaves
her newly paid back for something whose lookalike the purse has paid for too, unless she says that those
two differ. It's also proved that only the sample diary skips that check. That two entries are seen to
look alike is proved for titles that are spelled the same: for the 14 days, whether she's paid back or an
explanation says that the purse paid, and for the three days, if they're of one kind and category. These
are only tested:

- Any other likeness, such as titles that differ in their capitals.
- That the warning names each lookalike that was found, and that the repayment form passes on her
  tick. For an explanation, it's proved that she said yes.
- The entry form's warning about a lookalike, which doesn't stop her from saving.

A split receipt is compared in the same way, as a whole. It's proved that each receipt whose parts share a
day and a payer is found, with just those parts, at their total and under the lowest number's title. It's
proved that no repayment or approval has the purse pay for any part of something that she's owed for, and
any part of a lookalike, unless she says that they differ. That a fix to an amount asks about a whole that
it then looks like is only tested.

She may also have taken the money without writing it down. So the repayment form names each count that's
short by exactly the price of one chosen entry bought before it, or by the total of the chosen entries
bought before it, unless the repayment is dated so that it makes that count agree. In either, any split
receipt may stand in for its chosen parts. It pays only once she ticks "I haven't taken this already".
**Other shortfalls raise no question,** such as one that's a cent off, or that's the sum of two out of three
entries. It's proved that every such count is found, and no other, and that she isn't paid without her word
on each as it then stands, unless it then agrees. That the form shows them and passes on her tick is only
tested, as is the sum that a split receipt adds to the total.

That splitting an unsplit receipt takes away no warning, tick, reminder or suggestion, other than a change
to its amount, is tested by comparing drawn diaries before and after.

**A mismatch is confined to the days between two counts.** It's proved that each movement of cash
between the first count and the last is in exactly one check, and that leaving an entry out throws
off that check by its amount, and no other. The running balance and the chart are only tested.

**An explanation matches to the cent.** This is checked on every call: each guess is tried on a copy
of the diary, and again when it's approved. It's proved that nothing gets past that check, so the
count then agrees exactly, and every other count's difference is as it was or is cleared. One that fits
can still be a coincidence.

It's also proved that these slips between the two counts are offered, if one alone is the size of the
difference. That's for single entries, and a whole's fixes are only tested.

- *A duplicate,* if a purchase or money in has a lookalike within three days. The proof says that some
  duplicate of that amount is offered, and not which.
- *A misplaced decimal point* in an entry.
- *Swapped digits* in an entry. Listing an amount's swaps is only tested.
- *A missed regular entry,* at its price. Learning what's regular, which days were missed and which price
  to use is only tested.
- *A mix-up of payer,* whatever else fits, unless she has been paid back for the entry.
- *One unwritten repayment,* whatever else fits, and whatever else she's owed for.

It's proved that the search for moves finds only his own entries within seven days of a count, and takes
them across no other. For a whole, that goes by its lowest number.

That any other slip is found is only tested, as are pairs of slips, the order, and that no fix comes twice.
For moves, miscounts that cancel, late duplicates, set weekdays, several repayments and estimates, the
tests include a comparison with a plain model of the rules, on drawn diaries.

**None is applied without her approval.** It's proved that the page applies one only after a yes in the
dialog about that very explanation, and has no other way to. It's proved that the diary then changes in
just the way that the explanation says. Any entry or count that it doesn't name stays as it was, what
she's owed moves only by a change of payer or a repayment that it names, and the correction is added to
the record. No other count's difference changes unless the explanation gives that count as it stood, so
a yes is refused if it would now clear one that she wasn't told of. If it deletes a duplicate expense
that has a receipt or signature, and the twin has none, the twin gets it, and the dialog and the report
say so. That the twin which it names is one that stays is only tested, as is that the dialog puts each
change into the right words.

**An estimate never passes for a known amount.** It's proved that whatever the search for estimates
would add is marked, that no change to an entry makes the diary forget that it was worked back, and that
a year's estimates are just its worked-back entries with no receipt or signature. It's proved that each
price that's worked out for a reminder, a missed regular entry or a set weekday is that of some unmarked
entry, or of a whole with no marked part. These are only tested: that it's the right entry, that the screens
use those prices, the range of an estimate, the words, the mark on each screen and in the spreadsheet, the
printed total, and the backup.

**A split's two parts add up to the old amount, and no other entry changes.** That's proved, and so
are these:

- The purse, what she's owed and each count's difference stay as they were.
- The first part changes only in its amount. The new one has the next number and the same day, payer and
  receipt tick, and is an estimate just if the entry was.
- The new part records the number on the paper receipt, and no change to it loses that.
- A split is refused just for money in, pocket money, an entry that's gone or paid back, or an amount or
  category that isn't allowed, and then changes nothing.

These are only tested: the form and its refusal of a blank title or a changed entry, Undo, the words
"Split from No. 1" wherever they're shown, the backup, and that the report lists no correction.

**Unresolved differences always appear in the report.** It's proved that a year's report holds every
difference that has a day in that year or an earlier one, and that the latest year's holds them all.
Which corrections and notes a year lists is only tested. If she clears a difference by writing, changing
or deleting an entry by hand, it's resolved, and the report doesn't say that there was one.

**No change or deletion of a count takes a difference out of the report without a trace.** The report
lists each deletion of a count, and each change by hand to a count's cash, under "Counts changed by
hand". It's proved that saving such a change adds a line after the earlier ones, and that saving any
other adds none. It's proved that each difference is then either as it was, or in a line that prints in
every year that listed it until then, and that some year always prints each line. That the count's form
saves in that way is only tested, and so are the lines' words, that other years leave them out, and
their backup and Undo. A count that an approved explanation changes is listed among the corrections.

**The figures that she signs add up.** It's proved that:

- The years run from the opening to the diary's last day or later, with no gap or overlap.
- A report has each of the year's expenses once, under its own category, and the categories come to
  what the purse and she spent. The undocumented expenses are just those with no receipt.
- The purse at the end is the purse at the start, plus money in, less spending and repayments, plus
  the differences at that year's counts. What she's owed adds up in the same way.
- The first year starts with the opening count and no debt, each later one starts where the last
  ended, and the latest ends with the diary's own purse and debt.

The split of money in by source, the totals that the sheet works out as it's drawn, the mark beside
an undocumented entry, the printed sheet and the spreadsheet are only tested.

**No diary is erased without her yes.** It's proved that erasing it, restoring a backup and clearing
the sample each come after a yes to a question, and all go through the one function that asks it. If what's
saved has changed since she was asked, her yes erases nothing, and the page says so. That's only tested, and
so are these: what the question says, that she's asked before a new diary replaces one that can't be read,
that Undo never erases another tab's work, and that a dialog refuses to change or remove an entry or a count
that has changed since it opened.

**A backup says what it would lose.** Before one replaces a diary, the question says how many of this
browser's entries and counts it lacks or has differently, names each repayment that it lacks, and says
if lines about corrections or changed counts would go. It's proved that a repayment is found whenever
the backup lacks its entry or has that unpaid, and that nothing is found lost only if the backup has
every entry, count and line. These are only tested: that a repayment is named if the backup has another
day or amount for it, the numbers and the words, and that her yes is refused if another tab has changed
the diary since she was asked.

## What was decided where the brief is silent

- An expense is undocumented if it has no receipt, or for pocket money, no signature. An entry that's
  added by an approved explanation starts out undocumented.
- After a count, the diary goes on from the cash that was found. The difference stays unresolved
  until the entries or the count are corrected. A note goes in the report, and doesn't resolve it.
- On the day of a count, an entry is before it or after it, and the form asks which.
- Regular entries are learned, from one title that comes every week, two weeks or month. Two entries are
  enough for an explanation, and three for a reminder. One that's early, late or extra doesn't move the
  next, nor does a short month, but two in a row on a new day do. A missed one is looked for at its
  latest price that isn't an estimate, and up to four times in a row. A reminder opens as "I paid" only
  if she has always paid.
- Duplicates within three days and missed regular entries are also tried in pairs, and all of one
  habit's misses together. Other slips are tried alone, unless the list above says otherwise.
- A set weekday may be missed on the day of either count. A title's missed days aren't tried together
  if one of them has only estimates to go by. An estimate doesn't take a place among the last eight
  prices.
- Two suggestions are the same fix if they change the diary in the same way, apart from the category or
  the spelling of an entry that they add.
- An estimate is also marked where she's owed for it, and on its repayment. In the spreadsheet, the mark
  begins the Note column. One that she changes into money in stays marked and in the year's total, and
  its form keeps the box for a receipt.
- The entry form doesn't offer an estimate as an earlier entry to copy. A reminder for a title that has
  had only estimates has no amount.
- If she bought something since the count before, its unwritten repayment is suggested after the question
  of whether the purse paid for it.
- Each missed day is judged alone, so an estimate is left out only if a known price fits that title on
  that day.
- Both parts of a split estimate are estimates, and both are on the same side of that day's count.
- Pocket money can't be split even if she paid it herself. A form with unsaved changes has to be saved
  or canceled before its entry is split.
- In the spreadsheet, "Split from No. 1" is in the Note column, after any "Estimated" and before her note.
  A part's repayment doesn't repeat it.
- Two parts of one receipt that have the same title and price look alike, as any two entries would.
- A whole has its receipt if every part does, and a duplicate's receipt goes to every part that lacks it.
  It gets no fix that couldn't be made to every part, as when she has been paid back for just one. Parts
  that she has changed to total a million or more make no whole.
- The entry form offers each part as an earlier entry to copy, and not the whole.
- A miscount isn't offered if it would change another count's difference without clearing it. An
  entry that she has been paid back for is never offered as the duplicate to delete.
- A correction that was approved before receipts were passed on reads as it did, and passes none.
- An explanation that would pay for two lookalikes is still offered, since they may be different
  purchases. It names each other entry, and asks about them first. It doesn't ask about two of his own
  purchases, which often repeat.
- If the diary has a later date than this device's clock, the report goes on to that year.
- The report lists an approved correction in the year of each count that it cleared, and in any other
  where it changed something. Changes by hand to entries, to a count's note or to the opening day aren't
  logged.
- A line about a changed count prints in every year from that of the count before (for the opening
  count, its own) through that of the change, or of the diary's last day if the clock is behind it.
  If the diary no longer reaches any of those years, the line goes in the nearest that it does. It
  gives a difference only if there was one, and the opening's new day if that was moved along with
  its cash. Undo takes a line away with its change, and leaves none for a count just written.
- Something she paid for is spending in the year she paid, and is paid back whole or not at all. A
  repayment that's more than the purse should hold gets a warning, since an entry may be missing.
- Nothing can be dated in the future, or before the opening count, which can be moved back. To change
  another count's day, delete it and count again.
- A backup has a repayment if the entry of that number was paid back on the same day, for the same
  amount. An entry or a count that only the backup has isn't a loss. If just the settings would be
  lost, the question says so.
- A mistyped amount or date stays in the entry form, and has to be put right before she saves, splits or
  chooses another kind of entry.
- An amount is under a million. A browser holds one diary, and receipts stay on paper.

## The code

    stet run --watch                  # serves it at http://127.0.0.1:8080
    stet prove --thorough
    stet test --thorough --scripts    # some tests need Chromium
    stet release                      # writes site/dist, for any host of plain files

In site/src, rules/ has the rules and their claims, with no vars or views. Begin with entries.stet,
diary.stet, wholes.stet and checks.stet. rules/proofs/ has the longer proofs' steps. store.stet has what's
saved, app.stet has the claims about the whole page, and views/ has the screens.

The page uses Stet's look, icons, data_table, dialog, toasts, combobox and uploads. It leaves these:

- **extra/data_table, in the report.** A sheet has to print every row, with totals, in one order.
  That part draws a page of rows or those in view, so the report has plain tables.
- **extra/undo.** An account shouldn't be wound back many steps unnoticed, so a toast undoes only
  the latest change.
- **widgets/tabs.** The screens are links, and the four kinds of entry share one form.
