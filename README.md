# Guardian's Cash Diary

A diary of small spending on a relative's behalf. It checks itself against counts of the purse, and
suggests what might explain a difference. It's a web page with no server, written in Stet, whose
pages are experimental. The diary stays in the browser.

## Using it

Start a diary with the cash that's in the purse, or look around the sample, which has four
differences to investigate.

- **Diary.** Write down purchases, pocket money, money in, and things you paid for yourself. Tick
  whether you have the receipt. Each entry gets a number, which you can write on it.
- **Counts.** Count the purse now and then. If it's off, the page shows the days between that count
  and the one before, and looks there for a duplicate, swapped digits, a missed regular entry, or a
  mix-up between your money and his.
- **Owed to you.** See what you're owed, and pay yourself back from the purse.
- **Report.** Print the year by category, with undocumented items marked.
- **Settings.** Choose when the year begins, download or restore a backup, or export a spreadsheet.

## The rules, and what's proved

"Proved" means that `stet prove` shows it for every input. No proof covers what a screen draws or
what a form passes on, so page tests read those back against answers worked out by hand.

**Her money and his are kept apart.** It's proved that writing down something she paid for leaves
the purse alone and adds just its price to what she's owed, and that no other new entry changes what
she's owed. A repayment takes just the price from the purse, and the same from what she's owed.

**No purchase is reimbursed twice.** It's proved that she can be paid back only for an entry that
she's still owed for, and isn't owed for it afterward. No edit or removal alters a repayment's day
or amount. Taking one back returns its cash to the purse, and Undo and restoring a backup replace
the whole diary. If one purchase was written as two entries, the page asks before it pays for the
second. That goes by likeness, so it can miss one, and it's only tested.

**A mismatch is confined to the days between two counts.** It's proved that each movement of cash
between the first count and the last is in exactly one check, and that leaving an entry out throws
off that check by its amount, and no other. The running balance and the chart are only tested.

**An explanation matches to the cent.** This is checked on every call: each guess is tried on a copy
of the diary, and again when it's approved. It's proved that nothing gets past that check, so the
count then agrees exactly, and so does every count that agreed before. Finding the explanations is
only tested, and one that fits can still be a coincidence.

**None is applied without her approval.** It's proved that the page applies one only after a yes in
its confirmation dialog, and has no other way to. That rests on Stet's experimental model of a page.
That the dialog describes the change correctly is only tested.

**Unresolved differences always appear in the report.** It's proved that a year's report holds every
difference that has a day in that year or an earlier one, and each of the year's expenses once,
under its own category. Where a year begins and ends, the totals, the undocumented marks and the
printed sheet are only tested.

## What was decided where the brief is silent

- An expense is undocumented if it has no receipt, or for pocket money, no signature. An entry that's
  added by an approved explanation starts out undocumented.
- After a count, the diary goes on from the cash that was found. The difference stays unresolved
  until the entries or the count are corrected. A note goes in the report, and doesn't resolve it.
- On the day of a count, an entry is before it or after it, and the form asks which.
- Regular entries are learned, from one title that comes every week, two weeks or month. Two entries
  are enough for an explanation, and three for a reminder.
- Duplicates and missed entries are also tried in pairs, and all of one habit's misses together.
  Other slips are only tried alone.
- The report lists approved corrections. Changes that are made by hand aren't logged.
- Something she paid for is spending in the year she paid, and is paid back whole or not at all. A
  repayment that's more than the purse should hold gets a warning, since an entry may be missing.
- Nothing can be dated in the future, or before the opening count, which can be moved back. To change
  another count's day, delete it and count again.
- An amount is under a million. A browser holds one diary, and receipts stay on paper.

## The code

    stet run --watch                  # serves it at http://127.0.0.1:8080
    stet prove --thorough
    stet test --thorough --scripts    # some tests need Chromium
    stet release                      # writes site/dist, for any host of plain files

In site/src, rules/ has the rules and their claims, with no vars or views. Begin with entries.stet,
diary.stet and checks.stet. store.stet has what's saved, and views/ has the screens.

The page uses Stet's look, icons, data_table, dialog, toasts, combobox and uploads. It leaves these:

- **extra/data_table, in the report.** A sheet has to print every row, with totals, in one order.
  That part draws a page of rows or those in view, so the report has plain tables.
- **extra/undo.** An account shouldn't be wound back many steps unnoticed, so a toast undoes only
  the latest change.
- **widgets/tabs.** The screens are links, and the four kinds of entry share one form.
