# Reviews

## January 9, 2027, after Split was added

Two bugs were found, both in the search for missed regular entries. No total was wrong, and no data was lost.

**What was tried.** As page tests: splits beside duplicates, swaps, regular entries and repayments, damaged
backups, and titles that look like formulas. On the built page in Chromium: odd amounts in English and
German, the coin tally, double clicks, two tabs at once, a reload in the middle of a form, erasing and
restoring, the print layout with very long text, and a small phone. In a ten-year diary of 11,472 entries,
no screen or approval took over a second.

In the cases below, today is Mar 1, 2027, and days are in 2027 unless they say otherwise.

### Bugs

**1. Splitting one extra purchase moves a regular entry to another day, and hides the one that was missed.**

- *Input.* Open on Oct 1, 2026 with $200.00. The purse pays $15.00 for "Chemist", under Health and care, on
  Oct 5, Nov 5 and Dec 5, 2026, and on Jan 5. No. 5 is an extra "Chemist" of $9.00 on Jan 20. Count $131.00
  on Jan 31, and $116.00 on Feb 10, which is $15.00 short. Split $4.00 off No. 5 under Gifts, and leave the
  title as it starts, as the ticket's case 5 does.
- *Right.* What it shows before the split: "Was “Chemist” left out?", around Feb 5, and the reminder
  "Chemist · $15.00 · Feb 5". SPEC.md asks for a missing regular expense, and README.md says that one that's
  early, late or extra doesn't move the next. It takes two in a row on a new day, and this was one visit.
- *Seen.* "Nothing in the diary explains it to the cent", and the reminder "Chemist · $5.00 · Feb 20".
  A weekly title on Mondays moves to Thursdays in the same way. It also happens with no split, if the extra
  is written twice on Jan 20.

**2. Two missed turns aren't offered if any single slip is the same size, so only the wrong answer is shown.**

- *Input.* Open on Dec 1, 2026 with $200.00. "Haircut" is $20.00 from the purse on Dec 10, 2026 and Jan 10.
  Pocket money is $10.00 on Dec 21, 2026, Jan 4 and Jan 18. Count $130.00 on Jan 31. He has no haircut in
  February, and she forgets to write the pocket money of Feb 1 and Feb 15. Count $110.00 on Feb 20.
- *Right.* The two days of pocket money are offered together, beside the haircut. README.md says that missed
  regular entries "are also tried in pairs, and all of one habit's misses together", with no exception. They
  are offered if the diary has no haircuts.
- *Seen.* Only "Was “Haircut” left out?", with nothing more to show.
- *Likewise,* no more than three pairs are ever offered, and neither the page nor README.md says so. Write a
  $50.00 allowance on Jan 4, 11, 18 and 25, and have a count that agrees on Jan 31 and one that's $100.00 over
  on Feb 23. Six pairs of Mondays fit, but only the three that have Feb 1 are offered.

### For the owner to decide

Each of these was seen, and could hurt her. README.md allows them, or says nothing of them.

1. **A split receipt can be paid for twice with no question.** This is README.md's second open question, and
   it bears on SPEC.md's "no purchase can be reimbursed twice".
   - She pays $30.00 for "Market" on Feb 3, splits off $12.00, and is paid back for both parts. She writes the
     $30.00 again for Feb 3. Neither form warns her, she's paid $60.00 in all, and the next count agrees.
   - She takes the $30.00 without writing it down, so a count is $30.00 short. After the split, she pays
     herself back $18.00 and then $12.00, and isn't asked either time.
   - The purse pays $23.40 for "Supermarket". She splits it, and later writes it again. The count is $23.40
     over, but no duplicate is offered. The first suggestion is that she paid for it herself. If she approves
     that, the repayment form offers her the $23.40 with no warning.
2. **A split hides other slips.** If $32.40 is written as $23.40 and then split, the swap is no longer
   offered. If the latest of three monthly $15.00 "Chemist" entries has $4.50 split off under the same title,
   the reminder becomes $10.50, and a missed $15.00 is offered only as an estimate.
3. **The two halves of a receipt pass for duplicates.** Split $10.00 into $5.00 and $5.00 under one title. A
   count that's $5.00 over first suggests deleting the second, and doesn't say that it was split from the first.
4. **Other repeats raise no question.** After she's paid back for a $40.00 "Coat", she isn't asked about the
   same coat 15 days later, or a $40.00 "Winter coat" the next day. Nor is she asked about a count that's
   $30.01 short when she's owed $30.00. Splitting $6.00 of "Socks" off the purse's receipt gives no warning
   that she has been paid back for $6.00 of "Socks" on that same day.
5. **A difference can leave the report without a trace.** With a count $40.00 short, she changes a $10.00
   lunch to $50.00 by hand. The report says that there are no differences, and lists no correction or
   estimate. Undo of a count that she has just written leaves no line either.
6. **The copy of a diary that can't be read can never be restored.** "Restore a backup" says that the file
   from "Download it as it is" isn't a backup, even once whatever made it unreadable has been put right.
7. **On a 360 by 640 phone, the toast from the last change covers the entry form's Delete, Cancel and Split,**
   with its Undo just where Split is.
