# Reviews

## January 9, 2027, after Split was added

Two bugs were found, both in the search for missed regular entries. No total was wrong, and no data was lost.

**What was tried.** As page tests: splits beside duplicates, swaps, regular entries and repayments, damaged
backups, and titles that look like formulas. On the built page in Chromium: odd amounts in English and
German, the coin tally, double clicks, two tabs at once, a reload in the middle of a form, erasing and
restoring, the print layout with very long text, and a small phone. In a ten-year diary of 11,472 entries,
no screen or approval took over a second.

In the cases below, today is Mar 1, 2027, and days are in 2027 unless they say otherwise.

### Bugs

**1. Splitting one extra purchase moves a regular entry to another day, and hides the one that was missed.**

- *Input.* Open on Oct 1, 2026 with $200.00. The purse pays $15.00 for "Chemist", under Health and care, on
  Oct 5, Nov 5 and Dec 5, 2026, and on Jan 5. No. 5 is an extra "Chemist" of $9.00 on Jan 20. Count $131.00
  on Jan 31, and $116.00 on Feb 10, which is $15.00 short. Split $4.00 off No. 5 under Gifts, and leave the
  title as it starts, as the ticket's case 5 does.
- *Right.* What it shows before the split: "Was “Chemist” left out?", around Feb 5, and the reminder
  "Chemist · $15.00 · Feb 5". SPEC.md asks for a missing regular expense, and README.md says that one that's
  early, late or extra doesn't move the next. It takes two in a row on a new day, and this was one visit.
- *Seen.* "Nothing in the diary explains it to the cent", and the reminder "Chemist · $5.00 · Feb 20".
  A weekly title on Mondays moves to Thursdays in the same way. It also happens with no split, if the extra
  is written twice on Jan 20.

**2. Two missed turns aren't offered if any single slip is the same size, so only the wrong answer is shown.**

- *Input.* Open on Dec 1, 2026 with $200.00. "Haircut" is $20.00 from the purse on Dec 10, 2026 and Jan 10.
  Pocket money is $10.00 on Dec 21, 2026, Jan 4 and Jan 18. Count $130.00 on Jan 31. He has no haircut in
  February, and she forgets to write the pocket money of Feb 1 and Feb 15. Count $110.00 on Feb 20.
- *Right.* The two days of pocket money are offered together, beside the haircut. README.md says that missed
  regular entries "are also tried in pairs, and all of one habit's misses together", with no exception. They
  are offered if the diary has no haircuts.
- *Seen.* Only "Was “Haircut” left out?", with nothing more to show.
- *Likewise,* no more than three pairs are ever offered, and neither the page nor README.md says so. Write a
  $50.00 allowance on Jan 4, 11, 18 and 25, and have a count that agrees on Jan 31 and one that's $100.00 over
  on Feb 23. Six pairs of Mondays fit, but only the three that have Feb 1 are offered.

### For the owner to decide

Each of these was seen, and could hurt her. README.md allows them, or says nothing of them.

1. **A split receipt can be paid for twice with no question.** This is README.md's second open question, and
   it bears on SPEC.md's "no purchase can be reimbursed twice".
   - She pays $30.00 for "Market" on Feb 3, splits off $12.00, and is paid back for both parts. She writes the
     $30.00 again for Feb 3. Neither form warns her, she's paid $60.00 in all, and the next count agrees.
   - She takes the $30.00 without writing it down, so a count is $30.00 short. After the split, she pays
     herself back $18.00 and then $12.00, and isn't asked either time.
   - The purse pays $23.40 for "Supermarket". She splits it, and later writes it again. The count is $23.40
     over, but no duplicate is offered. The first suggestion is that she paid for it herself. If she approves
     that, the repayment form offers her the $23.40 with no warning.
2. **A split hides other slips.** If $32.40 is written as $23.40 and then split, the swap is no longer
   offered. If the latest of three monthly $15.00 "Chemist" entries has $4.50 split off under the same title,
   the reminder becomes $10.50, and a missed $15.00 is offered only as an estimate.
3. **The two halves of a receipt pass for duplicates.** Split $10.00 into $5.00 and $5.00 under one title. A
   count that's $5.00 over first suggests deleting the second, and doesn't say that it was split from the first.
4. **Other repeats raise no question.** After she's paid back for a $40.00 "Coat", she isn't asked about the
   same coat 15 days later, or a $40.00 "Winter coat" the next day. Nor is she asked about a count that's
   $30.01 short when she's owed $30.00. Splitting $6.00 of "Socks" off the purse's receipt gives no warning
   that she has been paid back for $6.00 of "Socks" on that same day.
5. **A difference can leave the report without a trace.** With a count $40.00 short, she changes a $10.00
   lunch to $50.00 by hand. The report says that there are no differences, and lists no correction or
   estimate. Undo of a count that she has just written leaves no line either.
6. **The copy of a diary that can't be read can never be restored.** "Restore a backup" says that the file
   from "Download it as it is" isn't a backup, even once whatever made it unreadable has been put right.
7. **On a 360 by 640 phone, the toast from the last change covers the entry form's Delete, Cancel and Split,**
   with its Undo just where Split is.

## January 9, 2027, a second look

Five more bugs were found: four in what's suggested for a difference, and one in the entry form. Every total
added up, and nothing panicked. The code hasn't changed since the review above, whose findings still stand.

**What was tried,** all on the released page in Chromium, served from a subfolder: mix-ups of payer, unwritten
repayments, entries written three times, regular entries that change their rhythm or price, and a repayment
across the new year. These held up: killing the browser just after a save and after an erasure, full storage
(she's warned), time zones a day apart, Back during an approval, and picking an earlier title by keyboard.
Paying back 730 entries at once took under a second a step. The slowest screen took 7 seconds, with 107
suggestions for a 90-day gap between counts in a ten-year diary. Approving one took as long.

Today is again Mar 1, 2027, and days are in 2027 unless they say otherwise.

### Bugs

**1. "Did you pay for it yourself?" isn't asked if the purchase has a lookalike, and the one fix offered
deletes it.**

- *Input.* Open on Feb 1 with $100.00. Write "Shirt" and "Slippers" as purchases on Feb 2, each $15.00, under
  Clothes, with receipts. She really paid for the slippers herself. Count $85.00 on Feb 14, which is $15.00 over.
- *Right.* "Did you pay for “Slippers” yourself?" is offered too, as it is if the shirt cost $15.01. README.md
  lists "The other of them paid" with no exception, and says that an explanation that would pay for two
  lookalikes "is still offered, since they may be different purchases".
- *Seen.* Only "Was “Slippers” written down twice?". If she approves it, a real purchase leaves the year's
  spending, and she's owed $0.00 where it should be $15.00. Two $3.20 fares for "Bus" lose the question too if
  they're three days apart, and keep it if they're four.

**2. One unwritten repayment isn't offered if she bought the thing since the last count and is owed for
something else too.**

- *Input.* Open on Feb 1 with $100.00. She pays $12.99 for "Socks" on Feb 2, and $8.00 for "Hat" on Feb 3. She
  takes the $12.99 without writing it down. Count $87.01 on Feb 7.
- *Right.* "Did you already pay yourself back for “Socks”?" is offered, as it is with no hat. README.md lists
  "she took one repayment without writing it down". The repayment form also says that she may have taken this
  money, and "can put that right on the count's screen".
- *Seen.* That screen has only "Was “Socks” paid for from the purse?", which isn't what happened. If she
  approves it, the report says that she spent $8.00 and was paid back $0.00, where it was $20.99 and $12.99.
  The test "her money may have been taken for his, or his for hers" expects today's answer to such a case.

**3. A regular entry that changes its rhythm is still looked for on the old one, months later.**

- *Input.* Open on Jul 1, 2026 with $100.00. A $50.00 allowance comes every second Monday from Jul 6 to Dec 7,
  2026, and then every Monday to Feb 8. She forgets to write Feb 15's. Count $1,150.00 on Feb 14, and
  $1,200.00 on Feb 21.
- *Right.* "Was “Allowance” left out?", around Feb 15, and a reminder for that day. It has come ten weeks in a
  row, and README.md says that a missed title "that comes every week" is suggested. Both are given if the diary
  has only those ten.
- *Seen.* "There's no duplicate, swap of digits or missed regular expense that fits", and a reminder for Feb 22.
- *Likewise,* write $10.00 of pocket money on 26 Mondays from Jan 5, 2026, and then $40.00 on the 15th of each
  month from July to January. A missed Feb 15 gets no suggestion and no reminder.

**4. A purchase that's written three times isn't explained, if the two extra copies share a later day.**

- *Input.* Open on Feb 1 with $100.00. "Lunch", $9.50, is No. 1 on Feb 2, and Nos. 2 and 3 on Feb 3. Count
  $90.50 on Feb 20, which is $19.00 over.
- *Right.* Deleting Nos. 2 and 3 together, since README.md says that duplicates within three days are tried in
  pairs. That's offered if all three are on Feb 3. Unlike the first review's bug 2, no single slip fits here.
- *Seen.* "Nothing in the diary explains it to the cent".
- *Likewise,* with No. 3 on Feb 4 the pair is offered, but the dialog and the report delete No. 3 "as a
  duplicate of No. 2", which the same fix deletes. By README.md, the twin that's named is one that stays.

**5. "Save and write another" wipes a mistyped amount, and gives a false alarm.**

- *Input.* In a new entry, type "$4.50" or "12,50" as the amount, and press "Save and write another".
- *Right.* What "Save" does, which keeps the text and says that it isn't valid.
- *Seen.* The field is emptied, and the form says "Enter the amount." A notice says "This page has changed, and
  your text may not have been saved." It's still there a minute after she has put the amount right and saved
  the entry, so she may write it again. Three such notices cover the form's buttons in a desktop window.

### For the owner to decide

1. **A regular entry that's a few days off its day is missed, if a count falls in between.** A $20.00 "Haircut"
   is on the 6th of four months. February's is two days late, and isn't written down. Feb 7's count agrees,
   Feb 14's is $20.00 short, and nothing is suggested, though the reminder says "Haircut · $20.00 · Feb 6". One
   that comes every fourth Saturday, and is missed on Feb 13, is taken to be due on Feb 16, with the same result.
2. **Two other missed entries get no suggestion.** One is the first week at a new price: pocket money is $10.00
   for four weeks, a $12.00 week is missed, and two $12.00 weeks follow. The other is a day's two fares, where
   "Bus" is written twice every Monday.
3. **Moving the opening back throws away a real count, with no trace.** Open on Feb 1 with $100.00, and have
   Feb 7's count $40.00 short. She moves the opening to Jan 1, as the page advises for older receipts, and the
   form keeps the $100.00. She writes a $40.00 coat on Jan 10. February's shortfall is gone from the report,
   and nothing says that the purse had $100.00 on Feb 1.
4. **A count that's written late comes after all of that day's entries, and its form doesn't ask.** She counts
   $100.00 in the morning, writes that day's $10.00 lunch and $3.20 fare, and then writes the count. It's
   $13.20 over, with no suggestion.
5. **"Erase this diary?" erases whichever diary is there by the time she says yes.** Leave it open on the
   sample, start a real diary in another tab, and go back and say yes. The real one is gone. Restoring a backup
   is refused if another tab has changed the diary, by README.md, but erasing isn't.
6. **A repayment for last year's purchase has no line in this year's report.** She pays $40.00 on Dec 20, 2026,
   and is paid back on Jan 5. The report for 2027 shows $40.00 going to her and never says what for, even with
   "List every entry".
7. **A daily fare buries the question about lookalikes.** Paying back 90 days of a $2.50 "Bus" shows 65,000
   characters, nearly all of them warnings, and one tick clears them all.
