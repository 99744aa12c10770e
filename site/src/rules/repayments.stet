// What the guardian is owed, and what to ask her before she pays herself back.
import ./clues
import ./diary { Diary }
import ./entries { Entry, When }

// Oldest first.
pub fn unpaid(diary: Diary) -> List<Entry> {
  claim result.sum(entry => entry.owed()) == diary.owed()
  claim every entry in result { entry.owed() == entry.amount }

  var found = diary.entries.values().filter(entry => entry.owed() > 0)
  found.sort_by(entry => (entry.when.date.day_number(), entry.number))
  found
}

// The latest repayment is first.
pub fn repaid(diary: Diary) -> List<Entry> {
  found = diary.entries.values().filter(entry => entry.repaid is not none)
  found.sorted_by(entry => ((entry.repaid else entry.when).date, entry.number)).reversed()
}

// The diary can't repay one entry twice, but one purchase may have been written as two entries.
// This finds a lookalike that the purse has paid for, or is about to along with this one.
pub fn paid_twin(diary: Diary, outlay: Entry, paying: [Int]) -> Entry? {
  diary.entries.values().first_where(other => {
    is_paid = other.owed() == 0 or (paying.has(other.number) and other.number < outlay.number)
    is_paid and clues.look_alike(outlay, other)
  })
}

// Pays her back for all of these, or for none if any is refused.
pub fn repay_all(edit diary: Diary, numbers: [Int], when: When) {
  claim if fails { identical(diary, old diary) }

  // The purse pays out just what comes off her claim, so neither of them gains a cent.
  claim old diary.owed() - diary.owed() == old diary.purse_change() - diary.purse_change()

  var paid = copy diary
  for number in numbers { paid.repay(number, when) }

  diary = paid
}
