// What the guardian is owed for, and what she has been paid back for.
import ./diary { Diary }
import ./entries { Entry }

// Oldest first.
pub fn unpaid(diary: Diary) -> List<Entry> {
  claim result.sum(entry => entry.owed()) == diary.owed()
  claim every entry in result { entry.owed() == entry.amount }
  claim is_permutation(
    result,
    diary.entries.values().filter(entry => entry.kind is :outlay(_) and entry.repaid is none),
  )

  var found = diary.entries.values().filter(entry => entry.owed() > 0)
  found.sort_by(entry => (entry.when.date.day_number(), entry.number))
  found
}

// The latest repayment is first.
pub fn repaid(diary: Diary) -> List<Entry> {
  claim every entry: Entry {
    result.has(entry) == (diary.entries.get(entry.number) == entry and entry.repaid is not none)
  }

  found = diary.entries.values().filter(entry => entry.repaid is not none)

  // This step keeps the proof quick.
  prove every entry in found { diary.entries.get(entry.number) == entry }
  found.sorted_by(entry => ((entry.repaid else entry.when).date, entry.number)).reversed()
}
