// Guesses at an entry whose amount has two digits swapped, or its decimal point misplaced.
import ../checks { Check }
import ../diary { Diary }
import ../digits
import ../entries { Entry }
import ../money { Amount }
import ../slips { Slip }

pub fn of_entries(diary: Diary, check: Check) -> List<Slip> {
  claim every _, entry in diary.entries {
    every meant: Amount {
      if check.covers(entry)
          and (digits.swaps_of(entry.amount).has(meant) or digits.is_shifted(entry.amount, meant)) {
        result.has(:mistyped(entry, meant))
      }
    }
  }

  found = covered_entries(diary, check).flat_map(entry => of_entry(entry))
  prove every entry in covered_entries(diary, check) {
    every slip in of_entry(entry) { found.has(slip) }
  }

  found
}

fn of_entry(entry: Entry) -> List<Slip> {
  claim every meant: Amount {
    if digits.swaps_of(entry.amount).has(meant) or digits.is_shifted(entry.amount, meant) {
      result.has(:mistyped(entry, meant))
    }
  }

  // 0.50 for 0.05 is both.
  swapped = digits.swaps_of(entry.amount)
  shifted = digits.shifts_of(entry.amount).filter(shift => not swapped.has(shift))
  (swapped + shifted).filter_map(meant => Slip.mistyped(entry, try Amount.of(meant)))
}

// The entries whose cash the check covers, in the order that they were written.
fn covered_entries(diary: Diary, check: Check) -> List<Entry> {
  claim every entry: Entry {
    result.has(entry) == (diary.entries.get(entry.number) == entry and check.covers(entry))
  }

  diary.entries.values().filter(entry => check.covers(entry)).sorted_by(entry => entry.number)
}
