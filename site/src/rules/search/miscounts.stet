// Guesses at a count that was made or written wrongly.
import ../checks { Check, check_at, is_cancelled }
import ../diary { Diary }
import ../digits
import ../money { Cash }
import ../slips { Slip }

// Either of the check's counts may have two digits swapped.
pub fn swapped(check: Check) -> List<Slip> {
  [check.to, check.from].flat_map(count => {
    digits.swaps_of(count.cash).filter_map(swap => Slip.miscounted(count, try Cash.of(swap)))
  })
}

// The counts at either end of the check at `at` may have found just what was expected, if the next
// count's difference cancels theirs.
pub fn cancelled(diary: Diary, at: Int) -> List<Slip> {
  [at, at - 1].filter(position => is_cancelled(diary, position)).filter_map(position => {
    check = check_at(diary, position)
    Slip.miscounted(check.to, try Cash.of(check.expected))
  })
}
