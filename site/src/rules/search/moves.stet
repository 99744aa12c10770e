// Guesses at an entry that's on the wrong side of a count.
import time
import ../checks { is_cancelled }
import ../diary { Count, Diary }
import ../entries { Entry }
import ../fixes
import ../slips { Slip }
import ../wholes { Whole }

// How far from a count an entry may be dated, and still belong on its other side.
const misdated_days = 7

// The entries that may belong on the other side of a count at either end of the check at `at`. A
// move shifts a difference to the next count, so there has to be none, or one that it cancels.
pub fn across_either_count(purchases: [Whole], diary: Diary, at: Int) -> List<Slip> {
  require 1 <= at < diary.counts.size

  ends = [at, at - 1].filter(end => end == diary.counts.size - 1 or is_cancelled(diary, end))
  ends.flat_map(end => across(purchases, diary, end))
}

// The nearest to the count is first.
fn across(purchases: [Whole], diary: Diary, at: Int) -> List<Slip> {
  require 1 <= at < diary.counts.size

  // Only his own money's entries move, from within seven days, and they cross no other count.
  claim every slip in result {
    slip is :wrong_side(Whole { entry, .. }, count)
      and entry.kind is not :outlay(_)
      and -7 <= entry.when.date.day_number() - count.when.date.day_number() <= 7
      and every position, other in diary.counts {
        position == at
          or fixes.other_side(entry, count).is_by(other.when) == entry.when.is_by(other.when)
      }
  }

  count = diary.counts[at]
  near = purchases.filter(purchase => {
    entry = purchase.entry
    entry.kind is not :outlay(_)
      and days_from(count, entry) <= misdated_days
      and not entry.when.is_by(diary.counts[at - 1].when)
      and (at == diary.counts.size - 1 or entry.when.is_by(diary.counts[at + 1].when))
  })

  near
    .sorted_by(dated => (days_from(count, dated.entry), dated.entry.number))
    .map(dated => Slip.wrong_side(dated, count))
}

fn days_from(count: Count, entry: Entry) -> Int {
  time.days_between(count.when.date, entry.when.date).abs()
}
