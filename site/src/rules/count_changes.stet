// The trace that's left when she changes a count's cash by hand, or deletes a count.
import time { Date }
import ./checks { Check, check_at }
import ./diary { Count, Diary }

part proofs/count_changes

// One line of the report, which prints in each year that has a day from `since` to `until`.
pub data CountChange {
  changed_on: Date,
  was: Count,
  now: Count?,           // This is none if it was deleted.
  altered: List<Check>,  // The differences that the change altered, as they stood before it.
  since: Date,
  until: Date,
} where since <= until

// The lines for all that was done to the counts as `was` became `now`.
pub fn between(was: Diary, now: Diary, today: Date) -> List<CountChange> {
  // Each count whose cash was changed, or that was deleted, has a line, and no other has.
  claim every at, count in was.counts {
    if now.count_of(count.id())?.cash != count.cash {
      result.any(change => change.is_about(was, now, at))
    }
  }

  claim every change in result {
    was.counts.has(change.was) and now.count_of(change.was.id())?.cash != change.was.cash
  }

  claim every change in result { change.changed_on == today and today <= change.until }

  var changes = List<CountChange>()
  for at, count in was.counts {
    if now.count_of(count.id())?.cash != count.cash { changes.push(change_at(was, now, at, today)) }
  }

  changes
}

// Whether it tells what became of the count at `at`, and of its difference and the next count's.
spec fn CountChange.is_about(self, was: Diary, now: Diary, at: Int) -> Bool {
  require 0 <= at < was.counts.size

  @was == was.counts[at]
    and @now == now.count_of(@was.id())
    and @since <= was.counts[max(at - 1, 0)].when.date
    and was.ends_by(@until)
    and every check: Check {
      @altered.has(check)
        == (is_altered(check, now) and any near in 1..was.counts.size {
          at <= near <= at + 1 and check == check_at(was, near)
        })
    }
}

fn change_at(was: Diary, now: Diary, at: Int, today: Date) -> CountChange {
  require 0 <= at < was.counts.size
  claim result.is_about(was, now, at)
  claim result.changed_on == today and today <= result.until

  count = was.counts[at]
  var near = List<Check>()
  if at > 0 { near.push(check_at(was, at)) }
  if at + 1 < was.counts.size { near.push(check_at(was, at + 1)) }
  CountChange {
    changed_on: today,
    was: count,
    now: now.count_of(count.id()),
    altered: near.filter(check => is_altered(check, now)),
    // The opening count may have been moved back along with the change.
    since: if at > 0 {
      was.counts[at - 1].when.date
    } else {
      min(count.when.date, now.opening().when.date)
    },
    // The diary may go on past today, if this device's clock is behind.
    until: max(today, was.last_day()),
  }
}

// Whether a count had a difference, and no longer has that one.
fn is_altered(check: Check, now: Diary) -> Bool {
  check.is_unresolved() and checks.check_of(now, check.id())?.difference() != check.difference()
}

// If counts are only changed or deleted, each difference is either still there, or is in a line for
// every year that could list it.
pub proof fn no_difference_vanishes(was: Diary, now: Diary, today: Date, at: Int) {
  require diary.only_edits_counts(was, now)
  require 1 <= at < was.counts.size and check_at(was, at).difference() != 0

  spec check = check_at(was, at)
  claim checks.check_of(now, check.id())?.difference() == check.difference()
    or between(was, now, today).any(change => {
      change.altered.has(check)
        and change.since <= check.from.when.date
        and today <= change.until
        and was.ends_by(change.until)
    })

  if now.position_of(check.from.id()) is some(from)
      and now.position_of(check.to.id()) is some(to)
      and (now.counts[from].cash, now.counts[to].cash) == (check.from.cash, check.to.cash) {
    kept_counts_keep_their_difference(was, now, at, from, to)
  } else if is_altered(check, now) {
    spec changed = if now.count_of(check.to.id())?.cash == check.to.cash { at - 1 } else { at }
    prove between(was, now, today).any(change => change.is_about(was, now, changed))
  }
}
