// Checks each count against the one before it and the entries between the two. Every check starts
// from cash that was really counted, so a mistake shows up in one check and no other.
import time
import ./diary { Count, Diary }
import ./entries { Entry, When }
import ./money { Money }

part proofs/checks

pub data Check { from: Count, to: Count, expected: Money }

pub fn Check.id(self) -> Int { @to.id() }

// This is positive if the purse had more in it than the diary says, and negative if it was short.
pub fn Check.difference(self) -> Money { @to.cash - @expected }

pub fn Check.is_unresolved(self) -> Bool { @to.cash != @expected }

pub fn Check.covers(self, entry: Entry) -> Bool { entry.moved_between(@from.when, @to.when) }

// Whether it runs from one of this diary's counts to a later one.
pub spec fn Check.is_of(self, diary: Diary) -> Bool {
  diary.counts.has(@from) and diary.counts.has(@to) and not @to.when.is_by(@from.when)
}

fn change_between(entry: Entry, after: When, until: When) -> Money {
  if entry.moved_between(after, until) { entry.purse_change() } else { 0 }
}

// Checks the count at this position in the diary's counts.
pub fn check_at(diary: Diary, at: Int) -> Check {
  require 1 <= at < diary.counts.size
  claim result.from == diary.counts[at - 1] and result.to == diary.counts[at]
  claim result.to.cash - result.expected == difference_at(diary, at)

  (from, to) = (diary.counts[at - 1], diary.counts[at])
  change = diary.entries.values().sum(entry => change_between(entry, from.when, to.when))
  Check { from, to, expected: from.cash + change }
}

// A check for each count but the first, oldest first.
pub fn all_checks(diary: Diary) -> List<Check> {
  claim result.size == diary.counts.size - 1
  claim every at in 1..diary.counts.size { result[at - 1] == check_at(diary, at) }

  moves = diary.entries.values()
    .map(entry => (place_of(entry.moved_at() else entry.when), entry.purse_change()))
  List.filled_by(diary.counts.size - 1, index => {
    (from, to) = (diary.counts[index], diary.counts[index + 1])
    (after, until) = (place_of(from.when), place_of(to.when))
    change =
      moves.sum(((at, cash)) => if not at.is_by(after) and at.is_by(until) { cash } else { 0 })
    Check { from, to, expected: from.cash + change }
  })
}

// A When whose day is a number, which is several times quicker to compare than a date.
data Place { day: Int, turn: Int }

fn place_of(when: When) -> Place { Place { day: when.date.day_number(), turn: when.turn } }

fn Place.is_by(self, other: Place) -> Bool {
  @day < other.day or (@day == other.day and @turn <= other.turn)
}

pub fn check_of(diary: Diary, count_id: Int) -> Check? {
  at = try diary.position_of(count_id)
  if at == 0 { none } else { check_at(diary, at) }
}

// Whether the next count's difference cancels that of the count at this position.
pub fn is_cancelled(diary: Diary, at: Int) -> Bool {
  1 <= at < diary.counts.size - 1
    and check_at(diary, at).difference() + check_at(diary, at + 1).difference() == 0
}

// What should be in the purse at some point: the latest count by then, and all that has moved
// since.
pub fn purse_at(diary: Diary, when: When) -> Money {
  // That's the opening cash, and all that has moved, and every difference that a count has found.
  claim result
    == diary.opening().cash
      + moved(diary, diary.opening().when, when)
      + found_by(diary, diary.counts.size - 1, when)

  at = diary.counts.find_last_where(count => count.when.is_by(when)) else 0
  proof counts_carry_on(diary, at, when)
  proof later_counts_are_left_out(diary, at, diary.counts.size - 1, when)
  proof moves_join(diary, diary.opening().when, diary.counts[at].when, when)
  count = diary.counts[at]
  count.cash + diary.entries.values().sum(entry => change_between(entry, count.when, when))
}

// All that the entries did to the purse, after one point and by another.
pub spec fn moved(diary: Diary, after: When, until: When) -> Money {
  diary.entries.values().sum(entry => change_between(entry, after, until))
}

pub spec fn difference_at(diary: Diary, at: Int) -> Money {
  require 1 <= at < diary.counts.size

  (from, to) = (diary.counts[at - 1], diary.counts[at])
  to.cash - from.cash - moved(diary, from.when, to.when)
}

// The sum of the differences that were found by some point, at the counts up to `last`.
pub spec fn found_by(diary: Diary, last: Int, when: When) -> Money {
  require 0 <= last < diary.counts.size

  if last == 0 { return 0 }
  found_by(diary, last - 1, when)
    + if diary.counts[last].when.is_by(when) { difference_at(diary, last) } else { 0 }
}

// What should be in the purse after everything in the diary.
pub fn purse_now(diary: Diary) -> Money {
  purse_at(diary, When.close_of(time.Date { year: 9999, month: 12, day: 31 }))
}

pub proof fn no_entry_is_checked_twice(diary: Diary, entry: Entry, one: Int, other: Int) {
  require 1 <= one < other < diary.counts.size
  claim not (check_at(diary, one).covers(entry) and check_at(diary, other).covers(entry))
}

// Cash that moved between the first count and the one at `last` is covered by some check.
pub proof fn no_entry_is_missed(diary: Diary, entry: Entry, last: Int) {
  require 0 <= last < diary.counts.size
  require entry.moved_between(diary.counts[0].when, diary.counts[last].when)
  claim any at in 1..=last {
    entry.moved_between(diary.counts[at - 1].when, diary.counts[at].when)
  }

  if last > 0 and entry.moved_between(diary.counts[0].when, diary.counts[last - 1].when) {
    no_entry_is_missed(diary, entry, last - 1)
  }
}

// Leaving an entry out throws off the check that covers it by exactly its amount, and no other.
pub proof fn a_mistake_is_confined(full: Diary, lacking: Diary, entry: Entry, at: Int) {
  require full.counts == lacking.counts and 1 <= at < full.counts.size
  require is_permutation(full.entries.values(), lacking.entries.values() + [entry])
  claim check_at(lacking, at).difference() - check_at(full, at).difference()
    == if check_at(full, at).covers(entry) { entry.purse_change() } else { 0 }
}
