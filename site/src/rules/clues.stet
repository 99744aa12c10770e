// Things in the diary that look like slips. This file only guesses, and explanations.stet decides
// which guesses may be shown.
import time { Date }
import ./checks { Check, check_at }
import ./diary { Count, Diary }
import ./digits
import ./entries { Entry, When }
import ./fixes
import ./habits { Habit, Miss }
import ./money { Amount, Cash, Money }
import ./slips { Slip }
import ./wholes { Whole }
import ./likeness

part proofs/clues

// One may turn up later still, but then it's only suspected if the purchase isn't a regular one.
const late_duplicate_days = 14

// How far from a count an entry may be dated, and still belong on its other side.
const misdated_days = 7

// Whether it's a purchase or income, between the check's two counts.
pub fn is_in_question(check: Check, entry: Entry) -> Bool {
  entry.kind is not :outlay(_) and check.covers(entry)
}

// The entries whose cash the check covers, in the order that they were written.
fn covered_entries(diary: Diary, check: Check) -> List<Entry> {
  claim every entry: Entry {
    result.has(entry) == (diary.entries.get(entry.number) == entry and check.covers(entry))
  }

  diary.entries.values().filter(entry => check.covers(entry)).sorted_by(entry => entry.number)
}

// Of two twins that are both in question, the one to keep has the receipt, or else came first.
fn is_kept(check: Check, entry: Entry, twin: Entry) -> Bool {
  is_keeper = (not entry.has_receipt, entry.number) < (not twin.has_receipt, twin.number)
  is_keeper and is_in_question(check, twin)
}

// Of these purchases, the one that `entry` is likeliest to be a copy of.
fn twin_of(purchases: [Whole], entry: Entry) -> Whole? {
  claim (result is not none)
    == purchases.any(other => likeness.are_alike_enough_to_delete(entry, other.entry))
  claim if result is some(twin) {
    purchases.has(twin) and likeness.are_alike_enough_to_delete(entry, twin.entry)
  }

  // A twin with the same title is never passed over for one that only shares the price.
  claim every other in purchases {
    if likeness.are_alike_enough_to_delete(entry, other.entry)
        and likeness.share_title(entry, other.entry) {
      result is some(twin) and likeness.share_title(entry, twin.entry)
    }
  }

  purchases
    .filter(other => likeness.are_alike_enough_to_delete(entry, other.entry))
    .min_by(twin => likeness.distance(entry, twin.entry))
}

// The twin that this entry would be an extra copy of.
fn original_of(purchases: [Whole], check: Check, entry: Entry) -> Whole? {
  twin = try twin_of(purchases, entry)
  if is_kept(check, entry, twin.entry) { none } else { twin }
}

// Those of these purchases that may be copies of another of them.
pub fn duplicates(purchases: [Whole], check: Check) -> List<Slip> {
  claim every slip in result {
    slip is :duplicate(extra, twin)
      and purchases.has(extra)
      and purchases.has(twin)
      and is_in_question(check, extra.entry)
  }

  claim every one in purchases {
    if is_in_question(check, one.entry)
        and purchases.any(other => likeness.are_alike_enough_to_delete(one.entry, other.entry)) {
      result.any(slip => slip.accounts_for(check) == -one.entry.purse_change())
    }
  }

  in_question = purchases.filter(purchase => is_in_question(check, purchase.entry))
  pairs = in_question.filter_map(extra => (extra, try original_of(purchases, check, extra.entry)))
  found = closest_first(pairs)
  prove every extra in purchases {
    if is_in_question(check, extra.entry)
        and original_of(purchases, check, extra.entry) is some(twin) {
      found.has(:duplicate(extra, twin))
    }
  } by {
    prove in_question.has(extra)
    prove original_of(purchases, check, extra.entry) is some(twin) and pairs.has((extra, twin))
  }

  prove every one in purchases {
    if is_in_question(check, one.entry) and twin_of(purchases, one.entry) is not none {
      found.any(slip => slip.accounts_for(check) == -one.entry.purse_change())
    }
  } by {
    one_twin_is_extra(purchases, check, one)
  }

  found
}

// The expenses at the price of the difference that come just twice.
pub fn late_duplicates(purchases: [Whole], check: Check) -> List<Slip> {
  priced = purchases.filter(purchase => {
    purchase.entry.amount == check.difference() and purchase.entry.kind is not :income(_)
  })

  pairs = priced.filter_map(extra => {
    if not is_in_question(check, extra.entry) { return none }
    [twin] = repeats_of(extra.entry, priced) else return none
    if repeats_of(twin.entry, priced).size > 1 or is_kept(check, extra.entry, twin.entry) {
      none
    } else {
      (extra, twin)
    }
  })

  closest_first(pairs)
}

fn repeats_of(entry: Entry, others: [Whole]) -> List<Whole> {
  others.filter(other => {
    other.entry.number != entry.number
      and likeness.days_apart(entry, other.entry) <= late_duplicate_days
      and likeness.share_title(entry, other.entry)
  })
}

fn closest_first(pairs: [(Whole, Whole)]) -> List<Slip> {
  pairs
    .sorted_by(
      ((extra, twin)) => (likeness.days_apart(extra.entry, twin.entry), extra.entry.number)
    )
    .map(((extra, twin)) => Slip.duplicate(extra, twin))
}

// The place on that day which is inside the check, even if it's the day of one of its counts.
fn inside(diary: Diary, check: Check, date: Date) -> When {
  if date == check.to.when.date { check.to.when } else { diary.end_of(date) }
}

// An entry like `usual` that would have been left out. Cash has gone missing, so it wasn't she who
// paid.
pub fn entry_like(usual: Entry, diary: Diary, check: Check, date: Date, amount: Amount) -> Entry {
  Entry {
    when: inside(diary, check, date),
    title: usual.title,
    amount,
    kind: usual.kind.through_purse(),
    is_worked_back: false,
    split_from: none,
  }
}

fn left_out(diary: Diary, check: Check, miss: Miss) -> Slip? {
  entry = entry_like(miss.usual, diary, check, miss.date, try miss.price)
  Slip.missing(entry, miss.rhythm, miss.times_seen)
}

// Whether it adds an entry at the price of one of these that isn't an estimate.
pub spec fn has_price_from(slip: Slip, entries: [Entry]) -> Bool {
  slip.left_out() is some(entry) and habits.is_known(entry.amount, entries)
}

// Whether the slip is to add what was missed, on its day, at its usual price and inside the check.
pub spec fn makes_up_for(slip: Slip, miss: Miss, check: Check) -> Bool {
  slip is :missing(entry, _, _)
    and (entry.title, entry.when.date) == (miss.usual.title, miss.date)
    and miss.price == entry.amount
    and (entry.kind is :income(_)) == (miss.usual.kind is :income(_))
    and entry.kind is not :outlay(_)
    and entry.repaid is none
    and not entry.has_receipt
    and check.covers(entry)
}

// The days in the check on which this habit was missed.
fn misses_of(diary: Diary, check: Check, habit: Habit) -> List<Slip> {
  claim every slip in result { has_price_from(slip, habit.entries) }
  claim if check.is_of(diary) {
    every miss in habit.misses(check.to.when.date) {
      if miss.date >= check.from.when.date and miss.price is not none {
        result.any(slip => makes_up_for(slip, miss, check))
      }
    }
  }

  misses = habit.misses(check.to.when.date).filter(miss => miss.date >= check.from.when.date)
  misses.filter_map(miss => left_out(diary, check, miss))
}

// One list for each habit.
pub fn missed_habits(diary: Diary, check: Check) -> List<List<Slip>> {
  claim every missed in result {
    every slip in missed { has_price_from(slip, habits.history(diary)) }
  }

  claim if check.is_of(diary) {
    every habit in habits.find_habits(diary) {
      every miss in habit.misses(check.to.when.date) {
        if miss.date >= check.from.when.date and miss.price is not none {
          result.any(missed => missed.any(slip => makes_up_for(slip, miss, check)))
        }
      }
    }
  }

  habits.find_habits(diary).map(habit => misses_of(diary, check, habit))
}

fn mistypings_of(entry: Entry) -> List<Slip> {
  claim every meant: Amount {
    if digits.swaps_of(entry.amount).has(meant) or digits.is_shifted(entry.amount, meant) {
      result.has(:mistyped(entry, meant))
    }
  }

  // 0.50 for 0.05 is both.
  swapped = digits.swaps_of(entry.amount)
  shifted = digits.shifts_of(entry.amount).filter(shift => not swapped.has(shift))
  (swapped + shifted).filter_map(meant => Slip.mistyped(entry, try Amount.of(meant)))
}

pub fn mistypings(diary: Diary, check: Check) -> List<Slip> {
  claim every _, entry in diary.entries {
    every meant: Amount {
      if check.covers(entry)
          and (digits.swaps_of(entry.amount).has(meant) or digits.is_shifted(entry.amount, meant)) {
        result.has(:mistyped(entry, meant))
      }
    }
  }

  in_entries = covered_entries(diary, check).flat_map(entry => mistypings_of(entry))
  prove every entry in covered_entries(diary, check) {
    every slip in mistypings_of(entry) { in_entries.has(slip) }
  }

  in_counts = [check.to, check.from].flat_map(count => {
    digits.swaps_of(count.cash).filter_map(swap => Slip.miscounted(count, try Cash.of(swap)))
  })

  in_entries + in_counts
}

// The counts at either end of the check at `at` may have found just what was expected, if the next
// count's difference cancels theirs.
pub fn miscounts(diary: Diary, at: Int) -> List<Slip> {
  [at, at - 1].filter(position => is_cancelled(diary, position)).filter_map(position => {
    check = check_at(diary, position)
    Slip.miscounted(check.to, try Cash.of(check.expected))
  })
}

// The entries that may belong on the other side of a count at either end of the check at `at`. A
// move shifts a difference to the next count, so there has to be none, or one that it cancels.
pub fn moves(purchases: [Whole], diary: Diary, at: Int) -> List<Slip> {
  require 1 <= at < diary.counts.size

  ends = [at, at - 1].filter(end => end == diary.counts.size - 1 or is_cancelled(diary, end))
  ends.flat_map(end => moves_across(purchases, diary, end))
}

// The nearest to the count is first.
fn moves_across(purchases: [Whole], diary: Diary, at: Int) -> List<Slip> {
  require 1 <= at < diary.counts.size

  // Only his own money's entries move, from within seven days, and they cross no other count.
  claim every slip in result {
    slip is :wrong_side(Whole { entry, .. }, count)
      and entry.kind is not :outlay(_)
      and -7 <= entry.when.date.day_number() - count.when.date.day_number() <= 7
      and every position, other in diary.counts {
        position == at
          or fixes.other_side(entry, count).is_by(other.when) == entry.when.is_by(other.when)
      }
  }

  count = diary.counts[at]
  near = purchases.filter(purchase => {
    entry = purchase.entry
    entry.kind is not :outlay(_)
      and days_from(count, entry) <= misdated_days
      and not entry.when.is_by(diary.counts[at - 1].when)
      and (at == diary.counts.size - 1 or entry.when.is_by(diary.counts[at + 1].when))
  })

  near
    .sorted_by(dated => (days_from(count, dated.entry), dated.entry.number))
    .map(dated => Slip.wrong_side(dated, count))
}

fn days_from(count: Count, entry: Entry) -> Int {
  time.days_between(count.when.date, entry.when.date).abs()
}

fn is_cancelled(diary: Diary, at: Int) -> Bool {
  1 <= at < diary.counts.size - 1
    and check_at(diary, at).difference() + check_at(diary, at + 1).difference() == 0
}

// Ways in which her money and his may have been confused, over one purchase.
pub fn mix_ups(purchases: [Whole], check: Check) -> List<Slip> {
  claim every paid in purchases {
    spec entry = paid.entry
    spec is_open = entry.kind is not :income(_) and entry.repaid is none
    if is_open and entry.when.is_by(check.to.when) {
      (entry.when.is_by(check.from.when) or result.has(:wrong_payer(paid)))
        and (entry.owed() == 0 or result.has(:unwritten_repayment(paid, check.to.when)))
    }
  }

  purchases.sorted_by(paid => paid.entry.number).flat_map(paid => mix_ups_in(paid, check))
}

fn mix_ups_in(paid: Whole, check: Check) -> List<Slip> {
  entry = paid.entry
  if entry.kind is :income(_) or entry.repaid is not none { return [] }
  if not entry.when.is_by(check.to.when) { return [] }
  var found = List<Slip>()
  if not entry.when.is_by(check.from.when) { found.push(:wrong_payer(paid)) }
  if entry.kind is :outlay(_) { found.push(:unwritten_repayment(paid, check.to.when)) }
  found
}
