// What the guardian is owed, and what to ask her before she pays herself back.
import ./checks { Check }
import ./clues
import ./diary { Diary, Refusal }
import ./entries { Entry, When }
import ./money { Money }
import ./sums
import ./wholes { Whole }
import ./likeness

part proofs/repayments

// Oldest first.
pub fn unpaid(diary: Diary) -> List<Entry> {
  claim result.sum(entry => entry.owed()) == diary.owed()
  claim every entry in result { entry.owed() == entry.amount }
  claim is_permutation(
    result,
    diary.entries.values().filter(entry => entry.kind is :outlay(_) and entry.repaid is none),
  )

  var found = diary.entries.values().filter(entry => entry.owed() > 0)
  found.sort_by(entry => (entry.when.date.day_number(), entry.number))
  found
}

// The latest repayment is first.
pub fn repaid(diary: Diary) -> List<Entry> {
  claim every entry: Entry {
    result.has(entry) == (diary.entries.get(entry.number) == entry and entry.repaid is not none)
  }

  found = diary.entries.values().filter(entry => entry.repaid is not none)

  // This step keeps the proof quick.
  prove every entry in found { diary.entries.get(entry.number) == entry }
  found.sorted_by(entry => ((entry.repaid else entry.when).date, entry.number)).reversed()
}

// An entry or a split receipt that she's asked about, and its lookalike.
pub data Doubt { purchase: Whole, twin: Whole }

fn Doubt.numbers(self) -> (List<Int>, List<Int>) { (@purchase.numbers(), @twin.numbers()) }

// Whether one of the doubts is about these two, each of which is given by its entries' numbers.
pub spec fn names_pair(doubts: [Doubt], one: [Int], other: [Int]) -> Bool {
  any doubt in doubts {
    (doubt.purchase.numbers() == one and doubt.twin.numbers() == other)
      or (doubt.purchase.numbers() == other and doubt.twin.numbers() == one)
  }
}

// The diary can't repay one entry twice, but one purchase may have been written down twice.
fn lookalikes(purchases: [Whole], others: [Whole]) -> List<Doubt> {
  claim every doubt: Doubt {
    result.has(doubt)
      == (purchases.has(doubt.purchase)
        and others.has(doubt.twin)
        and likeness.are_alike_enough_to_ask(doubt.purchase.entry, doubt.twin.entry))
  }

  claim every purchase in purchases {
    every twin in others {
      if likeness.match_exactly_within_14_days(purchase.entry, twin.entry) {
        result.has(Doubt { purchase, twin })
      }
    }
  }

  purchases.flat_map(purchase => lookalikes_of(purchase, others))
}

fn lookalikes_of(purchase: Whole, others: [Whole]) -> List<Doubt> {
  claim every doubt: Doubt {
    result.has(doubt)
      == (doubt.purchase == purchase
        and others.has(doubt.twin)
        and likeness.are_alike_enough_to_ask(purchase.entry, doubt.twin.entry))
  }

  claim every twin in others {
    if likeness.match_exactly_within_14_days(purchase.entry, twin.entry) {
      result.has(Doubt { purchase, twin })
    }
  }

  others
    .filter(other => likeness.are_alike_enough_to_ask(purchase.entry, other.entry))
    .map(twin => Doubt { purchase, twin })
}

// What to warn her of as she writes this entry: the closest lookalike of it, and of its whole.
pub fn doubts_on_writing(diary: Diary, entry: Entry) -> List<Doubt> {
  claim every doubt in result {
    doubt.purchase.has_any([entry.number])
      and likeness.are_alike_enough_to_ask(doubt.purchase.entry, doubt.twin.entry)
  }

  claim every mine in wholes.all_in(with_written(diary, entry)) {
    if mine.has_any([entry.number])
        and wholes.all_in(with_written(diary, entry))
          .any(other => likeness.are_alike_enough_to_ask(mine.entry, other.entry)) {
      result.any(doubt => doubt.purchase == mine)
    }
  }

  all = wholes.all_in(with_written(diary, entry))
  all
    .filter(purchase => purchase.has_any([entry.number]))
    .filter_map(purchase => closest(purchase, all))
}

fn closest(purchase: Whole, others: [Whole]) -> Doubt? {
  claim (result is not none)
    == others.any(other => likeness.are_alike_enough_to_ask(purchase.entry, other.entry))
  claim if result is some(doubt) {
    doubt.purchase == purchase
      and likeness.are_alike_enough_to_ask(purchase.entry, doubt.twin.entry)
  }

  alike = others.filter(other => likeness.are_alike_enough_to_ask(purchase.entry, other.entry))
  Doubt { purchase, twin: try alike.min_by(twin => likeness.distance(purchase.entry, twin.entry)) }
}

fn with_written(diary: Diary, entry: Entry) -> List<Entry> {
  diary.entries.values().filter(other => other.number != entry.number) + [entry]
}

// What to ask her before she's paid back for these entries. To pay for any part of a split receipt
// raises the questions about the whole.
pub fn doubts_about(diary: Diary, numbers: [Int]) -> List<Doubt> {
  claim every doubt in result {
    doubt.purchase.has_any(numbers)
      and wholes.all_in(diary.entries.values()).has(doubt.twin)
      and (doubt.twin.is_paid() or doubt.twin.has_any(numbers))
      and likeness.are_alike_enough_to_ask(doubt.purchase.entry, doubt.twin.entry)
  }

  // She's asked about every lookalike, since one that's harmless says nothing of the next.
  claim every hers in wholes.all_in(diary.entries.values()) {
    every other in wholes.all_in(diary.entries.values()) {
      spec is_paid = other.is_paid() or other.has_any(numbers)
      spec is_alike = likeness.are_alike_enough_to_ask(hers.entry, other.entry)
        or likeness.match_exactly_within_14_days(hers.entry, other.entry)
      if hers.has_any(numbers) and is_paid and is_alike {
        names_pair(result, hers.numbers(), other.numbers())
      }
    }
  }

  // The same for single entries, without the helper that the code uses.
  claim every _, outlay in diary.entries {
    every _, other in diary.entries {
      spec is_paid = other.owed() == 0 or numbers.has(other.number)
      spec is_alike = likeness.are_alike_enough_to_ask(outlay, other)
        or likeness.match_exactly_within_14_days(outlay, other)
      if numbers.has(outlay.number) and is_paid and is_alike {
        names_pair(result, [outlay.number], [other.number])
      }
    }
  }

  all = wholes.all_in(diary.entries.values())
  prove every _, entry in diary.entries { all.has(Whole.of(entry)) }
  paying = all.filter(purchase => purchase.has_any(numbers))
  found = lookalikes(paying.sorted_by(purchase => purchase.entry.when.date), all).filter(doubt => {
    twin = doubt.twin
    twin.is_paid() or (twin.has_any(numbers) and twin.entry.number < doubt.purchase.entry.number)
  })

  prove every one in all {
    every other in all {
      spec is_paid = other.is_paid() or other.has_any(numbers)
      if one.has_any(numbers)
          and is_paid
          and likeness.are_alike_enough_to_ask(one.entry, other.entry) {
        found.has(Doubt { purchase: one, twin: other })
          or found.has(Doubt { purchase: other, twin: one })
      }
    }
  } by {
    likeness.is_mutual(one.entry, other.entry)
  }

  found
}

// What to ask her before `was` becomes `now`.
pub fn doubts_between(was: Diary, now: Diary) -> List<Doubt> {
  claim pays_for_no_new_twins(was, now, result)
  claim pays_for_no_repeat(was, now, result)
  claim pays_for_no_whole_again(was, now, result)

  // A part leaves its whole if the purse is said to have paid for it, so only `was` may have that.
  settled = unpaid(was).filter(entry => is_paid_in(now, entry)).map(entry => entry.number)
  found = doubts_of_changes(was, now)
  named = Set.of(found.map(doubt => doubt.numbers()))
  all = found + doubts_about(was, settled).filter(doubt => not named.has(doubt.numbers()))
  proof wholes_are_asked_about(was, now, settled)
  proof more_name_as_much(was, now, doubts_about(was, settled), all)
  all
}

fn is_paid_in(diary: Diary, entry: Entry) -> Bool {
  diary.entries.get(entry.number) is some(kept) and kept.owed() == 0
}

// The lookalikes of whatever the purse pays for anew or otherwise. His own purchases often repeat,
// so two of them raise no doubt, unless one had been written down as hers.
fn doubts_of_changes(was: Diary, now: Diary) -> List<Doubt> {
  claim pays_for_no_new_twins(was, now, result)
  claim pays_for_no_repeat(was, now, result)

  paid = wholes.all_in(now.entries.values()).filter(purchase => purchase.is_paid())
  changed = paid.filter(purchase => purchase.parts.any(part => is_changed(was, part)))
  written = changed.map(purchase => as_written(was, purchase))
  found = lookalikes(written, paid).filter(doubt => {
    doubt.purchase.entry.kind is :outlay(_) or doubt.twin.entry.kind is :outlay(_)
  })

  prove every _, entry in now.entries {
    if entry.owed() == 0 {
      paid.has(Whole.of(entry))
        and (not is_changed(was, entry) or written.has(as_written(was, Whole.of(entry))))
    }
  }

  prove every _, entry in now.entries {
    every _, other in now.entries {
      spec purchase = as_written(was, Whole.of(entry))
      spec is_alike = likeness.are_alike_enough_to_ask(purchase.entry, other)
        or likeness.match_exactly_within_14_days(purchase.entry, other)
      spec is_hers = purchase.entry.kind is :outlay(_) or other.kind is :outlay(_)
      if entry.owed() == 0
          and other.owed() == 0
          and is_changed(was, entry)
          and is_alike
          and is_hers {
        found.has(Doubt { purchase, twin: Whole.of(other) })
          and names_pair(found, [entry.number], [other.number])
      }
    }
  }

  prove every _, hers in now.entries {
    every _, other in now.entries {
      if hers.repaid is not none
          and other.owed() == 0
          and likeness.are_alike_enough_to_ask(hers, other)
          and (is_changed(was, hers) or is_changed(was, other)) {
        names_pair(found, [hers.number], [other.number])
      }
    }
  }

  // This step keeps the proof quick.
  prove every _, hers in now.entries {
    if was.entries.get(hers.number) is some(earlier)
        and earlier.owed() > 0
        and hers.purse_change() < 0 {
      is_changed(was, hers) and as_written(was, Whole.of(hers)).entry.kind is :outlay(_)
    }
  }

  found
}

// Gaining a receipt pays nothing, so it's no change.
fn is_changed(was: Diary, entry: Entry) -> Bool {
  was.entries.get(entry.number).map(earlier => Entry { ..earlier, has_receipt: entry.has_receipt })
    != entry
}

// A purchase that was hers until now still counts as hers, when it comes to asking about it.
fn as_written(was: Diary, purchase: Whole) -> Whole {
  :purchase(category) = purchase.entry.kind else return purchase
  if was.entries.get(purchase.entry.number)?.kind is not some(:outlay(_)) { return purchase }
  Whole { ..purchase, entry: Entry { ..purchase.entry, kind: :outlay(category) } }
}

// If she has been paid back for an entry, and the purse has also paid for one that looks like it,
// then both were already just so, or they're one of the pairs that are named.
pub spec fn pays_for_no_new_twins(was: Diary, now: Diary, apart_from: [Doubt]) -> Bool {
  every _, hers in now.entries {
    every _, other in now.entries {
      if hers.repaid is not none
          and other.owed() == 0
          and likeness.are_alike_enough_to_ask(hers, other) {
        (had_already(was, hers) and had_already(was, other))
          or names_pair(apart_from, [hers.number], [other.number])
      }
    }
  }
}

// Whether the diary had this entry just so, with or without its receipt.
spec fn had_already(was: Diary, entry: Entry) -> Bool {
  was.entries.get(entry.number) == Entry { ..entry, has_receipt: true }
    or was.entries.get(entry.number) == Entry { ..entry, has_receipt: false }
}

// The same in her terms, without the helper that the code uses. If the purse now pays for something
// that she was owed for, and also for the same title and price within 14 days, the pair is named.
pub spec fn pays_for_no_repeat(was: Diary, now: Diary, apart_from: [Doubt]) -> Bool {
  every _, hers in now.entries {
    every _, other in now.entries {
      if was.entries.get(hers.number) is some(earlier)
          and earlier.owed() > 0
          and hers.purse_change() < 0
          and other.purse_change() == hers.purse_change()
          and other.number != hers.number
          and other.title == hers.title
          and -14 <= hers.when.date.day_number() - other.when.date.day_number() <= 14 {
        names_pair(apart_from, [hers.number], [other.number])
      }
    }
  }
}

// If the purse now pays for any part of something that she was owed for, and also for any part of a
// lookalike, the pair is named. Either may be an entry or a split receipt.
pub spec fn pays_for_no_whole_again(was: Diary, now: Diary, apart_from: [Doubt]) -> Bool {
  every hers in wholes.all_in(was.entries.values()) {
    every other in wholes.all_in(was.entries.values()) {
      if hers.parts.any(part => part.owed() > 0 and is_paid_in(now, part))
          and other.parts.any(part => is_paid_in(now, part))
          and likeness.are_alike_enough_to_ask(hers.entry, other.entry) {
        names_pair(apart_from, hers.numbers(), other.numbers())
      }
    }
  }
}

// Whether she has given her word on every one of these lookalikes or shortfalls.
pub fn are_cleared<T: Equal>(raised: [T], cleared: [T]) -> Bool {
  raised.all(question => cleared.has(question))
}

// Whether a count is short by the price of one of these entries from before it, or of all of those.
// In either, any split receipt may stand in for whichever of its parts are among them.
spec fn may_be_taken(diary: Diary, numbers: [Int], check: Check) -> Bool {
  opaque

  spec short = check.expected - check.to.cash
  spec chosen = numbers.sum(number => price_by(diary, number, check.to.when))
  spec receipts = bought_by(split_among(diary, numbers), check)
  short > 0
    and (numbers.any(number => price_by(diary, number, check.to.when) == short)
      or receipts.any(whole => whole.entry.amount == short)
      or sums.is_sum_of_some(short - chosen, rests_of(receipts, numbers, check)))
}

fn split_among(diary: Diary, numbers: [Int]) -> List<Whole> {
  wholes.split_in(diary.entries.values()).filter(whole => whole.has_any(numbers))
}

fn bought_by(receipts: [Whole], check: Check) -> List<Whole> {
  receipts.filter(whole => whole.entry.when.is_by(check.to.when))
}

// What each split receipt would add to the total of these entries from before the count.
fn rests_of(receipts: [Whole], numbers: [Int], check: Check) -> List<Money> {
  claim result.all(rest => rest >= 0)

  receipts.map(whole => {
    whole.parts
      .filter(part => not (numbers.has(part.number) and part.when.is_by(check.to.when)))
      .sum(part => part.amount)
  })
}

spec fn price_by(diary: Diary, number: Int, when: When) -> Money {
  if diary.entries.get(number) is some(entry) and entry.when.is_by(when) { entry.amount } else { 0 }
}

// Whether paying for all of these at that point would make the count agree.
fn is_put_right(diary: Diary, numbers: [Int], when: When, check: Check) -> Bool {
  not when.is_by(check.from.when)
    and when.is_by(check.to.when)
    and numbers.sum(number => price_of(diary, number)) == -check.difference()
}

fn price_of(diary: Diary, number: Int) -> Money {
  if diary.entries.get(number) is some(entry) { entry.amount } else { 0 }
}

// The counts that would be explained if she had already taken this money, oldest first. If the
// repayment makes one agree, she's only writing down what she took, so that one is left out.
pub fn shortfalls(diary: Diary, numbers: [Int], repaid: When? = none) -> List<Check> {
  claim every at in 1..diary.counts.size {
    spec check = checks.check_at(diary, at)
    if may_be_taken(diary, numbers, check) {
      result.has(check) != (repaid is some(when) and is_put_right(diary, numbers, when, check))
    }
  }

  claim every check in result { may_be_taken(diary, numbers, check) }

  split = split_among(diary, numbers)
  matching = checks.all_checks(diary).filter(check => is_short_by(diary, numbers, split, check))
  prove every at in 1..diary.counts.size {
    spec check = checks.check_at(diary, at)
    matching.has(check) == may_be_taken(diary, numbers, check)
  }

  when = repaid else return matching
  matching.filter(check => not is_put_right(diary, numbers, when, check))
}

fn is_short_by(diary: Diary, numbers: [Int], split: [Whole], check: Check) -> Bool {
  proved require identical(split, split_among(diary, numbers))
  claim result == may_be_taken(diary, numbers, check)

  short = -check.difference()
  if short <= 0 { return false }
  outlays = numbers.filter_map(number => diary.entries.get(number))
  bought = outlays.filter(entry => entry.when.is_by(check.to.when))
  proof prices_add_up(diary, numbers, check.to.when)
  receipts = bought_by(split, check)
  total = bought.sum(entry => entry.amount)
  prove total == numbers.sum(number => price_by(diary, number, check.to.when))
  prove bought.any(entry => entry.amount == short)
    == numbers.any(number => price_by(diary, number, check.to.when) == short)
  bought.any(entry => entry.amount == short)
    or receipts.any(whole => whole.entry.amount == short)
    or sums.some_add_up_to(short - total, rests_of(receipts, numbers, check))
}

// Pays her back for all of these, or for none if any is refused. `cleared` has the lookalikes that
// she has said are different purchases, and `not_taken` the shortfalls that she has said aren't
// hers.
pub fn repay_all(
  edit diary: Diary,
  numbers: [Int],
  when: When,
  cleared: [Doubt] = [],
  not_taken: [Check] = [],
) {
  claim if fails { identical(diary, old diary) }
  claim pays_for_no_new_twins(old diary, diary, cleared)
  claim pays_for_no_repeat(old diary, diary, cleared)
  claim pays_for_no_whole_again(old diary, diary, cleared)

  // It never pays against a shortfall that may be this very money, without her word on that count,
  // unless that count then agrees.
  claim every at in 1..old diary.counts.size {
    spec check = checks.check_at(old diary, at)
    if succeeds and may_be_taken(old diary, numbers, check) {
      not_taken.has(check) or checks.check_at(diary, at).difference() == 0
    }
  }

  // It pays for the entries that she chose, each of which she was owed, and touches nothing else.
  claim diary.counts == old diary.counts
  claim every number: Int {
    spec was = (old diary).entries.get(number)
    if succeeds and numbers.has(number) {
      was is some(entry)
        and entry.owed() > 0
        and diary.entries.get(number) == Entry { ..entry, repaid: when }
    } else {
      diary.entries.get(number) == was
    }
  }

  // It isn't refused without cause.
  spec are_due = every at, number in numbers {
    (old diary).entries.get(number) is some(entry)
      and entry.owed() > 0
      and entry.when.date <= when.date
      and not (old diary).has_count_between(when, entry.when)
      and not when.is_by((old diary).opening().when)
      and not numbers[..at].has(number)
  }

  claim if are_due
      and doubts_about(old diary, numbers).all(doubt => cleared.has(doubt))
      and shortfalls(old diary, numbers, repaid: when).all(check => not_taken.has(check)) {
    succeeds
  }

  // The purse pays out just what comes off her claim, so neither of them gains a cent.
  claim old diary.owed() - diary.owed() == old diary.purse_change() - diary.purse_change()

  var paid = copy diary
  for at, number in numbers {
    invariant every other: Int {
      paid.entries.get(other)
        == if numbers[..at].has(other) {
          diary.entries.get(other).map(entry => Entry { ..entry, repaid: when })
        } else {
          diary.entries.get(other)
        }
    }

    invariant paid.counts == diary.counts
    invariant every done in numbers[..at] {
      diary.entries.get(done) is some(entry) and entry.owed() > 0
    }

    invariant every position in 1..diary.counts.size {
      spec check = checks.check_at(diary, position)
      if not when.is_by(check.from.when) and when.is_by(check.to.when) {
        checks.check_at(paid, position).expected
          == check.expected - numbers[..at].sum(it => price_of(diary, it))
      }
    }

    paid.repay(number, when)
  }

  doubts = doubts_about(diary, numbers)
  if not are_cleared(doubts, cleared) { fail Refusal.looks_paid }
  if not are_cleared(shortfalls(diary, numbers, repaid: when), not_taken) {
    fail Refusal.looks_taken
  }

  prove every _, hers in paid.entries {
    every _, other in paid.entries {
      if hers.repaid is not none
          and other.owed() == 0
          and likeness.are_alike_enough_to_ask(hers, other)
          and (numbers.has(hers.number) or numbers.has(other.number)) {
        names_pair(doubts, [hers.number], [other.number])
      }
    }
  } by {
    spec one = diary.entries[hers.number]
    spec two = diary.entries[other.number]
    likeness.is_mutual(one, two)
  }

  prove every _, hers in paid.entries {
    every _, other in paid.entries {
      if numbers.has(hers.number)
          and other.owed() == 0
          and likeness.match_exactly_within_14_days(hers, other) {
        names_pair(doubts, [hers.number], [other.number])
      }
    }
  } by {
    prove likeness.match_exactly_within_14_days(
      diary.entries[hers.number],
      diary.entries[other.number],
    )
  }

  prove pays_for_no_new_twins(diary, paid, doubts)
  prove pays_for_no_repeat(diary, paid, doubts)
  proof wholes_are_asked_about(diary, paid, numbers)
  proof more_name_as_much(diary, paid, doubts, cleared)
  diary = paid
}
