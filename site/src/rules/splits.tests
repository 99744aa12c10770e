// Splits a receipt in a drawn diary, and compares what she's told with what she was told unsplit.
import random
import ./checks
import ./debts
import ./diary { Diary }
import ./doubts
import ./entries { Entry, Kind }
import ./explanations
import ./habits { Miss }
import ./helpers { count, day, numbered, opened_with, split, write }
import ./model
import ./money { Money }
import ./search/misses
import ./shortfalls
import ./slips { Slip }
import ./warnings

// A few titles and prices, so that entries, parts and shortfalls match by chance. No. 1 is unsplit.
fn drawn_receipts(edit rng: random.Rng) -> Diary {
  var diary = opened_with(500.00)
  kinds: List<Kind> = [:purchase(:clothes), :outlay(:food), :outlay(:clothes)]
  for at in 0..3 + rng.below(5) {
    (title, price) = (["Coat", "Hat"][rng.below(2)], Money.units(100 * (2 + rng.below(3))))
    number =
      write(edit diary, [2, 2, 4, 12, 18][rng.below(5)], title, price, kinds[min(rng.below(5), 2)])
    if at > 0 and rng.below(2) == 0 { split(edit diary, number, "Hat", 1.00) }
  }

  for on in [10, 20] {
    expected = checks.purse_at(diary, diary.end_of(day(on)))
    count(edit diary, on, expected - Money.units(100 * rng.below(10)))
  }

  diary
}

// At least one of these.
fn some_of(numbers: [Int], edit rng: random.Rng) -> List<Int> {
  var chosen = numbers.list()
  rng.shuffle(edit chosen)
  chosen.truncate(1 + rng.below(numbers.size))
  chosen
}

// Each pair that she's asked about before she's paid, by its receipts' numbers and their price.
fn pairs_asked(diary: Diary, paying: [Int]) -> List<(Int, Int, Money)> {
  doubts.before_repaying(diary, paying).map(doubt => {
    (one, other) = (doubt.purchase.entry.number, doubt.twin.entry.number)
    (min(one, other), max(one, other), doubt.twin.entry.amount)
  })
}

fn is_warned(diary: Diary, entry: Entry) -> Bool {
  not warnings.on_writing(diary, entry).is_empty()
}

test "splitting a receipt takes away no question before the purse pays for it" (seed: u64) {
  var rng = random.new(seed)
  var was = drawn_receipts(edit rng)
  var now = copy was
  var parts: List<Int> = [1, split(edit now, 1, ["Coat", "Scarf"][rng.below(2)], 1.00)]
  if rng.below(2) == 0 { parts.push(split(edit now, 1, "Pin", 0.50)) }

  // Whatever she's paid back for unsplit, now or earlier, she's paid back for some part of.
  var paying = List<Int>(), paying_parts = List<Int>()
  for entry in debts.unpaid(was) {
    chosen = if entry.number == 1 { some_of(parts, edit rng) } else { [entry.number].list() }
    match rng.below(4) {
      0 => {}
      1 => {
        was.repay(entry.number, was.end_of(day(25)))
        for number in chosen { now.repay(number, now.end_of(day(25))) }
      }
      else => {
        paying.push(entry.number)
        paying_parts.append(chosen)
      }
    }
  }

  for pair in pairs_asked(was, paying) { expect pairs_asked(now, paying_parts).has(pair) }
  for check in shortfalls.before_repaying(was, paying) {
    expect shortfalls.before_repaying(now, paying_parts).has(check)
  }

  expect is_warned(now, Entry { ..numbered(was, 1), number: 0 })
  if is_warned(was, numbered(was, 1)) {
    for number in parts { expect is_warned(now, numbered(now, number)) }
  }
}

// The reminders, and all that each count's search takes to have been left out.
fn missed(diary: Diary) -> (List<Miss>, List<List<Slip>>) {
  left_out = checks.all_checks(diary).flat_map(check => {
    misses.regular(diary, check)
      + misses.on_set_weekdays(diary, check)
      + [misses.estimates(diary, check)]
  })

  (habits.due_by(diary, day(50)), left_out)
}

test "splitting receipts changes no reminder, and nothing that's taken to be missed" (seed: u64) {
  var rng = random.new(seed)
  was = model.busy_diary(seed)
  var now = copy was
  for number, entry in was.entries {
    if entry.can_be_split() and rng.below(3) == 0 {
      split(edit now, number, [entry.title.upper_ascii(), "Part {number}"][rng.below(2)], 0.37)
    }
  }

  expect missed(now) == missed(was)
}

// The diary as it would be had nothing been split. A fix that missed a part leaves a line for it.
fn unsplit(diary: Diary) -> List<Text> {
  var totals = Map<Text, Money>()
  for _, entry in diary.entries {
    side = diary.counts.count(it => entry.when.is_by(it.when))
    repaid = entry.repaid.map(when => "{when.date}") else ""
    marks = "{entry.kind is :outlay(_)} {repaid} {entry.has_receipt} {entry.is_worked_back}"
    receipt = entry.split_from else entry.number
    totals.get_or_insert("{receipt} {entry.when.date} {side} {marks}", 0) += entry.amount
  }

  totals.map((line, total) => "{line} {total}").sorted() + diary.counts.map(it => "{it.cash}")
}

// What each suggestion for a count comes to, and whether it takes her word about a lookalike.
fn outcomes(diary: Diary, at: Int, keeps_amounts_of: [Int]) -> List<(List<Text>, Bool)> {
  explanations.explain(diary, at).filter_map(offer => {
    if offer.slips is [:mistyped(entry, _)] and keeps_amounts_of.has(entry.number) { return none }
    var now = copy diary
    doubts = explanations.doubts_raised_by(diary, offer)
    explanations.apply(edit now, diary.counts[at].id(), offer, cleared: doubts)
    (unsplit(now), not doubts.is_empty())
  })
}

test "split receipts get the fixes that they would unsplit, in order, but for their amounts" (
  seed: u64,
) {
  var rng = random.new(seed)
  var was = model.busy_diary(seed)
  var now = copy was, receipts = List<Int>()
  for number, entry in copy was.entries {
    if not entry.can_be_split() or rng.below(3) > 0 { continue }

    // No part is like anything else, or the size of a difference.
    split(edit now, number, "Part {number}", Money.units(number))
    receipts.push(number)

    // This uses up the same number, so that an entry which a fix adds has the same in both.
    was.remove(write(edit was, 2, "Unused", 1.00, :purchase(:other)))
  }

  for at in 1..was.counts.size {
    (offered, wanted) = (outcomes(now, at, []), outcomes(was, at, receipts))
    expect offered.filter(outcome => wanted.has(outcome)) == wanted

    // Any other deletes one entry, which is a duplicate among the entries by themselves.
    for (lines, _) in offered.filter(outcome => not wanted.has(outcome)) {
      expect lines.size == unsplit(now).size - 1
    }
  }
}
