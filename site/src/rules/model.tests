// A slow, plain reading of README.md's rules for moves, miscounts, weekdays, late duplicates,
// several repayments and estimates, to compare with what's offered. Titles here are spelled just
// one way.
import random
import time { Date }
import ./checks { Check, check_at }
import ./diary { Diary }
import ./entries { Entry, Kind, When }
import ./habits
import ./helpers { count, day, opened_with }
import ./money { Amount, Cash, Money }

// Six weeks of a few titles, prices and weekdays, so that slips of every kind fit by chance.
pub fn busy_diary(seed: u64) -> Diary {
  var rng = random.new(seed), diary = opened_with(500.00)
  kinds: List<Kind> = [:outlay(:food), :income(:refund), :purchase(:food)]
  for _ in 0..4 + rng.below(24) {
    _ = diary.add(Entry {
      when: diary.end_of(day(2 + 7 * rng.below(6) + [0, 0, 3][rng.below(3)])),
      title: ["Bus", "Bus", "Lunch"][rng.below(3)],
      amount: Money.units([100, 100, 200, 400, 1000][rng.below(5)]),
      kind: kinds[min(rng.below(12), 2)],
      has_receipt: rng.below(4) == 0,
      is_worked_back: rng.below(5) == 0,
    })
  }

  var on = 23, off = 0
  for _ in 0..1 + rng.below(3) {
    on += rng.below(13)
    off = if rng.below(4) == 0 {
      -off
    } else {
      [-100, -200, -300, -400, 100, 200, 900][rng.below(7)]
    }

    count(edit diary, on, checks.purse_at(diary, diary.end_of(day(on))) + Money.units(off))
  }

  diary
}

// All that she could see of a diary, apart from the numbers of entries that `was` doesn't have.
pub fn outcome(was: Diary, now: Diary) -> List<Text> {
  lines = now.entries.values().map(entry => {
    number = if was.entries.has(entry.number) { entry.number } else { 0 }
    repaid = entry.repaid.map(when => place(now, when)) else ""
    marks = "{entry.has_receipt} {entry.is_worked_back} {entry.owed()}"
    "{number} {entry.title} {entry.purse_change()} {place(now, entry.when)} {repaid} {marks}"
  })

  lines.sorted() + now.counts.map(counted => "{counted.cash}")
}

fn counts_before(diary: Diary, when: When) -> Int {
  diary.counts.count(it => not when.is_by(it.when))
}

fn place(diary: Diary, when: When) -> Text { "{when.date}/{counts_before(diary, when)}" }

fn apart(from: Date, to: Date) -> Int { to.day_number() - from.day_number() }

// What the diary would be after each fix that the rules name, whether or not it fits.
pub fn fixes(diary: Diary, at: Int) -> List<Diary> {
  check = check_at(diary, at)
  var found =
    late_duplicates(diary, check) + missed(diary, check, "Bus") + missed(diary, check, "Lunch")
  for end in max(1, at - 1)..=at { found.append(moves(diary, end) + miscount(diary, end)) }
  var repaid = copy diary
  for _, entry in diary.entries {
    if entry.owed() > 0 and entry.when.is_by(check.to.when) {
      repaid.repay(entry.number, check.to.when)
    }
  }

  found + [repaid]
}

fn moves(diary: Diary, at: Int) -> List<Diary> {
  date = diary.counts[at].when.date
  diary.entries.values().filter_map(entry => {
    if entry.kind is :outlay(_) or apart(entry.when.date, date).abs() > 7 { return none }
    side = counts_before(diary, entry.when)
    if side != at and side != at + 1 { return none }
    before = diary.counts.get(if side == at { at + 1 } else { at })?.id()
    var now = copy diary
    now.amend(Entry { ..entry, when: diary.place(date, before) })
    some(now)
  })
}

fn miscount(diary: Diary, at: Int) -> List<Diary> {
  if at + 1 == diary.counts.size { return [] }
  check = check_at(diary, at)
  if check.difference() != -check_at(diary, at + 1).difference() { return [] }
  var now = copy diary
  now.amend_count(check.id(), Cash.of(check.expected) else return [], "")
  [now]
}

fn late_duplicates(diary: Diary, check: Check) -> List<Diary> {
  expenses = diary.entries.values().filter(entry => entry.kind is not :income(_))
  var found = List<Diary>()
  for extra in expenses {
    for twin in expenses {
      near = expenses.filter(other => {
        (other.title, other.amount) == (extra.title, extra.amount)
          and min(
            apart(other.when.date, extra.when.date).abs(),
            apart(other.when.date, twin.when.date).abs(),
          ) <= 14
      })

      if extra == twin or near.size != 2 or not near.has(twin) { continue }
      if apart(extra.when.date, twin.when.date).abs() > 14 { continue }
      if extra.kind is :outlay(_) or not check.covers(extra) { continue }
      stays = if extra.has_receipt == twin.has_receipt {
        extra.number < twin.number
      } else {
        extra.has_receipt
      }

      if stays and twin.kind is :purchase(_) and check.covers(twin) { continue }
      var now = copy diary
      now.remove(extra.number)
      now.amend(Entry { ..twin, has_receipt: twin.has_receipt or extra.has_receipt })
      found.push(now)
    }
  }

  found
}

fn missed(diary: Diary, check: Check, title: Str) -> List<Diary> {
  all = diary.entries.values()
    .filter(entry => entry.title == title and entry.kind is not :income(_))
  known = all
    .filter(entry => entry.has_receipt or not entry.is_worked_back)
    .sorted_by(entry => (entry.when.date, entry.number))
  regular = habits.find_habits(diary)
    .flat_map(habit => habit.misses(check.to.when.date))
    .filter(miss => all.has(miss.usual))
  short = -check.difference()
  var found = List<Diary>(), together: Diary? = copy diary
  for date in check.from.when.date.through(check.to.when.date) {
    weeks = [7, 14, 21, 28].count(days => all.any(entry => apart(entry.when.date, date) == days))
    is_set = weeks >= 3 and not all.any(entry => entry.when.date == date)
    on_weekday = known.filter(entry => is_set and [7, 14, 21, 28].has(apart(entry.when.date, date)))
    for entry in on_weekday {
      found.push(with_added(diary, check, title, date, entry.amount, false))
    }

    if is_set {
      together = if together is some(so_far) and on_weekday.last() is some(latest) {
        with_added(so_far, check, title, date, latest.amount, false)
      } else {
        none
      }
    }

    due = regular.filter(miss => miss.date == date)
    if not is_set and due.is_empty() { continue }
    if on_weekday.any(entry => entry.amount == short) or due.any(miss => miss.price == short) {
      continue
    }

    before = known.filter(entry => entry.when.date < date).map(entry => entry.amount)
    last_eight = before[max(0, before.size - 8)..].sorted()
    if not last_eight.is_empty() and last_eight[0] <= short <= last_eight[last_eight.size - 1] {
      found.push(with_added(diary, check, title, date, short, true))
    }
  }

  if together is some(all_added) { found.push(all_added) }
  found
}

fn with_added(
  diary: Diary,
  check: Check,
  title: Str,
  date: Date,
  amount: Amount,
  is_worked_back: Bool,
) -> Diary {
  var now = copy diary
  _ = now.add(Entry {
    when: diary.place(date, check.id()),
    title,
    amount,
    kind: :purchase(:food),
    is_worked_back,
  })

  now
}
