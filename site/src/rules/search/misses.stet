// Guesses at an entry that was left out: a regular one, one on a set weekday, or an estimate.
import time { Date }
import ../checks { Check }
import ../diary { Diary }
import ../entries { Entry, When }
import ../habits { Habit, Miss }
import ../money { Amount }
import ../slips { Slip }

// A title keeps to a weekday if it was on that day in this many of the four weeks before.
const set_weeks = 3

// An estimate has to be within the range of this many of its title's latest prices.
const recent_prices = 8

// The missed turns of regular entries, in one list for each habit.
pub fn regular(diary: Diary, check: Check) -> List<List<Slip>> {
  claim every missed in result {
    every slip in missed { has_price_from(slip, habits.history(diary)) }
  }

  claim if check.is_of(diary) {
    every habit in habits.find_habits(diary) {
      every miss in habit.misses(check.to.when.date) {
        if miss.date >= check.from.when.date and miss.price is not none {
          result.any(missed => missed.any(slip => makes_up_for(slip, miss, check)))
        }
      }
    }
  }

  habits.find_habits(diary).map(habit => misses_of(diary, check, habit))
}

// The days in the check on which this habit was missed.
fn misses_of(diary: Diary, check: Check, habit: Habit) -> List<Slip> {
  claim every slip in result { has_price_from(slip, habit.entries) }
  claim if check.is_of(diary) {
    every miss in habit.misses(check.to.when.date) {
      if miss.date >= check.from.when.date and miss.price is not none {
        result.any(slip => makes_up_for(slip, miss, check))
      }
    }
  }

  misses = habit.misses(check.to.when.date).filter(miss => miss.date >= check.from.when.date)
  misses.filter_map(miss => at_its_price(diary, check, miss))
}

// Whether the slip is to add what was missed, on its day, at its usual price and inside the check.
pub spec fn makes_up_for(slip: Slip, miss: Miss, check: Check) -> Bool {
  slip is :missing(entry, _, _)
    and (entry.title, entry.when.date) == (miss.usual.title, miss.date)
    and miss.price == entry.amount
    and (entry.kind is :income(_)) == (miss.usual.kind is :income(_))
    and entry.kind is not :outlay(_)
    and entry.repaid is none
    and not entry.has_receipt
    and check.covers(entry)
}

// Whether it adds an entry at the price of one of these that isn't an estimate.
spec fn has_price_from(slip: Slip, entries: [Entry]) -> Bool {
  slip.left_out() is some(entry) and habits.is_known(entry.amount, entries)
}

fn at_its_price(diary: Diary, check: Check, miss: Miss) -> Slip? {
  entry = entry_like(miss.usual, diary, check, miss.date, try miss.price)
  Slip.missing(entry, miss.rhythm, miss.times_seen)
}

// An entry like `usual` that would have been left out. Cash has gone missing, so it wasn't she who
// paid.
fn entry_like(usual: Entry, diary: Diary, check: Check, date: Date, amount: Amount) -> Entry {
  Entry {
    when: inside(diary, check, date),
    title: usual.title,
    amount,
    kind: usual.kind.through_purse(),
    is_worked_back: false,
    split_from: none,
  }
}

// The place on that day which is inside the check, even if it's the day of one of its counts.
fn inside(diary: Diary, check: Check, date: Date) -> When {
  if date == check.to.when.date { check.to.when } else { diary.end_of(date) }
}

// Each missed weekday alone at each price, and then all of a title's together at their latest.
pub fn on_set_weekdays(diary: Diary, check: Check) -> List<List<Slip>> {
  claim every group in result {
    every slip in group { has_price_from(slip, habits.history(diary)) }
  }

  expenses_by_title(diary).flat_map(entries => weekdays_of(entries, diary, check))
}

fn weekdays_of(entries: [Entry], diary: Diary, check: Check) -> List<List<Slip>> {
  claim every group in result {
    every slip in group { has_price_from(slip, entries) }
  }

  days = gaps_in(entries, check).map(gap => gap.fillings(diary, check))
  prove every fillings in days {
    every slip in fillings { has_price_from(slip, entries) }
  }

  var found = days.flat_map(fillings => fillings).map(slip => [slip].list())
  latest = days.filter_map(fillings => fillings.first())
  if days.size > 1 and latest.size == days.size { found.push(latest) }
  found
}

// A day that lacks a title, and the title's entries on that weekday in the four weeks before.
data Gap { date: Date, earlier: List<Entry> }

fn Gap.weeks(self) -> Int { Set.of(@earlier.map(entry => entry.when.date)).size }

// One title's missed days, from that of the check's first count to that of its second.
fn gaps_in(entries: [Entry], check: Check) -> List<Gap> {
  claim every gap in result {
    every entry in gap.earlier { entries.has(entry) }
  }

  seen = Set.of(entries.map(entry => entry.when.date))

  // Any three of four weeks include one of the last two.
  due = seen.keys().flat_map(date => [7, 14].filter_map(days => date.plus_days(days)))
  lacking = Set.of(due).keys().filter(date => {
    check.from.when.date <= date and date <= check.to.when.date and not seen.has(date)
  })

  gaps = lacking.sorted().map(date => Gap {
    date,
    earlier: entries.filter(entry => time.days_between(entry.when.date, date) is 7 | 14 | 21 | 28),
  })

  gaps.filter(gap => gap.weeks() >= set_weeks)
}

// The gap filled at each price that its title had on those days, beginning with the latest.
fn Gap.fillings(self, diary: Diary, check: Check) -> List<Slip> {
  claim every slip in result { has_price_from(slip, @earlier) }

  priced(@earlier).map(usual => {
    Slip.missing_weekday(entry_like(usual, diary, check, @date, usual.amount), @weeks())
  })
}

// The latest comes first.
fn priced(entries: [Entry]) -> List<Entry> {
  habits.known(entries)
    .sorted_by(entry => (entry.when.date, entry.when.turn, entry.number))
    .reversed()
}

fn expenses_by_title(diary: Diary) -> List<List<Entry>> {
  habits.titles(diary).filter(entries => entries[0].kind is not :income(_))
}

// Each expense that was missed, as a habit or on a set weekday, at whatever the count is short by.
pub fn estimates(diary: Diary, check: Check) -> List<Slip> {
  claim every slip in result { slip.left_out() is some(entry) and entry.is_estimated() }

  shortfall = Amount.of(-check.difference()) else return []
  expenses_by_title(diary).flat_map(entries => {
    prices = priced(entries)
    missed_at(shortfall, entries, diary, check).filter(slip => {
      slip.left_out() is some(entry) and is_in_range(entry, prices)
    })
  })
}

fn missed_at(shortfall: Amount, entries: [Entry], diary: Diary, check: Check) -> List<Slip> {
  claim every slip in result { slip.left_out() is some(entry) and entry.is_estimated() }

  misses = habits.habit_of(entries).map(habit => habit.misses(check.to.when.date)) else []
  regular = misses.filter(miss => miss.date >= check.from.when.date).map(miss => {
    entry = entry_like(miss.usual, diary, check, miss.date, shortfall)
    Slip.missing(Entry { ..entry, is_worked_back: true }, miss.rhythm, miss.times_seen)
  })

  on_weekdays = gaps_in(entries, check).map(gap => {
    entry = entry_like(gap.earlier[gap.earlier.size - 1], diary, check, gap.date, shortfall)
    Slip.missing_weekday(Entry { ..entry, is_worked_back: true }, gap.weeks())
  })

  regular + on_weekdays
}

// `prices` has the latest first.
fn is_in_range(guess: Entry, prices: [Entry]) -> Bool {
  var recent = prices.filter(entry => entry.when.date < guess.when.date)
  recent.truncate(recent_prices)
  recent.any(entry => entry.amount <= guess.amount)
    and recent.any(entry => entry.amount >= guess.amount)
}
