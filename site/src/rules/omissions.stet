// Guesses at an expense that was left out, where it isn't just a habit at its latest price.
import time { Date }
import ./checks { Check }
import ./clues
import ./diary { Diary }
import ./entries { Entry }
import ./habits
import ./money { Amount }
import ./slips { Slip }

// A title keeps to a weekday if it was on that day in this many of the four weeks before.
const set_weeks = 3

// An estimate has to be within the range of this many of its title's latest prices.
const recent_prices = 8

// A day that lacks a title, and the title's entries on that weekday in the four weeks before.
data Gap { date: Date, earlier: List<Entry> }

fn Gap.weeks(self) -> Int { Set.of(@earlier.map(entry => entry.when.date)).size }

// The latest comes first.
fn priced(entries: [Entry]) -> List<Entry> {
  habits.known(entries)
    .sorted_by(entry => (entry.when.date, entry.when.turn, entry.number))
    .reversed()
}

fn expenses_by_title(diary: Diary) -> List<List<Entry>> {
  habits.titles(diary).filter(entries => entries[0].kind is not :income(_))
}

// One title's missed days, from that of the check's first count to that of its second.
fn gaps_in(entries: [Entry], check: Check) -> List<Gap> {
  claim every gap in result {
    every entry in gap.earlier { entries.has(entry) }
  }

  seen = Set.of(entries.map(entry => entry.when.date))

  // Any three of four weeks include one of the last two.
  due = seen.keys().flat_map(date => [7, 14].filter_map(days => date.plus_days(days)))
  lacking = Set.of(due).keys().filter(date => {
    check.from.when.date <= date and date <= check.to.when.date and not seen.has(date)
  })

  gaps = lacking.sorted().map(date => Gap {
    date,
    earlier: entries.filter(entry => time.days_between(entry.when.date, date) is 7 | 14 | 21 | 28),
  })

  gaps.filter(gap => gap.weeks() >= set_weeks)
}

// The gap filled at each price that its title had on those days, beginning with the latest.
fn Gap.fillings(self, diary: Diary, check: Check) -> List<Slip> {
  claim every slip in result { clues.has_price_from(slip, @earlier) }

  priced(@earlier).map(usual => {
    Slip.missing_weekday(clues.entry_like(usual, diary, check, @date, usual.amount), @weeks())
  })
}

// Each missed weekday alone at each price, and then all of a title's together at their latest.
pub fn on_set_weekdays(diary: Diary, check: Check) -> List<List<Slip>> {
  claim every group in result {
    every slip in group { clues.has_price_from(slip, habits.history(diary)) }
  }

  expenses_by_title(diary).flat_map(entries => weekdays_of(entries, diary, check))
}

fn weekdays_of(entries: [Entry], diary: Diary, check: Check) -> List<List<Slip>> {
  claim every group in result {
    every slip in group { clues.has_price_from(slip, entries) }
  }

  days = gaps_in(entries, check).map(gap => gap.fillings(diary, check))
  prove every fillings in days {
    every slip in fillings { clues.has_price_from(slip, entries) }
  }

  var found = days.flat_map(fillings => fillings).map(slip => [slip].list())
  latest = days.filter_map(fillings => fillings.first())
  if days.size > 1 and latest.size == days.size { found.push(latest) }
  found
}

// Each expense that was missed, as a habit or on a set weekday, at whatever the count is short by.
pub fn estimates(diary: Diary, check: Check) -> List<Slip> {
  claim every slip in result { slip.left_out() is some(entry) and entry.is_estimated() }

  shortfall = Amount.of(-check.difference()) else return []
  expenses_by_title(diary).flat_map(entries => {
    prices = priced(entries)
    missed_at(shortfall, entries, diary, check).filter(slip => {
      slip.left_out() is some(entry) and is_in_range(entry, prices)
    })
  })
}

fn missed_at(shortfall: Amount, entries: [Entry], diary: Diary, check: Check) -> List<Slip> {
  claim every slip in result { slip.left_out() is some(entry) and entry.is_estimated() }

  misses = habits.habit_of(entries).map(habit => habit.misses(check.to.when.date)) else []
  regular = misses.filter(miss => miss.date >= check.from.when.date).map(miss => {
    entry = clues.entry_like(miss.usual, diary, check, miss.date, shortfall)
    Slip.missing(Entry { ..entry, is_worked_back: true }, miss.rhythm, miss.times_seen)
  })

  on_weekdays = gaps_in(entries, check).map(gap => {
    entry = clues.entry_like(gap.earlier[gap.earlier.size - 1], diary, check, gap.date, shortfall)
    Slip.missing_weekday(Entry { ..entry, is_worked_back: true }, gap.weeks())
  })

  regular + on_weekdays
}

// `prices` has the latest first.
fn is_in_range(guess: Entry, prices: [Entry]) -> Bool {
  var recent = prices.filter(entry => entry.when.date < guess.when.date)
  recent.truncate(recent_prices)
  recent.any(entry => entry.amount <= guess.amount)
    and recent.any(entry => entry.amount >= guess.amount)
}
