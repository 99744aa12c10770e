// Short ways to write dates, entries and diaries in tests.
import time { Date }
import ./book { Book, Profile }
import ./checks
import ./diary { Diary }
import ./entries { Entry, Kind }
import ./habits { Rhythm }
import ./money { Amount, Cash, Money }

// Every test gives a day by its number in this calendar. Day 1 is Friday, January 1, 2027, and the
// numbers run on past the end of the month.
pub fn day(number: Int) -> Date {
  Date { year: 2027, month: 1, day: 1 }.plus_days(number - 1) else panic("there's no such day")
}

pub fn day_of(year: time.Year, month: time.Month, date: Int) -> Int {
  time.days_between(day(0), Date { year, month, day: date })
}

pub fn jan(date: Int) -> Int { day_of(2027, 1, date) }

pub fn feb(date: Int) -> Int { day_of(2027, 2, date) }

// The day on which something regular comes round, by the calendar alone.
pub fn due_on(first: Date, rhythm: Rhythm, turn: Int) -> Int {
  date = match rhythm {
    :weekly => first.plus_days(7 * turn)
    :fortnightly => first.plus_days(14 * turn)
    :monthly => first.plus_months(turn)
  }

  time.days_between(day(0), date else panic("that's too far off"))
}

pub fn opened_with(cash: Cash, on: Int = 1) -> Diary { Diary(day(on), cash) }

pub fn book_of(diary: Diary, relative: Str = "Daniel") -> Book {
  Book { profile: Profile { relative }, diary }
}

// Writes an entry at the end of a day, and returns its number.
pub fn write(edit diary: Diary, on: Int, title: Str, amount: Amount, kind: Kind) -> ignorable Int {
  diary.add(Entry { when: diary.end_of(day(on)), title, amount, kind })
}

pub fn buy(edit diary: Diary, on: Int, title: Str, amount: Amount) -> ignorable Int {
  write(edit diary, on, title, amount, :purchase(:food))
}

pub fn lay_out(edit diary: Diary, on: Int, title: Str, amount: Amount) -> ignorable Int {
  write(edit diary, on, title, amount, :outlay(:clothes))
}

pub fn receive(edit diary: Diary, on: Int, amount: Amount) -> ignorable Int {
  write(edit diary, on, "Allowance", amount, :income(:allowance))
}

pub fn estimate(edit diary: Diary, on: Int, title: Str, amount: Amount) -> ignorable Int {
  when = diary.end_of(day(on))
  diary.add(Entry { when, title, amount, kind: :purchase(:food), is_worked_back: true })
}

// Splits a gift off an entry, and returns its number.
pub fn split(edit diary: Diary, number: Int, title: Str, amount: Amount) -> ignorable Int {
  diary.split(number, title, amount, :gifts)
}

pub fn numbered(diary: Diary, number: Int) -> Entry {
  diary.entries.get(number) else panic("no entry has that number")
}

// Counts the purse at the end of a day, and returns the count's id.
pub fn count(edit diary: Diary, on: Int, cash: Cash) -> ignorable Int {
  diary.add_count(day(on), cash)
}

pub fn differences(diary: Diary) -> List<Money> {
  checks.all_checks(diary).map(check => check.difference())
}
