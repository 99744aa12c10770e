// The account of one year.
import time { Date }
import ./checks { Check }
import ./diary { Diary }
import ./entries { Category, Entry, Source, When }
import ./money { Money }

part proofs/report

// An accounting year, which needn't begin in January. Both days are part of it.
pub data Year { first: Date, last: Date } where first <= last

pub fn Year.has(self, date: Date) -> Bool { @first <= date and date <= @last }

pub spec fn Year.follows(self, earlier: Year) -> Bool { @first.plus_days(-1) == earlier.last }

// A year starts as the day before it closes. The calendar's very first day has no such day.
fn Year.start(self) -> When {
  claim starts_day(result, @first)
  claim if @first.plus_days(-1) is some(eve) { result == When.close_of(eve) }

  eve = @first.plus_days(-1) else return When { date: @first, turn: Int.min_value() }
  When.close_of(eve)
}

fn Year.end(self) -> When { When.close_of(@last) }

// Whether what comes by `start` is just what's dated before that day. That's asked only of things
// that follow something, as all in a diary follow its opening.
spec fn starts_day(start: When, date: Date) -> Bool {
  every when: When {
    when.is_by(start) == (when.date < date)
      or (when.turn == Int.min_value() and when.date == Date { year: 0, month: 1, day: 1 })
  }
}

// The calendar year in which this day's accounting year begins.
fn year_number(date: Date, first_month: time.Month) -> Int {
  if date.month >= first_month { date.year } else { date.year - 1 }
}

// A year at either end of the calendar is cut short.
fn year_from(number: Int, first_month: time.Month) -> Year {
  proved require 1 <= number * 12 + first_month + 11 and number <= 9999
  claim every date: Date {
    result.has(date) == (year_number(date, first_month) == number)
  }

  claim if number >= 0 { result.first == Date.of(number, first_month, 1) }
  claim if number < 9999 {
    Date.of(number + 1, first_month, 1)?.plus_days(-1) == result.last
  }

  first = Date.of(number, first_month, 1) else Date { year: 0, month: 1, day: 1 }
  next = Date.of(number + 1, first_month, 1)
  Year { first, last: next?.plus_days(-1) else Date { year: 9999, month: 12, day: 31 } }
}

// The years from the diary's opening to today, oldest first.
pub fn years(opened: Date, today: Date, first_month: time.Month) -> List<Year> {
  claim result.size > 0
    and result[0].has(opened)
    and result[result.size - 1].has(max(opened, today))

  // No day is between two years, or in both, and each begins on the day that she chose.
  claim every at in 1..result.size {
    result[at].follows(result[at - 1])
      and result[at].first == Date.of(year_number(opened, first_month) + at, first_month, 1)
  }

  (first, last) = (year_number(opened, first_month), year_number(max(opened, today), first_month))
  List.filled_by(last - first + 1, at => year_from(first + at, first_month))
}

// The years that she can print. The diary may go on past today, if this device's clock is behind.
pub fn years_of(diary: Diary, today: Date, first_month: time.Month) -> List<Year> {
  claim result.size > 0 and result[0].has(diary.opening().when.date)
  claim diary.ends_by(result[result.size - 1].last)
  claim every at in 1..result.size { result[at].follows(result[at - 1]) }

  years(diary.opening().when.date, max(today, diary.last_day()), first_month)
}

pub fn total(entries: [Entry]) -> Money { entries.sum(entry => entry.amount) }

// The spending in one category, in order of date.
pub data Section { category: Category, entries: List<Entry> }

pub data Report {
  year: Year,
  opening_cash: Money,
  income: List<Entry>,
  sections: List<Section>,  // These have all that was bought for him, whoever paid.
  paid_from_purse: Money,
  paid_by_guardian: Money,
  repaid: Money,
  counted_difference: Money,  // The sum of the differences at this year's counts.
  closing_cash: Money,
  owed_at_start: Money,
  owed_at_end: Money,
  checks: List<Check>,  // The counts that were made this year.
  unresolved: List<Check>,
}

pub fn Report.spending(self) -> List<Entry> { @sections.flat_map(section => section.entries) }

pub fn Report.undocumented(self) -> List<Entry> {
  claim every entry: Entry {
    result.has(entry)
      == (@sections.any(section => section.entries.has(entry))
        and entry.kind is not :income(_)
        and not entry.has_receipt)
  }

  @spending().filter(entry => entry.is_undocumented())
}

// She may have changed an estimate into money in, and it's still an estimate.
pub fn Report.estimated(self) -> List<Entry> {
  claim every entry: Entry {
    result.has(entry)
      == ((@sections.any(section => section.entries.has(entry)) or @income.has(entry))
        and entry.is_worked_back
        and not entry.has_receipt)
  }

  (@spending() + @income).filter(entry => entry.is_estimated())
}

pub fn Report.income_from(self, source: Source) -> List<Entry> {
  @income.filter(entry => entry.kind == :income(source))
}

pub fn report(diary: Diary, year: Year) -> Report {
  // A difference is listed if any of its days is in this year or before it. So neither a count
  // that's made in the next year, nor the turn of a year, makes one drop out of sight.
  claim every at in 1..diary.counts.size {
    spec check = checks.check_at(diary, at)
    if check.difference() != 0 and check.from.when.date <= year.last {
      result.unresolved.has(check)
    }
  }

  claim every check in result.unresolved { check.difference() != 0 }

  // Each of the year's expenses is listed, and each section has just its own, once each.
  claim every entry in diary.entries.values() {
    if year.has(entry.when.date) and entry.kind is not :income(_) {
      result.sections.any(section => section.entries.has(entry))
    }
  }

  claim every section in result.sections {
    is_permutation(
      section.entries,
      diary.entries.values()
        .filter(entry => year.has(entry.when.date))
        .filter(entry => entry.category() == section.category),
    )
  }

  claim every category: Category {
    result.sections.count(section => section.category == category) <= 1
  }

  claim every entry: Entry {
    result.income.has(entry)
      == (diary.entries.values().has(entry)
        and year.has(entry.when.date)
        and entry.kind is :income(_))
  }

  // Each total is of just the entries that it's named for.
  claim result.income.sum(entry => entry.amount) == received_in(diary, year)
  claim result.paid_from_purse == spent_in(diary, year)
  claim result.paid_by_guardian == laid_out_in(diary, year)
  claim result.repaid == repaid_in(diary, year)

  // The categories come to all that the purse and she spent.
  claim result.sections.sum(section => section.entries.sum(entry => entry.amount))
    == result.paid_from_purse + result.paid_by_guardian

  // The purse and her own money each add up, from the start of the year to its end.
  claim result.closing_cash
    == result.opening_cash
      + result.income.sum(entry => entry.amount)
      - result.paid_from_purse
      - result.repaid
      + result.counted_difference
  claim result.owed_at_end == result.owed_at_start + result.paid_by_guardian - result.repaid

  // The first year starts with the opening count and no debt. A year that nothing comes after ends
  // with what the diary shows today.
  claim if year.first <= diary.opening().when.date {
    result.opening_cash == diary.opening().cash and result.owed_at_start == 0
  }

  claim if diary.ends_by(year.last) {
    result.closing_cash == checks.purse_now(diary) and result.owed_at_end == diary.owed()
  }

  all = diary.entries.values()
  dated = entries_in(diary, year)
  all_checks = checks.all_checks(diary)
  counted = all_checks.filter(check => year.has(check.to.when.date))
  proof nothing_comes_earlier(diary, year)
  proof nothing_comes_later(diary, year, diary.counts.size - 1)
  proof the_purse_adds_up(diary, year, year.start())
  proof her_money_adds_up(diary, year, year.start())
  Report {
    year,
    opening_cash: checks.purse_at(diary, year.start()),
    income: dated.filter(entry => entry.kind is :income(_)),
    sections: by_category(dated),
    paid_from_purse: total(dated.filter(entry => entry.kind is :purchase(_))),
    paid_by_guardian: total(dated.filter(entry => entry.kind is :outlay(_))),
    repaid: total_repaid(diary, year),
    counted_difference: net_difference(diary, year, all_checks),
    closing_cash: checks.purse_at(diary, year.end()),
    owed_at_start: owed_at(all, year.start()),
    owed_at_end: owed_at(all, year.end()),
    checks: counted,
    unresolved: all_checks.filter(
      check => check.is_unresolved() and check.from.when.date <= year.last
    ),
  }
}

fn total_repaid(diary: Diary, year: Year) -> Money {
  claim result == repaid_in(diary, year)

  total(
    diary.entries.values().filter(entry => entry.repaid is some(repaid) and year.has(repaid.date))
  )
}

// The sum of the differences at the year's counts.
fn net_difference(diary: Diary, year: Year, all: [Check]) -> Money {
  proved require all.size == diary.counts.size - 1
  proved require every at in 1..diary.counts.size {
    all[at - 1].to == diary.counts[at]
      and all[at - 1].to.cash - all[at - 1].expected == checks.difference_at(diary, at)
  }

  claim result
    == checks.found_by(diary, all.size, year.end()) - checks.found_by(diary, all.size, year.start())

  proof differences_add_up(diary, year, year.start(), all, all.size)
  all.filter(check => year.has(check.to.when.date)).sum(check => check.difference())
}

fn entries_in(diary: Diary, year: Year) -> List<Entry> {
  claim is_permutation(result, diary.entries.values().filter(entry => year.has(entry.when.date)))
  claim result.filter(entry => entry.kind is :income(_)).sum(entry => entry.amount)
    == received_in(diary, year)
  claim result.filter(entry => entry.kind is :purchase(_)).sum(entry => entry.amount)
    == spent_in(diary, year)
  claim result.filter(entry => entry.kind is :outlay(_)).sum(entry => entry.amount)
    == laid_out_in(diary, year)

  var dated = diary.entries.values().filter(entry => year.has(entry.when.date))
  dated.sort_by(entry => (entry.when.date.day_number(), entry.when.turn, entry.number))
  proof order_is_ignored(diary.entries.values(), year, dated, entry => entry.kind is :income(_))
  proof order_is_ignored(diary.entries.values(), year, dated, entry => entry.kind is :purchase(_))
  proof order_is_ignored(diary.entries.values(), year, dated, entry => entry.kind is :outlay(_))
  dated
}

fn by_category(dated: [Entry]) -> List<Section> {
  // These are steps toward the report's claims, which take a long search without them.
  claim every category: Category { result.count(section => section.category == category) <= 1 }
  claim every entry in dated {
    entry.kind is :income(_) or result.any(section => section.entries.has(entry))
  }

  claim every section in result {
    section.entries == dated.filter(entry => entry.category() == section.category)
  }

  claim result.sum(section => section.entries.sum(entry => entry.amount))
    == dated.filter(entry => entry.kind is :purchase(_)).sum(entry => entry.amount)
      + dated.filter(entry => entry.kind is :outlay(_)).sum(entry => entry.amount)

  sections = Category.all.map(category => Section {
    category,
    entries: dated.filter(entry => entry.category() == category),
  })

  proof categories_add_up(dated)
  prove sections.sum(section => section.entries.sum(entry => entry.amount))
    == Category.all.sum(category => spent_on(dated, category))
  sections.filter(section => not section.entries.is_empty())
}

fn owed_at(all: [Entry], when: When) -> Money {
  claim result == all.sum(entry => owed_for(entry, when))

  outlays = all.filter(entry => entry.kind is :outlay(_) and entry.when.is_by(when))
  total(outlays.filter(entry => not (entry.repaid is some(repaid) and repaid.is_by(when))))
}

spec fn owed_for(entry: Entry, when: When) -> Money {
  is_repaid = entry.repaid is some(repaid) and repaid.is_by(when)
  if entry.kind is :outlay(_) and entry.when.is_by(when) and not is_repaid {
    entry.amount
  } else {
    0
  }
}

spec fn received_in(diary: Diary, year: Year) -> Money {
  diary.entries.values().sum(entry => if entry.kind is :income(_) and year.has(entry.when.date) {
    entry.amount
  } else {
    0
  })
}

spec fn spent_in(diary: Diary, year: Year) -> Money {
  diary.entries.values().sum(entry => if entry.kind is :purchase(_) and year.has(entry.when.date) {
    entry.amount
  } else {
    0
  })
}

spec fn laid_out_in(diary: Diary, year: Year) -> Money {
  diary.entries.values().sum(entry => if entry.kind is :outlay(_) and year.has(entry.when.date) {
    entry.amount
  } else {
    0
  })
}

spec fn repaid_in(diary: Diary, year: Year) -> Money {
  diary.entries.values().sum(entry => if entry.repaid is some(repaid) and year.has(repaid.date) {
    entry.amount
  } else {
    0
  })
}

// Each year starts with the cash and the debt that the one before it ended with.
pub proof fn years_carry_over(diary: Diary, earlier: Year, later: Year) {
  require later.follows(earlier)
  claim report(diary, later).opening_cash == report(diary, earlier).closing_cash
  claim report(diary, later).owed_at_start == report(diary, earlier).owed_at_end
}

// A year's estimates are just the entries of that year that were worked back and have no receipt.
pub proof fn no_estimate_is_hidden(diary: Diary, year: Year, entry: Entry) {
  claim report(diary, year).estimated().has(entry)
    == (diary.entries.values().has(entry)
      and year.has(entry.when.date)
      and entry.is_worked_back
      and not entry.has_receipt)
}

// The latest year's report has every difference in the diary.
pub proof fn no_difference_is_hidden(diary: Diary, today: Date, first_month: time.Month, at: Int) {
  require 1 <= at < diary.counts.size
  claim if years_of(diary, today, first_month).last() is some(latest)
      and checks.check_at(diary, at).difference() != 0 {
    report(diary, latest).unresolved.has(checks.check_at(diary, at))
  }
}

// Years that follow one another have every day from the first's start to the end of that at `last`.
pub proof fn some_year_has(all: [Year], date: Date, last: Int) {
  require 0 <= last < all.size and all[0].first <= date and date <= all[last].last
  require every at in 1..all.size { all[at].follows(all[at - 1]) }
  claim all.any(year => year.has(date))

  if last > 0 and date < all[last].first {
    prove all[last].follows(all[last - 1])
    prove all[last - 1].last.day_number() == all[last].first.day_number() - 1
    some_year_has(all, date, last - 1)
  }
}
