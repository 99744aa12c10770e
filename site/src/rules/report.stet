// The account of one year.
import time { Date }
import ./checks { Check }
import ./diary { Diary }
import ./entries { Category, Entry, Source, When }
import ./money { Money }

// An accounting year, which needn't begin in January. Both days are part of it.
pub data Year { first: Date, last: Date } where first <= last

pub fn Year.has(self, date: Date) -> Bool { @first <= date and date <= @last }

// The years from the diary's opening to today, oldest first.
pub fn years(opened: Date, today: Date, first_month: time.Month) -> List<Year> {
  var found = List<Year>()
  for number in (opened.year - 1)..=max(opened.year, today.year) {
    first = Date.of(number, first_month, 1) else continue
    last = first.plus_months(12)?.plus_days(-1) else continue
    if opened <= last and first <= max(opened, today) { found.push(Year { first, last }) }
  }

  found
}

pub fn total(entries: [Entry]) -> Money { entries.sum(entry => entry.amount) }

// The spending in one category, in order of date.
pub data Section { category: Category, entries: List<Entry> }

pub data Report {
  year: Year,
  opening_cash: Money,
  income: List<Entry>,
  sections: List<Section>,  // These have all that was bought for him, whoever paid.
  paid_from_purse: Money,
  paid_by_guardian: Money,
  repaid: Money,
  counted_difference: Money,  // The sum of the differences at this year's counts.
  closing_cash: Money,
  owed_at_start: Money,
  owed_at_end: Money,
  checks: List<Check>,  // The counts that were made this year.
  unresolved: List<Check>,
}

pub fn Report.spending(self) -> List<Entry> { @sections.flat_map(section => section.entries) }

pub fn Report.undocumented(self) -> List<Entry> {
  @spending().filter(entry => entry.is_undocumented())
}

pub fn Report.income_from(self, source: Source) -> List<Entry> {
  @income.filter(entry => entry.kind == :income(source))
}

pub fn report(diary: Diary, year: Year) -> Report {
  // A difference is listed if any of its days is in this year or before it. So neither a count
  // that's made in the next year, nor the turn of a year, makes one drop out of sight.
  claim every at in 1..diary.counts.size {
    spec check = checks.check_at(diary, at)
    if check.difference() != 0 and check.from.when.date <= year.last {
      result.unresolved.has(check)
    }
  }

  claim every check in result.unresolved { check.difference() != 0 }

  // Each of the year's expenses is listed, and each section has just its own, once each.
  claim every entry in diary.entries.values() {
    if year.has(entry.when.date) and entry.kind is not :income(_) {
      result.sections.any(section => section.entries.has(entry))
    }
  }

  claim every section in result.sections {
    is_permutation(
      section.entries,
      diary.entries.values()
        .filter(entry => year.has(entry.when.date))
        .filter(entry => entry.category() == section.category),
    )
  }

  claim every category: Category {
    result.sections.count(section => section.category == category) <= 1
  }

  all = diary.entries.values()
  dated = entries_in(diary, year)
  all_checks = checks.all_checks(diary)
  counted = all_checks.filter(check => year.has(check.to.when.date))
  Report {
    year,
    opening_cash: checks.purse_at(diary, When { date: year.first, turn: -1 }),
    income: dated.filter(entry => entry.kind is :income(_)),
    sections: by_category(dated),
    paid_from_purse: total(dated.filter(entry => entry.kind is :purchase(_))),
    paid_by_guardian: total(dated.filter(entry => entry.kind is :outlay(_))),
    repaid: total(all.filter(entry => entry.repaid is some(repaid) and year.has(repaid.date))),
    counted_difference: counted.sum(check => check.difference()),
    closing_cash: checks.purse_at(diary, diary.end_of(year.last)),
    owed_at_start: owed_at(all, When { date: year.first, turn: -1 }),
    owed_at_end: owed_at(all, diary.end_of(year.last)),
    checks: counted,
    unresolved: all_checks.filter(
      check => check.is_unresolved() and check.from.when.date <= year.last
    ),
  }
}

fn entries_in(diary: Diary, year: Year) -> List<Entry> {
  var dated = diary.entries.values().filter(entry => year.has(entry.when.date))
  dated.sort_by(entry => (entry.when.date.day_number(), entry.when.turn, entry.number))
  dated
}

fn by_category(dated: [Entry]) -> List<Section> {
  // These are steps toward the report's claims, which take a long search without them.
  claim every category: Category { result.count(section => section.category == category) <= 1 }
  claim every entry in dated {
    entry.kind is :income(_) or result.any(section => section.entries.has(entry))
  }

  claim every section in result {
    section.entries == dated.filter(entry => entry.category() == section.category)
  }

  sections = Category.all.map(category => Section {
    category,
    entries: dated.filter(entry => entry.category() == category),
  })

  sections.filter(section => not section.entries.is_empty())
}

fn owed_at(all: [Entry], when: When) -> Money {
  outlays = all.filter(entry => entry.kind is :outlay(_) and entry.when.is_by(when))
  total(outlays.filter(entry => not (entry.repaid is some(repaid) and repaid.is_by(when))))
}
