// Steps toward the claims that a year's figures add up.
part of report

proof fn the_purse_adds_up(diary: Diary, year: Year, start: When) {
  require starts_day(start, year.first)
  claim checks.moved(diary, diary.opening().when, year.end())
      - checks.moved(diary, diary.opening().when, start)
    == received_in(diary, year) - spent_in(diary, year) - repaid_in(diary, year)
}

proof fn her_money_adds_up(diary: Diary, year: Year, start: When) {
  require starts_day(start, year.first)
  claim diary.entries.values().sum(entry => owed_for(entry, year.end()))
      - diary.entries.values().sum(entry => owed_for(entry, start))
    == laid_out_in(diary, year) - repaid_in(diary, year)
}

proof fn differences_add_up(diary: Diary, year: Year, start: When, all: [Check], last: Int) {
  require starts_day(start, year.first)
  require 0 <= last <= all.size and all.size == diary.counts.size - 1
  require every at in 1..diary.counts.size {
    all[at - 1].to == diary.counts[at]
      and all[at - 1].to.cash - all[at - 1].expected == checks.difference_at(diary, at)
  }

  claim checks.found_by(diary, last, year.end()) - checks.found_by(diary, last, start)
    == all[..last].sum(check => if year.has(check.to.when.date) {
      check.to.cash - check.expected
    } else {
      0
    })

  if last > 0 { differences_add_up(diary, year, start, all, last - 1) }
}

proof fn order_is_ignored(all: [Entry], year: Year, dated: [Entry], is_wanted: fn(Entry) -> Bool) {
  require is_permutation(dated, all.filter(entry => year.has(entry.when.date)))
  claim dated.filter(is_wanted).sum(entry => entry.amount)
    == all.sum(entry => if is_wanted(entry) and year.has(entry.when.date) {
      entry.amount
    } else {
      0
    })
}

proof fn nothing_comes_earlier(diary: Diary, year: Year) {
  claim if year.first <= diary.opening().when.date {
    checks.moved(diary, diary.opening().when, year.start()) == 0
      and checks.found_by(diary, diary.counts.size - 1, year.start()) == 0
      and diary.entries.values().sum(entry => owed_for(entry, year.start())) == 0
  }

  if year.first <= diary.opening().when.date {
    checks.later_counts_are_left_out(diary, 0, diary.counts.size - 1, year.start())
  }
}

proof fn nothing_comes_later(diary: Diary, year: Year, last: Int) {
  require 0 <= last < diary.counts.size

  spec ever = When.close_of(Date { year: 9999, month: 12, day: 31 })
  claim if diary.ends_by(year.last) {
    checks.moved(diary, diary.opening().when, year.end())
        == checks.moved(diary, diary.opening().when, ever)
      and checks.found_by(diary, last, year.end()) == checks.found_by(diary, last, ever)
      and diary.entries.values().sum(entry => owed_for(entry, year.end()))
        == diary.entries.values().sum(entry => entry.owed())
  }

  if last > 0 { nothing_comes_later(diary, year, last - 1) }
}

spec fn spent_on(dated: [Entry], category: Category) -> Money {
  dated.filter(entry => entry.category() == category).sum(entry => entry.amount)
}

// Each expense is in exactly one category.
proof fn categories_add_up(dated: [Entry]) {
  claim Category.all.sum(category => spent_on(dated, category))
    == dated.filter(entry => entry.kind is :purchase(_)).sum(entry => entry.amount)
      + dated.filter(entry => entry.kind is :outlay(_)).sum(entry => entry.amount)

  if dated.last() is some(last) {
    spec earlier = dated[..dated.size - 1]
    categories_add_up(earlier)
    prove every category: Category {
      spent_on(dated, category)
        == spent_on(earlier, category) + if last.category() == category { last.amount } else { 0 }
    }

    prove Category.all.sum(category => spent_on(dated, category))
      == Category.all.sum(category => spent_on(earlier, category))
        + if last.kind is :income(_) { 0 } else { last.amount }
  }
}
