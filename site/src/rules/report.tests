import ./helpers { buy, count, day, lay_out, numbered, opened_with, receive, write }

fn calendar_year(number: time.Year) -> Year {
  Year {
    first: Date { year: number, month: 1, day: 1 },
    last: Date { year: number, month: 12, day: 31 },
  }
}

test "the years run from the opening to today, from any month" {
  expect years(day(1), day(365), 1) == [calendar_year(2027)]
  expect years(day(1), day(366), 1) == [calendar_year(2027), calendar_year(2028)]
  expect years(day(1), day(91), 4).map(year => "{year.first} {year.last}")
    == ["2026-04-01 2027-03-31", "2027-04-01 2028-03-31"]

  // The device's clock may be wrong.
  expect years(day(1), day(-500), 1) == [calendar_year(2027)]
}

test "a diary's years stop at today, or at its last count, entry or repayment if that's later" {
  var diary = opened_with(50.00)
  socks = lay_out(edit diary, 2, "Socks", 12.00)
  expect years_of(diary, day(3), 1).size == 1 and years_of(diary, day(366), 1).size == 2
  diary.repay(socks, diary.end_of(day(366)))
  expect years_of(diary, day(3), 1).size == 2
  _ = diary.add_count(Date { year: 9999, month: 12, day: 31 }, 38.00)
  expect years_of(diary, day(3), 4).last().map(year => "{year.first} {year.last}")
    == "9999-04-01 9999-12-31"
}

test "a purchase belongs to the year it was made, and its repayment to the year it was paid" {
  var diary = opened_with(50.00)
  receive(edit diary, 1, 60.00)
  lunch = buy(edit diary, 365, "Lunch", 8.40)
  diary.amend(Entry { ..numbered(diary, lunch), has_receipt: true })
  socks = lay_out(edit diary, 365, "Socks", 12.00)
  write(edit diary, 366, "Pocket money", 10.00, :purchase(:pocket_money))
  diary.repay(socks, diary.end_of(day(366)))

  first = report(diary, calendar_year(2027))
  expect first.sections.map(it => "{it.category.name} {total(it.entries)}")
    == ["food 8.40", "clothes 12.00"]
  expect first.undocumented().map(entry => entry.title) == ["Socks"]
  expect first.repaid == 0 and first.owed_at_end == 12.00 and first.closing_cash == 101.60

  second = report(diary, calendar_year(2028))
  expect second.opening_cash == 101.60 and second.owed_at_start == 12.00
  expect total(second.spending()) == 10.00 and second.repaid == 12.00
  expect second.owed_at_end == 0 and second.closing_cash == 79.60
}

test "differences that cancel out, span the new year or are old are all listed" {
  var diary = opened_with(50.00)
  count(edit diary, 10, 45.00)
  count(edit diary, 360, 50.00)
  count(edit diary, 370, 49.99)
  count(edit diary, 380, 49.99)
  for number in [2027, 2028, 2029] {
    listed = report(diary, calendar_year(number)).unresolved
    expect listed.map(check => check.difference()) == [-5.00, 5.00, -0.01]
  }

  expect report(diary, calendar_year(2027)).counted_difference == 0
}

test "an entry from a backup is in its day's year, whatever its turn on that day" {
  var diary = opened_with(50.00)
  for (on, turn) in [(365, 99), (366, -5)] {
    for kind in [entries.Kind.purchase(:food), :outlay(:food)] {
      _ = diary.add(Entry { when: When { date: day(on), turn }, title: "Tea", amount: 2.00, kind })
    }
  }

  (first, second) = (report(diary, calendar_year(2027)), report(diary, calendar_year(2028)))
  expect [first.closing_cash, second.opening_cash, second.closing_cash] == [48.00, 48.00, 46.00]
  expect [first.owed_at_end, second.owed_at_start, second.owed_at_end] == [2.00, 2.00, 4.00]
}

type Price = Int where 1 <= it <= 9999
type Days = Int where 0 <= it <= 400

type Event =
  | wait(Days)
  | earn(Price)
  | spend(Price, Category)
  | advance(Price, Category)
  | pay_back
  | find(Price)

test "every year's figures add up, and carry over to the next" (
  events: List<Event>,
  month: time.Month,
) {
  var diary = opened_with(50.00), today = 1, unpaid = List<Int>()
  for event in events {
    match event {
      :wait(days) => today += days
      :earn(cents) => receive(edit diary, today, Money.units(cents))
      :spend(cents, category) =>
        write(edit diary, today, "x", Money.units(cents), :purchase(category))
      :advance(cents, category) =>
        unpaid.push(write(edit diary, today, "x", Money.units(cents), :outlay(category)))
      :pay_back => diary.repay(unpaid.pop() else continue, diary.end_of(day(today)))
      :find(cents) => count(edit diary, today, Money.units(cents))
    }
  }

  var cash: Money = 50.00, owed: Money = 0, listed = 0
  for year in years(day(1), day(today), month) {
    account = report(diary, year)
    expect account.opening_cash == cash and account.owed_at_start == owed
    cash += total(account.income)
      - account.paid_from_purse
      - account.repaid
      + account.counted_difference
    owed += account.paid_by_guardian - account.repaid
    expect account.closing_cash == cash and account.owed_at_end == owed
    expect total(account.spending()) == account.paid_from_purse + account.paid_by_guardian
    listed += account.spending().size + account.income.size
  }

  expect cash == checks.purse_now(diary) and owed == diary.owed() and listed == diary.entries.size
}
