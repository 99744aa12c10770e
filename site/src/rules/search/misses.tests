import ../entries { Kind }
import ../explanations { apply, explain }
import ../habits { Rhythm }
import ../helpers {
  buy, count, day, differences, due_on, estimate, lay_out, numbered, opened_with, receive, write,
}
import ../money { Money }
import ./offered { Price, offered, with_swimming_weekly }

test "one missed week is found, or two, or all of them" {
  for (on, cents, expected) in [
    (16, 8650, "Swimming missing on 16"),
    (23, 8200, "Swimming missing on 16 and Swimming missing on 23"),
    (30, 7750, "Swimming missing on 16 and Swimming missing on 23 and Swimming missing on 30"),
  ] {
    var diary = with_swimming_weekly()
    count(edit diary, on, Money.units(cents))
    expect offered(diary) == [expected]
  }
}

test "a regular expense may have been missed just after the earlier count, on the same day" {
  var diary = with_swimming_weekly()
  count(edit diary, 16, 91.00)
  count(edit diary, 20, 86.50)
  expect offered(diary) == ["Swimming missing on 16"]
}

test "an extra handout doesn't hide the missed week that follows it" {
  var diary = opened_with(100.00)
  for on in [1, 8, 15] { buy(edit diary, on, "Pocket money", 15.00) }
  buy(edit diary, 18, "Pocket money", 5.00)
  count(edit diary, 28, 35.00)
  expect offered(diary) == ["Pocket money missing on 22"]
}

test "a regular expense that isn't due between the counts isn't blamed" {
  var diary = with_swimming_weekly()
  count(edit diary, 15, 86.50)
  expect offered(diary).is_empty()
}

type Offset = Int where 0 <= it <= 800
type Times = Int where 4 <= it <= 9
type Margin = Int where 0 <= it <= 6

// The purse is counted up to six days before the one that's left out, and up to six days after.
fn expect_the_miss_is_found(
  first: Date,
  rhythm: Rhythm,
  times: Int,
  skipped: Int,
  margins: (Int, Int),
  price: Amount,
  is_income: Bool,
) {
  missed_on = due_on(first, rhythm, skipped)
  kind: Kind = if is_income { :income(:allowance) } else { :purchase(:leisure) }
  change: Money = if is_income { price } else { -price }
  var diary = opened_with(2000.00)
  for turn in 0..times {
    if turn != skipped {
      write(edit diary, due_on(first, rhythm, turn), "Club", price, kind)
    }
  }

  count(edit diary, missed_on - margins.0, 2000.00 + change * skipped)
  buy(edit diary, missed_on, "Stamp", 0.77)
  id = count(edit diary, missed_on + margins.1, 2000.00 + change * (skipped + 1) - 0.77)
  expect offered(diary).first() == "Club missing on {day(missed_on).day}"

  apply(edit diary, id, explain(diary, 2)[0])
  added = numbered(diary, times + 1)
  expect (added.when.date, added.title, added.amount, added.kind)
    == (day(missed_on), "Club", price, kind)
  expect differences(diary) == [0.00, 0.00] and diary.entries.size == times + 1
}

test "whichever turn of a regular entry was left out, after the first, the truth is offered" (
  start: Offset,
  rhythm: Rhythm,
  times: Times,
  pick: u8,
  margins: (Margin, Margin),
  cents: Price,
  is_income: Bool,
) {
  skipped = 1 + Int(pick) % (times - 1)
  expect_the_miss_is_found(
    day(1 + start),
    rhythm,
    times,
    skipped,
    margins,
    Money.units(cents),
    is_income,
  )
}

test "a monthly entry is looked for on its own day, whichever that is and after a short month too" {
  for start in 1..=62 {
    for skipped in 1..6 {
      expect_the_miss_is_found(day(start), :monthly, 6, skipped, (0, 0), 4.50, false)
    }
  }
}

test "a regular entry that she paid for last time is put down to the purse" {
  var diary = with_swimming_weekly()
  lay_out(edit diary, 16, "Swimming", 4.50)
  count(edit diary, 17, 91.00)
  id = count(edit diary, 23, 86.50)
  expect offered(diary) == ["Swimming missing on 23", "3 was repaid"]
  apply(edit diary, id, explain(diary, 3)[0])
  expect diary.owed() == 4.50 and diary.purse_change() == -13.50
}

// A bus on each of these days, and then a count that agrees on day 31.
fn with_buses(fares: [(Int, Int)]) -> Diary {
  var diary = opened_with(200.00)
  for (on, cents) in fares { buy(edit diary, on, "Bus", Money.units(cents)) }
  count(edit diary, 31, checks.purse_now(diary))
  diary
}

fn offered_if_short(diary: Diary, on: Int, by: Money) -> List<Text> {
  var counted = copy diary
  count(edit counted, on, checks.purse_now(diary) - by)
  offered(counted)
}

test "a set weekday takes three of the four weeks before, and is tried at each of their prices" {
  diary = with_buses([(5, 111), (8, 222), (12, 333), (15, 222), (15, 444), (26, 555), (27, 666)])
  for cents in [111, 333, 555] {
    price = Money.units(cents)
    expect offered_if_short(diary, 37, price).has("Bus at {price} on 2")
  }

  // Friday has three fares, but in only two weeks.
  for cents in [222, 444, 666] {
    price = Money.units(cents)
    expect not offered_if_short(diary, 37, price).any(name => name.starts_with("Bus at"))
  }
}

test "a title's missed weekdays are tried all together at their latest prices, and not in pairs" {
  diary = with_buses([
    (5, 300), (8, 400), (12, 300), (15, 400), (19, 300), (22, 400), (26, 311), (29, 422),
  ])
  expect offered_if_short(diary, 37, 7.33) == ["Bus at 3.11 on 2 and Bus at 4.22 on 5"]
  expect offered_if_short(diary, 37, 7.00).is_empty()
  expect offered_if_short(diary, 40, 7.33).is_empty()
  expect offered_if_short(diary, 40, 10.44)
    == ["Bus at 3.11 on 2 and Bus at 4.22 on 5 and Bus at 3.11 on 9"]
}

test "a missed weekday doesn't push out a pair, and what both rules find is offered once" {
  var diary = opened_with(200.00)
  for on in [5, 12, 19, 26] { buy(edit diary, on, "Swimming", 4.44) }
  for on in [6, 8, 13, 15, 20, 22, 27, 29, 34, 41, 43] { buy(edit diary, on, "Bus", 8.88) }
  count(edit diary, 31, 111.20)
  expect offered_if_short(diary, 44, 8.88)[..2]
    == ["Swimming missing on 2 and Swimming missing on 9", "Bus at 8.88 on 5"]
  expect offered_if_short(diary, 44, 4.44) == ["Swimming missing on 2", "Swimming missing on 9"]
}

test "an estimate is within the last eight known prices before its day, ends included" {
  var diary = opened_with(500.00)
  for week, cents in [100, 1000, 2000, 1500, 1500, 1500, 1500, 1500, 1500] {
    buy(edit diary, 2 + 14 * week, "Groceries", Money.units(cents))
  }

  estimate(edit diary, 128, "Groceries", 30.00)
  count(edit diary, 129, 349.00)
  buy(edit diary, 156, "Groceries", 40.00)
  for (cents, expected) in [
    (999, ""), (1000, "estimated"), (1500, "missing"), (2000, "estimated"), (2001, ""),
  ] {
    var counted = copy diary
    count(edit counted, 145, 349.00 - Money.units(cents))
    expect offered(counted).join("")
      == if expected.is_empty() { "" } else { "Groceries {expected} on 22" }
  }
}

test "a fare on a set weekday may be estimated, after every other fix, but money in never is" {
  var diary = with_buses([(12, 300), (15, 500), (19, 300), (22, 500), (26, 300), (29, 500)])
  lay_out(edit diary, 30, "Hat", 4.44)
  buy(edit diary, 35, "Cake", 4.44)
  count(edit diary, 34, 171.56)
  expect offered(diary) == ["7 was repaid", "8 crosses 3", "Bus estimated on 2"]

  var income = opened_with(100.00)
  for (on, cents) in [(2, 1000), (9, 3000), (16, 1000)] {
    receive(edit income, on, Money.units(cents))
  }

  count(edit income, 17, 150.00)
  for cents in [2222, -2222] {
    expect offered_if_short(income, 25, Money.units(cents)).is_empty()
  }
}

test "an estimate of money in is no price for the allowance that was missed" {
  var diary = opened_with(100.00)
  for on in [2, 9] { receive(edit diary, on, 22.22) }
  number = estimate(edit diary, 16, "Allowance", 11.11)
  diary.amend(Entry { ..numbered(diary, number), kind: :income(:allowance) })
  count(edit diary, 17, 155.55)
  id = count(edit diary, 25, 166.66)
  expect offered(diary).is_empty()
  diary.amend_count(id, 177.77, "")
  expect offered(diary) == ["Allowance missing on 23"]
}
