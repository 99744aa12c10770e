import time { Date }
import ./entries { Kind }
import ./habits { Rhythm }
import ./helpers {
  buy, count, day, differences, due_on, estimate, lay_out, numbered, opened_with, receive, split,
  write,
}
import ./checks
import ./digits
import ./money { Amount, Money }

fn short_name(fix: Fix) -> Text {
  match fix {
    :add_regular(entry, _, _) | :add_on_weekday(entry, _) if entry.is_worked_back =>
      "{entry.title} estimated on {entry.when.date.day}"
    :delete(extra, twin) => "{extra.number} repeats {twin.number}"
    :add_regular(entry, _, _) => "{entry.title} missing on {entry.when.date.day}"
    :add_on_weekday(entry, _) => "{entry.title} at {entry.amount} on {entry.when.date.day}"
    :reprice(entry, meant) => "{entry.number} is {meant}"
    :recount(_, meant) => "count is {meant}"
    :change_payer(entry) => "{entry.number} has the wrong payer"
    :repay(entry, _) => "{entry.number} was repaid"
    :move(entry, count) => "{entry.number} crosses {count.when.date.day}"
    :give_receipt(part) => "{part.number} gets the receipt"
  }
}

// What's offered for the last count.
fn offered(diary: Diary) -> List<Text> {
  found = explain(diary, diary.counts.size - 1)
  found.map(explanation => explanation.fixes.map(short_name).join(" and "))
}

fn with_swimming_weekly() -> Diary {
  var diary = opened_with(100.00)
  buy(edit diary, 2, "Swimming", 4.50)
  buy(edit diary, 9, "Swimming", 4.50)
  count(edit diary, 10, 91.00)
  diary
}

test "a duplicate is offered only if it matches to the cent" {
  var diary = opened_with(50.00)
  buy(edit diary, 2, "Lunch", 8.40)
  buy(edit diary, 3, "lunch", 8.40)
  id = count(edit diary, 5, 41.60)
  expect offered(diary) == [
    "2 repeats 1",
    "1 has the wrong payer",
    "2 has the wrong payer",
    "2 crosses 5",
    "1 crosses 5",
  ]
  for cents in [4159, 4161, 3320] {
    diary.amend_count(id, Money.units(cents), "")
    expect offered(diary).is_empty()
  }
}

test "of two twins, the one with the receipt is kept" {
  var diary = opened_with(50.00)
  buy(edit diary, 2, "Lunch", 8.40)
  second = buy(edit diary, 2, "Café", 8.40)
  diary.amend(Entry { ..numbered(diary, second), has_receipt: true })
  count(edit diary, 5, 41.60)
  expect offered(diary) == [
    "1 repeats 2",
    "1 has the wrong payer",
    "2 has the wrong payer",
    "1 crosses 5",
    "2 crosses 5",
  ]
}

test "a duplicate is matched with the entry of its own title, and not another at that price" {
  var diary = opened_with(50.00)
  for title in ["Cake", "Lunch", "Lunch"] { buy(edit diary, 2, title, 8.40) }
  count(edit diary, 5, 33.20)
  expect offered(diary) == [
    "3 repeats 2",
    "1 has the wrong payer",
    "2 has the wrong payer",
    "3 has the wrong payer",
    "1 crosses 5",
    "2 crosses 5",
    "3 crosses 5",
  ]
}

test "a twin may be before the last count, or have been paid by her" {
  var diary = opened_with(50.00)
  buy(edit diary, 2, "Lunch", 8.40)
  count(edit diary, 2, 41.60)
  buy(edit diary, 3, "Lunch", 8.40)
  buy(edit diary, 4, "Socks", 7.00)
  lay_out(edit diary, 4, "Socks", 7.00)
  count(edit diary, 5, 41.60)
  expect offered(diary) == ["3 repeats 4 and 2 repeats 1"]
}

test "swapped digits are found in spending, in income and in the count" {
  var diary = opened_with(50.00)
  buy(edit diary, 2, "Haircut", 21.50)
  receive(edit diary, 3, 46.00)
  id = count(edit diary, 5, 83.50)
  expect offered(diary) == ["1 is 12.50"]
  diary.amend_count(id, 92.50, "")
  expect offered(diary) == ["2 is 64.00"]
  diary.amend_count(id, 47.50, "")
  expect offered(diary) == ["count is 74.50"]
}

test "a count isn't blamed if that would upset the next one" {
  var diary = opened_with(74.50)
  count(edit diary, 5, 47.50)
  next = count(edit diary, 9, 47.50)
  expect explain(diary, 1).map(it => short_name(it.fixes[0])) == ["count is 47.50"]
  diary.amend_count(next, 74.50, "")

  // Now either the middle count was mistyped, which would clear both checks, or the last one was.
  expect offered(diary) == ["count is 74.50", "count is 47.50"]
  apply(edit diary, next, explain(diary, 2)[0])
  expect differences(diary) == [0.00, 0.00]
}

test "one missed week is found, or two, or all of them" {
  for (on, cents, expected) in [
    (16, 8650, "Swimming missing on 16"),
    (23, 8200, "Swimming missing on 16 and Swimming missing on 23"),
    (30, 7750, "Swimming missing on 16 and Swimming missing on 23 and Swimming missing on 30"),
  ] {
    var diary = with_swimming_weekly()
    count(edit diary, on, Money.units(cents))
    expect offered(diary) == [expected]
  }
}

test "a regular expense may have been missed just after the earlier count, on the same day" {
  var diary = with_swimming_weekly()
  count(edit diary, 16, 91.00)
  count(edit diary, 20, 86.50)
  expect offered(diary) == ["Swimming missing on 16"]
}

test "an extra handout doesn't hide the missed week that follows it" {
  var diary = opened_with(100.00)
  for on in [1, 8, 15] { buy(edit diary, on, "Pocket money", 15.00) }
  buy(edit diary, 18, "Pocket money", 5.00)
  count(edit diary, 28, 35.00)
  expect offered(diary) == ["Pocket money missing on 22"]
}

test "a regular expense that isn't due between the counts isn't blamed" {
  var diary = with_swimming_weekly()
  count(edit diary, 15, 86.50)
  expect offered(diary).is_empty()
}

test "her money may have been taken for his, or his for hers" {
  var diary = opened_with(50.00)
  lay_out(edit diary, 2, "Hat", 11.11)
  count(edit diary, 3, 50.00)
  buy(edit diary, 4, "Lunch", 8.88)
  lay_out(edit diary, 4, "Socks", 7.77)
  id = count(edit diary, 5, 50.00)
  expect offered(diary) == ["2 has the wrong payer", "2 crosses 5"]
  diary.amend_count(id, 33.35, "")
  expect offered(diary) == ["3 has the wrong payer", "3 was repaid"]
  diary.amend_count(id, 30.01, "")
  expect offered(diary) == ["1 was repaid"]
}

test "an explanation can't be applied twice, or after its entry has been edited" {
  var diary = opened_with(50.00)
  haircut = buy(edit diary, 2, "Haircut", 21.50)
  id = count(edit diary, 5, 37.50)
  stale = explain(diary, 1)[0]
  diary.amend(Entry { ..numbered(diary, haircut), has_receipt: true })
  expect apply(edit diary, id, stale) fails DoesNotFit {}

  fresh = explain(diary, 1)[0]
  apply(edit diary, id, fresh)
  expect numbered(diary, haircut).has_receipt and numbered(diary, haircut).amount == 12.50
  expect apply(edit diary, id, fresh) fails DoesNotFit {}
}

test "a fix that misstates the diary, or hides a change to her money, corrects nothing" {
  var diary = opened_with(50.00)
  buy(edit diary, 2, "Lunch", 8.40)
  lay_out(edit diary, 2, "Socks", 12.99)
  (lunch, socks) = (numbered(diary, 1), numbered(diary, 2))
  misleading: List<Fix> = [
    :delete(Entry { ..lunch, title: "Tea" }, lunch),
    :reprice(socks, 21.99),
    :add_regular(socks, :weekly, 2),
    :recount(Count { ..diary.opening(), cash: 5.00 }, 0.50),
  ]

  for fix in misleading { expect fix.correct(edit diary) fails :missing }
}

// The numbers of the lookalikes that the last count's first explanation would have the purse pay
// for.
fn doubted(diary: Diary) -> List<(Int, Int)> {
  doubts = doubts_raised_by(diary, explain(diary, diary.counts.size - 1)[0])
  doubts.map(doubt => (doubt.purchase.entry.number, doubt.twin.entry.number))
}

test "whichever slip would pay again for something of hers, it takes her word" {
  slip = each("2 was repaid", "2 has the wrong payer", "2 is 12.99")
  var diary = opened_with(100.00)
  diary.repay(lay_out(edit diary, 2, "Socks", 12.99), diary.end_of(day(2)))
  if slip == "2 was repaid" { lay_out(edit diary, 2, "Socks", 12.99) }
  count(edit diary, 2, 87.01)
  if slip == "2 has the wrong payer" { lay_out(edit diary, 3, "Socks", 12.99) }
  if slip == "2 is 12.99" { buy(edit diary, 3, "Socks", 21.99) }
  id = count(edit diary, 9, 74.02)
  expect offered(diary)[0] == slip and doubted(diary) == [(2, 1)]

  explanation = explain(diary, 2)[0]
  expect apply(edit diary, id, explanation) fails DoesNotFit {}
  cleared = doubts_raised_by(diary, explanation)
  apply(edit diary, id, explanation, cleared: cleared)
  expect differences(diary) == [0.00, 0.00]
}

test "she's asked if the purse bought the same thing, but not about his own two coffees" {
  var diary = opened_with(100.00)
  buy(edit diary, 2, "Coffee", 3.40)
  var with_hers = copy diary
  lay_out(edit with_hers, 3, "Coffee", 3.40)
  count(edit with_hers, 9, 93.20)
  expect offered(with_hers) == ["2 has the wrong payer", "2 was repaid"]
    and doubted(with_hers) == [(2, 1)]

  buy(edit diary, 3, "Coffee", 4.30)
  count(edit diary, 9, 93.20)
  expect offered(diary) == ["2 is 3.40", "count is 92.30"] and doubted(diary) == []
}

type Price = Int where 1 <= it <= 9999
type Shopping = List<Price> where 1 <= it.size <= 12

test "whichever purchase was written twice or mistyped, the truth is offered" (
  prices: Shopping,
  pick: u8,
  is_doubled: Bool,
) {
  wrong = Int(pick) % prices.size
  var diary = opened_with(2000.00), truth = ""
  for at, cents in prices {
    price = Money.units(cents)
    typed = if at == wrong and not is_doubled {
      digits.swaps_of(price).last() else return
    } else {
      price
    }

    number = buy(edit diary, 1 + at, "Thing {at}", typed)
    if at == wrong { truth = "{number} is {price}" }
    if at == wrong and is_doubled {
      truth = "{buy(edit diary, 1 + at, "Thing {at}", price)} repeats {number}"
    }
  }

  id = count(edit diary, 20, 2000.00 - Money.units(prices.sum()))
  at = offered(diary).find(truth) else panic("{truth} wasn't offered")
  apply(edit diary, id, explain(diary, 1)[at])
  expect diary.purse_change() == -Money.units(prices.sum())
}

type Offset = Int where 0 <= it <= 800
type Times = Int where 4 <= it <= 9
type Margin = Int where 0 <= it <= 6

// The purse is counted up to six days before the one that's left out, and up to six days after.
fn expect_the_miss_is_found(
  first: Date,
  rhythm: Rhythm,
  times: Int,
  skipped: Int,
  margins: (Int, Int),
  price: Amount,
  is_income: Bool,
) {
  missed_on = due_on(first, rhythm, skipped)
  kind: Kind = if is_income { :income(:allowance) } else { :purchase(:leisure) }
  change: Money = if is_income { price } else { -price }
  var diary = opened_with(2000.00)
  for turn in 0..times {
    if turn != skipped {
      write(edit diary, due_on(first, rhythm, turn), "Club", price, kind)
    }
  }

  count(edit diary, missed_on - margins.0, 2000.00 + change * skipped)
  buy(edit diary, missed_on, "Stamp", 0.77)
  id = count(edit diary, missed_on + margins.1, 2000.00 + change * (skipped + 1) - 0.77)
  expect offered(diary).first() == "Club missing on {day(missed_on).day}"

  apply(edit diary, id, explain(diary, 2)[0])
  added = numbered(diary, times + 1)
  expect (added.when.date, added.title, added.amount, added.kind)
    == (day(missed_on), "Club", price, kind)
  expect differences(diary) == [0.00, 0.00] and diary.entries.size == times + 1
}

test "whichever turn of a regular entry was left out, after the first, the truth is offered" (
  start: Offset,
  rhythm: Rhythm,
  times: Times,
  pick: u8,
  margins: (Margin, Margin),
  cents: Price,
  is_income: Bool,
) {
  skipped = 1 + Int(pick) % (times - 1)
  expect_the_miss_is_found(
    day(1 + start),
    rhythm,
    times,
    skipped,
    margins,
    Money.units(cents),
    is_income,
  )
}

test "a monthly entry is looked for on its own day, whichever that is and after a short month too" {
  for start in 1..=62 {
    for skipped in 1..6 {
      expect_the_miss_is_found(day(start), :monthly, 6, skipped, (0, 0), 4.50, false)
    }
  }
}

test "a regular entry that she paid for last time is put down to the purse" {
  var diary = with_swimming_weekly()
  lay_out(edit diary, 16, "Swimming", 4.50)
  count(edit diary, 17, 91.00)
  id = count(edit diary, 23, 86.50)
  expect offered(diary) == ["Swimming missing on 23", "3 was repaid"]
  apply(edit diary, id, explain(diary, 3)[0])
  expect diary.owed() == 4.50 and diary.purse_change() == -13.50
}

test "she's asked before her entry becomes a second purchase from the purse, within 14 days" {
  (on, doubts): (Int, List<(Int, Int)>) = each((16, [(2, 1)]), (17, []))
  var diary = opened_with(100.00)
  buy(edit diary, 2, "Coat", 44.44)
  lay_out(edit diary, on, "Coat", 44.44)
  count(edit diary, 20, 11.12)
  expect offered(diary) == ["2 has the wrong payer", "2 was repaid"] and doubted(diary) == doubts
}

test "a lookalike that's over three days off is guessed to be a duplicate only if there's no third" {
  var diary = opened_with(100.00)
  lay_out(edit diary, 2, "Coat", 44.44)
  buy(edit diary, 6, "Coat", 44.44)
  count(edit diary, 9, 100.00)
  expect offered(diary) == ["2 repeats 1", "2 has the wrong payer", "2 crosses 9"]
  lay_out(edit diary, 20, "Coat", 44.44)
  expect offered(diary) == ["2 has the wrong payer", "2 crosses 9"]
}

fn offered_duplicates(diary: Diary) -> List<Text> {
  offered(diary).filter(name => name.contains("repeats"))
}

test "a late duplicate is up to 14 days off, with no third within 14 days of either" {
  (days, expected): (List<Int>, List<Text>) = each(
    ([20, 34], ["2 repeats 1"]),
    ([20, 35], []),
    ([20, 34, 48], []),
    ([20, 34, 6], []),
    ([20, 34, 49, 5], ["2 repeats 1"]),
  )

  var diary = opened_with(100.00)
  for on in days {
    buy(edit diary, on, if on == 20 { "Lunch" } else { "lunch" }, 8.88)
  }

  count(edit diary, 60, checks.purse_now(diary) + 8.88)
  expect offered_duplicates(diary) == expected
}

test "money in is no late duplicate, nor is it the third, and late duplicates aren't paired" {
  var diary = opened_with(100.00)
  for on in [2, 12] {
    buy(edit diary, on, "Lunch", 8.88)
    buy(edit diary, on, "Cake", 2.22)
    write(edit diary, on, "Lunch", 8.88, :income(:refund))
  }

  id = count(edit diary, 20, 104.44)
  expect offered_duplicates(diary) == ["4 repeats 1"]
  for cash in [8668, 10666] {
    diary.amend_count(id, Money.units(cash), "")
    expect offered_duplicates(diary).is_empty()
  }
}

test "of a late duplicate, the one with the receipt stays, or else its twin gets the receipt" {
  is_counted_between = each(false, true)
  var diary = opened_with(100.00)
  for on in [2, 12] { buy(edit diary, on, "Lunch", 8.88) }
  diary.amend(Entry { ..numbered(diary, 2), has_receipt: true })
  if is_counted_between { count(edit diary, 3, 91.12) }
  id = count(edit diary, 20, 91.12)
  apply(edit diary, id, explain_count(diary, id)[0])
  expect diary.entries.values().map(entry => (entry.number, entry.has_receipt))
    == [(if is_counted_between { 1 } else { 2 }, true)]
}

type Lag = Int where 0 <= it <= 5
data Written { on: Lag, is_hers: Bool, has_receipt: Bool }
type Copies = List<Written> where 2 <= it.size <= 5

test "however often a purchase was written, no approval deletes its last receipt" (
  copies: Copies,
  is_over_by_two: Bool,
) {
  var diary = opened_with(100.00)
  for written in copies {
    kind: Kind = if written.is_hers { :outlay(:clothes) } else { :purchase(:clothes) }
    when = diary.end_of(day(2 + written.on))
    _ = diary.add(Entry {
      when,
      title: "Scarf",
      amount: 8.88,
      kind,
      has_receipt: written.has_receipt,
    })
  }

  count(edit diary, 3, checks.purse_at(diary, diary.end_of(day(3))))
  id = count(edit diary, 9, checks.purse_now(diary) + if is_over_by_two { 17.76 } else { 8.88 })
  for offer in explain_count(diary, id) {
    var now = copy diary
    apply(edit now, id, offer, cleared: doubts_raised_by(diary, offer))
    expect now.entries.values().any(entry => entry.has_receipt) == copies.any(it => it.has_receipt)
  }
}

test "a receipt passes to her repaid entry with no question, and money in passes nothing on" {
  var diary = opened_with(100.00)
  for on in [2, 9] {
    diary.repay(lay_out(edit diary, on, "Scarf", 8.88), diary.end_of(day(9)))
  }

  receive(edit diary, 9, 7.77)
  count(edit diary, 9, 90.01)
  for number in [buy(edit diary, 10, "Scarf", 8.88), receive(edit diary, 10, 7.77)] {
    diary.amend(Entry { ..numbered(diary, number), has_receipt: true })
  }

  id = count(edit diary, 12, 90.01)
  expect offered(diary)[0] == "4 repeats 2 and 5 repeats 3" and doubted(diary) == []
  apply(edit diary, id, explain(diary, 2)[0])
  expect [1, 2, 3].map(number => numbered(diary, number).has_receipt) == [false, true, false]
}

test "a decimal point is found in money in and in what she was paid back, and offered once" {
  var diary = opened_with(500.00)
  receive(edit diary, 2, 4.60)
  diary.repay(lay_out(edit diary, 2, "Hat", 111.00), diary.end_of(day(3)))
  buy(edit diary, 3, "Bag", 0.50)
  id = count(edit diary, 20, 434.50)
  expect offered(diary) == ["1 is 46.00"]
  diary.amend_count(id, 502.99, "")
  expect offered(diary) == ["2 is 1.11"]

  // This is a swap of digits too.
  diary.amend_count(id, 393.55, "")
  expect offered(diary) == ["3 is 0.05"]
}

test "a decimal point is moved by one or two places, with no rounding, and never in a count" {
  var diary = opened_with(2000.00)
  buy(edit diary, 2, "Stamp", 1.25)
  count(edit diary, 20, each(750.00, 1999.88, 1999.87))
  expect offered(diary).is_empty()

  var counted = opened_with(12.50)
  count(edit counted, 20, 125.00)
  expect offered(counted).is_empty()
}

test "a count is only taken for a miscount if the very next cancels it, to the cent" {
  var diary = opened_with(100.00)
  count(edit diary, 5, 90.00)
  count(edit diary, 6, each(100.01, 90.00))
  count(edit diary, 7, 100.00)
  expect explain(diary, 1).is_empty()
}

test "no count is said to have found less than nothing" {
  var diary = opened_with(1.00)
  buy(edit diary, 2, "Lunch", 8.88)
  count(edit diary, 15, 2.00)
  receive(edit diary, 25, 22.22)
  count(edit diary, 40, 14.34)
  expect differences(diary) == [9.88, -9.88] and offered(diary).is_empty()
}

test "an entry crosses one count, and never a second or the opening" {
  var diary = opened_with(100.00)
  receive(edit diary, 2, 8.88)
  count(edit diary, 3, 100.00)
  count(edit diary, 3, 100.00)
  count(edit diary, 4, 108.88)
  expect differences(diary) == [-8.88, 0.00, 8.88]
  for at in 1..=3 { expect explain(diary, at).is_empty() }
}

test "a move between two counts of one day clears both, and leaves the rest of the entry alone" {
  is_early = each(false, true)
  var diary = opened_with(100.00)
  receive(edit diary, if is_early { 2 } else { 10 }, 8.88)
  diary.amend(Entry { ..numbered(diary, 1), note: "From Ann", has_receipt: true })
  was = numbered(diary, 1)
  count(edit diary, 9, 100.00)
  id = count(edit diary, 9, 108.88)
  expect offered(diary)[0] == "1 crosses 9"
  apply(edit diary, id, explain(diary, 2)[0])
  expect differences(diary) == [0.00, 0.00]
  expect numbered(diary, 1) == Entry { ..was, when: diary.place(day(9), id) }
}

test "what she paid for is never moved, even once she has been paid back" {
  var diary = opened_with(100.00)
  diary.repay(lay_out(edit diary, 2, "Hat", 8.88), diary.end_of(day(3)))
  count(edit diary, 4, 100.00)
  expect offered(diary).is_empty()
}

test "several repayments are all that she's owed for from before the count, and not just some" {
  var diary = opened_with(100.00)
  lay_out(edit diary, 2, "Hat", 11.11)
  diary.repay(lay_out(edit diary, 2, "Belt", 1.11), diary.end_of(day(2)))
  count(edit diary, 3, 98.89)
  lay_out(edit diary, 4, "Socks", 2.22)
  lay_out(edit diary, 5, "Scarf", 4.44)
  id = count(edit diary, 5, 85.56)
  lay_out(edit diary, 5, "Gloves", 8.88)
  expect offered(diary).is_empty()
  diary.amend_count(id, 81.12, "")
  expect offered(diary) == ["1 was repaid and 3 was repaid and 4 was repaid"]
  apply(edit diary, id, explain(diary, 2)[0])
  expect diary.owed() == 8.88 and differences(diary) == [0.00, 0.00]
}

test "two lookalikes among several repayments take her word" {
  var diary = opened_with(100.00)
  for on in [2, 12] { lay_out(edit diary, on, "Socks", 8.88) }
  id = count(edit diary, 20, 82.24)
  expect offered(diary) == ["1 was repaid and 2 was repaid"] and doubted(diary).has((2, 1))
  expect apply(edit diary, id, explain(diary, 1)[0]) fails DoesNotFit {}
}

test "an estimate of money in is no price for the allowance that was missed" {
  var diary = opened_with(100.00)
  for on in [2, 9] { receive(edit diary, on, 22.22) }
  number = estimate(edit diary, 16, "Allowance", 11.11)
  diary.amend(Entry { ..numbered(diary, number), kind: :income(:allowance) })
  count(edit diary, 17, 155.55)
  id = count(edit diary, 25, 166.66)
  expect offered(diary).is_empty()
  diary.amend_count(id, 177.77, "")
  expect offered(diary) == ["Allowance missing on 23"]
}

// A bus on each of these days, and then a count that agrees on day 31.
fn with_buses(fares: [(Int, Int)]) -> Diary {
  var diary = opened_with(200.00)
  for (on, cents) in fares { buy(edit diary, on, "Bus", Money.units(cents)) }
  count(edit diary, 31, checks.purse_now(diary))
  diary
}

fn offered_if_short(diary: Diary, on: Int, by: Money) -> List<Text> {
  var counted = copy diary
  count(edit counted, on, checks.purse_now(diary) - by)
  offered(counted)
}

test "a set weekday takes three of the four weeks before, and is tried at each of their prices" {
  diary = with_buses([(5, 111), (8, 222), (12, 333), (15, 222), (15, 444), (26, 555), (27, 666)])
  for cents in [111, 333, 555] {
    price = Money.units(cents)
    expect offered_if_short(diary, 37, price).has("Bus at {price} on 2")
  }

  // Friday has three fares, but in only two weeks.
  for cents in [222, 444, 666] {
    price = Money.units(cents)
    expect not offered_if_short(diary, 37, price).any(name => name.starts_with("Bus at"))
  }
}

test "a title's missed weekdays are tried all together at their latest prices, and not in pairs" {
  diary = with_buses([
    (5, 300), (8, 400), (12, 300), (15, 400), (19, 300), (22, 400), (26, 311), (29, 422),
  ])
  expect offered_if_short(diary, 37, 7.33) == ["Bus at 3.11 on 2 and Bus at 4.22 on 5"]
  expect offered_if_short(diary, 37, 7.00).is_empty()
  expect offered_if_short(diary, 40, 7.33).is_empty()
  expect offered_if_short(diary, 40, 10.44)
    == ["Bus at 3.11 on 2 and Bus at 4.22 on 5 and Bus at 3.11 on 9"]
}

test "a missed weekday doesn't push out a pair, and what both rules find is offered once" {
  var diary = opened_with(200.00)
  for on in [5, 12, 19, 26] { buy(edit diary, on, "Swimming", 4.44) }
  for on in [6, 8, 13, 15, 20, 22, 27, 29, 34, 41, 43] { buy(edit diary, on, "Bus", 8.88) }
  count(edit diary, 31, 111.20)
  expect offered_if_short(diary, 44, 8.88)[..2]
    == ["Swimming missing on 2 and Swimming missing on 9", "Bus at 8.88 on 5"]
  expect offered_if_short(diary, 44, 4.44) == ["Swimming missing on 2", "Swimming missing on 9"]
}

test "an estimate is within the last eight known prices before its day, ends included" {
  var diary = opened_with(500.00)
  for week, cents in [100, 1000, 2000, 1500, 1500, 1500, 1500, 1500, 1500] {
    buy(edit diary, 2 + 14 * week, "Groceries", Money.units(cents))
  }

  estimate(edit diary, 128, "Groceries", 30.00)
  count(edit diary, 129, 349.00)
  buy(edit diary, 156, "Groceries", 40.00)
  for (cents, expected) in [
    (999, ""), (1000, "estimated"), (1500, "missing"), (2000, "estimated"), (2001, ""),
  ] {
    var counted = copy diary
    count(edit counted, 145, 349.00 - Money.units(cents))
    expect offered(counted).join("")
      == if expected.is_empty() { "" } else { "Groceries {expected} on 22" }
  }
}

test "a fare on a set weekday may be estimated, after every other fix, but money in never is" {
  var diary = with_buses([(12, 300), (15, 500), (19, 300), (22, 500), (26, 300), (29, 500)])
  lay_out(edit diary, 30, "Hat", 4.44)
  buy(edit diary, 35, "Cake", 4.44)
  count(edit diary, 34, 171.56)
  expect offered(diary) == ["7 was repaid", "8 crosses 3", "Bus estimated on 2"]

  var income = opened_with(100.00)
  for (on, cents) in [(2, 1000), (9, 3000), (16, 1000)] {
    receive(edit income, on, Money.units(cents))
  }

  count(edit income, 17, 150.00)
  for cents in [2222, -2222] {
    expect offered_if_short(income, 25, Money.units(cents)).is_empty()
  }
}

test "a fix that has the purse pay for part of a receipt asks about the whole" {
  var diary = opened_with(200.00)
  diary.repay(lay_out(edit diary, 2, "Coat", 49.99), diary.end_of(day(3)))
  split(edit diary, lay_out(edit diary, 2, "Coat", 49.99), "Scarf", 9.99)
  id = count(edit diary, 20, 140.02)
  expect offered(diary) == ["3 has the wrong payer", "3 was repaid"]
  for offer in explain(diary, 1) {
    asked = doubts_raised_by(diary, offer)
    expect asked.map(doubt => (doubt.purchase.numbers(), doubt.twin.numbers())) == [([2, 3], [1])]
    expect apply(edit diary, id, offer) fails DoesNotFit {}
  }
}

test "a fix that makes a purchase look like her split receipt asks about that" {
  var diary = opened_with(200.00)
  scarf = split(edit diary, lay_out(edit diary, 2, "Coat", 49.99), "Scarf", 9.99)
  diary.repay(scarf, diary.end_of(day(3)))
  buy(edit diary, 9, "Coat", 94.99)
  count(edit diary, 20, 140.02)
  expect offered(diary)[0] == "3 is 49.99" and doubted(diary) == [(3, 1)]
}

fn buy_split(edit diary: Diary, on: Int) {
  split(edit diary, buy(edit diary, on, "Supermarket", 23.40), "Toothpaste", 3.15)
}

test "a receipt whose copies are both split is one fix, even days later" {
  var diary = opened_with(100.00)
  for on in [2, each(2, 12)] { buy_split(edit diary, on) }
  id = count(edit diary, 30, 76.60)
  expect offered_duplicates(diary) == ["3 repeats 1 and 4 repeats 1"]
  apply(edit diary, id, explain(diary, 1)[0])
  expect diary.entries.keys().sorted() == [1, 2]
}

test "a split duplicate is tried in a pair, and a part is still a duplicate by itself" {
  var diary = with_swimming_weekly()
  buy(edit diary, 11, "Supermarket", 23.40)
  buy_split(edit diary, 11)
  buy(edit diary, 12, "Toothpaste", 3.15)

  // The diary expects 41.05.
  id = count(edit diary, 20, 59.95)
  expect offered(diary) == ["4 repeats 3 and 5 repeats 3 and Swimming missing on 16"]
  diary.amend_count(id, 44.20, "")
  expect offered_duplicates(diary) == ["6 repeats 5"]
}

test "two entries are still duplicates if a split receipt is closer to one of them" {
  var diary = opened_with(100.00)
  for on in [2, 4] { buy(edit diary, on, "Supermarket", 23.40) }
  diary.amend(Entry { ..numbered(diary, 2), has_receipt: true })
  buy_split(edit diary, 2)
  count(edit diary, 30, 53.20)
  expect offered_duplicates(diary) == ["3 repeats 1 and 4 repeats 1", "1 repeats 2"]
}

test "no fix changes a whole's amount, though one may change a part's" {
  var diary = opened_with(100.00)
  buy_split(edit diary, 2)
  id = count(edit diary, 30, each(67.60, 97.66))
  expect offered(diary).filter(name => not name.starts_with("count is")).is_empty()
  diary.amend_count(id, 76.24, "")
  expect offered(diary) == ["2 is 3.51"]
}

test "no fix is offered for a whole that it couldn't make to every part" {
  var repaid = opened_with(100.00)
  scarf = split(edit repaid, lay_out(edit repaid, 2, "Coat", 49.99), "Scarf", 9.99)
  repaid.repay(scarf, repaid.end_of(day(3)))
  count(edit repaid, 30, 40.02)
  expect offered(repaid).is_empty()

  // The toothpaste comes after the count of its day.
  var counted = opened_with(100.00)
  buy_split(edit counted, 2)
  count(edit counted, 2, 103.15)
  counted.amend(Entry { ..numbered(counted, 2), when: counted.end_of(day(2)) })
  expect differences(counted) == [23.40] and offered(counted).is_empty()
}
