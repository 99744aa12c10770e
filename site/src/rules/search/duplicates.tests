import ../entries { Kind }
import ../explanations { apply, doubts_raised_by, explain, explain_count }
import ../helpers { buy, count, day, lay_out, numbered, opened_with, receive, write }
import ./offered { buy_split, doubted, offered, offered_duplicates, with_swimming_weekly }

test "a duplicate is offered only if it matches to the cent" {
  var diary = opened_with(50.00)
  buy(edit diary, 2, "Lunch", 8.40)
  buy(edit diary, 3, "lunch", 8.40)
  id = count(edit diary, 5, 41.60)
  expect offered(diary) == [
    "2 repeats 1",
    "1 has the wrong payer",
    "2 has the wrong payer",
    "2 crosses 5",
    "1 crosses 5",
  ]
  for cents in [4159, 4161, 3320] {
    diary.amend_count(id, Money.units(cents), "")
    expect offered(diary).is_empty()
  }
}

test "of two twins, the one with the receipt is kept" {
  var diary = opened_with(50.00)
  buy(edit diary, 2, "Lunch", 8.40)
  second = buy(edit diary, 2, "Café", 8.40)
  diary.amend(Entry { ..numbered(diary, second), has_receipt: true })
  count(edit diary, 5, 41.60)
  expect offered(diary) == [
    "1 repeats 2",
    "1 has the wrong payer",
    "2 has the wrong payer",
    "1 crosses 5",
    "2 crosses 5",
  ]
}

test "a duplicate is matched with the entry of its own title, and not another at that price" {
  var diary = opened_with(50.00)
  for title in ["Cake", "Lunch", "Lunch"] { buy(edit diary, 2, title, 8.40) }
  count(edit diary, 5, 33.20)
  expect offered(diary) == [
    "3 repeats 2",
    "1 has the wrong payer",
    "2 has the wrong payer",
    "3 has the wrong payer",
    "1 crosses 5",
    "2 crosses 5",
    "3 crosses 5",
  ]
}

test "a twin may be before the last count, or have been paid by her" {
  var diary = opened_with(50.00)
  buy(edit diary, 2, "Lunch", 8.40)
  count(edit diary, 2, 41.60)
  buy(edit diary, 3, "Lunch", 8.40)
  buy(edit diary, 4, "Socks", 7.00)
  lay_out(edit diary, 4, "Socks", 7.00)
  count(edit diary, 5, 41.60)
  expect offered(diary) == ["3 repeats 4 and 2 repeats 1"]
}

test "a lookalike that's over three days off is guessed to be a duplicate only if there's no third" {
  var diary = opened_with(100.00)
  lay_out(edit diary, 2, "Coat", 44.44)
  buy(edit diary, 6, "Coat", 44.44)
  count(edit diary, 9, 100.00)
  expect offered(diary) == ["2 repeats 1", "2 has the wrong payer", "2 crosses 9"]
  lay_out(edit diary, 20, "Coat", 44.44)
  expect offered(diary) == ["2 has the wrong payer", "2 crosses 9"]
}

test "a late duplicate is up to 14 days off, with no third within 14 days of either" {
  (days, expected): (List<Int>, List<Text>) = each(
    ([20, 34], ["2 repeats 1"]),
    ([20, 35], []),
    ([20, 34, 48], []),
    ([20, 34, 6], []),
    ([20, 34, 49, 5], ["2 repeats 1"]),
  )

  var diary = opened_with(100.00)
  for on in days {
    buy(edit diary, on, if on == 20 { "Lunch" } else { "lunch" }, 8.88)
  }

  count(edit diary, 60, checks.purse_now(diary) + 8.88)
  expect offered_duplicates(diary) == expected
}

test "money in is no late duplicate, nor is it the third, and late duplicates aren't paired" {
  var diary = opened_with(100.00)
  for on in [2, 12] {
    buy(edit diary, on, "Lunch", 8.88)
    buy(edit diary, on, "Cake", 2.22)
    write(edit diary, on, "Lunch", 8.88, :income(:refund))
  }

  id = count(edit diary, 20, 104.44)
  expect offered_duplicates(diary) == ["4 repeats 1"]
  for cash in [8668, 10666] {
    diary.amend_count(id, Money.units(cash), "")
    expect offered_duplicates(diary).is_empty()
  }
}

test "of a late duplicate, the one with the receipt stays, or else its twin gets the receipt" {
  is_counted_between = each(false, true)
  var diary = opened_with(100.00)
  for on in [2, 12] { buy(edit diary, on, "Lunch", 8.88) }
  diary.amend(Entry { ..numbered(diary, 2), has_receipt: true })
  if is_counted_between { count(edit diary, 3, 91.12) }
  id = count(edit diary, 20, 91.12)
  apply(edit diary, id, explain_count(diary, id)[0])
  expect diary.entries.values().map(entry => (entry.number, entry.has_receipt))
    == [(if is_counted_between { 1 } else { 2 }, true)]
}

type Lag = Int where 0 <= it <= 5
data Written { on: Lag, is_hers: Bool, has_receipt: Bool }
type Copies = List<Written> where 2 <= it.size <= 5

test "however often a purchase was written, no approval deletes its last receipt" (
  copies: Copies,
  is_over_by_two: Bool,
) {
  var diary = opened_with(100.00)
  for written in copies {
    kind: Kind = if written.is_hers { :outlay(:clothes) } else { :purchase(:clothes) }
    when = diary.end_of(day(2 + written.on))
    _ = diary.add(Entry {
      when,
      title: "Scarf",
      amount: 8.88,
      kind,
      has_receipt: written.has_receipt,
    })
  }

  count(edit diary, 3, checks.purse_at(diary, diary.end_of(day(3))))
  id = count(edit diary, 9, checks.purse_now(diary) + if is_over_by_two { 17.76 } else { 8.88 })
  for offer in explain_count(diary, id) {
    var now = copy diary
    apply(edit now, id, offer, cleared: doubts_raised_by(diary, offer))
    expect now.entries.values().any(entry => entry.has_receipt) == copies.any(it => it.has_receipt)
  }
}

test "a receipt passes to her repaid entry with no question, and money in passes nothing on" {
  var diary = opened_with(100.00)
  for on in [2, 9] {
    diary.repay(lay_out(edit diary, on, "Scarf", 8.88), diary.end_of(day(9)))
  }

  receive(edit diary, 9, 7.77)
  count(edit diary, 9, 90.01)
  for number in [buy(edit diary, 10, "Scarf", 8.88), receive(edit diary, 10, 7.77)] {
    diary.amend(Entry { ..numbered(diary, number), has_receipt: true })
  }

  id = count(edit diary, 12, 90.01)
  expect offered(diary)[0] == "4 repeats 2 and 5 repeats 3" and doubted(diary) == []
  apply(edit diary, id, explain(diary, 2)[0])
  expect [1, 2, 3].map(number => numbered(diary, number).has_receipt) == [false, true, false]
}

test "a receipt whose copies are both split is one fix, even days later" {
  var diary = opened_with(100.00)
  for on in [2, each(2, 12)] { buy_split(edit diary, on) }
  id = count(edit diary, 30, 76.60)
  expect offered_duplicates(diary) == ["3 repeats 1 and 4 repeats 1"]
  apply(edit diary, id, explain(diary, 1)[0])
  expect diary.entries.keys().sorted() == [1, 2]
}

test "a split duplicate is tried in a pair, and a part is still a duplicate by itself" {
  var diary = with_swimming_weekly()
  buy(edit diary, 11, "Supermarket", 23.40)
  buy_split(edit diary, 11)
  buy(edit diary, 12, "Toothpaste", 3.15)

  // The diary expects 41.05.
  id = count(edit diary, 20, 59.95)
  expect offered(diary) == ["4 repeats 3 and 5 repeats 3 and Swimming missing on 16"]
  diary.amend_count(id, 44.20, "")
  expect offered_duplicates(diary) == ["6 repeats 5"]
}

test "two entries are still duplicates if a split receipt is closer to one of them" {
  var diary = opened_with(100.00)
  for on in [2, 4] { buy(edit diary, on, "Supermarket", 23.40) }
  diary.amend(Entry { ..numbered(diary, 2), has_receipt: true })
  buy_split(edit diary, 2)
  count(edit diary, 30, 53.20)
  expect offered_duplicates(diary) == ["3 repeats 1 and 4 repeats 1", "1 repeats 2"]
}
