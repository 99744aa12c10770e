import ./helpers { buy, count, day, differences, lay_out, numbered, opened_with, split }
import ./search/offered { buy_split, doubted, offered }

test "an explanation can't be applied twice, or after its entry has been edited" {
  var diary = opened_with(50.00)
  haircut = buy(edit diary, 2, "Haircut", 21.50)
  id = count(edit diary, 5, 37.50)
  stale = explain(diary, 1)[0]
  diary.amend(Entry { ..numbered(diary, haircut), has_receipt: true })
  expect apply(edit diary, id, stale) fails DoesNotFit {}

  fresh = explain(diary, 1)[0]
  apply(edit diary, id, fresh)
  expect numbered(diary, haircut).has_receipt and numbered(diary, haircut).amount == 12.50
  expect apply(edit diary, id, fresh) fails DoesNotFit {}
}

test "no fix is offered for a whole that it couldn't make to every part" {
  var repaid = opened_with(100.00)
  scarf = split(edit repaid, lay_out(edit repaid, 2, "Coat", 49.99), "Scarf", 9.99)
  repaid.repay(scarf, repaid.end_of(day(3)))
  count(edit repaid, 30, 40.02)
  expect offered(repaid).is_empty()

  // The toothpaste comes after the count of its day.
  var counted = opened_with(100.00)
  buy_split(edit counted, 2)
  count(edit counted, 2, 103.15)
  counted.amend(Entry { ..numbered(counted, 2), when: counted.end_of(day(2)) })
  expect differences(counted) == [23.40] and offered(counted).is_empty()
}

test "whichever slip would pay again for something of hers, it takes her word" {
  slip = each("2 was repaid", "2 has the wrong payer", "2 is 12.99")
  var diary = opened_with(100.00)
  diary.repay(lay_out(edit diary, 2, "Socks", 12.99), diary.end_of(day(2)))
  if slip == "2 was repaid" { lay_out(edit diary, 2, "Socks", 12.99) }
  count(edit diary, 2, 87.01)
  if slip == "2 has the wrong payer" { lay_out(edit diary, 3, "Socks", 12.99) }
  if slip == "2 is 12.99" { buy(edit diary, 3, "Socks", 21.99) }
  id = count(edit diary, 9, 74.02)
  expect offered(diary)[0] == slip and doubted(diary) == [(2, 1)]

  explanation = explain(diary, 2)[0]
  expect apply(edit diary, id, explanation) fails DoesNotFit {}
  cleared = doubts_raised_by(diary, explanation)
  apply(edit diary, id, explanation, cleared: cleared)
  expect differences(diary) == [0.00, 0.00]
}

test "she's asked if the purse bought the same thing, but not about his own two coffees" {
  var diary = opened_with(100.00)
  buy(edit diary, 2, "Coffee", 3.40)
  var with_hers = copy diary
  lay_out(edit with_hers, 3, "Coffee", 3.40)
  count(edit with_hers, 9, 93.20)
  expect offered(with_hers) == ["2 has the wrong payer", "2 was repaid"]
    and doubted(with_hers) == [(2, 1)]

  buy(edit diary, 3, "Coffee", 4.30)
  count(edit diary, 9, 93.20)
  expect offered(diary) == ["2 is 3.40", "count is 92.30"] and doubted(diary) == []
}

test "she's asked before her entry becomes a second purchase from the purse, within 14 days" {
  (on, doubts): (Int, List<(Int, Int)>) = each((16, [(2, 1)]), (17, []))
  var diary = opened_with(100.00)
  buy(edit diary, 2, "Coat", 44.44)
  lay_out(edit diary, on, "Coat", 44.44)
  count(edit diary, 20, 11.12)
  expect offered(diary) == ["2 has the wrong payer", "2 was repaid"] and doubted(diary) == doubts
}

test "two lookalikes among several repayments take her word" {
  var diary = opened_with(100.00)
  for on in [2, 12] { lay_out(edit diary, on, "Socks", 8.88) }
  id = count(edit diary, 20, 82.24)
  expect offered(diary) == ["1 was repaid and 2 was repaid"] and doubted(diary).has((2, 1))
  expect apply(edit diary, id, explain(diary, 1)[0]) fails DoesNotFit {}
}

test "a fix that has the purse pay for part of a receipt asks about the whole" {
  var diary = opened_with(200.00)
  diary.repay(lay_out(edit diary, 2, "Coat", 49.99), diary.end_of(day(3)))
  split(edit diary, lay_out(edit diary, 2, "Coat", 49.99), "Scarf", 9.99)
  id = count(edit diary, 20, 140.02)
  expect offered(diary) == ["3 has the wrong payer", "3 was repaid"]
  for offer in explain(diary, 1) {
    asked = doubts_raised_by(diary, offer)
    expect asked.map(doubt => (doubt.purchase.numbers(), doubt.twin.numbers())) == [([2, 3], [1])]
    expect apply(edit diary, id, offer) fails DoesNotFit {}
  }
}

test "a fix that makes a purchase look like her split receipt asks about that" {
  var diary = opened_with(200.00)
  scarf = split(edit diary, lay_out(edit diary, 2, "Coat", 49.99), "Scarf", 9.99)
  diary.repay(scarf, diary.end_of(day(3)))
  buy(edit diary, 9, "Coat", 94.99)
  count(edit diary, 20, 140.02)
  expect offered(diary)[0] == "3 is 49.99" and doubted(diary) == [(3, 1)]
}
