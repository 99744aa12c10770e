import ../helpers { buy, count, day, lay_out, opened_with, receive }
import ./offered { buy_split, offered }

test "swapped digits are found in spending, in income and in the count" {
  var diary = opened_with(50.00)
  buy(edit diary, 2, "Haircut", 21.50)
  receive(edit diary, 3, 46.00)
  id = count(edit diary, 5, 83.50)
  expect offered(diary) == ["1 is 12.50"]
  diary.amend_count(id, 92.50, "")
  expect offered(diary) == ["2 is 64.00"]
  diary.amend_count(id, 47.50, "")
  expect offered(diary) == ["count is 74.50"]
}

test "a decimal point is found in money in and in what she was paid back, and offered once" {
  var diary = opened_with(500.00)
  receive(edit diary, 2, 4.60)
  diary.repay(lay_out(edit diary, 2, "Hat", 111.00), diary.end_of(day(3)))
  buy(edit diary, 3, "Bag", 0.50)
  id = count(edit diary, 20, 434.50)
  expect offered(diary) == ["1 is 46.00"]
  diary.amend_count(id, 502.99, "")
  expect offered(diary) == ["2 is 1.11"]

  // This is a swap of digits too.
  diary.amend_count(id, 393.55, "")
  expect offered(diary) == ["3 is 0.05"]
}

test "a decimal point is moved by one or two places, with no rounding, and never in a count" {
  var diary = opened_with(2000.00)
  buy(edit diary, 2, "Stamp", 1.25)
  count(edit diary, 20, each(750.00, 1999.88, 1999.87))
  expect offered(diary).is_empty()

  var counted = opened_with(12.50)
  count(edit counted, 20, 125.00)
  expect offered(counted).is_empty()
}

test "no fix changes a whole's amount, though one may change a part's" {
  var diary = opened_with(100.00)
  buy_split(edit diary, 2)
  id = count(edit diary, 30, each(67.60, 97.66))
  expect offered(diary).filter(name => not name.starts_with("count is")).is_empty()
  diary.amend_count(id, 76.24, "")
  expect offered(diary) == ["2 is 3.51"]
}
