import ../explanations { apply, explain }
import ../helpers { buy, count, differences, opened_with, receive }
import ./offered { offered, short_name }

test "a count isn't blamed if that would upset the next one" {
  var diary = opened_with(74.50)
  count(edit diary, 5, 47.50)
  next = count(edit diary, 9, 47.50)
  expect explain(diary, 1).map(it => short_name(it.fixes[0])) == ["count is 47.50"]
  diary.amend_count(next, 74.50, "")

  // Now either the middle count was mistyped, which would clear both checks, or the last one was.
  expect offered(diary) == ["count is 74.50", "count is 47.50"]
  apply(edit diary, next, explain(diary, 2)[0])
  expect differences(diary) == [0.00, 0.00]
}

test "a count is only taken for a miscount if the very next cancels it, to the cent" {
  var diary = opened_with(100.00)
  count(edit diary, 5, 90.00)
  count(edit diary, 6, each(100.01, 90.00))
  count(edit diary, 7, 100.00)
  expect explain(diary, 1).is_empty()
}

test "no count is said to have found less than nothing" {
  var diary = opened_with(1.00)
  buy(edit diary, 2, "Lunch", 8.88)
  count(edit diary, 15, 2.00)
  receive(edit diary, 25, 22.22)
  count(edit diary, 40, 14.34)
  expect differences(diary) == [9.88, -9.88] and offered(diary).is_empty()
}
