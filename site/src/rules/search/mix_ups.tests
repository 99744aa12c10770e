import ../explanations { apply, explain }
import ../helpers { buy, count, day, differences, lay_out, opened_with }
import ./offered { offered }

test "her money may have been taken for his, or his for hers" {
  var diary = opened_with(50.00)
  lay_out(edit diary, 2, "Hat", 11.11)
  count(edit diary, 3, 50.00)
  buy(edit diary, 4, "Lunch", 8.88)
  lay_out(edit diary, 4, "Socks", 7.77)
  id = count(edit diary, 5, 50.00)
  expect offered(diary) == ["2 has the wrong payer", "2 crosses 5"]
  diary.amend_count(id, 33.35, "")
  expect offered(diary) == ["3 has the wrong payer", "3 was repaid"]
  diary.amend_count(id, 30.01, "")
  expect offered(diary) == ["1 was repaid"]
}

test "several repayments are all that she's owed for from before the count, and not just some" {
  var diary = opened_with(100.00)
  lay_out(edit diary, 2, "Hat", 11.11)
  diary.repay(lay_out(edit diary, 2, "Belt", 1.11), diary.end_of(day(2)))
  count(edit diary, 3, 98.89)
  lay_out(edit diary, 4, "Socks", 2.22)
  lay_out(edit diary, 5, "Scarf", 4.44)
  id = count(edit diary, 5, 85.56)
  lay_out(edit diary, 5, "Gloves", 8.88)
  expect offered(diary).is_empty()
  diary.amend_count(id, 81.12, "")
  expect offered(diary) == ["1 was repaid and 3 was repaid and 4 was repaid"]
  apply(edit diary, id, explain(diary, 2)[0])
  expect diary.owed() == 8.88 and differences(diary) == [0.00, 0.00]
}
