import ./debts
import ./helpers { day, lay_out, opened_with }

test "naming a purchase twice in one repayment pays for nothing" {
  var diary = opened_with(50.00)
  socks = lay_out(edit diary, 3, "Socks", 12.99)
  hat = lay_out(edit diary, 2, "Hat", 5.00)
  expect repay_all(edit diary, [hat, socks, hat], diary.end_of(day(4))) fails :not_owed
  expect debts.unpaid(diary).map(entry => entry.title) == ["Hat", "Socks"]
}

test "two lookalikes are both paid for only on her word, together or one after the other" {
  var diary = opened_with(50.00)
  first = lay_out(edit diary, 3, "Socks", 12.99)
  second = lay_out(edit diary, 3, "Socks", 12.99)
  when = diary.end_of(day(4))
  expect repay_all(edit diary, [second, first], when) fails :looks_paid
  repay_all(edit diary, [second], when)
  expect repay_all(edit diary, [first], when) fails :looks_paid
  cleared = doubts.before_repaying(diary, [first])
  repay_all(edit diary, [first], when, cleared: cleared)
  expect diary.owed() == 0 and diary.purse_change() == -25.98
}
