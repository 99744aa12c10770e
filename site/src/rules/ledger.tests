import ./helpers { buy, count, day, lay_out, opened_with, receive }
import ./sample

test "the balance skips her spending, drops when she's paid back, and follows a count" {
  var diary = opened_with(50.00)
  count(edit diary, 4, 99.00)
  socks = lay_out(edit diary, 3, "Socks", 12.00)
  receive(edit diary, 2, 60.00)
  buy(edit diary, 2, "Lunch", 8.40)
  diary.repay(socks, diary.end_of(day(4)))
  expect lines(diary).map(line => line.balance) == [50.00, 110.00, 101.60, 101.60, 99.00, 87.00]
}

test "the running balance reaches just what each check expects" {
  diary = sample.sample_book(day(60)).diary
  all = lines(diary)
  for at, line in all {
    :count(check) = line.event else continue
    inside = between(all, check)
    expect all[at - 1].balance == check.expected
    expect check.from.cash + money_in(inside) - money_out(inside) == check.expected
  }

  expect all.all(line => line.balance >= 0)
  expect all.last()?.balance == checks.purse_now(diary)
}
