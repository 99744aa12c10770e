import ./helpers { buy, day, lay_out, numbered, opened_with, receive }

test "her spending is owed to her, and leaves the purse alone until she's paid back" {
  var diary = opened_with(50.00)
  receive(edit diary, 2, 60.00)
  buy(edit diary, 3, "Lunch", 8.40)
  socks = lay_out(edit diary, 3, "Socks", 12.99)
  expect diary.purse_change() == 51.60 and diary.owed() == 12.99

  diary.repay(socks, diary.end_of(day(4)))
  expect diary.purse_change() == 38.61 and diary.owed() == 0
}

test "only an outlay is paid back, once, and not before it was made" {
  var diary = opened_with(50.00)
  lunch = buy(edit diary, 3, "Lunch", 8.40)
  socks = lay_out(edit diary, 3, "Socks", 12.99)
  expect diary.repay(lunch, diary.end_of(day(4))) fails :not_owed
  expect diary.repay(socks, diary.end_of(day(2))) fails :repaid_early
  diary.repay(socks, diary.end_of(day(3)))
  expect diary.repay(socks, diary.end_of(day(5))) fails :not_owed
}

test "an edit can't make a repaid outlay owed again" {
  var diary = opened_with(50.00)
  socks = lay_out(edit diary, 3, "Socks", 12.99)
  unpaid = numbered(diary, socks)
  diary.repay(socks, diary.end_of(day(4)))

  diary.amend(Entry { ..unpaid, title: "Wool socks" })
  expect diary.owed() == 0 and numbered(diary, socks).title == "Wool socks"
  expect diary.amend(Entry { ..unpaid, amount: 21.99 }) fails :is_repaid
  expect diary.amend(Entry { ..unpaid, kind: :purchase(:clothes) }) fails :is_repaid
  expect diary.amend(Entry { ..unpaid, when: diary.end_of(day(5)) }) fails :repaid_early
  expect diary.remove(socks) fails :is_repaid

  diary.take_back_repayment(socks)
  expect diary.owed() == 12.99 and diary.purse_change() == 0
}

test "nothing is dated before the diary opens, and a removed entry's number isn't used again" {
  var diary = opened_with(50.00)
  expect buy(edit diary, 0, "Lunch", 8.40) fails :before_opening
  diary.remove(buy(edit diary, 1, "Lunch", 8.40))
  expect buy(edit diary, 1, "Tea", 2.00) == 2
}

test "a saved diary that repays a purchase from the purse can't be read" {
  var diary = opened_with(50.00)
  diary.repay(lay_out(edit diary, 3, "Socks", 12.99), diary.end_of(day(4)))
  saved = json.encode(diary)
  expect json.try_decode<Diary>(saved) == diary
  expect json.try_decode<Diary>(saved.replace("outlay", "purchase")) is none
}
