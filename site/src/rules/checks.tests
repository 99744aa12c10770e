import ./helpers { buy, count, day, differences, lay_out, numbered, opened_with, receive }

test "a mismatch stays between its two counts" {
  var diary = opened_with(50.00)
  buy(edit diary, 2, "Lunch", 8.40)
  count(edit diary, 3, 41.60)
  receive(edit diary, 4, 60.00)
  count(edit diary, 6, 96.60)
  buy(edit diary, 7, "Bus", 2.50)
  count(edit diary, 9, 94.10)
  buy(edit diary, 10, "Tea", 2.00)
  expect differences(diary) == [0.00, -5.00, 0.00]
  expect purse_now(diary) == 92.10
  expect purse_at(diary, diary.end_of(day(5))) == 101.60
}

test "on the day of a count, an entry is on the side of it that it was written" {
  var diary = opened_with(50.00)
  buy(edit diary, 1, "Lunch", 8.40)
  first = count(edit diary, 1, 39.60)
  tea = buy(edit diary, 1, "Tea", 2.00)
  count(edit diary, 1, 39.60)
  expect differences(diary) == [-2.00, 2.00]

  diary.amend(Entry { ..numbered(diary, tea), when: When { date: day(1), turn: first } })
  expect differences(diary) == [0.00, 0.00]
}

test "an outlay is checked when she's paid back, and not when she paid" {
  var diary = opened_with(50.00)
  socks = lay_out(edit diary, 2, "Socks", 12.00)
  count(edit diary, 3, 50.00)
  diary.repay(socks, diary.end_of(day(4)))
  count(edit diary, 5, 38.00)
  expect differences(diary) == [0.00, 0.00]
}

test "a count that's written late narrows a difference, and removing it widens it again" {
  var diary = opened_with(50.00)
  count(edit diary, 20, 45.00)
  middle = count(edit diary, 10, 50.00)
  expect differences(diary) == [0.00, -5.00]
  diary.remove_count(middle)
  expect differences(diary) == [-5.00]
  expect diary.remove_count(diary.opening().id()) fails :is_opening
  expect count(edit diary, 0, 1.00) fails :before_opening
}

test "the diary can open earlier, but not after its first entry" {
  var diary = opened_with(50.00)
  buy(edit diary, 3, "Lunch", 8.40)
  diary.move_opening(day(-5))
  buy(edit diary, -5, "Tea", 2.00)
  expect diary.move_opening(day(-4)) fails :opens_late
  expect purse_now(diary) == 39.60
}

type Price = Int where 1 <= it <= 2000
type Event = next_day | earn(Price) | spend(Price) | advance(Price) | pay_back | lose(Price) | look

test "each check finds just the cash that a real purse lost since the last" (events: List<Event>) {
  var diary = opened_with(100_000.00), today = 1
  var purse: Money = 100_000.00, lost: Money = 0, losses = List<Money>(), unpaid = List<Int>()
  for event in events {
    match event {
      :next_day => today += 1
      :earn(cents) => {
        receive(edit diary, today, Money.units(cents))
        purse += Money.units(cents)
      }
      :spend(cents) => {
        buy(edit diary, today, "x", Money.units(cents))
        purse -= Money.units(cents)
      }
      :advance(cents) => unpaid.push(lay_out(edit diary, today, "x", Money.units(cents)))
      :pay_back => {
        number = unpaid.pop() else continue
        diary.repay(number, diary.end_of(day(today)))
        purse -= numbered(diary, number).amount
      }
      :lose(cents) => {
        purse -= Money.units(cents)
        lost -= Money.units(cents)
      }
      :look => {
        count(edit diary, today, purse)
        losses.push(lost)
        lost = 0
      }
    }
  }

  expect differences(diary) == losses
  expect purse_now(diary) == purse - lost
}
