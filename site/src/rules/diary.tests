import ./helpers {
  buy, count, day, differences, estimate, lay_out, numbered, opened_with, receive, write,
}

test "her spending is owed to her, and leaves the purse alone until she's paid back" {
  var diary = opened_with(50.00)
  receive(edit diary, 2, 60.00)
  buy(edit diary, 3, "Lunch", 8.40)
  socks = lay_out(edit diary, 3, "Socks", 12.99)
  expect diary.purse_change() == 51.60 and diary.owed() == 12.99

  diary.repay(socks, diary.end_of(day(4)))
  expect diary.purse_change() == 38.61 and diary.owed() == 0
}

test "only an outlay is paid back, once, and not before it was made" {
  var diary = opened_with(50.00)
  lunch = buy(edit diary, 3, "Lunch", 8.40)
  socks = lay_out(edit diary, 3, "Socks", 12.99)
  expect diary.repay(lunch, diary.end_of(day(4))) fails :not_owed
  expect diary.repay(socks, diary.end_of(day(2))) fails :repaid_early
  diary.repay(socks, diary.end_of(day(3)))
  expect diary.repay(socks, diary.end_of(day(5))) fails :not_owed
}

test "an edit can't make a repaid outlay owed again" {
  var diary = opened_with(50.00)
  socks = lay_out(edit diary, 3, "Socks", 12.99)
  unpaid = numbered(diary, socks)
  diary.repay(socks, diary.end_of(day(4)))

  diary.amend(Entry { ..unpaid, title: "Wool socks" })
  expect diary.owed() == 0 and numbered(diary, socks).title == "Wool socks"
  expect diary.amend(Entry { ..unpaid, amount: 21.99 }) fails :is_repaid
  expect diary.amend(Entry { ..unpaid, kind: :purchase(:clothes) }) fails :is_repaid
  expect diary.amend(Entry { ..unpaid, when: diary.end_of(day(5)) }) fails :repaid_early
  expect diary.remove(socks) fails :is_repaid

  diary.take_back_repayment(socks)
  expect diary.owed() == 12.99 and diary.purse_change() == 0
}

test "nothing is dated before the diary opens, and a removed entry's number isn't used again" {
  var diary = opened_with(50.00)
  expect buy(edit diary, 0, "Lunch", 8.40) fails :before_opening
  diary.remove(buy(edit diary, 1, "Lunch", 8.40))
  expect buy(edit diary, 1, "Tea", 2.00) == 2
}

test "a saved diary that repays a purchase from the purse can't be read" {
  var diary = opened_with(50.00)
  diary.repay(lay_out(edit diary, 3, "Socks", 12.99), diary.end_of(day(4)))
  saved = json.encode(diary)
  expect json.try_decode<Diary>(saved) == diary
  expect json.try_decode<Diary>(saved.replace("outlay", "purchase")) is none
}

test "a split's parts stay on their side of that day's count, and each names the first number" {
  var diary = opened_with(100.00)
  buy(edit diary, 2, "Supermarket", 23.40)
  count(edit diary, 2, 76.60)
  diary.amend(Entry { ..numbered(diary, 1), has_receipt: true, note: "For the trip" })
  was = copy numbered(diary, 1)
  expect diary.split(1, "Toothpaste", 3.15, :care) == 2
  expect diary.split(2, "Sponge", 1.15, :household) == 3
  expect numbered(diary, 1) == Entry { ..was, amount: 20.25 }
  expect numbered(diary, 2).amount == 2.00 and differences(diary) == [0.00]
  expect numbered(diary, 3) == Entry {
    number: 3,
    when: was.when,
    title: "Sponge",
    amount: 1.15,
    kind: :purchase(:household),
    has_receipt: true,
    split_from: 1,
  }
}

test "a split that's refused changes nothing" {
  var diary = opened_with(100.00)
  buy(edit diary, 2, "Supermarket", 23.40)
  receive(edit diary, 2, 60.00)
  write(edit diary, 2, "Pocket money", 15.00, :purchase(:pocket_money))
  write(edit diary, 2, "Pocket money", 15.00, :outlay(:pocket_money))
  diary.repay(lay_out(edit diary, 3, "Socks", 12.99), diary.end_of(day(4)))
  was = copy diary
  amounts: List<Money> = [-1.00, 0.00, 23.40, 23.41, 1_000_000.00]
  for amount in amounts {
    expect diary.split(1, "Part", amount, :care) fails :part_amount
  }

  expect diary.split(1, "Part", 1.00, :food) fails :part_category
  expect diary.split(1, "Part", 1.00, :pocket_money) fails :part_category
  for number in 2..=4 {
    expect diary.split(number, "Part", 1.00, :care) fails :cannot_split
  }

  expect diary.split(5, "Part", 1.00, :care) fails :is_repaid
  expect diary.split(6, "Part", 1.00, :care) fails :missing
  expect diary == was
}

test "both parts of an estimate are estimates, and no edit hides where a part came from" {
  var diary = opened_with(100.00)
  part = diary.split(estimate(edit diary, 2, "Groceries", 15.37), "Soap", 2.00, :care)
  diary.amend(Entry { ..numbered(diary, part), is_worked_back: false, split_from: none })
  expect diary.entries.values().map(entry => (entry.is_estimated(), entry.split_from else 0))
    == [(true, 0), (true, 1)]
}
