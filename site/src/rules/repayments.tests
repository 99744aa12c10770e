import ./entries { Kind }
import ./helpers { buy, count, day, lay_out, opened_with, split }
import ./likeness

test "naming a purchase twice in one repayment pays for nothing" {
  var diary = opened_with(50.00)
  socks = lay_out(edit diary, 3, "Socks", 12.99)
  hat = lay_out(edit diary, 2, "Hat", 5.00)
  expect repay_all(edit diary, [hat, socks, hat], diary.end_of(day(4))) fails :not_owed
  expect unpaid(diary).map(entry => entry.title) == ["Hat", "Socks"]
}

fn paid_twins(diary: Diary, paying: [Int]) -> List<Int> {
  doubts_about(diary, paying).map(doubt => doubt.twin.entry.number)
}

test "a lookalike is raised once the purse has paid for it, or is about to" {
  var diary = opened_with(50.00)
  first = lay_out(edit diary, 3, "Socks", 12.99)
  second = lay_out(edit diary, 5, "socks", 12.99)
  expect paid_twins(diary, [second]) == []
  expect paid_twins(diary, [first, second]) == [first]

  diary.repay(first, diary.end_of(day(6)))
  expect paid_twins(diary, [second]) == [first]

  from_purse = buy(edit diary, 20, "Hat", 5.00)
  hat = lay_out(edit diary, 20, "Hat", 5.00)
  expect paid_twins(diary, [hat]) == [from_purse]
}

test "two lookalikes are both paid for only on her word, together or one after the other" {
  var diary = opened_with(50.00)
  first = lay_out(edit diary, 3, "Socks", 12.99)
  second = lay_out(edit diary, 3, "Socks", 12.99)
  when = diary.end_of(day(4))
  expect repay_all(edit diary, [second, first], when) fails :looks_paid
  repay_all(edit diary, [second], when)
  expect repay_all(edit diary, [first], when) fails :looks_paid
  cleared = doubts_about(diary, [first])
  repay_all(edit diary, [first], when, cleared: cleared)
  expect diary.owed() == 0 and diary.purse_change() == -25.98
}

test "a shortfall is matched against just what was bought before its count, even on that day" {
  var diary = opened_with(100.00)
  socks = lay_out(edit diary, 2, "Socks", 12.00)
  hat = lay_out(edit diary, 3, "Hat", 5.00)
  both_taken = count(edit diary, 3, 83.00)
  scarf = lay_out(edit diary, 3, "Scarf", 17.00)
  count(edit diary, 4, 88.00)  // This is over by the hat's price.
  socks_taken = count(edit diary, 5, 76.00)
  expect shortfalls(diary, [socks, hat, scarf]).map(check => check.id())
    == [both_taken, socks_taken]
  expect shortfalls(diary, [hat, scarf]).is_empty()
}

test "a count may be short by any split receipt in place of its chosen parts, but not by the rest" {
  var diary = opened_with(500.00)
  scarf = split(edit diary, lay_out(edit diary, 2, "Coat", 30.00), "Scarf", 1.00)
  laces = split(edit diary, lay_out(edit diary, 2, "Boots", 50.00), "Laces", 2.00)
  split(edit diary, lay_out(edit diary, 2, "Hat", 10.00), "Pin", 4.00)
  id = count(edit diary, 3, 500.00)
  var asked = List<Int>()
  for dollars in 1..100 {
    diary.amend_count(id, Money.units(50_000 - 100 * dollars), "")
    if not shortfalls(diary, [scarf, laces]).is_empty() { asked.push(dollars) }
  }

  expect asked == [1, 2, 3, 30, 32, 50, 51, 80]
}

test "a part of each of a hundred receipts is checked without trying every choice of them" {
  var diary = opened_with(2000.00)
  teas = List.filled_by(
    100,
    week => split(edit diary, lay_out(edit diary, 2 + 7 * week, "Club", 8.00), "Tea", 2.00),
  )
  is_a_sum = each(true, false)
  count(edit diary, 800, if is_a_sum { 1500.00 } else { 1500.01 })
  expect shortfalls(diary, teas).is_empty() != is_a_sum
}
