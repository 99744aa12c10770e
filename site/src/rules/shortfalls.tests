import ./helpers { count, lay_out, opened_with, split }

test "a shortfall is matched against just what was bought before its count, even on that day" {
  var diary = opened_with(100.00)
  socks = lay_out(edit diary, 2, "Socks", 12.00)
  hat = lay_out(edit diary, 3, "Hat", 5.00)
  both_taken = count(edit diary, 3, 83.00)
  scarf = lay_out(edit diary, 3, "Scarf", 17.00)
  count(edit diary, 4, 88.00)  // This is over by the hat's price.
  socks_taken = count(edit diary, 5, 76.00)
  expect before_repaying(diary, [socks, hat, scarf]).map(check => check.id())
    == [both_taken, socks_taken]
  expect before_repaying(diary, [hat, scarf]).is_empty()
}

test "a count may be short by any split receipt in place of its chosen parts, but not by the rest" {
  var diary = opened_with(500.00)
  scarf = split(edit diary, lay_out(edit diary, 2, "Coat", 30.00), "Scarf", 1.00)
  laces = split(edit diary, lay_out(edit diary, 2, "Boots", 50.00), "Laces", 2.00)
  split(edit diary, lay_out(edit diary, 2, "Hat", 10.00), "Pin", 4.00)
  id = count(edit diary, 3, 500.00)
  var asked = List<Int>()
  for dollars in 1..100 {
    diary.amend_count(id, Money.units(50_000 - 100 * dollars), "")
    if not before_repaying(diary, [scarf, laces]).is_empty() { asked.push(dollars) }
  }

  expect asked == [1, 2, 3, 30, 32, 50, 51, 80]
}

test "a part of each of a hundred receipts is checked without trying every choice of them" {
  var diary = opened_with(2000.00)
  teas = List.filled_by(
    100,
    week => split(edit diary, lay_out(edit diary, 2 + 7 * week, "Club", 8.00), "Tea", 2.00),
  )
  is_a_sum = each(true, false)
  count(edit diary, 800, if is_a_sum { 1500.00 } else { 1500.01 })
  expect before_repaying(diary, teas).is_empty() != is_a_sum
}
