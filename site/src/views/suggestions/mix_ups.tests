import test_tabs { css }
import ../../rules/helpers { feb, lay_out, opened_with, split, write }
import ../../steps {
  enter, enter_count, enter_outlay, enter_purchase, go_to, open_diary, open_with, review_first,
  standing, verdicts,
}
import ./shared { approve, questions, with_supermarkets }

with test_tabs

test "a purchase that she really paid for becomes owed to her" {
  tab = open_diary()
  enter_purchase(tab, feb(3), "Lunch", "8.88")
  enter_count(tab, feb(7), "100")
  expect questions(tab)
    == ["Did you pay for “Lunch” yourself?", "Did “Lunch” come after the count of Feb 7?"]
  review_first(tab)
  tab.click("Approve")
  go_to(tab, "Diary")
  expect standing(tab) == ["$100.00", "$8.88", "0"]
}

test "she's asked if she paid for either of two lookalikes, after the duplicate" {
  tab = open_diary()
  for title in ["Shirt", "Slippers"] {
    enter(tab, "Purchase", feb(2), title, "15", category: "Clothes")
  }

  enter_count(tab, feb(14), "85")
  expect questions(tab) == [
    "Was “Slippers” written down twice?",
    "Did you pay for “Shirt” yourself?",
    "Did you pay for “Slippers” yourself?",
  ]
  tab.click(css(".suggestion:last-of-type button"))
  tab.click("Approve")
  expect verdicts(tab) == ["Feb 14 Agrees"]
  go_to(tab, "Report")
  expect tab.texts(css(".categories tfoot")) == ["All spending $30.00 $30.00"]
  go_to(tab, "Diary")
  expect standing(tab) == ["$85.00", "$15.00", "0"]

  // The purse still doesn't pay for both without her word.
  go_to(tab, "Owed to you")
  tab.click("Pay it all back")
  expect tab.is_visible("These are different purchases")
}

test "she's asked if she paid for either of two fares that are three days apart" {
  tab = open_diary()
  for on in [2, 5] { enter_purchase(tab, feb(on), "Bus", "3.20") }
  enter_count(tab, feb(14), "96.80")
  mix_up = "Did you pay for “Bus” yourself?"
  expect questions(tab) == ["Was “Bus” written down twice?", mix_up, mix_up]
  expect tab.texts(css(".suggestion p")).map(evidence => evidence.first_bytes(5))
    == ["No. 2", "No. 1", "No. 2"]
}

test "one suggestion marks both parts of a split receipt as paid by her" {
  tab = with_supermarkets([true], "100")
  expect questions(tab) == [
    "Did you pay for “Supermarket” yourself?",
    "Did “Supermarket” come after the count of Feb 7?",
  ]
  approve(
    tab,
    1,
    "Mark No. 1, “Supermarket”, $20.25 on Feb 2, 2027, as paid by the guardian. Mark No. 2, “Toothpaste”, $3.15 on Feb 2, 2027, as paid by the guardian.",
  )
  go_to(tab, "Diary")
  expect standing(tab) == ["$100.00", "$23.40", "0"]
}

test "one repayment that she didn't write is suggested, though she's owed for a hat too" {
  tab = open_diary()
  enter_outlay(tab, feb(2), "Socks", "12.99")
  enter_outlay(tab, feb(3), "Hat", "8")
  enter_count(tab, feb(7), "87.01")
  expect questions(tab)
    == ["Was “Socks” paid for from the purse?", "Did you already pay yourself back for “Socks”?"]
  tab.click(css(".suggestion:last-of-type button"))
  tab.click("Approve")
  go_to(tab, "Report")
  expect tab.texts(css(".guardian dd")) == ["$0.00", "+$20.99", "−$12.99", "$8.00"]
}

test "a count that's short by all that she's owed suggests that she took it all" {
  tab = open_diary()
  enter_outlay(tab, feb(2), "Socks", "12.99")
  enter_outlay(tab, feb(3), "Hat", "8")
  enter_count(tab, feb(7), "79.01")
  expect questions(tab) == ["Did you already pay yourself back for these 2 purchases?"]
  expect tab.has_text(css(".suggestion p"), "comes to just that amount: “Socks”, “Hat”.")
  review_first(tab)
  expect tab.has_text(
    css("dialog"),
    "Mark No. 1, “Socks”, $12.99 on Feb 2, 2027, as paid back on Feb 7, 2027. Mark No. 2, “Hat”, $8.00 on Feb 3, 2027, as paid back on Feb 7, 2027.",
  )
  tab.click("Approve")
  go_to(tab, "Diary")
  expect standing(tab) == ["$79.01", "$0.00", "0"]
}

test "a count that's short by a split receipt offers both of its mix-ups, for every part" {
  (position, mark) = each((1, "as paid from the purse"), (2, "as paid back on Feb 7, 2027"))
  var diary = opened_with(100.00)
  split(edit diary, lay_out(edit diary, feb(3), "Coat", 49.99), "Scarf", 9.99)
  write(edit diary, feb(2), "Taxi", 11.00, :outlay(:travel))
  tab = open_with(diary)
  enter_count(tab, feb(7), "50.01")
  expect questions(tab)
    == ["Was “Coat” paid for from the purse?", "Did you already pay yourself back for “Coat”?"]
  expect tab.texts(css(".suggestion p"))[position - 1]
    .starts_with("No. 1 and No. 2 (one split receipt), on Feb 3, are for just that amount.")
  approve(
    tab,
    position,
    "Mark No. 1, “Coat”, $40.00 on Feb 3, 2027, {mark}. Mark No. 2, “Scarf”, $9.99 on Feb 3, 2027, {mark}.",
  )
  go_to(tab, "Diary")
  expect standing(tab) == ["$50.01", "$11.00", "0"]
}
