import test_tabs { css }
import ../../rules/helpers { feb }
import ../../steps {
  enter_count, enter_outlay, enter_purchase, go_to, open_diary, pay_back, review_first, standing,
  verdicts,
}
import ./shared { questions }

with test_tabs

test "swapped digits are found in something that she has been paid back for" {
  tab = open_diary()
  enter_outlay(tab, feb(2), "Hat", "21.50")
  pay_back(tab, feb(3))
  enter_count(tab, feb(7), "87.50")
  expect questions(tab)[0] == "Was “Hat” really $12.50?"
  review_first(tab)
  expect tab.has_text(
    css("dialog"),
    "Change No. 1, “Hat”, $21.50 on Feb 2, 2027, and its repayment on Feb 3, 2027, to $12.50.",
  )
  tab.click("Approve")
  go_to(tab, "Diary")
  expect standing(tab) == ["$87.50", "$0.00", "0"]
}

test "a misplaced decimal point is put right" {
  (typed, shown) = each(("125", "$125.00"), ("1250", "$1,250.00"), ("1.25", "$1.25"))
  tab = open_diary(cash: "200")
  enter_purchase(tab, feb(2), "Chemist", typed)
  enter_count(tab, feb(7), "187.50")
  expect tab.texts(css(".suggestion li")) == [
    "Was “Chemist” really $12.50? No. 1, on Feb 2, is written as {shown}, which has the decimal point in another place.",
  ]
  tab.click("Review this fix")
  tab.click("Approve")
  expect verdicts(tab) == ["Feb 7 Agrees"]
}
