import test_tabs { BrowserTab, css, open_tab, role }
import ../rules/helpers { feb }
import ../steps {
  enter, enter_count, enter_outlay, enter_purchase, go_to, ledger_rows, open_diary, pay_back,
  problems, standing, with_socks_and_a_hat,
}

with test_tabs

fn heading(tab: BrowserTab) -> Text { tab.texts(css("h1"))[0] }

test "she pays herself back for what she ticks, and then for the rest" {
  tab = with_socks_and_a_hat()
  enter_purchase(tab, feb(4), "Lunch", "8.40")
  go_to(tab, "Owed to you")
  expect heading(tab) == "You're owed $20.99"
  expect tab.texts(css(".unpaid tbody tr"))
    == ["Hat No. 2 Feb 3 Missing $8.00", "Socks No. 1 Feb 5 Missing $12.99"]
  tab.click(css(".unpaid tbody tr:last-child input"))
  tab.click("Pay back $12.99")
  tab.type(role(:field, "Date"), "2027-02-04")
  tab.click("I've taken it")
  expect problems(tab) == ["You can't be paid back before the day that you paid."]
  tab.type(role(:field, "Date"), "2027-02-06")
  tab.click("I've taken it")
  expect heading(tab) == "You're owed $8.00"
  expect tab.texts(css(".repaid tbody tr")) == ["Socks No. 1 Feb 5 Feb 6 $12.99 Take back"]

  tab.click("Pay it all back")
  tab.click("I've taken it")
  expect heading(tab) == "You aren't owed anything"
  go_to(tab, "Diary")
  expect standing(tab) == ["$70.61", "$0.00", "0"]
  expect ledger_rows(tab)[0]
    == "Paid back: Hat For No. 2 Mar 1 Paid back to you +$8.00 −$8.00 $70.61"
}

test "two tabs can't both pay her back for the same things" {
  tab = with_socks_and_a_hat()
  enter_purchase(tab, feb(4), "Lunch", "8.40")
  go_to(tab, "Owed to you")
  other = open_tab("/?screen=owed")
  for each_tab in [tab, other] { each_tab.click("Pay it all back") }
  for each_tab in [tab, other] { each_tab.click("I've taken it") }
  expect problems(other) == ["You've already been paid back for that, or it wasn't your money."]
  go_to(tab, "Diary")
  expect standing(tab) == ["$70.61", "$0.00", "0"]
}

test "a repaid entry is locked until its repayment is taken back" {
  tab = with_socks_and_a_hat()
  enter_purchase(tab, feb(4), "Lunch", "8.40")
  go_to(tab, "Owed to you")
  tab.click("Pay it all back")
  tab.click("I've taken it")
  tab.click("Socks")
  expect tab.is_disabled("Amount") and tab.is_disabled("Purchase")
  expect tab.count(role(:button, "Delete")) == 0
  tab.click("I have the receipt")
  tab.click("Save")
  expect heading(tab) == "You aren't owed anything"

  tab.click("Take back the repayment of No. 1")
  tab.click("Take it back")
  expect tab.texts(css(".unpaid tbody tr")) == ["Socks No. 1 Feb 5 Kept $12.99"]
  go_to(tab, "Diary")
  expect standing(tab) == ["$83.60", "$12.99", "0"]
}

test "she's stopped if the purse has already paid for what looks like the same thing" {
  tab = open_diary()
  enter_purchase(tab, feb(4), "Coat", "80")
  enter_outlay(tab, feb(5), "Coat", "80")
  go_to(tab, "Owed to you")
  tab.click("Pay it all back")
  expect tab.texts(css(".alert.warning")) == [
    "By the diary, the purse has only $20.00 in it then.",
    "No. 2 looks like No. 1, “Coat”, $80.00 on Feb 4, 2027. The purse would pay for both.",
  ]
  tab.click("I've taken it")
  expect problems(tab).size == 1 and heading(tab) == "You're owed $80.00"
  tab.click("These are different purchases")
  tab.click("I've taken it")
  expect heading(tab) == "You aren't owed anything"
}

test "a repayment that's written up late can go before that day's count" {
  tab = open_diary()
  enter_outlay(tab, feb(3), "Hat", "7")
  enter_count(tab, feb(7), "93")
  go_to(tab, "Owed to you")
  tab.click("Pay it all back")
  tab.type(role(:field, "Date"), "2027-02-07")
  tab.click("I've taken it")
  go_to(tab, "Diary")
  expect standing(tab) == ["$93.00", "$0.00", "0"]
}

test "a hat at the same price doesn't hide the socks that she has been paid for" {
  tab = open_diary()
  enter_outlay(tab, feb(2), "Hat", "12.99")
  enter_outlay(tab, feb(2), "Socks", "12.99")
  pay_back(tab, feb(3))
  enter_outlay(tab, feb(2), "Socks", "12.99")
  enter_count(tab, feb(4), "74.02")
  if each(true, false) {
    go_to(tab, "Owed to you")
    tab.click("Pay it all back")
  } else {
    enter_count(tab, feb(9), "61.03")
  }

  expect tab.texts(css(".alert.warning")) == [
    "No. 3 looks like No. 1, “Hat”, $12.99 on Feb 2, 2027, and like No. 2, “Socks”, $12.99 on Feb 2, 2027. The purse would pay for them all.",
  ]
}

test "her tick doesn't cover a lookalike that turns up afterward" {
  tab = open_diary()
  enter(tab, "Purchase", feb(2), "Hat", "12.99", category: "Clothes")
  enter_outlay(tab, feb(2), "Socks", "12.99")
  go_to(tab, "Owed to you")
  tab.click("Pay it all back")
  tab.click("These are different purchases")
  enter_purchase(open_tab("/"), feb(3), "Socks", "12.99")
  tab.click("I've taken it")
  expect heading(tab) == "You're owed $12.99"
  expect not tab.is_checked("These are different purchases")
  tab.click("These are different purchases")
  tab.click("I've taken it")
  expect heading(tab) == "You aren't owed anything"
}

test "she can't be paid back before a count for something that she bought after it" {
  tab = open_diary()
  enter_count(tab, feb(7), "100")
  go_to(tab, "Diary")
  enter_outlay(tab, feb(7), "Hat", "7")
  is_repaid_first = each(false, true)
  if is_repaid_first { pay_back(tab, feb(7)) }
  tab.click("Edit Hat, No. 1")
  tab.type("Before or after that day's count?", "After I counted")
  tab.click("Save")
  if not is_repaid_first {
    go_to(tab, "Owed to you")
    tab.click("Pay it all back")
    tab.type(role(:field, "Date"), "2027-02-07")
    tab.click("I've taken it")
  }

  expect problems(tab) == ["If you paid after that day's count, you can't be paid back before it."]
}
