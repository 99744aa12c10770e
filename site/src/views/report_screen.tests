import test_tabs { BrowserTab, css, open_tab, role }
import ../rules/helpers { count, day_of, feb, opened_with }
import ../steps {
  enter, enter_count, enter_outlay, enter_purchase, enter_with_receipt, go_to, open_diary,
  open_sample, open_with, review_first, saved_form, set_saved,
}

with test_tabs

// The purse should have 100 + 50 − 8.40 − 3.20 − 15 − 12.99 = 110.41, and is found 3.17 short.
fn a_month() -> BrowserTab {
  tab = open_diary()
  enter(tab, "Money in", feb(1), "", "50")
  enter_with_receipt(tab, feb(9), "Lunch", "8.40", "Food and drink")
  enter_purchase(tab, feb(2), "Apples", "3.20")
  enter(tab, "Pocket money", feb(3), "", "15")
  enter_outlay(tab, feb(4), "Socks", "12.99")
  go_to(tab, "Owed to you")
  tab.click("Pay it all back")
  tab.type(role(:field, "Date"), "2027-02-05")
  tab.click("I've taken it")
  go_to(tab, "Diary")
  enter_outlay(tab, feb(6), "Hat", "7")
  enter_count(tab, feb(1), "150")
  enter_count(tab, feb(14), "107.24")
  go_to(tab, "Report")
  tab
}

test "the report's figures are those worked out by hand" {
  tab = a_month()
  expect tab.texts(css(".sheet hgroup p"))
    == ["Feb 1, 2027 to Dec 31, 2027, as it stood on Mar 1, 2027"]
  expect tab.texts(css(".unresolved p"))
    == ["The purse agreed with the diary at 1 of this year's 2 counts."]
  expect tab.texts(css(".unresolved tbody tr"))
    == ["Feb 1, 2027 and Feb 14, 2027 $110.41 $107.24 $3.17 short"]
  expect tab.texts(css(".purse dd"))
    == ["$100.00", "+$50.00", "−$26.60", "−$12.99", "−$3.17", "$107.24"]
  expect tab.texts(css(".guardian dd")) == ["$0.00", "+$19.99", "−$12.99", "$7.00"]
  expect tab.texts(css(".categories tr"))[1..] == [
    "Food and drink $3.20 $11.60",
    "Clothes $19.99 $19.99",
    "Pocket money $15.00 $15.00",
    "All spending $38.19 $46.59",
  ]
  expect tab.attribute(css(".categories tr:first-child .bar > div"), "style")?.contains("58%")
    == true
  expect tab.attribute(css(".categories tr:first-child .bar > div > div"), "style") == "width: 27%;"
  expect tab.texts(css(".items tr")) == [
    "Food and drink $11.60",
    "No. 3 Feb 2, 2027 Apples Undocumented $3.20",
    "No. 2 Feb 9, 2027 Lunch $8.40",
    "Clothes $19.99",
    "No. 5 Feb 4, 2027 Socks Undocumented Paid by the guardian, and paid back on Feb 5, 2027. $12.99",
    "No. 6 Feb 6, 2027 Hat Undocumented Paid by the guardian, and still owed. $7.00",
    "Pocket money $15.00",
    "No. 4 Feb 3, 2027 Pocket money Undocumented $15.00",
    "Money in $50.00",
    "No. 1 Feb 1, 2027 Allowance $50.00",
  ]
}

test "the short report still has the difference and all that's undocumented" {
  tab = a_month()
  tab.click("List every entry")
  expect tab.texts(css(".unresolved tbody strong")) == ["$3.17 short"]
  expect tab.texts(css(".items p")) == ["Of 5 expenses, 4 had no receipt or signature."]
  expect tab.texts(css(".items .reference")) == ["No. 3", "No. 5", "No. 6", "No. 4"]
}

test "on paper, the controls go and the differences stay" {
  set_time_limit(120s)
  tab = open_sample()
  go_to(tab, "Report")
  expect tab.is_visible("Print") and tab.is_visible(css("nav"))
  tab.set_printing(true)
  expect not tab.is_visible(css("button")) and not tab.is_visible(css("nav"))
  expect tab.texts(css(".unresolved tbody strong"))
    == ["$3.17 short", "$6.50 short", "$18.00 short", "$13.80 over"]
}

test "a difference across the new year is in both years' reports" {
  tab = open_diary()
  tab.click("Opened the diary")
  tab.type(role(:field, "Date"), "2026-12-20")
  tab.click("Save")
  enter_count(tab, feb(1), "97")
  go_to(tab, "Report")
  expect tab.texts(css(".purse dd")) == ["$100.00", "$0.00", "$0.00", "−$3.00", "$97.00"]
  tab.type("Year", "2026")
  expect tab.texts(css(".unresolved tbody tr")) == [
    "Dec 20, 2026 and Feb 1, 2027 Found after this year ended, so not in the totals below. $100.00 $97.00 $3.00 short",
  ]
  expect tab.texts(css(".purse dd")) == ["$100.00", "$0.00", "$0.00", "$100.00"]
  expect tab.is_visible("Nothing was spent in this year.")
}

test "an approved correction takes its difference's place" {
  tab = open_diary()
  for _ in 0..2 { enter_purchase(tab, feb(3), "Lunch", "8.88") }
  enter_count(tab, feb(7), "91.12")
  tab.click(css(".suggestion:first-of-type button"))
  tab.click("Approve")
  go_to(tab, "Report")
  expect tab.has_text(css(".unresolved"), "There are none.")
  expect tab.texts(css(".corrections li")) == [
    "The count of Feb 7, 2027 was $8.88 over. Approved on Mar 1, 2027: Delete No. 2, “Lunch”, $8.88 on Feb 3, 2027, as a duplicate of No. 1.",
  ]
}

test "what she's owed carries into the next year, and a correction stays with its count's year" {
  tab = open_diary()
  enter_outlay(tab, feb(2), "Hat", "7")
  for _ in 0..2 { enter_purchase(tab, feb(3), "Lunch", "8.88") }
  enter_count(tab, feb(7), "91.12")
  review_first(tab)
  tab.click("Approve")
  go_to(tab, "Settings")
  tab.type("The year begins in", "March")
  tab.click("Save")
  go_to(tab, "Report")
  expect tab.texts(css(".guardian dd")) == ["$7.00", "$0.00", "$0.00", "$7.00"]
  expect tab.count(css(".corrections li")) == 0
  tab.type("Year", "March 2026 to February 2027")
  expect tab.count(css(".corrections li")) == 1
}

test "a difference is in the report even if this device's clock is a year behind the diary" {
  var diary = opened_with(50.00)
  count(edit diary, day_of(2028, 1, 5), 50.00)
  count(edit diary, day_of(2028, 1, 15), 45.00)
  tab = open_with(diary)
  go_to(tab, "Report")
  expect tab.texts(css(".unresolved tbody strong")) == ["$5.00 short"]
}

test "a correction is listed in the year whose entry it changed, though its count came later" {
  tab = open_diary()
  go_to(tab, "Settings")
  tab.type("The year begins in", "March")
  tab.click("Save")
  go_to(tab, "Diary")
  enter_purchase(tab, feb(27), "Haircut", "21.50")
  tab.click("Count the purse")
  tab.type("Cash in the purse", "87.50")
  tab.click("Check it")
  tab.click(css(".suggestion:first-of-type button"))
  tab.click("Approve")
  go_to(tab, "Report")
  expect tab.count(css(".corrections li")) == 1
  tab.type("Year", "March 2026 to February 2027")
  expect tab.count(css(".corrections li")) == 1
}

test "a note for the report is in it once, whether its count is off, agrees or was corrected" {
  (cash, is_corrected) = each(("78.50", false), ("87.50", false), ("87.50", true))
  tab = open_diary()
  enter_purchase(tab, feb(3), "Haircut", "21.50")
  enter_count(tab, feb(7), cash)
  tab.click("Edit count or note")
  tab.type("Note for the report", "Ann counted it too.")
  tab.click("Save")
  if is_corrected {
    tab.click(css(".suggestion:first-of-type button"))
    tab.click("Approve")
  }

  go_to(tab, "Report")
  expect tab.count(css(".sheet section"), showing: "Ann counted it too.") == 1
}

// The page wrote this before a duplicate's receipt was passed on.
const lost_receipt_backup: [u8] = embed "lost_receipt_backup.json"

test "a correction from before receipts were passed on reads as it did" {
  tab = open_tab("/?screen=counts")
  set_saved(tab, saved_form(lost_receipt_backup.utf8_lossy()))
  change = "Delete No. 2, “Scarf”, $8.40 on Jan 1, 2028, as a duplicate of No. 1."
  expect tab.texts(css(".approved"))
    == ["It was $8.40 over. On Jan 6, 2028 you approved this: {change}"]
  go_to(tab, "Report")
  expect tab.texts(css(".corrections li"))
    == ["The count of Jan 5, 2028 was $8.40 over. Approved on Jan 6, 2028: {change}"]
  tab.type("Year", "2027")
  expect tab.count(css(".corrections li")) == 0
  expect tab.texts(css(".categories tfoot")) == ["All spending $8.40 $8.40"]
}
