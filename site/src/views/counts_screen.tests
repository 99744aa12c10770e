import test_tabs { css, role }
import ../rules/helpers { feb }
import ../steps {
  enter, enter_count, enter_outlay, enter_purchase, go_to, ledger_rows, open_diary, problems,
  standing, verdicts,
}

with test_tabs

test "a count shows its working, with just the entries since the count before" {
  tab = open_diary()
  enter_purchase(tab, feb(2), "Tea", "2")
  enter(tab, "Money in", feb(8), "", "50")
  enter_purchase(tab, feb(9), "Lunch", "8.40")
  enter_outlay(tab, feb(10), "Socks", "12.99")
  enter_purchase(tab, feb(20), "Pizza", "11")
  enter_count(tab, feb(7), "98")
  expect tab.is_visible("The purse agreed to the cent")
  enter_count(tab, feb(14), "136.43")

  expect tab.texts(css(".verdict > *"))
    == ["The purse was $3.17 short", "It arose between your counts on Feb 7 and Feb 14."]
  expect tab.texts(css(".sum dd")) == ["$98.00", "+$50.00", "−$8.40", "$139.60", "$136.43"]
  expect tab.texts(css(".ledger .row-link")) == ["Allowance", "Lunch", "Socks"]
  expect verdicts(tab) == ["Feb 14 $3.17 short", "Feb 7 Agrees"]

  go_to(tab, "Diary")
  expect standing(tab) == ["$125.43", "$12.99", "1"]
  expect ledger_rows(tab)[1] == "Counted the purse $3.17 short Feb 14 Count $136.43"
}

test "a forgotten entry from the day of the count goes before it, unless she says otherwise" {
  tab = open_diary()
  enter_count(tab, feb(28), "85")
  tab.click("Add a forgotten entry")
  tab.click("Pocket money")
  tab.type("Amount", "15")
  tab.click("Save")
  expect verdicts(tab) == ["Feb 28 Agrees"]

  tab.click("Edit Pocket money, No. 1")
  tab.click("Daniel signed for it")
  tab.click("Save")
  expect verdicts(tab) == ["Feb 28 Agrees"]

  tab.click("Edit Pocket money, No. 1")
  tab.type("Before or after that day's count?", "After I counted")
  tab.click("Save")
  expect verdicts(tab) == ["Feb 28 $15.00 short"]
}

test "an entry that's written after today's count comes after it, and an older one before" {
  tab = open_diary()
  enter_count(tab, feb(28), "98")
  tab.click("Count the purse")
  tab.type("Cash in the purse", "98")
  tab.click("Check it")
  go_to(tab, "Diary")
  enter_purchase(tab, feb(28), "Tea", "2")
  tab.click("Write an entry")
  tab.click("Pocket money")
  tab.type("Amount", "15")
  tab.click("Save")
  expect standing(tab) == ["$83.00", "$0.00", "0"]
}

test "notes and coins are added up" {
  tab = open_diary()
  tab.click("Count the purse")
  tab.click("Add it up by notes and coins")
  tab.type("$20.00 ×", "4")
  tab.type("$0.25 ×", "3")
  tab.type("$0.01 ×", "12")
  expect tab.value("Cash in the purse") == "80.87"
  tab.click("Check it")
  expect verdicts(tab) == ["Mar 1 $19.13 short"]
}

test "a note leaves a difference unresolved, and a count can be corrected or deleted" {
  tab = open_diary()
  enter_count(tab, feb(7), "97")
  tab.click("Edit count or note")
  tab.type("Note for the report", "Coins fell out.")
  tab.click("Save")
  expect tab.is_visible("Your note: Coins fell out.") and verdicts(tab) == ["Feb 7 $3.00 short"]

  tab.click("Edit count or note")
  tab.type("Cash in the purse", "101")
  tab.click("Save")
  expect verdicts(tab) == ["Feb 7 $1.00 over"]

  tab.click("Edit count or note")
  tab.click("Delete")
  expect tab.has_text(css(".empty"), "You haven't counted the purse")
}

test "the opening can be moved back, but a refused move changes nothing" {
  tab = open_diary()
  enter_purchase(tab, feb(2), "Tea", "2")
  tab.click("Opened the diary")
  tab.type("Cash in the purse", "60")
  tab.type(role(:field, "Date"), "2027-02-03")
  tab.click("Save")
  expect problems(tab) == ["The diary has to open before everything that's in it."]
  expect standing(tab)[0] == "$98.00"
  tab.type(role(:field, "Date"), "2026-12-30")
  tab.click("Save")
  expect ledger_rows(tab)[1] == "Opened the diary Dec 30, 2026 Count $60.00"
}
