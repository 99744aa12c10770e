import csv
import test_tabs { css, open_tab }
import ../rules/helpers { feb }
import ../steps {
  enter_count, enter_outlay, enter_purchase, go_to, open_diary, set_saved, standing,
}

with test_tabs

test "the year can begin in another month, and the report names her" {
  tab = open_diary()
  enter_purchase(tab, feb(28), "Lunch", "8.40")
  go_to(tab, "Settings")
  tab.type("Your name", "Maria Keller")
  tab.type("The year begins in", "March")
  tab.type("Currency Amounts aren't converted.", "Pounds sterling")
  tab.click("Save")
  go_to(tab, "Report")
  expect tab.is_visible("Nothing was spent in this year.")
  tab.type("Year", "March 2026 to February 2027")
  expect tab.texts(css(".sheet hgroup p")) == ["Feb 1, 2027 to Feb 28, 2027 · Kept by Maria Keller"]
  expect tab.texts(css(".categories tfoot")) == ["All spending £8.40 £8.40"]
}

test "a backup restores the diary on another device, and a damaged one is refused" {
  tab = open_diary()
  enter_outlay(tab, feb(3), "Socks", "12.99")
  enter_count(tab, feb(7), "97")
  go_to(tab, "Settings")
  tab.click("Download a backup")
  backup = tab.downloads()[0].text()

  phone = open_tab("/", browser: "phone")
  phone.add_file("damaged.json", "application/json", backup.replace("12.99", "-12.99").bytes)
  phone.type(css("input[type=file]"), "damaged.json")
  expect phone.has_text(css(".toast"), "Nothing was changed.") and phone.is_visible("Start a diary")

  phone.add_file("backup.json", "application/json", backup.bytes)
  phone.type(css("input[type=file]"), "backup.json")
  expect phone.has_text(css("dialog"), "It's Daniel's diary, with 1 entry.")
  phone.click("Restore it")
  expect standing(phone) == ["$97.00", "$12.99", "1"]

  // It replaces a diary only if she says so, and she can choose the same file again.
  enter_purchase(phone, feb(9), "Tea", "2")
  for (answer, purse) in [("Cancel", "$95.00"), ("Restore it", "$97.00")] {
    go_to(phone, "Settings")
    phone.type(css("input[type=file]"), "backup.json")
    phone.click(answer)
    go_to(phone, "Diary")
    expect standing(phone)[0] == purse
  }
}

test "the spreadsheet has every line, and no formula" {
  tab = open_diary()
  enter_purchase(tab, feb(2), "=1+1", "8.40")
  enter_outlay(tab, feb(3), "Socks, wool", "12.99")
  enter_count(tab, feb(7), "90")
  go_to(tab, "Settings")
  tab.click("Export for a spreadsheet")
  expect csv.rows(tab.downloads()[0].text(), ',').map(row => row.join("|"))[1..] == [
    "2027-02-01||Opened the diary||||||100.00|",
    "2027-02-02|1|'=1+1|Food and drink|yes||-8.40||91.60|",
    "2027-02-03|2|Socks, wool|Clothes|yes|-12.99|||91.60|",
    "2027-02-07||Counted the purse|||||-1.60|90.00|",
  ]
}

test "erasing asks first" {
  tab = open_diary()
  go_to(tab, "Settings")
  tab.click("Erase this diary")
  tab.click("Cancel")
  expect tab.is_visible("Keep a copy")
  tab.click("Erase this diary")
  tab.click("Erase it")
  tab.click("Look around a sample diary")
  expect tab.texts(css("h1")) == ["Daniel's purse"]
}

test "a saved diary that can't be read is offered as a file" {
  tab = open_tab("/")
  set_saved(tab, `{"book": 7}`)
  tab.reload()
  tab.click("Download it as it is")
  expect tab.downloads()[0].text() == `{"book": 7}`
}

test "a yes erases nothing if another tab has started a diary or written in this one" {
  is_anns = each(true, false)
  tab = open_diary()
  go_to(tab, "Settings")
  tab.click("Erase this diary")

  other = open_tab("/")
  if is_anns {
    go_to(other, "Settings")
    for label in ["Erase this diary", "Erase it"] { other.click(label) }
    other.type("Whose money is it?", "Ann")
    other.type("Cash in the purse", "50")
    other.click("Open the diary")
  } else {
    enter_purchase(other, feb(2), "Lunch", "8.40")
  }

  tab.click("Erase it")
  expect other.texts(css("h1")) == [if is_anns { "Ann's purse" } else { "Daniel's purse" }]
  expect tab.is_visible("The diary has changed since you were asked. Nothing was erased.")

  for label in ["Erase this diary", "Erase it"] { tab.click(label) }
  expect tab.is_visible("Start a diary") and other.is_visible("Start a diary")
}
