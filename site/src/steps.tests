// What a person does on the page, for the page tests. Their clock starts on Monday, March 1, 2027.
// A step that's named enter goes through a form, where rules/helpers.tests writes a Diary directly.
import csv
import json
import test_tabs { BrowserTab, css, open_tab, role }
import ./rules/diary { Diary }
import ./rules/helpers { book_of, day, feb }

// Opens a diary for Daniel, who had $100.00 on February 1, unless it's told otherwise.
pub fn open_diary(on: Int = feb(1), cash: Str = "100") -> BrowserTab {
  tab = open_tab("/")
  tab.type("Whose money is it?", "Daniel")
  tab.type("Cash in the purse", cash)
  tab.type("Counted on", "{day(on)}")
  tab.click("Open the diary")
  tab
}

// The text that this browser has saved.
pub fn saved(tab: BrowserTab) -> Text {
  tab.stored(:unsent, "cash-diary") else panic("nothing was saved")
}

// Replaces it, as another tab would.
pub fn set_saved(tab: BrowserTab, text: Str) { tab.store(:unsent, "cash-diary", text) }

// The text that's saved for a book, given the text of its backup.
pub fn saved_form(backup: Str) -> Text { "\{\"book\":{backup}}" }

// Opens the page on a diary that's already written.
pub fn open_with(diary: Diary) -> BrowserTab {
  tab = open_tab("/")
  set_saved(tab, saved_form(json.encode(book_of(diary))))
  tab
}

pub fn open_sample() -> BrowserTab {
  tab = open_tab("/")
  tab.click("Look around a sample diary")
  tab
}

// The cash in the purse, what she's owed, and the number of unresolved differences.
pub fn standing(tab: BrowserTab) -> List<Text> { tab.texts(css(".stats dt + dd")) }

pub fn ledger_rows(tab: BrowserTab) -> List<Text> { tab.texts(css(".ledger tbody tr")) }

// Fills in the entry form without saving it.
pub fn fill_entry(
  tab: BrowserTab,
  form: Str,
  on: Int,
  title: Str,
  amount: Str,
  category: Str = "",
) {
  tab.click(css("dialog .segmented button", text: form))
  tab.type("What was it?", title)
  tab.type("Amount", amount)
  tab.type(css("dialog input[type=date]"), "{day(on)}")
  if not category.is_empty() { tab.type(role(:field, "Category"), category) }
}

pub fn enter(tab: BrowserTab, form: Str, on: Int, title: Str, amount: Str, category: Str = "") {
  tab.click("Write an entry")
  fill_entry(tab, form, on, title, amount, category: category)
  tab.click("Save")
}

pub fn enter_purchase(tab: BrowserTab, on: Int, title: Str, amount: Str) {
  enter(tab, "Purchase", on, title, amount, category: "Food and drink")
}

pub fn enter_outlay(tab: BrowserTab, on: Int, title: Str, amount: Str) {
  enter(tab, "I paid", on, title, amount, category: "Clothes")
}

pub fn enter_with_receipt(tab: BrowserTab, on: Int, title: Str, amount: Str, category: Str) {
  tab.click("Write an entry")
  fill_entry(tab, "Purchase", on, title, amount, category: category)
  for label in ["I have the receipt", "Save"] { tab.click(label) }
}

// Opens the split form of an entry, such as "Lunch, No. 1", and fills it in without saving it.
pub fn fill_split(tab: BrowserTab, entry: Str, title: Str?, amount: Str, category: Str) {
  for label in ["Edit {entry}", "Split"] { tab.click(label) }
  if title is some(typed) { tab.type("What was the other part?", typed) }
  tab.type("Amount", amount)
  tab.type(role(:field, "Category"), category)
}

pub fn enter_split(tab: BrowserTab, entry: Str, title: Str?, amount: Str, category: Str) {
  fill_split(tab, entry, title, amount, category)
  tab.click("Split it")
}

pub fn problems(tab: BrowserTab) -> List<Text> { tab.texts(css("form .alert.danger")) }

pub fn go_to(tab: BrowserTab, screen: Str) { tab.click(css("nav a", showing: screen)) }

// This leaves the page on the count's own screen.
pub fn enter_count(tab: BrowserTab, on: Int, cash: Str) {
  tab.click("Count the purse")
  tab.type("Cash in the purse", cash)
  tab.type(css("dialog input[type=date]"), "{day(on)}")
  tab.click("Check it")
}

// Changes a field of the latest count.
pub fn change_count(tab: BrowserTab, field: Str, text: Str) {
  go_to(tab, "Counts")
  tab.click("Edit count or note")
  tab.type(field, text)
  tab.click("Save")
}

pub fn verdicts(tab: BrowserTab) -> List<Text> { tab.texts(css(".count-list a")) }

pub fn review_first(tab: BrowserTab) { tab.click(css(".suggestion:first-of-type button")) }

// Opens the repayment form for the latest debt with that title, or for all that she's owed.
pub fn choose(tab: BrowserTab, title: Str?) {
  go_to(tab, "Owed to you")
  if title is some(chosen) {
    at = tab.texts(css(".unpaid tbody tr")).find_last_where(row => row.starts_with(chosen))
    tab.click(css(".unpaid tbody tr:nth-child({(at else panic("it isn't owed")) + 1}) input"))
  }

  tab.click(css("main > header button"))
}

// Pays her back for all that she's owed, on her word that any lookalikes differ.
pub fn pay_back(tab: BrowserTab, on: Int) {
  choose(tab, none)
  tab.type(role(:field, "Date"), "{day(on)}")
  if tab.is_visible("These are different purchases") { tab.click("These are different purchases") }
  tab.click("I've taken it")
  go_to(tab, "Diary")
}

// She's owed $20.99, and the hat is the older debt. The purse is counted if `counted` is given.
pub fn with_socks_and_a_hat(counted: Str? = none) -> BrowserTab {
  tab = open_diary()
  enter_outlay(tab, feb(5), "Socks", "12.99")
  enter_outlay(tab, feb(3), "Hat", "8")
  if counted is some(cash) { enter_count(tab, feb(7), cash) }
  tab
}

// This leaves the page on Settings.
pub fn download_backup(tab: BrowserTab) -> Text {
  go_to(tab, "Settings")
  tab.click("Download a backup")
  tab.downloads().last()?.text() else panic("nothing was downloaded")
}

// The rows below the headings. This leaves the page on Settings.
pub fn export_spreadsheet(tab: BrowserTab) -> List<List<Text>> {
  go_to(tab, "Settings")
  tab.click("Export for a spreadsheet")
  csv.rows(tab.downloads().last()?.text() else panic("nothing was downloaded"), ',')[1..]
}

// Chooses a backup to restore, and leaves the question open.
pub fn offer_backup(tab: BrowserTab, backup: Str) {
  tab.add_file("backup.json", "application/json", backup.bytes)
  tab.type(css("input[type=file]"), "backup.json")
}
