// What a person does on the page, for the page tests. Their clock starts on Monday, March 1, 2027.
// A step that's named enter goes through a form, where rules/helpers.tests writes a Diary directly.
import csv
import json
import test_tabs { BrowserTab, css, open_tab, role }
import ./rules/book { Book, Profile }
import ./rules/diary { Diary }
import ./rules/helpers { day, feb }

// Opens a diary for Daniel, who had $100.00 on February 1, unless it's told otherwise.
pub fn open_diary(on: Int = feb(1), cash: Str = "100") -> BrowserTab {
  tab = open_tab("/")
  tab.type("Whose money is it?", "Daniel")
  tab.type("Cash in the purse", cash)
  tab.type("Counted on", "{day(on)}")
  tab.click("Open the diary")
  tab
}

// Opens the page on a diary that's already written.
pub fn open_with(diary: Diary) -> BrowserTab {
  tab = open_tab("/")
  book = Book { profile: Profile { relative: "Daniel" }, diary }
  tab.store(:unsent, "cash-diary", "\{\"book\":{json.encode(book)}}")
  tab
}

pub fn open_sample() -> BrowserTab {
  tab = open_tab("/")
  tab.click("Look around a sample diary")
  tab
}

// The cash in the purse, what she's owed, and the number of unresolved differences.
pub fn standing(tab: BrowserTab) -> List<Text> { tab.texts(css(".stats dt + dd")) }

pub fn ledger_rows(tab: BrowserTab) -> List<Text> { tab.texts(css(".ledger tbody tr")) }

// Fills in the entry form without saving it.
pub fn fill_entry(
  tab: BrowserTab,
  form: Str,
  on: Int,
  title: Str,
  amount: Str,
  category: Str = "",
) {
  tab.click(css("dialog .segmented button", text: form))
  tab.type("What was it?", title)
  tab.type("Amount", amount)
  tab.type(css("dialog input[type=date]"), "{day(on)}")
  if not category.is_empty() { tab.type(role(:field, "Category"), category) }
}

pub fn enter(tab: BrowserTab, form: Str, on: Int, title: Str, amount: Str, category: Str = "") {
  tab.click("Write an entry")
  fill_entry(tab, form, on, title, amount, category: category)
  tab.click("Save")
}

pub fn enter_purchase(tab: BrowserTab, on: Int, title: Str, amount: Str) {
  enter(tab, "Purchase", on, title, amount, category: "Food and drink")
}

pub fn enter_outlay(tab: BrowserTab, on: Int, title: Str, amount: Str) {
  enter(tab, "I paid", on, title, amount, category: "Clothes")
}

pub fn problems(tab: BrowserTab) -> List<Text> { tab.texts(css("form .alert.danger")) }

pub fn go_to(tab: BrowserTab, screen: Str) { tab.click(css("nav a", showing: screen)) }

// This leaves the page on the count's own screen.
pub fn enter_count(tab: BrowserTab, on: Int, cash: Str) {
  tab.click("Count the purse")
  tab.type("Cash in the purse", cash)
  tab.type(css("dialog input[type=date]"), "{day(on)}")
  tab.click("Check it")
}

pub fn verdicts(tab: BrowserTab) -> List<Text> { tab.texts(css(".count-list a")) }

pub fn review_first(tab: BrowserTab) { tab.click(css(".suggestion:first-of-type button")) }

// Pays her back for all that she's owed, on her word that any lookalikes differ.
pub fn pay_back(tab: BrowserTab, on: Int) {
  go_to(tab, "Owed to you")
  tab.click("Pay it all back")
  tab.type(role(:field, "Date"), "{day(on)}")
  if tab.is_visible("These are different purchases") { tab.click("These are different purchases") }
  tab.click("I've taken it")
  go_to(tab, "Diary")
}

// This leaves the page on Settings.
pub fn download_backup(tab: BrowserTab) -> Text {
  go_to(tab, "Settings")
  tab.click("Download a backup")
  tab.downloads().last()?.text() else panic("nothing was downloaded")
}

// The rows below the headings. This leaves the page on Settings.
pub fn export_spreadsheet(tab: BrowserTab) -> List<List<Text>> {
  go_to(tab, "Settings")
  tab.click("Export for a spreadsheet")
  csv.rows(tab.downloads().last()?.text() else panic("nothing was downloaded"), ',')[1..]
}

// Chooses a backup to restore, and leaves the question open.
pub fn offer_backup(tab: BrowserTab, backup: Str) {
  tab.add_file("backup.json", "application/json", backup.bytes)
  tab.type(css("input[type=file]"), "backup.json")
}
