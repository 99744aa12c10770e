import test_tabs { BrowserTab, css, open_tab, role }
import ../rules/helpers { count, day_of, feb, jan, opened_with }
import ../rules/money { Cash }
import ../steps {
  change_count, download_backup, enter_count, go_to, offer_backup, open_diary, open_with,
}

with test_tabs

fn delete_count(tab: BrowserTab) {
  go_to(tab, "Counts")
  tab.click("Edit count or note")
  tab.click("Delete")
}

// A year's unresolved differences, and its lines about counts that were changed by hand.
fn reported(tab: BrowserTab, year: Str) -> (List<Text>, List<Text>) {
  go_to(tab, "Report")
  tab.type("Year", year)
  (tab.texts(css(".unresolved tbody strong")), tab.texts(css(".count-changes li")))
}

test "a count that's changed to agree leaves a line in the report, and a note adds none" {
  tab = open_diary()
  enter_count(tab, feb(7), "50")
  change_count(tab, "Cash in the purse", "100")
  line = "The count of Feb 7, 2027 was changed on Mar 1, 2027 from $50.00 to $100.00. It had been $50.00 short."
  expect reported(tab, "2027") == ([], [line])
  expect tab.is_visible("Counts changed by hand")
  change_count(tab, "Note for the report", "It was in his coat.")
  expect reported(tab, "2027") == ([], [line])
}

test "a change to the opening count gives the difference that the next count had" {
  tab = open_diary()
  enter_count(tab, feb(7), "50")
  go_to(tab, "Diary")
  tab.click("Opened the diary")
  tab.type("Cash in the purse", "50")
  tab.click("Save")
  line = "The count of Feb 1, 2027 was changed on Mar 1, 2027 from $100.00 to $50.00. The count of Feb 7, 2027 had been $50.00 short."
  expect reported(tab, "2027") == ([], [line])
}

fn with_a_deleted_count() -> BrowserTab {
  tab = open_diary(on: day_of(2026, 12, 20))
  tab.click("Count the purse")
  tab.type("Cash in the purse", "80")
  tab.type(role(:field, "Date"), "2027-01-03")
  tab.click("Check it")
  delete_count(tab)
  tab
}

test "a deleted count is in both years' reports, long or short, and in a backup's" {
  tab = with_a_deleted_count()
  phone = open_tab("/", browser: "phone")
  offer_backup(phone, download_backup(tab))
  phone.click("Restore it")
  line = "The count of Jan 3, 2027, which found $80.00, was deleted on Mar 1, 2027. It had been $20.00 short."
  for each_tab in [tab, phone] {
    for year in ["2026", "2027"] {
      expect reported(each_tab, year) == ([], [line])
      each_tab.click("List every entry")
      expect each_tab.texts(css(".count-changes li")) == [line]
    }
  }
}

test "Undo takes the line away along with its change" {
  tab = with_a_deleted_count()
  tab.click("Undo")
  for year in ["2026", "2027"] { expect reported(tab, year) == (["$20.00 short"], []) }
  expect not tab.is_visible("Counts changed by hand")
}

test "whichever count is changed or deleted, each year still shows each difference that it did" {
  set_time_limit(240s)
  (which, changed_to): (Int, Cash?) = (each(0..3), each(none, 100.00, 93.00, 70.00))
  var diary = opened_with(100.00, on: day_of(2025, 11, 26))
  count(edit diary, day_of(2026, 9, 22), each(100.00, 93.00))
  count(edit diary, jan(20), each(100.00, 93.00, 70.00))
  tab = open_with(diary)
  years = ["2025", "2026", "2027"]
  before = years.map(year => reported(tab, year).0)

  tab.visit(if which == 0 { "/" } else { "/?screen=counts&count={which}" })
  tab.click(if which == 0 { "Opened the diary" } else { "Edit count or note" })
  if changed_to is some(cash) { tab.type("Cash in the purse", "{cash}") }
  tab.click(if changed_to is none and which > 0 { "Delete" } else { "Save" })

  for at, year in years {
    (unresolved, lines) = reported(tab, year)
    for difference in before[at] {
      expect unresolved.has(difference) or lines.any(line => line.contains("been {difference}."))
    }
  }
}

test "an opening that's changed and moved back is listed in both years, with both days" {
  tab = open_diary()
  tab.click("Opened the diary")
  tab.type("Cash in the purse", "60")
  tab.type(role(:field, "Date"), "2026-12-30")
  tab.click("Save")
  line = "The count of Feb 1, 2027 was changed on Mar 1, 2027 from $100.00 to $60.00, and moved to Dec 30, 2026."
  for year in ["2026", "2027"] { expect reported(tab, year) == ([], [line]) }
}
