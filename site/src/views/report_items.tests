// The marks of an estimate and of a split, wherever their entries are shown.
import csv
import test_tabs { BrowserTab, css, open_tab, role }
import ../rules/entries { Entry }
import ../rules/helpers { buy, day_of, estimate, feb, jan, numbered, opened_with }
import ../rules/money { Money }
import ../steps {
  download_backup, enter_count, enter_with_receipt, export_spreadsheet, go_to, ledger_rows,
  offer_backup, open_with, pay_back, review_first,
}

with test_tabs

fn with_an_estimate() -> BrowserTab {
  var diary = opened_with(100.00)
  buy(edit diary, jan(30), "Lunch", 8.40)
  estimate(edit diary, feb(6), "Groceries", 15.37)
  open_with(diary)
}

// Checks the diary, the spreadsheet and both kinds of report. No. 2 is marked if there's a total.
fn expect_estimates(tab: BrowserTab, total: Str?) {
  marked: List<Bool> = if total is none { [] } else { [true] }
  go_to(tab, "Diary")
  expect ledger_rows(tab).filter(row => row.contains("Estimated")).map(row => row.contains("No. 2"))
    == marked
  go_to(tab, "Settings")
  tab.click("Export for a spreadsheet")
  rows = csv.rows(tab.downloads().last()?.text() else panic("nothing was downloaded"), ',')
  expect rows.filter(row => row[9].starts_with("Estimated")).map(row => row[1] == "2") == marked
  go_to(tab, "Report")
  for _ in 0..2 {
    items = tab.texts(css(".items tbody tr")).filter(row => row.contains("Estimated"))
    expect items.map(row => row.starts_with("No. 2")) == marked
    expect tab.texts(css(".estimates p")).map(text => {
      text.starts_with("Of the figures above, {total else "nothing"} is estimated, in 1 entry")
    }) == marked

    tab.click("List every entry")
  }

  go_to(tab, "Diary")
}

test "an estimate keeps its mark whatever else she changes" {
  (field, text, total) = each(
    ("What was it?", "Market", "$15.37"),
    ("Amount", "16", "$16.00"),
    ("Note", "At the corner shop", "$15.37"),
    ("Date", "2027-02-09", "$15.37"),
  )

  tab = with_an_estimate()
  tab.click("Edit Groceries, No. 2")
  tab.type(role(:field, field), text)
  tab.click("Save")
  expect_estimates(tab, total)
}

test "an estimate keeps its mark as any kind of entry, and loses it just while it's vouched for" {
  (form, tick) = each(
    ("Purchase", "I have the receipt"),
    ("Pocket money", "Daniel signed for it"),
    ("I paid", "I have the receipt"),
    ("Money in", "I have the receipt"),
  )

  tab = with_an_estimate()
  totals: List<(Str, Str?)> = [(form, "$15.37"), (tick, none), (tick, "$15.37")]
  for (step, total) in totals {
    for label in ["Edit Groceries, No. 2", step, "Save"] { tab.click(label) }
    expect_estimates(tab, total)
  }
}

test "a backup that's restored in another browser keeps the mark" {
  backup = download_backup(with_an_estimate())
  phone = open_tab("/", browser: "phone")
  offer_backup(phone, backup)
  phone.click("Restore it")
  expect_estimates(phone, "$15.37")
}

test "an estimate that she's owed for is marked as she pays herself back, and afterward" {
  tab = with_an_estimate()
  for label in ["Edit Groceries, No. 2", "I paid", "Save"] { tab.click(label) }
  go_to(tab, "Owed to you")
  expect tab.has_text(css(".unpaid"), "Groceries No. 2 Estimated")
  tab.click("Pay it all back")
  expect tab.texts(css("dialog li")) == ["Groceries Estimated $15.37"]
  tab.click("Cancel")
  pay_back(tab, feb(9))
  expect ledger_rows(tab)[0].starts_with("Paid back: Groceries For No. 2 Estimated")
}

test "a correction to an estimate calls it one, and leaves it marked" {
  tab = with_an_estimate()
  enter_count(tab, feb(20), "78.03")
  review_first(tab)
  expect tab.has_text(
    css("dialog"),
    "Change No. 2, “Groceries”, an estimated $15.37 on Feb 6, 2027, to $13.57.",
  )
  tab.click("Approve")
  expect_estimates(tab, "$13.57")
}

test "each year gives the total of its own estimates" {
  var diary = opened_with(100.00)
  for (on, cents) in [(jan(30), 1537), (day_of(2027, 12, 31), 200), (day_of(2028, 1, 1), 450)] {
    estimate(edit diary, on, "Groceries", Money.units(cents))
  }

  tab = open_with(diary)
  go_to(tab, "Report")
  expect tab.has_text(css(".estimates"), "$4.50 is estimated, in 1 entry")
  tab.type("Year", "2027")
  expect tab.has_text(css(".estimates"), "$17.37 is estimated, in 2 entries")
}

test "an estimate that gets its duplicate's receipt is no longer one, and the dialog says so" {
  tab = with_an_estimate()
  enter_count(tab, feb(7), "76.23")
  go_to(tab, "Diary")
  enter_with_receipt(tab, feb(12), "Groceries", "15.37", "Food and drink")
  enter_count(tab, feb(14), "76.23")
  review_first(tab)
  expect tab.has_text(css("dialog"), "No. 2 gets its receipt, and is no longer an estimate.")
  tab.click("Approve")
  expect_estimates(tab, none)
}

test "a part of an estimate has both marks and its note, and the year's estimates are as large" {
  var diary = opened_with(100.00)
  part = diary.split(estimate(edit diary, feb(6), "Groceries", 15.37), "Soap", 2.00, :care)
  diary.amend(Entry { ..numbered(diary, part), note: "Two bars" })
  tab = open_with(diary)
  expect ledger_rows(tab)[..2] == [
    "Soap No. 2 · Split from No. 1 · Two bars Estimated Feb 6 Health and care Missing −$2.00 $84.63",
    "Groceries No. 1 Estimated Feb 6 Food and drink Missing −$13.37 $86.63",
  ]
  expect export_spreadsheet(tab).map(row => row[9])
    == ["", "Estimated", "Estimated · Split from No. 1 · Two bars"]
  go_to(tab, "Report")
  for _ in 0..2 {
    expect tab.texts(css(".items tbody tr")) == [
      "No. 1 Feb 6, 2027 Groceries Undocumented Estimated $13.37",
      "No. 2 Feb 6, 2027 Soap Undocumented Estimated Split from No. 1 Two bars $2.00",
    ]
    expect tab.has_text(css(".estimates"), "$15.37 is estimated, in 2 entries")
    tab.click("List every entry")
  }
}
