import test_tabs { BrowserTab, css, open_tab, role }
import ../rules/helpers { buy, day_of, feb, opened_with }
import ../steps {
  download_backup, enter, enter_count, enter_split, enter_with_receipt, export_spreadsheet,
  fill_entry, fill_split, go_to, ledger_rows, offer_backup, open_diary, open_with, pay_back,
  problems, saved, standing,
}

with test_tabs

fn with_a_supermarket_receipt() -> BrowserTab {
  tab = open_diary()
  enter_with_receipt(tab, feb(2), "Supermarket", "23.40", "Food and drink")
  enter_count(tab, feb(7), "76.60")
  go_to(tab, "Diary")
  tab
}

fn with_toothpaste_split_off() -> BrowserTab {
  tab = with_a_supermarket_receipt()
  enter_split(tab, "Supermarket, No. 1", "Toothpaste", "3.15", "Health and care")
  tab
}

fn entry_rows(tab: BrowserTab) -> List<Text> {
  ledger_rows(tab).filter(row => row.contains("No. "))
}

fn categories(tab: BrowserTab) -> List<Text> { tab.texts(css(".categories :is(tbody, tfoot) tr")) }

const unsplit = "Supermarket No. 1 Feb 2 Food and drink Kept −$23.40 $76.60"

test "a split moves part of an entry to another category, and Undo takes it all back" {
  tab = with_toothpaste_split_off()
  expect entry_rows(tab) == [
    "Toothpaste No. 2 · Split from No. 1 Feb 2 Health and care Kept −$3.15 $76.60",
    "Supermarket No. 1 Feb 2 Food and drink Kept −$20.25 $79.75",
  ]
  expect standing(tab) == ["$76.60", "$0.00", "0"]
  go_to(tab, "Report")
  expect categories(tab)
    == ["Food and drink – $20.25", "Health and care – $3.15", "All spending $0.00 $23.40"]
  tab.click("Undo")
  go_to(tab, "Diary")
  expect entry_rows(tab) == [unsplit]
}

test "a part of a part gives the first number, on every screen and in a restored backup" {
  tab = with_toothpaste_split_off()
  enter_split(tab, "Supermarket, No. 1", "Socks", "6.00", "Clothes")
  enter_split(tab, "Toothpaste, No. 2", "Sponge", "1.15", "Household")
  phone = open_tab("/", browser: "phone")
  offer_backup(phone, download_backup(tab))
  phone.click("Restore it")
  for shown in [tab, phone] {
    go_to(shown, "Diary")
    expect entry_rows(shown) == [
      "Sponge No. 4 · Split from No. 1 Feb 2 Household Kept −$1.15 $76.60",
      "Socks No. 3 · Split from No. 1 Feb 2 Clothes Kept −$6.00 $77.75",
      "Toothpaste No. 2 · Split from No. 1 Feb 2 Health and care Kept −$2.00 $83.75",
      "Supermarket No. 1 Feb 2 Food and drink Kept −$14.25 $85.75",
    ]
    go_to(shown, "Report")
    expect shown.texts(css(".items tbody tr")) == [
      "No. 1 Feb 2, 2027 Supermarket $14.25",
      "No. 3 Feb 2, 2027 Socks Split from No. 1 $6.00",
      "No. 2 Feb 2, 2027 Toothpaste Split from No. 1 $2.00",
      "No. 4 Feb 2, 2027 Sponge Split from No. 1 $1.15",
    ]
    expect export_spreadsheet(shown)[1..5].map(row => "{row[1]} {row[6]} {row[9]}") == [
      "1 -14.25 ",
      "2 -2.00 Split from No. 1",
      "3 -6.00 Split from No. 1",
      "4 -1.15 Split from No. 1",
    ]
  }
}

const out_of_range = "The amount has to be at least a cent, and less than the entry's."

test "a split that's refused says why and changes nothing, and one may leave just a cent" {
  tab = with_a_supermarket_receipt()
  before = saved(tab)
  for (title, amount, category, message) in [
    ("Toothpaste", "", "Health and care", "Enter the amount."),
    ("Toothpaste", "0.00", "Health and care", out_of_range),
    ("Toothpaste", "-3.15", "Health and care", out_of_range),
    ("Toothpaste", "23.40", "Health and care", out_of_range),
    ("Toothpaste", "23.41", "Health and care", out_of_range),
    (" \u{a0}", "3.15", "Health and care", "Say what it was."),
    ("Toothpaste", "3.15", "Choose…", "Choose a category."),
  ] {
    enter_split(tab, "Supermarket, No. 1", title, amount, category)
    expect problems(tab) == [message]
    tab.click("Cancel")
    is_untouched = saved(tab) == before
    expect is_untouched
  }

  fill_split(tab, "Supermarket, No. 1", "Toothpaste", "23.39", "Health and care")
  expect tab.texts(css("dialog option"))[1..] == [
    "Clothes",
    "Health and care",
    "Travel",
    "Outings and hobbies",
    "Household",
    "Gifts",
    "Other",
  ]
  tab.click("Split it")
  expect entry_rows(tab)[1] == "Supermarket No. 1 Feb 2 Food and drink Kept −$0.01 $99.99"
}

test "money in, pocket money and an entry that isn't saved yet have no Split" {
  (form, category) = each(
    ("Money in", ""),
    ("Pocket money", ""),
    ("Purchase", "Pocket money"),
    ("I paid", "Pocket money"),
  )
  tab = open_diary()
  tab.click("Write an entry")
  fill_entry(tab, form, feb(2), "Cash", "15", category: category)
  expect not tab.is_visible("Split")
  for label in ["Save", "Edit Cash, No. 1"] { tab.click(label) }
  expect tab.is_visible("Delete") and not tab.is_visible("Split")
}

fn with_a_market_that_she_paid() -> BrowserTab {
  tab = open_diary()
  enter(tab, "I paid", feb(3), "Market", "30.00", category: "Food and drink")
  tab
}

test "she's owed for both parts of something that she paid for" {
  tab = with_a_market_that_she_paid()
  enter_split(tab, "Market, No. 1", "Gloves", "12.00", "Clothes")
  expect standing(tab) == ["$100.00", "$30.00", "0"]
  go_to(tab, "Owed to you")
  expect tab.texts(css(".unpaid tbody tr"))
    == ["Market No. 1 Feb 3 Missing $18.00", "Gloves No. 2 Feb 3 Missing $12.00"]
}

test "something that she has been paid back for is split only once the repayment is taken back" {
  tab = with_a_market_that_she_paid()
  pay_back(tab, feb(5))
  for label in ["Edit Market, No. 1", "Split"] { tab.click(label) }
  expect problems(tab) == [
    "To split this, take its repayment back under Owed to you. Then split it, and write the repayment down again, dated Feb 5.",
  ]
  tab.click("Cancel")
  expect standing(tab) == ["$70.00", "$0.00", "0"]

  go_to(tab, "Owed to you")
  for label in ["Take back the repayment of No. 1", "Take it back"] { tab.click(label) }
  go_to(tab, "Diary")
  enter_split(tab, "Market, No. 1", "Gloves", "12.00", "Clothes")
  pay_back(tab, feb(5))
  expect standing(tab) == ["$70.00", "$0.00", "0"] and entry_rows(tab).size == 4
}

test "a part stays in its entry's year, has no note, and isn't a correction" {
  tab = open_diary(on: day_of(2026, 12, 20))
  tab.click("Write an entry")
  fill_entry(tab, "Purchase", day_of(2026, 12, 30), "Chemist", "15.00", category: "Health and care")
  tab.type("Note", "For the trip")
  tab.click("Save")
  enter_split(tab, "Chemist, No. 1", none, "4.50", "Gifts")
  expect entry_rows(tab) == [
    "Chemist No. 2 · Split from No. 1 Dec 30, 2026 Gifts Missing −$4.50 $85.00",
    "Chemist No. 1 · For the trip Dec 30, 2026 Health and care Missing −$10.50 $89.50",
  ]
  go_to(tab, "Report")
  tab.type("Year", "2027")
  expect tab.is_visible("Nothing was spent in this year.") and tab.count(css(".corrections")) == 0
  tab.type("Year", "2026")
  expect categories(tab)
    == ["Health and care $10.50 $10.50", "Gifts $4.50 $4.50", "All spending $15.00 $15.00"]
  expect tab.count(css(".corrections, .count-changes")) == 0
}

test "a part is changed by itself, and still says where it came from" {
  tab = with_toothpaste_split_off()
  tab.click("Edit Toothpaste, No. 2")
  tab.type("Amount", "3.25")
  tab.type("Note", "Mint")
  tab.click("Save")
  expect entry_rows(tab) == [
    "Toothpaste No. 2 · Split from No. 1 · Mint Feb 2 Health and care Kept −$3.25 $76.50",
    "Supermarket No. 1 Feb 2 Food and drink Kept −$20.25 $79.75",
  ]
  expect tab.texts(css(".counted .badge")) == ["$0.10 over"]
  for form in ["I paid", "Pocket money", "Money in"] {
    for label in ["Edit Toothpaste, No. 2", form, "Save"] { tab.click(label) }
    expect entry_rows(tab)[0].starts_with("Toothpaste No. 2 · Split from No. 1 · Mint")
  }
}

test "a part outlasts the entry that it was split from" {
  tab = with_toothpaste_split_off()
  for label in ["Edit Supermarket, No. 1", "Delete"] { tab.click(label) }
  expect entry_rows(tab)
    == ["Toothpaste No. 2 · Split from No. 1 Feb 2 Health and care Kept −$3.15 $96.85"]
  expect tab.texts(css(".counted .badge")) == ["$20.25 short"]
}

test "both forms fit a small phone" {
  set_time_limit(120s)
  var diary = opened_with(100.00)
  buy(edit diary, feb(2), "Supermarket", 23.40)
  tab = open_with(diary)
  tab.resize(360, 740)
  for label in ["Edit Supermarket, No. 1", "Split"] {
    tab.click(label)
    expect not tab.overflows_horizontally(css("dialog form"))
  }

  expect tab.is_focused("What was the other part?")
}

test "an entry that's copied from a part wasn't split from anything" {
  tab = with_toothpaste_split_off()
  tab.click("Write an entry")
  tab.type("What was it?", "Tooth")
  tab.click(role(:option, "Toothpaste $3.15"))
  tab.click("Save")
  expect entry_rows(tab)[0] == "Toothpaste No. 3 Mar 1 Health and care Missing −$3.15 $73.45"
}

test "Split doesn't drop what she has typed into the entry's form" {
  tab = with_a_supermarket_receipt()
  tab.click("Edit Supermarket, No. 1")
  tab.type("Amount", "24.30")
  tab.click("Split")
  expect problems(tab) == ["Save your changes before you split this."]
  expect tab.value("Amount") == "24.30"
}

test "a split is refused if another tab has split, repaid or deleted the entry meanwhile" {
  tab = with_a_market_that_she_paid()
  other = open_tab("/")
  fill_split(tab, "Market, No. 1", "Gloves", "12.00", "Clothes")
  match each("split", "repay", "delete") {
    "split" => enter_split(other, "Market, No. 1", "Gloves", "12.00", "Clothes")
    "repay" => pay_back(other, feb(5))
    else => for label in ["Edit Market, No. 1", "Delete"] { other.click(label) }
  }

  changed = saved(other)
  tab.click("Split it")
  is_untouched = saved(tab) == changed
  expect is_untouched
    and problems(tab) == ["This has changed since you opened it. Cancel, and open it again."]
}
