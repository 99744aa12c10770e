import test_tabs { css, open_tab, role }
import ../rules/helpers { feb }
import ../steps {
  enter, enter_outlay, enter_purchase, fill_entry, ledger_rows, open_diary, problems, standing,
}

with test_tabs

test "each kind of entry goes in the right column, newest first" {
  tab = open_diary()
  enter_purchase(tab, feb(4), "Lunch", "8.40")
  enter(tab, "Money in", feb(2), "", "50")
  enter_outlay(tab, feb(5), "Socks", "12.99")
  enter(tab, "Pocket money", feb(3), "", "15")
  expect ledger_rows(tab) == [
    "Socks No. 3 Feb 5 Clothes Missing −$12.99 $126.60",
    "Lunch No. 1 Feb 4 Food and drink Missing −$8.40 $126.60",
    "Pocket money No. 4 Feb 3 Pocket money Missing −$15.00 $135.00",
    "Allowance No. 2 Feb 2 Allowance +$50.00 $150.00",
    "Opened the diary Feb 1 Count $100.00",
  ]
  expect standing(tab) == ["$126.60", "$12.99", "0"]
}

test "a form with a gap or an impossible day says so, and keeps what was typed" {
  tab = open_diary()
  tab.click("Write an entry")
  for (field, text, message) in [
    ("Note", "At the market", "Say what it was."),
    ("What was it?", "Apples", "Enter the amount."),
    ("Amount", "3.20", "Choose a category."),
  ] {
    tab.type(field, text)
    tab.click("Save")
    expect problems(tab) == [message]
  }

  tab.type(role(:field, "Category"), "Food and drink")
  tab.type(role(:field, "Date"), "2027-03-02")
  tab.click("Save")
  expect problems(tab) == ["That day hasn't come yet."]
  tab.type(role(:field, "Date"), "2027-01-31")
  tab.click("Save")
  expect problems(tab)[0].starts_with("That's before the diary opens.")
  tab.type(role(:field, "Date"), "2027-02-01")
  tab.click("Save")
  expect ledger_rows(tab)[0]
    == "Apples No. 1 · At the market Feb 1 Food and drink Missing −$3.20 $96.80"
}

test "an amount that isn't a price is never saved" {
  tab = open_diary()
  tab.click("Write an entry")
  fill_entry(tab, "Pocket money", feb(2), "", each("0", "-5", "1.234", "five", "1000000"))
  tab.click("Save and write another")
  tab.click("Save")
  tab.click("Cancel")
  expect ledger_rows(tab).size == 1
}

test "an entry can be changed or deleted, and either can be undone" {
  tab = open_diary()
  enter_purchase(tab, feb(4), "Lunch", "8.40")
  tab.click("Edit Lunch, No. 1")
  tab.click("I paid")
  tab.click("I have the receipt")
  tab.click("Save")
  expect ledger_rows(tab)[0] == "Lunch No. 1 Feb 4 Food and drink Kept −$8.40 $100.00"
  tab.click("Undo")
  expect standing(tab) == ["$91.60", "$0.00", "0"]

  tab.click("Edit Lunch, No. 1")
  tab.click("Delete")
  expect standing(tab)[0] == "$100.00"
  tab.click("Undo")
  expect standing(tab)[0] == "$91.60"
}

test "a pile of receipts is written in one go, and an earlier title fills in the rest" {
  set_time_limit(120s)
  tab = open_diary()
  tab.click("Write an entry")
  fill_entry(tab, "Purchase", feb(4), "Café lunch", "8.40", category: "Food and drink")
  tab.click("I have the receipt")
  tab.double_click("Save and write another")
  expect tab.value("Amount") == "" and not tab.is_checked("I have the receipt")

  tab.type("What was it?", "cafe")
  tab.click(role(:option, "Café lunch $8.40"))
  expect tab.texts(css(".alert.warning"))
    == ["This looks like No. 1, “Café lunch”, $8.40 on Feb 4, 2027. Is it the same thing?"]
  tab.click("Save")
  expect standing(tab)[0] == "$83.20"
}

test "two tabs both keep their entries, and Undo can't erase the other's" {
  tab = open_diary()
  other = open_tab("/")
  other.click("Write an entry")
  fill_entry(other, "Pocket money", feb(3), "", "15")
  enter_purchase(tab, feb(4), "Lunch", "8.40")
  other.click("Save")
  tab.click("Undo")
  expect tab.is_visible("That can't be undone, since the diary has changed again.")
  expect standing(tab)[0] == "$76.60" and standing(other)[0] == "$76.60"
}

test "a form that was left open doesn't take back another tab's change" {
  tab = open_diary()
  enter_purchase(tab, feb(4), "Lunch", "8.40")
  other = open_tab("/")
  for (opener, field) in [
    ("Edit Lunch, No. 1", "Amount"),
    ("Opened the diary", "Cash in the purse"),
  ] {
    for each_tab in [tab, other] { each_tab.click(opener) }
    other.type(field, "50")
    for each_tab in [other, tab] { each_tab.click("Save") }
    expect problems(tab) == ["This has changed since you opened it. Cancel, and open it again."]
    tab.click("Cancel")
  }

  expect standing(tab)[0] == "$0.00"
}

test "the page says so when it can't save" {
  tab = open_diary()
  tab.set_storage_full(true)
  enter_purchase(tab, feb(4), "Lunch", "8.40")
  expect tab.has_text(css("main > .alert"), "couldn't save")
}

test "the warning names the entry with the same title, and not another at that price" {
  tab = open_diary()
  enter_outlay(tab, feb(2), "Hat", "12.99")
  enter_outlay(tab, feb(2), "Socks", "12.99")
  tab.click("Write an entry")
  fill_entry(tab, "I paid", feb(2), "Socks", "12.99", category: "Clothes")
  expect tab.texts(css(".alert.warning"))
    == ["This looks like No. 2, “Socks”, $12.99 on Feb 2, 2027. Is it the same thing?"]
}

test "Delete doesn't erase what another tab has made of the entry" {
  tab = open_diary()
  enter_purchase(tab, feb(4), "Lunch", "8.40")
  other = open_tab("/")
  for each_tab in [tab, other] { each_tab.click("Edit Lunch, No. 1") }
  other.type("What was it?", "Dinner")
  other.type("Amount", "50")
  other.click("Save")
  tab.click("Delete")
  expect standing(tab)[0] == "$50.00"
  expect problems(tab) == ["This has changed since you opened it. Cancel, and open it again."]
}

test "either way of saving keeps a mistyped amount and points to it, with no notice" {
  typed = each("$4.50", "12,50")
  tab = open_diary()
  tab.click("Write an entry")
  fill_entry(tab, "Purchase", feb(4), "Tea", typed, category: "Food and drink")
  for button in ["Save", "Save and write another"] {
    tab.click(button)
    expect tab.value("Amount") == typed and tab.is_focused(css("input:invalid"))
    expect problems(tab).is_empty() and ledger_rows(tab).size == 1
  }

  tab.type("Amount", "4.50")
  tab.click("Save and write another")
  expect ledger_rows(tab) == [
    "Tea No. 1 Feb 4 Food and drink Missing −$4.50 $95.50",
    "Opened the diary Feb 1 Count $100.00",
  ]
  expect tab.value("Amount") == "" and tab.is_focused("What was it?")
  expect not tab.screen().contains("may not have been saved")
}
