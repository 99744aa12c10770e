import test_tabs { css, role, wait }
import ../rules/helpers { buy, estimate, feb, jan, opened_with, split }
import ../steps {
  enter, enter_count, enter_outlay, enter_purchase, go_to, ledger_rows, open_diary, open_with,
  standing,
}

with test_tabs

test "the chart steps with the purse, and shades only the days of a mismatch" {
  tab = open_diary()

  // From February 10 to today is 20 days, so each is 5% wide, and each dollar is 1% high.
  tab.click("Opened the diary")
  tab.type(role(:field, "Date"), "2027-02-10")
  tab.click("Save")
  enter_purchase(tab, feb(12), "Lunch", "30")
  enter_outlay(tab, feb(13), "Socks", "12")
  enter_count(tab, feb(14), "70")
  enter_count(tab, feb(20), "65")
  go_to(tab, "Diary")
  expect tab.attribute(css("polyline"), "points")?.replace(".00", "")
    == "0,0 10,0 10,30 15,30 15,30 20,30 20,30 50,30 50,35 100,35"
  expect tab.attribute(css(".period.off"), "style") == "left: 20%; width: 30%;"
  expect tab.attribute(css(".period.off .dot"), "style") == "top: 35%;"
  expect tab.is_visible("Last counted Feb 20")
  expect tab.texts(css(".scale span")) == ["$100", "$0"]
  tab.click("Count of Feb 14: Agrees")
  expect tab.is_visible("The purse agreed to the cent")
}

test "a regular entry that has fallen due is offered, and only saved if she saves it" {
  tab = open_diary()
  for on in [1, 8, 15] { enter(tab, "Pocket money", feb(on), "", "15") }
  tab.click("Pocket money · $15.00 · Feb 22")
  tab.click("Cancel")
  expect standing(tab)[0] == "$55.00"
  for day in ["Feb 22", "Mar 1"] {
    tab.click("Pocket money · $15.00 · {day}")
    tab.click("Save")
  }

  expect standing(tab)[0] == "$25.00" and tab.count(css(".reminders")) == 0
}

test "a reminder isn't put down to her just because she paid last time" {
  tab = open_diary()
  for on in [1, 8] { enter_purchase(tab, feb(on), "Lunch", "8") }
  enter_outlay(tab, feb(15), "Lunch", "8")
  tab.click("Lunch · $8.00 · Feb 22")
  tab.click("Save")
  expect standing(tab) == ["$76.00", "$8.00", "0"]
}

test "whoever paid for each turn, a reminder opens as hers just if she paid for them all" {
  tab = open_diary()
  payers = [each("Purchase", "I paid"), each("Purchase", "I paid"), each("Purchase", "I paid")]
  for week, form in payers {
    enter(tab, form, feb(1 + 7 * week), "Lunch", "8", category: "Other")
  }

  tab.click("Lunch · $8.00 · Feb 22")
  expected = if payers.has("Purchase") { "Purchase" } else { "I paid" }
  expect tab.texts(css(".segmented [aria-pressed=true]")) == [expected]
}

test "a search finds an entry, which opens as itself" {
  tab = open_diary()
  enter_purchase(tab, feb(2), "Lunch", "8.40")
  enter_purchase(tab, feb(3), "Coat", "120")
  expect tab.is_visible("That's below zero. Is some money in missing?")
  tab.type("Search", "lunch")
  expect ledger_rows(tab) == ["Lunch No. 1 Feb 2 Food and drink Missing −$8.40 $91.60"]
  tab.click("Edit Lunch, No. 1")
  expect tab.value("Amount") == "8.40"
}

test "a page that's left open overnight moves on to the new day" {
  tab = open_diary()
  wait(16h)
  tab.click("Write an entry")
  expect tab.value(role(:field, "Date")) == "2027-03-02"
}

test "neither a reminder nor an earlier title fills in an estimate's amount" {
  (is_first_known, reminder, amount, titles): (Bool, Str, Str, List<Text>) = each(
    (true, "Groceries · $12.00 · Feb 27", "12.00", ["Groceries $12.00"]),
    (false, "Groceries · Feb 27", "", []),
  )

  var diary = opened_with(100.00)
  if is_first_known { buy(edit diary, jan(30), "Groceries", 12.00) }
  for on in [feb(6), feb(13), feb(20)] { estimate(edit diary, on, "Groceries", 15.37) }
  tab = open_with(diary)
  tab.click(reminder)
  expect tab.value("Amount") == amount
  tab.type("What was it?", "Groc")
  expect tab.texts(css("[role=option]")) == titles
}

test "a reminder is for the whole of a split receipt" {
  var diary = opened_with(100.00)
  for on in [feb(1), feb(8), feb(15)] { buy(edit diary, on, "Club", 8.00) }
  split(edit diary, 3, "Tea", 2.00)
  expect open_with(diary).texts(css(".reminders button")) == ["Club · $8.00 · Feb 22"]
}
