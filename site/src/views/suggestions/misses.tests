import test_tabs { BrowserTab, css }
import ../../rules/helpers { buy, count, day_of, feb, jan, opened_with, receive, split, write }
import ../../rules/money { Amount }
import ../../steps {
  enter, enter_count, enter_purchase, go_to, ledger_rows, open_diary, open_with, review_first,
  verdicts,
}
import ./shared { proposed_changes, questions }

with test_tabs

test "a duplicate and a missed week are offered together, and the added entry has no receipt" {
  tab = open_diary()
  enter(tab, "Pocket money", feb(1), "", "15")
  enter(tab, "Pocket money", feb(8), "", "15")
  enter_purchase(tab, feb(12), "Lunch", "8.88")
  enter_purchase(tab, feb(12), "Lunch", "8.88")
  enter_count(tab, feb(16), "46.12")
  expect questions(tab) == ["Was “Lunch” written down twice?", "Was “Pocket money” left out?"]
  tab.click("Review these together")
  expect tab.has_text(
    css("dialog"),
    "Delete No. 4, “Lunch”, $8.88 on Feb 12, 2027, as a duplicate of No. 3. Add “Pocket money”, $15.00 on Feb 15, 2027, with no receipt.",
  )
  tab.click("Approve")
  expect tab.texts(css(".ledger tbody tr"))[2..] == [
    "Lunch No. 3 Feb 12 Missing −$8.88 $61.12",
    "Pocket money No. 5 Feb 15 Missing −$15.00 $46.12",
  ]
}

fn addition(title: Str, amount: Str, date: Str) -> Text {
  "Add “{title}”, {amount} on {date}, 2027, with no receipt."
}

test "three pairs at most are offered" {
  var diary = opened_with(100.00)
  for on in [jan(4), jan(11), jan(18), jan(25)] { receive(edit diary, on, 50.00) }
  count(edit diary, jan(31), 300.00)
  tab = open_with(diary)
  enter_count(tab, feb(23), "400")
  expect proposed_changes(tab) == ["Feb 8", "Feb 15", "Feb 22"].map(date => {
    "{addition("Allowance", "$50.00", "Feb 1")} {addition("Allowance", "$50.00", date)}"
  })

  expect tab.count(css(".suggestions > button")) == 0
}

test "a pair is tried only if no single missed entry fits" {
  has_haircuts = each(true, false)
  var diary = opened_with(200.00, on: day_of(2026, 12, 1))
  for on in [day_of(2026, 12, 21), jan(4), jan(18)] {
    write(edit diary, on, "Pocket money", 10.00, :purchase(:pocket_money))
  }

  if has_haircuts {
    for on in [day_of(2026, 12, 10), jan(10)] { buy(edit diary, on, "Haircut", 20.00) }
  }

  count(edit diary, jan(31), if has_haircuts { 130.00 } else { 170.00 })
  tab = open_with(diary)
  enter_count(tab, feb(20), if has_haircuts { "110" } else { "150" })
  pair =
    "{addition("Pocket money", "$10.00", "Feb 1")} {addition("Pocket money", "$10.00", "Feb 15")}"
  expect proposed_changes(tab)
    == [if has_haircuts { addition("Haircut", "$20.00", "Feb 10") } else { pair }]
}

test "an extra visit that's split under one title doesn't move the regular one" {
  var diary = opened_with(200.00, on: day_of(2026, 10, 1))
  for on in [day_of(2026, 10, 5), day_of(2026, 11, 5), day_of(2026, 12, 5), jan(5)] {
    buy(edit diary, on, "Chemist", 15.00)
  }

  split(edit diary, buy(edit diary, jan(20), "Chemist", 9.00), "Chemist", 4.00)
  count(edit diary, jan(31), 131.00)
  tab = open_with(diary)
  expect tab.texts(css(".reminders button")) == ["Chemist · $15.00 · Feb 5"]
  enter_count(tab, feb(10), "116")
  expect questions(tab) == ["Was “Chemist” left out?"]
  review_first(tab)
  expect tab.has_text(
    css("dialog"),
    "Add “Chemist”, $15.00 on Feb 5, 2027, with no receipt. The count will",
  )
}

test "a fare that was missed on a set weekday is added, or else both of the week's are" {
  tuesday = "Add “Bus”, $3.20 on Feb 2, 2027, with no receipt."
  friday = "Add “Bus”, $3.20 on Feb 5, 2027, with no receipt."
  has_tuesday = each(true, false)
  var diary = opened_with(200.00)
  for on in [5, 8, 12, 15, 19, 22, 26, 29] { buy(edit diary, jan(on), "Bus", 3.20) }
  count(edit diary, jan(31), 174.40)
  tab = open_with(diary)
  if has_tuesday { enter_purchase(tab, feb(2), "Bus", "3.20") }
  enter_count(tab, feb(7), "168")
  expect verdicts(tab)[0] == if has_tuesday { "Feb 7 $3.20 short" } else { "Feb 7 $6.40 short" }
  expect tab.count(css(".suggestion")) == 1
  expect tab.texts(css(".suggestion p")).last()
    == "It isn't on Feb 5, but is on that weekday in 4 of the 4 weeks before, when it has cost $3.20."
  review_first(tab)
  changes = if has_tuesday { "{friday}" } else { "{tuesday} {friday}" }
  expect tab.texts(css("dialog p"))[0].starts_with("{changes} The count will then agree")
  tab.click("Approve")
  expect ledger_rows(tab)
    == ["Bus No. 9 Feb 2 Missing −$3.20 $171.20", "Bus No. 10 Feb 5 Missing −$3.20 $168.00"]
}

fn with_groceries_on_saturdays(counted: Str) -> BrowserTab {
  var diary = opened_with(200.00)
  prices: List<Amount> = [12.00, 18.50, 14.25, 16.10]
  for week, price in prices { buy(edit diary, jan(9) + 7 * week, "Groceries", price) }
  count(edit diary, jan(31), 139.15)
  tab = open_with(diary)
  enter_count(tab, feb(7), counted)
  tab
}

const worked_back = "The $15.37 is an estimate, worked back from the count."

test "a price that varies is added as an estimate, and is no price for the next week" {
  tab = with_groceries_on_saturdays("123.78")
  expect tab.texts(css(".suggestion li")) == [
    "Was “Groceries” left out? It comes every week and is in the diary 4 times, but not around Feb 6. {worked_back}",
  ]
  review_first(tab)
  change = "Add “Groceries”, $15.37 on Feb 6, 2027, with no receipt. {worked_back}"
  expect tab.has_text(css("dialog"), change)
  tab.click("Approve")
  expect ledger_rows(tab) == ["Groceries No. 5 Estimated Feb 6 Missing −$15.37 $123.78"]
  go_to(tab, "Report")
  for _ in 0..2 {
    expect tab.texts(css(".categories tfoot")) == ["All spending $76.22 $76.22"]
    expect tab.has_text(css(".estimates"), "$15.37 is estimated")
    expect tab.has_text(css(".corrections li"), change)
    tab.click("List every entry")
  }

  go_to(tab, "Diary")
  enter_count(tab, feb(14), "108.41")
  expect tab.texts(css(".suggestion p"))
    == ["It comes every week and is in the diary 5 times, but not around Feb 13. {worked_back}"]
}

test "a shortfall above every price isn't estimated, nor is one that an earlier price fits" {
  expect questions(with_groceries_on_saturdays("120.64")).is_empty()
  tab = with_groceries_on_saturdays("124.90")
  expect questions(tab) == ["Was “Groceries” left out?"]
  review_first(tab)
  expect tab.has_text(
    css("dialog"),
    "Add “Groceries”, $14.25 on Feb 6, 2027, with no receipt. The count will",
  )
  tab.click("Approve")
  expect ledger_rows(tab) == ["Groceries No. 5 Feb 6 Missing −$14.25 $124.90"]
}
