import test_tabs { BrowserTab, css, open_tab, role }
import ../rules/helpers {
  buy, count, day_of, feb, jan, lay_out, opened_with, receive, split, write,
}
import ../rules/money { Amount }
import ../steps {
  download_backup, enter, enter_count, enter_outlay, enter_purchase, enter_with_receipt, fill_entry,
  go_to, ledger_rows, offer_backup, open_diary, open_with, pay_back, review_first, standing,
  verdicts,
}

with test_tabs

fn questions(tab: BrowserTab) -> List<Text> { tab.texts(css(".suggestion h3")) }

fn with_a_mistyped_haircut() -> BrowserTab {
  tab = open_diary()
  enter_purchase(tab, feb(3), "Haircut", "21.50")
  enter_count(tab, feb(7), "87.50")
  tab
}

test "a suggestion changes nothing until it's approved" {
  tab = with_a_mistyped_haircut()
  expect questions(tab)[0] == "Was “Haircut” really $12.50?"
  review = css(".suggestion:first-of-type button")
  tab.click(review)
  expect tab.has_text(css("dialog"), "Change No. 1, “Haircut”, $21.50 on Feb 3, 2027, to $12.50.")
  tab.click("No, leave it")
  tab.click(review)
  tab.press("escape")
  tab.reload()
  expect verdicts(tab) == ["Feb 7 $9.00 over"]

  tab.click(review)
  tab.click("Approve")
  expect verdicts(tab) == ["Feb 7 Agrees"] and questions(tab).is_empty()
  expect tab.texts(css(".sum dd"))[2] == "−$12.50"
  expect tab.has_text(css(".working .alert"), "It was $9.00 over. On Mar 1 you approved this")

  tab.click("Undo")
  expect verdicts(tab) == ["Feb 7 $9.00 over"] and tab.count(css(".working .alert")) == 0
}

test "an approval is refused if another tab has changed the entry meanwhile" {
  tab = with_a_mistyped_haircut()
  review_first(tab)
  other = open_tab("/")
  other.click("Edit Haircut, No. 1")
  other.type("Amount", "20")
  other.click("Save")
  tab.click("Approve")
  expect tab.is_visible("The diary has changed, and that no longer fits. Nothing was corrected.")
  expect verdicts(tab) == ["Feb 7 $7.50 over"]
}

test "a duplicate and a missed week are offered together, and the added entry has no receipt" {
  tab = open_diary()
  enter(tab, "Pocket money", feb(1), "", "15")
  enter(tab, "Pocket money", feb(8), "", "15")
  enter_purchase(tab, feb(12), "Lunch", "8.88")
  enter_purchase(tab, feb(12), "Lunch", "8.88")
  enter_count(tab, feb(16), "46.12")
  expect questions(tab) == ["Was “Lunch” written down twice?", "Was “Pocket money” left out?"]
  tab.click("Review these together")
  expect tab.has_text(
    css("dialog"),
    "Delete No. 4, “Lunch”, $8.88 on Feb 12, 2027, as a duplicate of No. 3. Add “Pocket money”, $15.00 on Feb 15, 2027, with no receipt.",
  )
  tab.click("Approve")
  expect tab.texts(css(".ledger tbody tr"))[2..] == [
    "Lunch No. 3 Feb 12 Missing −$8.88 $61.12",
    "Pocket money No. 5 Feb 15 Missing −$15.00 $46.12",
  ]
}

test "a purchase that she really paid for becomes owed to her" {
  tab = open_diary()
  enter_purchase(tab, feb(3), "Lunch", "8.88")
  enter_count(tab, feb(7), "100")
  expect questions(tab)
    == ["Did you pay for “Lunch” yourself?", "Did “Lunch” come after the count of Feb 7?"]
  review_first(tab)
  tab.click("Approve")
  go_to(tab, "Diary")
  expect standing(tab) == ["$100.00", "$8.88", "0"]
}

test "swapped digits are found in something that she has been paid back for" {
  tab = open_diary()
  enter_outlay(tab, feb(2), "Hat", "21.50")
  pay_back(tab, feb(3))
  enter_count(tab, feb(7), "87.50")
  expect questions(tab)[0] == "Was “Hat” really $12.50?"
  review_first(tab)
  expect tab.has_text(
    css("dialog"),
    "Change No. 1, “Hat”, $21.50 on Feb 2, 2027, and its repayment on Feb 3, 2027, to $12.50.",
  )
  tab.click("Approve")
  go_to(tab, "Diary")
  expect standing(tab) == ["$87.50", "$0.00", "0"]
}

test "a near miss gets no suggestion" {
  tab = open_diary()
  enter_purchase(tab, feb(3), "Haircut", "21.50")
  enter_count(tab, feb(7), "87.51")
  expect questions(tab).is_empty()
    and tab.is_visible("Nothing in the diary explains it to the cent")
}

test "three suggestions are shown at first, and the rest on request" {
  tab = open_diary()
  for on in 2..=5 { enter_purchase(tab, feb(on), "Thing {on}", "{on}.12") }
  enter_count(tab, feb(7), "85.43")
  expect questions(tab).size == 3
  tab.click("Show 1 more")
  expect questions(tab)[3..] == ["Was “Thing 5” really $5.21?"]
}

test "an approval is shown with its own count, and no other" {
  tab = with_a_mistyped_haircut()
  review_first(tab)
  tab.click("Approve")
  expect tab.count(css(".approved")) == 1
  enter_count(tab, feb(9), "87.50")
  expect tab.count(css(".approved")) == 0
}

test "a change to who paid, a repayment or a count is put to her just as it's then made" {
  (cash, change, after): (Str, Str, List<Text>) = each(
    (
      "100",
      "Mark No. 2, “Lunch”, $8.88 on Feb 4, 2027, as paid by the guardian.",
      ["$100.00", "$27.76", "0"],
    ),
    (
      "83.35",
      "Mark No. 3, “Socks”, $7.77 on Feb 5, 2027, as paid from the purse.",
      ["$83.35", "$11.11", "0"],
    ),
    (
      "80.01",
      "Mark No. 1, “Hat”, $11.11 on Feb 2, 2027, as paid back on Feb 7, 2027.",
      ["$80.01", "$7.77", "0"],
    ),
    ("19.12", "Change the count of Feb 7, 2027 from $19.12 to $91.12.", ["$91.12", "$18.88", "0"]),
  )

  tab = open_diary()
  enter_outlay(tab, feb(2), "Hat", "11.11")
  enter_purchase(tab, feb(4), "Lunch", "8.88")
  enter_outlay(tab, feb(5), "Socks", "7.77")
  enter_count(tab, feb(3), "100")
  enter_count(tab, feb(7), cash)
  review_first(tab)
  expect tab.has_text(css("dialog"), change)
  tab.click("Approve")
  go_to(tab, "Diary")
  expect standing(tab) == after
}

// The same socks are in the diary twice, No. 1 has been paid back, and the purse is short again.
fn with_socks_written_twice() -> BrowserTab {
  tab = open_diary()
  for _ in 0..2 { enter_outlay(tab, feb(2), "Socks", "12.99") }
  go_to(tab, "Owed to you")
  tab.click(css(".unpaid tbody tr:first-child input"))
  tab.click("Pay back $12.99")
  tab.type(role(:field, "Date"), "2027-02-03")
  tab.click("I've taken it")
  go_to(tab, "Diary")
  enter_count(tab, feb(4), "87.01")
  enter_count(tab, feb(9), "74.02")
  tab
}

test "an explanation pays for a lookalike only if she says that it's a different purchase" {
  tab = with_socks_written_twice()
  doubt = "No. 2 looks like No. 1, “Socks”, $12.99 on Feb 2, 2027. The purse would pay for both."
  expect questions(tab) == ["Did you already pay yourself back for “Socks”?"]
  expect tab.texts(css(".suggestion .alert")) == [doubt]
  tab.click("Review this fix")
  expect tab.has_text(css("dialog"), doubt)
  tab.click("No, leave it")
  expect tab.count(role(:button, "Approve")) == 0

  // To say that they're different isn't yet to approve.
  tab.click("Review this fix")
  tab.click("They're different")
  tab.click("No, leave it")
  expect verdicts(tab) == ["Feb 9 $12.99 short", "Feb 4 Agrees"]

  tab.click("Review this fix")
  tab.click("They're different")
  tab.click("Approve")
  go_to(tab, "Diary")
  expect standing(tab) == ["$74.02", "$0.00", "0"]
}

test "an approval is refused if another tab has paid for a lookalike meanwhile" {
  tab = open_diary()
  enter_outlay(tab, feb(2), "Socks", "12.99")
  enter_count(tab, feb(4), "100")
  enter_count(tab, feb(9), "87.01")
  tab.click("Review this fix")

  other = open_tab("/")
  enter_outlay(other, feb(1), "Socks", "12.99")
  go_to(other, "Owed to you")
  other.click(css(".unpaid tbody tr:first-child input"))
  other.click("Pay back $12.99")
  other.click("I haven't taken this already")
  other.click("I've taken it")

  tab.click("Approve")
  expect tab.is_visible("The diary has changed, and that no longer fits. Nothing was corrected.")
  expect verdicts(tab) == ["Feb 9 $12.99 short", "Feb 4 Agrees"]
}

test "her word about one lookalike doesn't cover another that turns up before she approves" {
  tab = open_diary()
  enter(tab, "Purchase", feb(2), "Hat", "12.99", category: "Clothes")
  enter_purchase(tab, feb(3), "Market", "12.99")
  enter_outlay(tab, feb(2), "Socks", "12.99")
  enter_count(tab, feb(4), "74.02")
  enter_count(tab, feb(8), "61.03")
  tab.click("Review this fix")
  tab.click("They're different")

  other = open_tab("/")
  other.click("Edit Market, No. 2")
  other.type("What was it?", "Socks")
  other.click("Save")

  tab.click("Approve")
  expect verdicts(tab) == ["Feb 8 $12.99 short", "Feb 4 Agrees"]
  expect tab.is_visible("The diary has changed, and that no longer fits. Nothing was corrected.")
}

test "an explanation asks about the same socks four days apart, before it asks for approval" {
  tab = open_diary()
  enter_outlay(tab, feb(2), "Socks", "12.99")
  pay_back(tab, feb(7))
  enter_outlay(tab, feb(6), "Socks", "12.99")
  enter_count(tab, feb(8), "87.01")
  enter_count(tab, feb(13), "74.02")
  expect questions(tab) == ["Did you already pay yourself back for “Socks”?"]
  tab.click("Review this fix")
  expect tab.is_visible("Are these different purchases?")
  tab.click("They're different")
  tab.click("Approve")
  expect verdicts(tab) == ["Feb 13 Agrees", "Feb 8 Agrees"]
}

test "a duplicate's receipt or signature goes to the twin that stays" {
  (form, category, tick, proof_name) = each(
    ("Purchase", "Clothes", "I have the receipt", "receipt"),
    ("Pocket money", "", "Daniel signed for it", "signature"),
  )

  tab = open_diary()
  enter(tab, form, feb(6), "Scarf", "8.40", category: category)
  tab.click("Write an entry")
  fill_entry(tab, form, feb(8), "Scarf", "8.40", category: category)
  tab.click(tick)
  tab.click("Save")
  enter_count(tab, feb(7), "91.60")
  enter_count(tab, feb(14), "91.60")
  review_first(tab)
  change = "Delete No. 2, “Scarf”, $8.40 on Feb 8, 2027, as a duplicate of No. 1. No. 1 gets its {proof_name}."
  expect tab.has_text(css("dialog"), change)
  tab.click("Approve")
  expect verdicts(tab) == ["Feb 14 Agrees", "Feb 7 Agrees"]
    and tab.has_text(css(".approved"), change)

  go_to(tab, "Report")
  expect tab.texts(css(".categories tfoot")) == ["All spending $0.00 $8.40"]
  expect tab.texts(css(".corrections li"))
    == ["The count of Feb 14, 2027 was $8.40 over. Approved on Mar 1, 2027: {change}"]
}

test "a misplaced decimal point is put right" {
  (typed, shown) = each(("125", "$125.00"), ("1250", "$1,250.00"), ("1.25", "$1.25"))
  tab = open_diary(cash: "200")
  enter_purchase(tab, feb(2), "Chemist", typed)
  enter_count(tab, feb(7), "187.50")
  expect tab.texts(css(".suggestion li")) == [
    "Was “Chemist” really $12.50? No. 1, on Feb 2, is written as {shown}, which has the decimal point in another place.",
  ]
  tab.click("Review this fix")
  tab.click("Approve")
  expect verdicts(tab) == ["Feb 7 Agrees"]
}

// The screens of the two latest counts.
const later_count = ".count-list li:first-child a"
const earlier_count = ".count-list li:nth-child(2) a"

test "a miscount is on both screens, and its dialog and its correction give both differences" {
  (screen, both) = each(
    (
      later_count,
      "The count of Feb 7, 2027 was $10.00 over, and the one before, of Feb 7, 2027, was $10.00 short.",
    ),
    (
      earlier_count,
      "The count of Feb 7, 2027 was $10.00 short, and the next, of Feb 7, 2027, was $10.00 over.",
    ),
  )

  tab = open_diary()
  for cash in ["90", "100"] { enter_count(tab, feb(7), cash) }
  tab.click(css(screen))
  expect questions(tab) == ["Did you really count $100.00 on Feb 7?"]
  tab.click("Review this fix")
  change = "Change the count of Feb 7, 2027 from $90.00 to $100.00."
  expect tab.has_text(css("dialog"), "{change} {both} Both will then agree")
  tab.click("Approve")
  expect verdicts(tab) == ["Feb 7 Agrees", "Feb 7 Agrees"]
  for either in [later_count, earlier_count] {
    tab.click(css(either))
    expect tab.texts(css(".approved")) == ["{both} On Mar 1 you approved this: {change}"]
  }

  go_to(tab, "Report")
  expect tab.texts(css(".corrections li")) == ["{both} Approved on Mar 1, 2027: {change}"]
  expect not tab.is_visible("Counts changed by hand")
}

test "an approval is refused if it would now clear a count that its dialog didn't give" {
  tab = open_diary(cash: "74.50")
  enter_count(tab, feb(5), "47.50")
  review_first(tab)
  expect tab.has_text(css("dialog"), "from $47.50 to $74.50. The count will then agree")
  enter_count(open_tab("/"), feb(9), "74.50")
  tab.click("Approve")
  expect tab.is_visible("The diary has changed, and that no longer fits. Nothing was corrected.")
  expect verdicts(tab) == ["Feb 9 $27.00 over", "Feb 5 $27.00 short"]
}

// The purse was counted on December 31, and found short by the price of the scarf.
fn with_a_scarf(on: Int) -> BrowserTab {
  tab = open_diary(on: day_of(2026, 12, 20))
  enter_purchase(tab, on, "Scarf", "8.40")
  enter_count(tab, day_of(2026, 12, 31), "91.60")
  tab
}

const move_the_scarf = "Did “Scarf” come before the count of Dec 31, 2026?"
const change_the_count = "Did you really count $100.00 on Dec 31, 2026?"

test "a move that clears two counts is first on both screens, and is in both years' reports" {
  tab = with_a_scarf(jan(2))
  enter_count(tab, jan(10), "91.60")
  expect verdicts(tab) == ["Jan 10 $8.40 over", "Dec 31, 2026 $8.40 short"]
  expect questions(tab) == [move_the_scarf, change_the_count, "Did you pay for “Scarf” yourself?"]
  tab.click(css(earlier_count))
  expect questions(tab) == [move_the_scarf, change_the_count]

  review_first(tab)
  change = "Move No. 1, “Scarf”, $8.40 on Jan 2, 2027, to Dec 31, 2026, just before the count that found $91.60."
  both = "The count of Dec 31, 2026 was $8.40 short, and the next, of Jan 10, 2027, was $8.40 over."
  expect tab.has_text(css("dialog"), "{change} {both}")
  tab.click("Approve")
  expect verdicts(tab) == ["Jan 10 Agrees", "Dec 31, 2026 Agrees"]

  go_to(tab, "Report")
  expect tab.is_visible("Nothing was spent in this year.")
  expect tab.texts(css(".corrections li")) == ["{both} Approved on Mar 1, 2027: {change}"]
  tab.type("Year", "2026")
  expect tab.texts(css(".categories tfoot")) == ["All spending $8.40 $8.40"]
  expect tab.texts(css(".corrections li")) == ["{both} Approved on Mar 1, 2027: {change}"]
}

test "an entry is moved from seven days away, and not from eight" {
  (on, expected): (Int, List<Text>) =
    each((jan(7), [move_the_scarf, change_the_count]), (jan(8), [change_the_count]))
  tab = with_a_scarf(on)
  enter_count(tab, jan(10), "91.60")
  tab.click(css(earlier_count))
  expect questions(tab) == expected
}

test "a move is suggested if there's no next count, but not if it would alter that one's difference" {
  tab = with_a_scarf(jan(2))
  expect questions(tab) == [move_the_scarf]
  enter_count(tab, jan(10), "90")
  expect questions(tab).is_empty()
  tab.click(css(earlier_count))
  expect questions(tab).is_empty()
}

test "a lunch that's written again six days later is a duplicate, unless there's a third" {
  tab = open_diary()
  for on in [2, 8] { enter_purchase(tab, feb(on), "Lunch", "9.50") }
  enter_count(tab, feb(14), "90.50")
  tab.click("Show 1 more")
  mix_up = "Did you pay for “Lunch” yourself?"
  others: List<Text> = [mix_up, mix_up, "Did “Lunch” come after the count of Feb 14?"]
  expect questions(tab) == ["Was “Lunch” written down twice?"] + others
  expect tab.texts(css(".suggestion p")).map(evidence => evidence.first_bytes(5))
    == ["No. 2", "No. 1", "No. 2", "No. 2"]
  review_first(tab)
  expect tab.has_text(
    css("dialog"),
    "Delete No. 2, “Lunch”, $9.50 on Feb 8, 2027, as a duplicate of No. 1.",
  )
  tab.click("No, leave it")

  go_to(tab, "Diary")
  enter_purchase(tab, feb(22), "Lunch", "9.50")
  go_to(tab, "Counts")
  expect questions(tab) == others
}

test "a count that's short by all that she's owed suggests that she took it all" {
  tab = open_diary()
  enter_outlay(tab, feb(2), "Socks", "12.99")
  enter_outlay(tab, feb(3), "Hat", "8")
  enter_count(tab, feb(7), "79.01")
  expect questions(tab) == ["Did you already pay yourself back for these 2 purchases?"]
  expect tab.has_text(css(".suggestion p"), "comes to just that amount: “Socks”, “Hat”.")
  review_first(tab)
  expect tab.has_text(
    css("dialog"),
    "Mark No. 1, “Socks”, $12.99 on Feb 2, 2027, as paid back on Feb 7, 2027. Mark No. 2, “Hat”, $8.00 on Feb 3, 2027, as paid back on Feb 7, 2027.",
  )
  tab.click("Approve")
  go_to(tab, "Diary")
  expect standing(tab) == ["$79.01", "$0.00", "0"]
}

test "a fare that was missed on a set weekday is added, or else both of the week's are" {
  tuesday = "Add “Bus”, $3.20 on Feb 2, 2027, with no receipt."
  friday = "Add “Bus”, $3.20 on Feb 5, 2027, with no receipt."
  has_tuesday = each(true, false)
  var diary = opened_with(200.00)
  for on in [5, 8, 12, 15, 19, 22, 26, 29] { buy(edit diary, jan(on), "Bus", 3.20) }
  count(edit diary, jan(31), 174.40)
  tab = open_with(diary)
  if has_tuesday { enter_purchase(tab, feb(2), "Bus", "3.20") }
  enter_count(tab, feb(7), "168")
  expect verdicts(tab)[0] == if has_tuesday { "Feb 7 $3.20 short" } else { "Feb 7 $6.40 short" }
  expect tab.count(css(".suggestion")) == 1
  expect tab.texts(css(".suggestion p")).last()
    == "It isn't on Feb 5, but is on that weekday in 4 of the 4 weeks before, when it has cost $3.20."
  review_first(tab)
  changes = if has_tuesday { "{friday}" } else { "{tuesday} {friday}" }
  expect tab.texts(css("dialog p"))[0].starts_with("{changes} The count will then agree")
  tab.click("Approve")
  expect ledger_rows(tab)
    == ["Bus No. 9 Feb 2 Missing −$3.20 $171.20", "Bus No. 10 Feb 5 Missing −$3.20 $168.00"]
}

fn with_groceries_on_saturdays(counted: Str) -> BrowserTab {
  var diary = opened_with(200.00)
  prices: List<Amount> = [12.00, 18.50, 14.25, 16.10]
  for week, price in prices { buy(edit diary, jan(9) + 7 * week, "Groceries", price) }
  count(edit diary, jan(31), 139.15)
  tab = open_with(diary)
  enter_count(tab, feb(7), counted)
  tab
}

const worked_back = "The $15.37 is an estimate, worked back from the count."

test "a price that varies is added as an estimate, and is no price for the next week" {
  tab = with_groceries_on_saturdays("123.78")
  expect tab.texts(css(".suggestion li")) == [
    "Was “Groceries” left out? It comes every week and is in the diary 4 times, but not around Feb 6. {worked_back}",
  ]
  review_first(tab)
  change = "Add “Groceries”, $15.37 on Feb 6, 2027, with no receipt. {worked_back}"
  expect tab.has_text(css("dialog"), change)
  tab.click("Approve")
  expect ledger_rows(tab) == ["Groceries No. 5 Estimated Feb 6 Missing −$15.37 $123.78"]
  go_to(tab, "Report")
  for _ in 0..2 {
    expect tab.texts(css(".categories tfoot")) == ["All spending $76.22 $76.22"]
    expect tab.has_text(css(".estimates"), "$15.37 is estimated")
    expect tab.has_text(css(".corrections li"), change)
    tab.click("List every entry")
  }

  go_to(tab, "Diary")
  enter_count(tab, feb(14), "108.41")
  expect tab.texts(css(".suggestion p"))
    == ["It comes every week and is in the diary 5 times, but not around Feb 13. {worked_back}"]
}

test "a shortfall above every price isn't estimated, nor is one that an earlier price fits" {
  expect questions(with_groceries_on_saturdays("120.64")).is_empty()
  tab = with_groceries_on_saturdays("124.90")
  expect questions(tab) == ["Was “Groceries” left out?"]
  review_first(tab)
  expect tab.has_text(
    css("dialog"),
    "Add “Groceries”, $14.25 on Feb 6, 2027, with no receipt. The count will",
  )
  tab.click("Approve")
  expect ledger_rows(tab) == ["Groceries No. 5 Feb 6 Missing −$14.25 $124.90"]
}

test "she's asked if she paid for either of two lookalikes, after the duplicate" {
  tab = open_diary()
  for title in ["Shirt", "Slippers"] {
    enter(tab, "Purchase", feb(2), title, "15", category: "Clothes")
  }

  enter_count(tab, feb(14), "85")
  expect questions(tab) == [
    "Was “Slippers” written down twice?",
    "Did you pay for “Shirt” yourself?",
    "Did you pay for “Slippers” yourself?",
  ]
  tab.click(css(".suggestion:last-of-type button"))
  tab.click("Approve")
  expect verdicts(tab) == ["Feb 14 Agrees"]
  go_to(tab, "Report")
  expect tab.texts(css(".categories tfoot")) == ["All spending $30.00 $30.00"]
  go_to(tab, "Diary")
  expect standing(tab) == ["$85.00", "$15.00", "0"]

  // The purse still doesn't pay for both without her word.
  go_to(tab, "Owed to you")
  tab.click("Pay it all back")
  expect tab.is_visible("These are different purchases")
}

test "she's asked if she paid for either of two fares that are three days apart" {
  tab = open_diary()
  for on in [2, 5] { enter_purchase(tab, feb(on), "Bus", "3.20") }
  enter_count(tab, feb(14), "96.80")
  mix_up = "Did you pay for “Bus” yourself?"
  expect questions(tab) == ["Was “Bus” written down twice?", mix_up, mix_up]
  expect tab.texts(css(".suggestion p")).map(evidence => evidence.first_bytes(5))
    == ["No. 2", "No. 1", "No. 2"]
}

test "one repayment that she didn't write is suggested, though she's owed for a hat too" {
  tab = open_diary()
  enter_outlay(tab, feb(2), "Socks", "12.99")
  enter_outlay(tab, feb(3), "Hat", "8")
  enter_count(tab, feb(7), "87.01")
  expect questions(tab)
    == ["Was “Socks” paid for from the purse?", "Did you already pay yourself back for “Socks”?"]
  tab.click(css(".suggestion:last-of-type button"))
  tab.click("Approve")
  go_to(tab, "Report")
  expect tab.texts(css(".guardian dd")) == ["$0.00", "+$20.99", "−$12.99", "$8.00"]
}

test "an extra visit that's split under one title doesn't move the regular one" {
  var diary = opened_with(200.00, on: day_of(2026, 10, 1))
  for on in [day_of(2026, 10, 5), day_of(2026, 11, 5), day_of(2026, 12, 5), jan(5)] {
    buy(edit diary, on, "Chemist", 15.00)
  }

  split(edit diary, buy(edit diary, jan(20), "Chemist", 9.00), "Chemist", 4.00)
  count(edit diary, jan(31), 131.00)
  tab = open_with(diary)
  expect tab.texts(css(".reminders button")) == ["Chemist · $15.00 · Feb 5"]
  enter_count(tab, feb(10), "116")
  expect questions(tab) == ["Was “Chemist” left out?"]
  review_first(tab)
  expect tab.has_text(
    css("dialog"),
    "Add “Chemist”, $15.00 on Feb 5, 2027, with no receipt. The count will",
  )
}

// Approves the suggestion at this position, from 1, and expects its dialog to give these changes.
fn approve(tab: BrowserTab, position: Int, changes: Str) {
  tab.click(css(".suggestion:nth-of-type({position}) button"))
  expect tab.texts(css("dialog p"))
    == ["{changes} The count will then agree, and the report will list this correction."]
  tab.click("Approve")
  expect verdicts(tab)[0].ends_with("Agrees") and tab.has_text(css(".approved"), changes)
}

test "a count that's short by a split receipt offers both of its mix-ups, for every part" {
  (position, mark) = each((1, "as paid from the purse"), (2, "as paid back on Feb 7, 2027"))
  var diary = opened_with(100.00)
  split(edit diary, lay_out(edit diary, feb(3), "Coat", 49.99), "Scarf", 9.99)
  write(edit diary, feb(2), "Taxi", 11.00, :outlay(:travel))
  tab = open_with(diary)
  enter_count(tab, feb(7), "50.01")
  expect questions(tab)
    == ["Was “Coat” paid for from the purse?", "Did you already pay yourself back for “Coat”?"]
  expect tab.texts(css(".suggestion p"))[position - 1]
    .starts_with("No. 1 and No. 2 (one split receipt), on Feb 3, are for just that amount.")
  approve(
    tab,
    position,
    "Mark No. 1, “Coat”, $40.00 on Feb 3, 2027, {mark}. Mark No. 2, “Scarf”, $9.99 on Feb 3, 2027, {mark}.",
  )
  go_to(tab, "Diary")
  expect standing(tab) == ["$50.01", "$11.00", "0"]
}

// Each copy of the supermarket's receipt says whether it has toothpaste split off.
fn with_supermarkets(are_split: [Bool], counted: Str) -> BrowserTab {
  var diary = opened_with(100.00)
  for is_split in are_split {
    number = buy(edit diary, feb(2), "Supermarket", 23.40)
    if is_split { split(edit diary, number, "Toothpaste", 3.15) }
  }

  tab = open_with(diary)
  enter_count(tab, feb(7), counted)
  tab
}

test "a receipt that's written twice is a duplicate, whichever copy is split" {
  (are_split, evidence, changes): (List<Bool>, Str, Str) = each(
    (
      [true, false],
      "No. 3 looks just like No. 1 and No. 2 (one split receipt), “Supermarket”, $23.40 on Feb 2, 2027.",
      "Delete No. 3, “Supermarket”, $23.40 on Feb 2, 2027, as a duplicate of No. 1 and No. 2 (one split receipt).",
    ),
    (
      [false, true],
      "No. 2 and No. 3 (one split receipt) look just like No. 1, “Supermarket”, $23.40 on Feb 2, 2027.",
      "Delete No. 2, “Supermarket”, $20.25 on Feb 2, 2027, as part of a duplicate of No. 1. Delete No. 3, “Toothpaste”, $3.15 on Feb 2, 2027, as part of a duplicate of No. 1.",
    ),
  )

  tab = with_supermarkets(are_split, "76.60")
  expect tab.texts(css(".suggestion:first-of-type li"))
    == ["Was “Supermarket” written down twice? {evidence}"]
  approve(tab, 1, changes)
  go_to(tab, "Report")
  expect tab.texts(css(".categories tfoot")) == ["All spending $23.40 $23.40"]
  expect tab.has_text(css(".corrections li"), changes)
}

test "one suggestion marks both parts of a split receipt as paid by her" {
  tab = with_supermarkets([true], "100")
  expect questions(tab) == [
    "Did you pay for “Supermarket” yourself?",
    "Did “Supermarket” come after the count of Feb 7?",
  ]
  approve(
    tab,
    1,
    "Mark No. 1, “Supermarket”, $20.25 on Feb 2, 2027, as paid by the guardian. Mark No. 2, “Toothpaste”, $3.15 on Feb 2, 2027, as paid by the guardian.",
  )
  go_to(tab, "Diary")
  expect standing(tab) == ["$100.00", "$23.40", "0"]
}

test "a duplicate's receipt goes to every part of its twin, and a backup keeps that correction" {
  var diary = opened_with(100.00)
  split(edit diary, lay_out(edit diary, feb(3), "Coat", 49.99), "Scarf", 9.99)
  tab = open_with(diary)
  enter_with_receipt(tab, feb(3), "Coat", "49.99", "Clothes")
  enter_count(tab, feb(14), "100")
  changes = "Delete No. 3, “Coat”, $49.99 on Feb 3, 2027, as a duplicate of No. 1 and No. 2 (one split receipt). No. 1 gets its receipt. No. 2 gets its receipt."
  approve(tab, 1, changes)

  phone = open_tab("/", browser: "phone")
  offer_backup(phone, download_backup(tab))
  phone.click("Restore it")
  go_to(phone, "Report")
  expect phone.texts(css(".categories tfoot")) == ["All spending $0.00 $49.99"]
  expect phone.has_text(css(".corrections li"), changes)
}

test "a split receipt is moved across a count as one, and one correction gives both moves" {
  tab = with_supermarkets([true], "100")
  expect questions(tab)[1] == "Did “Supermarket” come after the count of Feb 7?"
  place = "to Feb 7, 2027, just after the count that found $100.00."
  changes = "Move No. 1, “Supermarket”, $20.25 on Feb 2, 2027, {place} Move No. 2, “Toothpaste”, $3.15 on Feb 2, 2027, {place}"
  approve(tab, 2, changes)
  go_to(tab, "Diary")
  expect ledger_rows(tab)[..3] == [
    "Toothpaste No. 2 · Split from No. 1 Feb 7 Gifts Missing −$3.15 $76.60",
    "Supermarket No. 1 Feb 7 Food and drink Missing −$20.25 $79.75",
    "Counted the purse Agrees Feb 7 Count $100.00",
  ]
  expect standing(tab) == ["$76.60", "$0.00", "0"]
  go_to(tab, "Report")
  expect tab.texts(css(".corrections li"))
    == ["The count of Feb 7, 2027 was $23.40 over. Approved on Mar 1, 2027: {changes}"]
}

test "Undo brings back every part of a duplicate, and takes its correction away" {
  tab = with_supermarkets([false, true], "76.60")
  review_first(tab)
  tab.click("Approve")
  expect tab.texts(css(".ledger tbody small")) == ["No. 1"]
  tab.click("Undo")
  expect tab.texts(css(".ledger tbody small")) == ["No. 1", "No. 2", "No. 3 · Split from No. 2"]
  expect verdicts(tab) == ["Feb 7 $23.40 over"]
  go_to(tab, "Report")
  expect tab.count(css(".corrections")) == 0
}

test "an approval is refused if another tab has changed a later part of the duplicate" {
  tab = with_supermarkets([false, true], "76.60")
  review_first(tab)
  other = open_tab("/")
  other.click("Edit Toothpaste, No. 3")
  other.type("Note", "Mint")
  other.click("Save")
  tab.click("Approve")
  expect tab.is_visible("The diary has changed, and that no longer fits. Nothing was corrected.")
  expect tab.texts(css(".ledger tbody small"))
    == ["No. 1", "No. 2", "No. 3 · Split from No. 2 · Mint"]
}

// What each suggestion's dialog says that it would change.
fn proposed_changes(tab: BrowserTab) -> List<Text> {
  List.filled_by(tab.count(css(".suggestion")), at => {
    tab.click(css(".suggestion:nth-of-type({at + 1}) button"))
    changes: Text = tab.texts(css("dialog p"))[0].cut_text(" The count will then agree").0
    tab.click("No, leave it")
    changes
  })
}

fn addition(title: Str, amount: Str, date: Str) -> Text {
  "Add “{title}”, {amount} on {date}, 2027, with no receipt."
}

test "three pairs at most are offered" {
  var diary = opened_with(100.00)
  for on in [jan(4), jan(11), jan(18), jan(25)] { receive(edit diary, on, 50.00) }
  count(edit diary, jan(31), 300.00)
  tab = open_with(diary)
  enter_count(tab, feb(23), "400")
  expect proposed_changes(tab) == ["Feb 8", "Feb 15", "Feb 22"].map(date => {
    "{addition("Allowance", "$50.00", "Feb 1")} {addition("Allowance", "$50.00", date)}"
  })

  expect tab.count(css(".suggestions > button")) == 0
}

test "a pair is tried only if no single missed entry fits" {
  has_haircuts = each(true, false)
  var diary = opened_with(200.00, on: day_of(2026, 12, 1))
  for on in [day_of(2026, 12, 21), jan(4), jan(18)] {
    write(edit diary, on, "Pocket money", 10.00, :purchase(:pocket_money))
  }

  if has_haircuts {
    for on in [day_of(2026, 12, 10), jan(10)] { buy(edit diary, on, "Haircut", 20.00) }
  }

  count(edit diary, jan(31), if has_haircuts { 130.00 } else { 170.00 })
  tab = open_with(diary)
  enter_count(tab, feb(20), if has_haircuts { "110" } else { "150" })
  pair =
    "{addition("Pocket money", "$10.00", "Feb 1")} {addition("Pocket money", "$10.00", "Feb 15")}"
  expect proposed_changes(tab)
    == [if has_haircuts { addition("Haircut", "$20.00", "Feb 10") } else { pair }]
}
