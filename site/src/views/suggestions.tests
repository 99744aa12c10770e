// How a suggestion is shown and approved. Each kind of slip has its own tests in suggestions/.
import test_tabs { BrowserTab, css, open_tab, role }
import ../rules/helpers { feb }
import ../steps {
  enter, enter_count, enter_outlay, enter_purchase, go_to, open_diary, pay_back, review_first,
  standing, verdicts,
}
import ./suggestions/shared { questions, with_supermarkets }

with test_tabs

fn with_a_mistyped_haircut() -> BrowserTab {
  tab = open_diary()
  enter_purchase(tab, feb(3), "Haircut", "21.50")
  enter_count(tab, feb(7), "87.50")
  tab
}

test "a suggestion changes nothing until it's approved" {
  tab = with_a_mistyped_haircut()
  expect questions(tab)[0] == "Was “Haircut” really $12.50?"
  review = css(".suggestion:first-of-type button")
  tab.click(review)
  expect tab.has_text(css("dialog"), "Change No. 1, “Haircut”, $21.50 on Feb 3, 2027, to $12.50.")
  tab.click("No, leave it")
  tab.click(review)
  tab.press("escape")
  tab.reload()
  expect verdicts(tab) == ["Feb 7 $9.00 over"]

  tab.click(review)
  tab.click("Approve")
  expect verdicts(tab) == ["Feb 7 Agrees"] and questions(tab).is_empty()
  expect tab.texts(css(".sum dd"))[2] == "−$12.50"
  expect tab.has_text(css(".working .alert"), "It was $9.00 over. On Mar 1 you approved this")

  tab.click("Undo")
  expect verdicts(tab) == ["Feb 7 $9.00 over"] and tab.count(css(".working .alert")) == 0
}

test "a near miss gets no suggestion" {
  tab = open_diary()
  enter_purchase(tab, feb(3), "Haircut", "21.50")
  enter_count(tab, feb(7), "87.51")
  expect questions(tab).is_empty()
    and tab.is_visible("Nothing in the diary explains it to the cent")
}

test "three suggestions are shown at first, and the rest on request" {
  tab = open_diary()
  for on in 2..=5 { enter_purchase(tab, feb(on), "Thing {on}", "{on}.12") }
  enter_count(tab, feb(7), "85.43")
  expect questions(tab).size == 3
  tab.click("Show 1 more")
  expect questions(tab)[3..] == ["Was “Thing 5” really $5.21?"]
}

test "an approval is shown with its own count, and no other" {
  tab = with_a_mistyped_haircut()
  review_first(tab)
  tab.click("Approve")
  expect tab.count(css(".approved")) == 1
  enter_count(tab, feb(9), "87.50")
  expect tab.count(css(".approved")) == 0
}

test "a change to who paid, a repayment or a count is put to her just as it's then made" {
  (cash, change, after): (Str, Str, List<Text>) = each(
    (
      "100",
      "Mark No. 2, “Lunch”, $8.88 on Feb 4, 2027, as paid by the guardian.",
      ["$100.00", "$27.76", "0"],
    ),
    (
      "83.35",
      "Mark No. 3, “Socks”, $7.77 on Feb 5, 2027, as paid from the purse.",
      ["$83.35", "$11.11", "0"],
    ),
    (
      "80.01",
      "Mark No. 1, “Hat”, $11.11 on Feb 2, 2027, as paid back on Feb 7, 2027.",
      ["$80.01", "$7.77", "0"],
    ),
    ("19.12", "Change the count of Feb 7, 2027 from $19.12 to $91.12.", ["$91.12", "$18.88", "0"]),
  )

  tab = open_diary()
  enter_outlay(tab, feb(2), "Hat", "11.11")
  enter_purchase(tab, feb(4), "Lunch", "8.88")
  enter_outlay(tab, feb(5), "Socks", "7.77")
  enter_count(tab, feb(3), "100")
  enter_count(tab, feb(7), cash)
  review_first(tab)
  expect tab.has_text(css("dialog"), change)
  tab.click("Approve")
  go_to(tab, "Diary")
  expect standing(tab) == after
}

test "an approval is refused if another tab has changed the entry meanwhile" {
  tab = with_a_mistyped_haircut()
  review_first(tab)
  other = open_tab("/")
  other.click("Edit Haircut, No. 1")
  other.type("Amount", "20")
  other.click("Save")
  tab.click("Approve")
  expect tab.is_visible("The diary has changed, and that no longer fits. Nothing was corrected.")
  expect verdicts(tab) == ["Feb 7 $7.50 over"]
}

test "an approval is refused if another tab has changed a later part of the duplicate" {
  tab = with_supermarkets([false, true], "76.60")
  review_first(tab)
  other = open_tab("/")
  other.click("Edit Toothpaste, No. 3")
  other.type("Note", "Mint")
  other.click("Save")
  tab.click("Approve")
  expect tab.is_visible("The diary has changed, and that no longer fits. Nothing was corrected.")
  expect tab.texts(css(".ledger tbody small"))
    == ["No. 1", "No. 2", "No. 3 · Split from No. 2 · Mint"]
}

test "an approval is refused if it would now clear a count that its dialog didn't give" {
  tab = open_diary(cash: "74.50")
  enter_count(tab, feb(5), "47.50")
  review_first(tab)
  expect tab.has_text(css("dialog"), "from $47.50 to $74.50. The count will then agree")
  enter_count(open_tab("/"), feb(9), "74.50")
  tab.click("Approve")
  expect tab.is_visible("The diary has changed, and that no longer fits. Nothing was corrected.")
  expect verdicts(tab) == ["Feb 9 $27.00 over", "Feb 5 $27.00 short"]
}

// The same socks are in the diary twice, No. 1 has been paid back, and the purse is short again.
fn with_socks_written_twice() -> BrowserTab {
  tab = open_diary()
  for _ in 0..2 { enter_outlay(tab, feb(2), "Socks", "12.99") }
  go_to(tab, "Owed to you")
  tab.click(css(".unpaid tbody tr:first-child input"))
  tab.click("Pay back $12.99")
  tab.type(role(:field, "Date"), "2027-02-03")
  tab.click("I've taken it")
  go_to(tab, "Diary")
  enter_count(tab, feb(4), "87.01")
  enter_count(tab, feb(9), "74.02")
  tab
}

test "an explanation pays for a lookalike only if she says that it's a different purchase" {
  tab = with_socks_written_twice()
  doubt = "No. 2 looks like No. 1, “Socks”, $12.99 on Feb 2, 2027. The purse would pay for both."
  expect questions(tab) == ["Did you already pay yourself back for “Socks”?"]
  expect tab.texts(css(".suggestion .alert")) == [doubt]
  tab.click("Review this fix")
  expect tab.has_text(css("dialog"), doubt)
  tab.click("No, leave it")
  expect tab.count(role(:button, "Approve")) == 0

  // To say that they're different isn't yet to approve.
  tab.click("Review this fix")
  tab.click("They're different")
  tab.click("No, leave it")
  expect verdicts(tab) == ["Feb 9 $12.99 short", "Feb 4 Agrees"]

  tab.click("Review this fix")
  tab.click("They're different")
  tab.click("Approve")
  go_to(tab, "Diary")
  expect standing(tab) == ["$74.02", "$0.00", "0"]
}

test "an explanation asks about the same socks four days apart, before it asks for approval" {
  tab = open_diary()
  enter_outlay(tab, feb(2), "Socks", "12.99")
  pay_back(tab, feb(7))
  enter_outlay(tab, feb(6), "Socks", "12.99")
  enter_count(tab, feb(8), "87.01")
  enter_count(tab, feb(13), "74.02")
  expect questions(tab) == ["Did you already pay yourself back for “Socks”?"]
  tab.click("Review this fix")
  expect tab.is_visible("Are these different purchases?")
  tab.click("They're different")
  tab.click("Approve")
  expect verdicts(tab) == ["Feb 13 Agrees", "Feb 8 Agrees"]
}

test "an approval is refused if another tab has paid for a lookalike meanwhile" {
  tab = open_diary()
  enter_outlay(tab, feb(2), "Socks", "12.99")
  enter_count(tab, feb(4), "100")
  enter_count(tab, feb(9), "87.01")
  tab.click("Review this fix")

  other = open_tab("/")
  enter_outlay(other, feb(1), "Socks", "12.99")
  go_to(other, "Owed to you")
  other.click(css(".unpaid tbody tr:first-child input"))
  other.click("Pay back $12.99")
  other.click("I haven't taken this already")
  other.click("I've taken it")

  tab.click("Approve")
  expect tab.is_visible("The diary has changed, and that no longer fits. Nothing was corrected.")
  expect verdicts(tab) == ["Feb 9 $12.99 short", "Feb 4 Agrees"]
}

test "her word about one lookalike doesn't cover another that turns up before she approves" {
  tab = open_diary()
  enter(tab, "Purchase", feb(2), "Hat", "12.99", category: "Clothes")
  enter_purchase(tab, feb(3), "Market", "12.99")
  enter_outlay(tab, feb(2), "Socks", "12.99")
  enter_count(tab, feb(4), "74.02")
  enter_count(tab, feb(8), "61.03")
  tab.click("Review this fix")
  tab.click("They're different")

  other = open_tab("/")
  other.click("Edit Market, No. 2")
  other.type("What was it?", "Socks")
  other.click("Save")

  tab.click("Approve")
  expect verdicts(tab) == ["Feb 8 $12.99 short", "Feb 4 Agrees"]
  expect tab.is_visible("The diary has changed, and that no longer fits. Nothing was corrected.")
}
