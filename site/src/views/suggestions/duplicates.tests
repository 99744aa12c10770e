import test_tabs { css, open_tab }
import ../../rules/helpers { feb, lay_out, opened_with, split }
import ../../steps {
  download_backup, enter, enter_count, enter_purchase, enter_with_receipt, fill_entry, go_to,
  offer_backup, open_diary, open_with, review_first, verdicts,
}
import ./shared { approve, questions, with_supermarkets }

with test_tabs

test "a duplicate's receipt or signature goes to the twin that stays" {
  (form, category, tick, proof_name) = each(
    ("Purchase", "Clothes", "I have the receipt", "receipt"),
    ("Pocket money", "", "Daniel signed for it", "signature"),
  )

  tab = open_diary()
  enter(tab, form, feb(6), "Scarf", "8.40", category: category)
  tab.click("Write an entry")
  fill_entry(tab, form, feb(8), "Scarf", "8.40", category: category)
  tab.click(tick)
  tab.click("Save")
  enter_count(tab, feb(7), "91.60")
  enter_count(tab, feb(14), "91.60")
  review_first(tab)
  change = "Delete No. 2, “Scarf”, $8.40 on Feb 8, 2027, as a duplicate of No. 1. No. 1 gets its {proof_name}."
  expect tab.has_text(css("dialog"), change)
  tab.click("Approve")
  expect verdicts(tab) == ["Feb 14 Agrees", "Feb 7 Agrees"]
    and tab.has_text(css(".approved"), change)

  go_to(tab, "Report")
  expect tab.texts(css(".categories tfoot")) == ["All spending $0.00 $8.40"]
  expect tab.texts(css(".corrections li"))
    == ["The count of Feb 14, 2027 was $8.40 over. Approved on Mar 1, 2027: {change}"]
}

test "a lunch that's written again six days later is a duplicate, unless there's a third" {
  tab = open_diary()
  for on in [2, 8] { enter_purchase(tab, feb(on), "Lunch", "9.50") }
  enter_count(tab, feb(14), "90.50")
  tab.click("Show 1 more")
  mix_up = "Did you pay for “Lunch” yourself?"
  others: List<Text> = [mix_up, mix_up, "Did “Lunch” come after the count of Feb 14?"]
  expect questions(tab) == ["Was “Lunch” written down twice?"] + others
  expect tab.texts(css(".suggestion p")).map(evidence => evidence.first_bytes(5))
    == ["No. 2", "No. 1", "No. 2", "No. 2"]
  review_first(tab)
  expect tab.has_text(
    css("dialog"),
    "Delete No. 2, “Lunch”, $9.50 on Feb 8, 2027, as a duplicate of No. 1.",
  )
  tab.click("No, leave it")

  go_to(tab, "Diary")
  enter_purchase(tab, feb(22), "Lunch", "9.50")
  go_to(tab, "Counts")
  expect questions(tab) == others
}

test "a receipt that's written twice is a duplicate, whichever copy is split" {
  (are_split, evidence, changes): (List<Bool>, Str, Str) = each(
    (
      [true, false],
      "No. 3 looks just like No. 1 and No. 2 (one split receipt), “Supermarket”, $23.40 on Feb 2, 2027.",
      "Delete No. 3, “Supermarket”, $23.40 on Feb 2, 2027, as a duplicate of No. 1 and No. 2 (one split receipt).",
    ),
    (
      [false, true],
      "No. 2 and No. 3 (one split receipt) look just like No. 1, “Supermarket”, $23.40 on Feb 2, 2027.",
      "Delete No. 2, “Supermarket”, $20.25 on Feb 2, 2027, as part of a duplicate of No. 1. Delete No. 3, “Toothpaste”, $3.15 on Feb 2, 2027, as part of a duplicate of No. 1.",
    ),
  )

  tab = with_supermarkets(are_split, "76.60")
  expect tab.texts(css(".suggestion:first-of-type li"))
    == ["Was “Supermarket” written down twice? {evidence}"]
  approve(tab, 1, changes)
  go_to(tab, "Report")
  expect tab.texts(css(".categories tfoot")) == ["All spending $23.40 $23.40"]
  expect tab.has_text(css(".corrections li"), changes)
}

test "a duplicate's receipt goes to every part of its twin, and a backup keeps that correction" {
  var diary = opened_with(100.00)
  split(edit diary, lay_out(edit diary, feb(3), "Coat", 49.99), "Scarf", 9.99)
  tab = open_with(diary)
  enter_with_receipt(tab, feb(3), "Coat", "49.99", "Clothes")
  enter_count(tab, feb(14), "100")
  changes = "Delete No. 3, “Coat”, $49.99 on Feb 3, 2027, as a duplicate of No. 1 and No. 2 (one split receipt). No. 1 gets its receipt. No. 2 gets its receipt."
  approve(tab, 1, changes)

  phone = open_tab("/", browser: "phone")
  offer_backup(phone, download_backup(tab))
  phone.click("Restore it")
  go_to(phone, "Report")
  expect phone.texts(css(".categories tfoot")) == ["All spending $0.00 $49.99"]
  expect phone.has_text(css(".corrections li"), changes)
}

test "Undo brings back every part of a duplicate, and takes its correction away" {
  tab = with_supermarkets([false, true], "76.60")
  review_first(tab)
  tab.click("Approve")
  expect tab.texts(css(".ledger tbody small")) == ["No. 1"]
  tab.click("Undo")
  expect tab.texts(css(".ledger tbody small")) == ["No. 1", "No. 2", "No. 3 · Split from No. 2"]
  expect verdicts(tab) == ["Feb 7 $23.40 over"]
  go_to(tab, "Report")
  expect tab.count(css(".corrections")) == 0
}
