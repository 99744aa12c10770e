import test_tabs { BrowserTab, css, open_tab }
import ../rules/helpers { feb }
import ../steps {
  change_count, download_backup, enter_count, enter_outlay, enter_purchase, enter_split,
  enter_with_receipt, go_to, offer_backup, open_diary, pay_back, review_first, saved, standing,
}

with test_tabs

const replaces = "It will replace whatever is in this browser."

// What the question about restoring a backup says would be lost.
fn losses(tab: BrowserTab, backup: Str) -> Text {
  go_to(tab, "Settings")
  offer_backup(tab, backup)
  tab.texts(css("dialog p"))[0].cut_text(replaces).1?.trim() else panic("that isn't the question")
}

test "an older backup says what it would lose, and names the repayment that it lacks" {
  tab = open_diary()
  enter_outlay(tab, feb(2), "Socks", "12.99")
  backup = download_backup(tab)
  pay_back(tab, feb(5))
  enter_purchase(tab, feb(6), "Tea", "2")
  enter_count(tab, feb(7), "85.01")
  expect losses(tab, backup)
    == "2 entries and 1 count would be lost or changed. It lacks the repayment of $12.99 for No. 1, “Socks”, on Feb 5, 2027. Don't take that again."
  tab.click("Cancel")
  go_to(tab, "Diary")
  expect standing(tab) == ["$85.01", "$0.00", "0"]
  expect losses(tab, download_backup(tab)) == "Nothing would be lost."
}

test "with no diary in the browser, the question says nothing of losses" {
  backup = download_backup(open_diary())
  phone = open_tab("/", browser: "phone")
  offer_backup(phone, backup)
  expect phone.texts(css("dialog p")) == ["It's Daniel's diary, with 0 entries. {replaces}"]
}

type Change = entry | receipt | deletion | repayment | count | note | approval | recount | settings

fn Change.make(self, tab: BrowserTab) {
  go_to(tab, if self == :approval { "Counts" } else { "Diary" })
  match self {
    :entry => enter_purchase(tab, feb(9), "Tea", "2")
    :receipt => for step in ["Edit Hat, No. 1", "I have the receipt", "Save"] { tab.click(step) }
    :deletion => for step in ["Edit Hat, No. 1", "Delete"] { tab.click(step) }
    :repayment => pay_back(tab, feb(9))
    :count => enter_count(tab, feb(9), "50")
    :note => change_count(tab, "Note for the report", "Ann counted it too.")
    :approval => {
      review_first(tab)
      tab.click("Approve")
    }
    // The count ends up as it was, with two more lines about it.
    :recount => for cash in ["80", "91.12"] { change_count(tab, "Cash in the purse", cash) }
    :settings => {
      go_to(tab, "Settings")
      tab.type("Your name", "Maria")
      tab.click("Save")
    }
  }
}

table Change.loses(self) -> Str {
  :entry or :receipt => "1 entry and 0 counts would be lost or changed."
  :deletion          => "Nothing would be lost."
  :repayment         => "1 entry and 0 counts would be lost or changed. It lacks the repayment of $7.00 for No. 1, “Hat”, on Feb 9, 2027. Don't take that again."
  :count or :note    => "0 entries and 1 count would be lost or changed."
  :approval          => "0 entries and 0 counts would be lost or changed. The report would lose lines about approved corrections."
  :recount           => "0 entries and 0 counts would be lost or changed. The report would lose lines about counts changed by hand."
  :settings          => "Nothing would be lost but your settings, which it has differently."
}

fn with_a_hat_and_two_lunches() -> BrowserTab {
  tab = open_diary()
  enter_outlay(tab, feb(2), "Hat", "7")
  for _ in 0..2 { enter_purchase(tab, feb(3), "Lunch", "8.88") }
  enter_count(tab, feb(7), "91.12")
  tab
}

test "whatever was done since the backup, the question says what would be lost" {
  set_time_limit(120s)
  change = each(Change.all)
  tab = with_a_hat_and_two_lunches()
  Change.recount.make(tab)
  backup = download_backup(tab)
  change.make(tab)
  expect losses(tab, backup) == change.loses()
}

test "whatever another tab does while she's asked, her yes doesn't erase it" {
  set_time_limit(120s)
  change = each(Change.all)
  tab = with_a_hat_and_two_lunches()
  expect losses(tab, download_backup(tab)) == "Nothing would be lost."
  change.make(open_tab("/"))
  changed = saved(tab)
  tab.click("Restore it")
  is_untouched = saved(tab) == changed
  expect is_untouched
    and tab.is_visible("The diary has changed since you were asked. Nothing was restored.")
}

// An earlier version of the page wrote this, once a duplicate's receipt had gone to a split twin.
const split_twin_backup: [u8] = embed "split_twin_backup.json"

test "an old backup with a correction to a split receipt reads as it did, and loses nothing" {
  tab = open_tab("/")
  offer_backup(tab, split_twin_backup.utf8_lossy())
  tab.click("Restore it")
  go_to(tab, "Report")
  expect tab.texts(css(".categories tfoot")) == ["All spending $0.00 $23.40"]
  expect tab.texts(css(".corrections li")) == [
    "The count of Feb 20, 2027 was $23.40 over. Approved on Mar 1, 2027: Delete No. 3, “Supermarket”, $23.40 on Feb 9, 2027, as a duplicate of No. 1 and No. 2 (one split receipt). No. 1 gets its receipt. No. 2 gets its receipt.",
  ]
  expect download_backup(tab) == split_twin_backup.utf8_lossy().replace("\n", "")
}

test "that correction is still saved just as it was then" {
  tab = open_diary()
  enter_purchase(tab, feb(2), "Supermarket", "23.40")
  enter_split(tab, "Supermarket, No. 1", "Toothpaste", "3.15", "Health and care")
  enter_with_receipt(tab, feb(9), "Supermarket", "23.40", "Food and drink")
  for on in [7, 20] { enter_count(tab, feb(on), "76.60") }
  review_first(tab)
  tab.click("Approve")
  expect download_backup(tab) == split_twin_backup.utf8_lossy().replace("\n", "")
}
