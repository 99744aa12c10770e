import test_tabs { BrowserTab, css, open_tab }
import ../steps {
  buy, count, download_backup, go_to, lay_out, offer_backup, open_diary, pay_back, standing,
}

with test_tabs

const replaces = "It will replace whatever is in this browser."

// What the question about restoring a backup says would be lost.
fn losses(tab: BrowserTab, backup: Str) -> Text {
  go_to(tab, "Settings")
  offer_backup(tab, backup)
  tab.texts(css("dialog p"))[0].cut_text(replaces).1?.trim() else panic("that isn't the question")
}

test "an older backup says what it would lose, and names the repayment that it lacks" {
  tab = open_diary()
  lay_out(tab, 2, "Socks", "12.99")
  backup = download_backup(tab)
  pay_back(tab, 5)
  buy(tab, 6, "Tea", "2")
  count(tab, 7, "85.01")
  expect losses(tab, backup)
    == "2 entries and 1 count would be lost or changed. It lacks the repayment of $12.99 for No. 1, “Socks”, on Feb 5, 2027. Don't take that again."
  tab.click("Cancel")
  go_to(tab, "Diary")
  expect standing(tab) == ["$85.01", "$0.00", "0"]
  expect losses(tab, download_backup(tab)) == "Nothing would be lost."
}

test "with no diary in the browser, the question says nothing of losses" {
  backup = download_backup(open_diary())
  phone = open_tab("/", browser: "phone")
  offer_backup(phone, backup)
  expect phone.texts(css("dialog p")) == ["It's Daniel's diary, with 0 entries. {replaces}"]
}
