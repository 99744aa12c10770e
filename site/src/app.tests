import json
import test_tabs { BrowserTab, css, open_tab, role }
import ./rules/diary { Diary }
import ./rules/helpers { book_of, buy, count, day_of, feb, jan, opened_with, receive }
import ./steps {
  enter_count, enter_outlay, enter_purchase, go_to, offer_backup, open_diary, open_sample,
  open_with, pay_back, review_first, saved, saved_form, set_saved, standing,
}

with test_tabs

test "README.md's example runs as shown" {
  tab = open_tab("/")
  tab.type("Whose money is it?", "Daniel")
  tab.type("Cash in the purse", "100")
  for label in ["Open the diary", "Write an entry"] { tab.click(label) }
  tab.type("What was it?", "Haircut")
  tab.type("Amount", "21.50")
  tab.type(role(:field, "Category"), "Health and care")
  for label in ["I have the receipt", "Save"] { tab.click(label) }
  expect standing(tab)[0] == "$78.50"

  tab.click("Count the purse")
  tab.type("Cash in the purse", "87.50")
  tab.click("Check it")
  expect tab.is_visible("The purse was $9.00 over")
  expect tab.texts(css(".suggestion:first-of-type :is(h3, button)"))
    == ["Was “Haircut” really $12.50?", "Review this fix"]
  review_first(tab)
  tab.click("Approve")
  expect tab.is_visible("The purse agreed to the cent")

  go_to(tab, "Report")
  expect tab.has_text(css(".unresolved"), "There are none.") and tab.is_visible("Print")
  expect tab.texts(css(".categories tbody tr")) == ["Health and care – $12.50"]
  expect tab.texts(css(".corrections li")) == [
    "The count of Mar 1, 2027 was $9.00 over. Approved on Mar 1, 2027: Change No. 1, “Haircut”, $21.50 on Mar 1, 2027, to $12.50.",
  ]
}

test "every screen and the entry form fit a small phone" {
  set_time_limit(120s)
  tab = open_sample()
  tab.resize(360, 740)
  for screen in ["Counts", "Owed to you", "Report", "Settings", "Diary"] {
    go_to(tab, screen)
    expect not tab.overflows_horizontally(css("html"))
  }

  tab.click("Write an entry")
  expect not tab.overflows_horizontally(css("dialog form"))
}

test "Back returns to the screen before, and an address that's wrong still shows something" {
  tab = open_sample()
  tab.click("Look into $13.80 over")
  tab.back()
  expect tab.texts(css("h1")) == ["Daniel's purse"]
  tab.visit("/?screen=counts&count={each("0", "999", "x")}")
  expect tab.is_visible("The purse was $13.80 over")
  tab.visit("/?screen=nowhere")
  expect tab.texts(css("h1")) == ["Daniel's purse"]
}

test "no dialog changes or removes something that's no longer as it shows" {
  reopen = "Cancel, and open it again."
  (screen, opener, button, advice) = each(
    ("Diary", "Edit Lunch, No. 1", "Save", reopen),
    ("Diary", "Edit Lunch, No. 1", "Delete", reopen),
    ("Counts", "Edit count or note", "Save", reopen),
    ("Counts", "Edit count or note", "Delete", reopen),
    ("Owed to you", "Take back the repayment of No. 2", "Take it back", "Nothing was taken back."),
  )

  tab = open_diary()
  enter_purchase(tab, feb(2), "Lunch", "8.41")
  enter_outlay(tab, feb(9), "Socks", "12.41")
  pay_back(tab, feb(10))
  enter_count(tab, feb(11), "70.41")
  go_to(tab, screen)
  tab.click(opener)

  // Another tab changes all three amounts.
  changed = saved(tab).replace(".41", ".42")
  set_saved(tab, changed)
  tab.click(button)
  is_untouched = saved(tab) == changed
  expect is_untouched
    and tab.has_text(css("body"), "This has changed since you opened it. {advice}")
}

test "clicking and typing at random never breaks the page" {
  set_time_limit(240s)
  open_sample().run_random_steps(60)
}

// Each week has an allowance, ten purchases and a count, and the last week has a mistyped haircut.
fn five_years() -> Diary {
  opened = day_of(2022, 1, 26)
  var diary = opened_with(20.00, on: opened)
  for week in 0..260 {
    first = opened + 7 * week
    receive(edit diary, first, 77.70)
    for at in 0..10 { buy(edit diary, first + at % 7, "Thing {at}", 7.77) }
    count(edit diary, first + 6, 20.00)
  }

  buy(edit diary, jan(30), "Haircut", 21.50)
  count(edit diary, jan(31), 7.50)
  diary
}

test "a diary of five years is still checked and corrected" {
  set_time_limit(240s)
  tab = open_with(five_years())
  tab.click("Look into $9.00 over")
  review_first(tab)
  tab.click("Approve")
  go_to(tab, "Diary")
  expect standing(tab) == ["$7.50", "$0.00", "0"]
}

// Every question whose yes does away with what's saved.
table Question       | answer: Str  | outcome: Str {
  erase              | "Erase it"   | "erased"
  clear_sample       | "Clear it"   | "cleared"
  restore            | "Restore it" | "restored"
  restore_unreadable | "Restore it" | "restored"
  replace_unreadable | "Replace it" | "replaced"
}

fn backup_of(relative: Str, is_sample: Bool = false) -> Text {
  json.encode(Book { ..book_of(opened_with(100.00), relative: relative), is_sample })
}

fn Question.ask(self, tab: BrowserTab) {
  book = match self {
    :erase | :restore => backup_of("Daniel")
    :clear_sample => backup_of("Daniel", is_sample: true)
    :restore_unreadable | :replace_unreadable => `{"relative":"Daniel"}`
  }

  set_saved(tab, saved_form(book))
  if self is :erase | :restore { go_to(tab, "Settings") }
  match self {
    :erase => tab.click("Erase this diary")
    :clear_sample => tab.click("Start my own")
    :restore | :restore_unreadable => offer_backup(tab, backup_of("Ben"))
    :replace_unreadable => tab.click("Look around a sample diary")
  }
}

test "whatever she's asked, a yes does away with only what was saved when she was asked" {
  question = each(Question.all)
  tab = open_tab("/")
  question.ask(tab)
  seen = saved(tab)

  // Another tab leaves it alone, changes it, starts another, or saves one that can't be read.
  now = each(seen, seen.replace("Daniel", "Dan"), saved_form(backup_of("Ann")), `{"book":7}`)
  if now != seen { set_saved(tab, now) }
  tab.click(question.answer)
  is_untouched = saved(tab) == now
  expect is_untouched == (now != seen)
  refusal = "The diary has changed since you were asked. Nothing was {question.outcome}."
  expect tab.is_visible(refusal) == is_untouched
}

test "no button of any form wipes a mistyped amount, unless it closes the form" {
  set_time_limit(120s)
  openers: List<Text> = each(
    ["Write an entry"],
    ["Edit Lunch, No. 1"],
    ["Edit Lunch, No. 1", "Split"],
    ["Count the purse"],
    ["Opened the diary"],
  )

  var diary = opened_with(100.00)
  buy(edit diary, feb(2), "Lunch", 8.40)
  tab = open_with(diary)
  for label in openers { tab.click(label) }
  amount = css("dialog input[inputmode=decimal]")
  tab.type(amount, "$4.50")
  tab.click(css("dialog button", text: each(tab.texts(css("dialog button")))))
  expect tab.count(amount) == 0 or tab.value(amount) == "$4.50"
  expect not tab.screen().contains("may not have been saved")
}
