import json
import test_tabs { css, open_tab }
import ./rules/book { Profile }
import ./rules/diary { Diary }
import ./rules/helpers
import ./steps { go_to, open_sample, standing }

with test_tabs

test "every screen and the entry form fit a small phone" {
  set_time_limit(120s)
  tab = open_sample()
  tab.resize(360, 740)
  for screen in ["Counts", "Owed to you", "Report", "Settings", "Diary"] {
    go_to(tab, screen)
    expect not tab.overflows_horizontally(css("html"))
  }

  tab.click("Write an entry")
  expect not tab.overflows_horizontally(css("dialog form"))
}

test "Back returns to the screen before, and an address that's wrong still shows something" {
  tab = open_sample()
  tab.click("Look into $13.80 over")
  tab.back()
  expect tab.texts(css("h1")) == ["Daniel's purse"]
  tab.visit("/?screen=counts&count={each("0", "999", "x")}")
  expect tab.is_visible("The purse was $13.80 over")
  tab.visit("/?screen=nowhere")
  expect tab.texts(css("h1")) == ["Daniel's purse"]
}

test "clicking and typing at random never breaks the page" {
  set_time_limit(240s)
  open_sample().run_random_steps(60)
}

// Each week has an allowance, ten purchases and a count, and the last week has a mistyped haircut.
fn five_years() -> Book {
  var diary = Diary(helpers.day(-1800), 20.00)
  for week in 0..260 {
    first = -1800 + 7 * week
    helpers.receive(edit diary, first, 77.70)
    for at in 0..10 { helpers.buy(edit diary, first + at % 7, "Thing {at}", 7.77) }
    helpers.count(edit diary, first + 6, 20.00)
  }

  helpers.buy(edit diary, 30, "Haircut", 21.50)
  helpers.count(edit diary, 31, 7.50)
  Book { profile: Profile { relative: "Daniel" }, diary }
}

test "a diary of five years is still checked and corrected" {
  set_time_limit(240s)
  tab = open_tab("/")
  tab.store(:unsent, "cash-diary", "\{\"book\":{json.encode(five_years())}}")
  tab.click("Look into $9.00 over")
  tab.click(css(".suggestion:first-of-type button"))
  tab.click("Approve")
  go_to(tab, "Diary")
  expect standing(tab) == ["$7.50", "$0.00", "0"]
}
