import test_tabs { css }
import ./steps { go_to, open_sample }

with test_tabs

test "every screen and the entry form fit a small phone" {
  set_time_limit(120s)
  tab = open_sample()
  tab.resize(360, 740)
  for screen in ["Counts", "Owed to you", "Report", "Settings", "Diary"] {
    go_to(tab, screen)
    expect not tab.overflows_horizontally(css("html"))
  }

  tab.click("Write an entry")
  expect not tab.overflows_horizontally(css("dialog form"))
}

test "Back returns to the screen before, and an address that's wrong still shows something" {
  tab = open_sample()
  tab.click("Look into $13.80 over")
  tab.back()
  expect tab.texts(css("h1")) == ["Daniel's purse"]
  tab.visit("/?screen=counts&count={each("0", "999", "x")}")
  expect tab.is_visible("The purse was $13.80 over")
  tab.visit("/?screen=nowhere")
  expect tab.texts(css("h1")) == ["Daniel's purse"]
}

test "clicking and typing at random never breaks the page" {
  set_time_limit(240s)
  open_sample().run_random_steps(60)
}
