import test_tabs { BrowserTab, css, role }
import ../steps { fill_entry, go_to, lay_out, open_diary, pay_back, standing }

with test_tabs

fn warnings(tab: BrowserTab) -> List<Text> { tab.texts(css("dialog .alert.warning")) }

// She has been paid back for a coat of February 2, and the form for another is filled in.
fn with_a_second_coat(day: Int) -> BrowserTab {
  tab = open_diary()
  lay_out(tab, 2, "Coat", "49.99")
  pay_back(tab, 3)
  tab.click("Write an entry")
  fill_entry(tab, "I paid", day, "Coat", "49.99", category: "Clothes")
  tab
}

test "a coat that's written again 14 days later isn't paid back without her tick" {
  tab = with_a_second_coat(16)
  expect warnings(tab)
    == ["This looks like No. 1, “Coat”, $49.99 on Feb 2, 2027. Is it the same thing?"]
  tab.click("Save")
  go_to(tab, "Owed to you")
  tab.click("Pay it all back")
  expect warnings(tab)
    == ["No. 2 looks like No. 1, “Coat”, $49.99 on Feb 2, 2027. The purse would pay for both."]
  tab.click("I've taken it")
  tab.click("Cancel")
  go_to(tab, "Diary")
  expect standing(tab) == ["$50.01", "$49.99", "0"]
}

test "a coat 15 days later raises no question" {
  tab = with_a_second_coat(17)
  expect warnings(tab).is_empty()
  tab.click("Save")
  go_to(tab, "Owed to you")
  tab.click("Pay it all back")
  expect warnings(tab).is_empty()
  tab.click("I've taken it")
  go_to(tab, "Diary")
  expect standing(tab) == ["$0.02", "$0.00", "0"]
}
