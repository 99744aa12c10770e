import test_tabs { css, role }
import ../steps { go_to, open_diary, problems }

with test_tabs

test "a new count and the opening each need their cash, and then a day that has come" {
  (opener, button) = each(("Count the purse", "Check it"), ("Opened the diary", "Save"))
  tab = open_diary()
  tab.click(opener)
  expect tab.is_focused("Cash in the purse")
  for (cash, date, message) in [
    ("", "", "Enter the cash in the purse, even if it's 0."),
    ("0", "", "Enter the date."),
    ("0", "2027-03-02", "That day hasn't come yet."),
  ] {
    tab.type("Cash in the purse", cash)
    tab.type(role(:field, "Date"), date)
    tab.click(button)
    expect problems(tab) == [message]
  }
}

test "the settings need his name, which is saved without the spaces around it" {
  tab = open_diary()
  go_to(tab, "Settings")
  tab.type("Whose money is it?", "  ")
  tab.click("Save")
  expect problems(tab) == ["Enter the name of the person whose money it is."]
  tab.type("Whose money is it?", " Dan ")
  tab.click("Save")
  go_to(tab, "Diary")
  expect tab.texts(css("h1")) == ["Dan's purse"]
}
