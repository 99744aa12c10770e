import test_tabs { css, open_tab }
import ../steps { ledger_rows, open_diary, open_sample, saved, set_saved, standing }

with test_tabs

test "a new diary opens with the cash that was counted, and is there after a reload" {
  tab = open_diary()
  tab.reload()
  expect tab.texts(css("h1")) == ["Daniel's purse"]
  expect standing(tab) == ["$100.00", "$0.00", "0"]
  expect ledger_rows(tab) == ["Opened the diary Feb 1 Count $100.00"]
}

test "a diary needs a name, an amount and a day that has come" {
  tab = open_tab("/")
  tab.click("Open the diary")
  expect tab.texts(css("form .alert")) == ["Enter the name of the person whose money it is."]
  tab.type("Whose money is it?", "Daniel")
  tab.click("Open the diary")
  expect tab.texts(css("form .alert")) == ["Enter the cash in the purse, even if it's 0."]
  tab.type("Cash in the purse", "0")
  tab.type("Counted on", "2027-03-02")
  tab.click("Open the diary")
  expect tab.texts(css("form .alert")) == ["That day hasn't come yet."]
  tab.type("Counted on", "2027-03-01")
  tab.type("Currency", "Euros")
  tab.click("Open the diary")
  expect standing(tab) == ["€0.00", "€0.00", "0"]
}

test "the sample gives way to her own diary, after a yes" {
  tab = open_sample()
  expect standing(tab)[1..] == ["$36.63", "4"]
  tab.click("Start my own")
  expect not tab.is_visible("Start a diary")
  tab.click("Cancel")
  tab.click("Start my own")
  tab.click("Clear it")
  expect tab.is_visible("Start a diary")
}

test "a saved diary that can't be read is replaced only after a yes" {
  tab = open_tab("/")
  set_saved(tab, `{"book": 7}`)
  tab.reload()
  tab.type("Whose money is it?", "Daniel")
  tab.type("Cash in the purse", "100")
  button = each("Look around a sample diary", "Open the diary")
  tab.click(button)
  expect saved(tab) == `{"book": 7}`
  tab.click("Cancel")
  expect tab.is_visible("Download it as it is")
  tab.click(button)
  tab.click("Replace it")
  expect tab.texts(css("h1")) == ["Daniel's purse"]
}
