// What a person does on the page, for the page tests. Their clock starts on Monday, March 1, 2027.
import test_tabs { BrowserTab, css, open_tab }

// Opens a diary for Daniel, who had $100.00 on February 1.
pub fn open_diary() -> BrowserTab {
  tab = open_tab("/")
  tab.type("Whose money is it?", "Daniel")
  tab.type("Cash in the purse", "100")
  tab.type("Counted on", "2027-02-01")
  tab.click("Open the diary")
  tab
}

pub fn open_sample() -> BrowserTab {
  tab = open_tab("/")
  tab.click("Look around a sample diary")
  tab
}

// The cash in the purse, what she's owed, and the number of unresolved differences.
pub fn standing(tab: BrowserTab) -> List<Text> { tab.texts(css(".stats dt + dd")) }

pub fn ledger_rows(tab: BrowserTab) -> List<Text> { tab.texts(css(".ledger tbody tr")) }
