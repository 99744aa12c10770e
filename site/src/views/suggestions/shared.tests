// What the page tests of each kind of slip share.
import test_tabs { BrowserTab, css }
import ../../rules/helpers { buy, feb, opened_with, split }
import ../../steps { enter_count, open_with, verdicts }

pub fn questions(tab: BrowserTab) -> List<Text> { tab.texts(css(".suggestion h3")) }

// What each suggestion's dialog says that it would change.
pub fn proposed_changes(tab: BrowserTab) -> List<Text> {
  List.filled_by(tab.count(css(".suggestion")), at => {
    tab.click(css(".suggestion:nth-of-type({at + 1}) button"))
    changes: Text = tab.texts(css("dialog p"))[0].cut_text(" The count will then agree").0
    tab.click("No, leave it")
    changes
  })
}

// Approves the suggestion at this position, from 1, and expects its dialog to give these changes.
pub fn approve(tab: BrowserTab, position: Int, changes: Str) {
  tab.click(css(".suggestion:nth-of-type({position}) button"))
  expect tab.texts(css("dialog p"))
    == ["{changes} The count will then agree, and the report will list this correction."]
  tab.click("Approve")
  expect verdicts(tab)[0].ends_with("Agrees") and tab.has_text(css(".approved"), changes)
}

// The screens of the two latest counts.
pub const later_count = ".count-list li:first-child a"
pub const earlier_count = ".count-list li:nth-child(2) a"

// Each copy of the supermarket's receipt says whether it has toothpaste split off.
pub fn with_supermarkets(are_split: [Bool], counted: Str) -> BrowserTab {
  var diary = opened_with(100.00)
  for is_split in are_split {
    number = buy(edit diary, feb(2), "Supermarket", 23.40)
    if is_split { split(edit diary, number, "Toothpaste", 3.15) }
  }

  tab = open_with(diary)
  enter_count(tab, feb(7), counted)
  tab
}
