import test_tabs { BrowserTab, css }
import ../../rules/helpers { day_of, jan }
import ../../steps {
  enter_count, enter_purchase, go_to, ledger_rows, open_diary, review_first, standing, verdicts,
}
import ./shared { approve, earlier_count, questions, with_supermarkets }

with test_tabs

// The purse was counted on December 31, and found short by the price of the scarf.
fn with_a_scarf(on: Int) -> BrowserTab {
  tab = open_diary(on: day_of(2026, 12, 20))
  enter_purchase(tab, on, "Scarf", "8.40")
  enter_count(tab, day_of(2026, 12, 31), "91.60")
  tab
}

const move_the_scarf = "Did “Scarf” come before the count of Dec 31, 2026?"
const change_the_count = "Did you really count $100.00 on Dec 31, 2026?"

test "a move that clears two counts is first on both screens, and is in both years' reports" {
  tab = with_a_scarf(jan(2))
  enter_count(tab, jan(10), "91.60")
  expect verdicts(tab) == ["Jan 10 $8.40 over", "Dec 31, 2026 $8.40 short"]
  expect questions(tab) == [move_the_scarf, change_the_count, "Did you pay for “Scarf” yourself?"]
  tab.click(css(earlier_count))
  expect questions(tab) == [move_the_scarf, change_the_count]

  review_first(tab)
  change = "Move No. 1, “Scarf”, $8.40 on Jan 2, 2027, to Dec 31, 2026, just before the count that found $91.60."
  both = "The count of Dec 31, 2026 was $8.40 short, and the next, of Jan 10, 2027, was $8.40 over."
  expect tab.has_text(css("dialog"), "{change} {both}")
  tab.click("Approve")
  expect verdicts(tab) == ["Jan 10 Agrees", "Dec 31, 2026 Agrees"]

  go_to(tab, "Report")
  expect tab.is_visible("Nothing was spent in this year.")
  expect tab.texts(css(".corrections li")) == ["{both} Approved on Mar 1, 2027: {change}"]
  tab.type("Year", "2026")
  expect tab.texts(css(".categories tfoot")) == ["All spending $8.40 $8.40"]
  expect tab.texts(css(".corrections li")) == ["{both} Approved on Mar 1, 2027: {change}"]
}

test "an entry is moved from seven days away, and not from eight" {
  (on, expected): (Int, List<Text>) =
    each((jan(7), [move_the_scarf, change_the_count]), (jan(8), [change_the_count]))
  tab = with_a_scarf(on)
  enter_count(tab, jan(10), "91.60")
  tab.click(css(earlier_count))
  expect questions(tab) == expected
}

test "a move is suggested if there's no next count, but not if it would alter that one's difference" {
  tab = with_a_scarf(jan(2))
  expect questions(tab) == [move_the_scarf]
  enter_count(tab, jan(10), "90")
  expect questions(tab).is_empty()
  tab.click(css(earlier_count))
  expect questions(tab).is_empty()
}

test "a split receipt is moved across a count as one, and one correction gives both moves" {
  tab = with_supermarkets([true], "100")
  expect questions(tab)[1] == "Did “Supermarket” come after the count of Feb 7?"
  place = "to Feb 7, 2027, just after the count that found $100.00."
  changes = "Move No. 1, “Supermarket”, $20.25 on Feb 2, 2027, {place} Move No. 2, “Toothpaste”, $3.15 on Feb 2, 2027, {place}"
  approve(tab, 2, changes)
  go_to(tab, "Diary")
  expect ledger_rows(tab)[..3] == [
    "Toothpaste No. 2 · Split from No. 1 Feb 7 Gifts Missing −$3.15 $76.60",
    "Supermarket No. 1 Feb 7 Food and drink Missing −$20.25 $79.75",
    "Counted the purse Agrees Feb 7 Count $100.00",
  ]
  expect standing(tab) == ["$76.60", "$0.00", "0"]
  go_to(tab, "Report")
  expect tab.texts(css(".corrections li"))
    == ["The count of Feb 7, 2027 was $23.40 over. Approved on Mar 1, 2027: {changes}"]
}
