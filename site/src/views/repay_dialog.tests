import test_tabs { BrowserTab, css, open_tab, role }
import ../steps {
  count, fill_entry, go_to, lay_out, open_diary, pay_back, problems, standing, verdicts,
}

with test_tabs

fn warnings(tab: BrowserTab) -> List<Text> { tab.texts(css("dialog .alert.warning")) }

// She has been paid back for a coat of February 2, and the form for another is filled in.
fn with_a_second_coat(day: Int) -> BrowserTab {
  tab = open_diary()
  lay_out(tab, 2, "Coat", "49.99")
  pay_back(tab, 3)
  tab.click("Write an entry")
  fill_entry(tab, "I paid", day, "Coat", "49.99", category: "Clothes")
  tab
}

test "a coat that's written again 14 days later isn't paid back without her tick" {
  tab = with_a_second_coat(16)
  expect warnings(tab)
    == ["This looks like No. 1, “Coat”, $49.99 on Feb 2, 2027. Is it the same thing?"]
  tab.click("Save")
  go_to(tab, "Owed to you")
  tab.click("Pay it all back")
  expect warnings(tab)
    == ["No. 2 looks like No. 1, “Coat”, $49.99 on Feb 2, 2027. The purse would pay for both."]
  tab.click("I've taken it")
  tab.click("Cancel")
  go_to(tab, "Diary")
  expect standing(tab) == ["$50.01", "$49.99", "0"]
}

test "a coat 15 days later raises no question" {
  tab = with_a_second_coat(17)
  expect warnings(tab).is_empty()
  tab.click("Save")
  go_to(tab, "Owed to you")
  tab.click("Pay it all back")
  expect warnings(tab).is_empty()
  tab.click("I've taken it")
  go_to(tab, "Diary")
  expect standing(tab) == ["$0.02", "$0.00", "0"]
}

const not_taken = "I haven't taken this already"

fn with_socks_and_a_hat(counted: Str) -> BrowserTab {
  tab = open_diary()
  lay_out(tab, 2, "Socks", "12.99")
  lay_out(tab, 3, "Hat", "8")
  count(tab, 7, counted)
  tab
}

// Opens the form for the socks, the hat or both.
fn choose(tab: BrowserTab, chosen: Str) {
  go_to(tab, "Owed to you")
  if chosen == "socks" { tab.click(css(".unpaid tbody tr:first-child input")) }
  if chosen == "hat" { tab.click(css(".unpaid tbody tr:last-child input")) }
  tab.click(css("main > header button"))
}

fn shortfall(day: Int, amount: Str) -> Text {
  "The count of Feb {day}, 2027 was {amount} short, so you may have taken the money already. You can put that right on the count's screen."
}

test "a count that's short by one price, or by the total, is named, and stops the repayment" {
  (counted, chosen, short_by) =
    each(("87.01", "socks", "$12.99"), ("87.01", "both", "$12.99"), ("79.01", "both", "$20.99"))

  tab = with_socks_and_a_hat(counted)
  choose(tab, chosen)
  expect warnings(tab) == [shortfall(7, short_by)]
  tab.click("I've taken it")
  expect problems(tab) == ["Check that you haven't taken this money already."]
  expect tab.texts(css("h1")) == ["You're owed $20.99"]
  tab.click(css("dialog .alert a"))
  expect tab.is_visible("The purse was {short_by} short")
}

test "with her tick she's paid, and the count is still short" {
  tab = with_socks_and_a_hat("87.01")
  choose(tab, "both")
  tab.click(not_taken)
  tab.click("I've taken it")
  go_to(tab, "Diary")
  expect standing(tab) == ["$66.02", "$0.00", "1"]
  go_to(tab, "Counts")
  expect verdicts(tab) == ["Feb 7 $12.99 short"]
}

test "any other shortfall raises no question" {
  (counted, chosen, owed) =
    each(("87.01", "hat", "$12.99"), ("79.01", "hat", "$12.99"), ("79.01", "socks", "$8.00"))

  tab = with_socks_and_a_hat(counted)
  choose(tab, chosen)
  expect warnings(tab).is_empty() and not tab.is_visible(not_taken)
  tab.click("I've taken it")
  expect tab.texts(css("h1")) == ["You're owed {owed}"]
}

test "a count from before she paid raises no question" {
  tab = open_diary()
  lay_out(tab, 8, "Socks", "12.99")
  count(tab, 7, "87.01")
  choose(tab, "socks")
  expect warnings(tab).is_empty()
  tab.click("I've taken it")
  expect tab.texts(css("h1")) == ["You aren't owed anything"]
}

test "her tick doesn't cover a count that turns up afterward" {
  tab = with_socks_and_a_hat("87.01")
  choose(tab, "both")
  tab.click(not_taken)
  count(open_tab("/"), 9, "79.01")
  tab.click("I've taken it")
  expect tab.texts(css("h1")) == ["You're owed $20.99"] and not tab.is_checked(not_taken)
  expect warnings(tab) == [shortfall(7, "$12.99"), shortfall(9, "$8.00")]
  tab.click(not_taken)
  tab.click("I've taken it")
  expect tab.texts(css("h1")) == ["You aren't owed anything"]
}

test "a lookalike and a shortfall each take a tick of their own" {
  (first, second) =
    each((not_taken, "These are different purchases"), ("These are different purchases", not_taken))

  tab = open_diary()
  for day in [2, 6] { lay_out(tab, day, "Socks", "12.99") }
  count(tab, 7, "87.01")
  choose(tab, "both")
  tab.click(first)
  tab.click("I've taken it")
  expect tab.texts(css("h1")) == ["You're owed $25.98"] and not tab.is_checked(second)
  tab.click(second)
  tab.click("I've taken it")
  expect tab.texts(css("h1")) == ["You aren't owed anything"]
}

test "a repayment that makes a short count agree needs no tick, and a later one still does" {
  tab = with_socks_and_a_hat("79.01")
  choose(tab, "both")
  tab.type(role(:field, "Date"), "2027-02-08")
  tab.click("I've taken it")
  expect warnings(tab) == [shortfall(7, "$20.99")] and problems(tab).size == 1

  tab.type(role(:field, "Date"), "2027-02-05")
  expect warnings(tab).is_empty() and not tab.is_visible(not_taken)
  tab.click("I've taken it")
  go_to(tab, "Diary")
  expect standing(tab) == ["$79.01", "$0.00", "0"]
}

test "an early repayment still needs the tick for a count that it doesn't make agree" {
  (chosen, day, named): (Str, Str, List<Text>) = each(
    ("socks", "05", [shortfall(9, "$12.99")]),
    ("socks", "08", [shortfall(7, "$12.99")]),
    ("both", "05", [shortfall(7, "$12.99"), shortfall(9, "$12.99")]),
  )

  tab = with_socks_and_a_hat("87.01")
  count(tab, 9, "74.02")
  choose(tab, chosen)
  tab.type(role(:field, "Date"), "2027-02-{day}")
  tab.click("I've taken it")
  expect warnings(tab) == named and tab.texts(css("h1")) == ["You're owed $20.99"]
}
