import test_tabs { BrowserTab, css, open_tab, role }
import ../rules/diary { Diary }
import ../rules/entries { Kind }
import ../rules/helpers { count, day, feb, lay_out, opened_with, split, write }
import ../steps {
  choose, enter_count, enter_outlay, fill_entry, go_to, open_diary, open_with, pay_back, problems,
  standing, verdicts, with_socks_and_a_hat,
}

with test_tabs

fn warnings(tab: BrowserTab) -> List<Text> { tab.texts(css("dialog .alert.warning")) }

// She has been paid back for a coat of February 2, and the form for another is filled in.
fn with_a_second_coat(on: Int) -> BrowserTab {
  tab = open_diary()
  enter_outlay(tab, feb(2), "Coat", "49.99")
  pay_back(tab, feb(3))
  tab.click("Write an entry")
  fill_entry(tab, "I paid", on, "Coat", "49.99", category: "Clothes")
  tab
}

test "a coat that's written again 14 days later isn't paid back without her tick" {
  tab = with_a_second_coat(feb(16))
  expect warnings(tab)
    == ["This looks like No. 1, “Coat”, $49.99 on Feb 2, 2027. Is it the same thing?"]
  tab.click("Save")
  go_to(tab, "Owed to you")
  tab.click("Pay it all back")
  expect warnings(tab)
    == ["No. 2 looks like No. 1, “Coat”, $49.99 on Feb 2, 2027. The purse would pay for both."]
  tab.click("I've taken it")
  tab.click("Cancel")
  go_to(tab, "Diary")
  expect standing(tab) == ["$50.01", "$49.99", "0"]
}

test "a coat 15 days later raises no question" {
  tab = with_a_second_coat(feb(17))
  expect warnings(tab).is_empty()
  tab.click("Save")
  go_to(tab, "Owed to you")
  tab.click("Pay it all back")
  expect warnings(tab).is_empty()
  tab.click("I've taken it")
  go_to(tab, "Diary")
  expect standing(tab) == ["$0.02", "$0.00", "0"]
}

const not_taken = "I haven't taken this already"

fn shortfall(date: Str, amount: Str) -> Text {
  "The count of {date}, 2027 was {amount} short, so you may have taken the money already. You can put that right on the count's screen."
}

test "a count that's short by one price, or by the total, is named, and stops the repayment" {
  (counted, chosen, short_by): (Str, Str?, Str) =
    each(("87.01", "Socks", "$12.99"), ("87.01", none, "$12.99"), ("79.01", none, "$20.99"))

  tab = with_socks_and_a_hat(counted: counted)
  choose(tab, chosen)
  expect warnings(tab) == [shortfall("Feb 7", short_by)]
  tab.click("I've taken it")
  expect problems(tab) == ["Check that you haven't taken this money already."]
  expect tab.texts(css("h1")) == ["You're owed $20.99"]
  tab.click(css("dialog .alert a"))
  expect tab.is_visible("The purse was {short_by} short")
}

test "with her tick she's paid, and the count is still short" {
  tab = with_socks_and_a_hat(counted: "87.01")
  choose(tab, none)
  tab.click(not_taken)
  tab.click("I've taken it")
  go_to(tab, "Diary")
  expect standing(tab) == ["$66.02", "$0.00", "1"]
  go_to(tab, "Counts")
  expect verdicts(tab) == ["Feb 7 $12.99 short"]
}

test "any other shortfall raises no question" {
  (counted, chosen, owed) =
    each(("87.01", "Hat", "$12.99"), ("79.01", "Hat", "$12.99"), ("79.01", "Socks", "$8.00"))

  tab = with_socks_and_a_hat(counted: counted)
  choose(tab, chosen)
  expect warnings(tab).is_empty() and not tab.is_visible(not_taken)
  tab.click("I've taken it")
  expect tab.texts(css("h1")) == ["You're owed {owed}"]
}

test "a count from before she paid raises no question" {
  tab = open_diary()
  enter_outlay(tab, feb(8), "Socks", "12.99")
  enter_count(tab, feb(7), "87.01")
  choose(tab, "Socks")
  expect warnings(tab).is_empty()
  tab.click("I've taken it")
  expect tab.texts(css("h1")) == ["You aren't owed anything"]
}

test "her tick doesn't cover a count that turns up afterward" {
  tab = with_socks_and_a_hat(counted: "87.01")
  choose(tab, none)
  tab.click(not_taken)
  enter_count(open_tab("/"), feb(9), "79.01")
  tab.click("I've taken it")
  expect tab.texts(css("h1")) == ["You're owed $20.99"] and not tab.is_checked(not_taken)
  expect warnings(tab) == [shortfall("Feb 7", "$12.99"), shortfall("Feb 9", "$8.00")]
  tab.click(not_taken)
  tab.click("I've taken it")
  expect tab.texts(css("h1")) == ["You aren't owed anything"]
}

test "a lookalike and a shortfall each take a tick of their own" {
  (first, second) =
    each((not_taken, "These are different purchases"), ("These are different purchases", not_taken))

  tab = open_diary()
  for on in [2, 6] { enter_outlay(tab, feb(on), "Socks", "12.99") }
  enter_count(tab, feb(7), "87.01")
  choose(tab, none)
  tab.click(first)
  tab.click("I've taken it")
  expect tab.texts(css("h1")) == ["You're owed $25.98"] and not tab.is_checked(second)
  tab.click(second)
  tab.click("I've taken it")
  expect tab.texts(css("h1")) == ["You aren't owed anything"]
}

test "a repayment that makes a short count agree needs no tick, and a later one still does" {
  tab = with_socks_and_a_hat(counted: "79.01")
  choose(tab, none)
  tab.type(role(:field, "Date"), "2027-02-08")
  tab.click("I've taken it")
  expect warnings(tab) == [shortfall("Feb 7", "$20.99")] and problems(tab).size == 1

  tab.type(role(:field, "Date"), "2027-02-05")
  expect warnings(tab).is_empty() and not tab.is_visible(not_taken)
  tab.click("I've taken it")
  go_to(tab, "Diary")
  expect standing(tab) == ["$79.01", "$0.00", "0"]
}

test "an early repayment still needs the tick for a count that it doesn't make agree" {
  (chosen, on, named): (Str?, Int, List<Text>) = each(
    ("Socks", feb(5), [shortfall("Feb 9", "$12.99")]),
    ("Socks", feb(8), [shortfall("Feb 7", "$12.99")]),
    (none, feb(5), [shortfall("Feb 7", "$12.99"), shortfall("Feb 9", "$12.99")]),
  )

  tab = with_socks_and_a_hat(counted: "87.01")
  enter_count(tab, feb(9), "74.02")
  choose(tab, chosen)
  tab.type(role(:field, "Date"), "{day(on)}")
  tab.click("I've taken it")
  expect warnings(tab) == named and tab.texts(css("h1")) == ["You're owed $20.99"]
}

// Writes a coat of February 3, and splits a scarf off it.
fn add_split_coat(edit diary: Diary, kind: Kind = :outlay(:clothes)) {
  split(edit diary, write(edit diary, feb(3), "Coat", 49.99, kind), "Scarf", 9.99)
}

fn expect_it_takes_a_tick(tab: BrowserTab, tick: Str) {
  owed = tab.texts(css("h1"))
  tab.click("I've taken it")
  expect problems(tab).size == 1 and tab.texts(css("h1")) == owed
  for label in [tick, "I've taken it"] { tab.click(label) }
  expect tab.texts(css("h1")) != owed
}

const split_coat = "No. 1 and No. 2 (one split receipt), “Coat”, $49.99 on Feb 3, 2027"

test "a split receipt that's written again isn't paid for again without her tick" {
  (kind, repaid): (Kind, List<Int>) =
    each((:outlay(:clothes), [1, 2]), (:outlay(:clothes), [2]), (:purchase(:clothes), []))
  var diary = opened_with(100.00)
  add_split_coat(edit diary, kind: kind)
  for number in repaid { diary.repay(number, diary.end_of(day(feb(4)))) }
  tab = open_with(diary)
  tab.click("Write an entry")
  fill_entry(tab, "I paid", feb(3), "Coat", "49.99", category: "Clothes")
  expect warnings(tab) == ["This looks like {split_coat}. Is it the same thing?"]
  tab.click("Save")
  choose(tab, "Coat")
  expect warnings(tab).has("No. 3 looks like {split_coat}. The purse would pay for both.")
  expect_it_takes_a_tick(tab, "These are different purchases")
}

test "either part of a split second copy takes her tick, and its form warns her" {
  (title, number) = each(("Coat", 2), ("Scarf", 3))
  var diary = opened_with(200.00)
  diary.repay(lay_out(edit diary, feb(3), "Coat", 49.99), diary.end_of(day(feb(4))))
  add_split_coat(edit diary)
  tab = open_with(diary)
  first = "No. 1, “Coat”, $49.99 on Feb 3, 2027"
  tab.click("Edit {title}, No. {number}")
  expect warnings(tab)
    == ["With the rest of its receipt, this looks like {first}. Is it the same thing?"]
  tab.click("Cancel")
  choose(tab, title)
  expect warnings(tab)
    == ["No. 2 and No. 3 (one split receipt) look like {first}. The purse would pay for both."]
  expect_it_takes_a_tick(tab, "These are different purchases")
}

test "a coat that's a cent off a split receipt raises no question" {
  var diary = opened_with(100.00)
  add_split_coat(edit diary)
  tab = open_with(diary)
  pay_back(tab, feb(4))
  tab.click("Write an entry")
  fill_entry(tab, "I paid", feb(3), "Coat", "49.98", category: "Clothes")
  expect warnings(tab).is_empty()
  tab.click("Save")
  choose(tab, "Coat")
  expect warnings(tab).is_empty()
  tab.click("I've taken it")
  expect tab.texts(css("h1")) == ["You aren't owed anything"]
}

test "a count that's short by a split receipt stops the repayment of any part" {
  var diary = opened_with(100.00)
  add_split_coat(edit diary)
  write(edit diary, feb(2), "Taxi", 11.00, :outlay(:travel))
  count(edit diary, feb(7), 50.01)
  tab = open_with(diary)
  choose(tab, each(none, "Coat", "Scarf"))
  expect warnings(tab).has(shortfall("Feb 7", "$49.99"))
  expect_it_takes_a_tick(tab, not_taken)
}

test "a part that's split again is known only at its new amounts, and the receipt at its total" {
  (price, named): (Str, List<Text>) = each(
    ("49.99", ["No. 1, No. 2 and No. 3 (one split receipt), “Coat”, $49.99"]),
    ("35.00", ["No. 1, “Coat”, $35.00"]),
    ("40.00", []),
  )

  var diary = opened_with(200.00)
  add_split_coat(edit diary)
  _ = diary.split(1, "Belt", 5.00, :other)
  tab = open_with(diary)
  pay_back(tab, feb(4))
  enter_outlay(tab, feb(3), "Coat", price)
  choose(tab, "Coat")
  expect warnings(tab)
    == named.map(twin => "No. 4 looks like {twin} on Feb 3, 2027. The purse would pay for both.")
}
