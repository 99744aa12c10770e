import test_tabs { css }
import ../../rules/helpers { feb }
import ../../steps { enter_count, go_to, open_diary, verdicts }
import ./shared { earlier_count, later_count, questions }

with test_tabs

test "a miscount is on both screens, and its dialog and its correction give both differences" {
  (screen, both) = each(
    (
      later_count,
      "The count of Feb 7, 2027 was $10.00 over, and the one before, of Feb 7, 2027, was $10.00 short.",
    ),
    (
      earlier_count,
      "The count of Feb 7, 2027 was $10.00 short, and the next, of Feb 7, 2027, was $10.00 over.",
    ),
  )

  tab = open_diary()
  for cash in ["90", "100"] { enter_count(tab, feb(7), cash) }
  tab.click(css(screen))
  expect questions(tab) == ["Did you really count $100.00 on Feb 7?"]
  tab.click("Review this fix")
  change = "Change the count of Feb 7, 2027 from $90.00 to $100.00."
  expect tab.has_text(css("dialog"), "{change} {both} Both will then agree")
  tab.click("Approve")
  expect verdicts(tab) == ["Feb 7 Agrees", "Feb 7 Agrees"]
  for either in [later_count, earlier_count] {
    tab.click(css(either))
    expect tab.texts(css(".approved")) == ["{both} On Mar 1 you approved this: {change}"]
  }

  go_to(tab, "Report")
  expect tab.texts(css(".corrections li")) == ["{both} Approved on Mar 1, 2027: {change}"]
  expect not tab.is_visible("Counts changed by hand")
}
