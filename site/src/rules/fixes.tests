import ./helpers { buy, lay_out, numbered, opened_with }

test "a fix that misstates the diary, or hides a change to her money, corrects nothing" {
  var diary = opened_with(50.00)
  buy(edit diary, 2, "Lunch", 8.40)
  lay_out(edit diary, 2, "Socks", 12.99)
  (lunch, socks) = (numbered(diary, 1), numbered(diary, 2))
  misleading: List<Fix> = [
    :delete(Entry { ..lunch, title: "Tea" }, lunch),
    :reprice(socks, 21.99),
    :add_regular(socks, :weekly, 2),
    :recount(Count { ..diary.opening(), cash: 5.00 }, 0.50),
  ]

  for fix in misleading { expect fix.correct(edit diary) fails :missing }
}
