import ../explanations { apply, explain }
import ../helpers { count, day, differences, lay_out, numbered, opened_with, receive }
import ./offered { offered }

test "an entry crosses one count, and never a second or the opening" {
  var diary = opened_with(100.00)
  receive(edit diary, 2, 8.88)
  count(edit diary, 3, 100.00)
  count(edit diary, 3, 100.00)
  count(edit diary, 4, 108.88)
  expect differences(diary) == [-8.88, 0.00, 8.88]
  for at in 1..=3 { expect explain(diary, at).is_empty() }
}

test "a move between two counts of one day clears both, and leaves the rest of the entry alone" {
  is_early = each(false, true)
  var diary = opened_with(100.00)
  receive(edit diary, if is_early { 2 } else { 10 }, 8.88)
  diary.amend(Entry { ..numbered(diary, 1), note: "From Ann", has_receipt: true })
  was = numbered(diary, 1)
  count(edit diary, 9, 100.00)
  id = count(edit diary, 9, 108.88)
  expect offered(diary)[0] == "1 crosses 9"
  apply(edit diary, id, explain(diary, 2)[0])
  expect differences(diary) == [0.00, 0.00]
  expect numbered(diary, 1) == Entry { ..was, when: diary.place(day(9), id) }
}

test "what she paid for is never moved, even once she has been paid back" {
  var diary = opened_with(100.00)
  diary.repay(lay_out(edit diary, 2, "Hat", 8.88), diary.end_of(day(3)))
  count(edit diary, 4, 100.00)
  expect offered(diary).is_empty()
}
