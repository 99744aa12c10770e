import ./helpers { book_of, day, lay_out, numbered, opened_with }

test "a repayment is named if its day or amount differs, and not if its entry was only retitled" {
  var diary = opened_with(100.00)
  for title in ["Socks", "Hat", "Scarf", "Gloves"] {
    diary.repay(lay_out(edit diary, 2, title, 21.50), diary.end_of(day(5)))
  }

  backup = book_of(diary)
  diary.amend(Entry { ..numbered(diary, 1), title: "Wool socks" })
  diary.take_back_repayment(2)
  diary.repay(2, diary.end_of(day(6)))
  diary.reprice(3, 12.50)
  diary.repay(lay_out(edit diary, 2, "Coat", 9.00), diary.end_of(day(3)))
  lost = of_restoring(backup, Book { ..backup, diary })
  expect lost.entries == 4 and lost.repaid.map(entry => entry.title) == ["Coat", "Scarf", "Hat"]
}
