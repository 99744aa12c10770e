import ./helpers { book_of, buy, count, day, lay_out, numbered, opened_with }
import ./model
import ./entries { Entry }

// The year ends on day 365, and the purse should then have 76.27.
fn december() -> Diary {
  var diary = opened_with(150.00)
  lay_out(edit diary, 340, "Hat", 11.11)
  scarf = lay_out(edit diary, 341, "Scarf", 13.00)
  for on in [348, 355] { buy(edit diary, on, "Swimming", 4.50) }
  count(edit diary, 356, 128.53)
  buy(edit diary, 358, "Haircut", 21.50)
  for _ in 0..2 { buy(edit diary, 359, "Lunch", 8.88) }
  lay_out(edit diary, 360, "Socks", 7.77)
  diary.repay(scarf, diary.end_of(day(361)))
  diary
}

test "whatever the slip, each year whose figures its correction changes lists it" {
  // These are a duplicate, a miss, swaps in two entries and in a count, and the three mix-ups.
  difference: Money = each(8.88, -4.50, 9.00, -18.00, 0.45, 21.50, -7.77, -11.11)
  var diary = december()
  id = count(edit diary, 367, 76.27 + difference)
  offers = explanations.explain_count(diary, id)
  expect not offers.is_empty()
  for offer in offers {
    var book = book_of(diary)
    book.approve(id, offer, day(800))
    for year in report.years_of(diary, day(800), 1) {
      (was, now) = (report.report(diary, year), report.report(book.diary, year))
      has_changed = (was.sections, was.repaid, was.checks) != (now.sections, now.repaid, now.checks)
      expect book.corrections_in(year).size == if has_changed { 1 } else { 0 }
    }
  }
}

// The first version of the page wrote this. Its hat is repaid before a count that it follows.
const first_backup: [u8] = embed "first_backup.json"

test "an old backup is read, and its entries can still be edited" {
  var book = json.decode<Book>(first_backup.utf8_lossy())
  expect checks.purse_now(book.diary) == 29.50 and helpers.differences(book.diary) == [0.00]
  expect book.corrections[0].explanation.fixes is [:add_regular(_, :weekly, 2)]
  expect book.diary.amend(Entry { ..numbered(book.diary, 3), has_receipt: true }) succeeds
}

test "a correction is listed in the year of the twin that gets its receipt" {
  var diary = opened_with(100.00)
  buy(edit diary, 364, "Scarf", 8.40)
  count(edit diary, 365, 91.60)
  buy(edit diary, 366, "Scarf", 8.40)
  has_receipt = each(false, true)
  diary.amend(Entry { ..numbered(diary, 2), has_receipt })
  id = count(edit diary, 370, 91.60)
  var book = book_of(diary)
  book.approve(id, explanations.explain_count(diary, id)[0], day(371))
  expect report.years_of(diary, day(371), 1).map(year => book.corrections_in(year).size)
    == [if has_receipt { 1 } else { 0 }, 1]
}

test "a miscount is listed in both counts' years, from whichever screen it's approved" {
  var diary = opened_with(100.00)
  ids = [count(edit diary, 365, 90.00), count(edit diary, 370, 100.00)]
  id = ids[each(0, 1)]
  var book = book_of(diary)
  book.approve(id, explanations.explain_count(diary, id)[0], day(800))
  expect report.years_of(diary, day(800), 1).map(year => book.corrections_in(year).size)
    == [1, 1, 0]
  expect ids.map(it => book.corrections[0].difference_at(it)) == [-10.00, 10.00]
}

test "a move is listed in the entry's old year, though no count is in that" {
  var diary = opened_with(100.00)
  buy(edit diary, 364, "Scarf", 8.88)
  id = count(edit diary, 367, 100.00)
  var book = book_of(diary)
  book.approve(id, explanations.explain_count(diary, id)[1], day(800))
  expect numbered(book.diary, 1).when.date == day(367)
  expect report.years_of(diary, day(800), 1).map(year => book.corrections_in(year).size)
    == [1, 1, 0]
}

test "whatever she approves, a backup reads back just as it was written" (seed: u64) {
  diary = model.busy_diary(seed)
  for counted in diary.counts {
    for offer in explanations.explain_count(diary, counted.id()) {
      var book = book_of(diary)
      book.approve(
        counted.id(),
        offer,
        day(60),
        cleared: explanations.doubts_raised_by(diary, offer),
      )
      expect json.try_decode<Book>(json.encode(book)) == book
    }
  }
}
