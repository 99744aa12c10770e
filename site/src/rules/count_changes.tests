import ./book { Book }
import ./helpers { book_of, buy, count, day, opened_with }
import ./money { Cash, Money }
import ./report

// The years whose reports have the book's one line.
fn printed_in(book: Book, today: Date) -> List<Int> {
  years = report.years_of(book.diary, today, 1)
  years.filter(year => book.count_changes_in(year, today).size == 1).map(year => year.first.year)
}

test "a line gives just the differences that its change altered" {
  // The middle one of three counts is changed to 95.00, or deleted.
  (middle, last, is_deleted, altered): (Cash, Cash, Bool, List<Money>) = each(
    (90.00, 93.00, false, [-10.00, 3.00]),
    (90.00, 93.00, true, [-10.00, 3.00]),
    (90.00, 90.00, true, [-10.00]),
    (100.00, 93.00, false, [-7.00]),
    (100.00, 93.00, true, []),
    (100.00, 100.00, false, []),
  )

  var diary = opened_with(101.00)
  count(edit diary, 2, 100.00)
  id = count(edit diary, 3, middle)
  count(edit diary, 4, last)
  count(edit diary, 5, 1.00)
  var book = book_of(diary)
  book.change_by_hand(day(9), it => {
    if is_deleted { it.remove_count(id) } else { it.amend_count(id, 95.00, "") }
  })

  expect book.count_changes.map(change => change.altered.map(check => check.difference()))
    == [altered]
}

test "lines are in the order of the changes, and entries, notes and new counts add none" {
  var book = book_of(opened_with(100.00))
  for on in [3, 5] {
    _ = book.change_by_hand(day(9), it => count(edit it, on, 90.00))
  }

  _ = book.change_by_hand(day(9), it => buy(edit it, 2, "Tea", 10.00))
  book.change_by_hand(day(9), it => it.amend_count(1, 90.00, "Ann counted it too."))
  book.change_by_hand(day(9), it => it.move_opening(day(0)))
  expect book.count_changes.is_empty()

  for id in [2, 1] { book.change_by_hand(day(9), it => it.remove_count(id)) }
  expect book.count_changes.map(change => change.was.when.date) == [day(5), day(3)]
}

test "a line prints from the year of the count before, through that of the change" {
  var diary = opened_with(100.00)
  count(edit diary, 400, 100.00)
  id = count(edit diary, 800, 90.00)
  var book = book_of(diary)
  book.change_by_hand(day(1200), it => it.remove_count(id))
  expect printed_in(book, day(1600)) == [2028, 2029, 2030]
}

test "a line still prints once the diary opens after all of its years" {
  var diary = opened_with(100.00)
  id = count(edit diary, 5, 90.00)
  var book = book_of(diary)
  book.change_by_hand(day(9), it => it.remove_count(id))
  book.change_by_hand(day(800), it => it.move_opening(day(400)))
  expect printed_in(book, day(800)) == [2028]
}

test "a line prints even if this device's clock is a year behind the diary" {
  var diary = opened_with(100.00)
  earlier = count(edit diary, 400, 100.00)
  id = count(edit diary, 410, 90.00)
  var book = book_of(diary)
  book.change_by_hand(day(9), it => it.remove_count(id))
  expect printed_in(book, day(9)) == [2028]

  book.change_by_hand(day(9), it => it.remove_count(earlier))
  expect book.count_changes_in(report.years_of(book.diary, day(9), 1)[0], day(9)).size == 2
}
