import ./helpers {
  buy, day, day_of, due_on, estimate, feb, jan, lay_out, numbered, opened_with, split,
}

fn bought_on(days: [Int]) -> Diary {
  var diary = opened_with(50.00)
  for on in days { buy(edit diary, on, "Swimming", 4.50) }
  diary
}

fn missed(diary: Diary, until: Int) -> List<Int> {
  misses = find_habits(diary).flat_map(habit => habit.misses(day(until)))
  misses.map(miss => time.days_between(day(0), miss.date))
}

test "a gap in a rhythm is a miss, whatever order the entries were written in" {
  expect missed(bought_on([22, 1, 8]), 30) == [15, 29]
  expect missed(bought_on([1, 15, 43]), 50) == [29]
  expect missed(bought_on([jan(31), feb(28), day_of(2027, 4, 28)]), day_of(2027, 4, 30))
    == [day_of(2027, 3, 31)]
}

test "being a day or two off isn't a miss" { expect missed(bought_on([1, 8, 17, 22]), 28) == [] }

test "one entry, a duplicate or days with no rhythm make no habit" {
  for days in [[1].list(), [1, 1].list(), [1, 2, 3, 4].list(), [1, 4, 24, 70].list()] {
    expect find_habits(bought_on(days)).is_empty()
  }
}

test "a week that she paid for, at another price and spelled otherwise, isn't missing" {
  var diary = bought_on([1, 8])
  lay_out(edit diary, 15, "SWIMMING", 5.00)
  expect missed(diary, 22) == [22]
  expect due_by(diary, day(22)).map(miss => miss.price) == [5.00]
}

test "a reminder needs three entries, and stops when the habit has lapsed" {
  expect due_by(bought_on([1, 8]), day(16)).is_empty()
  diary = bought_on([1, 8, 15])
  expect due_by(diary, day(21)).is_empty()
  expect due_by(diary, day(30)).map(miss => miss.date) == [day(22)]
  expect due_by(diary, day(50)).is_empty()
  expect missed(diary, 100) == [22, 29, 36, 43]
}

type Start = Int where 1 <= it <= 800
type Upset = moved(days: u8) | extra(days: u8)

test "a turn that's early, late or extra doesn't move the next one, or change its price" (
  start: Start,
  rhythm: Rhythm,
  upset: Upset,
  goes_on: Bool,
) {
  turns = List.filled_by(7, turn => due_on(day(start), rhythm, turn))
  (last, skipped) = (turns[4], turns[5])
  var diary = bought_on(turns[..4])
  match upset {
    :moved(days) => {
      off = Int(days) % (2 * rhythm.slack + 1) - rhythm.slack
      buy(edit diary, last + off, "Swimming", 4.50)
    }
    :extra(days) => {
      // One that's any closer to the next turn would be taken for it.
      off = Int(days) % (skipped - last - rhythm.slack)
      buy(edit diary, last, "Swimming", 4.50)
      buy(edit diary, last + off, "Swimming", 2.00)
    }
  }

  if goes_on { buy(edit diary, turns[6], "Swimming", 4.50) }
  misses = find_habits(diary).flat_map(habit => habit.misses(day(turns[6] - 1)))
  expect misses.map(miss => (miss.date, miss.price)) == [(day(skipped), 4.50)]
}

test "a turn on December 31 doesn't move a habit from the 30th" {
  turns = [8, 9, 10, 11].map(month => day_of(2027, month, 30)) + [day_of(2027, 12, 31)]
  expect missed(bought_on(turns), day_of(2028, 2, 4)) == [day_of(2028, 1, 30)]
}

test "a habit that moves to another day, or starts again after a break, is followed there" {
  expect missed(bought_on([1, 8, 15, 18, 25]), 33) == [32]
  expect missed(bought_on([1, 8, 15, 102]), 110) == [22, 29, 36, 43, 109]
}

test "an estimate counts as a turn, but is no price until it has its receipt" {
  estimates = each(1, 9)
  var diary = bought_on([1, 8])
  for turn in 0..estimates { estimate(edit diary, 15 + 7 * turn, "Swimming", 4.77) }
  due = day(15 + 7 * estimates)
  expect due_by(diary, due).map(miss => (miss.date, miss.price)) == [(due, 4.50)]
  diary.amend(Entry { ..numbered(diary, 2 + estimates), has_receipt: true })
  expect due_by(diary, due).map(miss => (miss.date, miss.price)) == [(due, 4.77)]
}

test "a part with its own title is still regular by itself, and so is one that has left its whole" {
  var diary = opened_with(50.00)
  for on in [1, 8, 15] {
    split(edit diary, buy(edit diary, on, "Club", 8.00), "Tea", 2.00)
  }

  expect due_by(diary, day(22)).map(miss => (miss.usual.title, miss.price))
    == [("Club", 8.00), ("Tea", 2.00)]
  diary.amend(Entry { ..numbered(diary, 6), kind: :outlay(:gifts) })
  expect due_by(diary, day(22)).map(miss => miss.price) == [6.00, 2.00]
}
