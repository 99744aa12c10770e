import ./diary { Diary }
import ./helpers { buy, day, estimate, lay_out, numbered, opened_with, split }

fn found(diary: Diary) -> List<Text> {
  split_in(diary.entries.values()).map(whole => {
    "{whole.entry.title} {whole.entry.label()} {whole.entry.amount} {whole.numbers().map(it => "{it}").join("+")}"
  })
}

// The belt is split off the scarf.
fn with_a_coat_in_three() -> Diary {
  var diary = opened_with(100.00)
  scarf = split(edit diary, lay_out(edit diary, 3, "Coat", 49.99), "Scarf", 9.99)
  _ = diary.split(scarf, "Belt", 2.00, :other)
  lay_out(edit diary, 3, "Hat", 5.00)
  diary
}

test "a receipt's parts are one purchase, with the title and category of the lowest number" {
  var diary = with_a_coat_in_three()
  expect found(diary) == ["Coat Clothes 49.99 1+2+3"]
  diary.remove(1)
  expect found(diary) == ["Scarf Gifts 9.99 2+3"]
  diary.remove(2)
  expect found(diary).is_empty()
}

test "a part with another day or payer leaves the whole, and may join another that did" {
  var diary = with_a_coat_in_three()
  is_moved = each(true, false)
  for number in [3, 2] {
    part = numbered(diary, number)
    diary.amend(
      if is_moved {
        Entry { ..part, when: diary.end_of(day(4)) }
      } else {
        Entry { ..part, kind: part.kind.through_purse() }
      }
    )

    expect found(diary)
      == [if number == 3 { "Coat Clothes 47.99 1+2" } else { "Scarf Gifts 9.99 2+3" }]
  }
}

test "parts that became money in, or come to a million, make no whole" {
  var diary = opened_with(100.00)
  split(edit diary, buy(edit diary, 3, "Car", 999_999.99), "Bow", 1.00)
  expect found(diary).size == 1
  diary.amend(match each("income", "million") {
    "income" => Entry { ..numbered(diary, 2), kind: :income(:refund) }
    else => Entry { ..numbered(diary, 2), amount: 1.01 }
  })

  expect found(diary).is_empty()
}

test "a whole is an estimate for as long as any part is" {
  var diary = opened_with(100.00)
  split(edit diary, estimate(edit diary, 3, "Club", 8.00), "Tea", 2.00)
  for number in [1, 2] {
    expect split_in(diary.entries.values())[0].entry.is_estimated()
    diary.amend(Entry { ..numbered(diary, number), has_receipt: true })
  }

  expect not split_in(diary.entries.values())[0].entry.is_estimated()
}
