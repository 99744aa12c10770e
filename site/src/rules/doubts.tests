import ./helpers { buy, day, lay_out, opened_with }

fn paid_twins(diary: Diary, paying: [Int]) -> List<Int> {
  before_repaying(diary, paying).map(doubt => doubt.twin.entry.number)
}

test "a lookalike is raised once the purse has paid for it, or is about to" {
  var diary = opened_with(50.00)
  first = lay_out(edit diary, 3, "Socks", 12.99)
  second = lay_out(edit diary, 5, "socks", 12.99)
  expect paid_twins(diary, [second]) == []
  expect paid_twins(diary, [first, second]) == [first]

  diary.repay(first, diary.end_of(day(6)))
  expect paid_twins(diary, [second]) == [first]

  from_purse = buy(edit diary, 20, "Hat", 5.00)
  hat = lay_out(edit diary, 20, "Hat", 5.00)
  expect paid_twins(diary, [hat]) == [from_purse]
}
