// Steps toward the claims that each matching shortfall is found, and each lookalike is named.
part of repayments

proof fn prices_add_up(diary: Diary, numbers: [Int], when: When) {
  claim numbers.sum(number => price_by(diary, number, when))
    == numbers
      .filter_map(number => diary.entries.get(number))
      .filter(entry => entry.when.is_by(when))
      .sum(entry => entry.amount)

  if numbers.size > 0 { prices_add_up(diary, numbers[..numbers.size - 1], when) }
}

proof fn wholes_are_asked_about(was: Diary, now: Diary, numbers: [Int]) {
  require doubts_about(was, numbers) returns _
  require every _, entry in was.entries {
    if entry.owed() > 0 and is_paid_in(now, entry) { numbers.has(entry.number) }
  }

  claim pays_for_no_whole_again(was, now, doubts_about(was, numbers))

  prove every whole in wholes.all_in(was.entries.values()) {
    every part in whole.parts {
      if part.owed() > 0 and is_paid_in(now, part) { whole.has_any(numbers) }
    }
  }
}

// Whatever pair some doubts name is named by any that include them.
proof fn more_name_as_much(was: Diary, now: Diary, some_doubts: [Doubt], more: [Doubt]) {
  require some_doubts.all(doubt => more.any(it => it.numbers() == doubt.numbers()))
  claim if pays_for_no_new_twins(was, now, some_doubts) { pays_for_no_new_twins(was, now, more) }
  claim if pays_for_no_repeat(was, now, some_doubts) { pays_for_no_repeat(was, now, more) }
  claim if pays_for_no_whole_again(was, now, some_doubts) {
    pays_for_no_whole_again(was, now, more)
  }
}
