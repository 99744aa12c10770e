// Steps toward the claim that each lookalike is named.
part of doubts

pub proof fn wholes_are_asked_about(was: Diary, now: Diary, numbers: [Int]) {
  require before_repaying(was, numbers) returns _
  require every _, entry in was.entries {
    if entry.owed() > 0 and is_paid_in(now, entry) { numbers.has(entry.number) }
  }

  claim names_twins_of_whole_debts(was, now, before_repaying(was, numbers))

  prove every whole in wholes.all_in(was.entries.values()) {
    every part in whole.parts {
      if part.owed() > 0 and is_paid_in(now, part) { whole.has_any(numbers) }
    }
  }
}

// Whatever pair some doubts name is named by any that include them.
pub proof fn more_name_as_much(was: Diary, now: Diary, some_doubts: [Doubt], more: [Doubt]) {
  require some_doubts.all(doubt => more.any(it => it.numbers() == doubt.numbers()))
  claim if names_twins_of_repaid_entries(was, now, some_doubts) {
    names_twins_of_repaid_entries(was, now, more)
  }

  claim if names_exact_matches_of_debts(was, now, some_doubts) {
    names_exact_matches_of_debts(was, now, more)
  }

  claim if names_twins_of_whole_debts(was, now, some_doubts) {
    names_twins_of_whole_debts(was, now, more)
  }
}
