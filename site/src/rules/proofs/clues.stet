// Steps toward the claim that a duplicate is always found.
part of clues

spec fn has_extra(diary: Diary, check: Check, change: Money) -> Bool {
  any _, extra in diary.entries {
    is_in_question(diary, check, extra)
      and extra.purse_change() == change
      and original_of(diary, check, extra) is not none
  }
}

// An entry is kept only against a later twin, or one with no receipt, so some twin is the extra.
proof fn one_twin_is_extra(diary: Diary, check: Check, entry: Entry) {
  require every _, other in diary.entries {
    if is_in_question(diary, check, other) { twin_of(diary, other) returns _ }
  }

  require is_in_question(diary, check, entry) and twin_of(diary, entry) is not none
  decreases (if entry.has_receipt { 1 } else { 0 }, diary.next_number - entry.number)
  claim has_extra(diary, check, entry.purse_change())

  if twin_of(diary, entry) is some(twin) and original_of(diary, check, entry) is none {
    likeness_is_mutual(entry, twin)
    prove twin.purse_change() == entry.purse_change()
    one_twin_is_extra(diary, check, twin)
  }
}
