// Steps toward the claim that a duplicate is always found.
part of clues

import ../likeness

spec fn has_extra(entries: [Entry], check: Check, change: Money) -> Bool {
  any extra in entries {
    is_in_question(check, extra)
      and extra.purse_change() == change
      and original_of(entries, check, extra) is not none
  }
}

// An entry is kept only against a later twin, or one with no receipt, so some twin is the extra.
proof fn one_twin_is_extra(entries: [Entry], check: Check, entry: Entry) {
  require every other in entries {
    if is_in_question(check, other) { twin_of(entries, other) returns _ }
  }

  require entries.has(entry) and is_in_question(check, entry)
  require twin_of(entries, entry) is not none
  decreases (if entry.has_receipt { 1 } else { 0 }, Int.max_value() - entry.number)
  claim has_extra(entries, check, entry.purse_change())

  if twin_of(entries, entry) is some(twin) and original_of(entries, check, entry) is none {
    likeness.is_mutual(entry, twin)
    prove twin.purse_change() == entry.purse_change()
    one_twin_is_extra(entries, check, twin)
  }
}
