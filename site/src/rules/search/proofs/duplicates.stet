// Steps toward the claim that a duplicate is always found.
part of duplicates

spec fn has_extra(purchases: [Whole], check: Check, change: Money) -> Bool {
  any extra in purchases {
    is_in_question(check, extra.entry)
      and extra.entry.purse_change() == change
      and original_of(purchases, check, extra.entry) is not none
  }
}

// An entry is kept only against a later twin, or one with no receipt, so some twin is the extra.
proof fn one_twin_is_extra(purchases: [Whole], check: Check, one: Whole) {
  require every other in purchases {
    if is_in_question(check, other.entry) { twin_of(purchases, other.entry) returns _ }
  }

  require purchases.has(one) and is_in_question(check, one.entry)
  require twin_of(purchases, one.entry) is not none
  decreases (if one.entry.has_receipt { 1 } else { 0 }, Int.max_value() - one.entry.number)
  claim has_extra(purchases, check, one.entry.purse_change())

  if twin_of(purchases, one.entry) is some(twin)
      and original_of(purchases, check, one.entry) is none {
    likeness.is_mutual(one.entry, twin.entry)
    prove twin.entry.purse_change() == one.entry.purse_change()
    one_twin_is_extra(purchases, check, twin)
  }
}
