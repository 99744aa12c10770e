// Guesses at something that was written twice.
import ../checks { Check }
import ../entries { Entry }
import ../likeness { are_alike_enough_to_delete, days_apart, share_title }
import ../money { Money }
import ../slips { Slip }
import ../wholes { Whole }

part proofs/duplicates

// A receipt may turn up this late, but is then only suspected if the purchase isn't a regular one.
const late_duplicate_days = 14

// Those of these purchases that may be copies of another of them.
pub fn within_three_days(purchases: [Whole], check: Check) -> List<Slip> {
  claim every slip in result {
    slip is :duplicate(extra, twin)
      and purchases.has(extra)
      and purchases.has(twin)
      and is_in_question(check, extra.entry)
  }

  claim every one in purchases {
    if is_in_question(check, one.entry)
        and purchases.any(other => are_alike_enough_to_delete(one.entry, other.entry)) {
      result.any(slip => slip.accounts_for(check) == -one.entry.purse_change())
    }
  }

  in_question = purchases.filter(purchase => is_in_question(check, purchase.entry))
  pairs = in_question.filter_map(extra => (extra, try original_of(purchases, check, extra.entry)))
  found = closest_first(pairs)
  prove every extra in purchases {
    if is_in_question(check, extra.entry)
        and original_of(purchases, check, extra.entry) is some(twin) {
      found.has(:duplicate(extra, twin))
    }
  } by {
    prove original_of(purchases, check, extra.entry) is some(twin) and pairs.has((extra, twin))
  }

  prove every one in purchases {
    if is_in_question(check, one.entry) and twin_of(purchases, one.entry) is not none {
      found.any(slip => slip.accounts_for(check) == -one.entry.purse_change())
    }
  } by {
    one_twin_is_extra(purchases, check, one)
  }

  found
}

// The expenses at the price of the difference that come just twice.
pub fn late(purchases: [Whole], check: Check) -> List<Slip> {
  priced = purchases.filter(purchase => {
    purchase.entry.amount == check.difference() and purchase.entry.kind is not :income(_)
  })

  pairs = priced.filter_map(extra => {
    if not is_in_question(check, extra.entry) { return none }
    [twin] = repeats_of(extra.entry, priced) else return none
    if repeats_of(twin.entry, priced).size > 1 or is_kept(check, extra.entry, twin.entry) {
      none
    } else {
      (extra, twin)
    }
  })

  closest_first(pairs)
}

// Whether it's a purchase or income, between the check's two counts.
pub fn is_in_question(check: Check, entry: Entry) -> Bool {
  entry.kind is not :outlay(_) and check.covers(entry)
}

// Of these purchases, the one that `entry` is likeliest to be a copy of.
fn twin_of(purchases: [Whole], entry: Entry) -> Whole? {
  claim (result is not none)
    == purchases.any(other => are_alike_enough_to_delete(entry, other.entry))
  claim if result is some(twin) {
    purchases.has(twin) and are_alike_enough_to_delete(entry, twin.entry)
  }

  // A twin with the same title is never passed over for one that only shares the price.
  claim every other in purchases {
    if are_alike_enough_to_delete(entry, other.entry) and share_title(entry, other.entry) {
      result is some(twin) and share_title(entry, twin.entry)
    }
  }

  purchases
    .filter(other => are_alike_enough_to_delete(entry, other.entry))
    .min_by(twin => likeness.distance(entry, twin.entry))
}

// The twin that this entry would be an extra copy of.
fn original_of(purchases: [Whole], check: Check, entry: Entry) -> Whole? {
  twin = try twin_of(purchases, entry)
  if is_kept(check, entry, twin.entry) { none } else { twin }
}

// Of two twins that are both in question, the one to keep has the receipt, or else came first.
fn is_kept(check: Check, entry: Entry, twin: Entry) -> Bool {
  is_keeper = (not entry.has_receipt, entry.number) < (not twin.has_receipt, twin.number)
  is_keeper and is_in_question(check, twin)
}

fn repeats_of(entry: Entry, others: [Whole]) -> List<Whole> {
  others.filter(other => {
    other.entry.number != entry.number
      and days_apart(entry, other.entry) <= late_duplicate_days
      and share_title(entry, other.entry)
  })
}

fn closest_first(pairs: [(Whole, Whole)]) -> List<Slip> {
  claim every slip in result { slip is :duplicate(extra, twin) and pairs.has((extra, twin)) }
  claim every pair in pairs { result.has(:duplicate(pair.0, pair.1)) }

  pairs
    .sorted_by(((extra, twin)) => (days_apart(extra.entry, twin.entry), extra.entry.number))
    .map(((extra, twin)) => Slip.duplicate(extra, twin))
}
