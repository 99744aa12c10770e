// The lookalikes to ask her about, before the purse pays for what may be one purchase twice.
import ./debts
import ./diary { Diary }
import ./entries { Entry }
import ./likeness
import ./wholes { Whole }

part proofs/doubts

// An entry or a split receipt that she's asked about, and its lookalike.
pub data Doubt { purchase: Whole, twin: Whole }

fn Doubt.numbers(self) -> (List<Int>, List<Int>) { (@purchase.numbers(), @twin.numbers()) }

// Whether one of the doubts is about these two, each of which is given by its entries' numbers.
pub spec fn names_pair(doubts: [Doubt], one: [Int], other: [Int]) -> Bool {
  any doubt in doubts {
    (doubt.purchase.numbers() == one and doubt.twin.numbers() == other)
      or (doubt.purchase.numbers() == other and doubt.twin.numbers() == one)
  }
}

// What every repayment and approval promises, where `asked` has the pairs that she has said differ.
// It's put in three ways, each of which covers something that the others don't.
pub spec fn pays_nothing_twice_unasked(was: Diary, now: Diary, asked: [Doubt]) -> Bool {
  names_twins_of_repaid_entries(was, now, asked)
    and names_exact_matches_of_debts(was, now, asked)
    and names_twins_of_whole_debts(was, now, asked)
}

// This covers any change, even to an amount. If she has been paid back for an entry, and the purse
// has also paid for one that looks like it, then both were already just so, or the pair is named.
pub spec fn names_twins_of_repaid_entries(was: Diary, now: Diary, asked: [Doubt]) -> Bool {
  every _, hers in now.entries {
    every _, other in now.entries {
      if hers.repaid is not none
          and other.owed() == 0
          and likeness.are_alike_enough_to_ask(hers, other) {
        (had_already(was, hers) and had_already(was, other))
          or names_pair(asked, [hers.number], [other.number])
      }
    }
  }
}

// Whether the diary had this entry just so, with or without its receipt.
spec fn had_already(was: Diary, entry: Entry) -> Bool {
  was.entries.get(entry.number) == Entry { ..entry, has_receipt: true }
    or was.entries.get(entry.number) == Entry { ..entry, has_receipt: false }
}

// This doesn't rest on likeness.stet. If the purse now pays for something that she was owed for,
// and also for the same title and price within 14 days, the pair is named.
pub spec fn names_exact_matches_of_debts(was: Diary, now: Diary, asked: [Doubt]) -> Bool {
  every _, hers in now.entries {
    every _, other in now.entries {
      if was.entries.get(hers.number) is some(earlier)
          and earlier.owed() > 0
          and hers.purse_change() < 0
          and other.purse_change() == hers.purse_change()
          and other.number != hers.number
          and other.title == hers.title
          and -14 <= hers.when.date.day_number() - other.when.date.day_number() <= 14 {
        names_pair(asked, [hers.number], [other.number])
      }
    }
  }
}

// This covers split receipts. If the purse now pays for any part of something that she was owed
// for, and also for any part of a lookalike, the pair is named.
pub spec fn names_twins_of_whole_debts(was: Diary, now: Diary, asked: [Doubt]) -> Bool {
  every hers in wholes.all_in(was.entries.values()) {
    every other in wholes.all_in(was.entries.values()) {
      if hers.parts.any(part => part.owed() > 0 and is_paid_in(now, part))
          and other.parts.any(part => is_paid_in(now, part))
          and likeness.are_alike_enough_to_ask(hers.entry, other.entry) {
        names_pair(asked, hers.numbers(), other.numbers())
      }
    }
  }
}

// The diary can't repay one entry twice, but one purchase may have been written down twice.
fn lookalikes(purchases: [Whole], others: [Whole]) -> List<Doubt> {
  claim every doubt: Doubt {
    result.has(doubt)
      == (purchases.has(doubt.purchase)
        and others.has(doubt.twin)
        and likeness.are_alike_enough_to_ask(doubt.purchase.entry, doubt.twin.entry))
  }

  claim every purchase in purchases {
    every twin in others {
      if likeness.match_exactly_within_14_days(purchase.entry, twin.entry) {
        result.has(Doubt { purchase, twin })
      }
    }
  }

  purchases.flat_map(purchase => lookalikes_of(purchase, others))
}

fn lookalikes_of(purchase: Whole, others: [Whole]) -> List<Doubt> {
  claim every doubt: Doubt {
    result.has(doubt)
      == (doubt.purchase == purchase
        and others.has(doubt.twin)
        and likeness.are_alike_enough_to_ask(purchase.entry, doubt.twin.entry))
  }

  claim every twin in others {
    if likeness.match_exactly_within_14_days(purchase.entry, twin.entry) {
      result.has(Doubt { purchase, twin })
    }
  }

  others
    .filter(other => likeness.are_alike_enough_to_ask(purchase.entry, other.entry))
    .map(twin => Doubt { purchase, twin })
}

// What to ask her before she's paid back for these entries. To pay for any part of a split receipt
// raises the questions about the whole.
pub fn before_repaying(diary: Diary, numbers: [Int]) -> List<Doubt> {
  claim every doubt in result {
    doubt.purchase.has_any(numbers)
      and wholes.all_in(diary.entries.values()).has(doubt.twin)
      and (doubt.twin.is_paid() or doubt.twin.has_any(numbers))
      and likeness.are_alike_enough_to_ask(doubt.purchase.entry, doubt.twin.entry)
  }

  // She's asked about every lookalike, since one that's harmless says nothing of the next.
  claim every hers in wholes.all_in(diary.entries.values()) {
    every other in wholes.all_in(diary.entries.values()) {
      spec is_paid = other.is_paid() or other.has_any(numbers)
      spec is_alike = likeness.are_alike_enough_to_ask(hers.entry, other.entry)
        or likeness.match_exactly_within_14_days(hers.entry, other.entry)
      if hers.has_any(numbers) and is_paid and is_alike {
        names_pair(result, hers.numbers(), other.numbers())
      }
    }
  }

  // The same for single entries, without the helper that the code uses.
  claim every _, outlay in diary.entries {
    every _, other in diary.entries {
      spec is_paid = other.owed() == 0 or numbers.has(other.number)
      spec is_alike = likeness.are_alike_enough_to_ask(outlay, other)
        or likeness.match_exactly_within_14_days(outlay, other)
      if numbers.has(outlay.number) and is_paid and is_alike {
        names_pair(result, [outlay.number], [other.number])
      }
    }
  }

  all = wholes.all_in(diary.entries.values())
  prove every _, entry in diary.entries { all.has(Whole.of(entry)) }
  paying = all.filter(purchase => purchase.has_any(numbers))
  found = lookalikes(paying.sorted_by(purchase => purchase.entry.when.date), all).filter(doubt => {
    twin = doubt.twin
    twin.is_paid() or (twin.has_any(numbers) and twin.entry.number < doubt.purchase.entry.number)
  })

  prove every one in all {
    every other in all {
      spec is_paid = other.is_paid() or other.has_any(numbers)
      if one.has_any(numbers)
          and is_paid
          and likeness.are_alike_enough_to_ask(one.entry, other.entry) {
        found.has(Doubt { purchase: one, twin: other })
          or found.has(Doubt { purchase: other, twin: one })
      }
    }
  } by {
    likeness.is_mutual(one.entry, other.entry)
  }

  found
}

// What to ask her before `was` becomes `now`.
pub fn before_changing(was: Diary, now: Diary) -> List<Doubt> {
  claim pays_nothing_twice_unasked(was, now, result)

  // A part leaves its whole if the purse is said to have paid for it, so only `was` may have that.
  settled = debts.unpaid(was).filter(entry => is_paid_in(now, entry)).map(entry => entry.number)
  found = doubts_of_changes(was, now)
  named = Set.of(found.map(doubt => doubt.numbers()))
  all = found + before_repaying(was, settled).filter(doubt => not named.has(doubt.numbers()))
  proof wholes_are_asked_about(was, now, settled)
  proof more_name_as_much(was, now, before_repaying(was, settled), all)
  all
}

fn is_paid_in(diary: Diary, entry: Entry) -> Bool {
  diary.entries.get(entry.number) is some(kept) and kept.owed() == 0
}

// The lookalikes of whatever the purse pays for anew or otherwise. His own purchases often repeat,
// so two of them raise no doubt, unless one had been written down as hers.
fn doubts_of_changes(was: Diary, now: Diary) -> List<Doubt> {
  claim names_twins_of_repaid_entries(was, now, result)
  claim names_exact_matches_of_debts(was, now, result)

  paid = wholes.all_in(now.entries.values()).filter(purchase => purchase.is_paid())
  changed = paid.filter(purchase => purchase.parts.any(part => is_changed(was, part)))
  written = changed.map(purchase => as_written(was, purchase))
  found = lookalikes(written, paid).filter(doubt => {
    doubt.purchase.entry.kind is :outlay(_) or doubt.twin.entry.kind is :outlay(_)
  })

  prove every _, entry in now.entries {
    if entry.owed() == 0 {
      paid.has(Whole.of(entry))
        and (not is_changed(was, entry) or written.has(as_written(was, Whole.of(entry))))
    }
  }

  prove every _, entry in now.entries {
    every _, other in now.entries {
      spec purchase = as_written(was, Whole.of(entry))
      spec is_alike = likeness.are_alike_enough_to_ask(purchase.entry, other)
        or likeness.match_exactly_within_14_days(purchase.entry, other)
      spec is_hers = purchase.entry.kind is :outlay(_) or other.kind is :outlay(_)
      if entry.owed() == 0
          and other.owed() == 0
          and is_changed(was, entry)
          and is_alike
          and is_hers {
        found.has(Doubt { purchase, twin: Whole.of(other) })
          and names_pair(found, [entry.number], [other.number])
      }
    }
  }

  prove every _, hers in now.entries {
    every _, other in now.entries {
      if hers.repaid is not none
          and other.owed() == 0
          and likeness.are_alike_enough_to_ask(hers, other)
          and (is_changed(was, hers) or is_changed(was, other)) {
        names_pair(found, [hers.number], [other.number])
      }
    }
  }

  // This step keeps the proof quick.
  prove every _, hers in now.entries {
    if was.entries.get(hers.number) is some(earlier)
        and earlier.owed() > 0
        and hers.purse_change() < 0 {
      is_changed(was, hers) and as_written(was, Whole.of(hers)).entry.kind is :outlay(_)
    }
  }

  found
}

// Gaining a receipt pays nothing, so it's no change.
fn is_changed(was: Diary, entry: Entry) -> Bool {
  was.entries.get(entry.number).map(earlier => Entry { ..earlier, has_receipt: entry.has_receipt })
    != entry
}

// A purchase that was hers until now still counts as hers, when it comes to asking about it.
fn as_written(was: Diary, purchase: Whole) -> Whole {
  :purchase(category) = purchase.entry.kind else return purchase
  if was.entries.get(purchase.entry.number)?.kind is not some(:outlay(_)) { return purchase }
  Whole { ..purchase, entry: Entry { ..purchase.entry, kind: :outlay(category) } }
}
