// Pays the guardian back, once she has answered each question about a lookalike or a shortfall.
import ./checks { Check }
import ./diary { Diary, Refusal }
import ./doubts { Doubt }
import ./entries { Entry, When }
import ./likeness
import ./shortfalls

// Whether she has given her word on every one of these lookalikes or shortfalls.
pub fn are_cleared<T: Equal>(raised: [T], cleared: [T]) -> Bool {
  raised.all(question => cleared.has(question))
}

// Pays her back for all of these, or for none if any is refused. `cleared` has the lookalikes that
// she has said are different purchases, and `not_taken` the shortfalls that she has said aren't
// hers.
pub fn repay_all(
  edit diary: Diary,
  numbers: [Int],
  when: When,
  cleared: [Doubt] = [],
  not_taken: [Check] = [],
) {
  claim if fails { identical(diary, old diary) }
  claim doubts.pays_nothing_twice_unasked(old diary, diary, cleared)

  // It never pays against a shortfall that may be this very money, without her word on that count,
  // unless that count then agrees.
  claim every at in 1..old diary.counts.size {
    spec check = checks.check_at(old diary, at)
    if succeeds and shortfalls.may_be_taken(old diary, numbers, check) {
      not_taken.has(check) or checks.check_at(diary, at).difference() == 0
    }
  }

  // It pays for the entries that she chose, each of which she was owed, and touches nothing else.
  claim diary.counts == old diary.counts
  claim every number: Int {
    spec was = (old diary).entries.get(number)
    if succeeds and numbers.has(number) {
      was is some(entry)
        and entry.owed() > 0
        and diary.entries.get(number) == Entry { ..entry, repaid: when }
    } else {
      diary.entries.get(number) == was
    }
  }

  // It isn't refused without cause.
  spec are_due = every at, number in numbers {
    (old diary).entries.get(number) is some(entry)
      and entry.owed() > 0
      and entry.when.date <= when.date
      and not (old diary).has_count_between(when, entry.when)
      and not when.is_by((old diary).opening().when)
      and not numbers[..at].has(number)
  }

  claim if are_due
      and doubts.before_repaying(old diary, numbers).all(doubt => cleared.has(doubt))
      and shortfalls.before_repaying(old diary, numbers, repaid: when)
        .all(check => not_taken.has(check)) {
    succeeds
  }

  // The purse pays out just what comes off her claim, so neither of them gains a cent.
  claim old diary.owed() - diary.owed() == old diary.purse_change() - diary.purse_change()

  var paid = copy diary
  for at, number in numbers {
    invariant every other: Int {
      paid.entries.get(other)
        == if numbers[..at].has(other) {
          diary.entries.get(other).map(entry => Entry { ..entry, repaid: when })
        } else {
          diary.entries.get(other)
        }
    }

    invariant paid.counts == diary.counts
    invariant every done in numbers[..at] {
      diary.entries.get(done) is some(entry) and entry.owed() > 0
    }

    invariant every position in 1..diary.counts.size {
      spec check = checks.check_at(diary, position)
      if not when.is_by(check.from.when) and when.is_by(check.to.when) {
        checks.check_at(paid, position).expected
          == check.expected - numbers[..at].sum(it => shortfalls.price_of(diary, it))
      }
    }

    paid.repay(number, when)
  }

  raised = doubts.before_repaying(diary, numbers)
  if not are_cleared(raised, cleared) { fail Refusal.looks_paid }
  if not are_cleared(shortfalls.before_repaying(diary, numbers, repaid: when), not_taken) {
    fail Refusal.looks_taken
  }

  prove every _, hers in paid.entries {
    every _, other in paid.entries {
      if hers.repaid is not none
          and other.owed() == 0
          and likeness.are_alike_enough_to_ask(hers, other)
          and (numbers.has(hers.number) or numbers.has(other.number)) {
        doubts.names_pair(raised, [hers.number], [other.number])
      }
    }
  } by {
    spec one = diary.entries[hers.number]
    spec two = diary.entries[other.number]
    likeness.is_mutual(one, two)
  }

  prove every _, hers in paid.entries {
    every _, other in paid.entries {
      if numbers.has(hers.number)
          and other.owed() == 0
          and likeness.match_exactly_within_14_days(hers, other) {
        doubts.names_pair(raised, [hers.number], [other.number])
      }
    }
  } by {
    prove likeness.match_exactly_within_14_days(
      diary.entries[hers.number],
      diary.entries[other.number],
    )
  }

  prove doubts.names_twins_of_repaid_entries(diary, paid, raised)
  prove doubts.names_exact_matches_of_debts(diary, paid, raised)
  proof doubts.wholes_are_asked_about(diary, paid, numbers)
  proof doubts.more_name_as_much(diary, paid, raised, cleared)
  diary = paid
}
