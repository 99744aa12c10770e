// Decides which of search.stet's guesses explain a difference. Each is tried out on a copy of the
// diary, and is offered only if the count then agrees to the cent.
import ./checks { Check, check_at }
import ./diary { Count, Diary }
import ./entries { Entry }
import ./fixes { Fix }
import ./doubts { Doubt }
import ./repayments
import ./search
import ./search/offers {
  has_alone, offers_a_duplicate, offers_each_miss, offers_each_mistyping, offers_each_payer,
  offers_each_repayment,
}
import ./slips { Slip }

// One slip, or a few that add up to the difference together.
pub type Explanation {
  pub readonly slips: List<Slip>,  // What she's asked about.
  pub readonly fixes: List<Fix>,   // What her yes then does.
  // Any other count that it would clear, as that stands. She's told of it, so it's part of what she
  // approves, and a change to it makes the explanation stale.
  pub readonly also_clears: List<Check> = [],
}

pub fn Explanation.of(slips: [Slip]) -> Explanation {
  claim result.slips == slips
  claim if slips is [slip] and slip.is_of_entries() { result.fixes == [slip.fix_if_unsplit()] }

  Explanation { slips, fixes: slips.flat_map(slip => slip.fixes()) }
}

// The explanation doesn't fit the diary, which may have changed since it was offered.
pub data DoesNotFit {}

// Whether the count at `at` now agrees exactly, and no other difference was made or altered, unless
// it was cleared too.
pub fn is_settled(was: Diary, now: Diary, at: Int) -> Bool {
  all = checks.all_checks(now)
  now.counts.size == was.counts.size
    and 1 <= at < now.counts.size
    and all[at - 1].difference() == 0
    and every other in 1..now.counts.size {
      all[other - 1].difference() == 0
        or all[other - 1].difference() == check_at(was, other).difference()
    }
}

// The entry of some number, once these corrections have been made one after another.
pub spec fn entry_after(was: Diary, made: [Fix], number: Int) -> Entry? {
  require Int.min_value() <= number <= Int.max_value()
  claim if was.entries.has(number)
      and not made.any(fix => fix.subject()?.number == number or fix.heir()?.number == number) {
    result == was.entries.get(number)
  }

  last = made.last() else return was.entries.get(number)
  earlier = made[..made.size - 1]
  fresh = was.next_number + earlier.count(fix => fix.added() is not none)
  last.entry_after(number, entry_after(was, earlier, number), fresh)
}

pub spec fn count_after(was: Count, made: [Fix]) -> Count {
  claim if not made.any(fix => fix is :recount(named, _) and named == was) { result == was }

  last = made.last() else return was
  last.count_after(count_after(was, made[..made.size - 1]))
}

// Whether `now` is `was` with these corrections, and with no other change.
pub spec fn is_corrected(was: Diary, made: [Fix], now: Diary) -> Bool {
  now.counts.size == was.counts.size
    and every at, count in was.counts { now.counts[at] == count_after(count, made) }
    and every number: Int { now.entries.get(number) == entry_after(was, made, number) }
}

// The diary as it would be with these corrections made.
fn corrected(diary: Diary, fixes: [Fix]) -> Diary? {
  claim if result is some(now) { is_corrected(diary, fixes, now) }
  claim if result is some(now) {
    now.owed() == diary.owed() + fixes.sum(fix => fix.owed_change())
  }

  claim if fixes is [fix] {
    every at in 1..diary.counts.size {
      spec check = check_at(diary, at)
      if fix.is_inside(diary, check) and fix.accounts_for(check) == check.difference() {
        result is some(now) and is_settled(diary, now, at)
      }
    }
  }

  var trial = copy diary
  for at, fix in fixes {
    invariant is_corrected(diary, fixes[..at], trial)
    invariant if at == 0 { identical(trial, diary) }
    invariant if at == 1 { fixes[0].is_confined(diary, trial) }
    invariant trial.next_number
      == diary.next_number + fixes[..at].count(made => made.added() is not none)
    invariant trial.owed() == diary.owed() + fixes[..at].sum(made => made.owed_change())

    fix.correct(edit trial) catch _ { return none }
  }

  trial
}

// What might explain the difference at one of the diary's counts, likeliest first.
pub fn explain(diary: Diary, at: Int) -> List<Explanation> {
  require 1 <= at < diary.counts.size
  claim every explanation in result {
    corrected(diary, explanation.fixes) is some(now)
      and is_settled(diary, now, at)
      and check_at(now, at).expected == now.counts[at].cash
  }

  claim every explanation in result {
    corrected(diary, explanation.fixes) is some(now)
      and gives_each_change(explanation, diary, now, at)
  }

  claim if check_at(diary, at).difference() == 0 { result.is_empty() }

  // A duplicate, a swap or a missed habit that's there to be found is offered.
  claim offers_a_duplicate(result, diary, check_at(diary, at))
  claim offers_each_mistyping(result, diary, check_at(diary, at))
  claim offers_each_miss(result, diary, check_at(diary, at))

  // So is a mix-up of her money and his, whatever else fits.
  claim offers_each_payer(result, diary, check_at(diary, at))
  claim offers_each_repayment(result, diary, check_at(diary, at))

  if not check_at(diary, at).is_unresolved() { return [] }
  all = checks.all_checks(diary)
  fitting = fitting_guesses(diary, at)
  found = fitting.map(guess => with_cleared(guess, diary, at, all))
  sorted = found.sorted_by(explanation => search.rank(explanation))
  prove every fix: Fix {
    if has_alone(fitting, fix) { has_alone(sorted, fix) }
  }

  sorted
}

fn fitting_guesses(diary: Diary, at: Int) -> List<Explanation> {
  require 1 <= at < diary.counts.size
  claim every guess in result {
    corrected(diary, guess.fixes) is some(now) and is_settled(diary, now, at)
  }

  claim if check_at(diary, at).is_unresolved() {
    offers_a_duplicate(result, diary, check_at(diary, at))
      and offers_each_mistyping(result, diary, check_at(diary, at))
      and offers_each_miss(result, diary, check_at(diary, at))
      and offers_each_payer(result, diary, check_at(diary, at))
      and offers_each_repayment(result, diary, check_at(diary, at))
  }

  check = check_at(diary, at)
  tried = search.guesses(diary, at)
  found = tried.filter(guess => settles(diary, guess, at))
  prove every fix: Fix {
    if fix.is_inside(diary, check)
        and fix.accounts_for(check) == check.difference()
        and has_alone(tried, fix) {
      has_alone(found, fix)
    }
  }

  // These two steps keep the proof quick.
  prove offers_each_miss(tried, diary, check)
  prove offers_each_miss(found, diary, check)
  found
}

// The guess, along with whichever of the diary's other checks it would clear.
fn with_cleared(guess: Explanation, diary: Diary, at: Int, all: [Check]) -> Explanation {
  proved require all.size == diary.counts.size - 1
  proved require every other in 1..diary.counts.size { all[other - 1] == check_at(diary, other) }
  claim result.slips == guess.slips and result.fixes == guess.fixes
  claim if corrected(diary, guess.fixes) is some(now) and is_settled(diary, now, at) {
    gives_each_change(result, diary, now, at)
  }

  now = corrected(diary, guess.fixes) else panic("it has been tried")
  var cleared = List<Check>()
  for index, check in all {
    invariant every other in 1..=index {
      spec was = check_at(diary, other)
      if other != at and was.is_unresolved() and not check_at(now, other).is_unresolved() {
        cleared.has(was)
      }
    }

    if index + 1 != at and check.is_unresolved() and not check_at(now, index + 1).is_unresolved() {
      cleared.push(check)
    }
  }

  Explanation { ..guess, also_clears: cleared }
}

// Whether it has each other count whose difference isn't the same `now`, as that stood.
spec fn gives_each_change(explanation: Explanation, was: Diary, now: Diary, at: Int) -> Bool {
  now.counts.size == was.counts.size and every other in 1..was.counts.size {
    other == at
      or check_at(now, other).difference() == check_at(was, other).difference()
      or explanation.also_clears.has(check_at(was, other))
  }
}

pub fn explain_count(diary: Diary, count_id: Int) -> List<Explanation> {
  at = diary.position_of(count_id) else return []
  if at == 0 { [] } else { explain(diary, at) }
}

fn settles(diary: Diary, explanation: Explanation, at: Int) -> Bool {
  claim if result {
    corrected(diary, explanation.fixes) is some(now) and is_settled(diary, now, at)
  }

  claim if 1 <= at < diary.counts.size and explanation.fixes is [fix] {
    spec check = check_at(diary, at)
    if fix.is_inside(diary, check) and fix.accounts_for(check) == check.difference() { result }
  }

  corrected(diary, explanation.fixes) is some(now) and is_settled(diary, now, at)
}

// What to ask her first, if the explanation would have the purse pay for two lookalikes.
pub fn doubts_raised_by(diary: Diary, explanation: Explanation) -> List<Doubt> {
  doubts.before_changing(diary, corrected(diary, explanation.fixes) else return [])
}

// Makes an explanation's corrections, but only if it's one that the diary would offer right now.
// `cleared` has the lookalikes that she has said are different purchases.
pub fn apply(edit diary: Diary, count_id: Int, explanation: Explanation, cleared: [Doubt] = []) {
  claim if fails { identical(diary, old diary) }
  claim doubts.pays_nothing_twice_unasked(old diary, diary, cleared)
  claim if succeeds {
    (old diary).position_of(count_id) is some(at) and is_settled(old diary, diary, at)
  }

  // The same in her terms, without the helper that the code uses: this count now agrees to the
  // cent, and so does every count that agreed before.
  claim if succeeds {
    every at in 1..diary.counts.size {
      spec had_agreed = check_at(old diary, at).expected == (old diary).counts[at].cash
      if had_agreed or (old diary).position_of(count_id) == at {
        check_at(diary, at).expected == diary.counts[at].cash
      }
    }
  }

  // No other count's difference changes, unless she was told of it as it stood.
  claim every at in 1..old diary.counts.size {
    spec was = check_at(old diary, at)
    check_at(diary, at).difference() == was.difference()
      or was.id() == count_id
      or explanation.also_clears.has(was)
  }

  // The diary changes in just the way that she approved.
  claim if succeeds { is_corrected(old diary, explanation.fixes, diary) }

  // The same in her terms: an entry or a count that no fix names is as it was, and what she's owed
  // moves only by a fix that says so.
  claim every number, entry in old diary.entries {
    if not explanation.fixes.any(
      fix => fix.subject()?.number == number or fix.heir()?.number == number
    ) {
      diary.entries.get(number) == entry
    }
  }

  claim every at, count in old diary.counts {
    if not explanation.fixes.any(fix => fix is :recount(named, _) and named == count) {
      diary.counts[at] == count
    }
  }

  claim if succeeds {
    diary.owed() == old diary.owed() + explanation.fixes.sum(fix => fix.owed_change())
  }

  if not explain_count(diary, count_id).has(explanation) { fail DoesNotFit {} }
  now = corrected(diary, explanation.fixes) else fail DoesNotFit {}
  if not repayments.are_cleared(doubts.before_changing(diary, now), cleared) { fail DoesNotFit {} }

  diary = now
}
