// Puts together the guesses at what went wrong between two counts. Each kind of slip has its own
// file in search/, and explanations.stet decides which guesses fit.
import ./checks { Check, check_at }
import ./diary { Diary }
import ./entries { Entry }
import ./explanations { Explanation }
import ./fixes { Fix }
import ./search/duplicates
import ./search/miscounts
import ./search/misses
import ./search/mistypings
import ./search/mix_ups
import ./search/moves
import ./search/offers {
  has_alone, offers_a_duplicate, offers_each_miss, offers_each_mistyping, offers_each_payer,
  offers_each_repayment,
}
import ./slips { Slip }
import ./wholes { Whole }

// The order in which she's shown explanations. Within a place, they stay as they were guessed.
type Place =
  | move_that_clears_two_counts
  | other_fix_that_clears_two_counts
  | duplicate_or_miss
  | mistyped_amount
  | mix_up
  | other_move
  | estimate

fn place_of(explanation: Explanation) -> Place {
  clears_two = not explanation.also_clears.is_empty()
  match explanation.slips[0] {
    :wrong_side(_, _) if clears_two => :move_that_clears_two_counts
    _ if clears_two => :other_fix_that_clears_two_counts
    :missing(entry, _, _) | :missing_weekday(entry, _) if entry.is_worked_back => :estimate
    :duplicate(_, _) | :missing(_, _, _) | :missing_weekday(_, _) => :duplicate_or_miss
    :mistyped(_, _) | :miscounted(_, _) => :mistyped_amount
    :wrong_payer(_) | :unwritten_repayment(_, _) => :mix_up
    :wrong_side(_, _) => :other_move
  }
}

// The lowest is shown first.
pub fn rank(explanation: Explanation) -> Int { Int(place_of(explanation)) }

// Each guess is the size of the difference at this count, and no two make the same fix.
pub fn guesses(diary: Diary, at: Int) -> List<Explanation> {
  require 1 <= at < diary.counts.size
  spec checked = check_at(diary, at)
  claim offers_a_duplicate(result, diary, checked)
  claim offers_each_miss(result, diary, checked)
  claim offers_each_mistyping(result, diary, checked)
  claim offers_each_payer(result, diary, checked) and offers_each_repayment(result, diary, checked)

  check = check_at(diary, at)
  purchases = wholes.all_in(diary.entries.values())
  at_known_prices = duplicates_and_misses(purchases, diary, check)
    + mistyped_amounts(diary, check, at)
    + mix_ups_of_payer(purchases, diary, check)
    + alone(moves.across_either_count(purchases, diary, at), check)
  with_new_fixes(at_known_prices, alone(misses.estimates(diary, check), check))
}

fn duplicates_and_misses(purchases: [Whole], diary: Diary, check: Check) -> List<Explanation> {
  claim offers_a_duplicate(result, diary, check)
  claim if check.is_of(diary) { offers_each_miss(result, diary, check) }

  never_paired = duplicate_entries(diary, check)
    + alone(duplicates.late(purchases, check), check)
    + together(misses.on_set_weekdays(diary, check), check)
  with_new_fixes(strong_suspects(purchases, diary, check), never_paired)
}

// A close duplicate or a missed habit is suspicious in itself, so a few may be put together.
fn strong_suspects(purchases: [Whole], diary: Diary, check: Check) -> List<Explanation> {
  claim if check.is_of(diary) { offers_each_miss(result, diary, check) }

  by_habit = misses.regular(diary, check)
  suspects = duplicates.within_three_days(purchases, check) + by_habit.flat_map(missed => missed)
  singles = alone(suspects, check)
  prove every missed in by_habit {
    every slip in missed { suspects.has(slip) and is_tried(singles, slip, check) }
  }

  prove if check.is_of(diary) { offers_each_miss(singles, diary, check) }
  pairs = if singles.is_empty() { in_pairs(suspects, check) } else { [] }
  singles + pairs + together(by_habit.filter(missed => missed.size > 2), check)
}

// Two entries may be duplicates even if a split receipt is a closer twin to one of them.
fn duplicate_entries(diary: Diary, check: Check) -> List<Explanation> {
  claim offers_a_duplicate(result, diary, check)

  entries = diary.entries.values().map(entry => Whole.of(entry))
  slips = duplicates.within_three_days(entries, check)
  found = alone(slips, check)
  prove every slip in slips {
    slip.fix_if_unsplit() is :delete(extra, _)
      and slip.is_of_entries()
      and diary.entries.get(extra.number) == extra
      and duplicates.is_in_question(check, extra)
      and slip.accounts_for(check) == -extra.purse_change()
      and is_tried(found, slip, check)
  }

  prove every _, entry in diary.entries { entries.has(Whole.of(entry)) }
  found
}

// Almost any amount has digits to swap, and sums of those would match by chance, so they're only
// tried alone.
fn mistyped_amounts(diary: Diary, check: Check, at: Int) -> List<Explanation> {
  claim offers_each_mistyping(result, diary, check)

  mistyped = alone(mistypings.of_entries(diary, check) + miscounts.swapped(check), check)
  prove every slip in mistypings.of_entries(diary, check) { is_tried(mistyped, slip, check) }
  prove offers_each_mistyping(mistyped, diary, check)
  with_new_fixes(mistyped, alone(miscounts.cancelled(diary, at), check))
}

fn mix_ups_of_payer(purchases: [Whole], diary: Diary, check: Check) -> List<Explanation> {
  proved require every _, entry in diary.entries { purchases.has(Whole.of(entry)) }
  claim offers_each_payer(result, diary, check) and offers_each_repayment(result, diary, check)

  singles = alone(mix_ups.one_at_a_time(purchases, check), check)
  prove every slip in mix_ups.one_at_a_time(purchases, check) { is_tried(singles, slip, check) }
  prove every _, entry in diary.entries {
    spec paid = Whole.of(entry)
    spec is_open = entry.kind is not :income(_) and entry.repaid is none
    if is_open and entry.when.is_by(check.to.when) {
      (entry.when.is_by(check.from.when) or is_tried(singles, :wrong_payer(paid), check))
        and (entry.owed() == 0
          or is_tried(singles, :unwritten_repayment(paid, check.to.when), check))
    }
  }

  prove offers_each_payer(singles, diary, check)
  prove offers_each_repayment(singles, diary, check)
  with_new_fixes(singles, together([mix_ups.all_repaid(diary, check)], check))
}

// Whether the slip is among the guesses by itself, if it's of single entries and the right size.
spec fn is_tried(found: [Explanation], slip: Slip, check: Check) -> Bool {
  if slip.is_of_entries() and slip.accounts_for(check) == check.difference() {
    has_alone(found, slip.fix_if_unsplit())
  }
}

// Each of these slips that's the size of the difference by itself.
fn alone(slips: [Slip], check: Check) -> List<Explanation> {
  claim every slip in slips { is_tried(result, slip, check) }

  slips
    .filter(slip => slip.accounts_for(check) == check.difference())
    .map(slip => Explanation.of([slip]))
}

// Each of these groups whose slips add up to the difference.
fn together(groups: [List<Slip>], check: Check) -> List<Explanation> {
  groups
    .filter(group => group.sum(slip => slip.accounts_for(check)) == check.difference())
    .map(group => Explanation.of(group))
}

// A purchase that's made every day has many twins, so only the first few pairs are worth showing.
const max_pairs = 3

fn in_pairs(slips: [Slip], check: Check) -> List<Explanation> {
  sizes = slips.map(slip => slip.accounts_for(check))
  var found = List<Explanation>()
  for first in 0..slips.size {
    for second in first + 1..slips.size {
      if sizes[first] + sizes[second] != check.difference() { continue }
      found.push(Explanation.of([slips[first], slips[second]]))
      if found.size == max_pairs { return found }
    }
  }

  found
}

// The first guesses, and then each further one whose fix isn't there already.
fn with_new_fixes(first: [Explanation], further: [Explanation]) -> List<Explanation> {
  claim every guess in first { result.has(guess) }
  claim every guess in further {
    result.any(kept => kept == guess or is_same_fix(kept, guess))
  }

  claim every fix: Fix {
    if has_alone(further, fix) and fix is :delete(extra, _) {
      any twin: Entry { has_alone(result, :delete(extra, twin)) }
    }
  }

  var all = first.list()
  for guess in further {
    if not all.any(earlier => is_same_fix(earlier, guess)) { all.push(guess) }
  }

  all
}

fn is_same_fix(one: Explanation, other: Explanation) -> Bool {
  one.fixes.size == other.fixes.size
    and one.fixes.all(fix => other.fixes.any(it => it.is_same_as(fix)))
}
