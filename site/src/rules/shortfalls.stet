// The counts that are short by money which she may have taken already, without writing it down.
import ./checks { Check }
import ./diary { Diary }
import ./entries { When }
import ./money { Money }
import ./sums
import ./wholes { Whole }

part proofs/shortfalls

// The counts that would be explained if she had already taken this money, oldest first. If the
// repayment makes one agree, she's only writing down what she took, so that one is left out.
pub fn before_repaying(diary: Diary, numbers: [Int], repaid: When? = none) -> List<Check> {
  claim every at in 1..diary.counts.size {
    spec check = checks.check_at(diary, at)
    if may_be_taken(diary, numbers, check) {
      result.has(check) != (repaid is some(when) and is_put_right(diary, numbers, when, check))
    }
  }

  claim every check in result { may_be_taken(diary, numbers, check) }

  split = split_among(diary, numbers)
  matching = checks.all_checks(diary).filter(check => is_short_by(diary, numbers, split, check))
  prove every at in 1..diary.counts.size {
    spec check = checks.check_at(diary, at)
    matching.has(check) == may_be_taken(diary, numbers, check)
  }

  when = repaid else return matching
  matching.filter(check => not is_put_right(diary, numbers, when, check))
}

// Whether a count is short by the price of one of these entries from before it, or of all of those.
// In either, any split receipt may stand in for whichever of its parts are among them.
pub spec fn may_be_taken(diary: Diary, numbers: [Int], check: Check) -> Bool {
  opaque

  spec short = check.expected - check.to.cash
  spec chosen = numbers.sum(number => price_by(diary, number, check.to.when))
  spec receipts = bought_by(split_among(diary, numbers), check)
  short > 0
    and (numbers.any(number => price_by(diary, number, check.to.when) == short)
      or receipts.any(whole => whole.entry.amount == short)
      or sums.is_sum_of_some(short - chosen, rests_of(receipts, numbers, check)))
}

fn is_short_by(diary: Diary, numbers: [Int], split: [Whole], check: Check) -> Bool {
  proved require identical(split, split_among(diary, numbers))
  claim result == may_be_taken(diary, numbers, check)

  short = -check.difference()
  if short <= 0 { return false }
  outlays = numbers.filter_map(number => diary.entries.get(number))
  bought = outlays.filter(entry => entry.when.is_by(check.to.when))
  proof prices_add_up(diary, numbers, check.to.when)
  receipts = bought_by(split, check)
  total = bought.sum(entry => entry.amount)
  prove total == numbers.sum(number => price_by(diary, number, check.to.when))
  prove bought.any(entry => entry.amount == short)
    == numbers.any(number => price_by(diary, number, check.to.when) == short)
  bought.any(entry => entry.amount == short)
    or receipts.any(whole => whole.entry.amount == short)
    or sums.some_add_up_to(short - total, rests_of(receipts, numbers, check))
}

fn split_among(diary: Diary, numbers: [Int]) -> List<Whole> {
  wholes.split_in(diary.entries.values()).filter(whole => whole.has_any(numbers))
}

fn bought_by(receipts: [Whole], check: Check) -> List<Whole> {
  receipts.filter(whole => whole.entry.when.is_by(check.to.when))
}

// What each split receipt would add to the total of these entries from before the count.
fn rests_of(receipts: [Whole], numbers: [Int], check: Check) -> List<Money> {
  claim result.all(rest => rest >= 0)

  receipts.map(whole => {
    whole.parts
      .filter(part => not (numbers.has(part.number) and part.when.is_by(check.to.when)))
      .sum(part => part.amount)
  })
}

spec fn price_by(diary: Diary, number: Int, when: When) -> Money {
  if diary.entries.get(number) is some(entry) and entry.when.is_by(when) { entry.amount } else { 0 }
}

// Whether paying for all of these at that point would make the count agree.
fn is_put_right(diary: Diary, numbers: [Int], when: When, check: Check) -> Bool {
  not when.is_by(check.from.when)
    and when.is_by(check.to.when)
    and numbers.sum(number => price_of(diary, number)) == -check.difference()
}

pub fn price_of(diary: Diary, number: Int) -> Money {
  if diary.entries.get(number) is some(entry) { entry.amount } else { 0 }
}
