// Guesses at her money having been taken for his, or his for hers.
import ../checks { Check }
import ../debts
import ../diary { Diary }
import ../slips { Slip }
import ../wholes { Whole }

// The other of them may have paid for a purchase, or she may have taken its repayment.
pub fn one_at_a_time(purchases: [Whole], check: Check) -> List<Slip> {
  claim every paid in purchases {
    spec entry = paid.entry
    spec is_open = entry.kind is not :income(_) and entry.repaid is none
    if is_open and entry.when.is_by(check.to.when) {
      (entry.when.is_by(check.from.when) or result.has(:wrong_payer(paid)))
        and (entry.owed() == 0 or result.has(:unwritten_repayment(paid, check.to.when)))
    }
  }

  purchases.sorted_by(paid => paid.entry.number).flat_map(paid => of_purchase(paid, check))
}

fn of_purchase(paid: Whole, check: Check) -> List<Slip> {
  entry = paid.entry
  if entry.kind is :income(_) or entry.repaid is not none { return [] }
  if not entry.when.is_by(check.to.when) { return [] }
  var found = List<Slip>()
  if not entry.when.is_by(check.from.when) { found.push(:wrong_payer(paid)) }
  if entry.kind is :outlay(_) { found.push(:unwritten_repayment(paid, check.to.when)) }
  found
}

// A repayment, just before the count, of all that she had bought by then and is still owed for.
pub fn all_repaid(diary: Diary, check: Check) -> List<Slip> {
  bought = debts.unpaid(diary).filter(entry => entry.when.is_by(check.to.when))
  bought.map(entry => Slip.unwritten_repayment(Whole.of(entry), check.to.when))
}
