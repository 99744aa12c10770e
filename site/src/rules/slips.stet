// What may have gone wrong, as it's put to her, and the fixes that each kind of slip calls for.
import ./checks { Check }
import ./diary { Count }
import ./entries { Entry, When }
import ./fixes { Fix }
import ./habits { Rhythm }
import ./money { Amount, Cash, Money }
import ./wholes { Whole }

// Where it has a Whole, that may be one entry or a split receipt. A split receipt's total is never
// taken to be mistyped, since the part to change would be a guess.
pub type Slip =
  | duplicate(extra: Whole, twin: Whole)
  | missing(entry: Entry, rhythm: Rhythm, times_seen: Int)
  | missing_weekday(entry: Entry, weeks_seen: Int)
  | mistyped(entry: Entry, meant: Amount)  // Two digits, or else the decimal point, are misplaced.
  | miscounted(count: Count, meant: Cash)
  | wrong_payer(paid: Whole)
  | unwritten_repayment(paid: Whole, when: When)
  | wrong_side(dated: Whole, count: Count)

// What puts it right, which is the same change to each part of a split receipt.
pub fn Slip.fixes(self) -> List<Fix> {
  claim if @is_of_entries() { result == [@fix_if_unsplit()] }

  match self {
    :duplicate(extra, twin) => deletions(extra, twin)
    :wrong_payer(paid) => paid.parts.map(part => Fix.change_payer(part))
    :unwritten_repayment(paid, when) => paid.parts.map(part => Fix.repay(part, when))
    :wrong_side(dated, count) => dated.parts.map(part => Fix.move(part, count))
    :missing(_, _, _) | :missing_weekday(_, _) | :mistyped(_, _) | :miscounted(_, _) => [
      @fix_if_unsplit(),
    ]
  }
}

// A deletion passes its receipt to the twin's first part, so only the later parts need a fix.
fn deletions(extra: Whole, twin: Whole) -> List<Fix> {
  deleted = extra.parts.map(part => Fix.delete(part, twin.parts[0]))
  if not extra.parts.any(part => part.has_receipt) { return deleted }
  deleted
    + twin.parts[1..].filter(part => part.is_undocumented()).map(part => Fix.give_receipt(part))
}

// The one fix that it would take if no receipt had been split.
pub fn Slip.fix_if_unsplit(self) -> Fix {
  match self {
    :duplicate(extra, twin) => :delete(extra.entry, twin.entry)
    :missing(entry, rhythm, times_seen) => :add_regular(entry, rhythm, times_seen)
    :missing_weekday(entry, weeks_seen) => :add_on_weekday(entry, weeks_seen)
    :mistyped(entry, meant) => :reprice(entry, meant)
    :miscounted(count, meant) => :recount(count, meant)
    :wrong_payer(paid) => :change_payer(paid.entry)
    :unwritten_repayment(paid, when) => :repay(paid.entry, when)
    :wrong_side(dated, count) => :move(dated.entry, count)
  }
}

// The difference that this slip would cause in the check, if it were the only one.
pub fn Slip.accounts_for(self, check: Check) -> Money { @fix_if_unsplit().accounts_for(check) }

// The entry that was left out, if that's the slip.
pub fn Slip.left_out(self) -> Entry? { @fix_if_unsplit().added() }

// What's in the diary that it's about, whether split or not.
pub fn Slip.wholes(self) -> List<Whole> {
  match self {
    :duplicate(extra, twin) => [extra, twin]
    :wrong_payer(whole) | :unwritten_repayment(whole, _) | :wrong_side(whole, _) => [whole]
    :mistyped(entry, _) => [Whole.of(entry)]
    :missing(_, _, _) | :missing_weekday(_, _) | :miscounted(_, _) => []
  }
}

// Whether it's about no split receipt.
pub spec fn Slip.is_of_entries(self) -> Bool {
  match self {
    :duplicate(extra, twin) => extra.parts == [extra.entry] and twin.parts == [twin.entry]
    :wrong_payer(whole) | :unwritten_repayment(whole, _) | :wrong_side(whole, _) =>
      whole.parts == [whole.entry]
    :missing(_, _, _) | :missing_weekday(_, _) | :mistyped(_, _) | :miscounted(_, _) => true
  }
}
