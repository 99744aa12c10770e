// The slips that have to be offered if they're there to be found. Only claims use this file.
import ../checks { Check }
import ../diary { Diary }
import ../digits
import ../entries { Entry }
import ../explanations { Explanation }
import ../fixes { Fix }
import ../habits
import ../likeness
import ../money { Amount }
import ../slips { Slip }
import ./duplicates
import ./misses

// Whether one of the explanations makes this fix and no other.
pub spec fn has_alone(found: [Explanation], fix: Fix) -> Bool {
  found.any(explanation => explanation.fixes is [only] and only == fix)
}

// If an entry between the two counts may be a copy, and the difference is its amount, then a
// duplicate of that amount is offered.
pub spec fn offers_a_duplicate(found: [Explanation], diary: Diary, check: Check) -> Bool {
  every _, entry in diary.entries {
    if duplicates.is_in_question(check, entry)
        and diary.entries.values().any(other => likeness.are_alike_enough_to_delete(entry, other))
        and check.difference() == -entry.purse_change() {
      any fix: Fix {
        fix is :delete(extra, _)
          and diary.entries.get(extra.number) == extra
          and duplicates.is_in_question(check, extra)
          and extra.purse_change() == entry.purse_change()
          and has_alone(found, fix)
      }
    }
  }
}

// Each day between the two counts on which a habit was missed is offered, if the difference is its
// usual amount.
pub spec fn offers_each_miss(found: [Explanation], diary: Diary, check: Check) -> Bool {
  every habit in habits.find_habits(diary) {
    every miss in habit.misses(check.to.when.date) {
      if miss.date >= check.from.when.date
          and miss.price is some(price)
          and check.difference() == if miss.usual.kind is :income(_) { price } else { -price } {
        any slip: Slip {
          misses.makes_up_for(slip, miss, check) and has_alone(found, slip.fix_if_unsplit())
        }
      }
    }
  }
}

// Each swap of an entry's digits or shift of its decimal point that would make up the difference is
// offered, whoever paid.
pub spec fn offers_each_mistyping(found: [Explanation], diary: Diary, check: Check) -> Bool {
  every _, entry in diary.entries {
    every meant: Amount {
      spec change = Entry { ..entry, amount: meant }.purse_change() - entry.purse_change()
      if check.covers(entry)
          and (digits.swaps_of(entry.amount).has(meant) or digits.is_shifted(entry.amount, meant))
          and change != 0
          and check.difference() == change {
        has_alone(found, :reprice(entry, meant))
      }
    }
  }
}

// If the count would agree had the other of them paid for something since the count before, she's
// asked whether they did. That leaves out what she has been paid back for, whose payer can't
// change.
pub spec fn offers_each_payer(found: [Explanation], diary: Diary, check: Check) -> Bool {
  every _, entry in diary.entries {
    spec is_since = not entry.when.is_by(check.from.when) and entry.when.is_by(check.to.when)
    spec is_over = entry.kind is :purchase(_) and check.difference() == entry.amount
    spec is_short = entry.owed() > 0 and check.difference() == -entry.amount
    if is_since and (is_over or is_short) { has_alone(found, :change_payer(entry)) }
  }
}

// If the count is short by the price of something from before it that she's still owed for, she's
// asked whether she took that.
pub spec fn offers_each_repayment(found: [Explanation], diary: Diary, check: Check) -> Bool {
  every _, entry in diary.entries {
    if entry.owed() > 0
        and entry.when.is_by(check.to.when)
        and check.difference() == -entry.amount {
      has_alone(found, :repay(entry, check.to.when))
    }
  }
}
