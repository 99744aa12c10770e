// How the page puts a slip to her.
import ./rules/diary { Count }
import ./rules/digits
import ./rules/entries { Entry }
import ./rules/explanations { Explanation }
import ./rules/slips { Slip }
import ./rules/wholes { Whole }
import ./words { money }

// One thing that a suggestion asks, and why. The slip gives it its icon.
pub data Point { slip: Slip, question: Text, evidence: Text }

// Each slip is a point, except that several repayments only fit together.
pub fn points(explanation: Explanation) -> List<Point> {
  all = explanation.slips
  if all is not [:unwritten_repayment(_, _), _, ..] {
    return all.map(slip => Point { slip, question: question(slip), evidence: evidence(slip) })
  }

  names = all.flat_map(slip => slip.wholes()).map(paid => "“{paid.entry.title}”").join(", ")
  [
    Point {
      slip: all[0],
      question: "Did you already pay yourself back for these {all.size} purchases?",
      evidence: "All that you had bought by then and are still owed for comes to just that amount: {names}. {no_other_sign}",
    },
  ]
}

const no_other_sign =
  "Nothing else points to this, and it changes what you're owed, so go by what you remember."

fn question(slip: Slip) -> Text {
  match slip {
    :duplicate(extra, _) => "Was “{extra.entry.title}” written down twice?"
    :missing(usual, _, _) | :missing_weekday(usual, _) => "Was “{usual.title}” left out?"
    :mistyped(typed, meant) => "Was “{typed.title}” really {money(meant)}?"
    :miscounted(count, meant) =>
      "Did you really count {money(meant)} on {words.day(count.when.date)}?"
    :wrong_payer(paid) if paid.entry.kind is :outlay(_) =>
      "Was “{paid.entry.title}” paid for from the purse?"
    :wrong_payer(paid) => "Did you pay for “{paid.entry.title}” yourself?"
    :unwritten_repayment(paid, _) => "Did you already pay yourself back for “{paid.entry.title}”?"
    :wrong_side(dated, count) => "Did “{dated.entry.title}” come {new_side(dated.entry, count)} the count of {words.day(count.when.date)}?"
  }
}

pub fn new_side(dated: Entry, count: Count) -> Str {
  if dated.when.is_by(count.when) { "after" } else { "before" }
}

pub fn if_estimated(added: Entry) -> Text {
  if not added.is_worked_back { return "" }
  " The {money(added.amount)} is an estimate, worked back from the count."
}

fn is_that_amount(named: Whole) -> Text {
  verb = if named.is_split() { "are" } else { "is" }
  "{words.numbers(named)}, on {words.day(named.entry.when.date)}, {verb} for just that amount"
}

fn evidence(slip: Slip) -> Text {
  match slip {
    :duplicate(extra, twin) => "{words.looks(extra)} just like {words.whole(twin)}."
    :missing(usual, rhythm, times) => {
      "It comes {rhythm.label} and is in the diary {times} times, but not around {words.day(usual.when.date)}.{if_estimated(usual)}"
    }
    :missing_weekday(usual, weeks) => {
      price = if usual.is_worked_back { "" } else { ", when it has cost {money(usual.amount)}" }
      "It isn't on {words.day(usual.when.date)}, but is on that weekday in {weeks} of the 4 weeks before{price}.{if_estimated(usual)}"
    }
    :mistyped(typed, meant) => {
      advice = if typed.repaid is not none {
        " This fits only if that's also what you took from the purse."
      } else if typed.has_receipt and typed.kind is not :income(_) {
        " The receipt will tell you."
      } else {
        ""
      }

      mistake = if digits.swaps_of(typed.amount).has(meant) {
        "two of those digits swapped"
      } else {
        "the decimal point in another place"
      }

      "No. {typed.number}, on {words.day(typed.when.date)}, is written as {words.price(typed)}, which has {mistake}.{advice}"
    }
    :miscounted(count, meant) if digits.swaps_of(count.cash).has(meant) =>
      "It's written as {money(count.cash)}, which has two of those digits swapped."
    :miscounted(count, _) => "It's written as {money(count.cash)}, and the next count is off by just as much the other way."
    :wrong_payer(paid) | :unwritten_repayment(paid, _) => "{is_that_amount(paid)}. {no_other_sign}"
    :wrong_side(dated, _) => "{is_that_amount(dated)}, and within a week of that count."
  }
}
