// How the page puts a clue to her.
import time { Date }
import ./rules/book { Correction }
import ./rules/clues { Clue }
import ./rules/diary { Count }
import ./rules/digits
import ./rules/entries { Entry }
import ./rules/explanations { Explanation }
import ./rules/wholes { Whole }
import ./words { entry, full_day, money }

// One thing that a suggestion asks, and why. The clue gives it its icon.
pub data Point { clue: Clue, question: Text, evidence: Text }

// Each slip is a point, except that several repayments only fit together.
pub fn points(explanation: Explanation) -> List<Point> {
  all = explanation.slips()
  if all is not [:unwritten_repayment(_, _), _, ..] {
    return all.map(clue => Point {
      clue,
      question: question(clue),
      evidence: evidence(clue, explanation.wholes),
    })
  }

  names = all.filter_map(clue => clue.subject()).map(paid => "“{paid.title}”").join(", ")
  [
    Point {
      clue: all[0],
      question: "Did you already pay yourself back for these {all.size} purchases?",
      evidence: "All that you had bought by then and are still owed for comes to just that amount: {names}. {no_other_sign}",
    },
  ]
}

const no_other_sign =
  "Nothing else points to this, and it changes what you're owed, so go by what you remember."

fn question(clue: Clue) -> Text {
  match clue {
    :duplicate(extra, _) => "Was “{extra.title}” written down twice?"
    :missing(usual, _, _) | :missing_weekday(usual, _) => "Was “{usual.title}” left out?"
    :mistyped(typed, meant) => "Was “{typed.title}” really {money(meant)}?"
    :miscounted(count, meant) =>
      "Did you really count {money(meant)} on {words.day(count.when.date)}?"
    :wrong_payer(paid) if paid.kind is :outlay(_) => "Was “{paid.title}” paid for from the purse?"
    :wrong_payer(paid) => "Did you pay for “{paid.title}” yourself?"
    :unwritten_repayment(paid, _) => "Did you already pay yourself back for “{paid.title}”?"
    :wrong_side(dated, count) =>
      "Did “{dated.title}” come {new_side(dated, count)} the count of {words.day(count.when.date)}?"
    :shared_receipt(_) => panic("it's only part of a duplicate's fix")
  }
}

fn new_side(dated: Entry, count: Count) -> Str {
  if dated.when.is_by(count.when) { "after" } else { "before" }
}

fn if_estimated(added: Entry) -> Text {
  if not added.is_worked_back { return "" }
  " The {money(added.amount)} is an estimate, worked back from the count."
}

// The split receipt that a slip's entry stands for, or else that entry by itself.
fn whole_of(named: Entry, split: [Whole]) -> Whole {
  split.first_where(whole => whole.entry == named) else Whole.of(named)
}

fn is_that_amount(named: Whole) -> Text {
  verb = if named.is_split() { "are" } else { "is" }
  "{words.numbers(named)}, on {words.day(named.entry.when.date)}, {verb} for just that amount"
}

fn evidence(clue: Clue, split: [Whole]) -> Text {
  match clue {
    :duplicate(extra, twin) =>
      "{words.looks(whole_of(extra, split))} just like {words.whole(whole_of(twin, split))}."
    :missing(usual, rhythm, times) => {
      "It comes {rhythm.label} and is in the diary {times} times, but not around {words.day(usual.when.date)}.{if_estimated(usual)}"
    }
    :missing_weekday(usual, weeks) => {
      price = if usual.is_worked_back { "" } else { ", when it has cost {money(usual.amount)}" }
      "It isn't on {words.day(usual.when.date)}, but is on that weekday in {weeks} of the 4 weeks before{price}.{if_estimated(usual)}"
    }
    :mistyped(typed, meant) => {
      advice = if typed.repaid is not none {
        " This fits only if that's also what you took from the purse."
      } else if typed.has_receipt and typed.kind is not :income(_) {
        " The receipt will tell you."
      } else {
        ""
      }

      slip = if digits.swaps_of(typed.amount).has(meant) {
        "two of those digits swapped"
      } else {
        "the decimal point in another place"
      }

      "No. {typed.number}, on {words.day(typed.when.date)}, is written as {words.price(typed)}, which has {slip}.{advice}"
    }
    :miscounted(count, meant) if digits.swaps_of(count.cash).has(meant) =>
      "It's written as {money(count.cash)}, which has two of those digits swapped."
    :miscounted(count, _) => "It's written as {money(count.cash)}, and the next count is off by just as much the other way."
    :wrong_payer(paid) | :unwritten_repayment(paid, _) => {
      "{is_that_amount(whole_of(paid, split))}. {no_other_sign}"
    }
    :wrong_side(dated, _) => {
      "{is_that_amount(whole_of(dated, split))}, and within a week of that count."
    }
    :shared_receipt(_) => panic("it's only part of a duplicate's fix")
  }
}

// Exactly what approving it does to the diary.
pub fn corrections(explanation: Explanation, passes_receipts: Bool = true) -> Text {
  sentences = explanation.clues.map(clue => {
    change = correction(clue, explanation.wholes)
    if passes_receipts and clue is :duplicate(extra, _) and clue.heir() is some(twin) {
      "{change} {inheritance(twin, extra.category() == :pocket_money)}"
    } else {
      change
    }
  })

  sentences.join(" ")
}

fn inheritance(heir: Entry, is_signature: Bool) -> Text {
  mark = if heir.is_estimated() { ", and is no longer an estimate" } else { "" }
  "No. {heir.number} gets its {if is_signature { "signature" } else { "receipt" }}{mark}."
}

// The differences that it clears, beginning with that of the count whose screen offered it.
pub fn differences(
  explanation: Explanation,
  count_id: Int,
  counted_on: Date,
  verdict: Str,
) -> Text {
  others = explanation.also_clears.map(other => {
    which = if other.from.id() == count_id { "the next" } else { "the one before" }
    ", and {which}, of {full_day(other.to.when.date)}, was {words.verdict(other)}"
  })

  "The count of {full_day(counted_on)} was {verdict}{others.join("")}."
}

pub fn cleared_by(made: Correction) -> Text {
  differences(made.explanation, made.count_id, made.counted_on, words.difference(made.difference))
}

// What it did when she approved it.
pub fn approved(made: Correction) -> Text {
  corrections(made.explanation, passes_receipts: made.passes_receipts)
}

fn correction(clue: Clue, split: [Whole]) -> Text {
  match clue {
    :duplicate(extra, twin) => {
      share = if split.any(whole => whole.parts.has(extra)) { "part of " } else { "" }
      kept = split.first_where(whole => whole.parts.has(twin)) else Whole.of(twin)
      "Delete {entry(extra)}, as {share}a duplicate of {words.numbers(kept)}."
    }
    :shared_receipt(part) => inheritance(part, is_signature: false)
    :missing(usual, _, _) | :missing_weekday(usual, _) => {
      "Add “{usual.title}”, {money(usual.amount)} on {full_day(usual.when.date)}, with no receipt.{if_estimated(usual)}"
    }
    :mistyped(typed, meant) if typed.repaid is some(when) => {
      "Change {entry(typed)}, and its repayment on {full_day(when.date)}, to {money(meant)}."
    }
    :mistyped(typed, meant) => "Change {entry(typed)}, to {money(meant)}."
    :miscounted(count, meant) => {
      "Change the count of {full_day(count.when.date)} from {money(count.cash)} to {money(meant)}."
    }
    :wrong_payer(paid) if paid.kind is :outlay(_) => "Mark {entry(paid)}, as paid from the purse."
    :wrong_payer(paid) => "Mark {entry(paid)}, as paid by the guardian."
    :unwritten_repayment(paid, when) => "Mark {entry(paid)}, as paid back on {full_day(when.date)}."
    :wrong_side(dated, count) => {
      "Move {entry(dated)}, to {full_day(count.when.date)}, just {new_side(dated, count)} the count that found {money(count.cash)}."
    }
  }
}
