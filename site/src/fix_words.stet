// How the page says what an approval would do, or did. The dialog and the report use the same
// words.
import time { Date }
import ./rules/book { Correction, SavedExplanation }
import ./rules/checks { Check }
import ./rules/entries { Entry }
import ./rules/fixes { Fix }
import ./slip_words { if_estimated, new_side }
import ./words { entry, full_day, money }

// Exactly what approving it does to the diary.
pub fn corrections(explanation: SavedExplanation, passes_receipts: Bool = true) -> Text {
  sentences = explanation.fixes.map(fix => {
    change = correction(fix, explanation)
    if passes_receipts and fix is :delete(extra, _) and fix.heir() is some(twin) {
      "{change} {inheritance(twin, extra.category() == :pocket_money)}"
    } else {
      change
    }
  })

  sentences.join(" ")
}

fn correction(fix: Fix, explanation: SavedExplanation) -> Text {
  match fix {
    :delete(extra, twin) => {
      share = if explanation.whole_of(extra).is_split() { "part of " } else { "" }
      kept = explanation.whole_of(twin)
      "Delete {entry(extra)}, as {share}a duplicate of {words.numbers(kept)}."
    }
    :give_receipt(part) => inheritance(part, is_signature: false)
    :add_regular(usual, _, _) | :add_on_weekday(usual, _) => {
      "Add “{usual.title}”, {money(usual.amount)} on {full_day(usual.when.date)}, with no receipt.{if_estimated(usual)}"
    }
    :reprice(typed, meant) if typed.repaid is some(when) => {
      "Change {entry(typed)}, and its repayment on {full_day(when.date)}, to {money(meant)}."
    }
    :reprice(typed, meant) => "Change {entry(typed)}, to {money(meant)}."
    :recount(count, meant) => {
      "Change the count of {full_day(count.when.date)} from {money(count.cash)} to {money(meant)}."
    }
    :change_payer(paid) if paid.kind is :outlay(_) => "Mark {entry(paid)}, as paid from the purse."
    :change_payer(paid) => "Mark {entry(paid)}, as paid by the guardian."
    :repay(paid, when) => "Mark {entry(paid)}, as paid back on {full_day(when.date)}."
    :move(dated, count) => {
      "Move {entry(dated)}, to {full_day(count.when.date)}, just {new_side(dated, count)} the count that found {money(count.cash)}."
    }
  }
}

fn inheritance(heir: Entry, is_signature: Bool) -> Text {
  mark = if heir.is_estimated() { ", and is no longer an estimate" } else { "" }
  "No. {heir.number} gets its {if is_signature { "signature" } else { "receipt" }}{mark}."
}

// The differences that it clears, beginning with that of the count whose screen offered it.
pub fn differences(also_clears: [Check], count_id: Int, counted_on: Date, verdict: Str) -> Text {
  others = also_clears.map(other => {
    which = if other.from.id() == count_id { "the next" } else { "the one before" }
    ", and {which}, of {full_day(other.to.when.date)}, was {words.verdict(other)}"
  })

  "The count of {full_day(counted_on)} was {verdict}{others.join("")}."
}

pub fn cleared_by(made: Correction) -> Text {
  differences(
    made.explanation.also_clears,
    made.count_id,
    made.counted_on,
    words.difference(made.difference),
  )
}

// What it did when she approved it.
pub fn approved(made: Correction) -> Text {
  corrections(made.explanation, passes_receipts: made.passes_receipts)
}
