// What might explain a difference, and the question that has to be answered before one is applied.
import icons { Icon }
import widgets/dialog
import widgets/toasts
import ../fix_words
import ../rules/book { Book, SavedExplanation }
import ../rules/checks { Check }
import ../rules/diary { Diary }
import ../rules/explanations { Explanation }
import ../rules/doubts { Doubt }
import ../rules/slips { Slip }
import ../slip_words
import ../store
import ../words

const shown_at_first = 3

pub view Suggestions(book: Book, check: Check) {
  var shows_all = false
  live found = explanations.explain_count(book.diary, check.id())
  live shown = if @shows_all { @found.size } else { min(@found.size, shown_at_first) }

  <div class="suggestions">
    if @found.is_empty() {
      <h2>"Nothing in the diary explains it to the cent"</h2>
      <p class="muted">{advice(check)}</p>
    } else {
      <hgroup>
        <h2>"What might explain it"</h2>
        <p>"A match to the cent can still be chance. Nothing changes unless you approve it."</p>
      </hgroup>
      for at, explanation in @found[..@shown] key at {
        <Suggestion diary={book.diary} check={check} explanation={explanation}/>
      }
      if @shown < @found.size {
        <button class="ghost" on.click={@shows_all = true}>
          "Show {@found.size - @shown} more"
        </button>
      }
    }
  </div>
}

fn advice(check: Check) -> Text {
  cause = if check.difference() < 0 {
    "a purchase that wasn't written down"
  } else {
    "money that was put in, or something that you paid for yourself"
  }

  "There's no duplicate, swap of digits or missed regular expense that fits. Think about {cause}. Until it's found, it stays in the report, along with any note that you add."
}

view Suggestion(diary: Diary, check: Check, explanation: Explanation) {
  live doubts = explanations.doubts_raised_by(diary, explanation)

  <div class="suggestion">
    <ul>
      for at, point in slip_words.points(explanation) key at {
        <li>
          <span class="slip-icon"><SlipIcon slip={point.slip}/></span>
          <div>
            <h3>{point.question}</h3>
            <p>{point.evidence}</p>
          </div>
        </li>
      }
      for other in explanation.also_clears key other.id() {
        <li class="alert success">
          "This would also clear the count of {words.day(other.to.when.date)}, which was {words.verdict(other)}."
        </li>
      }
      for warning in words.doubts(@doubts) { <li class="alert warning">{warning}</li> }
    </ul>
    <button on.click={ask_to_approve(check, explanation, @doubts)}>
      if explanation.slips.size == 1 { "Review this fix" } else { "Review these together" }
    </button>
  </div>
}

view SlipIcon(slip: Slip) {
  match slip {
    :duplicate(_, _) => <Icon name={icons.files}/>
    :missing(_, _, _) | :missing_weekday(_, _) => <Icon name={icons.calendar_clock}/>
    :mistyped(_, _) | :miscounted(_, _) => <Icon name={icons.arrow_left_right}/>
    :wrong_payer(_) | :unwritten_repayment(_, _) => <Icon name={icons.hand_coins}/>
    :wrong_side(_, _) => <Icon name={icons.calendar_days}/>
  }
}

pub fn says_they_differ(doubts: List<Doubt>) -> Bool {
  claim if result { dialog.confirm returned true }

  alike = words.doubts(doubts).join(" ")
  detail = "{alike} If it's one purchase, delete the extra entry, and put back any cash that was taken twice."
  await dialog.confirm(
    "Are these different purchases?",
    detail: detail,
    accept: "They're different",
    decline: "No, leave it",
  )
}

pub fn says_it_happened(check: Check, explanation: Explanation) -> Bool {
  claim if result { dialog.confirm returned true }

  changes = fix_words.corrections(SavedExplanation.of(explanation))
  outcome = if explanation.also_clears.is_empty() {
    "The count will then agree"
  } else {
    both = fix_words.differences(
      explanation.also_clears,
      check.id(),
      check.to.when.date,
      words.verdict(check),
    )
    "{both} Both will then agree"
  }

  detail = "{changes} {outcome}, and the report will list this correction."
  await dialog.confirm(
    "Is this what happened?",
    detail: detail,
    accept: "Approve",
    decline: "No, leave it",
  )
}

action ask_to_approve(check: Check, explanation: Explanation, doubts: List<Doubt>) {
  skip if running

  if not doubts.is_empty() and not await says_they_differ(doubts) { return }
  if not await says_it_happened(check, explanation) { return }
  store.approve(check.id(), explanation, doubts) catch _ {
    toasts.show(
      "The diary has changed, and that no longer fits. Nothing was corrected.",
      kind: :warning,
    )
    return
  }

  if explanation.also_clears.is_empty() {
    store.announce("Corrected. The count of {words.day(check.to.when.date)} now agrees.")
  } else {
    store.announce("Corrected. Both counts now agree.")
  }
}

pub view Approved(book: Book, check: Check) {
  for at, correction in book.corrections key at {
    difference = correction.difference_at(check.id()) else continue
    cleared = if correction.explanation.also_clears.is_empty() {
      "It was {words.difference(difference)}."
    } else {
      fix_words.cleared_by(correction)
    }

    changes = fix_words.approved(correction)
    <p class="alert success approved">
      "{cleared} On {words.day(correction.approved_on)} you approved this: {changes}"
    </p>
  }
}
