// All that's saved about one relative.
import json { Json }
import time { Date }
import ./checks { Check }
import ./count_changes { CountChange }
import ./diary { Diary, Refusal }
import ./entries { Entry }
import ./explanations { DoesNotFit, Explanation }
import ./fixes { Fix }
import ./money { Money }
import ./doubts { Doubt }
import ./report { Year }
import ./wholes { Whole }

pub table Currency | code: Str | label: Str {
  usd              | "USD"     | "US dollars"
  eur              | "EUR"     | "Euros"
  gbp              | "GBP"     | "Pounds sterling"
  cad              | "CAD"     | "Canadian dollars"
  aud              | "AUD"     | "Australian dollars"
  nzd              | "NZD"     | "New Zealand dollars"
  chf              | "CHF"     | "Swiss francs"
}

pub data Profile {
  relative: Text,
  guardian: Text = "",
  currency: Currency = :usd,
  first_month: time.Month = 1,  // The month in which the accounting year begins.
}

// What's kept of an explanation. Saved diaries and backups have this shape, so it has to stay.
pub data SavedExplanation {
  fixes: List<Fix>,
  also_clears: List<Check> = [],
  wholes: List<Whole> = [],  // The split receipts that it took whole.
  // If there are any, this has each slip's fix as it would be unsplit. Nothing here shows it, but
  // it's still written, so that a correction is the same whichever version of the page saved it.
  unsplit: List<Fix> = [],
}

pub SavedExplanation is Json { fixes as "clues" }

pub fn SavedExplanation.of(explanation: Explanation) -> SavedExplanation {
  claim result.fixes == explanation.fixes and result.also_clears == explanation.also_clears

  slips = explanation.slips
  split = slips.flat_map(slip => slip.wholes()).filter(whole => whole.is_split())
  SavedExplanation {
    fixes: explanation.fixes,
    also_clears: explanation.also_clears,
    wholes: split,
    unsplit: if split.is_empty() { [] } else { slips.map(slip => slip.fix_if_unsplit()) },
  }
}

// The split receipt that a fix's entry was part of, or else that entry by itself.
pub fn SavedExplanation.whole_of(self, part: Entry) -> Whole {
  @wholes.first_where(whole => whole.parts.has(part)) else Whole.of(part)
}

// An explanation that she approved. It's kept for the report, so that no difference just vanishes.
pub data Correction {
  approved_on: Date,
  counted_on: Date,
  count_id: Int,
  difference: Money,
  explanation: SavedExplanation,
  // Early versions of the page deleted a duplicate's receipt with it.
  passes_receipts: Bool = false,
}

// The difference that it cleared at this count, if it cleared one there.
pub fn Correction.difference_at(self, count_id: Int) -> Money? {
  if count_id == @count_id { return @difference }
  @explanation.also_clears.first_where(check => check.id() == count_id)?.difference()
}

pub data Book {
  profile: Profile,
  diary: Diary,
  corrections: List<Correction> = [],
  count_changes: List<CountChange> = [],  // The oldest change is first.
  is_sample: Bool = false,
}

pub Book is Json { is_saved = true }

// A correction belongs to the year of each count that it cleared, and to any other in which it
// changed something.
pub fn Book.corrections_in(self, year: Year) -> List<Correction> {
  @corrections.filter(correction => {
    year.has(correction.counted_on)
      or correction.explanation.also_clears.any(check => year.has(check.to.when.date))
      or correction.explanation.fixes.any(fix => fix.days().any(day => year.has(day)))
      or (correction.passes_receipts
        and correction.explanation.fixes.any(
          fix => fix.heir() is some(twin) and year.has(twin.when.date)
        ))
  })
}

// If the diary no longer reaches any of a line's years, the line goes in the nearest that it does.
pub fn Book.count_changes_in(self, year: Year, today: Date) -> List<CountChange> {
  claim every change in @count_changes {
    if change.since <= year.last and year.first <= change.until { result.has(change) }
  }

  (opened, latest) = (@diary.opening().when.date, max(today, @diary.last_day()))
  @count_changes.filter(change => {
    min(change.since, latest) <= year.last and year.first <= max(change.until, opened)
  })
}

// Makes a change that she has typed in, and records whatever it does to the counts' cash.
pub fn Book.change_by_hand<R: Owned>(
  edit self,
  today: Date,
  make_change: pure fn(edit Diary) -> R fails Refusal,
) -> R fails Refusal {
  claim if fails { identical(self, old self) }
  claim if succeeds {
    @count_changes == old @count_changes + count_changes.between(old @diary, @diary, today)
  }

  var now = copy @diary
  result = make_change(edit now)
  @count_changes.append(count_changes.between(@diary, now, today))
  @diary = now
  result
}

pub fn Book.approve(
  edit self,
  count_id: Int,
  explanation: Explanation,
  today: Date,
  cleared: [Doubt] = [],
) {
  claim if fails { identical(self, old self) }
  claim if succeeds { @corrections.size == old @corrections.size + 1 }
  claim @profile == old @profile and @is_sample == old @is_sample
  claim @count_changes == old @count_changes
  claim if succeeds {
    explanations.is_corrected(old @diary, explanation.fixes, @diary)
  }

  claim doubts.pays_nothing_twice_unasked(old @diary, @diary, cleared)

  // The difference is gone, and the record of it follows all the earlier ones.
  claim if succeeds {
    (old @diary).position_of(count_id) is some(at)
      and checks.check_at(@diary, at).difference() == 0
      and @corrections
        == old @corrections + [
          Correction {
            approved_on: today,
            counted_on: (old @diary).counts[at].when.date,
            count_id,
            difference: checks.check_at(old @diary, at).difference(),
            explanation: SavedExplanation.of(explanation),
            passes_receipts: true,
          },
        ]
  }

  check = checks.check_of(@diary, count_id) else fail DoesNotFit {}
  explanations.apply(edit @diary, count_id, explanation, cleared: cleared)
  @corrections.push(Correction {
    approved_on: today,
    counted_on: check.to.when.date,
    count_id,
    difference: check.difference(),
    explanation: SavedExplanation.of(explanation),
    passes_receipts: true,
  })
}

// Whatever becomes of the diary or the clock, some year that she can print has each of these lines.
pub proof fn no_count_change_is_hidden(book: Book, today: Date, change: CountChange) {
  require book.count_changes.has(change)
  claim report.years_of(book.diary, today, book.profile.first_month)
    .any(year => book.count_changes_in(year, today).has(change))

  spec years = report.years_of(book.diary, today, book.profile.first_month)
  spec day =
    max(min(change.since, max(today, book.diary.last_day())), book.diary.opening().when.date)
  report.some_year_has(years, day, years.size - 1)
}
