// The entry form's warning that she may have written something already. It doesn't stop her saving.
import ./diary { Diary }
import ./doubts { Doubt }
import ./entries { Entry }
import ./likeness
import ./wholes { Whole }

// What to warn her of as she writes this entry: the closest lookalike of it, and of its whole.
pub fn on_writing(diary: Diary, entry: Entry) -> List<Doubt> {
  claim every doubt in result {
    doubt.purchase.has_any([entry.number])
      and likeness.are_alike_enough_to_ask(doubt.purchase.entry, doubt.twin.entry)
  }

  claim every mine in wholes.all_in(with_written(diary, entry)) {
    if mine.has_any([entry.number])
        and wholes.all_in(with_written(diary, entry))
          .any(other => likeness.are_alike_enough_to_ask(mine.entry, other.entry)) {
      result.any(doubt => doubt.purchase == mine)
    }
  }

  all = wholes.all_in(with_written(diary, entry))
  all
    .filter(purchase => purchase.has_any([entry.number]))
    .filter_map(purchase => closest(purchase, all))
}

fn closest(purchase: Whole, others: [Whole]) -> Doubt? {
  claim (result is not none)
    == others.any(other => likeness.are_alike_enough_to_ask(purchase.entry, other.entry))
  claim if result is some(doubt) {
    doubt.purchase == purchase
      and likeness.are_alike_enough_to_ask(purchase.entry, doubt.twin.entry)
  }

  alike = others.filter(other => likeness.are_alike_enough_to_ask(purchase.entry, other.entry))
  Doubt { purchase, twin: try alike.min_by(twin => likeness.distance(purchase.entry, twin.entry)) }
}

fn with_written(diary: Diary, entry: Entry) -> List<Entry> {
  diary.entries.values().filter(other => other.number != entry.number) + [entry]
}
