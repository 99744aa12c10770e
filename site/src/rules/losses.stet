// What restoring a backup would take away from the book that it replaces.
import ./book { Book }
import ./debts
import ./entries { Entry }

// These are the things that the backup lacks, or has differently.
pub data Losses {
  entries: Int,
  counts: Int,
  repaid: List<Entry>,  // It lacks these entries' repayments, of which the oldest is first.
  has_corrections: Bool,
  has_count_changes: Bool,
}

pub fn Losses.is_empty(self) -> Bool {
  @entries == 0 and @counts == 0 and not @has_corrections and not @has_count_changes
}

pub fn of_restoring(backup: Book, over: Book) -> Losses {
  // Nothing that she has been paid back for becomes owed again, or drops out, without being named.
  claim every number, entry in over.diary.entries {
    if entry.repaid is not none and backup.diary.entries.get(number)?.repaid is none {
      result.repaid.has(entry)
    }
  }

  // Nothing is lost only if the backup has each entry, count and line, just as it is.
  claim if result.is_empty() {
    every number, entry in over.diary.entries { backup.diary.entries.get(number) == entry }
      and over.diary.counts.all(count => backup.diary.counts.has(count))
      and over.corrections.all(correction => backup.corrections.has(correction))
      and over.count_changes.all(change => backup.count_changes.has(change))
  }

  claim if identical(backup, over) { result.is_empty() and result.repaid.is_empty() }

  kept = backup.diary
  prove every entry in debts.repaid(over.diary).reversed() {
    over.diary.entries.get(entry.number) == entry
  }

  Losses {
    entries: over.diary.entries.values().count(entry => kept.entries.get(entry.number) != entry),
    counts: over.diary.counts.count(count => not kept.counts.has(count)),
    repaid: debts.repaid(over.diary).reversed().filter(entry => {
      other = kept.entries.get(entry.number)
      other?.repaid?.date != entry.repaid?.date or other?.amount != entry.amount
    }),
    has_corrections: lacks_any(backup.corrections, over.corrections),
    has_count_changes: lacks_any(backup.count_changes, over.count_changes),
  }
}

// The same change may be made twice in a day, which gives two lines that are just alike.
fn lacks_any<T: Equal>(kept: [T], lines: [T]) -> Bool {
  claim if not result {
    every line in lines { kept.has(line) }
  }

  claim if identical(kept, lines) { not result }

  lines.any(line => kept.count(other => other == line) < lines.count(other => other == line))
}
