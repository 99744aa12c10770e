// A receipt that has been split is still one purchase. This file puts its parts back together.
import time { Date }
import ./diary { Diary }
import ./entries { Entry }
import ./money { Amount }

// One purchase as it would be written unsplit, and the entries that it's written as, lowest number
// first. An entry that's taken by itself is a whole of one part.
pub data Whole { entry: Entry, parts: List<Entry> }

pub fn Whole.of(entry: Entry) -> Whole { Whole { entry, parts: [entry] } }

pub fn Whole.is_split(self) -> Bool { @parts.size > 1 }

pub fn Whole.numbers(self) -> List<Int> { @parts.map(part => part.number) }

pub fn Whole.has_any(self, numbers: [Int]) -> Bool { @parts.any(part => numbers.has(part.number)) }

// Whether the purse has paid for any of it, at the time or by paying her back.
pub fn Whole.is_paid(self) -> Bool { @parts.any(part => part.owed() == 0) }

fn receipt_number(entry: Entry) -> Int { entry.split_from else entry.number }

// Whether two entries are from one receipt, and still share a day and a payer.
pub spec fn belong_together(one: Entry, other: Entry) -> Bool {
  (one.split_from else one.number) == (other.split_from else other.number)
    and one.when.date == other.when.date
    and ((one.kind is :purchase(_) and other.kind is :purchase(_))
      or (one.kind is :outlay(_) and other.kind is :outlay(_)))
}

// Each receipt that has two or more parts among these entries.
pub fn split_in(entries: [Entry]) -> List<Whole> {
  receipts = Set.of(entries.filter_map(entry => entry.split_from))
  var groups = Map<(Int, Date, Bool), List<Entry>>()
  for entry in entries {
    if entry.kind is :income(_) or not receipts.has(receipt_number(entry)) { continue }
    key = (receipt_number(entry), entry.when.date, entry.kind is :outlay(_))
    groups.get_or_insert(key, []).push(entry)
  }

  groups.values().filter_map(group => joined(group))
}

// It's none for a total of a million or more, which no entry could have had unsplit.
fn joined(group: [Entry]) -> Whole? {
  if group.size < 2 { return none }
  parts = group.sorted_by(part => part.number)
  entry = Entry {
    ..parts[0],
    amount: try Amount.of(parts.sum(part => part.amount)),
    has_receipt: parts.all(part => part.has_receipt),
    is_worked_back: parts.any(part => part.is_worked_back),
    repaid: parts.filter_map(part => part.repaid).first(),
  }

  Whole { entry, parts }
}

// Each of these entries by itself, and then each split receipt.
pub fn all_in(entries: [Entry]) -> List<Whole> {
  entries.map(entry => Whole.of(entry)) + split_in(entries)
}

// The diary's entries, and then each split receipt as it would be written unsplit.
pub fn with_entries(diary: Diary) -> List<Entry> {
  entries = diary.entries.values()
  entries + split_in(entries).map(whole => whole.entry)
}

// The whole that one of those stands for.
pub fn behind(diary: Diary, entry: Entry) -> Whole {
  if diary.entries.get(entry.number) == entry { return Whole.of(entry) }
  split_in(diary.entries.values()).first_where(whole => whole.entry == entry)
    else panic("it's an entry or a split receipt")
}
