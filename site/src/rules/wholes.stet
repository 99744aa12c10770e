// A receipt that has been split is still one purchase. This file puts its parts back together.
import time { Date }
import ./entries { Entry }
import ./money { Amount }

// One purchase as it would be written unsplit, and the entries that it's written as, lowest number
// first. An entry that's taken by itself is a whole of one part.
pub data Whole { entry: Entry, parts: List<Entry> }

pub fn Whole.of(entry: Entry) -> Whole {
  claim result.entry == entry and result.parts == [entry] and result.numbers() == [entry.number]

  Whole { entry, parts: [entry] }
}

pub fn Whole.is_split(self) -> Bool { @parts.size > 1 }

pub fn Whole.numbers(self) -> List<Int> { @parts.map(part => part.number) }

pub fn Whole.has_any(self, numbers: [Int]) -> Bool { @parts.any(part => numbers.has(part.number)) }

// Whether the purse has paid for any of it, at the time or by paying her back.
pub fn Whole.is_paid(self) -> Bool { @parts.any(part => part.owed() == 0) }

fn receipt_number(entry: Entry) -> Int { entry.split_from else entry.number }

// Whether two entries are from one receipt, and still share a day and a payer.
pub spec fn belong_together(one: Entry, other: Entry) -> Bool {
  (one.split_from else one.number) == (other.split_from else other.number)
    and one.when.date == other.when.date
    and ((one.kind is :purchase(_) and other.kind is :purchase(_))
      or (one.kind is :outlay(_) and other.kind is :outlay(_)))
}

spec fn parts_with(part: Entry, entries: [Entry]) -> List<Entry> {
  entries.filter(entry => belong_together(part, entry))
}

// Whether it's two or more parts at their total, with the title, category and day of the lowest
// number, and is an estimate if any part is.
pub spec fn Whole.is_joined(self) -> Bool {
  @parts.size > 1
    and @entry.amount == @parts.sum(part => part.amount)
    and @parts.all(part => @parts[0].number <= part.number)
    and (@entry.number, @entry.title, @entry.kind, @entry.when)
      == (@parts[0].number, @parts[0].title, @parts[0].kind, @parts[0].when)
    and (@entry.is_estimated() or not @parts.any(part => part.is_estimated()))
}

// Each receipt that has two or more parts among these entries.
pub fn split_in(entries: [Entry]) -> List<Whole> {
  // A whole has all of the parts that belong together, and nothing else.
  claim every whole in result {
    whole.is_joined() and is_permutation(whole.parts, parts_with(whole.parts[0], entries))
  }

  // No split receipt is overlooked.
  claim every part in entries {
    spec parts = parts_with(part, entries)
    if part.split_from is not none and parts.size > 1 and parts.sum(it => it.amount) < 1_000_000 {
      result.any(whole => whole.parts.has(part))
    }
  }

  groups_in(entries).filter_map(group => joined(group))
}

// What the parts of a whole share: a receipt, a day, and whether she paid.
fn shared_by(part: Entry) -> (Int, Date, Bool) {
  (receipt_number(part), part.when.date, part.kind is :outlay(_))
}

// The expenses from receipts that were split, in lists of those that belong together.
fn groups_in(entries: [Entry]) -> List<List<Entry>> {
  claim every group in result {
    every part in group { group == parts_with(part, entries) }
  }

  claim every part in entries {
    if part.split_from is not none and part.kind is not :income(_) {
      result.has(parts_with(part, entries))
    }
  }

  receipts = Set.of(entries.filter_map(entry => entry.split_from))
  var groups = Map<(Int, Date, Bool), List<Entry>>()
  for at, entry in entries {
    invariant every shared, group in groups {
      every part in group { shared_by(part) == shared and is_part(part, receipts) }
    }

    invariant every part: Entry {
      if is_part(part, receipts) {
        (groups.get(shared_by(part)) else []) == parts_with(part, entries[..at])
      }
    }

    if is_part(entry, receipts) { groups.get_or_insert(shared_by(entry), []).push(entry) }
  }

  groups.values()
}

fn is_part(entry: Entry, split_receipts: Set<Int>) -> Bool {
  entry.kind is not :income(_) and split_receipts.has(receipt_number(entry))
}

// It's none for a total of a million or more, which no entry could have had unsplit.
fn joined(group: [Entry]) -> Whole? {
  claim (result is not none) == (group.size > 1 and group.sum(part => part.amount) < 1_000_000)
  claim if result is some(whole) { whole.is_joined() and is_permutation(whole.parts, group) }

  if group.size < 2 { return none }
  parts = group.sorted_by(part => part.number)
  entry = Entry {
    ..parts[0],
    amount: try Amount.of(parts.sum(part => part.amount)),
    has_receipt: parts.all(part => part.has_receipt),
    is_worked_back: parts.any(part => part.is_worked_back),
    repaid: parts.filter_map(part => part.repaid).first(),
  }

  Whole { entry, parts }
}

// Each of these entries by itself, and then each split receipt.
pub fn all_in(entries: [Entry]) -> List<Whole> {
  claim every entry in entries { result.has(Whole.of(entry)) }
  claim every whole in split_in(entries) { result.has(whole) }
  claim every whole in result { whole.parts.all(part => entries.has(part)) }

  entries.map(entry => Whole.of(entry)) + split_in(entries)
}
