// The diary: its entries, its counts of the purse, and every way in which they can change.
import json { Json }
import time { Date }
import ./checks
import ./entries { Category, Entry, When }
import ./money { Amount, Cash, Money }

// What was found in the purse.
pub data Count { when: When, cash: Cash, note: Text = "" }

pub fn Count.id(self) -> Int { @when.turn }

pub type Refusal =
  | missing  // The entry or the count is no longer in the diary.
  | before_opening  // It's dated before the diary's first count.
  | not_owed  // It wasn't paid for with her money, or she has been paid back already.
  | repaid_early  // She would be paid back before she had paid.
  | repaid_ahead  // She would be paid back before a count, for something that she paid after it.
  | opens_late  // The diary would open after something that's in it.
  | is_opening  // The first count can't be removed.
  | is_repaid  // The change would alter a repayment, which has to be taken back first.
  | looks_paid  // The purse would pay for two lookalikes, and she hasn't said that they differ.
  | looks_taken  // A count is short by this very money, and she hasn't said that it's still owed.
  | cannot_split  // It's money in or pocket money.
  | part_amount  // The part is less than a cent, or would leave nothing of the entry.
  | part_category  // The part would be under the entry's own category, or be pocket money.

pub type Diary {
  pub readonly entries: Map<Int, Entry>,
  pub readonly counts: List<Count>,  // The first is the cash that the diary opened with.
  pub readonly next_number: Int,
  pub readonly next_turn: Int,  // Something at this turn follows every count so far on its day.
}
  claim @counts.size > 0
  // The counts are in order, and no two share an id.
  // allow(slow-guard): Ten years of weekly counts are only about 500.
  claim every later in 0..@counts.size {
    every earlier in 0..later { comes_before(@counts[earlier], @counts[later]) }
  }
  claim every count in @counts { count.when.turn < @next_turn }
  claim every number, entry in @entries { entry.number == number and number < @next_number }
  claim every _, entry in @entries { not entry.when.is_by(@counts[0].when) }
  // Only her own spending is ever paid back, and never on a day before she spent it.
  claim every _, entry in @entries { has_fair_repayment(entry, @counts[0].when) }
  // No edit or removal makes something that was paid back look as if it were owed again.
  claim every method except [take_back_repayment, reprice] { keeps_repayments(old self, self) }
  // Nor does anything but `repay` mark an entry as paid back.
  claim every method except [repay, reprice] { keeps_repayments(self, old self) }
  // No change to an entry hides that it was worked back or split off, or makes it seem so.
  claim every method { keeps_origins(old self, self) }

pub Diary is Json

fn comes_before(earlier: Count, later: Count) -> Bool {
  earlier.id() != later.id() and earlier.when.is_by(later.when)
}

fn has_fair_repayment(entry: Entry, opening: When) -> Bool {
  repaid = entry.repaid else return true
  entry.kind is :outlay(_) and entry.when.date <= repaid.date and not repaid.is_by(opening)
}

pub fn Diary.new(date: Date, cash: Cash) -> Diary {
  opening = Count { when: When { date, turn: 0 }, cash }
  Diary { entries: Map(), counts: [opening], next_number: 1, next_turn: 1 }
}

pub fn Diary.opening(self) -> Count { @counts[0] }

// The place after everything that has been counted on that day so far.
pub fn Diary.end_of(self, date: Date) -> When { When { date, turn: @next_turn } }

// The counts on a day that something could come before, which leaves out the opening.
pub fn Diary.counts_on(self, date: Date) -> List<Count> {
  @counts[1..].filter(count => count.when.date == date)
}

// The id of the next count on the same day, if there is one.
pub fn Diary.count_after(self, when: When) -> Int? {
  @counts_on(when.date).first_where(count => when.is_by(count.when))?.id()
}

pub fn Diary.has_count_between(self, earlier: When, later: When) -> Bool {
  @counts.any(count => earlier.is_by(count.when) and not later.is_by(count.when))
}

// The place just before one of a day's counts, or else at the end of that day.
pub fn Diary.place(self, date: Date, before_count: Int?) -> When {
  @counts_on(date).first_where(count => count.id() == before_count)?.when else @end_of(date)
}

// All that the entries have put into the purse, less all that they've taken out.
pub fn Diary.purse_change(self) -> Money { @entries.values().sum(entry => entry.purse_change()) }

pub fn Diary.owed(self) -> Money { @entries.values().sum(entry => entry.owed()) }

// Whether no count, entry or repayment is dated after that day.
pub spec fn Diary.ends_by(self, date: Date) -> Bool {
  @counts.all(count => count.when.date <= date) and every _, entry in @entries {
    entry.when.date <= date and (entry.repaid else entry.when).date <= date
  }
}

pub fn Diary.last_day(self) -> Date {
  claim @ends_by(result)

  var last = @counts[@counts.size - 1].when.date
  for _, entry in @entries { last = max(last, (entry.repaid else entry.when).date) }
  last
}

// Whether two diaries have the same counts, and the same entries apart from the one of this number.
pub spec fn differ_only_in(was: Diary, now: Diary, number: Int) -> Bool {
  now.counts == was.counts and every other: Int {
    other == number or now.entries.get(other) == was.entries.get(other)
  }
}

// Whether the entries are as they were, no count is new, and none but the opening has moved.
pub spec fn only_edits_counts(was: Diary, now: Diary) -> Bool {
  identical(now.entries, was.entries)
    and now.opening().id() == was.opening().id()
    and every at in 1..now.counts.size {
      was.counts.any(count => count.when == now.counts[at].when)
    }
}

// Whether some count has this entry's repayment before it, and the purchase itself after it.
spec fn Diary.repays_ahead(self, number: Int) -> Bool {
  @entries.get(number) is some(entry) and entry.repaid is some(repaid) and any count in @counts {
    repaid.is_by(count.when) and not entry.when.is_by(count.when)
  }
}

// Writes a new entry, and returns its number.
pub fn Diary.add(edit self, entry: Entry) -> Int {
  claim succeeds == (entry.repaid is none and not entry.when.is_by(old @opening().when))
  claim if fails { identical(self, old self) }
  claim if succeeds { @entries.get(result) == Entry { ..entry, number: result } }
  claim every number, other in old @entries { @entries.get(number) == other }
  claim if succeeds {
    result == old @next_number and differ_only_in(old self, self, result)
  }

  // What she pays for never touches the purse, and nothing else adds to what she's owed.
  claim if succeeds and entry.kind is :outlay(_) {
    @purse_change() == old @purse_change() and @owed() == old @owed() + entry.amount
  }

  claim if entry.kind is not :outlay(_) { @owed() == old @owed() }

  if entry.repaid is not none { fail Refusal.is_repaid }
  if entry.when.is_by(@opening().when) { fail Refusal.before_opening }
  number = @next_number
  @entries[number] = Entry { ..entry, number }
  @next_number += 1
  number
}

// Replaces the entry that has the same number. Its repayment, if any, stays as it was, and so
// does whether it was worked back or split off.
pub fn Diary.amend(edit self, entry: Entry) {
  spec is_allowed = (old @entries).get(entry.number) is some(was)
    and (was.repaid is none
      or (entry.amount == was.amount
        and (entry.when == was.when
          or not (old self).has_count_between(was.repaid else was.when, entry.when))
        and has_fair_repayment(Entry { ..entry, repaid: was.repaid }, old @opening().when)))
  claim succeeds == (is_allowed and not entry.when.is_by(old @opening().when))
  claim differ_only_in(old self, self, entry.number)
  claim if @repays_ahead(entry.number) { (old self).repays_ahead(entry.number) }
  claim if fails { identical(self, old self) }
  claim if succeeds {
    (old @entries).get(entry.number) is some(was)
      and @entries.get(entry.number) == Entry {
        ..entry,
        repaid: was.repaid,
        is_worked_back: was.is_worked_back,
        split_from: was.split_from,
      }
  }

  was = @entries.get(entry.number) else fail Refusal.missing
  if entry.when.is_by(@opening().when) { fail Refusal.before_opening }
  if was.repaid is some(repaid) {
    if entry.amount != was.amount or entry.kind is not :outlay(_) { fail Refusal.is_repaid }
    if repaid.date < entry.when.date { fail Refusal.repaid_early }
    if entry.when != was.when and @has_count_between(repaid, entry.when) {
      fail Refusal.repaid_ahead
    }
  }

  @entries[entry.number] = Entry {
    ..entry,
    repaid: was.repaid,
    is_worked_back: was.is_worked_back,
    split_from: was.split_from,
  }
}

// Takes part of an expense off it, as a new entry in another category, and returns its number.
// It's refused once she has been paid back, since the repayment's amount would have to change.
pub fn Diary.split(edit self, number: Int, title: Str, amount: Money, category: Category) -> Int {
  spec is_allowed = (old @entries).get(number) is some(was)
    and was.kind is not :income(_)
    and was.category() != :pocket_money
    and was.repaid is none
    and 0 < amount < was.amount
    and was.category() != category
    and category != :pocket_money
  claim succeeds == is_allowed
  claim if fails { identical(self, old self) }

  // The two parts add up to the old amount, and the first keeps everything else.
  claim if succeeds {
    (old @entries).get(number) is some(was)
      and @entries.get(number) is some(kept)
      and @entries.get(result) is some(part)
      and kept.amount + part.amount == was.amount
      and kept == Entry { ..was, amount: kept.amount }
  }

  // The new part is what she typed, and is otherwise the same purchase.
  claim if succeeds {
    (old @entries).get(number) is some(was)
      and @entries.get(result) is some(part)
      and result == old @next_number
      and part.title == title
      and part.amount == amount
      and part.category() == category
      and part.note.is_empty()
      and part.when == was.when
      and (part.kind is :outlay(_)) == (was.kind is :outlay(_))
      and part.has_receipt == was.has_receipt
      and part.is_worked_back == was.is_worked_back
      and part.split_from == (was.split_from else number)
  }

  // No other entry changes, comes or goes.
  claim @counts == old @counts and every other: Int {
    other == number or other == old @next_number or @entries.get(other) == (old @entries).get(other)
  }

  // Neither of them gains or loses a cent by it, and no count's difference comes or goes.
  claim @owed() == old @owed() and @purse_change() == old @purse_change()
  claim every at in 1..@counts.size { checks.check_at(self, at) == checks.check_at(old self, at) }

  entry = copy (@entries.get(number) else fail Refusal.missing)
  if not entry.can_be_split() { fail Refusal.cannot_split }
  if entry.repaid is not none { fail Refusal.is_repaid }
  if amount <= 0 or amount >= entry.amount { fail Refusal.part_amount }
  if not entry.can_split_into(category) { fail Refusal.part_category }

  @entries[number] = Entry { ..entry, amount: entry.amount - amount }
  fresh = @next_number
  @entries[fresh] = Entry {
    ..entry,
    number: fresh,
    title,
    amount,
    kind: if entry.kind is :outlay(_) { :outlay(category) } else { :purchase(category) },
    note: "",
    split_from: entry.split_from else number,
  }

  @next_number += 1
  fresh
}

// Corrects an entry's amount, and so that of its repayment, if it has one.
pub fn Diary.reprice(edit self, number: Int, amount: Amount) {
  claim succeeds == (old @entries).has(number)
  claim differ_only_in(old self, self, number)
  claim if fails { identical(self, old self) }
  claim if succeeds {
    @entries.get(number) == Entry { ..(old @entries)[number], amount }
  }

  entry = @entries.get(number) else fail Refusal.missing
  @entries[number] = Entry { ..entry, amount }
}

pub fn Diary.remove(edit self, number: Int) {
  claim if fails { identical(self, old self) } else { not @entries.has(number) }
  claim succeeds == ((old @entries).get(number) is some(entry) and entry.repaid is none)
  claim differ_only_in(old self, self, number)

  entry = @entries.get(number) else fail Refusal.missing
  if entry.repaid is not none { fail Refusal.is_repaid }
  _ = @entries.swap_remove(number)
}

// Pays the guardian back from the purse for one outlay.
pub fn Diary.repay(edit self, number: Int, when: When) {
  // It's refused for anything that she isn't owed, and afterward she isn't owed it.
  spec is_due = (old @entries).get(number) is some(entry)
    and entry.owed() > 0
    and entry.when.date <= when.date
    and not (old self).has_count_between(when, entry.when)
  claim succeeds == (is_due and not when.is_by(old @opening().when))
  claim if succeeds { @entries.get(number) is some(entry) and entry.owed() == 0 }
  claim if succeeds { not @repays_ahead(number) }
  claim if fails { identical(self, old self) }
  claim differ_only_in(old self, self, number)
  claim if succeeds {
    @entries.get(number) == Entry { ..(old @entries)[number], repaid: when }
  }

  // The purse loses exactly the price, and her claim on it falls by the same.
  claim if succeeds and (old @entries).get(number) is some(entry) {
    @owed() == old @owed() - entry.amount and @purse_change() == old @purse_change() - entry.amount
  }

  entry = @entries.get(number) else fail Refusal.missing
  if entry.kind is not :outlay(_) or entry.repaid is not none { fail Refusal.not_owed }
  if when.date < entry.when.date { fail Refusal.repaid_early }
  if when.is_by(@opening().when) { fail Refusal.before_opening }
  if @has_count_between(when, entry.when) { fail Refusal.repaid_ahead }
  @entries[number] = Entry { ..entry, repaid: when }
}

// Takes back a repayment that was written down by mistake, which puts its cash back in the purse.
pub fn Diary.take_back_repayment(edit self, number: Int) {
  claim succeeds == (old @entries).has(number)
  claim if succeeds {
    @entries.get(number) == Entry { ..(old @entries)[number], repaid: none }
  }

  claim differ_only_in(old self, self, number)
  claim @owed() - old @owed() == @purse_change() - old @purse_change()
  claim if (old @entries).get(number) is some(entry) and entry.repaid is not none {
    @purse_change() == old @purse_change() + entry.amount
  }

  entry = @entries.get(number) else fail Refusal.missing
  @entries[number] = Entry { ..entry, repaid: none }
}

pub fn Diary.position_of(self, count_id: Int) -> Size? {
  claim every at in 0..@counts.size { (result == at) == (@counts[at].id() == count_id) }
  claim if result is some(at) { at < @counts.size }

  @counts.find_where(count => count.id() == count_id)
}

pub fn Diary.count_of(self, count_id: Int) -> Count? { @counts[try @position_of(count_id)] }

// Writes down a count, after all else that the diary has for that day, and returns its id.
pub fn Diary.add_count(edit self, date: Date, cash: Cash) -> Int {
  claim succeeds == (old @opening().when.date <= date)
  claim identical(@entries, old @entries)
  claim if fails { identical(self, old self) }
  claim if succeeds {
    @position_of(result) is some(at)
      and @counts[at] == Count { when: (old self).end_of(date), cash }
      and @counts.without(at) == old @counts
  }

  if date < @opening().when.date { fail Refusal.before_opening }
  var at = @counts.size
  while date < @counts[at - 1].when.date {
    invariant every later in at..@counts.size { date < @counts[later].when.date }

    at -= 1
  }

  count = Count { when: @end_of(date), cash }
  @counts.insert(at, count)
  @next_turn += 1
  count.id()
}

pub fn Diary.amend_count(edit self, id: Int, cash: Cash, note: Str) {
  claim only_edits_counts(old self, self)
  claim succeeds == (old @counts).any(count => count.id() == id)
  claim @counts.size == old @counts.size
  claim every at, was in old @counts {
    @counts[at] == if was.id() == id { Count { when: was.when, cash, note } } else { was }
  }

  at = @position_of(id) else fail Refusal.missing
  @counts[at] = Count { when: @counts[at].when, cash, note }
}

pub fn Diary.remove_count(edit self, id: Int) {
  claim only_edits_counts(old self, self)
  claim succeeds == (old @counts)[1..].any(count => count.id() == id)
  claim if fails { identical(self, old self) }
  claim if succeeds {
    (old self).position_of(id) is some(at) and @counts == (old @counts).without(at)
  }

  at = @position_of(id) else fail Refusal.missing
  if at == 0 { fail Refusal.is_opening }
  _ = @counts.remove(at)
}

// Moves the first count to another day, as when she goes back to enter older receipts.
pub fn Diary.move_opening(edit self, date: Date) {
  spec was = old @opening()
  claim if date <= was.when.date { succeeds }
  claim only_edits_counts(old self, self) and @counts[1..] == (old @counts)[1..]
  claim if fails { identical(self, old self) }
  claim if succeeds {
    @opening() == Count { ..was, when: When { ..was.when, date } }
  }

  when = When { date, turn: @opening().id() }
  if @counts[1..].any(count => count.when.is_by(when)) { fail Refusal.opens_late }
  if @entries.any((_, entry) => entry.when.is_by(when) or not has_fair_repayment(entry, when)) {
    fail Refusal.opens_late
  }

  @counts[0].when = when
}

// Whether each repayment is still there, on the same day and for the same amount.
fn keeps_repayments(was: Diary, now: Diary) -> Bool {
  every number, entry in was.entries {
    entry.repaid is none
      or (now.entries.get(number) is some(kept)
        and kept.repaid == entry.repaid
        and kept.amount == entry.amount)
  }
}

spec fn keeps_origins(was: Diary, now: Diary) -> Bool {
  every number, entry in was.entries {
    if now.entries.get(number) is some(kept) {
      kept.is_worked_back == entry.is_worked_back and kept.split_from == entry.split_from
    }
  }
}
