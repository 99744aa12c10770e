// Things in the diary that look like slips. This file only guesses, and explanations.stet decides
// which guesses may be shown.
import json { Json }
import time { Date }
import ./checks { Check, check_at }
import ./diary { Count, Diary, Refusal }
import ./digits
import ./entries { Entry, When }
import ./habits { Habit, Miss, Rhythm }
import ./money { Amount, Cash, Money }
import ./wholes { Whole }
import ./likeness

part proofs/clues

// A clue holds its entries as they were when it was found, so an edit since then makes it stale.
// One may be a split receipt taken whole, until `part_by_part` makes it a clue for each part.
pub type Clue =
  | duplicate(extra: Entry, twin: Entry)
  | missing(entry: Entry, rhythm: Rhythm, times_seen: Int)
  | missing_weekday(entry: Entry, weeks_seen: Int)
  | mistyped(entry: Entry, meant: Amount)  // Two digits, or else the decimal point, are misplaced.
  | miscounted(count: Count, meant: Cash)
  | wrong_payer(entry: Entry)
  | unwritten_repayment(entry: Entry, when: When)
  | wrong_side(entry: Entry, count: Count)
  | shared_receipt(part: Entry)  // A duplicate's twin is split, and this is a later part of it.

// Corrections were first saved when only swapped digits were looked for.
pub Clue is Json { mistyped as "swapped" }

// One may turn up later still, but then it's only suspected if the purchase isn't a regular one.
const late_duplicate_days = 14

// How far from a count an entry may be dated, and still belong on its other side.
const misdated_days = 7

// The entry in the diary that the clue would change, as she's shown it.
pub fn Clue.subject(self) -> Entry? {
  match self {
    :duplicate(entry, _)
      | :mistyped(entry, _)
      | :wrong_payer(entry)
      | :unwritten_repayment(entry, _)
      | :wrong_side(entry, _) => entry
    :missing(_, _, _) | :missing_weekday(_, _) | :miscounted(_, _) | :shared_receipt(_) => none
  }
}

// The entry that the clue would add.
pub fn Clue.added(self) -> Entry? {
  match self {
    :missing(entry, _, _) | :missing_weekday(entry, _) => entry
    else => none
  }
}

// The twin that's given the receipt or signature of the duplicate that's deleted, if it needs it.
pub fn Clue.heir(self) -> Entry? {
  match self {
    :duplicate(extra, twin) if extra.has_receipt and twin.is_undocumented() => twin
    :shared_receipt(part) => part
    else => none
  }
}

// Whether it takes no split receipt whole.
pub spec fn Clue.is_of_entries(self, diary: Diary) -> Bool {
  (if @subject() is some(entry) { diary.entries.get(entry.number) == entry })
    and (if self is :duplicate(_, twin) { diary.entries.get(twin.number) == twin })
}

// The split receipts that the clue takes whole.
pub fn Clue.split_receipts(self, diary: Diary) -> List<Whole> {
  claim if @is_of_entries(diary) { result.is_empty() }

  twin = if self is :duplicate(_, entry) { some(entry) } else { none }
  [@subject(), twin]
    .filter_map(named => wholes.behind(diary, try named))
    .filter(whole => whole.is_split())
}

// The same fix, made to each part of those receipts.
pub fn Clue.part_by_part(self, diary: Diary) -> List<Clue> {
  parts = wholes.behind(diary, @subject() else return [self]).parts
  match self {
    :duplicate(_, twin) => {
      kept = wholes.behind(diary, twin).parts
      deletions = parts.map(part => Clue.duplicate(part, kept[0]))
      if not twin.is_undocumented() or not parts.any(part => part.has_receipt) { return deletions }
      deletions
        + kept[1..].filter(part => part.is_undocumented()).map(part => Clue.shared_receipt(part))
    }
    :wrong_payer(_) => parts.map(part => Clue.wrong_payer(part))
    :unwritten_repayment(_, when) => parts.map(part => Clue.unwritten_repayment(part, when))
    :wrong_side(_, count) => parts.map(part => Clue.wrong_side(part, count))
    else => [self]
  }
}

// Whether two clues come to the same fix, though their reasons may differ.
pub fn Clue.is_same_fix(self, other: Clue) -> Bool {
  if self is :duplicate(_, _) and other is :duplicate(_, _) {
    return @subject() == other.subject() and @heir() == other.heir()
  }

  if @added() is some(mine) and other.added() is some(theirs) {
    return (mine.when, mine.purse_change()) == (theirs.when, theirs.purse_change())
      and likeness.share_title(mine, theirs)
  }

  self == other
}

// The days of the lines in the cash book that the clue would add, remove or change.
pub fn Clue.days(self) -> List<Date> {
  match self {
    :duplicate(entry, _)
      | :missing(entry, _, _)
      | :missing_weekday(entry, _)
      | :wrong_payer(entry) => [entry.when.date]
    :mistyped(entry, _) => [entry.when.date, (entry.repaid else entry.when).date]
    :unwritten_repayment(entry, when) => [entry.when.date, when.date]
    :miscounted(count, _) => [count.when.date]
    :wrong_side(entry, count) => [entry.when.date, count.when.date]
    :shared_receipt(_) => []
  }
}

// Whether she can go by the clue's wording. The diary has its entry or count just as it's shown,
// and a clue that says nothing of her money doesn't touch it.
pub fn Clue.is_true_to(self, diary: Diary) -> Bool {
  if @subject() is some(entry) and diary.entries.get(entry.number) != entry { return false }
  match self {
    :duplicate(entry, _) => entry.kind is not :outlay(_)
    :mistyped(entry, _) => entry.owed() == 0
    :missing(entry, _, _) | :missing_weekday(entry, _) =>
      entry.kind is not :outlay(_) and not entry.has_receipt
    :miscounted(count, _) => diary.counts.has(count)
    :wrong_side(entry, count) => entry.kind is not :outlay(_) and diary.counts.has(count)
    :wrong_payer(_) | :unwritten_repayment(_, _) | :shared_receipt(_) => true
  }
}

// What she approves, as clue_words.stet puts it to her. This is what the entry of some number
// becomes, if it's `was` until then, and a new entry would be given `fresh`.
pub spec fn Clue.entry_after(self, number: Int, was: Entry?, fresh: Int) -> Entry? {
  require Int.min_value() <= number <= Int.max_value()

  match self {
    :duplicate(extra, _) if extra.number == number => none
    :duplicate(extra, twin)
      if twin.number == number
        and twin.kind is not :income(_)
        and extra.has_receipt
        and not twin.has_receipt => was.map(kept => Entry { ..kept, has_receipt: true })
    :shared_receipt(part) if part.number == number =>
      was.map(kept => Entry { ..kept, has_receipt: true })
    :missing(entry, _, _) | :missing_weekday(entry, _) if fresh == number => Entry {
      ..entry,
      number,
    }
    :mistyped(entry, meant) if entry.number == number => Entry { ..entry, amount: meant }
    :unwritten_repayment(entry, when) if entry.number == number => Entry { ..entry, repaid: when }
    :wrong_side(entry, count) if entry.number == number => Entry {
      ..entry,
      when: other_side(entry, count),
    }
    :wrong_payer(entry) if entry.number == number => match entry.kind {
      :purchase(category) => Entry { ..entry, kind: :outlay(category) }
      :outlay(category) => Entry { ..entry, kind: :purchase(category) }
      :income(_) => entry
    }
    else => was
  }
}

pub spec fn Clue.count_after(self, was: Count) -> Count {
  if self is :miscounted(count, meant) and count == was {
    Count { ..was, cash: meant }
  } else {
    was
  }
}

// What it adds to what she's owed. Only the two clues that tell her so change that.
pub spec fn Clue.owed_change(self) -> Money {
  match self {
    :wrong_payer(entry) if entry.kind is :purchase(_) => entry.amount
    :wrong_payer(entry) if entry.kind is :outlay(_) => -entry.amount
    :unwritten_repayment(entry, _) => -entry.amount
    else => 0
  }
}

// The entry whose cash the clue would put right, as it is while the purse pays for it.
pub spec fn Clue.slip(self) -> Entry? {
  match self {
    :duplicate(entry, _)
      | :mistyped(entry, _)
      | :missing(entry, _, _)
      | :missing_weekday(entry, _) => entry
    :wrong_payer(entry) => Entry { ..entry, kind: entry.kind.through_purse() }
    :unwritten_repayment(entry, when) => Entry { ..entry, repaid: when }
    else => none
  }
}

// Whether it's a slip in one entry's cash, and is inside the check.
pub spec fn Clue.is_slip_in(self, diary: Diary, check: Check) -> Bool {
  @slip() is some(entry) and check.covers(entry) and @is_true_to(diary) and match self {
    :mistyped(_, _) => true
    :unwritten_repayment(hers, when) => hers.owed() > 0 and hers.when.is_by(when)
    else => entry.repaid is none
  }
}

// Whether correcting a slip has moved its own check by just its amount, and no other.
pub spec fn Clue.is_confined(self, was: Diary, now: Diary) -> Bool {
  entry = @slip() else return true
  now.counts == was.counts and every at in 1..was.counts.size {
    spec check = check_at(was, at)
    check_at(now, at).expected
      == check.expected + if check.covers(entry) { @accounts_for(check) } else { 0 }
  }
}

// Makes the correction that the clue calls for.
pub fn Clue.correct(self, edit diary: Diary) {
  claim diary.counts.size == old diary.counts.size
  claim if succeeds { @is_true_to(old diary) }
  claim if succeeds {
    every number: Int {
      diary.entries.get(number)
        == @entry_after(number, (old diary).entries.get(number), old diary.next_number)
    }
  }

  claim if succeeds {
    every at, was in old diary.counts { diary.counts[at] == @count_after(was) }
  }

  claim if succeeds { diary.owed() == old diary.owed() + @owed_change() }
  claim if succeeds {
    diary.next_number == old diary.next_number + if @added() is not none { 1 } else { 0 }
  }

  // A slip can always be corrected.
  claim every at in 1..old diary.counts.size {
    if @is_slip_in(old diary, check_at(old diary, at)) { succeeds }
  }

  claim if succeeds { @is_confined(old diary, diary) }

  if not @is_true_to(diary) { fail Refusal.missing }
  match self {
    :duplicate(extra, _) => {
      diary.remove(extra.number)
      if @heir() is some(twin) { give_receipt(edit diary, twin.number) }
    }
    :shared_receipt(part) => give_receipt(edit diary, part.number)
    :missing(entry, _, _) | :missing_weekday(entry, _) => _ = diary.add(entry)
    :mistyped(entry, meant) => diary.reprice(entry.number, meant)
    :miscounted(count, meant) => diary.amend_count(count.id(), meant, count.note)
    :wrong_payer(entry) => diary.amend(with_other_payer(entry))
    :unwritten_repayment(entry, when) => diary.repay(entry.number, when)
    :wrong_side(entry, count) => diary.amend(Entry { ..entry, when: other_side(entry, count) })
  }
}

fn give_receipt(edit diary: Diary, number: Int) {
  if diary.entries.get(number) is some(kept) { diary.amend(Entry { ..kept, has_receipt: true }) }
}

// The difference that this slip would cause in the check, if it were the only one.
pub fn Clue.accounts_for(self, check: Check) -> Money {
  match self {
    :duplicate(extra, _) => -extra.purse_change()
    :missing(entry, _, _) | :missing_weekday(entry, _) => entry.purse_change()
    :mistyped(entry, meant) =>
      Entry { ..entry, amount: meant }.purse_change() - entry.purse_change()
    :miscounted(count, meant) => {
      if count.id() == check.id() { count.cash - meant } else { meant - count.cash }
    }
    :wrong_payer(entry) => with_other_payer(entry).purse_change() - entry.purse_change()
    :unwritten_repayment(entry, _) => -entry.amount
    :wrong_side(entry, _) => if check.covers(entry) {
      -entry.purse_change()
    } else {
      entry.purse_change()
    }
    :shared_receipt(_) => 0
  }
}

// The place just after the count for an entry that's before it, and otherwise just before it.
fn other_side(entry: Entry, count: Count) -> When {
  claim result.date == count.when.date and result.is_by(count.when) != entry.when.is_by(count.when)

  if entry.when.is_by(count.when) {
    When { ..count.when, turn: count.when.turn + 1 }
  } else {
    count.when
  }
}

fn with_other_payer(entry: Entry) -> Entry {
  match entry.kind {
    :purchase(category) => Entry { ..entry, kind: :outlay(category) }
    :outlay(category) => Entry { ..entry, kind: :purchase(category) }
    :income(_) => entry
  }
}

// Of these entries, the one that `entry` is likeliest to be a copy of.
fn twin_of(entries: [Entry], entry: Entry) -> Entry? {
  claim (result is not none)
    == entries.any(other => likeness.are_alike_enough_to_delete(entry, other))
  claim if result is some(twin) {
    entries.has(twin) and likeness.are_alike_enough_to_delete(entry, twin)
  }

  // A twin with the same title is never passed over for one that only shares the price.
  claim every other in entries {
    if likeness.are_alike_enough_to_delete(entry, other) and likeness.share_title(entry, other) {
      result is some(twin) and likeness.share_title(entry, twin)
    }
  }

  entries
    .filter(other => likeness.are_alike_enough_to_delete(entry, other))
    .min_by(twin => likeness.distance(entry, twin))
}

// Whether it's a purchase or income, between the check's two counts.
pub fn is_in_question(check: Check, entry: Entry) -> Bool {
  entry.kind is not :outlay(_) and check.covers(entry)
}

// The entries whose cash the check covers, in the order that they were written.
fn covered_entries(diary: Diary, check: Check) -> List<Entry> {
  claim every entry: Entry {
    result.has(entry) == (diary.entries.get(entry.number) == entry and check.covers(entry))
  }

  diary.entries.values().filter(entry => check.covers(entry)).sorted_by(entry => entry.number)
}

// Of two twins that are both in question, the one to keep has the receipt, or else came first.
fn is_kept(check: Check, entry: Entry, twin: Entry) -> Bool {
  is_keeper = (not entry.has_receipt, entry.number) < (not twin.has_receipt, twin.number)
  is_keeper and is_in_question(check, twin)
}

// The twin that this entry would be an extra copy of.
fn original_of(entries: [Entry], check: Check, entry: Entry) -> Entry? {
  twin = try twin_of(entries, entry)
  if is_kept(check, entry, twin) { none } else { twin }
}

// Those of these entries that may be copies of another of them. The closest pair is first.
pub fn duplicates(entries: [Entry], check: Check) -> List<Clue> {
  claim every clue in result {
    clue is :duplicate(extra, twin)
      and entries.has(extra)
      and entries.has(twin)
      and is_in_question(check, extra)
  }

  claim every entry in entries {
    if is_in_question(check, entry)
        and entries.any(other => likeness.are_alike_enough_to_delete(entry, other)) {
      result.any(clue => clue.accounts_for(check) == -entry.purse_change())
    }
  }

  in_question = entries.filter(entry => is_in_question(check, entry))
  var pairs = in_question.filter_map(entry => (entry, try original_of(entries, check, entry)))
  pairs.sort_by(((extra, twin)) => (likeness.days_apart(extra, twin), extra.number))
  found = pairs.map(((extra, twin)) => Clue.duplicate(extra, twin))
  prove every extra in entries {
    if is_in_question(check, extra) and original_of(entries, check, extra) is some(twin) {
      found.has(:duplicate(extra, twin))
    }
  } by {
    prove in_question.has(extra)
    prove original_of(entries, check, extra) is some(twin) and pairs.has((extra, twin))
  }

  prove every entry in entries {
    if is_in_question(check, entry) and twin_of(entries, entry) is not none {
      found.any(clue => clue.accounts_for(check) == -entry.purse_change())
    }
  } by {
    one_twin_is_extra(entries, check, entry)
  }

  found
}

// The expenses at the price of the difference that come just twice. The closest pair is first.
pub fn late_duplicates(diary: Diary, check: Check) -> List<Clue> {
  priced = wholes.with_entries(diary).filter(entry => {
    entry.amount == check.difference() and entry.kind is not :income(_)
  })

  pairs = priced.filter_map(extra => {
    if extra.kind is :outlay(_) or not check.covers(extra) { return none }
    [twin] = repeats_of(extra, priced) else return none
    if repeats_of(twin, priced).size > 1 or is_kept(check, extra, twin) {
      none
    } else {
      (extra, twin)
    }
  })

  closest = pairs.sorted_by(((extra, twin)) => (likeness.days_apart(extra, twin), extra.number))
  closest.map(((extra, twin)) => Clue.duplicate(extra, twin))
}

fn repeats_of(entry: Entry, others: [Entry]) -> List<Entry> {
  others.filter(other => {
    other.number != entry.number
      and likeness.days_apart(entry, other) <= late_duplicate_days
      and likeness.share_title(entry, other)
  })
}

// The place on that day which is inside the check, even if it's the day of one of its counts.
fn inside(diary: Diary, check: Check, date: Date) -> When {
  if date == check.to.when.date { check.to.when } else { diary.end_of(date) }
}

// An entry like `usual` that would have been left out. Cash has gone missing, so it wasn't she who
// paid.
pub fn entry_like(usual: Entry, diary: Diary, check: Check, date: Date, amount: Amount) -> Entry {
  Entry {
    when: inside(diary, check, date),
    title: usual.title,
    amount,
    kind: usual.kind.through_purse(),
    is_worked_back: false,
    split_from: none,
  }
}

fn left_out(diary: Diary, check: Check, miss: Miss) -> Clue? {
  entry = entry_like(miss.usual, diary, check, miss.date, try miss.price)
  Clue.missing(entry, miss.rhythm, miss.times_seen)
}

// Whether it adds an entry at the price of one of these that isn't an estimate.
pub spec fn Clue.has_price_from(self, entries: [Entry]) -> Bool {
  @added() is some(entry) and habits.is_known(entry.amount, entries)
}

// Whether the clue is to add what was missed, on its day, at its usual price and inside the check.
pub spec fn Clue.makes_up_for(self, miss: Miss, check: Check) -> Bool {
  self is :missing(entry, _, _)
    and (entry.title, entry.when.date) == (miss.usual.title, miss.date)
    and miss.price == entry.amount
    and (entry.kind is :income(_)) == (miss.usual.kind is :income(_))
    and entry.kind is not :outlay(_)
    and entry.repaid is none
    and not entry.has_receipt
    and check.covers(entry)
}

// The days in the check on which this habit was missed.
fn misses_of(diary: Diary, check: Check, habit: Habit) -> List<Clue> {
  claim every clue in result { clue.has_price_from(habit.entries) }
  claim if check.is_of(diary) {
    every miss in habit.misses(check.to.when.date) {
      if miss.date >= check.from.when.date and miss.price is not none {
        result.any(clue => clue.makes_up_for(miss, check))
      }
    }
  }

  misses = habit.misses(check.to.when.date).filter(miss => miss.date >= check.from.when.date)
  misses.filter_map(miss => left_out(diary, check, miss))
}

// One list for each habit.
pub fn missed_habits(diary: Diary, check: Check) -> List<List<Clue>> {
  claim every missed in result {
    every clue in missed { clue.has_price_from(wholes.with_entries(diary)) }
  }

  claim if check.is_of(diary) {
    every habit in habits.find_habits(diary) {
      every miss in habit.misses(check.to.when.date) {
        if miss.date >= check.from.when.date and miss.price is not none {
          result.any(missed => missed.any(clue => clue.makes_up_for(miss, check)))
        }
      }
    }
  }

  habits.find_habits(diary).map(habit => misses_of(diary, check, habit))
}

fn mistypings_of(entry: Entry) -> List<Clue> {
  claim every meant: Amount {
    if digits.swaps_of(entry.amount).has(meant) or digits.is_shifted(entry.amount, meant) {
      result.has(:mistyped(entry, meant))
    }
  }

  // 0.50 for 0.05 is both.
  swapped = digits.swaps_of(entry.amount)
  shifted = digits.shifts_of(entry.amount).filter(shift => not swapped.has(shift))
  (swapped + shifted).filter_map(meant => Clue.mistyped(entry, try Amount.of(meant)))
}

pub fn mistypings(diary: Diary, check: Check) -> List<Clue> {
  claim every _, entry in diary.entries {
    every meant: Amount {
      if check.covers(entry)
          and (digits.swaps_of(entry.amount).has(meant) or digits.is_shifted(entry.amount, meant)) {
        result.has(:mistyped(entry, meant))
      }
    }
  }

  in_entries = covered_entries(diary, check).flat_map(entry => mistypings_of(entry))
  prove every entry in covered_entries(diary, check) {
    every clue in mistypings_of(entry) { in_entries.has(clue) }
  }

  in_counts = [check.to, check.from].flat_map(count => {
    digits.swaps_of(count.cash).filter_map(swap => Clue.miscounted(count, try Cash.of(swap)))
  })

  in_entries + in_counts
}

// The counts at either end of the check at `at` may have found just what was expected, if the next
// count's difference cancels theirs.
pub fn miscounts(diary: Diary, at: Int) -> List<Clue> {
  [at, at - 1].filter(position => is_cancelled(diary, position)).filter_map(position => {
    check = check_at(diary, position)
    Clue.miscounted(check.to, try Cash.of(check.expected))
  })
}

// The entries that may belong on the other side of a count at either end of the check at `at`. A
// move shifts a difference to the next count, so there has to be none, or one that it cancels.
pub fn moves(diary: Diary, at: Int) -> List<Clue> {
  require 1 <= at < diary.counts.size

  ends = [at, at - 1].filter(end => end == diary.counts.size - 1 or is_cancelled(diary, end))
  ends.flat_map(end => moves_across(diary, end))
}

// The nearest to the count is first.
fn moves_across(diary: Diary, at: Int) -> List<Clue> {
  require 1 <= at < diary.counts.size

  // Only his own money's entries move, from within seven days, and they cross no other count.
  claim every clue in result {
    clue is :wrong_side(entry, count)
      and entry.kind is not :outlay(_)
      and -7 <= entry.when.date.day_number() - count.when.date.day_number() <= 7
      and every position, other in diary.counts {
        position == at or other_side(entry, count).is_by(other.when) == entry.when.is_by(other.when)
      }
  }

  count = diary.counts[at]
  near = wholes.with_entries(diary).filter(entry => {
    entry.kind is not :outlay(_)
      and days_from(count, entry) <= misdated_days
      and not entry.when.is_by(diary.counts[at - 1].when)
      and (at == diary.counts.size - 1 or entry.when.is_by(diary.counts[at + 1].when))
  })

  near
    .sorted_by(entry => (days_from(count, entry), entry.number))
    .map(entry => Clue.wrong_side(entry, count))
}

fn days_from(count: Count, entry: Entry) -> Int {
  time.days_between(count.when.date, entry.when.date).abs()
}

fn is_cancelled(diary: Diary, at: Int) -> Bool {
  1 <= at < diary.counts.size - 1
    and check_at(diary, at).difference() + check_at(diary, at + 1).difference() == 0
}

// Ways in which her money and his may have been confused.
pub fn mix_ups(diary: Diary, check: Check) -> List<Clue> {
  claim every _, entry in diary.entries {
    spec is_open = entry.kind is not :income(_) and entry.repaid is none
    if is_open and entry.when.is_by(check.to.when) {
      (entry.when.is_by(check.from.when) or result.has(:wrong_payer(entry)))
        and (entry.owed() == 0 or result.has(:unwritten_repayment(entry, check.to.when)))
    }
  }

  wholes.with_entries(diary)
    .sorted_by(entry => entry.number)
    .flat_map(entry => mix_ups_in(entry, check))
}

fn mix_ups_in(entry: Entry, check: Check) -> List<Clue> {
  if entry.kind is :income(_) or entry.repaid is not none { return [] }
  if not entry.when.is_by(check.to.when) { return [] }
  var found = List<Clue>()
  if not entry.when.is_by(check.from.when) { found.push(:wrong_payer(entry)) }
  if entry.kind is :outlay(_) { found.push(:unwritten_repayment(entry, check.to.when)) }
  found
}
