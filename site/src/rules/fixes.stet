// The changes that an approval can make to the diary, each to one entry or one count.
import json { Json }
import time { Date }
import ./checks { Check, check_at }
import ./diary { Count, Diary, Refusal }
import ./entries { Entry, When }
import ./habits { Rhythm }
import ./likeness
import ./money { Amount, Cash, Money }

// A fix holds its entries as they were when it was offered, so an edit since then makes it stale.
pub type Fix =
  | delete(extra: Entry, twin: Entry)
  | give_receipt(part: Entry)  // The deleted entry's twin is split, and this is a later part of it.
  | add_regular(entry: Entry, rhythm: Rhythm, times_seen: Int)
  | add_on_weekday(entry: Entry, weeks_seen: Int)
  | reprice(entry: Entry, meant: Amount)
  | recount(count: Count, meant: Cash)
  | change_payer(entry: Entry)
  | repay(entry: Entry, when: When)
  | move(entry: Entry, count: Count)

// Saved corrections have these names, and the reasons for an added entry, so both have to stay.
pub Fix is Json {
  delete as "duplicate"
  give_receipt as "shared_receipt"
  add_regular as "missing"
  add_on_weekday as "missing_weekday"
  reprice as "swapped"
  recount as "miscounted"
  change_payer as "wrong_payer"
  repay as "unwritten_repayment"
  move as "wrong_side"
}

// The entry in the diary that the fix would change, as she's shown it.
pub fn Fix.subject(self) -> Entry? {
  match self {
    :delete(entry, _)
      | :reprice(entry, _)
      | :change_payer(entry)
      | :repay(entry, _)
      | :move(entry, _) => entry
    :add_regular(_, _, _) | :add_on_weekday(_, _) | :recount(_, _) | :give_receipt(_) => none
  }
}

// The entry that the fix would add.
pub fn Fix.added(self) -> Entry? {
  match self {
    :add_regular(entry, _, _) | :add_on_weekday(entry, _) => entry
    else => none
  }
}

// The twin that's given the receipt or signature of the duplicate that's deleted, if it needs it.
pub fn Fix.heir(self) -> Entry? {
  match self {
    :delete(extra, twin) if extra.has_receipt and twin.is_undocumented() => twin
    :give_receipt(part) => part
    else => none
  }
}

// Whether two fixes come to the same change, though their reasons may differ.
pub fn Fix.is_same_as(self, other: Fix) -> Bool {
  if self is :delete(_, _) and other is :delete(_, _) {
    return @subject() == other.subject() and @heir() == other.heir()
  }

  if @added() is some(mine) and other.added() is some(theirs) {
    return (mine.when, mine.purse_change()) == (theirs.when, theirs.purse_change())
      and likeness.share_title(mine, theirs)
  }

  self == other
}

// The days of the lines in the cash book that the fix would add, remove or change.
pub fn Fix.days(self) -> List<Date> {
  match self {
    :delete(entry, _)
      | :add_regular(entry, _, _)
      | :add_on_weekday(entry, _)
      | :change_payer(entry) => [entry.when.date]
    :reprice(entry, _) => [entry.when.date, (entry.repaid else entry.when).date]
    :repay(entry, when) => [entry.when.date, when.date]
    :recount(count, _) => [count.when.date]
    :move(entry, count) => [entry.when.date, count.when.date]
    :give_receipt(_) => []
  }
}

// Whether she can go by the fix's wording. The diary has its entry or count just as it's shown,
// and a fix that says nothing of her money doesn't touch it.
pub fn Fix.is_true_to(self, diary: Diary) -> Bool {
  if @subject() is some(entry) and diary.entries.get(entry.number) != entry { return false }
  match self {
    :delete(entry, _) => entry.kind is not :outlay(_)
    :reprice(entry, _) => entry.owed() == 0
    :add_regular(entry, _, _) | :add_on_weekday(entry, _) =>
      entry.kind is not :outlay(_) and not entry.has_receipt
    :recount(count, _) => diary.counts.has(count)
    :move(entry, count) => entry.kind is not :outlay(_) and diary.counts.has(count)
    :change_payer(_) | :repay(_, _) | :give_receipt(_) => true
  }
}

// What she approves, as fix_words.stet puts it to her. This is what the entry of some number
// becomes, if it's `was` until then, and a new entry would be given `fresh`.
pub spec fn Fix.entry_after(self, number: Int, was: Entry?, fresh: Int) -> Entry? {
  require Int.min_value() <= number <= Int.max_value()

  match self {
    :delete(extra, _) if extra.number == number => none
    :delete(extra, twin)
      if twin.number == number
        and twin.kind is not :income(_)
        and extra.has_receipt
        and not twin.has_receipt => was.map(kept => Entry { ..kept, has_receipt: true })
    :give_receipt(part) if part.number == number =>
      was.map(kept => Entry { ..kept, has_receipt: true })
    :add_regular(entry, _, _) | :add_on_weekday(entry, _) if fresh == number => Entry {
      ..entry,
      number,
    }
    :reprice(entry, meant) if entry.number == number => Entry { ..entry, amount: meant }
    :repay(entry, when) if entry.number == number => Entry { ..entry, repaid: when }
    :move(entry, count) if entry.number == number => Entry {
      ..entry,
      when: other_side(entry, count),
    }
    :change_payer(entry) if entry.number == number => match entry.kind {
      :purchase(category) => Entry { ..entry, kind: :outlay(category) }
      :outlay(category) => Entry { ..entry, kind: :purchase(category) }
      :income(_) => entry
    }
    else => was
  }
}

pub spec fn Fix.count_after(self, was: Count) -> Count {
  if self is :recount(count, meant) and count == was { Count { ..was, cash: meant } } else { was }
}

// What it adds to what she's owed. Only the two fixes that tell her so change that.
pub spec fn Fix.owed_change(self) -> Money {
  match self {
    :change_payer(entry) if entry.kind is :purchase(_) => entry.amount
    :change_payer(entry) if entry.kind is :outlay(_) => -entry.amount
    :repay(entry, _) => -entry.amount
    else => 0
  }
}

// The entry whose cash the fix would put right, as it is while the purse pays for it.
pub spec fn Fix.paid_entry(self) -> Entry? {
  match self {
    :delete(entry, _)
      | :reprice(entry, _)
      | :add_regular(entry, _, _)
      | :add_on_weekday(entry, _) => entry
    :change_payer(entry) => Entry { ..entry, kind: entry.kind.through_purse() }
    :repay(entry, when) => Entry { ..entry, repaid: when }
    else => none
  }
}

// Whether it puts one entry's cash right, inside the check.
pub spec fn Fix.is_inside(self, diary: Diary, check: Check) -> Bool {
  @paid_entry() is some(entry) and check.covers(entry) and @is_true_to(diary) and match self {
    :reprice(_, _) => true
    :repay(hers, when) => hers.owed() > 0 and hers.when.is_by(when)
    else => entry.repaid is none
  }
}

// Whether making it has moved its own check by just its amount, and no other.
pub spec fn Fix.is_confined(self, was: Diary, now: Diary) -> Bool {
  entry = @paid_entry() else return true
  now.counts == was.counts and every at in 1..was.counts.size {
    spec check = check_at(was, at)
    check_at(now, at).expected
      == check.expected + if check.covers(entry) { @accounts_for(check) } else { 0 }
  }
}

// Makes the change.
pub fn Fix.correct(self, edit diary: Diary) {
  claim diary.counts.size == old diary.counts.size
  claim if succeeds { @is_true_to(old diary) }
  claim if succeeds {
    every number: Int {
      diary.entries.get(number)
        == @entry_after(number, (old diary).entries.get(number), old diary.next_number)
    }
  }

  claim if succeeds {
    every at, was in old diary.counts { diary.counts[at] == @count_after(was) }
  }

  claim if succeeds { diary.owed() == old diary.owed() + @owed_change() }
  claim if succeeds {
    diary.next_number == old diary.next_number + if @added() is not none { 1 } else { 0 }
  }

  // A fix to one entry's cash can always be made.
  claim every at in 1..old diary.counts.size {
    if @is_inside(old diary, check_at(old diary, at)) { succeeds }
  }

  claim if succeeds { @is_confined(old diary, diary) }

  if not @is_true_to(diary) { fail Refusal.missing }
  match self {
    :delete(extra, _) => {
      diary.remove(extra.number)
      if @heir() is some(twin) { give_receipt(edit diary, twin.number) }
    }
    :give_receipt(part) => give_receipt(edit diary, part.number)
    :add_regular(entry, _, _) | :add_on_weekday(entry, _) => _ = diary.add(entry)
    :reprice(entry, meant) => diary.reprice(entry.number, meant)
    :recount(count, meant) => diary.amend_count(count.id(), meant, count.note)
    :change_payer(entry) => diary.amend(with_other_payer(entry))
    :repay(entry, when) => diary.repay(entry.number, when)
    :move(entry, count) => diary.amend(Entry { ..entry, when: other_side(entry, count) })
  }
}

fn give_receipt(edit diary: Diary, number: Int) {
  if diary.entries.get(number) is some(kept) { diary.amend(Entry { ..kept, has_receipt: true }) }
}

// How much of the check's difference it would clear.
pub fn Fix.accounts_for(self, check: Check) -> Money {
  match self {
    :delete(extra, _) => -extra.purse_change()
    :add_regular(entry, _, _) | :add_on_weekday(entry, _) => entry.purse_change()
    :reprice(entry, meant) => Entry { ..entry, amount: meant }.purse_change() - entry.purse_change()
    :recount(count, meant) => {
      if count.id() == check.id() { count.cash - meant } else { meant - count.cash }
    }
    :change_payer(entry) => with_other_payer(entry).purse_change() - entry.purse_change()
    :repay(entry, _) => -entry.amount
    :move(entry, _) => if check.covers(entry) {
      -entry.purse_change()
    } else {
      entry.purse_change()
    }
    :give_receipt(_) => 0
  }
}

// The place just after the count for an entry that's before it, and otherwise just before it.
pub fn other_side(entry: Entry, count: Count) -> When {
  claim result.date == count.when.date and result.is_by(count.when) != entry.when.is_by(count.when)

  if entry.when.is_by(count.when) {
    When { ..count.when, turn: count.when.turn + 1 }
  } else {
    count.when
  }
}

fn with_other_payer(entry: Entry) -> Entry {
  match entry.kind {
    :purchase(category) => Entry { ..entry, kind: :outlay(category) }
    :outlay(category) => Entry { ..entry, kind: :purchase(category) }
    :income(_) => entry
  }
}
