// Learns from the diary what comes round regularly, and on which days it seems to have been missed.
import time { Date }
import unicode
import ./diary { Diary }
import ./entries { Entry }
import ./money { Amount }
import ./wholes

// `slack` is how many days early or late it may be, and still count as on time.
pub table Rhythm | label: Str        | days: Int | slack: Int {
  weekly         | "every week"      | 7         | 2
  fortnightly    | "every two weeks" | 14        | 3
  monthly        | "every month"     | 30        | 5
}

// A habit is taken to have ended once it has been missed this many times in a row.
const max_misses = 4

// A habit's day and price are taken from no more than this many of its latest entries.
const recent_entries = 8

fn Rhythm.after(self, date: Date, steps: Int) -> Date? {
  match self {
    :weekly => date.plus_days(7 * steps)
    :fortnightly => date.plus_days(14 * steps)
    :monthly => date.plus_months(steps)
  }
}

fn Rhythm.is_near(self, one: Date, other: Date) -> Bool {
  time.days_between(one, other).abs() <= @slack
}

// The nearest whole number of steps from one day to another.
fn Rhythm.steps_between(self, from: Date, to: Date) -> Int {
  (time.days_between(from, to) + @days / 2).floor_div(@days)
}

// Of the days that are in step with `anchor`, the nearest to `date`.
fn Rhythm.nearest_turn(self, anchor: Date, date: Date) -> Date? {
  @after(anchor, @steps_between(anchor, date))
}

// Entries that share a title, oldest first. The price may have changed, and either of them may
// have paid.
pub type Habit { pub readonly rhythm: Rhythm, pub readonly entries: List<Entry> }
  where entries.size >= 2

// A day on which a habit was due, with its last regular entry and its price at the time. An
// estimate is never a price, so there's none if it had only been estimated until then.
pub data Miss { date: Date, usual: Entry, price: Amount?, rhythm: Rhythm, times_seen: Int }

// Whether one of these entries has that price, and not as an estimate.
pub spec fn is_known(price: Amount, entries: [Entry]) -> Bool {
  entries.any(entry => entry.amount == price and (entry.has_receipt or not entry.is_worked_back))
}

pub spec fn Miss.is_priced_from(self, entries: [Entry]) -> Bool {
  if @price is some(price) { is_known(price, entries) } else { true }
}

// All that a price may be learned from, which is each entry, and each split receipt at its total.
pub spec fn history(diary: Diary) -> [Entry] {
  diary.entries.values() + wholes.split_in(diary.entries.values()).map(whole => whole.entry)
}

pub fn known(entries: [Entry]) -> List<Entry> { entries.filter(entry => not entry.is_estimated()) }

pub fn title_key(entry: Entry) -> Text { unicode.name_key(entry.title) }

// The diary's entries, with each split receipt in place of the parts that have its title.
fn occasions(diary: Diary) -> List<Entry> {
  claim every entry in result { history(diary).has(entry) }

  var stand_ins = Map<Int, Entry>()
  for whole in wholes.split_in(diary.entries.values()) {
    invariant every _, kept in stand_ins { history(diary).has(kept) }

    for part in whole.parts {
      if title_key(part) == title_key(whole.entry) { stand_ins[part.number] = whole.entry }
    }
  }

  diary.entries.values().filter_map(entry => {
    whole = stand_ins.get(entry.number) else return entry
    if whole.number == entry.number { whole } else { none }
  })
}

// The entries of each title, oldest first. Money in is kept apart from expenses.
pub fn titles(diary: Diary) -> List<List<Entry>> {
  claim every group in result {
    every entry in group { history(diary).has(entry) }
  }

  var by_title = Map<(Text, Bool), List<Entry>>()
  for entry in occasions(diary) {
    invariant every _, group in by_title {
      every kept in group { history(diary).has(kept) }
    }

    by_title.get_or_insert((title_key(entry), entry.kind is :income(_)), []).push(entry)
  }

  by_title.values().map(group => group.sorted_by(entry => entry.when.date))
}

pub fn find_habits(diary: Diary) -> List<Habit> {
  claim every habit in result {
    every entry in habit.entries { history(diary).has(entry) }
  }

  titles(diary).filter_map(group => habit_of(group))
}

// It's a habit if at least half of the gaps between its days fit one rhythm.
pub fn habit_of(entries: List<Entry>) -> Habit? {
  claim if result is some(habit) { habit.entries == entries }

  dates = Set.of(entries.map(entry => entry.when.date)).keys()
  if dates.size < 2 { return none }
  rhythm = try Rhythm.all.first_where(rhythm => 2 * gaps_that_fit(dates, rhythm) >= dates.size - 1)
  Habit { rhythm, entries }
}

fn gaps_that_fit(dates: [Date], rhythm: Rhythm) -> Int {
  var fitting = 0
  for at in 1..dates.size {
    if rhythm.after(dates[at - 1], 1) is some(due) and rhythm.is_near(due, dates[at]) {
      fitting += 1
    }
  }

  fitting
}

// The day that most of these entries are exactly in step with, so that neither a late turn, an
// extra one nor a short month moves the turns that follow. Two in a row on a new day do move them.
fn Rhythm.anchor_of(self, recent: [Entry]) -> Date {
  dates = recent.map(entry => entry.when.date)
  last_two = dates[max(0, dates.size - 2)..]
  dates.max_by(anchor => {
    in_step = dates.filter(date => @nearest_turn(anchor, date) == date)
    is_current = in_step.size >= 2 and last_two.any(date => in_step.has(date))
    (is_current, in_step.size, anchor)
  }) else panic("there's at least one entry")
}

// The entry for the latest turn that was kept. If that has two, it's the one at the commoner price.
fn Rhythm.usual_of(self, recent: [Entry], anchor: Date) -> Entry? {
  claim if result is some(usual) { recent.has(usual) }

  on_time = recent.filter(entry => {
    @nearest_turn(anchor, entry.when.date) is some(due) and @is_near(due, entry.when.date)
  })

  on_time.max_by(entry => {
    (@steps_between(anchor, entry.when.date), recent.count(other => other.amount == entry.amount))
  })
}

// The turns that were missed between the entry at `at` and the next.
fn Habit.misses_after(self, at: Int) -> List<Miss> {
  claim every miss in result { miss.is_priced_from(@entries) }
  claim every miss in result { miss.price is not none or @entries[0].is_estimated() }

  last = @entries[at].when.date
  next = @entries.get(at + 1)?.when.date
  if next == @rhythm.after(last, 1) { return [] }

  recent = @entries[max(0, at + 1 - recent_entries)..=at].filter(entry => {
    @rhythm.steps_between(entry.when.date, last) <= max_misses
  })

  anchor = @rhythm.anchor_of(recent)
  usual = @rhythm.usual_of(recent, anchor) else panic("the anchor's own entry is on time")
  priced = @rhythm.usual_of(known(recent), anchor) else known(@entries[..=at]).last()
  prove if priced is some(entry) { @entries.has(entry) and not entry.is_estimated() }
  var misses = List<Miss>(), step = @rhythm.steps_between(anchor, last)
  while misses.size < max_misses {
    date = @rhythm.after(anchor, step) else break
    step += 1
    if date < last or @rhythm.is_near(date, last) { continue }
    if next is some(seen) and (seen < date or @rhythm.is_near(date, seen)) { break }
    misses.push(Miss {
      date,
      usual,
      price: priced?.amount,
      rhythm: @rhythm,
      times_seen: @entries.size,
    })
  }

  misses
}

// The days, up to `until`, on which it was due and has no entry.
pub fn Habit.misses(self, until: Date) -> List<Miss> {
  claim every miss in result { miss.date <= until }
  claim every miss in result { miss.is_priced_from(@entries) }
  claim every miss in result { miss.price is not none or @entries[0].is_estimated() }

  var misses = List<Miss>()
  for at in 0..@entries.size { misses.append(@misses_after(at)) }
  misses.filter(miss => miss.date <= until)
}

// What has fallen due since its last entry. Two entries may be chance, so a reminder takes three.
// It's put down to her only if she has always paid, since one favor isn't a habit.
pub fn due_by(diary: Diary, today: Date) -> List<Miss> {
  claim every miss in result { miss.is_priced_from(history(diary)) }

  var due = List<Miss>()
  for habit in find_habits(diary) {
    last = habit.entries[habit.entries.size - 1]
    ends = habit.rhythm.after(last.when.date, max_misses + 1) else continue
    if habit.entries.size < 3 or ends <= today { continue }
    if habit.misses(today).first_where(miss => miss.date > last.when.date) is some(miss) {
      is_always_hers = habit.entries.all(entry => entry.kind is :outlay(_))
      kind = if is_always_hers { miss.usual.kind } else { miss.usual.kind.through_purse() }
      due.push(Miss { ..miss, usual: Entry { ..miss.usual, kind } })
    }
  }

  due.sorted_by(miss => miss.date)
}
