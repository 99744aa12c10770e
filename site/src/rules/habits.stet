// Learns from the diary what comes round regularly, and on which days it seems to have been missed.
import time { Date }
import unicode
import ./diary { Diary }
import ./entries { Entry }

// `slack` is how many days early or late it may be, and still count as on time.
pub table Rhythm | label: Str        | slack: Int {
  weekly         | "every week"      | 2
  fortnightly    | "every two weeks" | 3
  monthly        | "every month"     | 5
}

// A habit is taken to have ended once it has been missed this many times in a row.
const max_misses = 4

fn Rhythm.after(self, date: Date, steps: Int) -> Date? {
  match self {
    :weekly => date.plus_days(7 * steps)
    :fortnightly => date.plus_days(14 * steps)
    :monthly => date.plus_months(steps)
  }
}

fn Rhythm.is_near(self, one: Date, other: Date) -> Bool {
  time.days_between(one, other).abs() <= @slack
}

// Entries that share a title, oldest first. The price may have changed, and either of them may
// have paid.
pub type Habit { pub readonly rhythm: Rhythm, pub readonly entries: List<Entry> }
  where entries.size >= 2

// A day on which a habit was due, and its last entry before then, which has the price at the time.
pub data Miss { date: Date, usual: Entry, rhythm: Rhythm, times_seen: Int }

pub fn title_key(entry: Entry) -> Text { unicode.name_key(entry.title) }

pub fn find_habits(diary: Diary) -> List<Habit> {
  var by_title = Map<(Text, Bool), List<Entry>>()
  for _, entry in diary.entries {
    by_title.get_or_insert((title_key(entry), entry.kind is :income(_)), []).push(entry)
  }

  by_title.values().filter_map(group => habit_of(group.sorted_by(entry => entry.when.date)))
}

// It's a habit if at least half of the gaps between its days fit one rhythm.
fn habit_of(entries: List<Entry>) -> Habit? {
  dates = Set.of(entries.map(entry => entry.when.date)).keys()
  if dates.size < 2 { return none }
  rhythm = try Rhythm.all.first_where(rhythm => 2 * gaps_that_fit(dates, rhythm) >= dates.size - 1)
  Habit { rhythm, entries }
}

fn gaps_that_fit(dates: [Date], rhythm: Rhythm) -> Int {
  var fitting = 0
  for at in 1..dates.size {
    if rhythm.after(dates[at - 1], 1) is some(due) and rhythm.is_near(due, dates[at]) {
      fitting += 1
    }
  }

  fitting
}

// The day on which it's due, some steps after the entry at `at`. A short month brings the 31st
// forward, so this counts from the entry before, if this one came just on time after it.
fn Habit.due_after(self, at: Int, steps: Int) -> Date? {
  date = @entries[at].when.date
  if @entries.get(at - 1)?.when.date is some(before) and @rhythm.after(before, 1) == date {
    return @rhythm.after(before, steps + 1)
  }

  @rhythm.after(date, steps)
}

// The days, up to `until`, on which it was due and has no entry.
pub fn Habit.misses(self, until: Date) -> List<Miss> {
  claim every miss in result { miss.date <= until }

  var misses = List<Miss>()
  for at, usual in @entries {
    next = @entries.get(at + 1)?.when.date
    for step in 1..=max_misses {
      date = @due_after(at, step) else break
      if date > until { break }
      if next is some(seen) and (seen < date or @rhythm.is_near(date, seen)) { break }
      misses.push(Miss { date, usual, rhythm: @rhythm, times_seen: @entries.size })
    }
  }

  misses
}

// What has fallen due since its last entry. Two entries may be chance, so a reminder takes three.
pub fn due_by(diary: Diary, today: Date) -> List<Miss> {
  var due = List<Miss>()
  for habit in find_habits(diary) {
    last = habit.entries[habit.entries.size - 1]
    ends = habit.rhythm.after(last.when.date, max_misses + 1) else continue
    if habit.entries.size < 3 or ends <= today { continue }
    if habit.misses(today).first_where(miss => miss.date > last.when.date) is some(miss) {
      due.push(miss)
    }
  }

  due.sorted_by(miss => miss.date)
}
