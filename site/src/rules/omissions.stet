// Guesses at an expense that was left out, where it isn't just a habit at its latest price.
import time { Date }
import ./checks { Check }
import ./clues { Clue }
import ./diary { Diary }
import ./entries { Entry }
import ./habits

// A title keeps to a weekday if it was on that day in this many of the four weeks before.
const set_weeks = 3

// A day that lacks a title, and the title's entries on that weekday in the four weeks before.
data Gap { date: Date, earlier: List<Entry> }

fn Gap.weeks(self) -> Int { Set.of(@earlier.map(entry => entry.when.date)).size }

// The latest comes first.
fn priced(entries: [Entry]) -> List<Entry> {
  habits.known(entries)
    .sorted_by(entry => (entry.when.date, entry.when.turn, entry.number))
    .reversed()
}

fn expenses_by_title(diary: Diary) -> List<List<Entry>> {
  habits.titles(diary).filter(entries => entries[0].kind is not :income(_))
}

// One title's missed days, from that of the check's first count to that of its second.
fn gaps_in(entries: [Entry], check: Check) -> List<Gap> {
  seen = Set.of(entries.map(entry => entry.when.date))

  // Any three of four weeks include one of the last two.
  due = seen.keys().flat_map(date => [7, 14].filter_map(days => date.plus_days(days)))
  lacking = Set.of(due).keys().filter(date => {
    check.from.when.date <= date and date <= check.to.when.date and not seen.has(date)
  })

  gaps = lacking.sorted().map(date => Gap {
    date,
    earlier: entries.filter(entry => time.days_between(entry.when.date, date) is 7 | 14 | 21 | 28),
  })

  gaps.filter(gap => gap.weeks() >= set_weeks)
}

// The gap filled at each price that its title had on those days, beginning with the latest.
fn Gap.fillings(self, diary: Diary, check: Check) -> List<Clue> {
  priced(@earlier).map(usual => {
    Clue.missing_weekday(clues.entry_like(usual, diary, check, @date, usual.amount), @weeks())
  })
}

// Each missed weekday alone at each price, and then all of a title's together at their latest.
pub fn on_set_weekdays(diary: Diary, check: Check) -> List<List<Clue>> {
  var found = List<List<Clue>>()
  for entries in expenses_by_title(diary) {
    days = gaps_in(entries, check).map(gap => gap.fillings(diary, check))
    for clue in days.flat_map(fillings => fillings) { found.push([clue]) }
    latest = days.filter_map(fillings => fillings.first())
    if days.size > 1 and latest.size == days.size { found.push(latest) }
  }

  found
}
