// The diary as a cash book shows it: everything in order, with what the purse then held.
import ./checks { Check }
import ./diary { Count, Diary }
import ./entries { Entry, When }
import ./money { Money }

pub type Event = opening(Count) | entry(Entry) | repayment(Entry) | count(Check)

pub data Line { when: When, event: Event, balance: Money }

// What the event itself does to the purse. An outlay does nothing, and its repayment takes the
// cash.
pub fn Event.purse_change(self) -> Money? {
  match self {
    :entry(entry) if entry.kind is not :outlay(_) => entry.purse_change()
    :repayment(entry) => -entry.amount
    else => none
  }
}

// What the event does to the guardian's own money.
pub fn Event.guardian_change(self) -> Money? {
  match self {
    :entry(entry) if entry.kind is :outlay(_) => -entry.amount
    :repayment(entry) => entry.amount
    else => none
  }
}

// At the same turn, entries come first and the count that covers them comes last.
fn Event.rank(self) -> (Int, Int) {
  match self {
    :entry(entry) => (0, entry.number)
    :repayment(entry) => (1, entry.number)
    :opening(_) | :count(_) => (2, 0)
  }
}

// The lines, oldest first. After a count, the balance goes on from the cash that was found.
pub fn lines(diary: Diary) -> List<Line> {
  var events: List<(When, Event)> = [(diary.opening().when, :opening(diary.opening()))]
  for check in checks.all_checks(diary) { events.push((check.to.when, :count(check))) }
  for _, entry in diary.entries {
    events.push((entry.when, :entry(entry)))
    if entry.repaid is some(when) { events.push((when, :repayment(entry))) }
  }

  events.sort_by(((when, event)) => (when.date.day_number(), when.turn, event.rank()))

  var found = List<Line>(), balance: Money = 0
  for (when, event) in events {
    balance = match event {
      :opening(count) => count.cash
      :count(check) => check.to.cash
      else => balance + (event.purse_change() else 0)
    }

    found.push(Line { when, event, balance })
  }

  found
}

// The lines after the check's first count, up to but not including its second.
pub fn between(all: [Line], check: Check) -> List<Line> {
  all.filter(line => {
    line.event is not :count(_)
      and not line.when.is_by(check.from.when)
      and line.when.is_by(check.to.when)
  })
}

pub fn money_in(all: [Line]) -> Money { all.sum(line => max(line.event.purse_change() else 0, 0)) }

pub fn money_out(all: [Line]) -> Money {
  -all.sum(line => min(line.event.purse_change() else 0, 0))
}
