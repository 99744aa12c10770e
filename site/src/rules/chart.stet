// Where the purse's last half year falls on a chart. Places are percentages from its top left.
import time { Date }
import ./checks { Check }
import ./ledger { Line }
import ./money { Money }

const days_shown = 182

pub data Point { x: F64, y: F64 }

// A count, and where its check began.
pub data Marker { check: Check, at: Point, from_x: F64 }

pub data Chart {
  first: Date,
  last: Date,
  low: Money,
  high: Money,
  steps: List<Point> = [],
  markers: List<Marker> = [],
}

// `lines` is the whole ledger, oldest first.
pub fn chart(lines: [Line], today: Date) -> Chart {
  require lines.size > 0

  last = max(today, lines[lines.size - 1].when.date)
  first = max(lines[0].when.date, last.plus_days(-days_shown) else last)

  // The line before the first day gives the balance that the chart starts from.
  shown = lines[lines.find_last_where(line => line.when.date < first) else 0..]
  balances = shown.map(line => line.balance)
  low = -round_up(-(balances.min() else 0))
  high = round_up(balances.max() else 0)
  var drawn = Chart { first, last, low, high: max(high, 10) }
  drawn.plot(shown)
  drawn
}

// Rounds up to a whole ten, and to no less than 0.
fn round_up(money: Money) -> Money { Money.units(max(money.units, 0).ceil_div(1000) * 1000) }

fn Chart.plot(edit self, lines: [Line]) {
  var from_x = 0.0
  for at, line in lines {
    point = Point { x: @x_of(line.when.date, time_of_day(lines, at)), y: @y_of(line.balance) }
    if @steps.last()?.y is some(y) { @steps.push(Point { x: point.x, y }) }
    @steps.push(point)
    if line.event is :opening(_) { from_x = point.x }
    if line.event is :count(check) {
      if line.when.date >= @first { @markers.push(Marker { check, at: point, from_x }) }
      from_x = point.x
    }
  }

  if @steps.last()?.y is some(y) { @steps.push(Point { x: 100.0, y }) }
}

// A day's lines are spread across it, so that a diary that's only a day old has a shape.
fn time_of_day(lines: [Line], at: Int) -> F64 {
  date = lines[at].when.date
  start = lines.partition_point(line => line.when.date < date)
  end = lines.partition_point(line => line.when.date <= date)
  F64(at - start) / F64(end - start)
}

pub fn Chart.x_of(self, date: Date, part_of_day: F64) -> F64 {
  days = F64(time.days_between(@first, date)) + part_of_day
  max(0.0, 100.0 * days / F64(time.days_between(@first, @last) + 1))
}

fn Chart.y_of(self, money: Money) -> F64 {
  100.0 * F64((@high - money).units) / F64((@high - @low).units)
}

// The first day of each month that begins on the chart.
pub fn Chart.months(self) -> List<Date> { @first.through(@last).filter(date => date.day == 1) }
