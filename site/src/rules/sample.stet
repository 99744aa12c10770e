// A made-up diary to look around in. It follows a real purse through nine months up to today, and
// has a slip of each kind in its last weeks.
import time { Date }
import ./book { Book, Profile }
import ./diary { Diary }
import ./entries { Category, Entry, Kind }
import ./money { Amount, Money }

const weeks = 38

// The weeks in which something goes wrong.
const lost_week = 15
const skipped_week = 33
const mistyped_week = 35
const doubled_week = 37

table Errand | title: Str              | category: Category | price: Money {
  lunch      | "Lunch at Rosa's"       | :food              | 11.40
  toiletries | "Toothpaste and soap"   | :care              | 7.85
  cinema     | "Cinema"                | :leisure           | 12.00
  fruit      | "Fruit from the market" | :food              | 6.20
  bus        | "Bus card top-up"       | :travel            | 15.00
  magazine   | "Railway magazine"      | :leisure           | 6.99
  pizza      | "Pizza night"           | :food              | 14.75
  batteries  | "Batteries"             | :household         | 5.49
  haircut    | "Haircut"               | :care              | 18.00
  flowers    | "Flowers for Mom"       | :gifts             | 9.50
  bakery     | "Bakery"                | :food              | 4.80
}

table Favor | title: Str            | category: Category | price: Money {
  trunks    | "Swimming trunks"     | :clothes           | 19.99
  tickets   | "Zoo tickets"         | :leisure           | 24.00
  shirt     | "Blue shirt"          | :clothes           | 22.50
  taxi      | "Taxi to the dentist" | :travel            | 17.30
  lamp      | "Reading lamp"        | :household         | 21.95
  slippers  | "Slippers"            | :clothes           | 16.49
  jigsaw    | "Lighthouse jigsaw"   | :leisure           | 14.99
  socks     | "Wool socks"          | :clothes           | 12.99
  drops     | "Eye drops"           | :care              | 8.65
}

// The diary, and what's truly in the purse.
type Story { diary: Diary, purse: Money }

pub fn sample_book(today: Date) -> Book {
  opened = after(today.monday(), -7 * weeks)
  var story = Story { diary: Diary(opened, 64.20), purse: 64.20 }
  for week in 0..weeks { story.live_week(week, after(opened, 7 * week)) }

  // This week's pocket money is left out, so that there's a reminder to see.
  story.record(today.monday(), "Weekly allowance", 50.00, :income(:allowance))
  profile = Profile { relative: "Daniel", guardian: "Maria Keller", first_month: opened.month }
  Book { profile, diary: story.diary, is_sample: true }
}

fn after(date: Date, days: Int) -> Date { date.plus_days(days) else panic("today is out of range") }

fn Story.live_week(edit self, week: Int, monday: Date) {
  @record(monday, "Weekly allowance", 50.00, :income(:allowance))
  @record(monday, "Pocket money", 18.00, :purchase(:pocket_money), has_receipt: week % 13 != 6)
  @run_errand(after(monday, 1), 2 * week)
  if week == skipped_week {
    @purse -= 6.50
  } else {
    @record(after(monday, 3), "Swimming", 6.50, :purchase(:leisure))
  }

  @run_errand(after(monday, 4), 2 * week + 1)
  @do_favor(week, after(monday, 5))
  @slip_up(week, after(monday, 5))
  if week % 2 == 1 {
    id = @diary.add_count(after(monday, 6), @purse)
    if week == lost_week {
      @diary.amend_count(id, @purse, "Daniel thinks some coins fell out at the pool.")
    }
  }
}

fn Story.run_errand(edit self, date: Date, turn: Int) {
  errand = Errand.all[turn % Errand.all.size]
  price = errand.price + Money.units(turn / Errand.all.size * 15)
  @record(date, errand.title, price, :purchase(errand.category), has_receipt: turn % 17 != 3)
}

// She pays for something every four weeks, and has been paid back for all but the last three.
fn Story.do_favor(edit self, week: Int, date: Date) {
  if week == 0 or week % 4 != 0 { return }
  favor = Favor.all[week / 4 - 1]
  number = @record(date, favor.title, favor.price, :outlay(favor.category))
  if week < weeks - 12 {
    @diary.repay(number, @diary.end_of(after(date, 3)))
    @purse -= favor.price
  }
}

fn Story.slip_up(edit self, week: Int, date: Date) {
  if week == lost_week { @purse -= 3.17 }
  if week == mistyped_week {
    @record(date, "Birthday present for Sam", 13.50, :purchase(:gifts))
    @purse -= 18.00  // It really cost 31.50.
  }

  if week == doubled_week {
    @record(date, "Bowling", 13.80, :purchase(:leisure))
    @record(after(date, 1), "Bowling", 13.80, :purchase(:leisure), has_receipt: false)
    @purse += 13.80
  }
}

fn Story.record(
  edit self,
  date: Date,
  title: Str,
  amount: Amount,
  kind: Kind,
  has_receipt: Bool = true,
) -> ignorable Int {
  entry = Entry { when: @diary.end_of(date), title, amount, kind, has_receipt }
  @purse += entry.purse_change()
  @diary.add(entry)
}
