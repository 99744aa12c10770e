// What the tests of each kind of slip share.
import ../diary { Diary }
import ../explanations { doubts_raised_by, explain }
import ../fixes { Fix }
import ../helpers { buy, count, opened_with, split }

pub fn short_name(fix: Fix) -> Text {
  match fix {
    :add_regular(entry, _, _) | :add_on_weekday(entry, _) if entry.is_worked_back =>
      "{entry.title} estimated on {entry.when.date.day}"
    :delete(extra, twin) => "{extra.number} repeats {twin.number}"
    :add_regular(entry, _, _) => "{entry.title} missing on {entry.when.date.day}"
    :add_on_weekday(entry, _) => "{entry.title} at {entry.amount} on {entry.when.date.day}"
    :reprice(entry, meant) => "{entry.number} is {meant}"
    :recount(_, meant) => "count is {meant}"
    :change_payer(entry) => "{entry.number} has the wrong payer"
    :repay(entry, _) => "{entry.number} was repaid"
    :move(entry, count) => "{entry.number} crosses {count.when.date.day}"
    :give_receipt(part) => "{part.number} gets the receipt"
  }
}

// What's offered for the last count.
pub fn offered(diary: Diary) -> List<Text> {
  found = explain(diary, diary.counts.size - 1)
  found.map(explanation => explanation.fixes.map(short_name).join(" and "))
}

pub fn offered_duplicates(diary: Diary) -> List<Text> {
  offered(diary).filter(name => name.contains("repeats"))
}

// The numbers of the lookalikes that the last count's first explanation would have the purse pay
// for.
pub fn doubted(diary: Diary) -> List<(Int, Int)> {
  doubts = doubts_raised_by(diary, explain(diary, diary.counts.size - 1)[0])
  doubts.map(doubt => (doubt.purchase.entry.number, doubt.twin.entry.number))
}

pub fn with_swimming_weekly() -> Diary {
  var diary = opened_with(100.00)
  buy(edit diary, 2, "Swimming", 4.50)
  buy(edit diary, 9, "Swimming", 4.50)
  count(edit diary, 10, 91.00)
  diary
}

pub fn buy_split(edit diary: Diary, on: Int) {
  split(edit diary, buy(edit diary, on, "Supermarket", 23.40), "Toothpaste", 3.15)
}

pub type Price = Int where 1 <= it <= 9999
pub type Shopping = List<Price> where 1 <= it.size <= 12
