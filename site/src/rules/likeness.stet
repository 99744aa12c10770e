// When two entries may be one thing that was written twice. It takes a closer likeness to suggest
// deleting one than to ask her about it before she's paid.
import time
import ./entries { Entry }
import ./habits

// A receipt that's found in a pocket a few days later is easily written down again.
const duplicate_days = 3

// A question costs her less than being paid twice, so it's asked even about a regular purchase.
const lookalike_days = 14

pub fn days_apart(one: Entry, other: Entry) -> Int {
  time.days_between(one.when.date, other.when.date).abs()
}

pub fn share_title(one: Entry, other: Entry) -> Bool {
  habits.title_key(one) == habits.title_key(other)
}

// Whether to suggest that one of them is a duplicate. They have to be within three days, and it
// doesn't matter who paid.
pub fn are_alike_enough_to_delete(one: Entry, other: Entry) -> Bool {
  claim if result { one.number != other.number and one.amount == other.amount }

  // Whatever else may be, the same words and price within three days are.
  claim if one.number != other.number
      and (one.title, one.amount, one.kind) == (other.title, other.amount, other.kind)
      and -3 <= one.when.date.day_number() - other.when.date.day_number() <= 3 {
    result
  }

  one.number != other.number
    and one.amount == other.amount
    and (one.kind is :income(_)) == (other.kind is :income(_))
    and days_apart(one, other) <= duplicate_days
    and (share_title(one, other)
      or (days_apart(one, other) == 0 and one.category() == other.category()))
}

// Whether to ask her if they're the same thing. If she paid for either, one title may be up to 14
// days apart.
pub fn are_alike_enough_to_ask(one: Entry, other: Entry) -> Bool {
  claim if result { one.number != other.number and one.amount == other.amount }
  claim if are_alike_enough_to_delete(one, other) { result }
  claim if match_exactly_within_14_days(one, other) { result }

  are_alike_enough_to_delete(one, other)
    or (one.number != other.number
      and one.amount == other.amount
      and (one.kind is :income(_)) == (other.kind is :income(_))
      and (one.kind is :outlay(_) or other.kind is :outlay(_))
      and days_apart(one, other) <= lookalike_days
      and share_title(one, other))
}

// Whether two expenses have the same title and price within 14 days, and she paid for either.
// Claims use this plain case, so that they don't rest on the code's own idea of a likeness.
pub spec fn match_exactly_within_14_days(one: Entry, other: Entry) -> Bool {
  one.number != other.number
    and (one.title, one.amount) == (other.title, other.amount)
    and one.kind is not :income(_)
    and other.kind is not :income(_)
    and (one.kind is :outlay(_) or other.kind is :outlay(_))
    and -14 <= one.when.date.day_number() - other.when.date.day_number() <= 14
}

pub proof fn is_mutual(one: Entry, other: Entry) {
  claim are_alike_enough_to_delete(one, other) == are_alike_enough_to_delete(other, one)
  claim are_alike_enough_to_ask(one, other) == are_alike_enough_to_ask(other, one)
}

// Of an entry's lookalikes, the one that's least far from it is likeliest to be the same thing.
pub fn distance(entry: Entry, twin: Entry) -> (Bool, Int, Int) {
  (not share_title(entry, twin), days_apart(entry, twin), twin.number)
}
