// How the page writes money and dates.
import locale
import time { Date }
import ./rules/checks { Check }
import ./rules/entries { Entry }
import ./rules/money { Money, magnitude }
import ./rules/doubts { Doubt }
import ./rules/wholes { Whole }
import ./store

pub live currency = store.book?.profile.currency else :usd

pub fn money(amount: Money) -> Text { locale.money(amount, @currency.code) }

pub fn rounded_money(amount: Money) -> Text { locale.money(amount, @currency.code, decimals: 0) }

pub fn signed(amount: Money) -> Text {
  sign = if amount < 0 { "−" } else if amount > 0 { "+" } else { "" }
  "{sign}{money(magnitude(amount))}"
}

// The year is left out if it's this one.
pub fn day(date: Date) -> Text {
  locale.date(date, if date.year == store.today.year { :month_and_day } else { :medium })
}

pub fn full_day(date: Date) -> Text { locale.date(date) }

pub fn difference(amount: Money) -> Text {
  "{money(magnitude(amount))} {if amount < 0 { "short" } else { "over" }}"
}

pub fn verdict(check: Check) -> Text {
  if check.is_unresolved() { difference(check.difference()) } else { "Agrees" }
}

pub fn price(of: Entry) -> Text {
  if of.is_estimated() { "an estimated {money(of.amount)}" } else { money(of.amount) }
}

pub fn entry(named: Entry) -> Text { whole(Whole.of(named)) }

pub fn whole(named: Whole) -> Text {
  one = named.entry
  "{numbers(named)}, “{one.title}”, {price(one)} on {full_day(one.when.date)}"
}

// This is "No. 1" for an entry, and names each part of a split receipt.
pub fn numbers(of: Whole) -> Text {
  var names = of.numbers().map(number => "No. {number}")
  last = names.pop() else panic("it has a part")
  if names.is_empty() { last } else { "{names.join(", ")} and {last} (one split receipt)" }
}

pub fn looks(subject: Whole) -> Text {
  "{numbers(subject)} {if subject.is_split() { "look" } else { "looks" }}"
}

// One warning for each entry or split receipt, which names all of its lookalikes.
pub fn doubts(raised: [Doubt]) -> List<Text> {
  var by_subject = Map<Text, List<Text>>()
  for doubt in raised {
    by_subject.get_or_insert(looks(doubt.purchase), []).push(whole(doubt.twin))
  }

  by_subject.map((subject, twins) => {
    paid_for = if twins.size == 1 { "both" } else { "them all" }
    "{subject} like {twins.join(", and like ")}. The purse would pay for {paid_for}."
  })
}

// The days of a check's two counts, as in "on Feb 14 and Feb 28".
pub fn span(check: Check) -> Text {
  (from, to) = (check.from.when.date, check.to.when.date)
  if from == to { "on {day(to)}" } else { "on {day(from)} and {day(to)}" }
}
