// How the page writes money and dates.
import locale
import time { Date }
import ./rules/checks { Check }
import ./rules/entries { Entry }
import ./rules/money { Money, magnitude }
import ./rules/repayments { Doubt }
import ./store

pub live currency = store.book?.profile.currency else :usd

pub fn money(amount: Money) -> Text { locale.money(amount, @currency.code) }

pub fn whole_money(amount: Money) -> Text { locale.money(amount, @currency.code, decimals: 0) }

pub fn signed(amount: Money) -> Text {
  sign = if amount < 0 { "−" } else if amount > 0 { "+" } else { "" }
  "{sign}{money(magnitude(amount))}"
}

// The year is left out if it's this one.
pub fn day(date: Date) -> Text {
  locale.date(date, if date.year == store.today.year { :month_and_day } else { :medium })
}

pub fn full_day(date: Date) -> Text { locale.date(date) }

pub fn difference(amount: Money) -> Text {
  "{money(magnitude(amount))} {if amount < 0 { "short" } else { "over" }}"
}

pub fn verdict(check: Check) -> Text {
  if check.is_unresolved() { difference(check.difference()) } else { "Agrees" }
}

pub fn entry(named: Entry) -> Text {
  "No. {named.number}, “{named.title}”, {money(named.amount)} on {full_day(named.when.date)}"
}

pub fn doubt(raised: Doubt) -> Text {
  "No. {raised.entry.number} looks like {entry(raised.twin)}. The purse would pay for both."
}

// The days of a check's two counts, as in "on Feb 14 and Feb 28".
pub fn span(check: Check) -> Text {
  (from, to) = (check.from.when.date, check.to.when.date)
  if from == to { "on {day(to)}" } else { "on {day(from)} and {day(to)}" }
}
