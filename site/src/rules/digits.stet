// The amounts that someone may have meant, if two digits were typed in each other's places, or the
// decimal point in the wrong one.
import ./money { Amount, Money }

// An amount under 1.00 is written with a leading zero, which can be swapped like any other digit.
pub fn swaps_of(amount: Money) -> List<Money> {
  cents = amount.units
  length = max(3, "{cents}".size)
  var swaps = List<Money>()
  for high_place in 1..length {
    for low_place in 0..high_place {
      (high, low) = (10.pow(high_place), 10.pow(low_place))
      gap = cents / low % 10 - cents / high % 10

      // A swap keeps the length, since nobody writes 05.00.
      swapped = cents + gap * (high - low)
      if gap != 0 and max(3, "{swapped}".size) == length { swaps.push(Money.units(swapped)) }
    }
  }

  swaps
}

// Whether one amount is exactly 10 or 100 times the other.
pub spec fn is_shifted(one: Money, other: Money) -> Bool {
  one == other * 10 or one == other * 100 or other == one * 10 or other == one * 100
}

pub fn shifts_of(amount: Amount) -> List<Money> {
  claim every other: Money { result.has(other) == is_shifted(amount, other) }

  var shifts: List<Money> = [amount * 10, amount * 100]
  if amount.units % 10 == 0 { shifts.push(Money.units(amount.units / 10)) }
  if amount.units % 100 == 0 { shifts.push(Money.units(amount.units / 100)) }
  shifts
}

expect shifts_of(12.00).sorted() == [0.12, 1.20, 120.00, 1200.00]
expect shifts_of(1.25) == [12.50, 125.00]

expect swaps_of(12.34).sorted() == [12.43, 13.24, 14.32, 21.34, 32.14, 42.31]
expect swaps_of(0.45).sorted() == [0.54, 4.05, 5.40]
expect swaps_of(50.00).is_empty() and swaps_of(7.77).is_empty()

test "a swap has the same digits, differs in two places, and can be swapped back" (amount: Amount) {
  written = "{amount}"
  for swap in swaps_of(amount) {
    other = "{swap}"
    expect other.bytes.sorted() == written.bytes.sorted()
    expect List.filled_by(written.size, at => other[at] != written[at]).count(it => it) == 2
    expect swaps_of(swap).has(amount)
  }
}

test "no swap is left out" (amount: Amount) {
  written = "{amount.units.zero_pad(3)}"
  for second in 1..written.size {
    for first in 0..second {
      var digits = written.bytes.list()
      digits.swap(first, second)
      if digits == written.bytes.list() or (digits[0] == '0' and digits.size > 3) { continue }
      cents = digits.utf8()?.to_int() else panic("they're all digits")
      expect swaps_of(amount).has(Money.units(cents))
    }
  }
}
