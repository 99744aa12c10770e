// Sums of money, which are exact to the cent.

pub type Money = Decimal(2)

// No purse holds a million. The limit keeps a slip of the finger from overflowing the totals.
pub type Amount = Money where 0 < it < 1_000_000, "Enter an amount from 0.01 to 999,999.99."
pub type Cash = Money where 0 <= it < 1_000_000, "Enter an amount from 0 to 999,999.99."

pub fn magnitude(money: Money) -> Money {
  if money < 0 { -money } else { money }
}
