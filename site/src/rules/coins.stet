// Adds up a purse from how many of each note and coin it has.
import ./book { Currency }
import ./money { Money }

pub type Pieces = Int where 0 <= it <= 9999, "Enter a whole number from 0 to 9999."

// The notes and coins in common use, largest first.
pub fn denominations(currency: Currency) -> List<Money> {
  cents: List<Int> = match currency {
    :usd => [10000, 5000, 2000, 1000, 500, 100, 25, 10, 5, 1]
    :eur => [10000, 5000, 2000, 1000, 500, 200, 100, 50, 20, 10, 5, 2, 1]
    :gbp => [5000, 2000, 1000, 500, 200, 100, 50, 20, 10, 5, 2, 1]
    :cad => [10000, 5000, 2000, 1000, 500, 200, 100, 25, 10, 5]
    :aud | :chf => [10000, 5000, 2000, 1000, 500, 200, 100, 50, 20, 10, 5]
    :nzd => [10000, 5000, 2000, 1000, 500, 200, 100, 50, 20, 10]
  }

  cents.map(units => Money.units(units))
}

pub data Pile { value: Money, pieces: Pieces? = none }

pub fn total(piles: [Pile]) -> Money { piles.sum(pile => pile.value * (pile.pieces else 0)) }
