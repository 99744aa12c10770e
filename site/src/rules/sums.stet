// Finds whether some of a list of amounts come to a total.
import ./money { Money }

// None of them at all come to zero.
pub spec fn is_sum_of_some(total: Money, amounts: [Money]) -> Bool {
  claim if result and amounts.all(amount => amount >= 0) { total >= 0 }

  last = amounts.last() else return total == 0
  earlier = amounts[..amounts.size - 1]
  is_sum_of_some(total, earlier) or is_sum_of_some(total - last, earlier)
}

// This keeps each sum up to the total just once, so it doesn't double its work with each amount.
pub fn some_add_up_to(total: Money, amounts: [Money]) -> Bool {
  require amounts.all(amount => amount >= 0)
  claim result == is_sum_of_some(total, amounts)

  var sums = Set<Money>()
  if total >= 0 { sums.add(0) }
  for at, amount in amounts {
    invariant every sum: Money {
      sums.has(sum) == (sum <= total and is_sum_of_some(sum, amounts[..at]))
    }

    sums = with_or_without(sums, amount, total)
  }

  sums.has(total)
}

fn with_or_without(sums: Set<Money>, amount: Money, limit: Money) -> Set<Money> {
  claim every sum: Money {
    result.has(sum)
      == (sums.has(sum) or (sum <= limit and sums.keys().any(it => it + amount == sum)))
  }

  Set.of(sums.keys() + sums.keys().map(sum => sum + amount).filter(sum => sum <= limit))
}
