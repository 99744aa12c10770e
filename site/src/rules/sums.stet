// Finds whether some of a list of amounts come to a total.
import ./money { Money }

// None of them at all come to zero.
pub spec fn is_sum_of_some(total: Money, amounts: [Money]) -> Bool {
  last = amounts.last() else return total == 0
  earlier = amounts[..amounts.size - 1]
  is_sum_of_some(total, earlier) or is_sum_of_some(total - last, earlier)
}

// This keeps each sum up to the total just once, so it doesn't double its work with each amount.
pub fn some_add_up_to(total: Money, amounts: [Money]) -> Bool {
  require amounts.all(amount => amount >= 0)
  claim result == is_sum_of_some(total, amounts)

  var sums = Set<Money>()
  if total >= 0 { sums.add(0) }
  for amount in amounts {
    sums = Set.of(sums.keys().flat_map(sum => [sum, sum + amount]).filter(sum => sum <= total))
  }

  sums.has(total)
}
