// A step toward the claim that each matching shortfall is found.
part of shortfalls

proof fn prices_add_up(diary: Diary, numbers: [Int], when: When) {
  claim numbers.sum(number => price_by(diary, number, when))
    == numbers
      .filter_map(number => diary.entries.get(number))
      .filter(entry => entry.when.is_by(when))
      .sum(entry => entry.amount)

  if numbers.size > 0 { prices_add_up(diary, numbers[..numbers.size - 1], when) }
}
