// Steps toward the claim on `purse_at`.
part of checks

proof fn moves_join(diary: Diary, first: When, middle: When, last: When) {
  require first == middle or (first.is_by(middle) and middle.is_by(last))
  claim moved(diary, first, middle) + moved(diary, middle, last) == moved(diary, first, last)
}

// Each count is the one before it, plus what moved, plus its difference.
proof fn counts_carry_on(diary: Diary, at: Int, when: When) {
  require 0 <= at < diary.counts.size
  require at == 0 or diary.counts[at].when.is_by(when)
  claim diary.counts[at].cash
    == diary.opening().cash
      + moved(diary, diary.opening().when, diary.counts[at].when)
      + found_by(diary, at, when)

  if at > 0 {
    counts_carry_on(diary, at - 1, when)
    moves_join(diary, diary.opening().when, diary.counts[at - 1].when, diary.counts[at].when)
  }
}

pub proof fn later_counts_are_left_out(diary: Diary, at: Int, last: Int, when: When) {
  require 0 <= at <= last < diary.counts.size
  require every later in (at + 1)..diary.counts.size { not diary.counts[later].when.is_by(when) }
  claim found_by(diary, last, when) == found_by(diary, at, when)

  if last > at { later_counts_are_left_out(diary, at, last - 1, when) }
}
