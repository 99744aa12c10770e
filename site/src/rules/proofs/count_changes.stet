// A step toward the claim that no difference vanishes.
part of count_changes

// Two neighbors that both keep their cash are still neighbors, with the same entries between them.
proof fn kept_counts_keep_their_difference(was: Diary, now: Diary, at: Int, from: Int, to: Int) {
  require diary.only_edits_counts(was, now) and 1 <= at < was.counts.size
  require 0 <= from < now.counts.size and 0 <= to < now.counts.size
  require now.counts[from].id() == was.counts[at - 1].id()
  require now.counts[from].cash == was.counts[at - 1].cash
  require now.counts[to].id() == was.counts[at].id() and now.counts[to].cash == was.counts[at].cash
  claim to > 0 and checks.difference_at(now, to) == checks.difference_at(was, at)

  prove to > 0 and now.counts[to].when == was.counts[at].when
  prove (from == 0 and at == 1) or (from > 0 and now.counts[from].when == was.counts[at - 1].when)
  prove checks.moved(now, now.counts[from].when, now.counts[to].when)
    == checks.moved(was, was.counts[at - 1].when, was.counts[at].when)
}
