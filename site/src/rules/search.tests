import ./digits
import ./explanations { apply, doubts_raised_by, explain, is_settled }
import ./helpers { buy, count, differences, opened_with }
import ./model
import ./money { Money }
import ./search/offered { Price, offered }

// The diary after each guess of the kinds that model.tests leaves out.
fn unmodeled_fixes(diary: Diary, check: Check) -> List<Diary> {
  purchases = wholes.all_in(diary.entries.values())
  others = mistypings.of_entries(diary, check)
    + miscounts.swapped(check)
    + mix_ups.one_at_a_time(purchases, check)
  (strong_suspects(purchases, diary, check) + alone(others, check)).filter_map(guess => {
    var now = copy diary
    for fix in guess.fixes {
      fix.correct(edit now) catch _ { return none }
    }

    some(now)
  })
}

// Where README.md's order puts a fix, going by what it does.
fn place_in_order(was: Diary, now: Diary) -> Int {
  cleared = differences(was).count(it => it != 0) - differences(now).count(it => it != 0)
  changed = now.entries.values().filter(entry => was.entries.get(entry.number) != entry)
  is_move = changed is [entry]
    and was.entries.get(entry.number) is some(earlier)
    and earlier.when != entry.when
  if cleared == 2 {
    return if is_move { 0 } else { 1 }
  }

  if is_move { return 5 }
  if changed.any(entry => not was.entries.has(entry.number) and entry.is_worked_back) { return 6 }
  if now.owed() != was.owed() { return 4 }
  if now.entries.keys().sorted() == was.entries.keys().sorted() { 3 } else { 2 }
}

test "just what the rules name and what fits is offered, each fix once and in order" (seed: u64) {
  diary = model.busy_diary(seed)
  for at in 1..diary.counts.size {
    check = check_at(diary, at)
    if not check.is_unresolved() { continue }
    approved = explain(diary, at).map(offer => {
      var now = copy diary
      apply(edit now, check.id(), offer, cleared: doubts_raised_by(diary, offer))
      others = checks.all_checks(diary).filter(other => other != check)
      expect offer.also_clears == others.filter(
        other => checks.check_of(now, other.id())?.difference() != other.difference()
      )
      now
    })

    named = unmodeled_fixes(diary, check) + model.fixes(diary, at)
    fitting =
      Set.of(named.filter(now => is_settled(diary, now, at)).map(now => model.outcome(diary, now)))
    expect approved.map(now => model.outcome(diary, now)).sorted() == fitting.keys().sorted()
    places = approved.map(now => place_in_order(diary, now))
    expect places == places.sorted()
  }
}

type Shopping = List<Price> where 1 <= it.size <= 12

test "whichever purchase was written twice or mistyped, the truth is offered" (
  prices: Shopping,
  pick: u8,
  is_doubled: Bool,
) {
  wrong = Int(pick) % prices.size
  var diary = opened_with(2000.00), truth = ""
  for at, cents in prices {
    price = Money.units(cents)
    typed = if at == wrong and not is_doubled {
      digits.swaps_of(price).last() else return
    } else {
      price
    }

    number = buy(edit diary, 1 + at, "Thing {at}", typed)
    if at == wrong { truth = "{number} is {price}" }
    if at == wrong and is_doubled {
      truth = "{buy(edit diary, 1 + at, "Thing {at}", price)} repeats {number}"
    }
  }

  id = count(edit diary, 20, 2000.00 - Money.units(prices.sum()))
  at = offered(diary).find(truth) else panic("{truth} wasn't offered")
  apply(edit diary, id, explain(diary, 1)[at])
  expect diary.purse_change() == -Money.units(prices.sum())
}
