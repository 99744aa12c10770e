import json
import ./debts
import ./doubts
import ./entries { Kind }
import ./explanations
import ./repayments
import ./helpers { buy, count, day, lay_out, opened_with, receive }
import ./sample
import ./shortfalls

test "the balance skips her spending, drops when she's paid back, and follows a count" {
  var diary = opened_with(50.00)
  count(edit diary, 4, 99.00)
  socks = lay_out(edit diary, 3, "Socks", 12.00)
  receive(edit diary, 2, 60.00)
  buy(edit diary, 2, "Lunch", 8.40)
  diary.repay(socks, diary.end_of(day(4)))
  expect lines(diary).map(line => line.balance) == [50.00, 110.00, 101.60, 101.60, 99.00, 87.00]
}

test "the running balance reaches just what each check expects" {
  diary = sample.sample_book(day(60)).diary
  all = lines(diary)
  for at, line in all {
    :count(check) = line.event else continue
    inside = between(all, check)
    expect all[at - 1].balance == check.expected
    expect check.from.cash + money_in(inside) - money_out(inside) == check.expected
  }

  expect all.all(line => line.balance >= 0)
  expect all.last()?.balance == checks.purse_now(diary)
}

// There are few days, prices and entries to choose from, so that steps often meet.
type Day = Int where 1 <= it <= 5
type Pick = Int where 0 <= it <= 3
data Place { on: Day, is_before_count: Bool }

type Step =
  | write(Place, price: Pick, kind: Pick)
  | rewrite(number: Pick, Place, price: Pick, kind: Pick)
  | erase(number: Pick)
  | split(number: Pick, price: Pick)
  | pay_back(number: Pick, Place)
  | take_back(number: Pick)
  | look(Day, short_by: Pick)
  | drop_count(id: Pick)
  | approve(choice: Pick)

type Steps = List<Step> where it.size <= 30

const prices: List<Money> = [1.20, 2.10, 0.90, 1.20]
const kinds: List<Kind> = [:outlay(:food), :purchase(:food), :outlay(:gifts), :income(:gift)]

fn Place.within(self, diary: Diary) -> When {
  last_count = diary.counts_on(day(@on)).last()?.id()
  diary.place(day(@on), if @is_before_count { last_count } else { none })
}

fn entry_at(when: When, number: Int, price: Pick, kind: Pick) -> Entry {
  Entry { number, when, title: "Tea", amount: prices[price], kind: kinds[kind] }
}

fn Step.take_in(self, edit diary: Diary) {
  match self {
    :write(place, price, kind) => _ = diary.add(entry_at(place.within(diary), 0, price, kind))
    :rewrite(number, place, price, kind) =>
      diary.amend(entry_at(place.within(diary), number + 1, price, kind))
    :erase(number) => diary.remove(number + 1)
    :split(number, price) => {
      was = (helpers.differences(diary), checks.purse_now(diary), diary.owed())
      _ = diary.split(number + 1, "Tea", prices[price], :care)
      expect (helpers.differences(diary), checks.purse_now(diary), diary.owed()) == was
    }
    :pay_back(number, place) => {
      when = place.within(diary)
      doubts = doubts.before_repaying(diary, [number + 1])
      short = shortfalls.before_repaying(diary, [number + 1])
      repayments.repay_all(edit diary, [number + 1], when, cleared: doubts, not_taken: short)
    }
    :take_back(number) => diary.take_back_repayment(number + 1)
    :look(on, short_by) => {
      cash = checks.purse_at(diary, diary.end_of(day(on))) - prices[short_by]
      count(edit diary, on, cash)
    }
    :drop_count(id) => diary.remove_count(id)
    :approve(choice) => {
      id = diary.counts[diary.counts.size - 1].id()
      offer = explanations.explain_count(diary, id).get(choice) else return

      // Whatever is offered can be approved, and takes her word just when she's asked for it.
      doubts = explanations.doubts_raised_by(diary, offer)
      if not doubts.is_empty() {
        expect explanations.apply(edit diary, id, offer) fails explanations.DoesNotFit {}
      }

      expect explanations.apply(edit diary, id, offer, cleared: doubts) succeeds
    }
  }
}

test "in whatever order a diary is written and corrected, its lines agree with its totals" (
  steps: Steps,
) {
  var diary = opened_with(500.00)
  for step in steps {
    _ = step.take_in(edit diary) catch _ { continue }
  }

  all = lines(diary)
  for at, line in all {
    if at > 0 { expect all[at - 1].when.is_by(line.when) }
    :count(check) = line.event else continue
    inside = between(all, check)
    expect all[at - 1].balance == check.expected and line.balance == check.to.cash
    expect check.from.cash + money_in(inside) - money_out(inside) == check.expected
  }

  expect all.size == diary.counts.size + diary.entries.size + debts.repaid(diary).size
  expect all.last()?.balance == checks.purse_now(diary)
  expect all.sum(line => line.event.guardian_change() else 0) == -diary.owed()
  expect json.try_decode<Diary>(json.encode(diary)) == diary
}
