import json
import ./checks
import ./explanations
import ./helpers { day, differences }

test "on any day, the sample has one mystery and three slips that are each explained first" {
  var sample = sample_book(day(each(1, 4, 10, 60, 365)))
  open = checks.all_checks(sample.diary).filter(check => check.is_unresolved())
  expect open.map(check => check.difference()) == [-3.17, -6.50, -18.00, 13.80]

  found = open.map(check => {
    explanations.explain(
      sample.diary,
      sample.diary.position_of(check.id()) else panic("it's there"),
    )
  })

  expect found[0].is_empty()
  expect found[1][0].fixes is [:add_regular(Entry { title: "Swimming", .. }, :weekly, _)]
  expect found[2][0].fixes is [:reprice(Entry { title: "Birthday present for Sam", .. }, _)]
  expect found[3][0].fixes is [:delete(Entry { title: "Bowling", has_receipt: false, .. }, _)]

  for at in 1..4 { sample.approve(open[at].id(), found[at][0], day(400)) }
  expect differences(sample.diary).filter(difference => difference != 0) == [-3.17]
  expect sample.corrections.map(correction => correction.difference) == [-6.50, -18.00, 13.80]
  expect json.try_decode<Book>(json.encode(sample)) == sample
}
