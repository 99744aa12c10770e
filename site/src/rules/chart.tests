import ./helpers { buy, count, day, opened_with }

test "a long diary is shown from half a year ago, with the balance that it had then" {
  var diary = opened_with(500.00)
  buy(edit diary, 2, "Coat", 460.00)
  count(edit diary, 3, 40.00)
  count(edit diary, 400, 10.00)
  drawn = chart(ledger.lines(diary), day(400))
  expect drawn.first == day(218) and drawn.high == 40.00 and drawn.low == 0
  expect drawn.steps[0] == Point { x: 0.0, y: 0.0 }
  expect drawn.markers.map(marker => (marker.from_x, marker.at.y)) == [(0.0, 75.0)]
}

test "an empty purse and an overdrawn one both fit" {
  var diary = opened_with(0.00)
  expect chart(ledger.lines(diary), day(1)).steps.map(point => point.y) == [100.0, 100.0]
  buy(edit diary, 1, "Coat", 25.00)
  drawn = chart(ledger.lines(diary), day(1))
  expect drawn.low == -30.00 and drawn.high == 10.00 and drawn.steps.last()?.y == 87.5
}
