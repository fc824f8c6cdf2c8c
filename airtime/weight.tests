import ./helpers { all_active, deficits, serve }

test "a weight starts at 100, and setting it moves no deficit" (weight: Weight, is_active: Bool) {
  var ledger = all_active([(1, 300), (2, 300)])
  expect serve(edit ledger, 1000) == 1
  ledger.set_active(1, is_active)
  before = deficits(ledger)
  ledger.set_weight(1, weight)
  expect ledger.stations.values().map(it => it.weight) == [weight, 100]
  expect deficits(ledger) == before
}

test "a weight outside 1 to 1,000 is refused, unless the station is unknown too" {
  weight: u64 = each(0, 1001, 65_536 + 100, u64.max_value())
  var ledger = all_active([(1, 300)])
  before = copy ledger
  expect ledger.set_weight(1, weight) fails :bad_weight
  expect ledger.set_weight(2, each(weight, 100)) fails :unknown_station
  expect ledger == before
}
