import ./helpers { all_active, deficits, lasting, serve }

test "an active station that leaves first goes idle" {
  var ledger = all_active([(1, 300), (2, 300)])
  expect serve(edit ledger, 1000) == 1
  expect deficits(ledger) == [700, -300]
  ledger.leave(1)
  expect deficits(ledger) == [1000, 0]
  expect ledger.stations[1].has_left and not ledger.stations[1].is_active
}

test "when an idle station leaves, no deficit moves" {
  var ledger = all_active([(1, 300)])
  ledger.add_station(2, 300)
  expect serve(edit ledger, 100) == 1
  _ = ledger.charge(2, lasting(40))
  ledger.leave(2)
  expect (deficits(ledger), ledger.baseline_us) == ([-200, 40], -300)
}

test "a station can't leave if it can't go idle, and then keeps its weight" {
  var ledger = all_active([(1, 1), (2, 0)])
  ledger.set_weight(1, 300)
  _ = ledger.charge(2, lasting(u64(Int.max_value())))
  expect ledger.choose_next() == 1
  before = copy ledger
  expect ledger.leave(1) fails :deficit_overflow
  expect ledger == before
}

test "a station that has left is as unknown as one that was never added" {
  var ledger = all_active([(1, 300)])
  ledger.leave(1)
  before = copy ledger
  number: u64 = each(1, 2)
  expect ledger.leave(number) fails :unknown_station
  expect ledger.set_active(number, each(true, false)) fails :unknown_station
  expect ledger.set_weight(number, each(0, 100, 300)) fails :unknown_station
  sent = Transmission { ..lasting(10), bits_per_second: each(0, 8_000_000) }
  expect ledger.charge(number, sent) fails :unknown_station
  expect ledger == before
}

test "a station that has left isn't named or topped up, and its airtime can still be read" {
  var ledger = all_active([(1, 300), (2, 300)])
  expect serve(edit ledger, 100) == 1
  ledger.leave(1)
  for _ in 0..5 { expect serve(edit ledger, 1000) == 2 }
  ledger.leave(2)
  expect ledger.choose_next() is none
  expect deficits(ledger) == [100, 1000]
  expect ledger.stations.values().map(it => it.airtime_us) == [100, 5000]
  expect ledger.total_airtime_us == 5100
}
