import ./helpers { all_active, deficits, lasting }

fn two_idle_stations() -> Ledger {
  var ledger = Ledger.new()
  ledger.add_station(1, 300)
  ledger.add_station(2, 300)
  ledger
}

test "a charge goes to its own station" {
  var ledger = two_idle_stations()
  expect ledger.charge(2, lasting(500)) == 500
  expect ledger.charge(1, lasting(40)) == 40
  expect ledger.charge(2, lasting(7)) == 7
  expect deficits(ledger) == [40, 507]
  expect ledger.stations[2].airtime_us == 507
  expect ledger.total_airtime_us == 547
}

test "a station has to be added, and only once" {
  var ledger = two_idle_stations()
  expect ledger.charge(3, lasting(1)) fails :unknown_station
  expect ledger.add_station(1, 999) fails :duplicate_station
  expect ledger == two_idle_stations()
}

test "a deficit can reach its limit, but not pass it" {
  var ledger = two_idle_stations()
  _ = ledger.charge(1, lasting(u64(Int.max_value())))
  before = copy ledger
  expect ledger.charge(1, lasting(1)) fails :deficit_overflow
  expect ledger == before
}

test "the total airtime can reach its limit, but not pass it" {
  var ledger = two_idle_stations()
  ledger.add_station(3, 300)
  _ = ledger.charge(1, lasting(u64(Int.max_value())))
  _ = ledger.charge(2, lasting(u64(Int.max_value())))
  _ = ledger.charge(3, lasting(1))
  before = copy ledger
  expect ledger.charge(3, lasting(1)) fails :airtime_overflow
  expect ledger == before
}

test "out of turn, the allowance is 20,000 µs or any station's largest single rise" {
  var ledger = two_idle_stations()
  for _ in 0..3 { _ = ledger.charge(1, lasting(19_999)) }
  expect ledger.allowance_us == 20_000
  _ = ledger.charge(2, Transmission { ..lasting(12_000), retries: 2 })
  _ = ledger.charge(1, lasting(30_000))
  expect ledger.allowance_us == 36_000
}

test "a refused charge doesn't raise the allowance" {
  var ledger = two_idle_stations()
  expect ledger.charge(3, lasting(50_000)) fails :unknown_station
  expect ledger.charge(1, lasting(1 << 63)) fails :deficit_overflow
  expect ledger.allowance_us == 20_000
}

test "a turn's first 64 rises add up in the allowance, and refused charges don't count" {
  var ledger = all_active([(1, 300), (2, 300)])
  expect ledger.choose_next() == 1
  for sent in 1..=70 {
    expect ledger.charge(1, lasting((1 << 63) + 1000)) fails :deficit_overflow
    _ = ledger.charge(2, lasting(7))
    _ = ledger.charge(1, lasting(1000))
    expect ledger.allowance_us == sent.clamp(20, 64) * 1000
  }
}

test "a refused request doesn't end a turn" {
  var ledger = all_active([(1, 1 << 63)])
  expect ledger.choose_next() == 1
  _ = ledger.charge(1, lasting(15_000))
  expect ledger.choose_next() fails :refill_overflow
  _ = ledger.charge(1, lasting(15_000))
  expect ledger.allowance_us == 30_000
}

test "a turn's sum can reach 2^64 - 1, and then a deficit overflows first" {
  var ledger = all_active([(1, 1 << 63)])
  ledger.set_weight(1, 20)
  expect ledger.choose_next() == 1
  for _ in 0..3 { _ = ledger.charge(1, lasting(u64.max_value() / 15)) }
  expect ledger.allowance_us == u64.max_value()
  expect ledger.charge(1, lasting(1)) fails :deficit_overflow
}
