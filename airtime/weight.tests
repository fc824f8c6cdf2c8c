import ./helpers { all_active, deficits, lasting, serve, with_weights }

test "a weight starts at 100, and setting it moves no deficit" (weight: Weight, is_active: Bool) {
  var ledger = all_active([(1, 300), (2, 300)])
  expect serve(edit ledger, 1000) == 1
  ledger.set_active(1, is_active)
  before = deficits(ledger)
  ledger.set_weight(1, weight)
  expect ledger.stations.values().map(it => it.weight) == [weight, 100]
  expect deficits(ledger) == before
}

test "a weight outside 1 to 1,000 is refused, unless the station is unknown too" {
  weight: u64 = each(0, 1001, 65_536 + 100, u64.max_value())
  var ledger = all_active([(1, 300)])
  before = copy ledger
  expect ledger.set_weight(1, weight) fails :bad_weight
  expect ledger.set_weight(2, each(weight, 100)) fails :unknown_station
  expect ledger == before
}

// Charges station 1, and returns how far its deficit rose.
fn rise(edit ledger: Ledger, charge_us: u64) -> Int {
  before_us = ledger.stations[1].deficit_us
  _ = ledger.charge(1, lasting(charge_us))
  ledger.stations[1].deficit_us - before_us
}

test "a charge is returned and counted in full, and only the rise is weighted" {
  (weight, rise_us) = each((1, 60_000), (25, 2400), (100, 600), (300, 200), (1000, 60))
  var ledger = with_weights([u64(weight)])
  expect ledger.charge(1, lasting(600)) == 600
  expect (ledger.stations[1].airtime_us, ledger.total_airtime_us) == (600, 600)
  expect deficits(ledger) == [rise_us]
}

test "rounding doesn't pile up on short frames" {
  var ledger = with_weights([300])
  for rise_us in [1, 0, 0, 1] { expect rise(edit ledger, 1) == rise_us }
}

type Event = send(u16) | mark(Bool) | ask

test "the rises add up to the weighted charges, whatever comes between them" (
  earlier_us: u16,
  weight: Weight,
  events: List<Event>,
) {
  var ledger = all_active([(1, 300)]), rises_us = 0, charges_us = 0
  _ = rise(edit ledger, earlier_us)
  ledger.set_weight(1, weight)
  for event in events {
    match event {
      :send(us) => {
        rises_us += rise(edit ledger, us)
        charges_us += us
      }
      :mark(is_active) => ledger.set_active(1, is_active)
      :ask => _ = ledger.choose_next()
    }

    expect rises_us == (charges_us * 100).ceil_div(weight)
  }
}

test "being forgiven debt doesn't restart the count" {
  var ledger = with_weights([300])
  for us in [45_000, 45_000, 1] { _ = rise(edit ledger, u64(us)) }
  expect deficits(ledger) == [30_001]
  ledger.set_active(1, false)
  ledger.set_active(1, true)
  expect deficits(ledger) == [20_000]
  for rise_us in [0, 0, 1] { expect rise(edit ledger, 1) == rise_us }
}

test "a new weight restarts the count, and the same weight changes nothing" {
  var ledger = with_weights([300])
  expect rise(edit ledger, 1) == 1
  before = copy ledger
  ledger.set_weight(1, 300)
  expect ledger == before
  ledger.set_weight(1, 200)
  ledger.set_weight(1, 300)
  expect rise(edit ledger, 1) == 1
}

test "the allowance follows the largest rise, and not the largest charge" {
  (weight, allowance_us) = each((10, 1_000_000), (400, 25_000), (1000, 20_000))
  var ledger = with_weights([u64(weight)])
  _ = rise(edit ledger, 100_000)
  expect ledger.allowance_us == allowance_us
}

test "a rise only has to fit once it's added to the deficit" {
  var ledger = all_active([(1, 1 << 63)])
  ledger.set_weight(1, 20)
  _ = ledger.choose_next()
  before = copy ledger
  expect ledger.charge(1, lasting(u64.max_value() / 5 + 1)) fails :deficit_overflow
  expect ledger == before
  _ = ledger.charge(1, lasting(u64.max_value() / 5))
  expect (deficits(ledger), ledger.allowance_us) == ([Int.max_value()], u64.max_value())
}

test "at a high weight, the whole range of airtime can be charged" {
  var ledger = with_weights([1000])
  expect rise(edit ledger, u64.max_value()) == 1_844_674_407_370_955_162
  expect ledger.charge(1, lasting(1)) fails :airtime_overflow
}
