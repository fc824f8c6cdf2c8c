import ./helpers { OneOfThree, all_active, deficits, lasting, serve }

test "an active station that leaves first goes idle" {
  var ledger = all_active([(1, 300), (2, 300)])
  expect serve(edit ledger, 1000) == 1
  expect deficits(ledger) == [700, -300]
  ledger.leave(1)
  expect deficits(ledger) == [1000, 0]
  expect ledger.stations[1].has_left and not ledger.stations[1].is_active
}

test "when an idle station leaves, no deficit moves" {
  var ledger = all_active([(1, 300)])
  ledger.add_station(2, 300)
  expect serve(edit ledger, 100) == 1
  _ = ledger.charge(2, lasting(40))
  ledger.leave(2)
  expect (deficits(ledger), ledger.baseline_us) == ([-200, 40], -300)
}

test "a station can't leave if it can't go idle" {
  var ledger = all_active([(1, 1), (2, 0)])
  ledger.set_weight(1, 300)
  _ = ledger.charge(2, lasting(u64(Int.max_value())))
  expect ledger.choose_next() == 1
  before = copy ledger
  expect ledger.leave(1) fails :deficit_overflow
  expect ledger == before
}

test "a station that has left is as unknown as one that was never added" {
  var ledger = all_active([(1, 300)])
  ledger.leave(1)
  before = copy ledger
  number: u64 = each(1, 2)
  expect ledger.leave(number) fails :unknown_station
  expect ledger.set_active(number, each(true, false)) fails :unknown_station
  expect ledger.set_weight(number, each(0, 100, 300)) fails :unknown_station
  sent = Transmission { ..lasting(10), bits_per_second: each(0, 8_000_000) }
  expect ledger.charge(number, sent) fails :unknown_station
  expect ledger == before
}

test "a station that has left isn't named or topped up, and its airtime can still be read" {
  var ledger = all_active([(1, 300), (2, 300)])
  expect serve(edit ledger, 100) == 1
  ledger.leave(1)
  for _ in 0..5 { expect serve(edit ledger, 1000) == 2 }
  ledger.leave(2)
  expect ledger.choose_next() is none
  expect deficits(ledger) == [100, 1000]
  expect ledger.stations.values().map(it => it.airtime_us) == [100, 5000]
  expect ledger.total_airtime_us == 5100
}

test "a station joins again idle, with its new quantum and its old weight, and only once" {
  var ledger = all_active([(1, 300)])
  ledger.set_weight(1, 25)
  ledger.leave(1)
  ledger.add_station(1, 50)
  expect ledger.stations[1] == Station { quantum_us: 50, weight: 25 }
  expect ledger.add_station(1, 50) fails :duplicate_station
}

test "the count for rounding carries on from one visit to the next" {
  var ledger = all_active([(1, 300)])
  ledger.set_weight(1, 300)
  for deficit_us in [1, 1, 1, 2] {
    _ = ledger.charge(1, lasting(1))
    expect deficits(ledger) == [deficit_us]
    ledger.leave(1)
    ledger.add_station(1, 300)
  }
}

test "a station that joins again keeps its airtime, and owes its debt up to the allowance" {
  var ledger = all_active([(1, 300)])
  ledger.add_station(2, 300)
  for _ in 0..5 { _ = ledger.charge(2, lasting(10_000)) }
  ledger.leave(2)
  ledger.add_station(2, 300)
  expect (deficits(ledger), ledger.stations[2].airtime_us) == ([0, 50_000], 50_000)
  ledger.set_active(2, true)
  expect deficits(ledger) == [0, 20_000]
}

// If it came back owing nothing, station 1 would win every tie, and station 2 would never send.
test "a station that leaves and joins after every frame gets just its weight's share" {
  (weight, frames) = each((100, [500, 500]), (25, [200, 800]), (300, [750, 250]))
  var ledger = all_active([(1, 300), (2, 300)])
  ledger.set_weight(1, u64(weight))
  for _ in 0..1000 {
    _ = serve(edit ledger, 1200)
    ledger.leave(1)
    ledger.add_station(1, 300)
    ledger.set_active(1, true)
  }

  expect ledger.stations.values().map(it => Int(it.airtime_us / 1200)) == frames
}

test "a guest that reconnects still gets just its fifth of the air" {
  var ledger = all_active([(1, 300), (2, 300)])
  ledger.set_weight(2, 25)
  ledger.leave(2)
  ledger.add_station(2, 300)
  ledger.set_active(2, true)
  for _ in 0..1000 { _ = serve(edit ledger, 243) }
  expect ledger.stations[2].airtime_us * 100 / ledger.total_airtime_us == 20
}

type Event =
  | go(OneOfThree)
  | come(OneOfThree)
  | weigh(OneOfThree, Weight)
  | send(OneOfThree, u16)
  | ask

test "however long it's away, a station that leaves fares just as one that goes idle" (
  events: List<Event>,
) {
  var idling = all_active([(0, 300), (1, 300), (2, 300)]), leaving = copy idling
  for event in events {
    match event {
      :go(number) => {
        idling.set_active(number, false)
        if not leaving.stations[number].has_left { leaving.leave(number) }
      }
      :come(number) => {
        idling.set_active(number, true)
        if leaving.stations[number].has_left { leaving.add_station(number, 300) }
        leaving.set_active(number, true)
      }
      :weigh(number, weight) => if idling.stations[number].is_active {
        idling.set_weight(number, weight)
        leaving.set_weight(number, weight)
      }
      :send(number, us) => if idling.stations[number].is_active {
        _ = idling.charge(number, lasting(us))
        _ = leaving.charge(number, lasting(us))
      }
      :ask => expect leaving.choose_next() == idling.choose_next()
    }

    expect (deficits(leaving), leaving.allowance_us) == (deficits(idling), idling.allowance_us)
  }
}
