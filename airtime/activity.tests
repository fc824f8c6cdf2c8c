import ./helpers { all_active, deficits, lasting, serve }

test "a station that goes idle loses its credit" {
  var ledger = all_active([(1, 300)])
  _ = ledger.choose_next()
  ledger.set_active(1, false)
  expect deficits(ledger) == [0]
}

test "a station that wasn't added can't become active or idle" {
  var ledger = Ledger.new()
  expect ledger.set_active(1, each(true, false)) fails :unknown_station
}

test "going idle and coming back doesn't shed a debt" {
  var ledger = all_active([(1, 300), (2, 300)])
  expect ledger.choose_next() == 1
  _ = ledger.charge(1, lasting(12_000))
  expect deficits(ledger) == [11_700, -300]
  ledger.set_active(1, false)
  ledger.set_active(1, true)
  expect deficits(ledger) == [12_000, 0]
}

test "saying that an active station is active does nothing" {
  var ledger = all_active([(1, 300), (2, 300)])
  _ = ledger.choose_next()
  before = copy ledger
  ledger.set_active(1, true)
  expect ledger == before
}

// Frames of 12,000 µs cost more than the quantum, so station 1's deficit climbs while it's alone.
// With frames of 100 µs, it sinks.
test "a station that comes back neither takes over the air nor is shut out" {
  frame_us: u64 = each(12_000, 100)
  var ledger = all_active([(1, 300)])
  ledger.add_station(2, 300)
  for _ in 0..1000 { expect serve(edit ledger, frame_us) == 1 }
  ledger.set_active(2, true)
  for turn in [2, 1, 2, 1, 2, 1] { expect serve(edit ledger, frame_us) == turn }
}

test "a change is refused if a deficit is too far above the baseline to be moved" {
  var ledger = all_active([(1, 1), (2, 0)])
  _ = ledger.charge(2, lasting(u64(Int.max_value())))
  expect ledger.choose_next() == 1
  before = copy ledger
  expect ledger.set_active(1, false) fails :deficit_overflow
  expect ledger == before
}
