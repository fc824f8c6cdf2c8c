import ./helpers { OneOfThree, all_active, deficits, lasting, serve }

// It's charged 243 µs.
const office_frame = Transmission {
  bits_per_second: 54_000_000,
  frame_bytes: 1500,
  retries: 0,
  preamble_us: 20,
}

test "a station that goes idle loses its credit" {
  var ledger = all_active([(1, 300)])
  _ = ledger.choose_next()
  ledger.set_active(1, false)
  expect deficits(ledger) == [0]
}

test "a station that wasn't added can't become active or idle" {
  var ledger = Ledger.new()
  expect ledger.set_active(1, each(true, false)) fails :unknown_station
}

test "going idle and coming back doesn't shed a debt" {
  var ledger = all_active([(1, 300), (2, 300)])
  expect ledger.choose_next() == 1
  _ = ledger.charge(1, lasting(12_000))
  expect deficits(ledger) == [11_700, -300]
  ledger.set_active(1, false)
  ledger.set_active(1, true)
  expect deficits(ledger) == [12_000, 0]
}

test "saying that an active station is active does nothing" {
  var ledger = all_active([(1, 300), (2, 300)])
  _ = ledger.choose_next()
  before = copy ledger
  ledger.set_active(1, true)
  expect ledger == before
}

// Frames of 12,000 µs cost more than the quantum, so station 1's deficit climbs while it's alone.
// With frames of 100 µs, it sinks.
test "a station that comes back neither takes over the air nor is shut out" {
  frame_us: u64 = each(12_000, 100)
  var ledger = all_active([(1, 300)])
  ledger.add_station(2, 300)
  for _ in 0..1000 { expect serve(edit ledger, frame_us) == 1 }
  ledger.set_active(2, true)
  for turn in [2, 1, 2, 1, 2, 1] { expect serve(edit ledger, frame_us) == turn }
}

test "a change is refused if a deficit is too far above the baseline to be moved" {
  var ledger = all_active([(1, 1), (2, 0)])
  _ = ledger.charge(2, lasting(u64(Int.max_value())))
  expect ledger.choose_next() == 1
  before = copy ledger
  expect ledger.set_active(1, false) fails :deficit_overflow
  expect ledger == before
}

test "a station that comes back matches the others' frames since the last request, to a limit" {
  frames = each(1000, 250_000)
  (is_asked, turns_in_a_row) = each((false, 83), (true, 0))
  var ledger = all_active([(1, 300)])
  ledger.add_station(2, 300)
  for _ in 0..frames { _ = ledger.charge(1, office_frame) }
  if is_asked { _ = ledger.choose_next() }
  ledger.set_active(2, true)
  for _ in 0..turns_in_a_row { expect serve(edit ledger, 243) == 2 }
  for chosen in [1, 2, 1, 2] { expect serve(edit ledger, 243) == chosen }
  expect ledger.stations[1].airtime_us == (frames + 2) * 243
}

test "a station that's charged while idle owes the allowance when it comes back" {
  frames = each(1000, 250_000)
  idle: u64 = each(1, 2)
  busy = 3 - idle

  // The busy station may owe its last frame.
  (frames_between, turns_in_a_row) = each((0, 83), (5000, 82))
  var ledger = all_active([(busy, 300)])
  ledger.add_station(idle, 300)
  for _ in 0..frames { _ = ledger.charge(idle, office_frame) }
  for _ in 0..frames_between { expect serve(edit ledger, 243) == busy }
  expect ledger.stations[idle].deficit_us == frames * 243
  ledger.set_active(idle, true)
  for _ in 0..turns_in_a_row { expect serve(edit ledger, 243) == busy }
  for chosen in [idle, busy, idle, busy] { expect serve(edit ledger, 243) == chosen }
  expect ledger.stations[idle].airtime_us == (frames + 2) * 243
}

test "a station that goes idle for a moment gives up the air that it's owed" {
  (pauses, turns_in_a_row) = each((false, 1000), (true, 83))
  var ledger = all_active([(1, 300), (2, 300)])
  for _ in 0..1000 { _ = ledger.charge(1, lasting(243)) }
  ledger.set_active(2, not pauses)
  ledger.set_active(2, true)
  for _ in 0..turns_in_a_row { expect serve(edit ledger, 243) == 2 }
  expect serve(edit ledger, 243) == 1
}

test "a huge quantum can leave every request and every change of activity refused" {
  var ledger = all_active([(1, 1 << 62), (2, 300)])
  _ = ledger.charge(2, lasting(1000))
  for _ in 0..2 { expect serve(edit ledger, 0) == 1 }
  expect ledger.choose_next() fails :refill_overflow
  expect ledger.set_active(each(1, 2), false) fails :deficit_overflow
}

test "a slow station that pauses after each batch of frames gets just its half" {
  var ledger = all_active([(1, 300), (2, 300)])
  for _ in 0..1000 {
    chosen = ledger.choose_next() else panic("both stations are active")
    bits_per_second: u64 = if chosen == 1 { 6_000_000 } else { 54_000_000 }
    for _ in 0..32 {
      _ = ledger.charge(chosen, Transmission { ..office_frame, bits_per_second })
    }

    if chosen == 1 {
      ledger.set_active(1, false)
      ledger.set_active(1, true)
    }
  }

  expect ledger.stations[1].airtime_us * 100 / ledger.total_airtime_us == 50
}

test "the lowest active deficit is moved to the allowance only if it's above it" {
  (owed_us, kept_us) = each((19_999, 19_999), (20_000, 20_000), (20_001, 20_000))
  var ledger = all_active([(1, 300), (2, 300)])
  ledger.add_station(3, 300)
  for us in [10_000, owed_us - 10_000] { _ = ledger.charge(1, lasting(u64(us))) }
  for _ in 0..5 { _ = ledger.charge(2, lasting(10_000)) }
  (number, is_active) = each((1, false), (2, false), (3, true))
  ledger.set_active(u64(number), is_active)
  expect deficits(ledger) == [kept_us, kept_us + 50_000 - owed_us, 0]
}

type Event = mark(OneOfThree, Bool) | burst(OneOfThree, frames: u8, frame_us: u16) | ask

// Station 0 becomes active after any events, and meets at least station 1. This also returns the
// most turns of 243 µs that one station may get before another has any.
fn after_arrival(events: [Event]) -> (Ledger, Int) {
  var ledger = all_active([(0, 300), (1, 300), (2, 300)]), allowance_us = 20_000
  var named: u64? = none, turn_us = List<Int>()
  for event in events {
    match event {
      :mark(number, is_active) => ledger.set_active(number, is_active)
      :burst(number, frames, frame_us) => for _ in 0..frames {
        _ = ledger.charge(number, lasting(frame_us))
        if named == number and turn_us.size < 64 { turn_us.push(frame_us) }
        allowance_us = max(allowance_us, max(Int(frame_us), turn_us.sum()))
      }
      :ask => {
        named = ledger.choose_next()
        turn_us.clear()
      }
    }
  }

  ledger.set_active(0, false)
  ledger.set_active(1, true)
  ledger.set_active(0, true)
  (ledger, allowance_us / 243 + 1)
}

test "whatever was charged before, a station that arrives soon gives way" (events: List<Event>) {
  (start, most_turns) = after_arrival(events)
  var ledger = start, turns = 0
  while serve(edit ledger, 243) == 0 {
    turns += 1
    expect turns <= most_turns
  }
}

test "whatever was charged before, a station that arrives is soon served" (events: List<Event>) {
  (start, most_turns) = after_arrival(events)
  var ledger = start, turns = [0, 0, 0]
  while turns[0] == 0 {
    turns[Int(serve(edit ledger, 243))] += 1
    expect turns.all(it => it <= most_turns)
  }
}

type BatchSize = Int where 0 <= it <= 64

data Batch {
  frames: BatchSize,
  frame_us: u16,
  weight: Weight,
  pauser: OneOfThree,
  pauses_after: BatchSize,
}

test "a pause during or after any batch changes nobody's turn" (batches: List<Batch>) {
  var steady = all_active([(0, 300), (1, 300), (2, 300)]), restless = copy steady
  for batch in batches {
    chosen = steady.choose_next() else panic("the stations are active")
    expect restless.choose_next() == chosen
    steady.set_weight(chosen, batch.weight)
    restless.set_weight(chosen, batch.weight)
    for sent in 1..=batch.frames {
      _ = steady.charge(chosen, lasting(batch.frame_us))
      _ = restless.charge(chosen, lasting(batch.frame_us))
      if sent == batch.frames or sent == batch.pauses_after {
        restless.set_active(batch.pauser, false)
        restless.set_active(batch.pauser, true)
      }
    }
  }

  expect restless.choose_next() == steady.choose_next()
}
