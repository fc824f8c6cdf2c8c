// Laws about many calls. Only tests run them: they make the real calls so that their claims cover
// those. Each is about the end of any list of steps, and so holds after every step on the way.

import ./airtime { Ledger, StationNumber, Transmission }

pub type Step =
  | add(StationNumber, quantum_us: u64)
  | set_active(StationNumber, Bool)
  | ask
  | send(Transmission)

// An access point that does as its ledger says: each request gives the chosen station a turn, which
// is good for one transmission until the next request. Anything may happen in between, so a station
// can go idle before its last frame is charged, or not use its turn at all.
pub data AccessPoint { ledger: Ledger, turn: StationNumber? = none }

// It carries on after a refusal, so the laws cover runs that have any number of them.
pub fn AccessPoint.take_step(edit self, step: Step) {
  {
    match step {
      :add(number, quantum_us) => @ledger.add_station(number, quantum_us)
      :set_active(number, is_active) => @ledger.set_active(number, is_active)
      :ask => @turn = @ledger.choose_next()
      :send(frame) => if @turn.take() is some(chosen) { _ = @ledger.charge(chosen, frame) }
    }
  } catch _ {}
}

spec fn no_frame_is_longer(steps: [Step], longest_us: Int) -> Bool {
  every step in steps {
    if step is :send(frame) { frame.exact_charge() <= longest_us }
  }
}

spec fn is_active(ledger: Ledger, number: StationNumber) -> Bool {
  ledger.stations.get(number) is some(station) and station.is_active
}

spec fn stays_active(ledger: Ledger, steps: [Step], number: StationNumber) -> Bool {
  is_active(ledger, number) and every step in steps { step != :set_active(number, false) }
}

spec fn airtime(ledger: Ledger, number: StationNumber) -> Int {
  if ledger.stations.get(number) is some(station) { station.airtime_us } else { 0 }
}

// The air that a station had between two states of a ledger.
spec fn gain(before: Ledger, after: Ledger, number: StationNumber) -> Int {
  airtime(after, number) - airtime(before, number)
}

// A slow station can't crowd out a fast one. Take any ledger, and two stations that have equal
// quanta and equal deficits. While both stay active, their gains are never more than one
// transmission apart. The other stations may have any quanta, and may come and go.
pub fn equal_quanta_give_equal_airtime(
  start: Ledger,
  steps: [Step],
  a: StationNumber,
  b: StationNumber,
  longest_us: u64,
) -> Ledger {
  proved require no_frame_is_longer(steps, longest_us)
  proved require stays_active(start, steps, a) and stays_active(start, steps, b)
  proved require start.stations[a].quantum_us == start.stations[b].quantum_us
  proved require start.stations[a].deficit_us == start.stations[b].deficit_us

  claim (gain(start, result, a) - gain(start, result, b)).abs() <= longest_us

  var point = AccessPoint { ledger: start }
  for step in steps {
    invariant point.ledger.stations.get(a) is some(first)
      and point.ledger.stations.get(b) is some(second)
      and first.is_active
      and second.is_active
      and first.quantum_us == second.quantum_us
      and first.deficit_us - second.deficit_us
        == gain(start, point.ledger, a) - gain(start, point.ledger, b)
      and (first.deficit_us - second.deficit_us).abs() <= longest_us
      and (point.turn != a or first.deficit_us <= second.deficit_us)
      and (point.turn != b or second.deficit_us <= first.deficit_us)

    point.take_step(step)
  }

  point.ledger
}
