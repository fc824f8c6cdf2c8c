// The seven laws of fairness. Each says what it takes for granted in `proved require`, and what it
// promises in `claim`. Each is about the end of any list of steps, and so holds after every step on
// the way. Only tests run them: they make the real calls so that their claims cover those.
//
// In laws/, terms.stet defines the words that they use, and access_point.stet takes the steps. The
// other parts there hold the loops over those steps, and the proofs.

import ./airtime { Ledger, Station, StationNumber, Transmission, Weight }

part laws/access_point, laws/coming_back, laws/lemmas, laws/staying_close, laws/terms

// Air follows the weights. Take any ledger, and two stations that have equal quanta and equal
// deficits. While both stay active and keep their weights, their weighted gains are never further
// apart than the longest weighted turn that either has, plus 2 µs. The other stations may have any
// quanta and weights, and may come and go. `chosen` is the station, if any, whose turn is under
// way.
pub fn air_follows_the_weights(
  start: Ledger,
  steps: [Step],
  a: StationNumber,
  b: StationNumber,
  chosen: StationNumber? = none,
) -> Stretch {
  proved require stays_active(start, steps, a) and stays_active(start, steps, b)
  proved require keeps_weight(start, steps, a) and keeps_weight(start, steps, b)
  proved require start.stations[a].quantum_us == start.stations[b].quantum_us
  proved require start.stations[a].deficit_us == start.stations[b].deficit_us

  claim result.leads_by_at_most(a, b, result.longest_us + 2)
  claim result.leads_by_at_most(b, a, result.longest_us + 2)

  // Their rises are that close with no 2 µs.
  claim has_same_weight(start, result.after, a) and has_same_weight(start, result.after, b)
  claim (rises(start, result.after, a) - rises(start, result.after, b)).abs() <= result.longest_us

  var point = AccessPoint.new(start, chosen)
  longest_us = point.take_close_steps(steps, a, b)
  stretch = Stretch { before: start, after: point.ledger, longest_us }
  proof rounding_costs_2_us(stretch, a, b, longest_us)
  proof rounding_costs_2_us(stretch, b, a, longest_us)
  stretch
}

// A slow station can't crowd out a fast one. This is `air_follows_the_weights` for two stations
// whose weights are 100. Nothing is rounded, so their gains are never more than one turn apart.
pub fn equal_quanta_give_equal_airtime(
  start: Ledger,
  steps: [Step],
  a: StationNumber,
  b: StationNumber,
  chosen: StationNumber? = none,
) -> Stretch {
  proved require stays_active(start, steps, a) and stays_active(start, steps, b)
  proved require start.stations[a].quantum_us == start.stations[b].quantum_us
  proved require start.stations[a].deficit_us == start.stations[b].deficit_us
  proved require weight_of(start, a) == 100 and weight_of(start, b) == 100
  proved require keeps_weight(start, steps, a) and keeps_weight(start, steps, b)

  claim (gain(start, result.after, a) - gain(start, result.after, b)).abs() <= result.longest_us

  air_follows_the_weights(start, steps, a, b, chosen)
}

// Nobody wins air by going idle or leaving, and coming back. Give a new ledger any history, and
// then any more steps, with equal quanta throughout. If `stayer` is active for all of those steps,
// and neither it nor `other` changes weight in them, then `other` gains at most two weighted turns
// on it, plus 2 µs, however often any station comes and goes. The history's turns count too, since
// the stayer may still owe one.
pub fn coming_back_wins_no_weighted_air(
  history: [Step],
  steps: [Step],
  stayer: StationNumber,
  other: StationNumber,
  quantum_us: u64,
) -> Stretch {
  proved require every step in history { step.has_quantum(quantum_us) }
  proved require every step in steps { step.has_quantum(quantum_us) }

  claim if stays_active(result.before, steps, stayer)
      and keeps_weight(result.before, steps, stayer)
      and keeps_weight(result.before, steps, other) {
    result.leads_by_at_most(other, stayer, 2 * result.longest_us + 2)
  }

  stretch = run_after(history, steps, quantum_us)
  proof rounding_costs_2_us(stretch, other, stayer, 2 * stretch.longest_us)
  stretch
}

// This is `coming_back_wins_no_weighted_air` where every weight is always 100. Nothing is rounded,
// so it needs no 2 µs: no station gains more than two turns on the stayer, however often that
// station or any other comes and goes. The stayer may itself have just come back, as the last step
// of the history.
pub fn coming_back_wins_no_air(
  history: [Step],
  steps: [Step],
  stayer: StationNumber,
  quantum_us: u64,
) -> Stretch {
  proved require every step in history {
    step.has_quantum(quantum_us) and step.keeps_weights_at_100()
  }

  proved require every step in steps {
    step.has_quantum(quantum_us) and step.keeps_weights_at_100()
  }

  spec stayers_gain = gain(result.before, result.after, stayer)

  claim if stays_active(result.before, steps, stayer) {
    every other: StationNumber {
      gain(result.before, result.after, other) <= stayers_gain + 2 * result.longest_us
    }
  }

  // The second turn is the debt that the stayer started with. If they start level, it's one.
  claim if stays_active(result.before, steps, stayer) {
    every other: StationNumber {
      gain(result.before, result.after, other)
        <= stayers_gain
          + result.longest_us
          + debt(result.before, stayer)
          - debt(result.before, other)
    }
  }

  run_after(history, steps, quantum_us)
}

// Nobody is shut out, where every weight is always 100. For as long as a station is active and gets
// no air, all the others together get at most two turns' worth each. That covers the wait of a
// station that has just come back, and the wait of the others when it does.
pub fn no_wait_is_long(
  history: [Step],
  steps: [Step],
  waiting: StationNumber,
  quantum_us: u64,
) -> Stretch {
  proved require every step in history {
    step.has_quantum(quantum_us) and step.keeps_weights_at_100()
  }

  proved require every step in steps {
    step.has_quantum(quantum_us) and step.keeps_weights_at_100()
  }

  claim if stays_active(result.before, steps, waiting)
      and gain(result.before, result.after, waiting) == 0 {
    result.after.total_airtime_us - result.before.total_airtime_us
      <= (result.after.stations.size - 1) * 2 * result.longest_us
  }

  stretch = coming_back_wins_no_air(history, steps, waiting, quantum_us)
  proof gains_add_up(stretch.before, stretch.after, waiting, 2 * stretch.longest_us)
  stretch
}

// The allowance forgives nothing that was charged in turn. Give a new ledger any history with equal
// quanta, and any weights. If a station then goes idle, becomes active, leaves or joins, every
// station owes just what it did.
pub fn nothing_in_turn_is_forgiven(history: [Step], change: Step, quantum_us: u64) -> Stretch {
  proved require every step in history { step.has_quantum(quantum_us) }
  proved require change.is_coming_or_going() and change.has_quantum(quantum_us)

  claim every other: StationNumber { debt(result.after, other) == debt(result.before, other) }

  var point = AccessPoint.new(Ledger.new())
  longest_us = point.take_fair_steps(history, quantum_us, 0)
  before = copy point.ledger
  _ = point.take_fair_step(change, quantum_us, longest_us)
  Stretch { before, after: point.ledger }
}

// Leaving and joining again with the same quantum wins nothing that going idle doesn't. In any
// ledger and at any weight, the two end in the same state.
pub fn reconnecting_is_going_idle(start: Ledger, number: StationNumber) -> (Ledger, Ledger) {
  claim identical(result.0, result.1)

  var idle = copy start, reconnected = copy start
  idle.set_active(number, false) catch _ {}
  {
    reconnected.leave(number)
    reconnected.add_station(number, start.stations[number].quantum_us)
  } catch _ {}

  (idle, reconnected)
}
