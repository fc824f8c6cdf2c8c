// Laws about many calls. Only tests run them: they make the real calls so that their claims cover
// those. Each is about the end of any list of steps, and so holds after every step on the way.

import ./airtime { Ledger, Station, StationNumber, Transmission, Weight }

pub type Step =
  | add(StationNumber, quantum_us: u64)
  | leave(StationNumber)
  | set_active(StationNumber, Bool)
  | set_weight(StationNumber, u64)
  | ask
  | send(Transmission)

// What an access point has sent in a turn. It keeps its own count, so that the laws' bounds don't
// come from the ledger that they judge.
type Batch {
  station: StationNumber,
  frames: Int = 0,
  rises_us: i128 = 0,

  // The sum of its charges × 100 / the station's weight, rounded up. If the weight changes, the
  // parts before and after that are rounded separately.
  weighted_us: i128 = 0,
  earlier_parts_us: i128 = 0,  // Weighted.
  this_part_us: i128 = 0,      // Not weighted.
}

// An access point that does as its ledger says: each request gives the chosen station a turn, which
// is good for 64 transmissions until the next request. Anything may happen in between, so a station
// can go idle, change weight or reconnect between two frames, or not use its turn at all.
type AccessPoint { ledger: Ledger, batch: Batch? }
  claim if @batch is some(batch) { batch.fits(@ledger) }

fn AccessPoint.new(take ledger: Ledger, chosen: StationNumber? = none) -> AccessPoint {
  AccessPoint { ledger, batch: new_batch(chosen) }
}

fn new_batch(chosen: StationNumber?) -> Batch? { Batch { station: try chosen } }

// It carries on after a refusal, so the laws cover runs that have any number of them. This returns
// the weighted airtime of the current turn so far.
fn AccessPoint.take_step(edit self, step: Step) -> i128 {
  claim if (old self).agrees_on_turn() { @agrees_on_turn() } by { cases step }
  claim result >= 0 and every number: StationNumber { 0 <= @risen(number) <= result }
  claim if step is not :ask { @batch?.station == (old @batch)?.station }
  claim if step is not :ask | :send(_) { @batch?.rises_us == (old @batch)?.rises_us }
  claim every number: StationNumber {
    if step.keeps_weight(number, weight_of(old @ledger, number)) {
      has_same_weight(old @ledger, @ledger, number)
        and rises(old @ledger, @ledger, number)
          == if step is :send(_) { @risen(number) - (old self).risen(number) } else { 0 }
    }
  }

  {
    match step {
      :add(number, quantum_us) => @ledger.add_station(number, quantum_us)
      :leave(number) => @ledger.leave(number)
      :set_active(number, is_active) => @ledger.set_active(number, is_active)
      :set_weight(number, weight) => {
        is_change = weight != weight_of(@ledger, number)
        @ledger.set_weight(number, weight)
        if is_change and edit @batch is some(batch) and batch.station == number {
          batch.earlier_parts_us = batch.weighted_us
          batch.this_part_us = 0
        }
      }
      :ask => @batch = new_batch(@ledger.choose_next())
      :send(frame) => if edit @batch is some(batch) and batch.frames < 64 {
        batch.send(edit @ledger, frame)
      }
    }
  } catch _ {}

  @batch?.weighted_us else 0
}

fn Batch.send(edit self, edit ledger: Ledger, frame: Transmission) {
  proved require @fits(ledger)

  claim @fits(ledger) and @station == old @station and @rises_us >= old @rises_us
  claim if fails { identical(self, old self) and identical(ledger, old ledger) }
  claim every number: StationNumber {
    (was, now) = (account(old ledger, number), account(ledger, number))
    now.is_active == was.is_active
      and now.quantum_us == was.quantum_us
      and now.deficit_us - was.deficit_us
        == if number == @station { @rises_us - old @rises_us } else { 0 }
  }

  claim every number: StationNumber {
    has_same_weight(old ledger, ledger, number)
      and rises(old ledger, ledger, number)
        == if number == @station { @rises_us - old @rises_us } else { 0 }
  }

  deficit_us = ledger.stations.get(@station)?.deficit_us else 0
  charge_us = ledger.charge(@station, frame)
  sender = ledger.stations[@station]
  @frames += 1
  @rises_us += i128(sender.deficit_us) - deficit_us
  @this_part_us += charge_us
  @weighted_us = @earlier_parts_us + (@this_part_us * 100 + sender.weight - 1) / sender.weight
  proof rises_are_at_most_rounded_up(sender, @this_part_us)
}

// Whether a turn's rises are covered by its weighted airtime, and will be after more charges.
spec fn Batch.fits(self, ledger: Ledger) -> Bool {
  sender = account(ledger, @station)
  0 <= @rises_us <= @weighted_us
    and 0 <= @this_part_us <= sender.airtime_us - sender.airtime_before_weight_us
    and @rises_us <= @earlier_parts_us + sender.rises_after(0) - sender.rises_after(-@this_part_us)
}

proof fn rises_are_at_most_rounded_up(sender: Station, last_us: Int) {
  require 0 <= last_us <= sender.airtime_us - sender.airtime_before_weight_us

  claim sender.rises_after(0) - sender.rises_after(-last_us)
    <= (last_us * 100 + sender.weight - 1) / sender.weight
}

// A station's account, or the one that it will start with if it hasn't been added yet.
fn account(ledger: Ledger, number: StationNumber) -> Station {
  ledger.stations.get(number) else Station { quantum_us: 0, weight: 100 }
}

// Whether the ledger has counted the same turn.
spec fn AccessPoint.agrees_on_turn(self) -> Bool {
  batch = @batch else return true
  @ledger.turn is some(turn)
    and turn.station == batch.station
    and turn.charges == batch.frames
    and turn.rises_us == batch.rises_us
}

spec fn AccessPoint.risen(self, number: StationNumber) -> Int {
  if @batch is some(batch) and batch.station == number { batch.rises_us } else { 0 }
}

fn AccessPoint.is_serving(self, number: StationNumber) -> Bool { @batch?.station == number }

fn weight_of(ledger: Ledger, number: StationNumber) -> Weight { account(ledger, number).weight }

spec fn is_active(ledger: Ledger, number: StationNumber) -> Bool {
  account(ledger, number).is_active
}

spec fn Step.keeps_active(self, number: StationNumber) -> Bool {
  self != :set_active(number, false) and self != :leave(number)
}

spec fn stays_active(ledger: Ledger, steps: [Step], number: StationNumber) -> Bool {
  is_active(ledger, number) and every step in steps { step.keeps_active(number) }
}

// The air that a station had between two states of a ledger.
spec fn gain(before: Ledger, after: Ledger, number: StationNumber) -> Int {
  account(after, number).airtime_us - account(before, number).airtime_us
}

// Setting the same weight again isn't a change, and nor is a call that's refused.
spec fn Step.keeps_weight(self, number: StationNumber, weight: Weight) -> Bool {
  not (self is :set_weight(whose, new) and whose == number and new != weight and 1 <= new <= 1000)
}

spec fn keeps_weight(ledger: Ledger, steps: [Step], number: StationNumber) -> Bool {
  every step in steps { step.keeps_weight(number, weight_of(ledger, number)) }
}

spec fn has_same_weight(before: Ledger, after: Ledger, number: StationNumber) -> Bool {
  (was, now) = (account(before, number), account(after, number))
  now.weight == was.weight and now.airtime_before_weight_us == was.airtime_before_weight_us
}

// How far charges raised a station's deficit between two states, if its weight didn't change.
spec fn rises(before: Ledger, after: Ledger, number: StationNumber) -> Int {
  account(after, number).rises_after(0) - account(before, number).rises_after(0)
}

// Two states of a ledger. `longest_us` is the longest weighted turn that a law counts.
pub data Stretch { before: Ledger, after: Ledger, longest_us: i128 = 0 }

// Whether a's weighted gain (gain × 100 / weight) is at most `most_us` more than b's. Both sides
// are multiplied by the two weights, so that nothing is rounded.
spec fn Stretch.leads_by_at_most(self, a: StationNumber, b: StationNumber, most_us: Int) -> Bool {
  (weight_a, weight_b) = (weight_of(@before, a), weight_of(@before, b))
  gain(@before, @after, a) * 100 * weight_b - gain(@before, @after, b) * 100 * weight_a
    <= most_us * weight_a * weight_b
}

// How far a's deficit is above b's.
spec fn gap(ledger: Ledger, a: StationNumber, b: StationNumber) -> Int {
  account(ledger, a).deficit_us - account(ledger, b).deficit_us
}

// Two active stations with equal quanta are at most one turn apart, because neither is given a turn
// while it's above the other.
spec fn AccessPoint.keeps_close(self, a: StationNumber, b: StationNumber, longest_us: Int) -> Bool {
  is_active(@ledger, a)
    and is_active(@ledger, b)
    and account(@ledger, a).quantum_us == account(@ledger, b).quantum_us
    and gap(@ledger, a, b).abs() <= longest_us
    and (if @is_serving(a) { gap(@ledger, a, b) <= @risen(a) })
    and (if @is_serving(b) { gap(@ledger, b, a) <= @risen(b) })
}

// One step of the next law. This takes and returns the longest weighted turn that a or b has had.
fn AccessPoint.take_close_step(
  edit self,
  step: Step,
  a: StationNumber,
  b: StationNumber,
  longest_us: i128,
) -> i128 {
  proved require @keeps_close(a, b, longest_us) and step.keeps_active(a) and step.keeps_active(b)
  proved require step.keeps_weight(a, weight_of(@ledger, a))
  proved require step.keeps_weight(b, weight_of(@ledger, b))

  claim has_same_weight(old @ledger, @ledger, a) and has_same_weight(old @ledger, @ledger, b)
  claim gap(@ledger, a, b) - gap(old @ledger, a, b)
      == rises(old @ledger, @ledger, a) - rises(old @ledger, @ledger, b) by {
    cases step
  }

  claim @keeps_close(a, b, result) by { cases step }

  spec before = self
  weighted_us = @take_step(step)
  prove is_active(@ledger, a) and is_active(@ledger, b) by { cases step }
  prove account(@ledger, a).quantum_us == account(@ledger, b).quantum_us by { cases step }
  prove gap(@ledger, a, b) - gap(before.ledger, a, b)
      == rises(before.ledger, @ledger, a) - rises(before.ledger, @ledger, b) by {
    cases step
  }

  if @is_serving(a) or @is_serving(b) { max(longest_us, weighted_us) } else { longest_us }
}

// Air follows the weights. Take any ledger, and two stations that have equal quanta and equal
// deficits. While both stay active and keep their weights, their weighted gains are never further
// apart than the longest weighted turn that either has, plus 2 µs. The other stations may have any
// quanta and weights, and may come and go. `chosen` is the station, if any, whose turn is under
// way.
pub fn air_follows_the_weights(
  start: Ledger,
  steps: [Step],
  a: StationNumber,
  b: StationNumber,
  chosen: StationNumber? = none,
) -> Stretch {
  proved require stays_active(start, steps, a) and stays_active(start, steps, b)
  proved require keeps_weight(start, steps, a) and keeps_weight(start, steps, b)
  proved require start.stations[a].quantum_us == start.stations[b].quantum_us
  proved require start.stations[a].deficit_us == start.stations[b].deficit_us

  claim result.leads_by_at_most(a, b, result.longest_us + 2)
  claim result.leads_by_at_most(b, a, result.longest_us + 2)

  // Their rises are that close with no 2 µs.
  claim has_same_weight(start, result.after, a) and has_same_weight(start, result.after, b)
  claim (rises(start, result.after, a) - rises(start, result.after, b)).abs() <= result.longest_us

  var point = AccessPoint.new(start, chosen), longest_us: i128 = 0
  for step in steps {
    invariant has_same_weight(start, point.ledger, a) and has_same_weight(start, point.ledger, b)
    invariant point.keeps_close(a, b, longest_us)
    invariant gap(point.ledger, a, b)
      == rises(start, point.ledger, a) - rises(start, point.ledger, b)

    longest_us = point.take_close_step(step, a, b, longest_us)
  }

  stretch = Stretch { before: start, after: point.ledger, longest_us }
  proof rounding_costs_2_us(stretch, a, b, longest_us)
  proof rounding_costs_2_us(stretch, b, a, longest_us)
  stretch
}

// A slow station can't crowd out a fast one. This is the same law for two stations whose weights
// are 100. Nothing is rounded, so their gains are never more than one turn apart.
pub fn equal_quanta_give_equal_airtime(
  start: Ledger,
  steps: [Step],
  a: StationNumber,
  b: StationNumber,
  chosen: StationNumber? = none,
) -> Stretch {
  proved require stays_active(start, steps, a) and stays_active(start, steps, b)
  proved require start.stations[a].quantum_us == start.stations[b].quantum_us
  proved require start.stations[a].deficit_us == start.stations[b].deficit_us
  proved require weight_of(start, a) == 100 and weight_of(start, b) == 100
  proved require keeps_weight(start, steps, a) and keeps_weight(start, steps, b)

  claim (gain(start, result.after, a) - gain(start, result.after, b)).abs() <= result.longest_us

  air_follows_the_weights(start, steps, a, b, chosen)
}

spec fn Step.has_quantum(self, quantum_us: u64) -> Bool {
  if self is :add(_, quantum) { quantum == quantum_us } else { true }
}

spec fn Step.is_coming_or_going(self) -> Bool { self is :add(_, _) | :leave(_) | :set_active(_, _) }

// How far a station is behind the front of the line, or would be if it came back owing it all.
spec fn debt(ledger: Ledger, number: StationNumber) -> Int {
  station = account(ledger, number)
  station.deficit_us - if station.is_active { ledger.baseline_us } else { 0 }
}

// The debt that requests took off a station between two states, if its weight didn't change.
spec fn paid_off(before: Ledger, after: Ledger, number: StationNumber) -> Int {
  debt(before, number) + rises(before, after, number) - debt(after, number)
}

// The quanta are equal, and nobody is more than one weighted turn in debt, because only a station
// with no debt is given a turn. So no debt is over the allowance either.
spec fn AccessPoint.is_in_order(self, quantum_us: u64, longest_us: Int) -> Bool {
  longest_us >= 0
    and @agrees_on_turn()
    and (if @batch is some(batch) { debt(@ledger, batch.station) == batch.rises_us })
    and every number, station in @ledger.stations {
      station.quantum_us == quantum_us
        and debt(@ledger, number) <= longest_us
        and debt(@ledger, number) <= @ledger.allowance_us
    }
}

// One step of the next laws. Debt is only ever paid off by the same amount for all who are active.
// This takes and returns the longest weighted turn so far.
fn AccessPoint.take_fair_step(edit self, step: Step, quantum_us: u64, longest_us: i128) -> i128 {
  proved require @is_in_order(quantum_us, longest_us) and step.has_quantum(quantum_us)

  claim result >= longest_us
  claim @is_in_order(quantum_us, result) by { cases step }
  claim if step.is_coming_or_going() {
    every number: StationNumber { debt(@ledger, number) == debt(old @ledger, number) }
  }

  claim every stayer: StationNumber {
    if is_active(old @ledger, stayer)
        and step.keeps_active(stayer)
        and step.keeps_weight(stayer, weight_of(old @ledger, stayer)) {
      is_active(@ledger, stayer) and every other: StationNumber {
        if step.keeps_weight(other, weight_of(old @ledger, other)) {
          paid_off(old @ledger, @ledger, other) <= paid_off(old @ledger, @ledger, stayer)
        }
      }
    }
  }

  spec before = self
  weighted_us = @take_step(step)
  prove @ledger.allowance_us >= before.ledger.allowance_us by { cases step }
  prove every _, station in @ledger.stations { station.quantum_us == quantum_us } by { cases step }
  prove every number: StationNumber {
    if step is not :ask {
      debt(@ledger, number) == debt(before.ledger, number) + @risen(number) - before.risen(number)
    }
  } by {
    cases step
  }

  prove every number: StationNumber {
    if step is :ask { 0 <= debt(@ledger, number) <= debt(before.ledger, number) }
  }

  max(longest_us, weighted_us)
}

// Takes and returns the longest weighted turn so far, as `take_fair_step` does.
fn AccessPoint.take_fair_steps(
  edit self,
  steps: [Step],
  quantum_us: u64,
  longest_us: i128,
) -> i128 {
  proved require @is_in_order(quantum_us, longest_us)
  proved require every step in steps { step.has_quantum(quantum_us) }

  claim result >= longest_us and @is_in_order(quantum_us, result)
  claim follows_fairly(old @ledger, steps, @ledger)

  var longest_so_far_us = longest_us
  for step in steps {
    invariant longest_so_far_us >= longest_us and @is_in_order(quantum_us, longest_so_far_us)
    invariant follows_fairly(old @ledger, steps, @ledger)

    longest_so_far_us = @take_fair_step(step, quantum_us, longest_so_far_us)
  }

  longest_so_far_us
}

// What holds at any point in these steps, among the stations whose weights they don't change. Each
// still has its weight, and none has had more debt paid off than one that stays active.
spec fn follows_fairly(before: Ledger, steps: [Step], now: Ledger) -> Bool {
  (every number: StationNumber {
    if keeps_weight(before, steps, number) { has_same_weight(before, now, number) }
  })
    and every stayer: StationNumber {
      if stays_active(before, steps, stayer) and keeps_weight(before, steps, stayer) {
        is_active(now, stayer) and every other: StationNumber {
          if keeps_weight(before, steps, other) {
            paid_off(before, now, other) <= paid_off(before, now, stayer)
          }
        }
      }
    }
}

// Gives a new ledger a history and then more steps, and returns the stretch that those steps cover.
fn run_after(history: [Step], steps: [Step], quantum_us: u64) -> Stretch {
  proved require every step in history { step.has_quantum(quantum_us) }
  proved require every step in steps { step.has_quantum(quantum_us) }

  claim result.longest_us >= 0 and every number: StationNumber {
    debt(result.before, number) <= result.longest_us
      and debt(result.after, number) <= result.longest_us
  }

  claim follows_fairly(result.before, steps, result.after)
  claim if (every step in history { step.keeps_weights_at_100() }) {
    every number: StationNumber { weight_of(result.before, number) == 100 }
  }

  var point = AccessPoint.new(Ledger.new())
  earlier_us = point.take_fair_steps(history, quantum_us, 0)
  before = copy point.ledger
  longest_us = point.take_fair_steps(steps, quantum_us, earlier_us)
  Stretch { before, after: point.ledger, longest_us }
}

// The allowance forgives nothing that was charged in turn. Give a new ledger any history with equal
// quanta, and any weights. If a station then goes idle, becomes active, leaves or joins, every
// station owes just what it did.
pub fn nothing_in_turn_is_forgiven(history: [Step], change: Step, quantum_us: u64) -> Stretch {
  proved require every step in history { step.has_quantum(quantum_us) }
  proved require change.is_coming_or_going() and change.has_quantum(quantum_us)

  claim every other: StationNumber { debt(result.after, other) == debt(result.before, other) }

  var point = AccessPoint.new(Ledger.new())
  longest_us = point.take_fair_steps(history, quantum_us, 0)
  before = copy point.ledger
  _ = point.take_fair_step(change, quantum_us, longest_us)
  Stretch { before, after: point.ledger }
}

// Nobody wins air by going idle or leaving, and coming back. Give a new ledger any history, and
// then any more steps, with equal quanta throughout. If `stayer` is active for all of those steps,
// and neither it nor `other` changes weight in them, then `other` gains at most two weighted turns
// on it, plus 2 µs, however often any station comes and goes. The history's turns count too, since
// the stayer may still owe one.
pub fn coming_back_wins_no_weighted_air(
  history: [Step],
  steps: [Step],
  stayer: StationNumber,
  other: StationNumber,
  quantum_us: u64,
) -> Stretch {
  proved require every step in history { step.has_quantum(quantum_us) }
  proved require every step in steps { step.has_quantum(quantum_us) }

  claim if stays_active(result.before, steps, stayer)
      and keeps_weight(result.before, steps, stayer)
      and keeps_weight(result.before, steps, other) {
    result.leads_by_at_most(other, stayer, 2 * result.longest_us + 2)
  }

  stretch = run_after(history, steps, quantum_us)
  proof rounding_costs_2_us(stretch, other, stayer, 2 * stretch.longest_us)
  stretch
}

// Leaving and joining again with the same quantum wins nothing that going idle doesn't. In any
// ledger and at any weight, the two end in the same state.
pub fn reconnecting_is_going_idle(start: Ledger, number: StationNumber) -> (Ledger, Ledger) {
  claim identical(result.0, result.1)

  var idle = copy start, reconnected = copy start
  idle.set_active(number, false) catch _ {}
  {
    reconnected.leave(number)
    reconnected.add_station(number, start.stations[number].quantum_us)
  } catch _ {}

  (idle, reconnected)
}

spec fn Step.keeps_weights_at_100(self) -> Bool {
  if self is :set_weight(_, weight) { weight == 100 } else { true }
}

// Where every weight is always 100, nothing is rounded, and the last law needs no 2 µs: no station
// gains more than two turns on the stayer, however often that station or any other comes and goes.
// The stayer may itself have just come back, as the last step of the history.
pub fn coming_back_wins_no_air(
  history: [Step],
  steps: [Step],
  stayer: StationNumber,
  quantum_us: u64,
) -> Stretch {
  proved require every step in history {
    step.has_quantum(quantum_us) and step.keeps_weights_at_100()
  }

  proved require every step in steps {
    step.has_quantum(quantum_us) and step.keeps_weights_at_100()
  }

  spec stayers_gain = gain(result.before, result.after, stayer)

  claim if stays_active(result.before, steps, stayer) {
    every other: StationNumber {
      gain(result.before, result.after, other) <= stayers_gain + 2 * result.longest_us
    }
  }

  // The second turn is the debt that the stayer started with. If they start level, it's one.
  claim if stays_active(result.before, steps, stayer) {
    every other: StationNumber {
      gain(result.before, result.after, other)
        <= stayers_gain
          + result.longest_us
          + debt(result.before, stayer)
          - debt(result.before, other)
    }
  }

  run_after(history, steps, quantum_us)
}

// Nobody is shut out, where every weight is always 100. For as long as a station is active and gets
// no air, all the others together get at most two turns' worth each. That covers the wait of a
// station that has just come back, and the wait of the others when it does.
pub fn no_wait_is_long(
  history: [Step],
  steps: [Step],
  waiting: StationNumber,
  quantum_us: u64,
) -> Stretch {
  proved require every step in history {
    step.has_quantum(quantum_us) and step.keeps_weights_at_100()
  }

  proved require every step in steps {
    step.has_quantum(quantum_us) and step.keeps_weights_at_100()
  }

  claim if stays_active(result.before, steps, waiting)
      and gain(result.before, result.after, waiting) == 0 {
    result.after.total_airtime_us - result.before.total_airtime_us
      <= (result.after.stations.size - 1) * 2 * result.longest_us
  }

  stretch = coming_back_wins_no_air(history, steps, waiting, quantum_us)
  proof gains_add_up(stretch.before, stretch.after, waiting, 2 * stretch.longest_us)
  stretch
}

// A bound on each other station's gain is a bound on the total.
proof fn gains_add_up(before: Ledger, after: Ledger, waiting: StationNumber, most_us: Int) {
  claim if after.stations.has(waiting)
      and gain(before, after, waiting) == 0
      and (every other: StationNumber { gain(before, after, other) <= most_us }) {
    after.total_airtime_us - before.total_airtime_us <= (after.stations.size - 1) * most_us
  }

  (was, now) = (SpecMap.of(before.stations), SpecMap.of(after.stations))
  total_without(was, waiting)
  total_without(now, waiting)
  total_is_bounded(was.without(waiting), now.without(waiting), most_us)
}

type Accounts = SpecMap<StationNumber, Station>

spec fn airtime_in(stations: Accounts, number: StationNumber) -> Int {
  if stations.get(number) is some(station) { station.airtime_us } else { 0 }
}

spec fn total(stations: Accounts) -> Int { stations.entry_list().sum(it => it.value.airtime_us) }

proof fn total_without(stations: Accounts, number: StationNumber) {
  claim total(stations) == total(stations.without(number)) + airtime_in(stations, number)
}

proof fn total_is_bounded(was: Accounts, now: Accounts, most_us: Int) {
  decreases now.size()
  claim if (every number: StationNumber {
    if now.has(number) { airtime_in(now, number) <= airtime_in(was, number) + most_us }
  }) {
    total(now) <= total(was) + now.size() * most_us
  }

  if now.keys().first() is some(number) {
    total_without(was, number)
    total_without(now, number)
    total_is_bounded(was.without(number), now.without(number), most_us)
  }
}

// Each station's rises are within 1 µs of its weighted gain, which is where the laws' 2 µs are
// from.
proof fn rounding_costs_2_us(stretch: Stretch, a: StationNumber, b: StationNumber, most_us: Int) {
  spec before = stretch.before
  spec after = stretch.after

  claim if has_same_weight(before, after, a)
      and has_same_weight(before, after, b)
      and rises(before, after, a) - rises(before, after, b) <= most_us {
    stretch.leads_by_at_most(a, b, most_us + 2)
  }

  roundings_add_up(rounded_gain(before, after, a), rounded_gain(before, after, b), most_us)
}

// Just the numbers, since the prover can't do this algebra on whole ledgers.
spec data RoundedGain { airtime_us: Int, rises_us: Int, weight: Weight }

spec fn RoundedGain.is_close(self) -> Bool {
  (@airtime_us * 100 - @rises_us * @weight).abs() < @weight
}

spec fn rounded_gain(before: Ledger, after: Ledger, number: StationNumber) -> RoundedGain {
  claim if has_same_weight(before, after, number) { result.is_close() }

  RoundedGain {
    airtime_us: gain(before, after, number),
    rises_us: rises(before, after, number),
    weight: weight_of(before, number),
  }
}

proof fn roundings_add_up(a: RoundedGain, b: RoundedGain, most_us: Int) {
  claim if a.is_close() and b.is_close() and a.rises_us - b.rises_us <= most_us {
    a.airtime_us * 100 * b.weight - b.airtime_us * 100 * a.weight
      <= (most_us + 2) * a.weight * b.weight
  }
}
