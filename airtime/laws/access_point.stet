// The access point that takes the laws' steps, and measures the turns that bound them.

part of proved

// An access point that does as its ledger says: each request gives the chosen station a turn, which
// is good for 64 transmissions until the next request. Anything may happen in between, so a station
// can go idle, change weight or reconnect between two frames, or not use its turn at all.
type AccessPoint { ledger: Ledger, batch: Batch? }
  claim if @batch is some(batch) { batch.fits(@ledger) }

// What an access point has sent in a turn. It keeps its own count, so that the laws' bounds don't
// come from the ledger that they judge.
type Batch {
  station: StationNumber,
  frames: Int = 0,
  rises_us: i128 = 0,

  // The sum of its charges × 100 / the station's weight, rounded up. If the weight changes, the
  // parts before and after that are rounded separately.
  weighted_us: i128 = 0,
  earlier_parts_us: i128 = 0,  // Weighted.
  this_part_us: i128 = 0,      // Not weighted.
}

fn AccessPoint.new(take ledger: Ledger, chosen: StationNumber? = none) -> AccessPoint {
  AccessPoint { ledger, batch: new_batch(chosen) }
}

fn new_batch(chosen: StationNumber?) -> Batch? { Batch { station: try chosen } }

fn AccessPoint.is_serving(self, number: StationNumber) -> Bool { @batch?.station == number }

// It carries on after a refusal, so the laws cover runs that have any number of them. This returns
// the weighted airtime of the current turn so far.
fn AccessPoint.take_step(edit self, step: Step) -> i128 {
  claim if (old self).agrees_on_turn() { @agrees_on_turn() } by { cases step }
  claim result >= 0 and every number: StationNumber { 0 <= @risen(number) <= result }
  claim if step is not :ask { @batch?.station == (old @batch)?.station }
  claim if step is not :ask | :send(_) { @batch?.rises_us == (old @batch)?.rises_us }
  claim every number: StationNumber {
    if step.keeps_weight(number, weight_of(old @ledger, number)) {
      has_same_weight(old @ledger, @ledger, number)
        and rises(old @ledger, @ledger, number)
          == if step is :send(_) { @risen(number) - (old self).risen(number) } else { 0 }
    }
  }

  {
    match step {
      :add(number, quantum_us) => @ledger.add_station(number, quantum_us)
      :leave(number) => @ledger.leave(number)
      :set_active(number, is_active) => @ledger.set_active(number, is_active)
      :set_weight(number, weight) => {
        is_change = @ledger.stations.get(number) is some(station) and station.weight != weight
        @ledger.set_weight(number, weight)
        if is_change and edit @batch is some(batch) and batch.station == number {
          batch.earlier_parts_us = batch.weighted_us
          batch.this_part_us = 0
        }
      }
      :ask => @batch = new_batch(@ledger.choose_next())
      :send(frame) => if edit @batch is some(batch) and batch.frames < 64 {
        batch.send(edit @ledger, frame)
      }
    }
  } catch _ {}

  @batch?.weighted_us else 0
}

fn Batch.send(edit self, edit ledger: Ledger, frame: Transmission) {
  proved require @fits(ledger)

  claim @fits(ledger) and @station == old @station and @rises_us >= old @rises_us
  claim if fails { identical(self, old self) and identical(ledger, old ledger) }
  claim every number: StationNumber {
    (was, now) = (account(old ledger, number), account(ledger, number))
    now.is_active == was.is_active
      and now.quantum_us == was.quantum_us
      and now.deficit_us - was.deficit_us
        == if number == @station { @rises_us - old @rises_us } else { 0 }
  }

  claim every number: StationNumber {
    has_same_weight(old ledger, ledger, number)
      and rises(old ledger, ledger, number)
        == if number == @station { @rises_us - old @rises_us } else { 0 }
  }

  deficit_us = ledger.stations.get(@station)?.deficit_us else 0
  charge_us = ledger.charge(@station, frame)
  sender = ledger.stations[@station]
  @frames += 1
  @rises_us += i128(sender.deficit_us) - deficit_us
  @this_part_us += charge_us
  @weighted_us = @earlier_parts_us + (@this_part_us * 100 + sender.weight - 1) / sender.weight
  proof rises_are_at_most_rounded_up(sender, @this_part_us)
}

// Whether a turn's rises are covered by its weighted airtime, and will be after more charges.
spec fn Batch.fits(self, ledger: Ledger) -> Bool {
  sender = account(ledger, @station)
  0 <= @rises_us <= @weighted_us
    and 0 <= @this_part_us <= sender.airtime_us - sender.airtime_before_weight_us
    and @rises_us <= @earlier_parts_us + sender.rises_after(0) - sender.rises_after(-@this_part_us)
}

proof fn rises_are_at_most_rounded_up(sender: Station, last_us: Int) {
  require 0 <= last_us <= sender.airtime_us - sender.airtime_before_weight_us

  claim sender.rises_after(0) - sender.rises_after(-last_us)
    <= (last_us * 100 + sender.weight - 1) / sender.weight
}

// Whether the ledger has counted the same turn.
spec fn AccessPoint.agrees_on_turn(self) -> Bool {
  batch = @batch else return true
  @ledger.turn is some(turn)
    and turn.station == batch.station
    and turn.charges == batch.frames
    and turn.rises_us == batch.rises_us
}

spec fn AccessPoint.risen(self, number: StationNumber) -> Int {
  if @batch is some(batch) and batch.station == number { batch.rises_us } else { 0 }
}
