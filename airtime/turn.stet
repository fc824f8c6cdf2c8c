// Turns, and the allowance that covers them.
//
// The allowance grows to the largest single rise of a deficit, and to the largest sum of a turn's
// rises, so that a debt from one transmission or one turn is always owed in full. `set_active` is
// where it acts.

part of airtime

const max_charges_in_turn = 64
const first_allowance_us = 20_000

// A turn begins when a request names a station, and ends at the next request. This counts the
// charges that are in turn, which are that station's first 64, whatever else it does meanwhile.
pub data Turn { station: StationNumber, charges: Int = 0, rises_us: u64 = 0 }

// Whether the turn and the allowance are an earlier ledger's, after one more rise of this
// station's.
spec fn Ledger.has_counted_rise(
  self,
  earlier: Ledger,
  number: StationNumber,
  rise_us: Int,
) -> Bool {
  if earlier.turn is some(was) and was.station == number and was.charges < 64 {
    @turn is some(now)
      and now.station == number
      and now.charges == was.charges + 1
      and now.rises_us == was.rises_us + rise_us
      and @allowance_us == max(earlier.allowance_us, now.rises_us)
  } else {
    @turn == earlier.turn and @allowance_us == max(earlier.allowance_us, rise_us)
  }
}

// Counts a rise that has just been added to a station's deficit.
fn Ledger.count_rise(edit self, number: StationNumber, rise_us: u64) {
  // The station owes all of its turn's rises, this one included, so their sum fits.
  proved require if @turn is some(turn) and turn.station == number {
    turn.rises_us + rise_us <= @owed_us(number)
  }

  @allowance_us = max(@allowance_us, rise_us)
  if edit @turn is some(turn) and turn.station == number and turn.charges < max_charges_in_turn {
    turn.charges += 1
    turn.rises_us += rise_us
    @allowance_us = max(@allowance_us, turn.rises_us)
  }
}

// How far a station is behind the front of the line.
spec fn Ledger.owed_us(self, number: StationNumber) -> Int {
  station = @stations.get(number) else return 0
  station.deficit_us - if station.is_active { @baseline_us } else { 0 }
}
