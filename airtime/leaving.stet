// Stations that leave the network.

part of airtime

// Says that a station has left. If it's active, it first goes idle, just as by `set_active`. Its
// account stays in `stations`, with its airtime, its debt and its weight.
pub fn Ledger.leave(edit self, number: StationNumber) fails Refusal {
  spec drift_us = (old self).drift_us()

  claim if (old @stations).get(number) is some(before) and not before.has_left {
    if not before.is_active {
      succeeds
        and @differs_only_at(number, old self)
        and @stations[number].deficit_us == before.deficit_us
    } else if has_room_to_rebase(old @stations, drift_us) {
      succeeds and @baseline_us == 0 and every other, was in old @stations {
        @stations.get(other) is some(now)
          and now.deficit_us == was.deficit_us - (if was.is_active { drift_us } else { 0 })
          and (other == number or now.differs_only_in_deficit(was))
      }
    } else {
      fails Refusal.deficit_overflow
    }
  } else {
    fails Refusal.unknown_station
  }

  claim if succeeds {
    (before, after) = ((old @stations)[number], @stations[number])
    after.has_left
      and after.airtime_us == before.airtime_us
      and after.quantum_us == before.quantum_us
  }

  claim @stations.keys() == (old @stations).keys() and @allowance_us == old @allowance_us

  @set_active(number, false)
  @stations[number].has_left = true
}
