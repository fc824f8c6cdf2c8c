// Lowering all of the active deficits together.

part of airtime

// A request takes its own quantum off each, and a change of activity takes the same drift off all.
type Lowering = top_up | drift(Int)

spec fn Lowering.amount_us(self, station: Station) -> Int {
  match self {
    :top_up => station.quantum_us
    :drift(drift_us) => drift_us
  }
}

fn Lowering.refusal(self) -> Refusal {
  match self {
    :top_up => :refill_overflow
    :drift(_) => :deficit_overflow
  }
}

// Returns none if the lowered deficit doesn't fit.
fn Station.lowered_deficit(self, lowering: Lowering) -> Int? {
  match lowering {
    :top_up => Int.of(i128(@deficit_us) - @quantum_us)
    :drift(drift_us) => @deficit_us.checked_sub(drift_us)
  }
}

spec fn Station.differs_only_in_deficit(self, other: Station) -> Bool {
  self == Station { ..other, deficit_us: @deficit_us }
}

fn lower_active(edit stations: Stations, active: Positions, lowering: Lowering) fails Refusal {
  proved require lists_the_active(active, stations)

  spec has_room = every _, was in old stations {
    if was.is_active {
      Int.min_value() <= was.deficit_us - lowering.amount_us(was) <= Int.max_value()
    }
  }

  claim if has_room {
    succeeds and every number, was in old stations {
      stations.get(number) is some(now)
        and now.deficit_us
          == (if was.is_active { was.deficit_us - lowering.amount_us(was) } else { was.deficit_us })
        and now.differs_only_in_deficit(was)
    }
  } else {
    fails refusal and refusal == lowering.refusal() and identical(stations, old stations)
  }

  claim stations.keys() == (old stations).keys()
  claim sum_of_airtime(stations) == sum_of_airtime(old stations)
  claim lists_the_active(active, stations)

  // Every station is checked before any is changed, so that a refusal leaves nobody lowered.
  if active.any((_, at) => stations.value_at(at).lowered_deficit(lowering) is none) {
    fail lowering.refusal()
  }

  for _, at in active {
    invariant stations.keys() == (old stations).keys()
    invariant lists_the_active(active, stations)
    invariant sum_of_airtime(stations) == sum_of_airtime(old stations)
    invariant every number, was in old stations {
      is_lowered = was.is_active and not _rest.has(number)
      stations.get(number) is some(now)
        and now.deficit_us
          == (if is_lowered { was.deficit_us - lowering.amount_us(was) } else { was.deficit_us })
        and now.differs_only_in_deficit(was)
    }

    edit station = stations.value_at(at)
    station.deficit_us = station.lowered_deficit(lowering) else panic("it was checked above")
  }
}
