// Who is served next.

part of airtime

// Tops up every active station by its quantum, and then returns the active station with the lowest
// deficit, or none if all are idle. A tie goes to the lowest number. This ends the last turn, and
// begins that station's.
pub fn Ledger.choose_next(edit self) -> StationNumber? fails Refusal {
  claim if has_room_for_top_up(old @stations) {
    succeeds and is_topped_up(old @stations, @stations) and is_right_choice(@stations, result)
  } else {
    fails Refusal.refill_overflow
  }

  claim if succeeds {
    @baseline_us
      == if result is some(chosen) { @stations[chosen].deficit_us } else { old @baseline_us }
  }

  claim if succeeds and result is some(chosen) { not @stations[chosen].has_left }
  claim if succeeds {
    if result is some(station) {
      @turn == Turn { station, charges: 0, rises_us: 0 }
    } else {
      @turn is none
    }
  }

  claim @allowance_us == old @allowance_us

  lower_active(edit @stations, @active, :top_up)
  @turn = none
  first = try first_in_line(@stations, @active)
  @baseline_us = @stations[first].deficit_us
  @turn = Turn { station: first }
  first
}

// Whether two active stations have different quanta, which can shut one of them out.
pub fn Ledger.has_unequal_quanta(self) -> Bool {
  claim result == any _, a in @stations {
    a.is_active and any _, b in @stations { b.is_active and a.quantum_us != b.quantum_us }
  }

  if @active.is_empty() { return false }
  quantum_us = @stations.value_at(@active.value_at(0)).quantum_us
  @active.any((_, at) => @stations.value_at(at).quantum_us != quantum_us)
}

spec fn has_room_for_top_up(stations: Stations) -> Bool {
  every _, station in stations {
    if station.is_active { station.deficit_us - station.quantum_us >= Int.min_value() }
  }
}

// Each active station's deficit fell by its quantum, and nothing else changed.
spec fn is_topped_up(before: Stations, after: Stations) -> Bool {
  after.keys() == before.keys() and every number, was in before {
    after.get(number) is some(now)
      and now.deficit_us == was.deficit_us - (if was.is_active { was.quantum_us } else { 0 })
      and now.differs_only_in_deficit(was)
  }
}

spec fn is_right_choice(stations: Stations, choice: StationNumber?) -> Bool {
  chosen = choice else return every _, station in stations { not station.is_active }
  first = stations.get(chosen) else return false
  first.is_active and every number, station in stations {
    if station.is_active {
      first.deficit_us < station.deficit_us
        or (first.deficit_us == station.deficit_us and chosen <= number)
    }
  }
}

fn first_in_line(stations: Stations, active: Positions) -> StationNumber? {
  proved require lists_the_active(active, stations)

  claim is_right_choice(stations, result)

  var first: (Int, StationNumber)? = none
  for number, at in active {
    invariant if first is some((deficit_us, chosen)) {
      stations.get(chosen) is some(it) and it.is_active and it.deficit_us == deficit_us
    }

    invariant every seen, it in stations {
      if it.is_active and not _rest.has(seen) {
        first is some(best) and best <= (it.deficit_us, seen)
      }
    }

    place = (stations.value_at(at).deficit_us, number)
    if first is some(best) and best < place { continue }
    first = place
  }

  first?.1
}
