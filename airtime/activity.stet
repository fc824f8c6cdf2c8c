// Stations that go idle and come back.
//
// Top-ups and charges seldom cancel out, so the active stations' deficits drift up or down
// together, while an idle station's stands still. If it came back to that, it would have the air to
// itself, or be shut out, until it had caught up. So the drift is taken out whenever a station
// comes or goes. Charges out of turn add to the drift without any request seeing them, so the
// allowance limits what they can leave behind.

part of airtime

// Says whether a station has anything to send. If that's a change, every active deficit first moves
// by one amount, which puts the baseline at zero, or further if that leaves the lowest of them
// above the allowance. A station that becomes active then owes at most the allowance.
pub fn Ledger.set_active(edit self, number: StationNumber, is_active: Bool) fails Refusal {
  spec drift_us = (old self).drift_us()

  claim if (old @stations).get(number) is some(before) and not before.has_left {
    if before.is_active == is_active {
      succeeds and identical(self, old self)
    } else if has_room_to_rebase(old @stations, drift_us) {
      succeeds and @baseline_us == 0 and every other, was in old @stations {
        @stations.get(other) is some(now)
          and now.is_active == (if other == number { is_active } else { was.is_active })
          and now.deficit_us
            == (if was.is_active {
              was.deficit_us - drift_us
            } else if other == number {
              min(was.deficit_us, @allowance_us)
            } else {
              was.deficit_us
            })
          and now.airtime_us == was.airtime_us
          and now.has_left == was.has_left
          and now.quantum_us == was.quantum_us
          and now.weight == was.weight
          and now.airtime_before_weight_us == was.airtime_before_weight_us
      }
    } else {
      fails Refusal.deficit_overflow
    }
  } else {
    fails Refusal.unknown_station
  }

  claim @stations.keys() == (old @stations).keys() and @allowance_us == old @allowance_us

  // A station that comes back brings no credit, and meets nobody who has saved any up.
  claim if succeeds and (old @stations)[number].is_active != is_active {
    every _, station in @stations { station.deficit_us >= 0 }
  }

  at = @position_of(number)
  if @stations.value_at(at).is_active == is_active { return }

  // There's usually no drift when many stations come or go between two requests.
  move_us = @drift_us()
  if move_us != 0 { lower_active(edit @stations, @active, :drift(move_us)) }
  @baseline_us = 0

  edit changed = @stations[number]
  changed.is_active = is_active
  if is_active {
    changed.deficit_us = Int(min(i128(changed.deficit_us), i128(@allowance_us)))
    @active[number] = at
  } else {
    @active.swap_remove(number)
  }
}

// How far the active deficits move down when a station comes or goes.
fn Ledger.drift_us(self) -> Int {
  claim result >= @baseline_us

  // It's enough to bring the lowest within the allowance.
  claim if (any _, it in @stations { it.is_active }) {
    any _, it in @stations { it.is_active and it.deficit_us - result <= @allowance_us }
  }

  // It only goes past the baseline to put the lowest at exactly the allowance.
  claim if result > @baseline_us {
    (any _, it in @stations { it.is_active }) and every _, it in @stations {
      if it.is_active { it.deficit_us - result >= @allowance_us }
    }
  }

  var least_us: Int? = none
  for _, at in @active {
    invariant if least_us is some(least) {
      least > @baseline_us
        and any _, it in @stations { it.is_active and it.deficit_us - least == @allowance_us }
    }

    invariant every seen, it in @stations {
      if it.is_active and not _rest.has(seen) {
        least_us is some(least) and it.deficit_us - least >= @allowance_us
      }
    }

    needed_us = i128(@stations.value_at(at).deficit_us) - @allowance_us

    // While charges are in turn, the first active station settles it.
    if needed_us <= @baseline_us { return @baseline_us }
    least_us = min(Int(needed_us), least_us else Int(needed_us))
  }

  least_us else @baseline_us
}

spec fn has_room_to_rebase(stations: Stations, drift_us: Int) -> Bool {
  every _, station in stations {
    if station.is_active {
      Int.min_value() <= station.deficit_us - drift_us <= Int.max_value()
    }
  }
}
