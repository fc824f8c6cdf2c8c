// Each station's account.

part of airtime

pub type StationNumber = u64

pub data Station {
  quantum_us: u64,
  is_active: Bool = false,
  has_left: Bool = false,  // Its account stays in the ledger while it's away.
  deficit_us: Int = 0,     // Charges raise it and top-ups lower it. Below zero, it's credit.
  airtime_us: u64 = 0,     // The sum of all its charges.
  weight: Weight = default_weight,
  airtime_before_weight_us: u64 = 0,  // Its airtime when its weight last changed.
}

pub type Stations = Map<StationNumber, Station>

// Each active station's position in `Stations`, so that a request needn't look at the others, or
// hash any number. A station is never removed, so its position never changes.
type Positions = Map<StationNumber, Int>

pub type Ledger {
  pub readonly stations: Stations = Map(),
  active: Positions = Map(),
  pub readonly total_airtime_us: u64 = 0,

  // The deficit that the last chosen station had when it was chosen. `set_active` resets it to
  // zero.
  pub readonly baseline_us: Int = 0,

  // How far from the front of the line a station may start when it becomes active.
  pub readonly allowance_us: u64 = first_allowance_us,

  pub readonly turn: Turn? = none,
}
  claim @total_airtime_us == sum_of_airtime(@stations)
  claim lists_the_active(@active, @stations)
  claim @allowance_us >= 20_000
  claim every _, station in @stations { station.airtime_before_weight_us <= station.airtime_us }

  // An idle station never holds credit.
  claim every _, station in @stations { station.is_active or station.deficit_us >= 0 }

  // A station that has left is idle.
  claim every _, station in @stations { not (station.has_left and station.is_active) }

  // No active station is below the baseline, so one that goes idle takes no credit with it.
  claim every _, station in @stations {
    if station.is_active { station.deficit_us >= @baseline_us }
  }

  // A station still owes all of the rises in its current turn, whatever the quanta are and
  // however it comes and goes.
  claim if @turn is some(turn) {
    0 <= turn.charges <= 64
      and turn.rises_us <= @allowance_us
      and @stations.has(turn.station)
      and turn.rises_us <= @owed_us(turn.station)
  }

  // The rest bind any method that's added later, too. Each counts as that method's own claim, so
  // none needs to repeat it for the prover. First, a refusal changes nothing.
  claim every pub method {
    if fails { identical(self, old self) }
  }

  // No airtime ever goes down, as it would by wrapping, and nothing takes any debt off a station
  // that stays idle. One that becomes active keeps its debt up to the allowance.
  claim every pub method {
    every number, was in old @stations {
      @stations.get(number) is some(now)
        and now.airtime_us >= was.airtime_us
        and (was.is_active
          or now.deficit_us >= was.deficit_us
          or (now.is_active and now.deficit_us == @allowance_us))
    }
  }

  // Only setting a weight changes one, or restarts a station's count for rounding.
  claim every pub method except [set_weight] {
    every number, was in old @stations {
      @stations.get(number) is some(now)
        and now.weight == was.weight
        and now.airtime_before_weight_us == was.airtime_before_weight_us
    }
  }

  // Only a request ends a turn, and only a charge counts toward it.
  claim every pub method except [choose_next, charge] { @turn == old @turn }

  // A station that has left is never topped up or charged until it joins again.
  claim every pub method except [add_station] {
    every number, was in old @stations {
      if was.has_left { @stations.get(number) == was }
    }
  }

  // Whatever was charged before, a station that becomes active can't shut the others out, or be
  // shut out by them.
  claim every pub method {
    every number, now in @stations {
      if now.is_active and not (old self).is_active(number) { @is_near_the_others(number) }
    }
  }

pub Ledger is Equal

spec fn lists_the_active(active: Positions, stations: Stations) -> Bool {
  (every number, at in active { stations.position(number) == at })
    and every number, station in stations { station.is_active == active.has(number) }
}

spec fn Ledger.is_active(self, number: StationNumber) -> Bool {
  @stations.get(number) is some(station) and station.is_active
}

// Whether a station is within the allowance of the lowest of the other active ones, if there are
// any.
spec fn Ledger.is_near_the_others(self, number: StationNumber) -> Bool {
  own = @stations.get(number) else return false
  is_alone = every other, it in @stations { other == number or not it.is_active }
  is_not_far_ahead = any other, it in @stations {
    other != number and it.is_active and it.deficit_us <= own.deficit_us + @allowance_us
  }

  is_not_far_behind = every _, it in @stations {
    if it.is_active { own.deficit_us <= it.deficit_us + @allowance_us }
  }

  is_alone or (is_not_far_ahead and is_not_far_behind)
}

spec fn sum_of_airtime(stations: Stations) -> Int { stations.values().sum(it => it.airtime_us) }

pub fn Ledger.new() -> Ledger {
  claim result.stations.is_empty() and result.allowance_us == 20_000 and result.turn is none

  Ledger {}
}

// Whether the baseline, and every station but one, is as it was in an earlier ledger.
spec fn Ledger.differs_only_at(self, number: StationNumber, earlier: Ledger) -> Bool {
  @baseline_us == earlier.baseline_us and every other: StationNumber {
    other == number or @stations.get(other) == earlier.stations.get(other)
  }
}

// Where a station is in `stations`. One that has left is as unknown as one that was never added.
fn Ledger.position_of(self, number: StationNumber) -> Int fails Refusal {
  at = @stations.position(number) else fail :unknown_station
  if @stations.value_at(at).has_left { fail :unknown_station }
  at
}

// Adds an idle station that owes nothing, or lets one that has left join again. That one keeps all
// of its account but the quantum, since it could otherwise shed a debt or a low weight by leaving.
pub fn Ledger.add_station(edit self, number: StationNumber, quantum_us: u64) fails Refusal {
  claim if (old @stations).get(number) is some(before) {
    if before.has_left {
      succeeds and @stations.get(number) == Station { ..before, quantum_us, has_left: false }
    } else {
      fails Refusal.duplicate_station
    }
  } else {
    succeeds and @stations.get(number) == Station { quantum_us }
  }

  claim @differs_only_at(number, old self) and @allowance_us == old @allowance_us

  if edit @stations.get(number) is some(station) {
    if not station.has_left { fail :duplicate_station }
    station.has_left = false
    station.quantum_us = quantum_us
  } else {
    @stations[number] = Station { quantum_us }
  }
}

// Charges a station for a transmission, and returns the charge. Its airtime grows by the whole
// charge, and its deficit by the charge × 100 / its weight. That rise counts toward the turn and
// the allowance.
pub fn Ledger.charge(edit self, number: StationNumber, sent: Transmission) -> u64 fails Refusal {
  spec due = sent.exact_charge()

  claim if (old @stations).get(number) is some(before) and not before.has_left {
    rise = before.rises_after(due) - before.rises_after(0)
    if sent.bits_per_second == 0 {
      fails Refusal.zero_rate
    } else if due > u64.max_value() {
      fails Refusal.charge_overflow
    } else if old @total_airtime_us + due > u64.max_value() {
      fails Refusal.airtime_overflow
    } else if before.deficit_us + rise > Int.max_value() {
      fails Refusal.deficit_overflow
    } else {
      succeeds
        and result == due
        and @stations.get(number) is some(after)
        and after.deficit_us == before.deficit_us + rise
        and after.airtime_us == before.airtime_us + due
        and after.quantum_us == before.quantum_us
        and after.is_active == before.is_active
        and not after.has_left
        and after.weight == before.weight
        and after.airtime_before_weight_us == before.airtime_before_weight_us
    }
  } else {
    fails Refusal.unknown_station
  }

  claim if succeeds {
    rise = @stations[number].deficit_us - (old @stations)[number].deficit_us
    @has_counted_rise(old self, number, rise)
  }

  // A charge never earns credit, and rounding never moves a rise by a whole microsecond, so at
  // weight 100 it's the charge. This has no division, so it can't share a mistake in rounding.
  claim if succeeds {
    (before, after) = ((old @stations)[number], @stations[number])
    rise = after.deficit_us - before.deficit_us
    rise >= 0 and (rise - 1) * before.weight < result * 100 < (rise + 1) * before.weight
  }

  claim @differs_only_at(number, old self)

  edit station = @stations.value_at(@position_of(number))
  charge_us = sent.charge_us()

  // A station's airtime is part of the total, so it fits if the total does.
  total_us = @total_airtime_us.checked_add(charge_us) else fail :airtime_overflow
  rise_us = station.rise_us(charge_us)
  deficit_us = Int.of(station.deficit_us + rise_us) else fail :deficit_overflow

  station.deficit_us = deficit_us
  station.airtime_us += charge_us
  @total_airtime_us = total_us
  @count_rise(number, u64(rise_us))  // It fits, because the deficit fits both before and after it.
  charge_us
}
