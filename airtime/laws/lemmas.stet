// The arithmetic that the laws need: adding up the stations' gains, and what rounding can cost.

part of proved

// A bound on each other station's gain is a bound on the total.
proof fn gains_add_up(before: Ledger, after: Ledger, waiting: StationNumber, most_us: Int) {
  claim if after.stations.has(waiting)
      and gain(before, after, waiting) == 0
      and (every other: StationNumber { gain(before, after, other) <= most_us }) {
    after.total_airtime_us - before.total_airtime_us <= (after.stations.size - 1) * most_us
  }

  (was, now) = (SpecMap.of(before.stations), SpecMap.of(after.stations))
  total_without(was, waiting)
  total_without(now, waiting)
  total_is_bounded(was.without(waiting), now.without(waiting), most_us)
}

type Accounts = SpecMap<StationNumber, Station>

spec fn airtime_in(stations: Accounts, number: StationNumber) -> Int {
  if stations.get(number) is some(station) { station.airtime_us } else { 0 }
}

spec fn total(stations: Accounts) -> Int { stations.entry_list().sum(it => it.value.airtime_us) }

proof fn total_without(stations: Accounts, number: StationNumber) {
  claim total(stations) == total(stations.without(number)) + airtime_in(stations, number)
}

proof fn total_is_bounded(was: Accounts, now: Accounts, most_us: Int) {
  decreases now.size()
  claim if (every number: StationNumber {
    if now.has(number) { airtime_in(now, number) <= airtime_in(was, number) + most_us }
  }) {
    total(now) <= total(was) + now.size() * most_us
  }

  if now.keys().first() is some(number) {
    total_without(was, number)
    total_without(now, number)
    total_is_bounded(was.without(number), now.without(number), most_us)
  }
}

// Each station's rises are within 1 µs of its weighted gain, which is where the laws' 2 µs are
// from.
proof fn rounding_costs_2_us(stretch: Stretch, a: StationNumber, b: StationNumber, most_us: Int) {
  spec before = stretch.before
  spec after = stretch.after

  claim if has_same_weight(before, after, a)
      and has_same_weight(before, after, b)
      and rises(before, after, a) - rises(before, after, b) <= most_us {
    stretch.leads_by_at_most(a, b, most_us + 2)
  }

  roundings_add_up(rounded_gain(before, after, a), rounded_gain(before, after, b), most_us)
}

// Just the numbers, since the prover can't do this algebra on whole ledgers.
spec data RoundedGain { airtime_us: Int, rises_us: Int, weight: Weight }

spec fn RoundedGain.is_close(self) -> Bool {
  (@airtime_us * 100 - @rises_us * @weight).abs() < @weight
}

spec fn rounded_gain(before: Ledger, after: Ledger, number: StationNumber) -> RoundedGain {
  claim if has_same_weight(before, after, number) { result.is_close() }

  RoundedGain {
    airtime_us: gain(before, after, number),
    rises_us: rises(before, after, number),
    weight: weight_of(before, number),
  }
}

proof fn roundings_add_up(a: RoundedGain, b: RoundedGain, most_us: Int) {
  claim if a.is_close() and b.is_close() and a.rises_us - b.rises_us <= most_us {
    a.airtime_us * 100 * b.weight - b.airtime_us * 100 * a.weight
      <= (most_us + 2) * a.weight * b.weight
  }
}
