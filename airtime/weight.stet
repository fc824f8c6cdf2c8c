// Weights, which give a station a set share of the air.

part of airtime

pub type Weight = u16 where 1 <= it <= 1000

const default_weight = 100

// A deficit rises by a charge × this / the station's weight.
const weight_scale = 100

// What a station's rises since its weight last changed add up to, after it's charged this much
// more.
pub spec fn Station.rises_after(self, charge_us: Int) -> Int {
  ((@airtime_us - @airtime_before_weight_us + charge_us) * 100 + @weight - 1) / @weight
}

// How far a charge raises a station's deficit. It's the running total that's rounded up, and not
// each charge, so that rounding doesn't pile up on short frames.
fn Station.rise_us(self, charge_us: u64) -> i128 {
  proved require @airtime_before_weight_us <= @airtime_us

  claim result == @rises_after(charge_us) - @rises_after(0)

  earlier_us = i128(@airtime_us - @airtime_before_weight_us)
  weighted(earlier_us + charge_us, @weight) - weighted(earlier_us, @weight)
}

// Rounds up.
fn weighted(airtime_us: i128, weight: Weight) -> i128 {
  proved require 0 <= airtime_us <= 2 * u64.max_value()

  (airtime_us * weight_scale + weight - 1) / weight
}

// Gives an idle or active station a new weight, which applies to its charges from now on.
pub fn Ledger.set_weight(edit self, number: StationNumber, weight: u64) fails Refusal {
  claim if (old @stations).get(number) is some(before) and not before.has_left {
    if weight < 1 or weight > 1000 {
      fails Refusal.bad_weight
    } else if weight == before.weight {
      succeeds and identical(self, old self)
    } else {
      succeeds
        and @stations.get(number) is some(after)
        and after.weight == weight
        and after
          == Station { ..before, weight: after.weight, airtime_before_weight_us: before.airtime_us }
    }
  } else {
    fails Refusal.unknown_station
  }

  claim @differs_only_at(number, old self) and @allowance_us == old @allowance_us

  edit station = @stations.value_at(@position_of(number))
  new_weight = Weight.of(weight) else fail :bad_weight
  if station.weight == new_weight { return }

  station.weight = new_weight
  station.airtime_before_weight_us = station.airtime_us
}
