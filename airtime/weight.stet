// Weights, which give a station a set share of the air.

part of airtime

pub type Weight = u16 where 1 <= it <= 1000

const default_weight = 100

// Gives an idle or active station a new weight, which applies to its charges from now on.
pub fn Ledger.set_weight(edit self, number: StationNumber, weight: u64) fails Refusal {
  claim if (old @stations).get(number) is some(before) {
    if weight < 1 or weight > 1000 {
      fails Refusal.bad_weight
    } else if weight == before.weight {
      succeeds and identical(self, old self)
    } else {
      succeeds
        and @stations.get(number) is some(after)
        and after.weight == weight
        and after == Station { ..before, weight: after.weight }
    }
  } else {
    fails Refusal.unknown_station
  }

  claim if fails { identical(self, old self) }
  claim @differs_only_at(number, old self) and @allowance_us == old @allowance_us

  edit station = @stations.get(number) else fail :unknown_station
  station.weight = Weight.of(weight) else fail :bad_weight
}
