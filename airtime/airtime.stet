// Shares a wireless channel between stations by airtime. All times are in microseconds.

pub module

must be proved
must not panic

part activity, charge, leaving, ledger, lowering, schedule, turn, weight

// Why a call was refused. A call that's refused changes nothing.
pub table Refusal   | message: Str {
  zero_rate         | "the rate is zero"
  charge_overflow   | "the charge is more than 2^64 - 1 microseconds"
  airtime_overflow  | "the total airtime would be more than 2^64 - 1 microseconds"
  deficit_overflow  | "a deficit would rise above 2^63 - 1 microseconds"
  refill_overflow   | "a top-up would take a deficit below -2^63 microseconds"
  unknown_station   | "the station hasn't been added, or has left"
  duplicate_station | "the station has already been added"
  bad_weight        | "the weight isn't from 1 to 1,000"
}

Refusal is Shown {
  fn text(self) -> Text { "{@name}: {@message}" }
}
