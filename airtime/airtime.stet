// Shares a wireless channel between stations by airtime. All times are in microseconds.

pub module

must not panic

part charge

// Why a call was refused. A call that's refused changes nothing.
pub table Refusal | message: Str {
  zero_rate       | "the rate is zero"
  charge_overflow | "the charge doesn't fit in its counter"
}

Refusal is Shown {
  fn text(self) -> Text { "{@name}: {@message}" }
}
