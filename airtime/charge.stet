// What a transmission costs.

part of airtime

import u128 { U128 }

// One frame, which was sent once and then `retries` more times.
pub data Transmission { bits_per_second: u64, frame_bytes: u64, retries: u64, preamble_us: u64 }

const bits_per_byte = 8
const us_per_second = 1_000_000

// The time to send some bytes, rounded up, in unbounded arithmetic.
spec fn exact_time(bytes: u64, bits_per_second: u64) -> Int {
  if bits_per_second == 0 { return 0 }
  (bytes * 8_000_000 + bits_per_second - 1) / bits_per_second
}

// The charge in unbounded arithmetic.
pub spec fn Transmission.exact_charge(self) -> Int {
  (@retries + 1) * (@preamble_us + exact_time(@frame_bytes, @bits_per_second))
}

// Returns how long the air was busy. Each attempt pays for its own preamble, and is rounded up to a
// whole microsecond by itself.
pub fn Transmission.charge_us(self) -> u64 fails Refusal {
  claim if @bits_per_second == 0 {
    fails Refusal.zero_rate
  } else if @exact_charge() > u64.max_value() {
    fails Refusal.charge_overflow
  } else {
    succeeds and result == @exact_charge()
  }

  // Nobody is undercharged: what's left after the preambles is time enough to send every bit of
  // every attempt. This has no division, so it can't share a mistake in rounding.
  claim if succeeds {
    (result - (@retries + 1) * @preamble_us) * @bits_per_second
      >= (@retries + 1) * @frame_bytes * 8 * 1_000_000
  }

  frame_us = time_to_send(@frame_bytes, @bits_per_second)
  attempt_us = frame_us.checked_add(@preamble_us) else fail Refusal.charge_overflow
  retries_us = attempt_us.checked_mul(@retries) else fail Refusal.charge_overflow
  attempt_us.checked_add(retries_us) else fail Refusal.charge_overflow
}

// Rounds up. The product needs up to 87 bits, even where the answer is small.
fn time_to_send(bytes: u64, bits_per_second: u64) -> u64 {
  claim if bits_per_second == 0 {
    fails Refusal.zero_rate
  } else if exact_time(bytes, bits_per_second) > u64.max_value() {
    fails Refusal.charge_overflow
  } else {
    succeeds and result == exact_time(bytes, bits_per_second)
  }

  product = u128.mul_wide(bytes, bits_per_byte * us_per_second)
  (whole_us, remainder) = product.divmod(U128 { low: bits_per_second }) else fail Refusal.zero_rate
  if whole_us.high != 0 { fail Refusal.charge_overflow }
  if remainder == u128.zero { return whole_us.low }
  whole_us.low.checked_add(1) else fail Refusal.charge_overflow
}
