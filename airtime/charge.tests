const most = u64.max_value()

fn charge(bits_per_second: u64, frame_bytes: u64, retries: u64 = 0, preamble_us: u64 = 0) -> u64 {
  Transmission { bits_per_second, frame_bytes, retries, preamble_us }.charge_us()
}

test "a frame's time is rounded up to a whole microsecond" {
  expect charge(1_000_000, 1500) == 12_000
  expect charge(54_000_000, 1500) == 223  // 222.2
  expect charge(5_500_000, 11) == 16
  expect charge(5_500_000, 12) == 18  // 17.45
  expect charge(most, 1) == 1
  expect charge(54_000_000, 0) == 0
}

test "every attempt pays for its frame and its preamble" {
  expect charge(54_000_000, 1500, preamble_us: 20) == 243
  expect charge(54_000_000, 1500, retries: 3, preamble_us: 20) == 4 * 243
  expect charge(54_000_000, 0, retries: 1, preamble_us: 20) == 40
}

test "a rate of zero is refused" { expect charge(0, each(0, 1500)) fails :zero_rate }

test "a charge that fits is exact, however large its factors are" {
  expect charge(most, most) == 8_000_000
  expect charge(8_000_000, most) == most
  expect charge(8_000_000, 1, retries: most - 1) == most
  expect charge(8_000_000, 0, retries: most) == 0
}

test "a charge that doesn't fit is refused" {
  expect charge(7_999_999, most) fails :charge_overflow
  expect charge(8_000_000, most, preamble_us: 1) fails :charge_overflow
  expect charge(8_000_000, 1, retries: most) fails :charge_overflow
  expect charge(8_000_000, 2, retries: most) fails :charge_overflow
}

test "a charge that only overflows by being rounded up is refused" {
  expect charge(7_999_999, 18_446_741_767_866_542_402) fails :charge_overflow
}

test "an attempt costs the least whole time that carries its bits" (
  rate: u32,
  bytes: u32,
  retries: u8,
  preamble_us: u16,
) {
  bits_per_second = u64(rate) + 1
  frame_us = charge(bits_per_second, bytes)
  needed = i128(bytes) * 8 * 1_000_000
  expect (i128(frame_us) - 1) * bits_per_second < needed <= i128(frame_us) * bits_per_second
  expect charge(bits_per_second, bytes, retries, preamble_us)
    == (i128(retries) + 1) * (i128(frame_us) + preamble_us)
}
