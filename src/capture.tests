test "each kind of line" (station: u64, quantum_us: u64, weight: u64, sent: Transmission) {
  expect parse("station {station} {quantum_us}") == :add(station, quantum_us)
  expect parse("leave {station}") == :leave(station)
  expect parse("active {station}") == :set_active(station, true)
  expect parse("idle {station}") == :set_active(station, false)
  expect parse("weight {station} {weight}") == :set_weight(station, weight)
  expect parse("next") == :ask_next

  fields = "{sent.bits_per_second} {sent.frame_bytes} {sent.retries} {sent.preamble_us}"
  expect parse("tx {station} {fields}") == :transmit(station, sent)
}

test "comments and extra spaces are skipped" {
  expect parse(each("", " \t", "# next", "  # Büro")) is none
  expect parse("\tidle   4  # asleep") == :set_active(4, false)
}

test "a line with the wrong words is refused" {
  expect parse(each("send 1", "NEXT", "1 2 3")) fails :unknown_event
  expect parse(each("station 1", "station 1 2 3")) fails :bad_station
  expect parse(each("leave", "leave 1 2")) fails :bad_leave
  expect parse(each("active", "active 1 2")) fails :bad_active
  expect parse(each("idle", "idle 1 2")) fails :bad_idle
  expect parse(each("weight 1", "weight 1 2 3")) fails :bad_weight
  expect parse(each("tx 1 2 3 4", "tx 1 2 3 4 5 6")) fails :bad_tx
  expect parse("next 1") fails :bad_next
}

test "a number has to be whole, and fit in 64 bits" {
  expect parse("idle 18446744073709551615") == :set_active(u64.max_value(), false)
  word = each("18446744073709551616", "-1", "+1", "5.5", "1e6", "x")
  expect parse("idle {word}") fails :bad_number
}
