import ./airtime { Ledger, Transmission }

// A station's number. With only three, drawn events often name the same one.
pub type OneOfThree = u64 where it < 3

// A transmission that's charged exactly this long, since 8 Mbit/s is a byte each microsecond.
pub fn lasting(us: u64) -> Transmission {
  Transmission { bits_per_second: 8_000_000, frame_bytes: us, retries: 0, preamble_us: 0 }
}

// The deficits, in the order that the stations were added.
pub fn deficits(ledger: Ledger) -> List<Int> { ledger.stations.values().map(it => it.deficit_us) }

// Takes each station's number and quantum.
pub fn all_active(stations: [(u64, u64)]) -> Ledger {
  var ledger = Ledger.new()
  for (number, quantum_us) in stations {
    ledger.add_station(number, quantum_us)
    ledger.set_active(number, true)
  }

  ledger
}

// Active stations 1, 2 and so on, with these weights and equal quanta.
pub fn with_weights(weights: [u64]) -> Ledger {
  var ledger = all_active(List.filled_by(weights.size, at => (u64(at + 1), u64(300))))
  for at, weight in weights { ledger.set_weight(u64(at + 1), weight) }
  ledger
}

// Asks who is next, and charges that station for one frame.
pub fn serve(edit ledger: Ledger, frame_us: u64) -> u64 {
  chosen = ledger.choose_next() else panic("no station is active")
  _ = ledger.charge(chosen, lasting(frame_us))
  chosen
}
