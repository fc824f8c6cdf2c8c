import ./airtime { Ledger, Transmission }

// A transmission that's charged exactly this long, since 8 Mbit/s is a byte each microsecond.
pub fn lasting(us: u64) -> Transmission {
  Transmission { bits_per_second: 8_000_000, frame_bytes: us, retries: 0, preamble_us: 0 }
}

// The deficits, in the order that the stations were added.
pub fn deficits(ledger: Ledger) -> List<Int> { ledger.stations.values().map(it => it.deficit_us) }

// Takes each station's number and quantum.
pub fn all_active(stations: [(u64, u64)]) -> Ledger {
  var ledger = Ledger.new()
  for (number, quantum_us) in stations {
    ledger.add_station(number, quantum_us)
    ledger.set_active(number, true)
  }

  ledger
}

// Asks who is next, and charges that station for one frame.
pub fn serve(edit ledger: Ledger, frame_us: u64) -> u64 {
  chosen = ledger.choose_next() else panic("no station is active")
  _ = ledger.charge(chosen, lasting(frame_us))
  chosen
}
