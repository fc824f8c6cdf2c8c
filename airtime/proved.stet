// A law about many calls. Nothing runs it: it makes the real calls so that its claim covers them.

import ./airtime { Ledger, Transmission }

// A slow station can't crowd out a fast one. Start the active stations level, with equal quanta,
// and have whichever is chosen send the next frame. However the frames fall, no station's airtime
// gets ahead of another's by more than the longest of them.
pub fn equal_quanta_give_equal_airtime(
  edit ledger: Ledger,
  frames: [Transmission],
  quantum_us: u64,
  longest_us: u64,
) {
  proved require every frame in frames { frame.exact_charge() <= longest_us }
  proved require every _, station in ledger.stations {
    if station.is_active {
      station.quantum_us == quantum_us and station.deficit_us == 0 and station.airtime_us == 0
    }
  }

  claim if succeeds {
    every _, a in ledger.stations {
      every _, b in ledger.stations {
        if a.is_active and b.is_active { a.airtime_us <= b.airtime_us + longest_us }
      }
    }
  }

  for turn, frame in frames {
    invariant every _, station in ledger.stations {
      if station.is_active {
        station.quantum_us == quantum_us
          and station.deficit_us == station.airtime_us - turn * quantum_us
      }
    }

    invariant every _, a in ledger.stations {
      every _, b in ledger.stations {
        if a.is_active and b.is_active { a.deficit_us <= b.deficit_us + longest_us }
      }
    }

    chosen = ledger.choose_next() else return
    _ = ledger.charge(chosen, frame)
  }
}
