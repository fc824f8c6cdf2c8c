// The lines of a captured log.

import airtime { StationNumber, Transmission }

pub type Event =
  | add(StationNumber, quantum_us: u64)
  | leave(StationNumber)
  | set_active(StationNumber, Bool)
  | set_weight(StationNumber, weight: u64)
  | transmit(StationNumber, Transmission)
  | ask_next

pub table BadLine | message: Str {
  unknown_event   | "expected station, leave, active, idle, weight, tx or next"
  bad_station     | "expected station NUMBER QUANTUM_US"
  bad_leave       | "expected leave NUMBER"
  bad_active      | "expected active NUMBER"
  bad_idle        | "expected idle NUMBER"
  bad_weight      | "expected weight NUMBER WEIGHT"
  bad_tx          | "expected tx NUMBER BITS_PER_SECOND FRAME_BYTES RETRIES PREAMBLE_US"
  bad_next        | "expected nothing after next"
  bad_number      | "expected a whole number from 0 to 2^64 - 1"
  lone_cr         | "expected LF or CR LF to end a line, and found a lone CR"
}

// Returns none for a line that's blank, or only a comment.
pub fn parse(line: [u8]) -> Event? {
  // What follows a CR looks like a line of its own, but a comment would swallow it.
  if line.trim().has('\r') { fail BadLine.lone_cr }

  (content, _comment) = line.cut('#')
  words = content.words().list()
  name = try words.first()
  numbers = words[1..]
  match name {
    "station" => {
      [station, quantum_us] = numbers else fail BadLine.bad_station
      :add(number(station), number(quantum_us))
    }
    "leave" => {
      [station] = numbers else fail BadLine.bad_leave
      :leave(number(station))
    }
    "active" => {
      [station] = numbers else fail BadLine.bad_active
      :set_active(number(station), true)
    }
    "idle" => {
      [station] = numbers else fail BadLine.bad_idle
      :set_active(number(station), false)
    }
    "weight" => {
      [station, weight] = numbers else fail BadLine.bad_weight
      :set_weight(number(station), number(weight))
    }
    "tx" => {
      [station, rate, bytes, retries, preamble_us] = numbers else fail BadLine.bad_tx
      sent = Transmission {
        bits_per_second: number(rate),
        frame_bytes: number(bytes),
        retries: number(retries),
        preamble_us: number(preamble_us),
      }

      :transmit(number(station), sent)
    }
    "next" => if numbers.is_empty() { :ask_next } else { fail BadLine.bad_next }
    else => fail BadLine.unknown_event
  }
}

fn number(word: [u8]) -> u64 { word.to_u64() else fail BadLine.bad_number }
