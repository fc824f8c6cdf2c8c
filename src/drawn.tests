// Drawn and damaged logs. Most are compared with the model in model.tests.

import airtime
import server/scenarios { run_command }
import ./helpers { frames }
import ./main { office_log, with_tool }
import ./model { Model, expected_result }

fn expect_right_result(input: [u8]) {
  expect run_command("", input: input) == expected_result(input)
}

// These sort differently as text, and the last is wider than its column's heading.
table Who | number: u64 {
  zero    | 0
  nine    | 9
  ten     | 10
  highest | 18_446_744_073_709_551_615
}

// The sizes at which ties, rounding and refusals happen.
type Few = u64 where it < 4
type Amount = tiny(Few) | ordinary(u16) | near_half_range(Few) | any_size(u64)

fn Amount.value(self) -> u64 {
  match self {
    :tiny(n) => n
    :ordinary(n) => n
    :near_half_range(offset) => (1 << 63) - 2 + offset
    :any_size(n) => n
  }
}

// A round weight is often one that the station already has.
type Weighting = round(Few) | in_range(airtime.Weight) | other(Amount)

fn Weighting.value(self) -> u64 {
  match self {
    :round(hundreds) => hundreds * 100
    :in_range(weight) => weight
    :other(amount) => amount.value()
  }
}

type Line =
  | station(Who, Amount)
  | leave(Who)
  | active(Who)
  | idle(Who)
  | weight(Who, Weighting)
  | frame(Who, rate: u32, bytes: u16, retries: Few, preamble_us: u8)
  | any_tx(Who, Amount, Amount, Amount, Amount)
  | pause(Who, preamble_us: Amount)
  | next
  | junk(Text)

fn Line.written(self) -> Text {
  match self {
    :station(who, quantum) => "station {who.number} {quantum.value()}"
    :leave(who) => "leave {who.number}"
    :active(who) => "active {who.number}"
    :idle(who) => "\tidle  {who.number} # asleep"
    :weight(who, weight) => "weight {who.number} {weight.value()}"
    :frame(who, rate, bytes, retries, preamble_us) =>
      "tx {who.number} {rate} {bytes} {retries} {preamble_us}"
    :any_tx(who, rate, bytes, retries, preamble) =>
      "tx {who.number} {rate.value()} {bytes.value()} {retries.value()} {preamble.value()}"
    :pause(who, preamble) => "tx {who.number} 1 0 0 {preamble.value()}\r"
    :next => "next"
    :junk(text) => text
  }
}

data Visit { who: Who, weight: airtime.Weight, frames_us: List<u16>, is_active: Bool, stays: Bool }

data Arrival { who: Who, quantum: Few, is_active: Bool, requests: Few }

// What editors, serial consoles and a second conversion to CR LF leave at the end of a line.
table Ending | text: Str {
  lf         | "\n"
  cr_lf      | "\r\n"
  lf_cr      | "\n\r"
  cr_cr_lf   | "\r\r\n"
  cr         | "\r"
}

data Layout { has_comment: Bool, ending: Ending }

// A bad line would end most drawn logs early, so each is tried and then left out.
test "the whole output agrees with a plain model" (quanta: (Amount, Amount), lines: List<Line>)
    with scenarios {
  opening: List<Line> = [
    :station(:ten, quanta.0),
    :station(:nine, quanta.1),
    :active(:ten),
    :active(:nine),
  ]
  with_tool(() => {
    var log = "", so_far = Model.new()
    for line in (opening + lines).map(it => it.written()) {
      so_far = so_far.after(line) catch _ {
        expect_right_result("{log}{line}\nnext\n")
        continue
      }

      log.add("{line}\n")
    }

    expect_right_result(log)
  })
}

// Lines that are drawn one by one seldom give a station a second visit.
test "the airtimes add up to all that was charged, whoever has left" (visits: List<Visit>)
    with scenarios {
  var log = "", present = Set<u64>()
  for visit in visits {
    number = visit.who.number
    if not present.has(number) { log.add("station {number} 300\n") }
    if visit.is_active { log.add("active {number}\nweight {number} {visit.weight}\n") }
    for us in visit.frames_us { log.add("next\n{frames(number, [us])}") }
    if visit.stays {
      present.add(number)
    } else {
      log.add("leave {number}\n")
      present.swap_remove(number)
    }
  }

  with_tool(() => {
    outcome = run_command("", input: log)
    airtimes = outcome.stdout.cut_text("\n\n").0.lines()[1..].map(row => {
      row.words().get(1)?.to_int() else panic("a row has no airtime")
    })

    expect airtimes.sum() == visits.sum(it => it.frames_us.sum(us => Int(us)))
    expect outcome == expected_result(log)
  })
}

// Quanta that are drawn from a few values are often equal, or differ only for an idle station.
test "there's a warning just if a request finds unequal quanta, and no error follows" (
  arrivals: List<Arrival>,
  ends_badly: Bool,
) with scenarios {
  var log = "", present = Set<u64>()
  for arrival in arrivals {
    number = arrival.who.number
    if not present.add(number) { log.add("leave {number}\n") }
    log.add("station {number} {arrival.quantum}\n")
    if arrival.is_active { log.add("active {number}\n") }
    log.add("next\n".repeat(Int(arrival.requests)))
  }

  if ends_badly { log.add("idle 1\n") }
  with_tool(() => expect_right_result(log))
}

test "a damaged log gets the right report or the right error" (position: u16, new_byte: u8?)
    with scenarios {
  var input = copy office_log.bytes
  index = Int(position) % input.size
  if new_byte is some(byte) { input[index] = byte } else { input.truncate(index) }
  with_tool(() => expect_right_result(input))
}

// A drawn byte is seldom one that leaves the log readable.
test "so does the demo with a digit, a gap or a comment in any place" with scenarios {
  byte: u8 = each('0', '2', ' ', '\n', '\r', '#')
  with_tool(
    () => for index in 0..office_log.size {
      var input = copy office_log.bytes
      input[index] = byte
      expect_right_result(input)
    }
  )
}

// This leaves the model out, since it could misread a line in the same way as the parser.
test "however a log's lines end, no event is lost without an error" (
  first: Layout,
  others: List<Layout>,
  has_byte_order_mark: Bool,
) with scenarios {
  layouts = [first] + others
  var input = if has_byte_order_mark { "\u{feff}" } else { "" }
  for index, line in office_log.lines() {
    layout = layouts[index % layouts.size]
    comment = if layout.has_comment { " # noted" } else { "" }
    input.add("{line}{comment}{layout.ending.text}")
  }

  with_tool(() => {
    outcome = run_command("", input: input)
    if outcome.exit_code == 1 {
      expect outcome.stdout == "" and layouts.any(it => it.ending == :cr)
    } else {
      expect outcome == run_command("office.log")
    }
  })
}
