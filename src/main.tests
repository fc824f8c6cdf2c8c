// These tests run the real main on a simulated machine.
import airtime { Refusal }
import server/scenarios { CommandResult, run_command, start_command }
import ./model { Model, expected_result, warning }

const office_log: Str = embed "../demo/office.log"
const meeting_room_log: Str = embed "../demo/meeting-room.log"

fn with_tool(scene: fn()) {
  scenarios.run(main, autostart: false, files: [("office.log", office_log)], scene)
}

fn expect_stop(input: Str, message: Str) {
  with_tool(() => {
    expect run_command("", input: input)
      == CommandResult { exit_code: 1, stderr: "airtime: {message}\n" }
  })
}

test "the demo, from a file or from standard input" with scenarios {
  stdout = """
    station  airtime_us   share  deficit_us
          1        4040  47.57%         737
          2        4160  48.98%         857
          3         293   3.45%          50

    served: 1 2 2 2 3 3 1 2 2 2 2

    """
  with_tool(() => {
    expect run_command("office.log") == CommandResult { stdout }
    expect run_command(each("", "-"), input: office_log) == CommandResult { stdout }
  })
}

test "stations are listed by number, and a request with nobody active is a dash" with scenarios {
  stdout = """
    station  airtime_us  share  deficit_us
          9           0      -           0
         10           0      -          -5

    served: - 10

    """
  input = "station 10 5\r\nstation 9 5\r\nnext\r\nactive 10\r\nnext"
  with_tool(() => {
    expect run_command("", input: input) == CommandResult { stdout }
  })
}

test "a file in a folder, with a byte-order mark, CR LF, comments and no last line break"
    with scenarios {
  log = "\u{feff}# Two laptops\r\nstation 10 300\r\nstation 9 300  # slow\r\n\r\n"
    + "\tactive 10\r\nactive 9\r\nnext\r\ntx 9 6000000 1500 1 20\r\n"
    + "next\r\ntx 10 54000000 1500 2 20\r\nnext"
  stdout = """
    station  airtime_us   share  deficit_us
          9        4040  84.71%        3140
         10         729  15.29%        -171

    served: 9 10 10

    """
  scenarios.run(main, autostart: false, files: [("logs/laptops.log", log)], () => {
    expect run_command("logs/laptops.log") == CommandResult { stdout }
  })
}

test "shares are rounded one by one, so they can add up to more than 100%" with scenarios {
  stdout = """
    station  airtime_us    share  deficit_us
          1           1    0.01%           1
          2       19999  100.00%       19999

    served: -

    """
  input = "{two_stations}{frames(1, [1])}{frames(2, [19_999])}next\n"
  with_tool(() => {
    expect run_command("-", input: input) == CommandResult { stdout }
  })
}

test "an empty log" with scenarios {
  stdout = "station  airtime_us  share  deficit_us\n\nserved:\n"
  with_tool(() => {
    expect run_command("", input: "") == CommandResult { stdout }
  })
}

test "a line that can't be read stops the replay" with scenarios {
  expect_stop("# one\n\nidle\nnext\n", "line 3: expected idle NUMBER")
  expect_stop(
    "# A capture that was cut\n\nstation 1 300\ntx 1 54000000 1500 0\n",
    "line 4: expected tx NUMBER BITS_PER_SECOND FRAME_BYTES RETRIES PREAMBLE_US",
  )
}

test "a carriage return after a comment doesn't hide the events that follow it" with scenarios {
  message = "expected LF or CR LF to end a line, and found a lone CR"
  expect_stop(office_log.replace("\n", "\r"), "line 1: {message}")
  expect_stop("station 1 300\n# resumed\rtx 1 6000000 1500 0 20\n", "line 2: {message}")
}

test "each refusal stops the replay, and is named" with scenarios {
  most = u64.max_value()
  (line, refusal) = each(
    ("tx 1 0 1500 0 20", Refusal.zero_rate),
    ("tx 1 1 {most} 0 0", Refusal.charge_overflow),
    ("tx 1 1 0 0 {most}", Refusal.airtime_overflow),
    ("tx 1 1 0 0 {Int.max_value()}", Refusal.deficit_overflow),
    ("next", Refusal.refill_overflow),
    ("idle 2", Refusal.unknown_station),
    ("leave 2", Refusal.unknown_station),
    ("weight 2 0", Refusal.unknown_station),
    ("weight 1 0", Refusal.bad_weight),
    ("station 1 5", Refusal.duplicate_station),
  )
  expect_stop(
    "station 1 {most}\nactive 1\ntx 1 1 0 0 1\n{line}\n",
    "line 4: {refusal.name}: {refusal.message}",
  )
}

test "a rate of zero is refused even for an empty frame" with scenarios {
  expect_stop("station 1 300\ntx 1 0 0 0 20\n", "line 2: {Refusal.zero_rate}")
}

test "a high weight makes no more room for a charge or for the airtime" with scenarios {
  opening = "station 1 300\nweight 1 1000\n"
  expect_stop(
    "{opening}tx 1 8000000 9223372036854775808 1 0\n",
    "line 3: {Refusal.charge_overflow}",
  )
  expect_stop("{opening}{frames(1, [u64.max_value(), 1])}", "line 4: {Refusal.airtime_overflow}")
}

test "a quantum of 2^62 leaves room for two requests" with scenarios {
  expect_stop("station 1 {huge}\nactive 1\nnext\nnext\nnext\n", "line 5: {Refusal.refill_overflow}")
}

// Frames of 8 Mbit/s with no retries or preamble, so that each is charged its size.
fn frames(number: u64, sizes: [u64]) -> Text {
  sizes.map(size => "tx {number} 8000000 {size} 0 0\n").join("")
}

fn expect_report(input: Str, report: Str, stderr: Str = "") {
  with_tool(() => {
    expect run_command("", input: input) == CommandResult { stdout: "{report}\n", stderr }
  })
}

const two_stations = "station 1 300\nstation 2 300\n"
const three_stations = "{two_stations}station 3 300\n"

test "frames that were sent without asking are only owed up to the allowance" with scenarios {
  turns = "next\n{frames(2, [10_000])}".repeat(2)
  report = """
    station  airtime_us   share  deficit_us
          1       50000  71.43%       19100
          2       20000  28.57%       19100

    served: 2 2 1
    """
  expect_report("{two_stations}active 1\n{frames(1, [10_000; 5])}active 2\n{turns}next\n", report)
}

test "frames that were sent to an idle station are only owed up to the allowance" with scenarios {
  turns = "next\n{frames(1, [10_000])}".repeat(3)
  report = """
    station  airtime_us   share  deficit_us
          1       30000  37.50%       28800
          2       50000  62.50%       18800

    served: 1 1 1 2
    """
  expect_report("{two_stations}active 1\n{frames(2, [10_000; 5])}active 2\n{turns}next\n", report)
}

test "a debt is kept whole up to the allowance, and while its station stays idle" with scenarios {
  opening = "{three_stations}station 4 300\nstation 5 300\nactive 1\n"
  sent = frames(2, [10_000, 9999])
    + frames(3, [10_000; 2])
    + frames(4, [10_000, 10_001])
    + frames(5, [10_000; 3])
  report = """
    station  airtime_us   share  deficit_us
          1           0   0.00%           0
          2       19999  22.22%       19999
          3       20000  22.22%       20000
          4       20001  22.22%       20000
          5       30000  33.33%       30000

    served:
    """
  expect_report("{opening}{sent}active 2\nactive 3\nactive 4\nidle 5\n", report)
}

test "one station's long charge, with its retries, raises the allowance for all" with scenarios {
  sent = "tx 3 8000000 12000 2 0\n{frames(1, [10_000; 5])}{frames(2, [10_000; 4])}"
  report = """
    station  airtime_us   share  deficit_us
          1       50000  39.68%       35700
          2       40000  31.75%       35700
          3       36000  28.57%       36000

    served: 1
    """
  expect_report("{three_stations}active 1\n{sent}active 2\nnext\n", report)
}

test "the active stations keep their gaps when the allowance moves them" with scenarios {
  opening = "{three_stations}active 1\nactive 2\nactive 3\n"
  sent = frames(1, [10_000; 3]) + frames(2, [10_000; 7]) + frames(3, [10_000; 4])
  report = """
    station  airtime_us   share  deficit_us
          1       35000  24.14%       25000
          2       70000  48.28%       60000
          3       40000  27.59%       30000

    served:
    """
  expect_report("{opening}{sent}idle 3\n{frames(1, [5000])}active 2\n", report)
}

test "they don't move past the baseline if the lowest owes only its turn" with scenarios {
  opening = "{three_stations}active 1\nactive 2\nactive 3\nnext\n"
  sent = frames(1, [10_000; 3]) + frames(2, [10_000; 7]) + frames(3, [10_000; 4])
  report = """
    station  airtime_us   share  deficit_us
          1       35000  24.14%       35000
          2       70000  48.28%       70000
          3       40000  27.59%       40000

    served: 1
    """
  expect_report("{opening}{sent}idle 3\n{frames(1, [5000])}active 2\n", report)
}

test "nothing is forgiven to stations that send in turn" with scenarios {
  opening = "{two_stations}active 1\nactive 2\nnext\n{frames(1, [12_000])}"
  visits = "next\n{frames(2, [4000])}idle 2\nactive 2\n".repeat(3)
  report = """
    station  airtime_us   share  deficit_us
          1       12000  50.00%        3700
          2       12000  50.00%        3700

    served: 1 2 2 2 1
    """
  expect_report("{opening}{visits}next\n", report)
}

test "a batch is owed in full after a pause" with scenarios {
  opening = "{two_stations}active 1\nactive 2\nnext\n{frames(1, [10_000; 3])}"
  report = """
    station  airtime_us   share  deficit_us
          1       30000  60.00%       29400
          2       20000  40.00%       19400

    served: 1 2 2
    """
  expect_report("{opening}idle 1\nactive 1\nnext\n{frames(2, [10_000; 2])}next\n", report)
}

test "a turn's 65th frame is out of turn" with scenarios {
  opening = "{two_stations}active 1\nactive 2\nnext\n"
  report = """
    station  airtime_us    share  deficit_us
          1       65000  100.00%       64000
          2           0    0.00%           0

    served: 1
    """
  expect_report("{opening}{frames(1, [1000; 65])}idle 1\nactive 1\n", report)
}

test "a turn lasts through going idle, and ends at a request that names nobody" with scenarios {
  frame = frames(1, [12_000])
  turn = "next\n{frame}{frames(2, [12_000; 3])}idle 1\n{frame}"
  report = """
    station  airtime_us   share  deficit_us
          1       36000  50.00%       24000
          2       36000  50.00%       24000

    served: 1 -
    """
  expect_report("{two_stations}active 1\n{turn}next\n{frame}active 2\nactive 1\n", report)
}

test "two turns in a row aren't added together, and nor are another's frames" with scenarios {
  turns = "next\n{frames(1, [15_000])}".repeat(2)
  report = """
    station  airtime_us   share  deficit_us
          1       30000  50.00%       15000
          2       30000  50.00%       20000

    served: 1 1
    """
  expect_report("{two_stations}active 1\n{turns}{frames(2, [15_000; 2])}active 2\n", report)
}

const huge: u64 = 1 << 62

test "a deficit only has to fit after the whole move" with scenarios {
  // The empty frames use up the turn, so that the last two don't raise the allowance.
  opening = "station 1 {huge}\nstation 2 300\nactive 1\nnext\n{frames(1, [0; 63])}"
  report = """
    station           airtime_us    share           deficit_us
          1  9223372036854775813  100.00%  4611686018427387904
          2                    0    0.00%                    0

    served: 1
    """
  expect_report("{opening}{frames(1, [huge, huge, 5])}active 2\n", report)
}

test "a turn's debt isn't forgiven to make a deficit fit" with scenarios {
  opening = "station 1 {huge}\nstation 2 300\nactive 1\nnext\n"
  expect_stop(
    "{opening}{frames(1, [huge, huge, 5])}active 2\n",
    "line 8: {Refusal.deficit_overflow}",
  )
}

test "a deficit that doesn't fit after the whole move is refused" with scenarios {
  opening = "station 1 {huge}\nstation 2 {huge}\nactive 1\nactive 2\nnext\n"
  expect_stop("{opening}{frames(2, [huge, huge])}idle 1\n", "line 8: {Refusal.deficit_overflow}")
}

test "the demo of a camera, a laptop and a guest" with scenarios {
  report = """
    station  airtime_us   share  deficit_us  weight  target
          1        6120  70.46%       -1560     300  70.59%
          2        2080  23.95%       -1520     100  23.53%
          3         486   5.60%       -1656      25   5.88%

    served: 1 2 3 1 2 1 3 1 2 1 2 1
    """
  expect_report(meeting_room_log, report)
}

test "a station with three times the weight gets three times the air" with scenarios {
  turns = "next\n{frames(1, [300])}" + "next\n{frames(2, [300])}".repeat(3)
  report = """
    station  airtime_us   share  deficit_us  weight  target
          1         600  25.00%       -1800     100  25.00%
          2        1800  75.00%       -1800     300  75.00%

    served: 1 2 2 2 1 2 2 2
    """
  expect_report("{two_stations}weight 2 300\nactive 1\nactive 2\n{turns.repeat(2)}", report)
}

test "rounding doesn't pile up, even on a station that comes and goes" with scenarios {
  opening = "{three_stations}weight 1 300\nweight 2 1000\nweight 3 7\n{frames(1, [1; 4])}"
  visits = "active 2\n{frames(2, [34])}idle 2\n".repeat(5)
  report = """
    station  airtime_us   share  deficit_us  weight   target
          1           4   2.00%           2     300        -
          2         170  85.00%          17    1000  100.00%
          3          26  13.00%         372       7        -

    served:
    """
  expect_report("{opening}{visits}{frames(3, [26])}active 2\n", report)
}

test "only a change of weight restarts the rounding, and it moves no deficit" with scenarios {
  same = "weight 1 300\n{frames(1, [1])}".repeat(2)
  changing = [300, 200, 300].map(weight => "weight 2 {weight}\n{frames(2, [1])}").join("")
  halved = "{frames(3, [495])}weight 3 50\n{frames(3, [500])}"
  report = """
    station  airtime_us   share  deficit_us  weight  target
          1           2   0.20%           1     300       -
          2           3   0.30%           3     300       -
          3         995  99.50%        1495      50       -

    served:
    """
  expect_report("{three_stations}{same}{changing}{halved}", report)
}

test "a station with a low weight sheds no debt by going idle" with scenarios {
  opening = "{two_stations}weight 1 10\nactive 1\nactive 2\n"
  report = """
    station  airtime_us    share  deficit_us  weight  target
          1       12020  100.00%      119900      10   9.09%
          2           0    0.00%        -300     100  90.91%

    served: 1 2
    """
  expect_report("{opening}next\ntx 1 1000000 1500 0 20\nidle 1\nactive 1\nnext\n", report)
}

test "a long charge at a high weight doesn't raise the allowance" with scenarios {
  opening = "{two_stations}weight 2 1000\nactive 1\n"
  report = """
    station  airtime_us    share  deficit_us  weight  target
          1           0    0.00%        -300     100   9.09%
          2      300000  100.00%       19700    1000  90.91%

    served: 1
    """
  expect_report("{opening}{frames(2, [100_000; 3])}active 2\nnext\n", report)
}

test "a charge that's more than a deficit can hold is fine if its rise fits" with scenarios {
  report = """
    station            airtime_us    share           deficit_us  weight  target
          1  10000000000000000001  100.00%  1000000000000000001    1000       -

    served:
    """
  expect_report("station 1 300\nweight 1 1000\n{frames(1, [10_000_000_000_000_000_001])}", report)
}

test "a weight line that changes nothing still adds the columns" with scenarios {
  report = """
    station  airtime_us  share  deficit_us  weight  target
          1           0      -           0     100  50.00%
          2           0      -           0     100       -
          3           0      -           0     100  50.00%

    served:
    """
  expect_report("{three_stations}active 1\nactive 3\nweight 2 100\n", report)
}

test "a low weight can make a deficit overflow" with scenarios {
  sent = frames(1, [92_233_720_368_547_758, 1])
  expect_stop("station 1 300\nweight 1 1\n{sent}", "line 4: {Refusal.deficit_overflow}")
}

test "a weight is from 1 to 1,000" with scenarios {
  expect_stop(
    "station 1 300\nweight 1 1\nweight 1 1000\nweight 1 1001\n",
    "line 4: bad_weight: the weight isn't from 1 to 1,000",
  )
}

const both_active = "station 1 100\nstation 2 100\nactive 1\nactive 2\n"

test "a station that has left keeps its row, and has no deficit" with scenarios {
  report = """
    station  airtime_us   share  deficit_us
          1         300  75.00%         200
          2         100  25.00%           -

    served: 1 2 1
    """
  turns = "next\n{frames(1, [300])}next\n{frames(2, [100])}"
  expect_report("{both_active}{turns}leave 2\nnext\n", report)
}

test "a station that has left has no weight or target" with scenarios {
  opening = "{three_stations}weight 1 300\nweight 3 25\nactive 1\nactive 2\nactive 3\n"
  turns = "next\n{frames(1, [600])}next\n{frames(2, [200])}next\n{frames(3, [200])}"
  report = """
    station  airtime_us   share  deficit_us  weight  target
          1         600  60.00%         200     300  75.00%
          2         200  20.00%         200     100  25.00%
          3         200  20.00%           -       -       -

    served: 1 2 3
    """
  expect_report("{opening}{turns}leave 3\n", report)
}

test "a station joins again with a new quantum, and its row covers both visits" with scenarios {
  opening = "station 1 100\nstation 2 100\nweight 1 200\nactive 1\nactive 2\n"
  first = "next\n{frames(1, [200])}next\n{frames(2, [500])}next\n"
  second = "next\nactive 1\nnext\n{frames(2, [100])}next\n{frames(1, [200])}"
  report = """
    station  airtime_us   share  deficit_us  weight  target
          1         400  40.00%           0     200  66.67%
          2         600  60.00%        -100     100  33.33%

    served: 1 2 1 2 2 1
    """
  expect_report("{opening}{first}leave 1\nstation 1 50\n{second}", report, warning(15))
}

test "an idle station leaves without moving another's deficit" with scenarios {
  report = """
    station  airtime_us    share  deficit_us
          1           0    0.00%           -
          2          30  100.00%         -70

    served: 2
    """
  expect_report("station 1 100\nstation 2 100\nactive 2\nnext\n{frames(2, [30])}leave 1\n", report)
}

test "a station that joins again still owes its last frame" with scenarios {
  report = """
    station  airtime_us    share  deficit_us
          1         900  100.00%         800
          2           0    0.00%        -100

    served: 1 2
    """
  rejoin = "leave 1\nstation 1 100\nactive 1\n"
  expect_report("{both_active}next\n{frames(1, [900])}{rejoin}next\n", report)
}

test "a guest that joins again keeps its weight" with scenarios {
  turns = "next\n{frames(1, [400])}next\n{frames(2, [100])}"
  opening = "{two_stations}weight 2 25\nactive 1\nactive 2\n"
  report = """
    station  airtime_us   share  deficit_us  weight  target
          1         800  80.00%         200     100  80.00%
          2         200  20.00%         200      25  20.00%

    served: 1 2 1 2
    """
  expect_report("{opening}{turns}leave 2\nstation 2 300\nactive 2\n{turns}", report)
}

test "a station that joins again keeps its count for rounding" with scenarios {
  frame = frames(1, [1])
  later_visits = "leave 1\nstation 1 300\n{frame}".repeat(2)
  report = """
    station  airtime_us    share  deficit_us  weight  target
          1           3  100.00%           1     300       -

    served:
    """
  expect_report("station 1 300\nweight 1 300\n{frame}{later_visits}", report)
}

test "a turn lasts through leaving, joining again and a change of weight" with scenarios {
  opening = "{two_stations}weight 1 25\nactive 1\nactive 2\nnext\n{frames(1, [4000])}"
  visit = "leave 1\nstation 1 300\n{frames(1, [1000])}weight 1 50\n{frames(1, [3000])}"
  report = """
    station  airtime_us    share  deficit_us  weight  target
          1        8000  100.00%       26000      50  33.33%
          2           0    0.00%           0     100  66.67%

    served: 1
    """
  expect_report("{opening}{visit}active 1\n", report)
}

test "a line that names a station that has left stops the replay" with scenarios {
  line = each("tx 1 8000000 10 0 0", "leave 1", "active 1", "idle 1", "weight 1 100")
  message = "unknown_station: the station hasn't been added, or has left"
  expect_stop("station 1 100\nactive 1\nleave 1\nnext\n{line}\n", "line 5: {message}")
  expect_stop("station 1 100\nleave 1\n{line}\n", "line 3: {message}")
}

test "a station that has joined again can't be added once more" with scenarios {
  expect_stop(
    "station 1 100\nleave 1\nstation 1 100\nstation 1 100\n",
    "line 4: {Refusal.duplicate_station}",
  )
}

test "leaving is refused if going idle would be" with scenarios {
  opening = "station 1 {Int.max_value()}\nstation 2 0\nactive 1\nactive 2\n"
  expect_stop("{opening}{frames(2, [1])}next\nleave 1\n", "line 7: {Refusal.deficit_overflow}")
}

test "the first request that finds unequal quanta gets a warning, and the same report"
    with scenarios {
  stdout = """
    station  airtime_us  share  deficit_us
          1           0      -        -600
          2           0      -       -1200

    served: 1 2 2

    """
  input = "station 1 300\nstation 2 600\nactive 1\nnext\nactive 2\nnext\nnext\n"
  with_tool(() => {
    outcome = run_command("", input: input)
    expect (outcome.exit_code, outcome.stdout) == (0, stdout)
    expect outcome.stderr.starts_with("airtime: line 6: warning: unequal_quanta")
    expect outcome.stderr.contains("equal quanta") and outcome.stderr.contains("weights")
    expect outcome.stderr.count("\n") == 1
  })
}

test "a missing log, and help" with scenarios {
  with_tool(() => {
    name = each("x", "missing.log")
    expect run_command(name)
      == CommandResult { exit_code: 2, stderr: "airtime: \"{name}\": no such file or folder\n" }
    help = run_command("--help").stdout
    expect help.contains("station NUMBER QUANTUM_US") and help.contains("weight NUMBER WEIGHT")
    expect help.contains("leave NUMBER")
  })
}

fn expect_right_result(input: [u8]) {
  expect run_command("", input: input) == expected_result(input)
}

// These sort differently as text, and the last is wider than its column's heading.
table Who | number: u64 {
  zero    | 0
  nine    | 9
  ten     | 10
  highest | 18_446_744_073_709_551_615
}

// The sizes at which ties, rounding and refusals happen.
type Few = u64 where it < 4
type Amount = tiny(Few) | ordinary(u16) | near_half_range(Few) | any_size(u64)

fn Amount.value(self) -> u64 {
  match self {
    :tiny(n) => n
    :ordinary(n) => n
    :near_half_range(offset) => (1 << 63) - 2 + offset
    :any_size(n) => n
  }
}

// A round weight is often one that the station already has.
type Weighting = round(Few) | in_range(airtime.Weight) | other(Amount)

fn Weighting.value(self) -> u64 {
  match self {
    :round(hundreds) => hundreds * 100
    :in_range(weight) => weight
    :other(amount) => amount.value()
  }
}

type Line =
  | station(Who, Amount)
  | leave(Who)
  | active(Who)
  | idle(Who)
  | weight(Who, Weighting)
  | frame(Who, rate: u32, bytes: u16, retries: Few, preamble_us: u8)
  | any_tx(Who, Amount, Amount, Amount, Amount)
  | pause(Who, preamble_us: Amount)
  | next
  | junk(Text)

fn Line.written(self) -> Text {
  match self {
    :station(who, quantum) => "station {who.number} {quantum.value()}"
    :leave(who) => "leave {who.number}"
    :active(who) => "active {who.number}"
    :idle(who) => "\tidle  {who.number} # asleep"
    :weight(who, weight) => "weight {who.number} {weight.value()}"
    :frame(who, rate, bytes, retries, preamble_us) =>
      "tx {who.number} {rate} {bytes} {retries} {preamble_us}"
    :any_tx(who, rate, bytes, retries, preamble) =>
      "tx {who.number} {rate.value()} {bytes.value()} {retries.value()} {preamble.value()}"
    :pause(who, preamble) => "tx {who.number} 1 0 0 {preamble.value()}\r"
    :next => "next"
    :junk(text) => text
  }
}

// A bad line would end most drawn logs early, so each is tried and then left out.
test "the whole output agrees with a plain model" (quanta: (Amount, Amount), lines: List<Line>)
    with scenarios {
  opening: List<Line> = [
    :station(:ten, quanta.0),
    :station(:nine, quanta.1),
    :active(:ten),
    :active(:nine),
  ]
  with_tool(() => {
    var log = "", so_far = Model.new()
    for line in (opening + lines).map(it => it.written()) {
      so_far = so_far.after(line) catch _ {
        expect_right_result("{log}{line}\nnext\n")
        continue
      }

      log.add("{line}\n")
    }

    expect_right_result(log)
  })
}

data Visit { who: Who, weight: airtime.Weight, frames_us: List<u16>, is_active: Bool, stays: Bool }

// Lines that are drawn one by one seldom give a station a second visit.
test "the airtimes add up to all that was charged, whoever has left" (visits: List<Visit>)
    with scenarios {
  var log = "", present = Set<u64>()
  for visit in visits {
    number = visit.who.number
    if not present.has(number) { log.add("station {number} 300\n") }
    if visit.is_active { log.add("active {number}\nweight {number} {visit.weight}\n") }
    for us in visit.frames_us { log.add("next\n{frames(number, [us])}") }
    if visit.stays {
      present.add(number)
    } else {
      log.add("leave {number}\n")
      present.swap_remove(number)
    }
  }

  with_tool(() => {
    outcome = run_command("", input: log)
    airtimes = outcome.stdout.cut_text("\n\n").0.lines()[1..].map(row => {
      row.words().get(1)?.to_int() else panic("a row has no airtime")
    })

    expect airtimes.sum() == visits.sum(it => it.frames_us.sum(us => Int(us)))
    expect outcome == expected_result(log)
  })
}

data Arrival { who: Who, quantum: Few, is_active: Bool, requests: Few }

// Quanta that are drawn from a few values are often equal, or differ only for an idle station.
test "there's a warning just if a request finds unequal quanta, and no error follows" (
  arrivals: List<Arrival>,
  ends_badly: Bool,
) with scenarios {
  var log = "", present = Set<u64>()
  for arrival in arrivals {
    number = arrival.who.number
    if not present.add(number) { log.add("leave {number}\n") }
    log.add("station {number} {arrival.quantum}\n")
    if arrival.is_active { log.add("active {number}\n") }
    log.add("next\n".repeat(Int(arrival.requests)))
  }

  if ends_badly { log.add("idle 1\n") }
  with_tool(() => expect_right_result(log))
}

test "a damaged log gets the right report or the right error" (position: u16, new_byte: u8?)
    with scenarios {
  var input = copy office_log.bytes
  index = Int(position) % input.size
  if new_byte is some(byte) { input[index] = byte } else { input.truncate(index) }
  with_tool(() => expect_right_result(input))
}

// A drawn byte is seldom one that leaves the log readable.
test "so does the demo with a digit, a gap or a comment in any place" with scenarios {
  byte: u8 = each('0', '2', ' ', '\n', '\r', '#')
  with_tool(
    () => for index in 0..office_log.size {
      var input = copy office_log.bytes
      input[index] = byte
      expect_right_result(input)
    }
  )
}

// What editors, serial consoles and a second conversion to CR LF leave at the end of a line.
table Ending | text: Str {
  lf         | "\n"
  cr_lf      | "\r\n"
  lf_cr      | "\n\r"
  cr_cr_lf   | "\r\r\n"
  cr         | "\r"
}

data Layout { has_comment: Bool, ending: Ending }

// This leaves the model out, since it could misread a line in the same way as the parser.
test "however a log's lines end, no event is lost without an error" (
  first: Layout,
  others: List<Layout>,
  has_byte_order_mark: Bool,
) with scenarios {
  layouts = [first] + others
  var input = if has_byte_order_mark { "\u{feff}" } else { "" }
  for index, line in office_log.lines() {
    layout = layouts[index % layouts.size]
    comment = if layout.has_comment { " # noted" } else { "" }
    input.add("{line}{comment}{layout.ending.text}")
  }

  with_tool(() => {
    outcome = run_command("", input: input)
    if outcome.exit_code == 1 {
      expect outcome.stdout == "" and layouts.any(it => it.ending == :cr)
    } else {
      expect outcome == run_command("office.log")
    }
  })
}

test "a reader that goes away ends the tool with 141" with scenarios {
  with_tool(() => {
    process = start_command("office.log")
    process.close_output()
    expect process.wait_for_exit(1m) == 141
  })
}
