// Reports that were worked out by hand.

import server/scenarios { CommandResult, run_command }
import ./helpers { expect_report, frames, huge }
import ./main { with_tool }
import ./model { warning }

const two_speeds_log: Str = embed "../demo/two-speeds.log"
const meeting_room_log: Str = embed "../demo/meeting-room.log"
const two_stations = "station 1 300\nstation 2 300\n"
const three_stations = "{two_stations}station 3 300\n"
const both_active = "station 1 100\nstation 2 100\nactive 1\nactive 2\n"

// Rows and columns

test "stations are listed by number, and a request with nobody active is a dash" with scenarios {
  report = """
    station  airtime_us  share  deficit_us
          9           0      -           0
         10           0      -          -5

    served: - 10
    """
  expect_report("station 10 5\r\nstation 9 5\r\nnext\r\nactive 10\r\nnext", report)
}

test "shares are rounded one by one, so they can add up to more than 100%" with scenarios {
  stdout = """
    station  airtime_us    share  deficit_us
          1           1    0.01%           1
          2       19999  100.00%       19999

    served: -

    """
  input = "{two_stations}{frames(1, [1])}{frames(2, [19_999])}next\n"
  with_tool(() => {
    expect run_command("-", input: input) == CommandResult { stdout }
  })
}

test "the demo of a printer and a laptop, which README.md shows" with scenarios {
  report = """
    station  airtime_us   share  deficit_us
          1        2020  49.27%         220
          2        2080  50.73%         280

    served: 1 2 2 2 2 1
    """
  expect_report(two_speeds_log, report)
}

test "the demo of a camera, a laptop and a guest" with scenarios {
  report = """
    station  airtime_us   share  deficit_us  weight  target
          1        6120  70.46%       -1560     300  70.59%
          2        2080  23.95%       -1520     100  23.53%
          3         486   5.60%       -1656      25   5.88%

    served: 1 2 3 1 2 1 3 1 2 1 2 1
    """
  expect_report(meeting_room_log, report)
}

test "a weight line that changes nothing still adds the columns" with scenarios {
  report = """
    station  airtime_us  share  deficit_us  weight  target
          1           0      -           0     100  50.00%
          2           0      -           0     100       -
          3           0      -           0     100  50.00%

    served:
    """
  expect_report("{three_stations}active 1\nactive 3\nweight 2 100\n", report)
}

test "a station that has left keeps its row, and has no deficit" with scenarios {
  report = """
    station  airtime_us   share  deficit_us
          1         300  75.00%         200
          2         100  25.00%           -

    served: 1 2 1
    """
  turns = "next\n{frames(1, [300])}next\n{frames(2, [100])}"
  expect_report("{both_active}{turns}leave 2\nnext\n", report)
}

test "a station that has left has no weight or target" with scenarios {
  opening = "{three_stations}weight 1 300\nweight 3 25\nactive 1\nactive 2\nactive 3\n"
  turns = "next\n{frames(1, [600])}next\n{frames(2, [200])}next\n{frames(3, [200])}"
  report = """
    station  airtime_us   share  deficit_us  weight  target
          1         600  60.00%         200     300  75.00%
          2         200  20.00%         200     100  25.00%
          3         200  20.00%           -       -       -

    served: 1 2 3
    """
  expect_report("{opening}{turns}leave 3\n", report)
}

// The allowance

test "frames that were sent without asking are only owed up to the allowance" with scenarios {
  turns = "next\n{frames(2, [10_000])}".repeat(2)
  report = """
    station  airtime_us   share  deficit_us
          1       50000  71.43%       19100
          2       20000  28.57%       19100

    served: 2 2 1
    """
  expect_report("{two_stations}active 1\n{frames(1, [10_000; 5])}active 2\n{turns}next\n", report)
}

test "frames that were sent to an idle station are only owed up to the allowance" with scenarios {
  turns = "next\n{frames(1, [10_000])}".repeat(3)
  report = """
    station  airtime_us   share  deficit_us
          1       30000  37.50%       28800
          2       50000  62.50%       18800

    served: 1 1 1 2
    """
  expect_report("{two_stations}active 1\n{frames(2, [10_000; 5])}active 2\n{turns}next\n", report)
}

test "a debt is kept whole up to the allowance, and while its station stays idle" with scenarios {
  opening = "{three_stations}station 4 300\nstation 5 300\nactive 1\n"
  sent = frames(2, [10_000, 9999])
    + frames(3, [10_000; 2])
    + frames(4, [10_000, 10_001])
    + frames(5, [10_000; 3])
  report = """
    station  airtime_us   share  deficit_us
          1           0   0.00%           0
          2       19999  22.22%       19999
          3       20000  22.22%       20000
          4       20001  22.22%       20000
          5       30000  33.33%       30000

    served:
    """
  expect_report("{opening}{sent}active 2\nactive 3\nactive 4\nidle 5\n", report)
}

test "one station's long charge, with its retries, raises the allowance for all" with scenarios {
  sent = "tx 3 8000000 12000 2 0\n{frames(1, [10_000; 5])}{frames(2, [10_000; 4])}"
  report = """
    station  airtime_us   share  deficit_us
          1       50000  39.68%       35700
          2       40000  31.75%       35700
          3       36000  28.57%       36000

    served: 1
    """
  expect_report("{three_stations}active 1\n{sent}active 2\nnext\n", report)
}

test "the active stations keep their gaps when the allowance moves them" with scenarios {
  opening = "{three_stations}active 1\nactive 2\nactive 3\n"
  sent = frames(1, [10_000; 3]) + frames(2, [10_000; 7]) + frames(3, [10_000; 4])
  report = """
    station  airtime_us   share  deficit_us
          1       35000  24.14%       25000
          2       70000  48.28%       60000
          3       40000  27.59%       30000

    served:
    """
  expect_report("{opening}{sent}idle 3\n{frames(1, [5000])}active 2\n", report)
}

test "the active stations don't move past the baseline if the lowest owes only its turn"
    with scenarios {
  opening = "{three_stations}active 1\nactive 2\nactive 3\nnext\n"
  sent = frames(1, [10_000; 3]) + frames(2, [10_000; 7]) + frames(3, [10_000; 4])
  report = """
    station  airtime_us   share  deficit_us
          1       35000  24.14%       35000
          2       70000  48.28%       70000
          3       40000  27.59%       40000

    served: 1
    """
  expect_report("{opening}{sent}idle 3\n{frames(1, [5000])}active 2\n", report)
}

test "nothing is forgiven to stations that send in turn" with scenarios {
  opening = "{two_stations}active 1\nactive 2\nnext\n{frames(1, [12_000])}"
  visits = "next\n{frames(2, [4000])}idle 2\nactive 2\n".repeat(3)
  report = """
    station  airtime_us   share  deficit_us
          1       12000  50.00%        3700
          2       12000  50.00%        3700

    served: 1 2 2 2 1
    """
  expect_report("{opening}{visits}next\n", report)
}

test "a deficit only has to fit after the whole move" with scenarios {
  // The empty frames use up the turn, so that the last two don't raise the allowance.
  opening = "station 1 {huge}\nstation 2 300\nactive 1\nnext\n{frames(1, [0; 63])}"
  report = """
    station           airtime_us    share           deficit_us
          1  9223372036854775813  100.00%  4611686018427387904
          2                    0    0.00%                    0

    served: 1
    """
  expect_report("{opening}{frames(1, [huge, huge, 5])}active 2\n", report)
}

// Turns

test "a batch is owed in full after a pause" with scenarios {
  opening = "{two_stations}active 1\nactive 2\nnext\n{frames(1, [10_000; 3])}"
  report = """
    station  airtime_us   share  deficit_us
          1       30000  60.00%       29400
          2       20000  40.00%       19400

    served: 1 2 2
    """
  expect_report("{opening}idle 1\nactive 1\nnext\n{frames(2, [10_000; 2])}next\n", report)
}

test "a turn's 65th frame is out of turn" with scenarios {
  opening = "{two_stations}active 1\nactive 2\nnext\n"
  report = """
    station  airtime_us    share  deficit_us
          1       65000  100.00%       64000
          2           0    0.00%           0

    served: 1
    """
  expect_report("{opening}{frames(1, [1000; 65])}idle 1\nactive 1\n", report)
}

test "a turn lasts through going idle, and ends at a request that names nobody" with scenarios {
  frame = frames(1, [12_000])
  turn = "next\n{frame}{frames(2, [12_000; 3])}idle 1\n{frame}"
  report = """
    station  airtime_us   share  deficit_us
          1       36000  50.00%       24000
          2       36000  50.00%       24000

    served: 1 -
    """
  expect_report("{two_stations}active 1\n{turn}next\n{frame}active 2\nactive 1\n", report)
}

test "a turn lasts through leaving, joining again and a change of weight" with scenarios {
  opening = "{two_stations}weight 1 25\nactive 1\nactive 2\nnext\n{frames(1, [4000])}"
  visit = "leave 1\nstation 1 300\n{frames(1, [1000])}weight 1 50\n{frames(1, [3000])}"
  report = """
    station  airtime_us    share  deficit_us  weight  target
          1        8000  100.00%       26000      50  33.33%
          2           0    0.00%           0     100  66.67%

    served: 1
    """
  expect_report("{opening}{visit}active 1\n", report)
}

test "two turns in a row aren't added together, and nor are another's frames" with scenarios {
  turns = "next\n{frames(1, [15_000])}".repeat(2)
  report = """
    station  airtime_us   share  deficit_us
          1       30000  50.00%       15000
          2       30000  50.00%       20000

    served: 1 1
    """
  expect_report("{two_stations}active 1\n{turns}{frames(2, [15_000; 2])}active 2\n", report)
}

// Weights

test "a station with three times the weight gets three times the air" with scenarios {
  turns = "next\n{frames(1, [300])}" + "next\n{frames(2, [300])}".repeat(3)
  report = """
    station  airtime_us   share  deficit_us  weight  target
          1         600  25.00%       -1800     100  25.00%
          2        1800  75.00%       -1800     300  75.00%

    served: 1 2 2 2 1 2 2 2
    """
  expect_report("{two_stations}weight 2 300\nactive 1\nactive 2\n{turns.repeat(2)}", report)
}

test "rounding doesn't pile up, even on a station that comes and goes" with scenarios {
  opening = "{three_stations}weight 1 300\nweight 2 1000\nweight 3 7\n{frames(1, [1; 4])}"
  visits = "active 2\n{frames(2, [34])}idle 2\n".repeat(5)
  report = """
    station  airtime_us   share  deficit_us  weight   target
          1           4   2.00%           2     300        -
          2         170  85.00%          17    1000  100.00%
          3          26  13.00%         372       7        -

    served:
    """
  expect_report("{opening}{visits}{frames(3, [26])}active 2\n", report)
}

test "only a change of weight restarts the rounding, and it moves no deficit" with scenarios {
  same = "weight 1 300\n{frames(1, [1])}".repeat(2)
  changing = [300, 200, 300].map(weight => "weight 2 {weight}\n{frames(2, [1])}").join("")
  halved = "{frames(3, [495])}weight 3 50\n{frames(3, [500])}"
  report = """
    station  airtime_us   share  deficit_us  weight  target
          1           2   0.20%           1     300       -
          2           3   0.30%           3     300       -
          3         995  99.50%        1495      50       -

    served:
    """
  expect_report("{three_stations}{same}{changing}{halved}", report)
}

test "a station with a low weight sheds no debt by going idle" with scenarios {
  opening = "{two_stations}weight 1 10\nactive 1\nactive 2\n"
  report = """
    station  airtime_us    share  deficit_us  weight  target
          1       12020  100.00%      119900      10   9.09%
          2           0    0.00%        -300     100  90.91%

    served: 1 2
    """
  expect_report("{opening}next\ntx 1 1000000 1500 0 20\nidle 1\nactive 1\nnext\n", report)
}

test "a long charge at a high weight doesn't raise the allowance" with scenarios {
  opening = "{two_stations}weight 2 1000\nactive 1\n"
  report = """
    station  airtime_us    share  deficit_us  weight  target
          1           0    0.00%        -300     100   9.09%
          2      300000  100.00%       19700    1000  90.91%

    served: 1
    """
  expect_report("{opening}{frames(2, [100_000; 3])}active 2\nnext\n", report)
}

test "a charge that's more than a deficit can hold is fine if its rise fits" with scenarios {
  report = """
    station            airtime_us    share           deficit_us  weight  target
          1  10000000000000000001  100.00%  1000000000000000001    1000       -

    served:
    """
  expect_report("station 1 300\nweight 1 1000\n{frames(1, [10_000_000_000_000_000_001])}", report)
}

// Leaving and joining again

test "a station joins again with a new quantum, and its row covers both visits" with scenarios {
  opening = "station 1 100\nstation 2 100\nweight 1 200\nactive 1\nactive 2\n"
  first = "next\n{frames(1, [200])}next\n{frames(2, [500])}next\n"
  second = "next\nactive 1\nnext\n{frames(2, [100])}next\n{frames(1, [200])}"
  report = """
    station  airtime_us   share  deficit_us  weight  target
          1         400  40.00%           0     200  66.67%
          2         600  60.00%        -100     100  33.33%

    served: 1 2 1 2 2 1
    """
  expect_report("{opening}{first}leave 1\nstation 1 50\n{second}", report, warning(15))
}

test "an idle station leaves without moving another's deficit" with scenarios {
  report = """
    station  airtime_us    share  deficit_us
          1           0    0.00%           -
          2          30  100.00%         -70

    served: 2
    """
  expect_report("station 1 100\nstation 2 100\nactive 2\nnext\n{frames(2, [30])}leave 1\n", report)
}

test "a station that joins again still owes its last frame" with scenarios {
  report = """
    station  airtime_us    share  deficit_us
          1         900  100.00%         800
          2           0    0.00%        -100

    served: 1 2
    """
  rejoin = "leave 1\nstation 1 100\nactive 1\n"
  expect_report("{both_active}next\n{frames(1, [900])}{rejoin}next\n", report)
}

test "a guest that joins again keeps its weight" with scenarios {
  turns = "next\n{frames(1, [400])}next\n{frames(2, [100])}"
  opening = "{two_stations}weight 2 25\nactive 1\nactive 2\n"
  report = """
    station  airtime_us   share  deficit_us  weight  target
          1         800  80.00%         200     100  80.00%
          2         200  20.00%         200      25  20.00%

    served: 1 2 1 2
    """
  expect_report("{opening}{turns}leave 2\nstation 2 300\nactive 2\n{turns}", report)
}

test "a station that joins again keeps its count for rounding" with scenarios {
  frame = frames(1, [1])
  later_visits = "leave 1\nstation 1 300\n{frame}".repeat(2)
  report = """
    station  airtime_us    share  deficit_us  weight  target
          1           3  100.00%           1     300       -

    served:
    """
  expect_report("station 1 300\nweight 1 300\n{frame}{later_visits}", report)
}
