// Logs that stop the replay, with exit code 1, a line number and no report.

import airtime { Refusal }
import server/scenarios
import ./helpers { expect_stop, frames, huge }
import ./main { office_log }

test "a line that can't be read stops the replay" with scenarios {
  expect_stop("# one\n\nidle\nnext\n", "line 3: expected idle NUMBER")
  expect_stop(
    "# A capture that was cut\n\nstation 1 300\ntx 1 54000000 1500 0\n",
    "line 4: expected tx NUMBER BITS_PER_SECOND FRAME_BYTES RETRIES PREAMBLE_US",
  )
}

test "a carriage return after a comment doesn't hide the events that follow it" with scenarios {
  message = "expected LF or CR LF to end a line, and found a lone CR"
  expect_stop(office_log.replace("\n", "\r"), "line 1: {message}")
  expect_stop("station 1 300\n# resumed\rtx 1 6000000 1500 0 20\n", "line 2: {message}")
}

test "each refusal stops the replay, and is named" with scenarios {
  most = u64.max_value()
  (line, refusal) = each(
    ("tx 1 0 1500 0 20", Refusal.zero_rate),
    ("tx 1 1 {most} 0 0", Refusal.charge_overflow),
    ("tx 1 1 0 0 {most}", Refusal.airtime_overflow),
    ("tx 1 1 0 0 {Int.max_value()}", Refusal.deficit_overflow),
    ("next", Refusal.refill_overflow),
    ("idle 2", Refusal.unknown_station),
    ("leave 2", Refusal.unknown_station),
    ("weight 2 0", Refusal.unknown_station),
    ("weight 1 0", Refusal.bad_weight),
    ("station 1 5", Refusal.duplicate_station),
  )
  expect_stop(
    "station 1 {most}\nactive 1\ntx 1 1 0 0 1\n{line}\n",
    "line 4: {refusal.name}: {refusal.message}",
  )
}

test "a rate of zero is refused even for an empty frame" with scenarios {
  expect_stop("station 1 300\ntx 1 0 0 0 20\n", "line 2: {Refusal.zero_rate}")
}

test "a weight is from 1 to 1,000" with scenarios {
  expect_stop(
    "station 1 300\nweight 1 1\nweight 1 1000\nweight 1 1001\n",
    "line 4: bad_weight: the weight isn't from 1 to 1,000",
  )
}

test "a line that names a station that has left stops the replay" with scenarios {
  line = each("tx 1 8000000 10 0 0", "leave 1", "active 1", "idle 1", "weight 1 100")
  message = "unknown_station: the station hasn't been added, or has left"
  expect_stop("station 1 100\nactive 1\nleave 1\nnext\n{line}\n", "line 5: {message}")
  expect_stop("station 1 100\nleave 1\n{line}\n", "line 3: {message}")
}

test "a station that has joined again can't be added once more" with scenarios {
  expect_stop(
    "station 1 100\nleave 1\nstation 1 100\nstation 1 100\n",
    "line 4: {Refusal.duplicate_station}",
  )
}

test "a high weight makes no more room for a charge or for the airtime" with scenarios {
  opening = "station 1 300\nweight 1 1000\n"
  expect_stop(
    "{opening}tx 1 8000000 9223372036854775808 1 0\n",
    "line 3: {Refusal.charge_overflow}",
  )
  expect_stop("{opening}{frames(1, [u64.max_value(), 1])}", "line 4: {Refusal.airtime_overflow}")
}

test "a low weight can make a deficit overflow" with scenarios {
  sent = frames(1, [92_233_720_368_547_758, 1])
  expect_stop("station 1 300\nweight 1 1\n{sent}", "line 4: {Refusal.deficit_overflow}")
}

test "a quantum of 2^62 leaves room for two requests" with scenarios {
  expect_stop("station 1 {huge}\nactive 1\nnext\nnext\nnext\n", "line 5: {Refusal.refill_overflow}")
}

test "a turn's debt isn't forgiven to make a deficit fit" with scenarios {
  opening = "station 1 {huge}\nstation 2 300\nactive 1\nnext\n"
  expect_stop(
    "{opening}{frames(1, [huge, huge, 5])}active 2\n",
    "line 8: {Refusal.deficit_overflow}",
  )
}

test "a deficit that doesn't fit after the whole move is refused" with scenarios {
  opening = "station 1 {huge}\nstation 2 {huge}\nactive 1\nactive 2\nnext\n"
  expect_stop("{opening}{frames(2, [huge, huge])}idle 1\n", "line 8: {Refusal.deficit_overflow}")
}

test "leaving is refused if going idle would be" with scenarios {
  opening = "station 1 {Int.max_value()}\nstation 2 0\nactive 1\nactive 2\n"
  expect_stop("{opening}{frames(2, [1])}next\nleave 1\n", "line 7: {Refusal.deficit_overflow}")
}
