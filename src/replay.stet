// Feeds a log's events to a ledger, and reports the outcome.

import airtime { Ledger, StationNumber }
import unicode
import ./capture { Event }

pub type Replay {
  ledger: Ledger = Ledger.new(),
  served: List<StationNumber?> = [],  // The answer to each request. It's none if all were idle.

  // Whether the log has any `weight` line, even one that changes nothing.
  has_weights: Bool = false,

  // The line of the first request that found active stations with different quanta.
  pub readonly unequal_quanta_line: Int? = none,

  // Whether a station has become active since the last request. Nothing else can make the active
  // stations' quanta unequal, so most requests needn't compare them.
  has_arrival: Bool = false,
}

pub fn Replay.new() -> Replay { Replay {} }

pub fn Replay.apply(edit self, event: Event, line_number: Int) {
  match event {
    :add(number, quantum_us) => @ledger.add_station(number, quantum_us)
    :leave(number) => @ledger.leave(number)
    :set_active(number, is_active) => {
      @ledger.set_active(number, is_active)
      if is_active { @has_arrival = true }
    }
    :set_weight(number, weight) => {
      @ledger.set_weight(number, weight)
      @has_weights = true
    }
    :transmit(number, sent) => _ = @ledger.charge(number, sent)
    :ask_next => {
      @served.push(@ledger.choose_next())
      if @has_arrival and @unequal_quanta_line is none and @ledger.has_unequal_quanta() {
        @unequal_quanta_line = line_number
      }

      @has_arrival = false
    }
  }
}

pub fn Replay.report(self) -> Text { "{@table_of_shares()}\n{@served_line()}\n" }

fn Replay.table_of_shares(self) -> Text {
  var rows: List<List<Text>> = [["station", "airtime_us", "share", "deficit_us"]]
  if @has_weights { rows[0].append(["weight", "target"]) }

  active_weight = @ledger.stations.values().sum(it => if it.is_active { u64(it.weight) } else { 0 })
  for number in @ledger.stations.keys().sorted() {
    station = @ledger.stations[number]
    share = percentage(station.airtime_us, @ledger.total_airtime_us)
    deficit = if station.has_left { "-" } else { "{station.deficit_us}" }
    var row: List<Text> = ["{number}", "{station.airtime_us}", share, deficit]
    if @has_weights {
      weight = if station.has_left { "-" } else { "{station.weight}" }
      target = if station.is_active { percentage(station.weight, active_weight) } else { "-" }
      row.append([weight, target])
    }

    rows.push(row)
  }

  unicode.format_table(rows, [:right; 6])
}

fn Replay.served_line(self) -> Text {
  var line = "served:"
  for answer in @served {
    line.add(if answer is some(number) { " {number}" } else { " -" })
  }

  line
}

// There's no share of nothing, so that's a dash.
fn percentage(part: u64, whole: u64) -> Text {
  proved require part <= whole

  if whole == 0 { return "-" }
  hundredths = hundredths_of_percent(part, whole)
  "{hundredths / 100}.{(hundredths % 100).zero_pad(2)}%"
}

// Rounds to the nearest, with a half going up.
fn hundredths_of_percent(part: u64, whole: u64) -> Int {
  proved require 0 < whole and part <= whole

  claim never panics
  claim -whole < 2 * (result * whole - part * 10_000) <= whole
  claim 0 <= result <= 10_000

  Int((i128(part) * 20_000 + whole) / (i128(whole) * 2))
}

test "a share is rounded to two places" {
  expect percentage(1, 3) == "33.33%"
  expect percentage(2, 3) == "66.67%"
  expect percentage(1, 20_000) == "0.01%"
  expect percentage(1, 20_001) == "0.00%"
  expect percentage(u64.max_value(), u64.max_value()) == "100.00%"
  expect percentage(0, 0) == "-"
}

test "every share from 0.00% to 100.00% is printed as itself, and a half goes up to it" {
  var hundredths: u64 = 0
  for percent in 0..=100 {
    for tenth in 0..10 {
      for hundredth in 0..10 {
        if hundredths > 10_000 { return }
        expected = "{percent}.{tenth}{hundredth}%"
        expect percentage(hundredths, 10_000) == expected
        if hundredths > 0 { expect percentage(2 * hundredths - 1, 20_000) == expected }
        hundredths += 1
      }
    }
  }
}
