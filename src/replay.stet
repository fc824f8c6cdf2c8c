// Feeds a log's events to a ledger, and reports the outcome.

import airtime { Ledger, StationNumber }
import unicode
import ./capture { Event }

pub type Replay {
  ledger: Ledger = Ledger.new(),
  served: List<StationNumber?> = [],  // The answer to each request. It's none if all were idle.
}

pub fn Replay.new() -> Replay { Replay {} }

pub fn Replay.apply(edit self, event: Event) {
  match event {
    :add(number, quantum_us) => @ledger.add_station(number, quantum_us)
    :set_active(number, is_active) => @ledger.set_active(number, is_active)
    :transmit(number, sent) => _ = @ledger.charge(number, sent)
    :ask_next => @served.push(@ledger.choose_next())
  }
}

pub fn Replay.report(self) -> Text { "{@table_of_shares()}\n{@served_line()}\n" }

fn Replay.table_of_shares(self) -> Text {
  var rows: List<List<Text>> = [["station", "airtime_us", "share", "deficit_us"]]
  for number in @ledger.stations.keys().sorted() {
    station = @ledger.stations[number]
    share = percentage(station.airtime_us, @ledger.total_airtime_us)
    rows.push(["{number}", "{station.airtime_us}", share, "{station.deficit_us}"])
  }

  unicode.format_table(rows, [:right, :right, :right, :right])
}

fn Replay.served_line(self) -> Text {
  var line = "served:"
  for answer in @served {
    line.add(if answer is some(number) { " {number}" } else { " -" })
  }

  line
}

// Rounds to two places, with a half going up. There's no share of nothing, so that's a dash.
fn percentage(part: u64, whole: u64) -> Text {
  if whole == 0 { return "-" }
  hundredths = Int((i128(part) * 20_000 + whole) / (i128(whole) * 2))
  "{hundredths / 100}.{(hundredths % 100).zero_pad(2)}%"
}

test "a share is rounded to two places" {
  expect percentage(1, 3) == "33.33%"
  expect percentage(2, 3) == "66.67%"
  expect percentage(1, 20_000) == "0.01%"
  expect percentage(1, 20_001) == "0.00%"
  expect percentage(u64.max_value(), u64.max_value()) == "100.00%"
  expect percentage(0, 0) == "-"
}
