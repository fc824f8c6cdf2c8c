// Feeds a log's events to a ledger, and reports the outcome.

import airtime { Ledger, Station, StationNumber }
import unicode
import ./capture { Event }
import ./quanta { QuantaWatch }

pub type Replay {
  ledger: Ledger = Ledger.new(),
  served: List<StationNumber?> = [],  // The answer to each request. It's none if all were idle.
  quanta: QuantaWatch = QuantaWatch.new(),

  // Whether the log has any `weight` line, even one that changes nothing.
  has_weights: Bool = false,
}

pub fn Replay.new() -> Replay { Replay {} }

pub fn Replay.apply(edit self, event: Event, line_number: Int) {
  match event {
    :add(number, quantum_us) => @ledger.add_station(number, quantum_us)
    :leave(number) => @ledger.leave(number)
    :set_active(number, is_active) => {
      @ledger.set_active(number, is_active)
      @quanta.see_activity(is_active)
    }
    :set_weight(number, weight) => {
      @ledger.set_weight(number, weight)
      @has_weights = true
    }
    :transmit(number, sent) => _ = @ledger.charge(number, sent)
    :ask_next => {
      @served.push(@ledger.choose_next())
      @quanta.see_request(@ledger, line_number)
    }
  }
}

pub fn Replay.warning(self) -> Text? { @quanta.warning() }

pub fn Replay.report(self) -> Text { "{@table_of_shares()}\n{@served_line()}\n" }

// Each case's name is its heading.
type Column = station | airtime_us | share | deficit_us | weight | target

// A station gets a dash in a column that doesn't apply to it.
fn Column.applies_to(self, station: Station) -> Bool {
  match self {
    :station | :airtime_us | :share => true
    :deficit_us | :weight => not station.has_left
    :target => station.is_active
  }
}

fn Replay.columns(self) -> List<Column> {
  Column.all.filter(column => @has_weights or column is not :weight | :target)
}

fn Replay.table_of_shares(self) -> Text {
  columns = @columns()
  active_weight = @ledger.stations.values().sum(it => if it.is_active { u64(it.weight) } else { 0 })
  var rows: List<List<Text>> = [columns.map(column => "{column.name}")]
  for number in @ledger.stations.keys().sorted() {
    station = @ledger.stations[number]
    rows.push(columns.map(column => {
      if not column.applies_to(station) { return "-" }
      match column {
        :station => "{number}"
        :airtime_us => "{station.airtime_us}"
        :share => percentage(station.airtime_us, @ledger.total_airtime_us)
        :deficit_us => "{station.deficit_us}"
        :weight => "{station.weight}"
        :target => percentage(station.weight, active_weight)
      }
    }))
  }

  unicode.format_table(rows, columns.map(_ => unicode.Align.right))
}

fn Replay.served_line(self) -> Text {
  var line = "served:"
  for answer in @served {
    line.add(if answer is some(number) { " {number}" } else { " -" })
  }

  line
}

// There's no share of nothing, so that's a dash.
fn percentage(part: u64, whole: u64) -> Text {
  proved require part <= whole

  if whole == 0 { return "-" }
  hundredths = hundredths_of_percent(part, whole)
  "{hundredths / 100}.{(hundredths % 100).zero_pad(2)}%"
}

// Rounds to the nearest, with a half going up.
fn hundredths_of_percent(part: u64, whole: u64) -> Int {
  proved require 0 < whole and part <= whole

  claim never panics
  claim -whole < 2 * (result * whole - part * 10_000) <= whole
  claim 0 <= result <= 10_000

  Int((i128(part) * 20_000 + whole) / (i128(whole) * 2))
}
