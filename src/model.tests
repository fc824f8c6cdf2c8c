// What the command should print for any log, worked out slowly from README.md. It shares only the
// wording of errors with the real code, so keep it from calling the ledger, the parser or the
// report.

import airtime { Refusal }
import server/scenarios { CommandResult }
import ./capture { BadLine }

const most = i128(u64.max_value())

// The ledger stores deficits, and moves them when a station comes or goes. This stores how far each
// station is behind the front of the line, which coming and going only cuts to the allowance.
data Account {
  number: i128,
  quantum: i128,
  is_active: Bool = false,
  is_away: Bool = false,
  debt: i128 = 0,
  airtime: i128 = 0,
  weight: i128 = 100,

  // Both are since the weight last changed.
  charged: i128 = 0,
  risen: i128 = 0,
}

pub type Model {
  accounts: List<Account> = [],
  front: i128 = 0,
  rises: List<i128> = [],
  named: i128? = none,
  turns: List<List<i128>> = [],  // For each request, the named station's rises until the next.
  served: Text = "",
  columns: Int = 4,
  has_met_unequal_quanta: Bool = false,
}

pub fn Model.new() -> Model { Model {} }

pub fn expected_result(log: [u8]) -> CommandResult {
  var model = Model {}, stderr = ""
  for index, line in log.split('\n').list() {
    model = model.after(line) catch e {
      message = match e {
        BadLine(problem) => "{problem.message}"
        Refusal(refusal) => "{refusal.name}: {refusal.message}"
      }

      return CommandResult { exit_code: 1, stderr: "airtime: line {index + 1}: {message}\n" }
    }

    if model.has_met_unequal_quanta and stderr.is_empty() { stderr = warning(index + 1) }
  }

  CommandResult { stdout: model.report(), stderr }
}

pub fn warning(line_number: Int) -> Text {
  "airtime: line {line_number}: warning: unequal_quanta: the active stations' quanta differ, which "
    + "can shut one out; use equal quanta, and weights for unequal shares\n"
}

pub fn Model.after(self, line: [u8]) -> Model {
  if line.split('\r').filter(piece => piece.words().count() > 0).size > 1 { fail BadLine.lone_cr }
  var next = copy self
  words = words_of(line)
  if words.is_empty() { return next }
  match words[0][..] {
    "station" => {
      fields = numbers(words, 2, :bad_station)
      next.join(fields[0], fields[1])
    }
    "leave" => {
      number = numbers(words, 1, :bad_leave)[0]
      next.mark(number, false)
      next.accounts[next.position(number)].is_away = true
    }
    "active" => next.mark(numbers(words, 1, :bad_active)[0], true)
    "idle" => next.mark(numbers(words, 1, :bad_idle)[0], false)
    "weight" => {
      fields = numbers(words, 2, :bad_weight)
      next.weigh(fields[0], fields[1])
      next.columns = 6
    }
    "tx" => {
      fields = numbers(words, 5, :bad_tx)
      at = next.position(fields[0])
      us = charge(fields[1], fields[2], fields[3], fields[4])
      rise = next.accounts[at].pay(us)
      next.rises.push(rise)
      if next.named == fields[0] { next.turns[next.turns.size - 1].push(rise) }
    }
    "next" => {
      _ = numbers(words, 0, :bad_next)
      next.ask()
    }
    else => fail BadLine.unknown_event
  }

  if next.accounts.sum(it => it.airtime) > most { fail Refusal.airtime_overflow }
  for it in next.accounts {
    if next.deficit(it) > Int.max_value() { fail Refusal.deficit_overflow }
    if next.deficit(it) < Int.min_value() { fail Refusal.refill_overflow }
  }

  next
}

fn words_of(line: [u8]) -> List<List<u8>> {
  var words: List<List<u8>> = [[]]
  for byte in line {
    match byte {
      '#' => break
      ' ' | '\t' | '\r' | 12 => words.push([])  // 12 is a form feed.
      else => words[words.size - 1].push(byte)
    }
  }

  words.filter(word => not word.is_empty())
}

fn numbers(words: [List<u8>], count: Int, wrong_count: BadLine) -> List<i128> {
  if words.size != count + 1 { fail wrong_count }
  words[1..].map(word => {
    var value: i128 = 0
    for byte in word {
      if byte is not '0'..='9' { fail BadLine.bad_number }
      value = value * 10 + (byte - '0')
      if value > most { fail BadLine.bad_number }
    }

    value
  })
}

fn charge(rate: i128, bytes: i128, retries: i128, preamble: i128) -> i128 {
  if rate == 0 { fail Refusal.zero_rate }
  attempt = preamble + (bytes * 8_000_000 + rate - 1) / rate
  if attempt > most / (retries + 1) { fail Refusal.charge_overflow }
  attempt * (retries + 1)
}

// Returns the rise.
fn Account.pay(edit self, us: i128) -> i128 {
  @airtime += us
  @charged += us
  due = @charged * 100 / @weight + if @charged * 100 % @weight > 0 { 1 } else { 0 }
  rise = due - @risen
  @risen = due
  @debt += rise
  rise
}

fn Model.position(self, number: i128) -> Int {
  @accounts.find_where(it => it.number == number and not it.is_away)
    else fail Refusal.unknown_station
}

fn Model.deficit(self, account: Account) -> i128 {
  account.debt + if account.is_active { @front } else { 0 }
}

// Only the quantum is new on a later visit.
fn Model.join(edit self, number: i128, quantum: i128) {
  var account = Account { number, quantum }
  if @accounts.find_where(it => it.number == number) is some(at) {
    earlier = @accounts.remove(at)
    if not earlier.is_away { fail Refusal.duplicate_station }
    account = Account { ..earlier, quantum, is_away: false }
  }

  @accounts.push(account)
  @accounts.sort_by(it => it.number)
}

fn Model.mark(edit self, number: i128, is_active: Bool) {
  at = @position(number)
  if @accounts[at].is_active == is_active { return }
  turn_sums = @turns.map(rises => rises.first_items(64).sum())
  allowance = max((@rises + turn_sums).max() else 0, 20_000)
  least_debt = @accounts.filter(it => it.is_active).map(it => it.debt).min() else 0
  for edit it in @accounts {
    if it.is_active { it.debt -= max(least_debt - allowance, 0) }
  }

  if is_active { @accounts[at].debt = min(@accounts[at].debt, allowance) }
  @front = 0
  @accounts[at].is_active = is_active
}

fn Model.weigh(edit self, number: i128, weight: i128) {
  at = @position(number)
  if weight is not 1..=1000 { fail Refusal.bad_weight }
  if weight != @accounts[at].weight {
    @accounts[at] = Account { ..@accounts[at], weight, charged: 0, risen: 0 }
  }
}

fn Model.ask(edit self) {
  line = @accounts.filter(it => it.is_active).sorted_by(it => it.debt - it.quantum)
  @named = line.first()?.number
  @turns.push([])
  if Set.of(line.map(it => u64(it.quantum))).size > 1 { @has_met_unequal_quanta = true }
  first = line.first() else {
    @served.add(" -")
    return
  }

  advance = first.debt - first.quantum
  for edit it in @accounts {
    if it.is_active { it.debt -= it.quantum + advance }
  }

  @front += advance
  @served.add(" {first.number}")
}

fn Model.report(self) -> Text {
  total = @accounts.sum(it => it.airtime)
  weights = @accounts.filter(it => it.is_active).sum(it => it.weight)
  var rows: List<List<Text>> = [
    ["station", "airtime_us", "share", "deficit_us", "weight", "target"],
  ]
  for it in @accounts {
    rows.push([
      "{it.number}",
      "{it.airtime}",
      share(it.airtime, total),
      if it.is_away { "-" } else { "{@deficit(it)}" },
      if it.is_away { "-" } else { "{it.weight}" },
      if it.is_active { share(it.weight, weights) } else { "-" },
    ])
  }

  widths = List.filled_by(@columns, column => rows.map(row => row[column].size).max() else 0)
  lines = rows.map(row => List.filled_by(@columns, at => row[at].pad_start(widths[at])).join("  "))
  lines.join("\n") + "\n\nserved:{@served}\n"
}

// Rounds as one does on paper, by looking at the third place.
fn share(part: i128, whole: i128) -> Text {
  if whole == 0 { return "-" }
  thousandths = part * 100_000 / whole
  rounded = thousandths / 10 + if thousandths % 10 >= 5 { 1 } else { 0 }
  "{rounded / 100}.{rounded / 10 % 10}{rounded % 10}%"
}
