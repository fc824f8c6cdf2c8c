import ./helpers { all_active, lasting, serve }

test "a slow station gets no more air than a fast one" {
  var ledger = all_active([(1, 300), (2, 300)])
  var frames = [0, 0]
  for _ in 0..5000 {
    chosen = ledger.choose_next() else panic("both stations are active")
    bits_per_second: u64 = if chosen == 1 { 1_000_000 } else { 54_000_000 }
    sent = Transmission { bits_per_second, frame_bytes: 1500, retries: 0, preamble_us: 20 }
    _ = ledger.charge(chosen, sent)
    frames[Int(chosen) - 1] += 1
  }

  expect (Int(ledger.stations[1].airtime_us) - Int(ledger.stations[2].airtime_us)).abs() <= 12_020
  expect frames == [100, 4900]
}

test "weights split the air alike at every rate and frame size" {
  bits_per_second: u64 = each(6_000_000, 54_000_000, 867_000_000)
  sent = Transmission { bits_per_second, frame_bytes: each(64, 1500), retries: 0, preamble_us: 20 }
  var ledger = all_active([(1, 300), (2, 300), (3, 300)])
  ledger.set_weight(1, 300)
  ledger.set_weight(3, 25)
  for _ in 0..1700 {
    chosen = ledger.choose_next() else panic("the stations are active")
    _ = ledger.charge(chosen, sent)
  }

  frame_us = sent.charge_us()
  expect ledger.stations.values().map(it => it.airtime_us / frame_us) == [1200, 400, 100]
}

// This follows from the spec's rule: a quantum isn't a weight.
test "a quantum that's larger by more than a frame takes all of the air" {
  var ledger = all_active([(1, 300), (2, 600)])
  for _ in 0..1000 { expect serve(edit ledger, 243) == 2 }
}

// A frame of 34 µs at weight 300 is 11.3 µs of weighted air.
test "with weights, it only has to be larger by more than a weighted frame" {
  (quantum_us, is_shut_out) = each((311, false), (312, true))
  var ledger = all_active([(1, u64(quantum_us)), (2, 300)])
  ledger.set_weight(1, 300)
  for _ in 0..1000 { _ = serve(edit ledger, 34) }
  expect (ledger.stations[2].airtime_us == 0) == is_shut_out
}

// With only a few stations, random steps often name the same one.
type Few = u64 where it < 4

// The sizes at which ties and refusals happen.
type Amount = tiny(Few) | ordinary(u16) | near_half_range(Few) | any_size(u64)

fn Amount.us(self) -> u64 {
  match self {
    :tiny(us) => us
    :ordinary(us) => us
    :near_half_range(offset) => (1 << 63) - 2 + offset
    :any_size(us) => us
  }
}

// Only the two at the ends are refused.
type AnyWeight = u64 where it <= 1001

type Step =
  | add(Few, Amount)
  | send(Few, Amount)
  | mark(Few, Bool)
  | weigh(Few, AnyWeight)
  | leave(Few)
  | ask

// The model works in numbers too wide to overflow, and only afterward looks at whether they fit.
data Account {
  number: u64,
  quantum: i128,
  is_active: Bool,
  has_left: Bool,
  deficit: i128,
  airtime: i128,
  weight: i128,
}

data Model {
  accounts: List<Account> = [],

  // How far each station's rises are ahead of its charges × 100 / weight, times the weight.
  overpaid: Map<u64, i128> = Map(),
  baseline: i128 = 0,
  largest: i128 = 0,
  answer: u64? = none,

  // Whom the last request named, and all of that station's rises since.
  named: u64? = none,
  named_rises: List<i128> = [],
}

fn Model.position(self, number: u64) -> Int {
  @accounts.find_where(it => it.number == number and not it.has_left)
    else fail Refusal.unknown_station
}

fn Model.after(take self, step: Step) -> Model {
  var next = Model { ..self, answer: none }
  match step {
    :add(number, quantum) => {
      joined = Account {
        number,
        quantum: quantum.us(),
        is_active: false,
        has_left: false,
        deficit: 0,
        airtime: 0,
        weight: 100,
      }

      if edit next.accounts.first_where(it => it.number == number) is some(account) {
        if not account.has_left { fail Refusal.duplicate_station }
        account = Account { ..account, quantum: quantum.us(), has_left: false }
      } else {
        next.accounts.push(joined)
      }
    }
    :send(number, amount) => {
      at = next.position(number)
      weight = next.accounts[at].weight
      overpaid = (next.overpaid.get(number) else 0) - i128(amount.us()) * 100
      rise = -overpaid.floor_div(weight)
      next.overpaid[number] = overpaid + rise * weight
      next.accounts[at].deficit += rise
      next.accounts[at].airtime += amount.us()
      if next.named == number { next.named_rises.push(rise) }
      next.largest = max(max(next.largest, rise), next.named_rises.first_items(64).sum())
      next.answer = amount.us()
    }
    :mark(number, is_active) => {
      at = next.position(number)
      if next.accounts[at].is_active == is_active { return next }
      for edit it in next.accounts {
        if it.is_active { it.deficit -= next.baseline }
      }

      allowance = max(next.largest, 20_000)
      lowest = next.accounts.filter(it => it.is_active).map(it => it.deficit).min() else 0
      for edit it in next.accounts {
        if it.is_active and lowest > allowance { it.deficit -= lowest - allowance }
      }

      if is_active and next.accounts[at].deficit > allowance {
        next.accounts[at].deficit = allowance
      }

      next.baseline = 0
      next.accounts[at].is_active = is_active
    }
    :weigh(number, weight) => {
      at = next.position(number)
      if weight is not 1..=1000 { fail Refusal.bad_weight }
      if weight != next.accounts[at].weight { next.overpaid[number] = 0 }
      next.accounts[at].weight = weight
    }
    :leave(number) => {
      at = next.position(number)
      next = next.after(:mark(number, false))
      next.accounts[at].has_left = true
    }
    :ask => {
      for edit it in next.accounts {
        if it.is_active { it.deficit -= it.quantum }
      }

      line = next.accounts.filter(it => it.is_active).sorted_by(it => (it.deficit, it.number))
      if line.first() is some(first) {
        next.baseline = first.deficit
        next.answer = first.number
      }

      next.named = next.answer
      next.named_rises = []
    }
  }

  if next.accounts.sum(it => it.airtime) > u64.max_value() { fail Refusal.airtime_overflow }
  if next.accounts.any(it => it.deficit > Int.max_value()) { fail Refusal.deficit_overflow }
  if next.accounts.any(it => it.deficit < Int.min_value()) { fail Refusal.refill_overflow }
  next
}

fn Ledger.take_step(edit self, step: Step) -> u64? {
  match step {
    :add(number, quantum) => @add_station(number, quantum.us())
    :send(number, amount) => return @charge(number, lasting(amount.us()))
    :mark(number, is_active) => @set_active(number, is_active)
    :weigh(number, weight) => @set_weight(number, weight)
    :leave(number) => @leave(number)
    :ask => return @choose_next()
  }

  none
}

test "the ledger agrees with a plain model" (quantum: Amount, steps: List<Step>) {
  expect_agreement(quantum, steps)
}

// Steps that are drawn one by one never fill a turn.
type Repeats = Int where 0 <= it <= 70
data Burst { before: List<Step>, number: Few, frame_us: u16, frames: Repeats }

test "it also agrees when frames come in bursts" (bursts: List<Burst>) {
  steps = bursts.flat_map(it => {
    it.before + List.filled(it.frames, Step.send(it.number, :ordinary(it.frame_us)))
  })

  expect_agreement(:ordinary(300), [Step.ask] + steps)
}

fn expect_agreement(quantum: Amount, steps: List<Step>) {
  opening: List<Step> = [:add(2, quantum), :add(1, quantum), :mark(1, true), :mark(2, true)]
  var ledger = Ledger.new(), model = Model {}
  for step in opening + steps {
    var expected: Refusal? = none, refusal: Refusal? = none
    model = model.after(step) catch e {
      expected = e
      Model { ..model, answer: none }
    }

    answer = ledger.take_step(step) catch e {
      refusal = e
      none
    }

    expect (answer, refusal) == (model.answer, expected)
    expect ledger.allowance_us == max(model.largest, 20_000)
    expect model.accounts == ledger.stations.map((number, it) => Account {
      number,
      quantum: it.quantum_us,
      is_active: it.is_active,
      has_left: it.has_left,
      deficit: it.deficit_us,
      airtime: it.airtime_us,
      weight: it.weight,
    })
  }
}
