// The laws would also be true of an access point that never sent anything, or of a bound that was
// far too wide. These tests show that it does send, and that the bounds are reached.

import ./helpers { all_active, lasting, serve, with_weights }

// Adds two stations, and leaves the first idle.
const only_2_active: List<Step> = [:add(1, 300), :add(2, 300), :set_active(2, true)]

// A request and a transmission for each frame.
fn turns(frames_us: [u64]) -> List<Step> {
  frames_us.flat_map(us => [Step.ask, :send(lasting(us))])
}

// One request, and then all of these frames.
fn batch(frames_us: [u64]) -> List<Step> {
  [Step.ask] + frames_us.map(us => Step.send(lasting(us)))
}

fn airtimes(ledger: Ledger) -> List<u64> { ledger.stations.values().map(it => it.airtime_us) }

test "the law of equal quanta applies to ordinary runs" (frames_us: List<u16>, quantum_us: u16) {
  start = all_active([(1, quantum_us), (2, quantum_us), (3, quantum_us)])
  steps = turns(frames_us.map(us => u64(us)))
  stretch = equal_quanta_give_equal_airtime(start, steps, 1, 3)
  expect stretch.after.total_airtime_us == frames_us.sum(us => u64(us))
  expect stretch.longest_us <= (frames_us.max() else 0)
}

test "stations that start level but not at zero can get one whole turn apart" {
  var start = all_active([(1, 300), (2, 300)])
  for number in [1, 2] { _ = start.charge(u64(number), lasting(50)) }
  stretch = equal_quanta_give_equal_airtime(start, turns([900]), 1, 2)
  expect (airtimes(stretch.after), stretch.longest_us) == ([950, 50], 900)
}

test "the law of equal quanta covers a station that comes back during another's turn" {
  var start = all_active([(1, 300)])
  start.add_station(2, 300)
  chosen = start.choose_next()
  start.set_active(2, true)
  steps = [Step.send(lasting(900))] + turns([400, 400])
  expect airtimes(equal_quanta_give_equal_airtime(start, steps, 1, 2, chosen).after) == [900, 800]
}

test "a run carries on after a refusal, and while another station comes and goes" {
  start = all_active([(1, 300), (2, 300)])
  no_rate = Transmission { ..lasting(100), bits_per_second: 0 }
  refused: List<Step> = [:add(1, 5), :set_active(9, true), :ask, :send(no_rate)]
  visit = [Step.add(3, 5000), :set_active(3, true)] + turns([100]) + [Step.set_active(3, false)]
  steps = turns([100]) + refused + visit + turns([100, 100, 100])
  expect airtimes(equal_quanta_give_equal_airtime(start, steps, 1, 2).after) == [200, 200, 100]
}

test "the law of weights applies to ordinary runs" (frames_us: List<u16>, a: Weight, b: Weight) {
  steps = turns(frames_us.map(us => u64(us)))
  stretch = air_follows_the_weights(with_weights([a, 100, b]), steps, 1, 3)
  expect stretch.after.total_airtime_us == frames_us.sum(us => u64(us))
  expect stretch.longest_us <= (Int(frames_us.max() else 0) * 100).ceil_div(min(a, b))
}

test "two stations can get one weighted turn apart, and a third's doesn't count" {
  steps = [Step.set_weight(1, 25), :set_weight(2, 0), :set_weight(3, 1)] + turns([900, 0])
  stretch = air_follows_the_weights(with_weights([25, 300, 100]), steps + turns([3, 900]), 1, 2)
  expect (airtimes(stretch.after), stretch.longest_us) == ([900, 3, 900], 3600)
}

// Station 1 has 0.9 µs of weighted air paid for by earlier rounding, and station 2 has none.
test "rounding can put two stations more than 1 µs past a weighted turn apart" {
  var start = with_weights([1000, 1000])
  _ = start.charge(1, lasting(1))
  _ = start.charge(2, lasting(10))
  stretch = air_follows_the_weights(start, turns([9, 10, 1, 100]), 1, 2)

  // In weighted airtime, that's 11.9 and 0.1, where the longest turn is 10.
  expect (airtimes(stretch.after), stretch.longest_us) == ([1 + 119, 10 + 1], 10)
}

test "a transmission in turn is owed in full, however long it is" {
  frame_us: u64 = each(900, 20_001, 5_000_000)
  history = only_2_active + turns([frame_us]) + [Step.set_active(2, false)]
  after = nothing_in_turn_is_forgiven(history, :set_active(2, true), 300).after
  expect after.stations[2].is_active and after.stations[2].deficit_us == Int(frame_us)
}

test "a weighted transmission in turn is owed in full, even after the weight changes" {
  (weight, owed_us) = each((1, 1_200_000), (25, 48_000), (1000, 1200))
  sent = [Step.set_weight(2, u64(weight))] + turns([12_000])
  history = only_2_active + sent + [Step.set_weight(2, 100), :set_active(2, false)]
  after = nothing_in_turn_is_forgiven(history, :set_active(2, true), 300).after
  expect after.stations[2].is_active and after.stations[2].deficit_us == owed_us
}

test "a transmission in turn is still owed after its station leaves and joins again" {
  away = only_2_active + [Step.set_weight(2, 25)] + turns([12_000]) + [Step.leave(2)]
  steps = away + [Step.add(2, 300), :set_active(2, true)]
  last = steps.size - each(1, 2, 3)
  expect nothing_in_turn_is_forgiven(steps[..last], steps[last], 300).after.stations[2].deficit_us
    == 48_000
}

test "a station that comes back gains one turn if it starts level, and two at most" {
  steps = [Step.set_active(1, true)] + turns([900, 900, 900])
  level = coming_back_wins_no_air(only_2_active, steps[..3], 2, 300)
  expect airtimes(level.after) == [900, 0]

  // Station 2 has just sent a frame, and then loses the tie. It waits no longer than that.
  history = only_2_active + turns([900])
  in_debt = coming_back_wins_no_air(history, steps[..5], 2, 300)
  expect (airtimes(in_debt.before), airtimes(in_debt.after)) == ([0, 900], [1800, 900])
  expect airtimes(coming_back_wins_no_air(history, steps, 2, 300).after) == [1800, 1800]
}

// Station 1 tries a trick on every request, for far longer than a drawn run lasts.
fn expect_at_most_half(round: List<Step>) {
  steps = List.filled(1000, round).flat_map(it => it)
  stations = coming_back_wins_no_air(only_2_active, steps, 2, 300).after.stations
  expect 0 < stations[1].airtime_us <= stations[2].airtime_us
}

test "no trick with going idle wins a station more than its half" {
  (leave, come_back) = (Step.set_active(1, false), Step.set_active(1, true))
  send = Step.send(lasting(each(100, 12_000)))
  round: List<Step> = each(
    [leave, come_back, :ask, send],
    [come_back, :ask, leave, send],
    [come_back, :ask, send, leave],
    [come_back, :ask, send, leave, :ask, send],
  )
  expect_at_most_half(round)
}

test "no trick with leaving wins a station more than its half" {
  (leave, join, wake) = (Step.leave(1), Step.add(1, 300), Step.set_active(1, true))
  send = Step.send(lasting(each(100, 12_000)))
  round: List<Step> = each(
    [leave, join, wake, :ask, send],
    [wake, :ask, leave, join, send],
    [join, wake, :ask, send, leave],
    [join, wake, :ask, send, leave, :ask, send],
  )
  expect_at_most_half(round)
}

test "a guest that reconnects ends up as if it had gone idle, weight and debt included" {
  var start = with_weights([25, 100])
  expect serve(edit start, 900) == 1
  (_, reconnected) = reconnecting_is_going_idle(start, 1)
  expect reconnected.stations[1]
    == Station { quantum_us: 300, deficit_us: 3600, airtime_us: 900, weight: 25 }
}

data Round { is_1_active: Bool, is_3_active: Bool, frame_us: u16 }

fn Round.steps(self) -> List<Step> {
  [Step.set_active(1, @is_1_active), :set_active(3, @is_3_active)] + turns([@frame_us])
}

test "the law of coming back applies to ordinary runs" (rounds: List<Round>) {
  steps = rounds.flat_map(it => it.steps())
  history = only_2_active + [Step.add(3, 300)]
  stretch = coming_back_wins_no_air(history, steps, 2, 300)
  expect stretch.after.total_airtime_us == rounds.sum(it => u64(it.frame_us))
  expect stretch.longest_us == (rounds.map(it => it.frame_us).max() else 0)
}

test "the weighted law of coming back applies to ordinary runs" (
  rounds: List<Round>,
  weights: (Weight, Weight),
) {
  steps = rounds.flat_map(it => it.steps())
  weighing: List<Step> = [:set_weight(1, weights.0), :set_weight(2, weights.1)]
  history = only_2_active + [Step.add(3, 300)] + weighing
  stretch = coming_back_wins_no_weighted_air(history, steps, 2, 1, 300)
  expect stretch.after.total_airtime_us == rounds.sum(it => u64(it.frame_us))
}

// Station 2's frame, at the weight that it had then, is worth 3,600 µs, and so is each of station
// 1's.
test "a station that comes back can gain two weighted turns, and one may be from an old weight" {
  weighing: List<Step> = [:set_weight(1, 300), :set_weight(2, 25)]
  history = only_2_active + weighing + turns([900]) + [Step.set_weight(2, each(25, 100))]
  steps = [Step.set_active(1, true)] + turns([10_800, 10_800, 900])
  waited = coming_back_wins_no_weighted_air(history, steps[..5], 2, 1, 300)
  expect (airtimes(waited.after), waited.longest_us) == ([21_600, 900], 3600)
  served = coming_back_wins_no_weighted_air(history, steps, 2, 1, 300)
  expect airtimes(served.after) == [21_600, 1800]
}

// Each frame would round to nothing, or to a whole microsecond, if going idle restarted the count.
test "a station that goes idle after every short frame gets just its weight's share" {
  round: List<Step> = [:set_active(1, true), :ask, :send(lasting(1)), :set_active(1, false)]
  history = only_2_active + [Step.set_weight(1, 1000)]
  steps = List.filled(1100, round).flat_map(it => it)
  expect airtimes(coming_back_wins_no_weighted_air(history, steps, 2, 1, 300).after) == [1000, 100]
}

test "the longest wait is two turns for each other station" {
  others: List<u64> = [1, 2, 3]
  history = [Step.add(4, 300), :set_active(4, true)] + turns([900])
  arrivals = others.flat_map(number => [Step.add(number, 300), :set_active(number, true)])
  waited = no_wait_is_long(history, arrivals + turns([900; 6]), 4, 300)
  expect airtimes(waited.after) == [900, 1800, 1800, 1800]
  served = no_wait_is_long(history, arrivals + turns([900; 7]), 4, 300)
  expect airtimes(served.after) == [1800, 1800, 1800, 1800]
}

test "a turn's length is the sum of up to 64 frames, rounded up once for each weight" {
  start = with_weights([300, 100])
  full = air_follows_the_weights(start, batch([1000; 65]), 1, 2)
  expect (airtimes(full.after), full.longest_us) == ([64_000, 0], 21_334)

  sent = Step.send(lasting(1))
  history = only_2_active + [Step.set_weight(2, 300)] + batch([1, 1])
  steps = [Step.set_weight(2, 1000), sent, :set_weight(2, 1000), sent]
  expect coming_back_wins_no_weighted_air(history, steps, 2, 1, 300).longest_us == 1 + 1
}

test "a station that comes back can gain two whole batches" {
  turn = batch([900; 64])
  steps = [Step.set_active(1, true)] + turn + turn
  waited = no_wait_is_long(only_2_active + turn, steps, 2, 300)
  expect (airtimes(waited.after), waited.longest_us) == ([2 * 57_600, 57_600], 57_600)
  served = no_wait_is_long(only_2_active + turn, steps + turn, 2, 300)
  expect airtimes(served.after) == [2 * 57_600, 2 * 57_600]
}

// So a wait is bounded in airtime, and not in requests.
test "a station that's chosen and charged nothing is chosen again" {
  var ledger = all_active([(1, 300), (2, 300)])
  for _ in 0..100 { expect serve(edit ledger, 0) == 1 }
}

// So the law needs its equal quanta.
test "a station with the smaller quantum can win air by going idle" {
  (is_sly, frames) = each((false, 113), (true, 180))  // Every eighth turn, or every fifth.
  var ledger = all_active([(1, 300), (2, 600)])
  for _ in 0..900 {
    chosen = serve(edit ledger, 400)
    if is_sly { ledger.set_active(1, chosen != 1) }
  }

  expect ledger.stations[1].airtime_us == frames * 400
}
