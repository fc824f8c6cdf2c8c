// The laws would also be true of an access point that never sent anything, or of a bound that was
// far too wide. These tests show that it does send, and that the bounds are reached.

import ./helpers { all_active, deficits, lasting }

// A request and a transmission for each frame.
fn turns(frames_us: [u64]) -> List<Step> {
  frames_us.flat_map(us => [Step.ask, :send(lasting(us))])
}

fn airtimes(ledger: Ledger) -> List<u64> { ledger.stations.values().map(it => it.airtime_us) }

test "the law of equal quanta applies to ordinary runs" (frames_us: List<u16>, quantum_us: u16) {
  start = all_active([(1, quantum_us), (2, quantum_us), (3, quantum_us)])
  steps = turns(frames_us.map(us => u64(us)))
  ledger = equal_quanta_give_equal_airtime(start, steps, 1, 3, frames_us.max() else 0)
  expect ledger.total_airtime_us == frames_us.sum(us => u64(us))
}

test "stations that start level but not at zero can get one whole transmission apart" {
  var start = all_active([(1, 300), (2, 300)])
  for number in [1, 2] { _ = start.charge(u64(number), lasting(50)) }
  expect airtimes(equal_quanta_give_equal_airtime(start, turns([900]), 1, 2, 900)) == [950, 50]
}

test "a run carries on after a refusal, and while another station comes and goes" {
  start = all_active([(1, 300), (2, 300)])
  no_rate = Transmission { ..lasting(100), bits_per_second: 0 }
  refused: List<Step> = [:add(1, 5), :set_active(9, true), :ask, :send(no_rate)]
  visit = [Step.add(3, 5000), :set_active(3, true)] + turns([100]) + [Step.set_active(3, false)]
  steps = turns([100]) + refused + visit + turns([100, 100, 100])
  expect airtimes(equal_quanta_give_equal_airtime(start, steps, 1, 2, 100)) == [200, 200, 100]
}
