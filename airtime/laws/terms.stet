// The words that the laws are stated in.

part of proved

// One thing that an access point does. A `send` is for the station whose turn it is.
pub type Step =
  | add(StationNumber, quantum_us: u64)
  | leave(StationNumber)
  | set_active(StationNumber, Bool)
  | set_weight(StationNumber, u64)
  | ask
  | send(Transmission)

spec fn Step.has_quantum(self, quantum_us: u64) -> Bool {
  if self is :add(_, quantum) { quantum == quantum_us } else { true }
}

spec fn Step.keeps_weights_at_100(self) -> Bool {
  if self is :set_weight(_, weight) { weight == 100 } else { true }
}

spec fn Step.is_coming_or_going(self) -> Bool { self is :add(_, _) | :leave(_) | :set_active(_, _) }

spec fn Step.keeps_active(self, number: StationNumber) -> Bool {
  self != :set_active(number, false) and self != :leave(number)
}

// Setting the same weight again isn't a change, and nor is a call that's refused.
spec fn Step.keeps_weight(self, number: StationNumber, weight: Weight) -> Bool {
  not (self is :set_weight(whose, new) and whose == number and new != weight and 1 <= new <= 1000)
}

// A station's account, or the one that it will start with if it hasn't been added yet.
spec fn account(ledger: Ledger, number: StationNumber) -> Station {
  ledger.stations.get(number) else Station { quantum_us: 0, weight: 100 }
}

spec fn weight_of(ledger: Ledger, number: StationNumber) -> Weight {
  account(ledger, number).weight
}

spec fn is_active(ledger: Ledger, number: StationNumber) -> Bool {
  account(ledger, number).is_active
}

spec fn stays_active(ledger: Ledger, steps: [Step], number: StationNumber) -> Bool {
  is_active(ledger, number) and every step in steps { step.keeps_active(number) }
}

spec fn keeps_weight(ledger: Ledger, steps: [Step], number: StationNumber) -> Bool {
  every step in steps { step.keeps_weight(number, weight_of(ledger, number)) }
}

// How far a station is behind the front of the line, or would be if it came back owing it all.
spec fn debt(ledger: Ledger, number: StationNumber) -> Int {
  station = account(ledger, number)
  station.deficit_us - if station.is_active { ledger.baseline_us } else { 0 }
}

// The air that a station had between two states of a ledger.
spec fn gain(before: Ledger, after: Ledger, number: StationNumber) -> Int {
  account(after, number).airtime_us - account(before, number).airtime_us
}

spec fn has_same_weight(before: Ledger, after: Ledger, number: StationNumber) -> Bool {
  (was, now) = (account(before, number), account(after, number))
  now.weight == was.weight and now.airtime_before_weight_us == was.airtime_before_weight_us
}

// How far charges raised a station's deficit between two states, if its weight didn't change.
spec fn rises(before: Ledger, after: Ledger, number: StationNumber) -> Int {
  account(after, number).rises_after(0) - account(before, number).rises_after(0)
}

// Two states of a ledger. `longest_us` is the longest weighted turn that a law counts: the sum of
// the turn's charges × 100 / its station's weight, rounded up (`Batch.weighted_us`).
pub data Stretch { before: Ledger, after: Ledger, longest_us: i128 = 0 }

// Whether a's weighted gain (gain × 100 / weight) is at most `most_us` more than b's. Both sides
// are multiplied by the two weights, so that nothing is rounded.
spec fn Stretch.leads_by_at_most(self, a: StationNumber, b: StationNumber, most_us: Int) -> Bool {
  (weight_a, weight_b) = (weight_of(@before, a), weight_of(@before, b))
  gain(@before, @after, a) * 100 * weight_b - gain(@before, @after, b) * 100 * weight_a
    <= most_us * weight_a * weight_b
}
