// Why `air_follows_the_weights` holds: two deficits that start level stay within one turn.

part of proved

// How far a's deficit is above b's.
spec fn gap(ledger: Ledger, a: StationNumber, b: StationNumber) -> Int {
  account(ledger, a).deficit_us - account(ledger, b).deficit_us
}

// Two active stations with equal quanta are at most one turn apart, because neither is given a turn
// while it's above the other.
spec fn AccessPoint.keeps_close(self, a: StationNumber, b: StationNumber, longest_us: Int) -> Bool {
  is_active(@ledger, a)
    and is_active(@ledger, b)
    and account(@ledger, a).quantum_us == account(@ledger, b).quantum_us
    and gap(@ledger, a, b).abs() <= longest_us
    and (if @is_serving(a) { gap(@ledger, a, b) <= @risen(a) })
    and (if @is_serving(b) { gap(@ledger, b, a) <= @risen(b) })
}

// Starts with a and b level, and returns the longest weighted turn that either has.
fn AccessPoint.take_close_steps(
  edit self,
  steps: [Step],
  a: StationNumber,
  b: StationNumber,
) -> i128 {
  proved require @keeps_close(a, b, 0)
  proved require stays_active(@ledger, steps, a) and stays_active(@ledger, steps, b)
  proved require keeps_weight(@ledger, steps, a) and keeps_weight(@ledger, steps, b)

  claim has_same_weight(old @ledger, @ledger, a) and has_same_weight(old @ledger, @ledger, b)
  claim (rises(old @ledger, @ledger, a) - rises(old @ledger, @ledger, b)).abs() <= result

  var longest_us: i128 = 0
  for step in steps {
    invariant has_same_weight(old @ledger, @ledger, a) and has_same_weight(old @ledger, @ledger, b)
    invariant @keeps_close(a, b, longest_us)
    invariant gap(@ledger, a, b) == rises(old @ledger, @ledger, a) - rises(old @ledger, @ledger, b)

    longest_us = @take_close_step(step, a, b, longest_us)
  }

  longest_us
}

// Takes and returns the longest weighted turn that a or b has had.
fn AccessPoint.take_close_step(
  edit self,
  step: Step,
  a: StationNumber,
  b: StationNumber,
  longest_us: i128,
) -> i128 {
  proved require @keeps_close(a, b, longest_us) and step.keeps_active(a) and step.keeps_active(b)
  proved require step.keeps_weight(a, weight_of(@ledger, a))
  proved require step.keeps_weight(b, weight_of(@ledger, b))

  claim has_same_weight(old @ledger, @ledger, a) and has_same_weight(old @ledger, @ledger, b)
  claim gap(@ledger, a, b) - gap(old @ledger, a, b)
      == rises(old @ledger, @ledger, a) - rises(old @ledger, @ledger, b) by {
    cases step
  }

  claim @keeps_close(a, b, result) by { cases step }

  spec before = self
  weighted_us = @take_step(step)
  prove is_active(@ledger, a) and is_active(@ledger, b) by { cases step }
  prove account(@ledger, a).quantum_us == account(@ledger, b).quantum_us by { cases step }
  prove gap(@ledger, a, b) - gap(before.ledger, a, b)
      == rises(before.ledger, @ledger, a) - rises(before.ledger, @ledger, b) by {
    cases step
  }

  if @is_serving(a) or @is_serving(b) { max(longest_us, weighted_us) } else { longest_us }
}
