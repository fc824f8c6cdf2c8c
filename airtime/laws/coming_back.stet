// Why the laws that start from a new ledger hold: with equal quanta, nobody owes more than one
// turn, and coming and going changes nobody's debt.

part of proved

// The debt that requests took off a station between two states, if its weight didn't change.
spec fn paid_off(before: Ledger, after: Ledger, number: StationNumber) -> Int {
  debt(before, number) + rises(before, after, number) - debt(after, number)
}

// What holds at any point in these steps, among the stations whose weights they don't change. Each
// still has its weight, and none has had more debt paid off than one that stays active.
spec fn follows_fairly(before: Ledger, steps: [Step], now: Ledger) -> Bool {
  (every number: StationNumber {
    if keeps_weight(before, steps, number) { has_same_weight(before, now, number) }
  })
    and every stayer: StationNumber {
      if stays_active(before, steps, stayer) and keeps_weight(before, steps, stayer) {
        is_active(now, stayer) and every other: StationNumber {
          if keeps_weight(before, steps, other) {
            paid_off(before, now, other) <= paid_off(before, now, stayer)
          }
        }
      }
    }
}

// The quanta are equal, and nobody is more than one weighted turn in debt, because only a station
// with no debt is given a turn. So no debt is over the allowance either.
spec fn AccessPoint.is_in_order(self, quantum_us: u64, longest_us: Int) -> Bool {
  longest_us >= 0
    and @agrees_on_turn()
    and (if @batch is some(batch) { debt(@ledger, batch.station) == batch.rises_us })
    and every number, station in @ledger.stations {
      station.quantum_us == quantum_us
        and debt(@ledger, number) <= longest_us
        and debt(@ledger, number) <= @ledger.allowance_us
    }
}

// Gives a new ledger a history and then more steps, and returns the stretch that those steps cover.
fn run_after(history: [Step], steps: [Step], quantum_us: u64) -> Stretch {
  proved require every step in history { step.has_quantum(quantum_us) }
  proved require every step in steps { step.has_quantum(quantum_us) }

  claim result.longest_us >= 0 and every number: StationNumber {
    debt(result.before, number) <= result.longest_us
      and debt(result.after, number) <= result.longest_us
  }

  claim follows_fairly(result.before, steps, result.after)
  claim if (every step in history { step.keeps_weights_at_100() }) {
    every number: StationNumber { weight_of(result.before, number) == 100 }
  }

  var point = AccessPoint.new(Ledger.new())
  earlier_us = point.take_fair_steps(history, quantum_us, 0)
  before = copy point.ledger
  longest_us = point.take_fair_steps(steps, quantum_us, earlier_us)
  Stretch { before, after: point.ledger, longest_us }
}

// Takes and returns the longest weighted turn so far, as `take_fair_step` does.
fn AccessPoint.take_fair_steps(
  edit self,
  steps: [Step],
  quantum_us: u64,
  longest_us: i128,
) -> i128 {
  proved require @is_in_order(quantum_us, longest_us)
  proved require every step in steps { step.has_quantum(quantum_us) }

  claim result >= longest_us and @is_in_order(quantum_us, result)
  claim follows_fairly(old @ledger, steps, @ledger)

  var longest_so_far_us = longest_us
  for step in steps {
    invariant longest_so_far_us >= longest_us and @is_in_order(quantum_us, longest_so_far_us)
    invariant follows_fairly(old @ledger, steps, @ledger)

    longest_so_far_us = @take_fair_step(step, quantum_us, longest_so_far_us)
  }

  longest_so_far_us
}

// Debt is only ever paid off by the same amount for all who are active. This takes and returns the
// longest weighted turn so far.
fn AccessPoint.take_fair_step(edit self, step: Step, quantum_us: u64, longest_us: i128) -> i128 {
  proved require @is_in_order(quantum_us, longest_us) and step.has_quantum(quantum_us)

  claim result >= longest_us
  claim @is_in_order(quantum_us, result) by { cases step }
  claim if step.is_coming_or_going() {
    every number: StationNumber { debt(@ledger, number) == debt(old @ledger, number) }
  }

  claim every stayer: StationNumber {
    if is_active(old @ledger, stayer)
        and step.keeps_active(stayer)
        and step.keeps_weight(stayer, weight_of(old @ledger, stayer)) {
      is_active(@ledger, stayer) and every other: StationNumber {
        if step.keeps_weight(other, weight_of(old @ledger, other)) {
          paid_off(old @ledger, @ledger, other) <= paid_off(old @ledger, @ledger, stayer)
        }
      }
    }
  }

  spec before = self
  weighted_us = @take_step(step)
  prove @ledger.allowance_us >= before.ledger.allowance_us by { cases step }
  prove every _, station in @ledger.stations { station.quantum_us == quantum_us } by { cases step }
  prove every number: StationNumber {
    if step is not :ask {
      debt(@ledger, number) == debt(before.ledger, number) + @risen(number) - before.risen(number)
    }
  } by {
    cases step
  }

  prove every number: StationNumber {
    if step is :ask { 0 <= debt(@ledger, number) <= debt(before.ledger, number) }
  }

  max(longest_us, weighted_us)
}
