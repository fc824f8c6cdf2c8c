import ./helpers { all_active, deficits, lasting }

test "nobody is chosen while every station is idle" {
  var ledger = Ledger.new()
  expect ledger.choose_next() is none
  ledger.add_station(1, 300)
  expect ledger.choose_next() is none
  expect deficits(ledger) == [0]
}

test "the top-up comes before the choice" {
  var ledger = all_active([(1, 100), (2, 300)])
  _ = ledger.charge(2, lasting(150))
  expect ledger.choose_next() == 2
  expect deficits(ledger) == [-100, -150]
}

test "a tie goes to the lowest number, whichever was added first" {
  var ledger = all_active([(7, 300), (3, 300), (5, 300)])
  expect ledger.choose_next() == 3
  _ = ledger.charge(3, lasting(1))
  expect ledger.choose_next() == 5
}

test "an idle station isn't chosen or topped up" {
  var ledger = all_active([(1, 300), (2, 300)])
  ledger.set_active(1, false)
  _ = ledger.charge(2, lasting(1000))
  expect ledger.choose_next() == 2
  expect deficits(ledger) == [0, 700]
}

test "a top-up that doesn't fit is refused for every station" {
  var ledger = all_active([(1, 300), (2, 1 << 62)])
  for _ in 0..2 { _ = ledger.choose_next() }
  expect deficits(ledger) == [-600, Int.min_value()]
  before = copy ledger
  expect ledger.choose_next() fails :refill_overflow
  expect ledger == before
}

test "only the active stations' quanta are compared" {
  expect not Ledger.new().has_unequal_quanta()
  var ledger = all_active([(1, 600), (2, 300), (3, 300)])
  expect ledger.has_unequal_quanta()
  ledger.set_active(1, false)
  expect not ledger.has_unequal_quanta()
}
