test "a share is rounded to two places" {
  expect percentage(1, 3) == "33.33%"
  expect percentage(2, 3) == "66.67%"
  expect percentage(1, 20_000) == "0.01%"
  expect percentage(1, 20_001) == "0.00%"
  expect percentage(u64.max_value(), u64.max_value()) == "100.00%"
  expect percentage(0, 0) == "-"
}

test "every share from 0.00% to 100.00% is printed as itself, and a half goes up to it" {
  var hundredths: u64 = 0
  for percent in 0..=100 {
    for tenth in 0..10 {
      for hundredth in 0..10 {
        if hundredths > 10_000 { return }
        expected = "{percent}.{tenth}{hundredth}%"
        expect percentage(hundredths, 10_000) == expected
        if hundredths > 0 { expect percentage(2 * hundredths - 1, 20_000) == expected }
        hundredths += 1
      }
    }
  }
}
