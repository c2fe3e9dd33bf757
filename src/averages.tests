const readings: List<Reading> = [1.0, 2.0, 6.0, -11.0]

fn passes(means: [Value], signal: [Reading], size: Size) -> Bool {
  are_means(means, signal, size, mean => mean)
}

test "a mean may be off by 0.000002, and no more" {
  expect passes([1.5, 4, -2.5], readings, 2)
  expect passes([3.000002, -1.000002], readings, 3)
  expect not passes([3.000003, -1], readings, 3)
  expect not passes([3, -1.000003], readings, 3)
}

test "large readings only loosen the check in the windows that hold them" {
  spiked: List<Reading> = [1e12, -1e12, 2.0, 2.0]
  expect passes([0.001, -499_999_999_999, 2], spiked, 2)
  expect not passes([0.002, -499_999_999_999, 2], spiked, 2)
  expect not passes([0, -499_999_999_999, 2.000003], spiked, 2)
}
