fn second(n: Int) -> Moment { Moment.epoch() + 1s * n }

test "dates include their start and not their end" {
  dates = Dates { starts_at: second(1), ends_at: second(2) }
  expect dates.has(second(1)) and dates.has(second(2) - 1us)
  expect not dates.has(second(1) - 1us) and not dates.has(second(2))
  expect instant(second(1)).has(second(1)) and not instant(second(1)).has(second(1) + 1us)
}
