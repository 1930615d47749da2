const start = Moment.from_seconds(1_800_000_000)

fn empty(ceiling: Points, refill_per_hour: Points) -> Allowance {
  Allowance { id: "1", limits: Limits { ceiling, refill_per_hour }, parts: 0, as_of: start }
}

test "an allowance refills steadily, up to its ceiling" {
  allowance = empty(100, 3_600)
  expect allowance.at(start + 999ms).available() == 0
  expect allowance.at(start + 1s).available() == 1
  expect allowance.at(start + 99s).available() == 99
  expect allowance.at(start + 1h).available() == 100
}

test "the fastest refill doesn't overflow in ten thousand years" {
  most = cost.max_points
  expect empty(most, most).at(start + 24h * 3_650_000).available() == most
}

test "a clock that goes back neither adds nor takes points" {
  expect empty(100, 3_600).at(start + 5s).at(start - 1h).available() == 5
}

test "new limits apply from when they're set" {
  faster =
    empty(100, 3_600).with_limits(Limits { ceiling: 500, refill_per_hour: 36_000 }, start + 1h)
  expect faster.available() == 100
  expect faster.at(start + 1h + 2s).available() == 120
}
