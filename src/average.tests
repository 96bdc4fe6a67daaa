type Thousandths = Int where 0 <= it <= 1000

// Ten of these stay within the limit on a total.
type Share = Int where 1 <= it <= 100_000_000

test "the limits of an average are the rewards next to 0 and to 1" {
  expect F64(0.0).nextafter(1.0) == just_above_zero and F64(1.0).nextafter(0.0) == just_below_one
}

test "an average is within rounding of the exact fraction" (drawn: List<(Thousandths, Share)>) {
  outcomes = drawn.first_items(10)
  if outcomes.is_empty() { return }
  rewards = outcomes.map(outcome => Reward(F64(outcome.0) / 1000.0))
  weights = outcomes.map(outcome => Weight(outcome.1))
  exact = F64(outcomes.sum(outcome => outcome.0 * outcome.1)) / F64(1000 * weights.sum())
  expect (average(rewards, weights) - exact).abs() <= 2e-15 * exact
}

test "an average of equal rewards is exactly that reward" (reward: Reward, drawn: List<Share>) {
  weights = drawn.first_items(10).map(weight => Weight(weight))
  if weights.is_empty() { return }
  expect average(List.filled(weights.size, reward), weights) == reward
}

test "rounding doesn't make a sure win or a sure loss" {
  expect average([1.0, just_below_one], [999_999_999, 1]) == just_below_one
  expect average([0.0, just_above_zero], [999_999_999, 1]) == just_above_zero
}
