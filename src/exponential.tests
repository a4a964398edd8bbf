import ./helpers { expect_uniform }

test "a draw is above x with odds of exp(-x)" {
  var rng = random.new(1)
  expect_uniform(List.filled_by(10_000, _ => (-draw(edit rng)).exp()))
}
