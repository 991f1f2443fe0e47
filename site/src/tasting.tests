import ./recipe { all_within }
import ./samples { pair_of }

const two_or_four = pair_of(2111, 4111)

test "batches that differ in one ingredient ask about that one alone" {
  expect two_or_four.verdict(Recipe(2, 6, 3, 5)) == :blue
  expect two_or_four.verdict(Recipe(3, 6, 3, 5)) == :tie
  expect two_or_four.verdict(Recipe(6, 1, 1, 1)) == :red
}

test "one large mistake is worse than three small ones" {
  pair = pair_of(3111, 1222)
  expect pair.verdict(Recipe(1, 1, 1, 1)) == :red
}

test "two batches that are the same are a tie" (batch: Recipe, hers: Recipe) {
  expect Pair { blue: batch, red: batch }.verdict(hers) == :tie
}

expect not two_or_four.divides([])

test "a forecast counts the recipes that each verdict would leave" {
  expect two_or_four.forecast(all_within(6)) == Forecast { blue: 432, tie: 216, red: 648 }
  expect two_or_four.forecast([]) == Forecast { blue: 0, tie: 0, red: 0 }
}
