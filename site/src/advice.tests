import ./dish { Dish }
import ./recipe { all_within }
import ./tasting { Verdict }

// Follows her advice down every verdict that he could give after `baked`. For each recipe that's
// found in the end, it gives the number of tastings that it took.
fn tastings_needed(dish: Dish, baked: [Pair], hers: Recipe) -> List<Int> {
  var game = Game(dish, hers)
  for pair in baked { expect game.taste(pair) }
  chart = game.chart()
  if chart.size == 1 { return [baked.size] }

  next = suggest(game) else return []
  Verdict.all
    .filter_map(verdict => chart.first_where(recipe => next.verdict(recipe) == verdict))
    .flat_map(recipe => tastings_needed(dish, baked + [next], recipe))
}

test "her advice finds every recipe of every dish before the pantry runs out" {
  set_time_limit(120s)
  (dish, longest) = each((Dish.crumble, 6), (Dish.cobbler, 7), (Dish.pudding, 8))
  needed = tastings_needed(dish, [], Recipe(1, 1, 1, 1))
  expect needed.size == all_within(dish.most).size
  expect needed.max() == longest
}

test "her advice doesn't depend on the secret" {
  hers = each(Recipe(6, 6, 6, 6), Recipe(2, 5, 3, 4))
  expect suggest(Game(:pudding, hers)) == suggest(Game(:pudding, Recipe(1, 1, 1, 1)))
}

test "she has no advice once the card is written" {
  var game = Game(:crumble, Recipe(1, 2, 3, 4))
  expect game.write_card(Recipe(1, 1, 1, 1))
  expect suggest(game) is none
}

test "she finds the pair that helps, even if no change to one ingredient does" {
  least = Recipe(1, 1, 1, 1)
  var game = Game(:pudding, Recipe(3, 2, 2, 5))
  for (blue, red) in [
    (Recipe(6, 3, 1, 5), Recipe(6, 4, 3, 2)),
    (Recipe(1, 2, 4, 3), Recipe(5, 6, 5, 4)),
    (least, Recipe(1, 1, 3, 1)),
    (least, Recipe(1, 3, 1, 1)),
  ] {
    expect game.taste(Pair { blue, red })
  }

  expect game.chart().size == 14
  expect game.refusal(Pair { blue: Recipe(1, 1, 1, 2), red: Recipe(1, 1, 4, 3) }) is none
  expect suggest(game) is some(pair) and game.taste(pair)
}
