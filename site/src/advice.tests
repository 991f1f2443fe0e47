import ./dish { Dish }
import ./recipe { all_within }
import ./samples { about, least, pair_of, played }
import ./tasting { Verdict }

// Follows her advice down every verdict that he could give after `baked`. For each recipe that's
// found in the end, it gives the number of tastings that it took.
fn tastings_needed(dish: Dish, baked: [Pair], hers: Recipe) -> List<Int> {
  game = played(dish, hers, baked)
  chart = game.chart()
  if chart.size == 1 { return [baked.size] }

  next = suggest(game) else return []
  Verdict.all
    .filter_map(verdict => chart.first_where(recipe => next.verdict(recipe) == verdict))
    .flat_map(recipe => tastings_needed(dish, baked + [next], recipe))
}

test "her advice finds every recipe of every dish before the pantry runs out" {
  set_time_limit(120s)
  (dish, longest) = each((Dish.crumble, 6), (Dish.cobbler, 7), (Dish.pudding, 8))
  needed = tastings_needed(dish, [], least)
  expect needed.size == all_within(dish.most).size
  expect needed.max() == longest
}

test "her advice doesn't depend on the secret" {
  hers = each(Recipe(6, 6, 6, 6), Recipe(2, 5, 3, 4))
  expect suggest(Game(:pudding, hers)) == suggest(Game(:pudding, least))
}

test "she has no advice once the card is written" {
  var game = Game(:crumble, Recipe(1, 2, 3, 4))
  expect game.write_card(least)
  expect suggest(game) is none
}

test "she finds the pair that helps, even if no change to one ingredient does" {
  pairs = [pair_of(6315, 6432), pair_of(1243, 5654), about(:sweet), about(:rich)]
  var game = played(:pudding, Recipe(3, 2, 2, 5), pairs)
  expect game.chart().size == 14
  expect game.refusal(pair_of(1112, 1143)) is none
  expect suggest(game) is some(pair) and game.taste(pair)
}
