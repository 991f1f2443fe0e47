fn pair_of(blue: Recipe, red: Recipe) -> Pair { Pair { blue, red } }

const about_flour = pair_of(Recipe(1, 1, 1, 1), Recipe(3, 1, 1, 1))

test "a tasting cuts the chart and draws on the pantry" {
  var game = Game(:crumble, Recipe(4, 2, 1, 3))
  expect game.chart().size == 256
  expect game.taste(about_flour)
  expect game.tastings.map(it => it.verdict) == [:red]
  expect game.chart().size == 128 and game.chart().all(recipe => recipe.base >= 3)
  expect game.chart_after(0).size == 256
  expect Ingredient.all.map(it => Dish.crumble.stock - game.pantry(it)) == [4, 2, 2, 2]
}

test "a tie leaves only the recipes that are as far from both" {
  var game = Game(:crumble, Recipe(2, 2, 1, 3))
  expect game.taste(about_flour)
  expect game.chart().size == 64 and game.chart().all(recipe => recipe.base == 2)
}

test "a pair whose verdict is already known isn't baked" {
  var game = Game(:crumble, Recipe(4, 2, 1, 3))
  expect game.refusal(pair_of(Recipe(2, 2, 2, 2), Recipe(2, 2, 2, 2))) == :nothing_to_learn
  expect game.taste(about_flour)
  expect game.refusal(about_flour) == :nothing_to_learn
  expect game.refusal(pair_of(Recipe(5, 1, 1, 1), Recipe(1, 1, 1, 1))) == :too_large
}

test "the last handful can be used, but no more" {
  var game = Game(:crumble, Recipe(4, 2, 1, 3))
  expect game.taste(pair_of(Recipe(1, 1, 4, 1), Recipe(3, 1, 4, 1)))
  expect game.taste(pair_of(Recipe(3, 1, 4, 1), Recipe(4, 1, 4, 1)))
  expect game.pantry(:sweet) == 4
  expect game.refusal(pair_of(Recipe(1, 1, 2, 1), Recipe(1, 3, 3, 1))) == :short_of(:sweet)
  expect game.taste(pair_of(Recipe(1, 1, 2, 1), Recipe(1, 3, 2, 1)))
  expect game.pantry(:sweet) == 0
}

test "the pantry is bare once a jar is down to one handful, but not at two" {
  (sugar, is_bare) = each((1, false), (2, true))
  var game = Game(:crumble, Recipe(4, 2, 1, 3))
  expect game.taste(pair_of(Recipe(1, 1, 4, 1), Recipe(3, 1, 4, 1)))
  expect game.taste(pair_of(Recipe(3, 1, 4, 1), Recipe(4, 1, 4, 1)))
  expect game.taste(pair_of(Recipe(1, 1, 1, 1), Recipe(1, 3, sugar, 1)))
  expect game.is_pantry_bare() == is_bare
}

test "the card reveals her recipe, and is final" {
  var game = Game(:crumble, Recipe(4, 2, 1, 3))
  expect game.revealed() is none
  expect game.write_card(Recipe(1, 1, 1, 1))
  expect not game.write_card(Recipe(4, 2, 1, 3))
  expect game.card == Recipe(1, 1, 1, 1) and game.revealed() == Recipe(4, 2, 1, 3)
  expect game.refusal(about_flour) == :card_is_written
}

test "the card refuses a recipe that's ruled out or too large, and can still be written" {
  var game = Game(:crumble, Recipe(4, 2, 1, 3))
  expect game.taste(about_flour)
  expect not game.write_card(each(Recipe(2, 2, 1, 3), Recipe(4, 2, 1, 5), Recipe(6, 6, 6, 6)))
  expect game.card is none and game.revealed() is none
  expect game.write_card(Recipe(3, 4, 4, 4))
}

test "advice is remembered, but none is taken once the card is written" {
  var helped = Game(:crumble, Recipe(4, 2, 1, 3)), alone = Game(:crumble, Recipe(4, 2, 1, 3))
  expect helped.take_advice() and helped.taste(about_flour) and helped.had_advice
  expect alone.write_card(Recipe(4, 2, 1, 3))
  expect not alone.take_advice() and not alone.had_advice
}

test "every tasting shrinks the chart, and leaves her recipe on it" (hers: Recipe, pairs: [Pair]) {
  var game = Game(:pudding, hers)
  for pair in pairs {
    before = game.chart().size
    if game.taste(pair) { expect game.chart().size < before }
    expect game.chart().has(hers) and Ingredient.all.all(it => game.pantry(it) >= 0)
  }
}
