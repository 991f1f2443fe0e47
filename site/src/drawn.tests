// Games and screens that are drawn at random, from seeds that are the same on every run.
import random
import ./dish { Dish }
import ./game { Game }
import ./helpers { Screen }
import ./recipe { Recipe, all_within }
import ./tasting { Pair }

// Each draw takes seconds in Chromium, so raise this only for a longer search by hand.
pub const draws = 16

pub fn any_recipe(edit dice: random.Rng, dish: Dish) -> Recipe {
  recipes = all_within(dish.most)
  recipes[dice.below(recipes.size)]
}

// Pairs that are chosen carelessly soon run the pantry low, which gives the kitchen more to say.
pub fn any_game(edit dice: random.Rng) -> Game {
  dish = Dish.all[dice.below(Dish.all.size)]
  var game = Game(dish, any_recipe(edit dice, dish))
  for _ in 0..dice.below(8) {
    _ = game.taste(Pair { blue: any_recipe(edit dice, dish), red: any_recipe(edit dice, dish) })
  }

  if dice.below(2) == 0 { expect game.take_advice() }
  game
}

// The widths are a phone's, those with the chart below the kitchen, and those with it alongside.
pub fn any_screen(edit dice: random.Rng) -> Screen {
  (narrowest, widest) = [(360, 430), (360, 896), (897, 1400)][dice.below(3)]
  Screen {
    width: narrowest + dice.below(widest - narrowest + 1),
    height: 375 + dice.below(600),
    is_touch: dice.below(4) > 0,
  }
}
