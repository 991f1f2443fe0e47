// The game in hand, and what's in the two bowls.
import ./dish { Dish }
import ./game { Game }
import ./recipe { Recipe, all_within }
import ./tasting { Pair }

// This asks whether she used more of the sweet ingredient than of the fruit, which is a fair first
// question, and shows that a cut can run at a slant.
const opening = Pair { blue: Recipe(1, 1, 2, 1), red: Recipe(1, 1, 1, 2) }

pub var game = deal(:crumble)
pub var pair = opening

pub live dish = @game.dish
pub live chart = @game.chart()

fn deal(dish: Dish) -> Game {
  recipes = all_within(dish.most)
  Game(dish, recipes[Random.below(recipes.size)])
}
