// The game in hand, and what's in the two bowls.
import json { Json }
import storage
import ./dish { Dish }
import ./game { Game }
import ./recipe { Recipe, all_within }
import ./tasting { Pair }

// This asks whether she used more of the sweet ingredient than of the fruit, which is a fair first
// question, and shows that a cut can run at a slant.
const opening = Pair { blue: Recipe(1, 1, 2, 1), red: Recipe(1, 1, 1, 2) }

data Saved { game: Game? = none }
Saved is Json

live saved = storage.slot("more-like-hers", Saved {})

// This is the game until there's a saved one.
var first_game = deal(:crumble)
pub var pair = opening

pub live game = @saved.value.game else @first_game
pub live dish = @game.dish
pub live chart = @game.chart()

fn deal(dish: Dish) -> Game {
  recipes = all_within(dish.most)
  Game(dish, recipes[Random.below(recipes.size)])
}
