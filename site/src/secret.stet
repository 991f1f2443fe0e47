// Choosing the recipe that Grandfather remembers.
import ./dish { Dish }
import ./game { Game }
import ./recipe { Recipe, all_within }

// This is the game until there's a saved one. It's in a file with no handlers, so none can change
// it.
pub var first_game = Game(:crumble, choose(:crumble))

pub fn choose(dish: Dish) -> Recipe {
  claim result.is_within(dish.most)

  recipes = all_within(dish.most)
  recipes[Random.below(recipes.size)]
}
