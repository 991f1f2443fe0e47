// Choosing the recipe that Grandfather remembers.
import ./dish { Dish }
import ./game { Game }
import ./recipe { Recipe, all_within }

// This is the game for as long as there's no saved one. He gives no verdict in it until it's saved.
pub var first_game = new_crumble()

pub fn renew_first_game() { @first_game = new_crumble() }

fn new_crumble() -> Game { Game(:crumble, choose(:crumble)) }

pub fn choose(dish: Dish) -> Recipe {
  claim result.is_within(dish.most)

  recipes = all_within(dish.most)
  recipes[Random.below(recipes.size)]
}
