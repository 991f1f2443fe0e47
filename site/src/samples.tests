// The recipes, pairs and games that tests start from.
import ./dish { Dish }
import ./game { Game }
import ./recipe { Handfuls, Ingredient, Recipe }
import ./tasting { Pair }

pub const least = Recipe(1, 1, 1, 1)

// With this recipe for hers, a pair `about` any ingredient is a tie, and the four leave no other.
pub const twos = Recipe(2, 2, 2, 2)

// With this one, the same four leave it and the one with four handfuls of fruit.
pub const narrowed = Recipe(2, 2, 2, 3)

// No two of its amounts are the same, so a test notices if they're mixed up.
pub const uneven = Recipe(4, 2, 1, 3)

// Each number is a batch's four amounts in the jars' order, as in 1121.
pub fn pair_of(blue: Int, red: Int) -> Pair { Pair { blue: batch_of(blue), red: batch_of(red) } }

fn batch_of(number: Int) -> Recipe {
  digit = [1000, 100, 10, 1].map(place => Handfuls(number / place % 10))
  Recipe(digit[0], digit[1], digit[2], digit[3])
}

// This asks whether she used less than two handfuls of the ingredient, just two, or more.
pub fn about(ingredient: Ingredient) -> Pair {
  Pair { blue: least, red: least.changed(ingredient, 3) }
}

// A game in which these pairs have been baked.
pub fn played(dish: Dish, hers: Recipe, pairs: [Pair]) -> Game {
  var game = Game(dish, hers)
  for pair in pairs { expect game.taste(pair) }
  game
}

// Two crumbles are left, which differ in `scarce` alone, and its jar is down to `left` handfuls.
pub fn down_to(scarce: Ingredient, left: Int) -> Game {
  var game = Game(:crumble, twos.changed(scarce, 3))
  for i, other in Ingredient.all.filter(it => it != scarce) {
    blue = least.changed(scarce, if i == 0 { (8 - left) / 2 } else { 2 })
    expect game.taste(Pair { blue, red: blue.changed(other, 3) })
  }

  blue = least.changed(scarce, 1 + left % 2)
  expect game.taste(Pair { blue, red: least.changed(scarce, 3) })
  expect game.chart().size == 2 and game.pantry().left(scarce) == left
  game
}

// If hers is `twos`, these leave 16 crumbles.
pub const two_ties = [about(:base), about(:rich)]
