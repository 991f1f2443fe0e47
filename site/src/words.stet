// Phrases that several parts of the page share.
import ./dish { Dish }
import ./recipe { Ingredient, Recipe }

// As in "2 flour, 1 butter, 3 sugar, 4 apples".
pub fn describe(dish: Dish, recipe: Recipe) -> Text {
  Ingredient.all.map(it => "{recipe.amount(it)} {dish.word_for(it)}").join(", ")
}

pub fn capitalized(word: Str) -> Text { word[..1].upper_ascii() + word[1..] }
