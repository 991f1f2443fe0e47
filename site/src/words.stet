// Phrases that several parts of the page share.
import ./dish { Dish }
import ./game { Game }
import ./recipe { Ingredient, Recipe }
import ./tasting { Verdict }

// As in "flour 2, butter 1, sugar 3, apples 4".
pub fn describe(dish: Dish, recipe: Recipe) -> Text {
  Ingredient.all.map(it => "{dish.word_for(it)} {recipe.amount(it)}").join(", ")
}

pub fn capitalized(word: Str) -> Text { word[..1].upper_ascii() + word[1..] }

pub fn standing(game: Game, recipe: Recipe) -> Text {
  match game.ruled_out_by(recipe) {
    some(index) => "Tasting {index + 1} ruled it out."
    none => "It could be hers."
  }
}

pub table report(verdict: Verdict) -> Str {
  :blue => "He picked blue"
  :tie  => "He called a tie"
  :red  => "He picked red"
}
