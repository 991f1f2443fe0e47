// The dishes that Grandfather remembers.
import ./recipe { Handfuls, Ingredient }

// `most` is the most handfuls of one thing that she could have used. `stock` is how many handfuls
// of each ingredient the pantry starts with.
pub table Dish | title: Str          | most: Handfuls | stock: Size {
  crumble      | "Apple Crumble"     | 4              | 20
  cobbler      | "Plum Cobbler"      | 5              | 22
  pudding      | "Midwinter Pudding" | 6              | 24
}

pub table Dish.word_for(self, ingredient: Ingredient) -> Str {
  :crumble | :base  => "flour"
  :cobbler | :base  => "oats"
  :pudding | :base  => "crumbs"
  :pudding | :rich  => "almonds"
  _        | :rich  => "butter"
  _        | :sweet => "sugar"
  :crumble | :fruit => "apples"
  :cobbler | :fruit => "plums"
  :pudding | :fruit => "currants"
}
