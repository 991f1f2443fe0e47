// The dishes that Grandfather remembers.
import json { Json }
import ./recipe { Handfuls, Ingredient }

// `most` is the most handfuls of one thing that she could have used. `stock` is how many handfuls
// of each ingredient the pantry starts with.
pub table Dish | title: Str          | most: Handfuls | stock: Size {
  crumble      | "Apple Crumble"     | 4              | 20
  cobbler      | "Plum Cobbler"      | 5              | 22
  pudding      | "Midwinter Pudding" | 6              | 24
}

pub Dish is Json

pub table Dish.word_for(self, ingredient: Ingredient) -> Str {
  :crumble | :base  => "flour"
  :cobbler | :base  => "oats"
  :pudding | :base  => "crumbs"
  :pudding | :rich  => "almonds"
  _        | :rich  => "butter"
  _        | :sweet => "sugar"
  :crumble | :fruit => "apples"
  :cobbler | :fruit => "plums"
  :pudding | :fruit => "currants"
}

pub table Dish.method(self) -> Str {
  :crumble => "Rub it together with cold fingers, heap it over the apples, and bake until the kitchen smells right."
  :cobbler => "Stone the plums, drop the rest on top in rough spoonfuls, and bake until the juice comes through."
  :pudding => "Everyone stirs once and makes a wish. Bake it slowly, for about as long as a good walk."
}
