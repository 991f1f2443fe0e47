// Recipes, and how far apart two of them are.

pub const most_handfuls = 6

// A batch has whole handfuls, and some of everything.
pub type Handfuls = Int where 1 <= it <= most_handfuls

// These are the four parts of any dish. Each dish has its own names for them.
pub type Ingredient = base | rich | sweet | fruit

pub data Recipe { base: Handfuls, rich: Handfuls, sweet: Handfuls, fruit: Handfuls }

pub fn Recipe.new(base: Handfuls, rich: Handfuls, sweet: Handfuls, fruit: Handfuls) -> Recipe {
  Recipe { base, rich, sweet, fruit }
}

pub const smallest = Recipe { base: 1, rich: 1, sweet: 1, fruit: 1 }

pub fn Recipe.amount(self, ingredient: Ingredient) -> Handfuls {
  claim result == [@base, @rich, @sweet, @fruit][Int(ingredient)]

  match ingredient {
    :base => @base
    :rich => @rich
    :sweet => @sweet
    :fruit => @fruit
  }
}

pub fn Recipe.changed(self, ingredient: Ingredient, amount: Handfuls) -> Recipe {
  claim every other: Ingredient {
    result.amount(other) == if other == ingredient { amount } else { @amount(other) }
  }

  match ingredient {
    :base => Recipe { ..self, base: amount }
    :rich => Recipe { ..self, rich: amount }
    :sweet => Recipe { ..self, sweet: amount }
    :fruit => Recipe { ..self, fruit: amount }
  }
}

// Whether the recipe has no more than `most` handfuls of anything.
pub fn Recipe.is_within(self, most: Handfuls) -> Bool {
  claim result == every ingredient: Ingredient { @amount(ingredient) <= most }

  @base <= most and @rich <= most and @sweet <= most and @fruit <= most
}

// The square of the straight-line distance, which keeps comparisons exact.
pub fn Recipe.squared_distance(self, other: Recipe) -> Int {
  claim result >= 0
  claim (result == 0) == (self == other)

  squared(@base - other.base)
    + squared(@rich - other.rich)
    + squared(@sweet - other.sweet)
    + squared(@fruit - other.fruit)
}

fn squared(difference: Int) -> Int {
  require -most_handfuls < difference < most_handfuls

  difference * difference
}

// The recipes are numbered from 0, with their four amounts for digits.
spec fn position(recipe: Recipe) -> Int {
  by_base = recipe.base - 1
  by_rich = by_base * most_handfuls + recipe.rich - 1
  by_sweet = by_rich * most_handfuls + recipe.sweet - 1
  by_sweet * most_handfuls + recipe.fruit - 1
}

const recipe_count = most_handfuls * most_handfuls * most_handfuls * most_handfuls

fn recipe_at(index: Int) -> Recipe {
  require 0 <= index < recipe_count
  claim position(result) == index

  Recipe {
    base: index / most_handfuls / most_handfuls / most_handfuls + 1,
    rich: index / most_handfuls / most_handfuls % most_handfuls + 1,
    sweet: index / most_handfuls % most_handfuls + 1,
    fruit: index % most_handfuls + 1,
  }
}

fn every_recipe() -> List<Recipe> {
  claim every recipe: Recipe { result.has(recipe) } by { prove result[position(recipe)] == recipe }
  claim result.all_distinct(recipe => recipe)

  List.filled_by(recipe_count, recipe_at)
}

// Lists the recipes that have up to `most` handfuls of each ingredient.
pub fn all_within(most: Handfuls) -> List<Recipe> {
  claim every recipe: Recipe { result.has(recipe) == recipe.is_within(most) }
  claim result.all_distinct(recipe => recipe)

  every_recipe().filter(recipe => recipe.is_within(most))
}
