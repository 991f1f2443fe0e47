// Recipes, and how far apart two of them are.

pub const most_handfuls = 6

// A batch has whole handfuls, and some of everything.
pub type Handfuls = Int where 1 <= it <= most_handfuls

// These are the four parts of any dish. Each dish has its own names for them.
pub type Ingredient = base | rich | sweet | fruit

pub data Recipe { base: Handfuls, rich: Handfuls, sweet: Handfuls, fruit: Handfuls }

pub fn Recipe.new(base: Handfuls, rich: Handfuls, sweet: Handfuls, fruit: Handfuls) -> Recipe {
  Recipe { base, rich, sweet, fruit }
}

pub fn Recipe.amount(self, ingredient: Ingredient) -> Handfuls {
  match ingredient {
    :base => @base
    :rich => @rich
    :sweet => @sweet
    :fruit => @fruit
  }
}

pub fn Recipe.changed(self, ingredient: Ingredient, amount: Handfuls) -> Recipe {
  claim every other: Ingredient {
    result.amount(other) == if other == ingredient { amount } else { @amount(other) }
  }

  match ingredient {
    :base => Recipe { ..self, base: amount }
    :rich => Recipe { ..self, rich: amount }
    :sweet => Recipe { ..self, sweet: amount }
    :fruit => Recipe { ..self, fruit: amount }
  }
}

// Whether the recipe has no more than `most` handfuls of anything.
pub fn Recipe.is_within(self, most: Handfuls) -> Bool {
  claim result == every ingredient: Ingredient { @amount(ingredient) <= most }

  @base <= most and @rich <= most and @sweet <= most and @fruit <= most
}

// The square of the straight-line distance, which keeps comparisons exact.
pub fn Recipe.squared_distance(self, other: Recipe) -> Int {
  claim result >= 0
  claim (result == 0) == (self == other)

  squared(@base - other.base)
    + squared(@rich - other.rich)
    + squared(@sweet - other.sweet)
    + squared(@fruit - other.fruit)
}

fn squared(n: Int) -> Int { n * n }

fn every_recipe() -> List<Recipe> {
  claim every recipe: Recipe { result.has(recipe) }

  amounts: List<Handfuls> = [1, 2, 3, 4, 5, 6]
  amounts.flat_map(base => amounts.flat_map(rich => amounts.flat_map(sweet => {
    amounts.map(fruit => Recipe { base, rich, sweet, fruit })
  })))
}

// Lists the recipes that have up to `most` handfuls of each ingredient.
pub fn all_within(most: Handfuls) -> List<Recipe> {
  claim every recipe: Recipe { result.has(recipe) == recipe.is_within(most) }

  every_recipe().filter(recipe => recipe.is_within(most))
}
