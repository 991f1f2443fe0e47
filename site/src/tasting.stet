// Grandfather's verdict on a pair of batches, and what follows from it.
import ./recipe { Ingredient, Recipe }

pub table Bowl | title: Str {
  blue         | "Blue bowl"
  red          | "Red bowl"
}

pub type Verdict = blue | tie | red

pub data Pair { blue: Recipe, red: Recipe }
pub data Tasting { pair: Pair, verdict: Verdict }

pub fn Pair.batch(self, bowl: Bowl) -> Recipe {
  match bowl {
    :blue => @blue
    :red => @red
  }
}

pub fn Pair.filled(self, bowl: Bowl, batch: Recipe) -> Pair {
  claim every other: Bowl {
    result.batch(other) == if other == bowl { batch } else { @batch(other) }
  }

  match bowl {
    :blue => Pair { ..self, blue: batch }
    :red => Pair { ..self, red: batch }
  }
}

// The handfuls of one ingredient that the two batches take from the pantry.
pub fn Pair.needs(self, ingredient: Ingredient) -> Int {
  @blue.amount(ingredient) + @red.amount(ingredient)
}

// All the handfuls in both bowls.
pub fn Pair.cost(self) -> Int {
  spec in_blue = @blue.base + @blue.rich + @blue.sweet + @blue.fruit
  spec in_red = @red.base + @red.rich + @red.sweet + @red.fruit
  claim result == in_blue + in_red

  @needs(:base) + @needs(:rich) + @needs(:sweet) + @needs(:fruit)
}

// This says what "closer" means, apart from the code that works it out.
spec fn gap(one: Recipe, other: Recipe) -> Int {
  (one.base - other.base) * (one.base - other.base)
    + (one.rich - other.rich) * (one.rich - other.rich)
    + (one.sweet - other.sweet) * (one.sweet - other.sweet)
    + (one.fruit - other.fruit) * (one.fruit - other.fruit)
}

// What Grandfather says of this pair, if the recipe that he remembers is `hers`.
pub fn Pair.verdict(self, hers: Recipe) -> Verdict {
  claim (result == :blue) == (gap(@blue, hers) < gap(@red, hers))
  claim (result == :red) == (gap(@red, hers) < gap(@blue, hers))
  claim (result == :tie) == (gap(@blue, hers) == gap(@red, hers))

  // He never passes over her own recipe for another.
  claim if @blue == hers and @red != hers { result == :blue }
  claim if @red == hers and @blue != hers { result == :red }

  (to_blue, to_red) = (hers.squared_distance(@blue), hers.squared_distance(@red))
  if to_blue < to_red { :blue } else if to_red < to_blue { :red } else { :tie }
}

// He has no favorite bowl: swapping the batches swaps his answer.
pub proof fn has_no_favorite_bowl(one: Recipe, other: Recipe, hers: Recipe) {
  claim (Pair { blue: one, red: other }.verdict(hers) == :blue)
    == (Pair { blue: other, red: one }.verdict(hers) == :red)
}

// Whether he would have said the same if this recipe were hers.
pub fn Tasting.allows(self, recipe: Recipe) -> Bool { @pair.verdict(recipe) == @verdict }

// Whether his answer depends on which of these recipes is hers.
pub fn Pair.divides(self, recipes: [Recipe]) -> Bool {
  claim result == any one in recipes {
    any other in recipes { @verdict(one) != @verdict(other) }
  }

  first = recipes.first() else return false
  recipes.any(recipe => @verdict(recipe) != @verdict(first))
}

// How many recipes would be left on the chart after each verdict.
pub data Forecast { blue: Int, tie: Int, red: Int }

pub fn Pair.forecast(self, chart: [Recipe]) -> Forecast {
  claim result.blue == chart.count(recipe => @verdict(recipe) == :blue)
  claim result.tie == chart.count(recipe => @verdict(recipe) == :tie)
  claim result.red == chart.count(recipe => @verdict(recipe) == :red)

  var forecast = Forecast { blue: 0, tie: 0, red: 0 }
  for recipe in chart {
    match @verdict(recipe) {
      :blue => forecast.blue += 1
      :tie => forecast.tie += 1
      :red => forecast.red += 1
    }
  }

  forecast
}

// The figure that's shown for a verdict is the size of the chart that it would leave.
pub proof fn forecast_comes_true(pair: Pair, chart: [Recipe], verdict: Verdict) {
  claim pair.forecast(chart).after(verdict)
    == chart.filter(recipe => pair.verdict(recipe) == verdict).size
}

pub fn Forecast.after(self, verdict: Verdict) -> Int {
  match verdict {
    :blue => @blue
    :tie => @tie
    :red => @red
  }
}
