// Aunt Ida's advice on what to bake next. She goes by the chart and the pantry, as the player does.

must not panic

import ./game { Game }
import ./pantry { Pantry }
import ./recipe { Handfuls, Ingredient, Recipe, all_within, smallest }
import ./tasting { Pair }

// Suggests a pair that teaches a lot for what it takes from the pantry. There are over a million
// pairs to choose from, so she only improves on a few first thoughts, and may miss the best.
pub fn suggest(game: Game) -> Pair? {
  claim if result is some(pair) { game.refusal(pair) is none }

  // She never gives up while there's a pair that could be baked.
  claim if result is none {
    every pair: Pair { game.refusal(pair) is not none }
  }

  search = Search { chart: game.chart(), pantry: game.pantry(), most: game.dish.most }
  best = first_thoughts().map(pair => search.improve(pair)).max_by(pair => search.worth(pair))
  if best is some(pair) and game.refusal(pair) is none { return pair }

  // When the jars are low, it can take two changes at once to learn anything.
  first_bakeable(game)
}

// Whether no pair can be baked as things stand, though a trip to the shop or taking a tasting back
// may change that. This names no pair, so it isn't advice.
pub fn is_tasting_over(game: Game) -> Bool {
  claim result == every pair: Pair { game.refusal(pair) is not none }

  first_bakeable(game) is none
}

// Tries every pair in turn.
fn first_bakeable(game: Game) -> Pair? {
  claim match result {
    some(pair) => game.refusal(pair) is none
    none => every pair: Pair { game.refusal(pair) is not none }
  }

  chart = game.chart()
  if game.card is not none or chart.size == 1 { return none }

  // A batch has to leave a handful of everything for the other bowl.
  pantry = game.pantry()
  batches = all_within(game.dish.most).filter(blue => pantry.can_fill(Pair { blue, red: smallest }))
  prove every pair: Pair {
    if game.refusal(pair) is none { batches.has(pair.blue) and batches.has(pair.red) }
  }

  for i, blue in batches {
    invariant every pair: Pair {
      if batches[..i].has(pair.blue) { game.refusal(pair) is not none }
    }

    for j, red in batches {
      invariant every tried in batches[..j] { game.refusal(Pair { blue, red: tried }) is not none }

      pair = Pair { blue, red }
      if pantry.can_fill(pair) and pair.divides(chart) { return pair }
    }
  }

  none
}

// All that she goes by as she looks for a pair.
type Search { chart: List<Recipe>, pantry: Pantry, most: Handfuls }

// Each of these weighs one ingredient against another, or against nothing, as cheaply as it can.
fn first_thoughts() -> List<Pair> {
  var pairs = [Pair { blue: smallest, red: smallest }].list()
  for i, one in Ingredient.all {
    for other in Ingredient.all[..i] {
      pairs.push(Pair { blue: smallest.changed(one, 2), red: smallest.changed(other, 2) })
    }
  }

  pairs
}

// Changes one ingredient at a time, for as long as that helps.
fn Search.improve(self, start: Pair) -> Pair {
  var best = start
  loop {
    next = @variations(best).max_by(pair => @worth(pair)) else return best
    if @worth(next) <= @worth(best) { return best }
    best = next
  }
}

fn Search.variations(self, pair: Pair) -> List<Pair> {
  var pairs = List<Pair>()
  for ingredient in Ingredient.all {
    for blue in 1..=@most {
      for red in 1..=@most {
        pairs.push(Pair {
          blue: pair.blue.changed(ingredient, blue),
          red: pair.red.changed(ingredient, red),
        })
      }
    }
  }

  pairs
}

// What the pair can be expected to teach, for the share of the pantry that it takes.
fn Search.worth(self, pair: Pair) -> F64 {
  if not @pantry.can_fill(pair) { return 0.0 }
  var strain = 0.0
  for it in Ingredient.all { strain += F64(pair.needs(it)) / F64(@pantry.left(it)) }

  // The 1 stands for the bother of any tasting, so that she doesn't ask for many tiny ones.
  @expected_halvings(pair) / (1.0 + strain)
}

fn Search.expected_halvings(self, pair: Pair) -> F64 {
  forecast = pair.forecast(@chart)
  shares = [forecast.blue, forecast.tie, forecast.red].map(left => F64(left) / F64(@chart.size))
  shares.filter(share => share > 0.0).sum(share => -share * share.log2())
}

// She doesn't know the secret either.
pub proof fn goes_by_the_verdicts(one: Game, other: Game) {
  require one.dish == other.dish and one.tastings == other.tastings and one.trips == other.trips
  require one.card is none and other.card is none
  claim suggest(one) == suggest(other)
}
