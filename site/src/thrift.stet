// Making the pantry last. This goes by the chart and the jars, as the player does.

must not panic

import ./game { Game }
import ./pantry { Pantry }
import ./recipe { Ingredient, Recipe, all_within }
import ./tasting { Pair, Verdict }

// Whether `other` could have been put in the bowls in place of `pair` after `count` tastings, and
// would have asked the same question for less.
spec fn spares(game: Game, count: Int, pair: Pair, other: Pair) -> Bool {
  other.cost() < pair.cost()
    and other.blue.is_within(game.dish.most)
    and other.red.is_within(game.dish.most)
    and (every it: Ingredient { other.needs(it) <= game.pantry_after(count).left(it) })
    and every recipe in game.chart_after(count) { other.verdict(recipe) == pair.verdict(recipe) }
}

// Pairs go in order of their cost, then of blue's amounts, and then of red's.
spec fn order(pair: Pair) -> (Int, (Int, Int, Int, Int), (Int, Int, Int, Int)) {
  (blue, red) = (pair.blue, pair.red)
  (
    pair.cost(),
    (blue.base, blue.rich, blue.sweet, blue.fruit),
    (red.base, red.rich, red.sweet, red.fruit),
  )
}

// What "Use less" gives for this pair, with the chart and the jars as they were after `count`
// tastings. It gives none if nothing costs less.
pub fn cheapest(game: Game, count: Int, pair: Pair) -> Pair? {
  require 0 <= count <= game.tastings.size
  claim match result {
    some(best) => spares(game, count, pair, best) and every other: Pair {
      if spares(game, count, pair, other) { order(best) <= order(other) }
    }
    none => every other: Pair { not spares(game, count, pair, other) }
  }

  chart = game.chart_after(count)
  pantry = game.pantry_after(count)
  batches = all_within(game.dish.most)
  var best: Pair? = none

  // There are over a million pairs, and nearly all of them fail on a recipe that an earlier one
  // failed on. So those few recipes are tried before the whole chart is.
  var telltales = List<Recipe>()
  for i, blue in batches {
    invariant if best is some(found) { spares(game, count, pair, found) }
    invariant every tried: Pair {
      if batches[..i].has(tried.blue) and spares(game, count, pair, tried) {
        is_no_worse(best, tried)
      }
    }

    for j, red in batches {
      invariant every it in telltales { chart.has(it) }
      invariant if best is some(found) { spares(game, count, pair, found) }
      invariant every tried: Pair {
        is_done =
          batches[..i].has(tried.blue) or (tried.blue == blue and batches[..j].has(tried.red))
        if is_done and spares(game, count, pair, tried) { is_no_worse(best, tried) }
      }

      other = Pair { blue, red }
      if other.cost() >= pair.cost() { continue }
      if best is some(rival) and rank(rival) <= rank(other) { continue }
      if telltales.any(it => other.verdict(it) != pair.verdict(it)) { continue }
      if not pantry.can_fill(other) { continue }
      match chart.first_where(it => other.verdict(it) != pair.verdict(it)) {
        some(telltale) => telltales.push(telltale)
        none => best = other
      }
    }
  }

  best
}

spec fn is_no_worse(best: Pair?, other: Pair) -> Bool {
  best is some(found) and rank(found) <= rank(other)
}

// The cost, followed by the eight amounts as digits.
fn rank(pair: Pair) -> Int {
  (pair.cost() * 10_000 + digits(pair.blue)) * 10_000 + digits(pair.red)
}

fn digits(batch: Recipe) -> Int {
  batch.base * 1000 + batch.rich * 100 + batch.sweet * 10 + batch.fruit
}

fn left_after(pantry: Pantry, pair: Pair, jar: Ingredient) -> Int {
  pantry.left(jar) - pair.needs(jar)
}

// The jar that would be emptiest after baking this pair, or the first of several.
pub fn emptiest(game: Game, pair: Pair) -> Ingredient {
  spec least = game.pantry().left(result) - pair.needs(result)
  claim every it: Ingredient { least <= game.pantry().left(it) - pair.needs(it) }
  claim every it: Ingredient {
    if Int(it) < Int(result) { least < game.pantry().left(it) - pair.needs(it) }
  }

  pantry = game.pantry()
  var lowest = Ingredient.base
  for jar in Ingredient.all {
    if left_after(pantry, pair, jar) < left_after(pantry, pair, lowest) { lowest = jar }
  }

  lowest
}

// Whether baking this pair could leave more recipes than the rest of the pantry can tell apart.
// Each tasting takes two handfuls or more from every jar, and at best splits the chart in three.
pub fn may_not_last(game: Game, pair: Pair) -> Bool {
  spec jar = emptiest(game, pair)
  claim result
    == (game.refusal(pair) is none and any verdict: Verdict {
      pair.forecast(game.chart()).after(verdict)
        > 3.power((game.pantry().left(jar) - pair.needs(jar)) / 2)
    })

  if game.refusal(pair) is not none { return false }
  tastings_left = left_after(game.pantry(), pair, emptiest(game, pair)) / 2
  forecast = pair.forecast(game.chart())
  largest = max(forecast.blue, max(forecast.tie, forecast.red))
  3.checked_pow(tastings_left) is some(told_apart) and largest > told_apart
}

// "Use less" and the warning give nothing away: they're the same whichever recipe is hers.
pub proof fn goes_by_the_verdicts(one: Game, other: Game, count: Int, pair: Pair) {
  require one.dish == other.dish and one.tastings == other.tastings and one.trips == other.trips
  require 0 <= count <= one.tastings.size
  claim cheapest(one, count, pair) == cheapest(other, count, pair)
  claim if one.card is none and other.card is none {
    may_not_last(one, pair) == may_not_last(other, pair)
      and emptiest(one, pair) == emptiest(other, pair)
  }
}
