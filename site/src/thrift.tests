import random
import ./samples { pair_of, played, twos }

fn use_less(game: Game, blue: Int, red: Int) -> Pair? {
  cheapest(game, game.tastings.size, pair_of(blue, red))
}

test "a new game's question is asked for as little as it can be" {
  crumble = Game(:crumble, twos)
  expect use_less(crumble, 4443, 4434) == pair_of(1121, 1112)
  expect use_less(crumble, 1121, 1112) is none
  expect use_less(crumble, 2444, 3444) == pair_of(1111, 4111)

  // 1111 against 4111 asks the same, and is lower, but costs no less.
  expect use_less(crumble, 2111, 3111) is none

  pudding = Game(:pudding, twos)
  expect use_less(pudding, 6564, 5636) == pair_of(2141, 1213)
  expect use_less(pudding, 6666, 5555) is none
}

test "only the recipes that are still on the chart have to get the same verdict" {
  expect use_less(Game(:crumble, twos), 1111, 3311) is none
  expect use_less(played(:crumble, twos, [pair_of(1111, 3111)]), 1111, 3311) == pair_of(1111, 1311)
}

test "a cheaper pair that the jars can't fill is passed over, until they're refilled" {
  var game = played(:crumble, twos, [pair_of(1141, 3141), pair_of(1141, 1341), pair_of(1111, 1112)])
  expect game.pantry().left(:sweet) == 2 and use_less(game, 4414, 4434) is none
  expect game.go_to_shop()
  expect use_less(game, 4414, 4434) == pair_of(1111, 1131)
}

// This follows README.md's rule for "Use less", and tries every pair on the whole chart. It shares
// no search or test of the jars with `cheapest`, so that one slip can't change both.
fn plain_cheapest(game: Game, pair: Pair) -> Pair? {
  chart = game.chart()
  batches = all_within(game.dish.most)
  found = batches.flat_map(
    blue => batches
      .map(red => Pair { blue, red })
      .filter(other => chart.all(it => other.verdict(it) == pair.verdict(it)))
  )
  lowest = try found
    .filter(other => Ingredient.all.all(it => other.needs(it) <= game.pantry().left(it)))
    .min_by(other => (handfuls(other).sum(), handfuls(other)))
  if handfuls(lowest).sum() < handfuls(pair).sum() { lowest } else { none }
}

fn handfuls(pair: Pair) -> List<Int> {
  [pair.blue, pair.red].flat_map(batch => Ingredient.all.map(it => Int(batch.amount(it))))
}

test "it agrees with a plain search all through a game, and when looking back" {
  set_time_limit(120s)
  var rng = random.new(each(0..12))
  batches = all_within(4)
  var game = Game(:crumble, batches[rng.below(256)])
  var offers = List<Pair?>()
  for _ in 0..12 {
    pair = Pair { blue: batches[rng.below(256)], red: batches[rng.below(256)] }
    if not pair.divides(game.chart()) { continue }
    offer = plain_cheapest(game, pair)
    expect cheapest(game, game.tastings.size, pair) == offer
    if game.taste(pair) { offers.push(offer) } else { _ = game.go_to_shop() }
  }

  for count, offer in offers {
    expect cheapest(game, count, game.tastings[count].pair) == offer
  }
}

test "the warning needs a forecast of more than 3 to the power of the tastings that could follow" {
  expect not may_not_last(Game(:crumble, twos), pair_of(1444, 3444))

  // Each of these has a largest forecast of 32, and leaves 4, 6 or 8 in the emptiest jar.
  game = played(:crumble, twos, [pair_of(1444, 3444)])
  expect may_not_last(game, pair_of(4144, 4344)) and emptiest(game, pair_of(4144, 4344)) == :sweet
  expect may_not_last(game, pair_of(1113, 1313)) and emptiest(game, pair_of(1113, 1313)) == :fruit
  expect not may_not_last(game, pair_of(1122, 1322))

  // This leaves 7 apples, which is three tastings and not four.
  expect pair_of(1113, 1312).forecast(game.chart()).red == 40
  expect may_not_last(game, pair_of(1113, 1312))
}

test "there's no warning if the last tasting settles it, or if the pair can't be baked" {
  pairs = [pair_of(1444, 3444), pair_of(1111, 1311), pair_of(1111, 1131), pair_of(1112, 1113)]
  game = played(:crumble, twos, pairs)
  expect Ingredient.all.map(it => game.pantry().left(it)) == [10, 4, 4, 3]
    and game.chart().size == 2
  expect game.refusal(pair_of(1111, 1112)) is none and not may_not_last(game, pair_of(1111, 1112))
  expect not may_not_last(game, pair_of(1111, 1114))
  expect not may_not_last(game, pair_of(1111, 2111))
}
