import ./samples { about, least, pair_of, played, two_ties, twos, uneven }

test "a tasting cuts the chart and draws on the pantry" {
  var game = Game(:crumble, uneven)
  expect game.chart().size == 256
  expect game.taste(about(:base))
  expect game.tastings.map(it => it.verdict) == [:red]
  expect game.chart().size == 128 and game.chart().all(recipe => recipe.base >= 3)
  expect game.chart_after(0).size == 256
  expect Ingredient.all.map(it => Dish.crumble.stock - game.pantry().left(it)) == [4, 2, 2, 2]
}

test "a tie leaves only the recipes that are as far from both" {
  var game = Game(:crumble, Recipe(2, 2, 1, 3))
  expect game.taste(about(:base))
  expect game.chart().size == 64 and game.chart().all(recipe => recipe.base == 2)
}

test "a pair whose verdict is already known isn't baked" {
  var game = Game(:crumble, uneven)
  expect game.refusal(pair_of(2222, 2222)) == :nothing_to_learn
  expect game.taste(about(:base))
  expect game.refusal(about(:base)) == :nothing_to_learn
  expect game.refusal(pair_of(5111, 1111)) == :too_large
}

test "the last handful can be used, but no more" {
  var game = Game(:crumble, uneven)
  expect game.taste(pair_of(1141, 3141))
  expect game.taste(pair_of(3141, 4141))
  expect game.pantry().left(:sweet) == 4
  expect game.refusal(pair_of(1121, 1331)) == :short_of(:sweet)
  expect game.taste(pair_of(1121, 1321))
  expect game.pantry().left(:sweet) == 0
}

test "the pantry is bare once a jar is down to one handful, but not at two" {
  (sugar, is_bare) = each((1, false), (2, true))
  var game = Game(:crumble, uneven)
  expect game.taste(pair_of(1141, 3141))
  expect game.taste(pair_of(3141, 4141))
  expect game.taste(Pair { blue: least, red: Recipe(1, 3, sugar, 1) })
  expect game.is_pantry_bare() == is_bare
}

test "the card reveals her recipe, and is final" {
  var game = Game(:crumble, uneven)
  expect game.revealed() is none
  expect game.write_card(least)
  expect not game.write_card(uneven)
  expect game.card == least and game.revealed() == uneven
  expect game.refusal(about(:base)) == :card_is_written
}

test "the card refuses a recipe that's ruled out or too large, and can still be written" {
  var game = Game(:crumble, uneven)
  expect game.taste(about(:base))
  expect not game.write_card(each(Recipe(2, 2, 1, 3), Recipe(4, 2, 1, 5), Recipe(6, 6, 6, 6)))
  expect game.card is none and game.revealed() is none
  expect game.write_card(Recipe(3, 4, 4, 4))
}

test "advice is remembered, but none is taken once the card is written" {
  var helped = Game(:crumble, uneven), alone = Game(:crumble, uneven)
  expect helped.take_advice() and helped.taste(about(:base)) and helped.had_advice
  expect alone.write_card(uneven)
  expect not alone.take_advice() and not alone.had_advice
}

test "every tasting shrinks the chart, and leaves her recipe on it" (hers: Recipe, pairs: [Pair]) {
  var game = Game(:pudding, hers)
  for pair in pairs {
    before = game.chart().size
    if game.taste(pair) { expect game.chart().size < before }
    expect game.chart().has(hers) and Ingredient.all.all(it => game.pantry().left(it) >= 0)
  }
}

fn jars(game: Game) -> List<Int> { Ingredient.all.map(it => game.pantry().left(it)) }

test "a trip refills the jars, but not when they're full, and not a fourth time" {
  var game = Game(:crumble, twos)
  expect not game.go_to_shop()
  for it in [Ingredient.base, :rich, :sweet] {
    expect game.taste(about(it))
    expect game.go_to_shop() and jars(game) == [20, 20, 20, 20]
    expect not game.go_to_shop()
  }

  expect game.taste(pair_of(1112, 1113))
  expect game.chart().size == 2 and jars(game) == [18, 18, 18, 15]
  expect not game.go_to_shop() and game.trips == [1, 2, 3]
}

test "there's no trip with one recipe left, or once the card is written" {
  var solved = Game(:crumble, twos), guessed = Game(:crumble, twos)
  for it in Ingredient.all {
    expect solved.taste(about(it))
    expect solved.can_shop() == (it != :fruit)
  }

  expect guessed.taste(about(:base)) and guessed.write_card(Recipe(2, 1, 1, 1))
  expect not solved.go_to_shop() and not guessed.go_to_shop()
}

test "only the latest tasting is taken back, only once, and not after the card is written" {
  var game = Game(:crumble, uneven)
  expect not game.take_back()
  expect game.take_advice() and game.taste(about(:base)) and game.taste(about(:rich))
  var written = copy game
  expect written.write_card(uneven) and not written.take_back()

  expect game.take_back()
  expect game.tastings == [Tasting { pair: about(:base), verdict: :red }] and game.had_advice
  expect game.chart().size == 128 and jars(game) == [16, 18, 18, 18]
  expect not game.take_back()
  expect game.taste(about(:rich)) and not game.take_back()
}

test "a trip that came after the tasting stays, and the jars don't overflow" {
  (tastings, trips) = each((1, [0].list()), (2, [1, 1].list()))
  var game = Game(:crumble, twos)
  for pair in [about(:base), about(:rich)][..tastings] {
    expect game.taste(pair) and game.go_to_shop()
  }

  expect game.take_back() and game.trips == trips
  expect jars(game) == [20, 20, 20, 20] and not game.can_shop()
  expect game.taste(about(:rich)) and jars(game) == [18, 16, 18, 18] and game.go_to_shop()
}

test "a game can score until it has help, a trip or a tasting taken back" {
  var game = played(:crumble, twos, two_ties)
  expect game.can_score()
  expect each(game.take_advice(), game.go_to_shop(), game.take_back()) and not game.can_score()
}

test "a search is under way from its first tasting to its card, even if that's taken back" {
  var game = Game(:crumble, twos)
  expect game.take_advice() and not game.is_under_way()
  expect game.taste(about(:base)) and game.is_under_way()
  if each(false, true) { expect game.take_back() and game.is_under_way() }
  expect game.write_card(twos) and not game.is_under_way()
}

test "the pantry agrees with four plain jars, now and looking back" (
  hers: Recipe,
  steps: [(Pair, Bool)],
  regretted: u8,
) {
  set_time_limit(120s)
  full: List<Int> = [24, 24, 24, 24]
  var game = Game(:pudding, hers), model = copy full, trips = 0
  var before_each = List<List<Int>>()
  for step, (pair, wants_trip) in steps {
    left = Ingredient.all.map(it => model[Int(it)] - pair.blue.amount(it) - pair.red.amount(it))
    is_baked = left.all(it => it >= 0) and pair.divides(game.chart())
    expect game.taste(pair) == is_baked
    if is_baked { before_each.push(replace(edit model, left)) }

    is_available = trips < 3 and model != full and game.chart().size > 1
    if wants_trip { expect game.go_to_shop() == is_available }
    if wants_trip and is_available {
      model = copy full
      trips += 1
    }

    if is_baked and step == Int(regretted) % 8 {
      expect game.take_back()
      model = Ingredient.all.map(it => min(model[Int(it)] + pair.needs(it), 24))
      _ = before_each.pop()
    }

    expect game.trips.size == trips
    expect jars(game) == model
  }

  for count, then in before_each {
    expect Ingredient.all.map(it => game.pantry_after(count).left(it)) == then
  }
}
