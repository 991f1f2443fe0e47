import json
import ./recipe { Ingredient }
import ./samples { about, least, pair_of, played, twos, uneven }

fn narrow_down(edit progress: Progress, first_game: Game) {
  for it in Ingredient.all {
    expect progress.play(progress.in_hand(first_game), :taste(about(it)))
  }
}

test "a first best score is set by the card, for that dish alone, and outlasts the game" {
  first_game = Game(:cobbler, twos)
  var progress = Progress()
  narrow_down(edit progress, first_game)
  expect progress.records.is_empty()
  expect progress.play(progress.in_hand(first_game), :write_card(twos))
  expect progress.start(progress.in_hand(first_game), :pudding, least)
  expect Dish.all.map(dish => progress.records.get(dish)) == [none, some(4), none]
  expect progress.in_hand(first_game) == Game(:pudding, least)
}

test "advice costs the best score for one game, and not for the next" {
  first_game = Game(:crumble, twos)
  var progress = Progress()
  for is_helped in [true, false] {
    if is_helped {
      expect progress.play(progress.in_hand(first_game), :take_advice)
    }

    narrow_down(edit progress, first_game)
    expect progress.play(progress.in_hand(first_game), :write_card(twos))
    expect progress.records.has(:crumble) != is_helped
    expect progress.start(progress.in_hand(first_game), :crumble, twos)
  }
}

test "a trip costs the best score for one game, and not for the next" {
  first_game = Game(:crumble, twos)
  var progress = Progress()
  for is_shopping in [true, false] {
    for it in Ingredient.all {
      pair = about(it)
      expect progress.play(progress.in_hand(first_game), :taste(pair))
      if is_shopping and it == :base {
        expect progress.play(progress.in_hand(first_game), :go_to_shop)
      }
    }

    expect progress.play(progress.in_hand(first_game), :write_card(twos))
    expect progress.records.has(:crumble) != is_shopping
    expect progress.start(progress.in_hand(first_game), :crumble, twos)
  }
}

test "a tasting taken back costs the best score for one game, and not for the next" {
  first_game = Game(:crumble, twos)
  var progress = Progress()
  for is_hasty in [true, false] {
    if is_hasty {
      hasty = pair_of(1444, 3444)
      expect progress.play(progress.in_hand(first_game), :taste(hasty))
      expect progress.play(progress.in_hand(first_game), :take_back)
    }

    narrow_down(edit progress, first_game)
    expect progress.play(progress.in_hand(first_game), :write_card(twos))
    expect progress.records.has(:crumble) != is_hasty
    expect progress.start(progress.in_hand(first_game), :crumble, twos)
  }
}

// The reader tests a Game's claims, so a mistake there would throw away a fair game.
test "whatever is played can be saved and read back" (hers: Recipe, pairs: [Pair], moves: [Move]) {
  first_game = Game(:pudding, hers)
  var progress = Progress()
  for move in pairs.map(pair => Move.taste(pair)) + moves + [:write_card(hers)] {
    if progress.play(progress.in_hand(first_game), move) {
      expect json.try_decode<Progress>(json.encode(progress)) == some(progress)
    }
  }
}

test "so can a game that goes to the shop whenever it may" (hers: Recipe, pairs: [Pair]) {
  var game = Game(:pudding, hers)
  for pair in pairs {
    if game.taste(pair) {
      _ = game.go_to_shop()
      expect json.try_decode<Game>(json.encode(game)) == some(game)
    }
  }
}

test "so can one that takes a tasting back after a trip, and plays on" {
  regretted = each(Ingredient.base, :rich, :sweet)
  var game = Game(:crumble, twos)
  for it in Ingredient.all {
    pair = about(it)
    expect game.taste(pair) and game.go_to_shop() == (it != :fruit)
    if it == regretted {
      expect game.take_back() and json.try_decode<Game>(json.encode(game)) == some(game)
      expect game.taste(pair)
    }

    expect json.try_decode<Game>(json.encode(game)) == some(game)
  }
}

test "a game and a best score that the first release saved are still read" {
  text = `{"game":{"dish":"crumble","hers":{"base":4,"rich":2,"sweet":1,"fruit":3},"tastings":[`
    + `{"pair":{"blue":{"base":1,"rich":1,"sweet":2,"fruit":1},`
    + `"red":{"base":1,"rich":1,"sweet":1,"fruit":2}},"verdict":"red"}],`
    + `"card":{"base":1,"rich":1,"sweet":1,"fruit":2},"had_advice":true},"records":[["pudding",7]]}`
  progress = json.decode_saved<Progress>(text)
  game = progress.in_hand(Game(:pudding, least))
  expect game.revealed() == uneven and game.card == Recipe(1, 1, 1, 2)
  expect game.chart().size == 96 and game.had_advice and progress.records.get(:pudding) == 7
  expect game.trips.is_empty() and game.pantry().left(:sweet) == 17 and not game.took_back
}

test "so is a game with a trip, a tasting taken back and no card" {
  text = `{"game":{"dish":"cobbler","hers":{"base":2,"rich":2,"sweet":2,"fruit":2},"tastings":[`
    + `{"pair":{"blue":{"base":1,"rich":1,"sweet":1,"fruit":1},`
    + `"red":{"base":3,"rich":1,"sweet":1,"fruit":1}},"verdict":"tie"}],`
    + `"card":null,"had_advice":false,"trips":[1,1],"took_back":true},"records":[]}`
  var expected = played(:cobbler, twos, [about(:base)])
  expect expected.go_to_shop() and expected.taste(about(:rich))
  expect expected.go_to_shop() and expected.take_back()
  expect json.decode_saved<Progress>(text).game == expected
}
