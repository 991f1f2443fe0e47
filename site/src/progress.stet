// All that the page saves: the game in hand and the best scores, and the moves that change them.

// This covers the files that it imports too, so no move can escape its claims by panicking.
must not panic

import json { Json }
import ./dish { Dish }
import ./game { Game, takes_some_tastings }
import ./recipe { Recipe }
import ./tasting { Pair }

pub type Move = taste(Pair) | take_advice | go_to_shop | take_back | write_card(Recipe)

// `records` has the fewest tastings in which each dish has been worked out, without advice, a trip
// or a tasting taken back.
pub type Progress { pub readonly game: Game? = none, pub readonly records: Map<Dish, Int> = Map() }
  // It takes a tasting to work out a recipe, and each takes at least two handfuls from every jar.
  claim every dish, best in @records { 1 <= best <= dish.stock / 2 }
  // A best score is never lost, and never gets worse.
  claim every method {
    every dish, best in old @records { @records.get(dish) is some(now) and now <= best }
  }

pub Progress is Json

pub fn Progress.new() -> Progress {
  claim result.game is none and result.records.is_empty()

  Progress {}
}

// Puts together what could be read from a damaged save.
pub fn Progress.from_parts(take game: Game?, scores: [(Dish, Int)]) -> Progress {
  possible = scores.filter(((dish, best)) => 1 <= best <= dish.stock / 2)
  Progress { game, records: Map.of(possible, score => score) }
}

// `first_game` is the game until there's a saved one.
pub fn Progress.in_hand(self, first_game: Game) -> Game { @game else first_game }

// Whether this move writes the card of a recipe that was narrowed down to one, without Aunt Ida,
// a trip to the shop or a tasting taken back. It doesn't call `can_score`, which it checks.
spec fn earns_a_score(game: Game, move: Move) -> Bool {
  move is :write_card(guess)
    and game.card is none
    and not game.had_advice
    and game.trips.is_empty()
    and not game.took_back
    and every recipe in game.chart() { recipe == guess }
}

// Whether these are the best scores that should follow from making this move in this game.
spec fn Progress.is_scored_fairly(self, earlier: Progress, game: Game, move: Move) -> Bool {
  tastings = game.tastings.size
  every dish: Dish {
    best = earlier.records.get(dish)
    is_beaten = dish == game.dish
      and earns_a_score(game, move)
      and (if best is some(fewest) { tastings < fewest })
    @records.get(dish) == if is_beaten { some(tastings) } else { best }
  }
}

// Makes a move in the game that the player has `seen`. Returns false if that game refuses it, or if
// another has been saved since.
pub fn Progress.play(edit self, seen: Game, move: Move) -> Bool {
  spec was = (old @game) else seen
  claim if not result { identical(self, old self) }
  claim (@game else seen).follows(was)
  claim if was == seen { @is_scored_fairly(old self, was, move) }

  // A game with a trip never sets a best score.
  claim if @game is some(now) and not now.trips.is_empty() { identical(@records, old @records) }

  // Nor does one in which a tasting was taken back.
  claim if @game is some(now) and now.took_back { identical(@records, old @records) }

  // A move never lands in a game that the player wasn't looking at.
  claim if was != seen { not result }

  // Each move does its own job, and no other.
  claim if was == seen {
    match move {
      :taste(pair) => result == (was.refusal(pair) is none)
      :take_advice => result == (was.card is none)
      :go_to_shop => result == was.can_shop()
      :take_back => result == (was.card is none and not was.took_back and was.tastings.size > 0)
      :write_card(guess) => result == (was.card is none and was.chart().has(guess))
    }
  }

  claim if result {
    @game is some(now)
      and now.had_advice == (was.had_advice or move is :take_advice)
      and now.took_back == (was.took_back or move is :take_back)
      and now.card == if move is :write_card(guess) { some(guess) } else { none }
  }

  claim if result and @game is some(now) {
    if move is :take_back {
      now.drops_latest_of(was)
    } else {
      now.tastings.map(it => it.pair)
          == was.tastings.map(it => it.pair) + (if move is :taste(pair) { [pair] } else { [] })
        and now.trips == was.trips + (if move is :go_to_shop { [was.tastings.size] } else { [] })
    }
  }

  var game = @in_hand(seen)
  if game != seen { return false }
  is_made = match move {
    :taste(pair) => game.taste(pair)
    :take_advice => game.take_advice()
    :go_to_shop => game.go_to_shop()
    :take_back => game.take_back()
    :write_card(guess) => game.write_card(guess)
  }

  if not is_made { return false }
  if game.is_worked_out() and game.can_score() {
    proof takes_some_tastings(game)
    tastings = game.tastings.size
    @records[game.dish] = min(tastings, @records.get(game.dish) else tastings)
  }

  @game = game
  true
}

// Gives up the game that the player has `seen` for a new one. Returns false if another has been
// saved since.
pub fn Progress.start(edit self, seen: Game, dish: Dish, hers: Recipe) -> Bool {
  require hers.is_within(dish.most)
  claim result == (((old @game) else seen) == seen)
  claim @game == if result { some(Game(dish, hers)) } else { old @game }
  claim identical(@records, old @records)

  if @in_hand(seen) != seen { return false }
  @game = Game(dish, hers)
  true
}
