// One search for one recipe, from a full pantry to the written card.
import json { Json }
import ./dish { Dish }
import ./pantry { Pantry }
import ./recipe { Ingredient, Recipe, all_within, smallest }
import ./tasting { Pair, Tasting, forecast_comes_true }

pub type Refusal = card_is_written | too_large | short_of(Ingredient) | nothing_to_learn

pub const most_trips = 3

// The pantry and the chart aren't stored. Both follow from the tastings and the trips, so they
// can't drift. A trip to the shop is noted as the number of tastings that came before it.
pub type Game {
  pub readonly dish: Dish,
  hers: Recipe,
  pub readonly tastings: List<Tasting> = [],
  pub readonly card: Recipe? = none,
  pub readonly had_advice: Bool = false,
  pub readonly trips: List<Int> = [],
  pub readonly took_back: Bool = false,
}
  claim @hers.is_within(@dish.most)
  // No batch had more than the dish allows.
  claim every tasting in @tastings {
    tasting.pair.blue.is_within(@dish.most) and tasting.pair.red.is_within(@dish.most)
  }
  // Every verdict was given by comparing the batches with the same recipe.
  claim every tasting in @tastings { tasting.verdict == tasting.pair.verdict(@hers) }
  claim @trips.size <= most_trips
  claim every trip in @trips { 0 <= trip <= @tastings.size }
  // The trips are in the order that they were made.
  // allow(slow-guard): there are at most 3 trips.
  claim every i in 1..@trips.size { @trips[i - 1] <= @trips[i] }
  // Nobody goes to the shop with full jars, so each trip comes straight after a tasting of its own.
  // Taking that tasting back is the only way to leave a trip without one.
  // allow(slow-guard): there are at most 3 trips.
  claim trips_without_a_tasting(@trips) <= if @took_back { 1 } else { 0 }
  // No tasting took more than the pantry had at the time. This goes over a list, and not over the
  // type, so that it can also be tested when a saved game is read.
  //
  // That also keeps a forged save from being slow to read. A jar holds at most 24 handfuls, and a
  // tasting takes at least 2, so full jars last for at most 12 tastings. With 3 trips, they're full
  // 4 times, so no game gets past this claim with more than 4 × 12 = 48 tastings.
  // allow(slow-guard): in a longer list, this fails by the 49th tasting.
  claim every i in 0..@tastings.size {
    every ingredient in Ingredient.all {
      used(@tastings[tastings_before_refill(@trips, i)..i + 1], ingredient) <= @dish.stock
    }
  }
  // No tasting was wasted: each one ruled out a recipe that had been possible until then.
  // allow(slow-guard): the claim above is tested first, and lets through at most 48 tastings.
  claim every i in 0..@tastings.size { taught_something(@dish, @tastings[..i], @tastings[i]) }
  // Nobody went to the shop with just one recipe left.
  // allow(slow-guard): there are at most 3 trips.
  claim every trip in @trips { fitting(@dish, @tastings[..trip]).size > 1 }
  // The card never has a recipe that's been ruled out.
  claim if @card is some(card) { card.is_within(@dish.most) and fits(@tastings, card) }
  // This covers any method that's added later, too.
  claim every method { @follows(old self) }

// Whether this is the `earlier` game, played on. Her recipe, the tastings and the trips so far are
// as they were, unless the one take-back has just been used. Neither that nor advice has been
// forgotten, and nothing has changed since the card was written.
pub spec fn Game.follows(self, earlier: Game) -> Bool {
  keeps_history = if @took_back and not earlier.took_back {
    @drops_latest_of(earlier)
  } else {
    @tastings.starts_with(earlier.tastings) and @trips.starts_with(earlier.trips)
  }

  @dish == earlier.dish
    and @hers == earlier.hers
    and keeps_history
    and (if earlier.had_advice { @had_advice })
    and (if earlier.took_back { @took_back })
    and (if earlier.card is not none { self == earlier })
}

// Whether this has all of the `earlier` game's tastings but the latest, and all of its trips, each
// in the same place among the tastings that are left.
pub spec fn Game.drops_latest_of(self, earlier: Game) -> Bool {
  @tastings.size == earlier.tastings.size - 1
    and earlier.tastings.starts_with(@tastings)
    and @trips.size == earlier.trips.size
    and every i, trip in earlier.trips {
      @trips[i] == if trip == earlier.tastings.size { trip - 1 } else { trip }
    }
}

// A saved game that breaks any of the type's claims is refused when it's read.
pub Game is Json

fn used(tastings: [Tasting], ingredient: Ingredient) -> Int {
  tastings.sum(tasting => tasting.pair.needs(ingredient))
}

// Counts the trips that came first in the game, or straight after another trip.
fn trips_without_a_tasting(trips: [Int]) -> Int {
  var count = 0, previous = 0
  for trip in trips {
    if trip == previous { count += 1 }
    previous = trip
  }

  count
}

// The first `count` tastings have been baked. This says how many of them came before the jars were
// last refilled, which is 0 if they never were. The rest have drawn on those jars.
fn tastings_before_refill(trips: [Int], count: Int) -> Int {
  require count >= 0
  claim 0 <= result <= count
  claim result == 0 or trips.has(result)
  claim every trip in trips { trip <= result or count < trip }

  var last = 0
  for trip in trips {
    if last < trip <= count { last = trip }
  }

  last
}

// Whether he would have given all of these verdicts if this recipe were hers.
fn fits(tastings: [Tasting], recipe: Recipe) -> Bool { tastings.all(it => it.allows(recipe)) }

fn fitting(dish: Dish, tastings: [Tasting]) -> List<Recipe> {
  all_within(dish.most).filter(recipe => fits(tastings, recipe))
}

fn taught_something(dish: Dish, earlier: [Tasting], tasting: Tasting) -> Bool {
  all_within(dish.most).any(recipe => fits(earlier, recipe) and not tasting.allows(recipe))
}

pub fn Game.new(dish: Dish, hers: Recipe) -> Game {
  require hers.is_within(dish.most)
  claim result.dish == dish and result.hers == hers
  claim result.tastings.is_empty() and result.card is none and not result.had_advice
  claim result.trips.is_empty() and not result.took_back
  claim every ingredient: Ingredient { result.pantry().left(ingredient) == dish.stock }

  Game { dish, hers }
}

// What was in the jars after the first `count` tastings, and any trip that came before the next.
pub fn Game.pantry_after(self, count: Int) -> Pantry {
  require 0 <= count <= @tastings.size
  claim every it: Ingredient { 0 <= result.left(it) <= @dish.stock }
  claim if count == 0 or @trips.has(count) {
    every it: Ingredient { result.left(it) == @dish.stock }
  }

  filled = tastings_before_refill(@trips, count)

  // Unless a trip has just been made, these are the jars that the latest tasting was checked by.
  prove if filled < count { filled == tastings_before_refill(@trips, count - 1) }

  since = @tastings[filled..count]
  Pantry {
    base: @dish.stock - used(since, :base),
    rich: @dish.stock - used(since, :rich),
    sweet: @dish.stock - used(since, :sweet),
    fruit: @dish.stock - used(since, :fruit),
  }
}

// Looking back, each tasting took just what its bowls held, unless a trip then refilled the jars.
pub proof fn draws_on_the_jars(game: Game, index: Int, ingredient: Ingredient) {
  require 0 <= index < game.tastings.size and not game.trips.has(index + 1)

  pair = game.tastings[index].pair
  claim game.pantry_after(index + 1).left(ingredient)
    == game.pantry_after(index).left(ingredient)
      - pair.blue.amount(ingredient)
      - pair.red.amount(ingredient)

  prove tastings_before_refill(game.trips, index + 1) == tastings_before_refill(game.trips, index)
}

// What's in the jars now.
pub fn Game.pantry(self) -> Pantry {
  spec since_trip = @tastings[(@trips.last() else 0)..]
  claim every it: Ingredient { 0 <= result.left(it) <= @dish.stock }
  claim every jar: Ingredient {
    result.left(jar)
      == @dish.stock - since_trip.sum(it => it.pair.blue.amount(jar) + it.pair.red.amount(jar))
  }

  @pantry_after(@tastings.size)
}

spec fn Game.can_afford(self, pair: Pair) -> Bool {
  every it: Ingredient {
    pair.blue.amount(it) + pair.red.amount(it) <= @pantry().left(it)
  }
}

// Whether the pantry can't fill even the two smallest bowls.
pub fn Game.is_pantry_bare(self) -> Bool {
  claim result == every pair: Pair { not @can_afford(pair) }
  claim if result {
    every pair: Pair { @refusal(pair) is not none }
  }

  // If any pair can be afforded, the smallest can.
  not @pantry().can_fill(Pair { blue: smallest, red: smallest })
}

// The recipes that were still possible after the first `count` tastings.
pub fn Game.chart_after(self, count: Int) -> List<Recipe> {
  require 0 <= count <= @tastings.size
  claim result.has(@hers)
  claim result.all_distinct(recipe => recipe)
  claim every recipe: Recipe {
    result.has(recipe)
      == (recipe.is_within(@dish.most)
        and every i in 0..count { @tastings[i].pair.verdict(recipe) == @tastings[i].verdict })
  }

  fitting(@dish, @tastings[..count])
}

// Each tasting made the chart smaller, and left just as many recipes as its forecast had said.
pub proof fn cuts_as_forecast(game: Game, index: Int) {
  require 0 <= index < game.tastings.size

  tasting = game.tastings[index]
  before = game.chart_after(index)
  after = game.chart_after(index + 1)
  claim after.size < before.size
  claim after.size == tasting.pair.forecast(before).after(tasting.verdict)

  cuts_again(all_within(game.dish.most), game.tastings, index)
  prove after == before.filter(recipe => tasting.allows(recipe))
  prove any recipe in before { not tasting.allows(recipe) }
  forecast_comes_true(tasting.pair, before, tasting.verdict)
}

// A tasting cuts what the earlier ones left.
proof fn cuts_again(recipes: [Recipe], tastings: [Tasting], index: Int) {
  require 0 <= index < tastings.size
  claim recipes.filter(recipe => fits(tastings[..index + 1], recipe))
    == recipes
      .filter(recipe => fits(tastings[..index], recipe))
      .filter(recipe => tastings[index].allows(recipe))

  if recipes.size > 0 { cuts_again(recipes[..recipes.size - 1], tastings, index) }
}

// The recipes that are still possible.
pub fn Game.chart(self) -> List<Recipe> {
  claim result.has(@hers)
  claim result.all_distinct(recipe => recipe)
  claim every recipe: Recipe {
    result.has(recipe)
      == (recipe.is_within(@dish.most)
        and every tasting in @tastings { tasting.pair.verdict(recipe) == tasting.verdict })
  }

  // A player who narrows it down to one recipe is never told that it's wrong.
  claim if result.size == 1 { result[0] == @hers }

  @chart_after(@tastings.size)
}

// The index of the first tasting that doesn't fit this recipe.
pub fn Game.ruled_out_by(self, recipe: Recipe) -> Int? {
  claim if recipe == @hers { result is none }
  claim if recipe.is_within(@dish.most) { (result is none) == @chart().has(recipe) }
  claim if result is some(index) {
    0 <= index < @tastings.size
      and @tastings[index].pair.verdict(recipe) != @tastings[index].verdict
      and every earlier in @tastings[..index] { earlier.pair.verdict(recipe) == earlier.verdict }
  }

  @tastings.find_where(tasting => not tasting.allows(recipe))
}

// Says why this pair can't be baked, or gives none if it can. Of several reasons, it gives the one
// that comes first in Refusal.
pub fn Game.refusal(self, pair: Pair) -> Refusal? {
  spec is_open = @card is none
  spec suits_dish = pair.blue.is_within(@dish.most) and pair.red.is_within(@dish.most)
  spec is_in_doubt = any recipe in @chart() { pair.verdict(recipe) != pair.verdict(@hers) }
  claim match result {
    some(:card_is_written) => not is_open
    some(:too_large) => is_open and not suits_dish
    some(:short_of(it)) =>
      is_open and suits_dish and pair.blue.amount(it) + pair.red.amount(it) > @pantry().left(it)
    some(:nothing_to_learn) => is_open and suits_dish and @can_afford(pair) and not is_in_doubt
    none => is_open and suits_dish and @can_afford(pair) and is_in_doubt
  }

  if @card is not none { return :card_is_written }
  if not (pair.blue.is_within(@dish.most) and pair.red.is_within(@dish.most)) { return :too_large }
  if @pantry().short_of(pair) is some(ingredient) { return :short_of(ingredient) }
  if not pair.divides(@chart()) { return :nothing_to_learn }
  none
}

// Bakes the pair and takes down his verdict. Returns false if the pair is refused.
pub fn Game.taste(edit self, pair: Pair) -> Bool {
  spec most = (old @dish).most
  spec is_allowed = (old @card) is none and pair.blue.is_within(most) and pair.red.is_within(most)
  spec is_affordable = every it: Ingredient { pair.needs(it) <= (old self).pantry().left(it) }
  claim result == (is_allowed and is_affordable and pair.divides((old self).chart()))
  claim @hers == old @hers and @dish == old @dish and @card == old @card
  claim @had_advice == old @had_advice and @trips == old @trips and @took_back == old @took_back
  claim if not result { identical(self, old self) }
  claim if result {
    @tastings == old @tastings + [Tasting { pair, verdict: pair.verdict(@hers) }]
  }

  claim if result {
    every it: Ingredient {
      @pantry().left(it)
        == (old self).pantry().left(it) - pair.blue.amount(it) - pair.red.amount(it)
    }
  }

  if @refusal(pair) is not none { return false }
  tasting = Tasting { pair, verdict: pair.verdict(@hers) }
  prove any recipe in @chart() { not tasting.allows(recipe) }
  prove taught_something(@dish, @tastings, tasting)
  @tastings.push(tasting)
  true
}

// Notes that the player has had Aunt Ida's advice. Returns false if the game is already over.
pub fn Game.take_advice(edit self) -> Bool {
  claim result == (old @card is none)
  claim identical(self, Game { ..old self, had_advice: result or old @had_advice })

  if @card is not none { return false }
  @had_advice = true
  true
}

pub fn Game.trips_left(self) -> Int { most_trips - @trips.size }

// Whether a trip to the shop is available.
pub fn Game.can_shop(self) -> Bool {
  claim result
    == (@card is none
      and @trips.size < 3
      and (any recipe in @chart() { recipe != @hers })
      and (any it: Ingredient { @pantry().left(it) != @dish.stock }))

  prove if @chart().size > 1 { @chart()[0] != @chart()[1] }
  pantry = @pantry()
  @card is none
    and @trips_left() > 0
    and @chart().size > 1
    and Ingredient.all.any(it => pantry.left(it) < @dish.stock)
}

// Refills every jar. Returns false if no trip is available.
pub fn Game.go_to_shop(edit self) -> Bool {
  claim result == (old self).can_shop()
  claim if not result { identical(self, old self) }
  claim if result { @trips == old @trips + [@tastings.size] }
  claim if result {
    every it: Ingredient { @pantry().left(it) == @dish.stock }
  }

  // A trip never changes her recipe, the verdicts or the chart.
  claim identical(self, Game { ..old self, trips: @trips })
  claim @chart() == (old self).chart()

  if not @can_shop() { return false }

  // Some jar isn't full, so this trip has a tasting of its own.
  prove (@trips.last() else 0) < @tastings.size
  @trips.push(@tastings.size)
  true
}

pub fn Game.can_take_back(self) -> Bool {
  @card is none and not @took_back and not @tastings.is_empty()
}

// Takes back the latest tasting, which a game allows once. Returns false if it's refused.
pub fn Game.take_back(edit self) -> Bool {
  spec was = old self
  claim result == (was.card is none and not was.took_back and was.tastings.size > 0)
  claim if not result { identical(self, was) }
  claim if result { @took_back and @drops_latest_of(was) }

  // It never changes her recipe or any other verdict, and the chart is as it was before the cut.
  claim identical(self, Game { ..was, tastings: @tastings, trips: @trips, took_back: @took_back })
  claim every i, tasting in @tastings { tasting == was.tastings[i] }
  claim if result { @chart() == was.chart_after(was.tastings.size - 1) }

  // Every handful goes back into its jar, unless a trip has filled the jars since.
  claim if result and was.tastings.last() is some(latest) {
    every it: Ingredient {
      returned = latest.pair.blue.amount(it) + latest.pair.red.amount(it)
      @pantry().left(it)
        == if was.trips.has(was.tastings.size) {
          @dish.stock
        } else {
          was.pantry().left(it) + returned
        }
    }
  }

  if not @can_take_back() { return false }
  kept = @tastings.size - 1

  // A trip that moves up had more than one recipe left, and now has more still.
  proof cuts_as_forecast(self, kept)
  @tastings.truncate(kept)

  // A trip is noted by the tastings before it. One that was made after the tasting that has gone is
  // still spent, so it moves up to follow those that are kept. The others stay where they are.
  @trips = @trips.map(trip => if trip > kept { kept } else { trip })
  @took_back = true
  true
}

// Commits to a recipe, which ends the game. Returns false if the card has already been written, or
// if the recipe isn't on the chart.
pub fn Game.write_card(edit self, guess: Recipe) -> Bool {
  claim result == ((old @card) is none and (old self).chart().has(guess))
  claim @card == if result { some(guess) } else { old @card }
  claim identical(self, Game { ..old self, card: @card })

  // A player who has guessed her recipe is never turned away.
  claim if (old @card) is none and guess == @hers { result }

  if @card is not none or not @chart().has(guess) { return false }
  @card = guess
  true
}

// Her recipe, which other files can only see once the card has been written.
pub fn Game.revealed(self) -> Recipe? {
  claim result == if @card is none { none } else { some(@hers) }

  @card.map(_ => @hers)
}

// Whether the card has been written, and has her recipe on it.
pub fn Game.is_won(self) -> Bool {
  claim result == (@card == some(@hers))

  @card is some(card) and card == @hers
}

// Whether the card was written with just one recipe left, and so wasn't a guess.
pub fn Game.is_worked_out(self) -> Bool {
  claim result == (@card is not none and every recipe in @chart() { recipe == @hers })

  // The chart lists no recipe twice, so if it has a second, one of the two isn't hers.
  prove if @chart().size > 1 { @chart()[0] != @chart()[1] }
  @is_won() and @chart().size == 1
}

// Whether the game can still set a best score, which any kind of help rules out.
pub fn Game.can_score(self) -> Bool { not @had_advice and @trips.is_empty() and not @took_back }

// Whether the player has a search to lose. One whose only tasting was taken back still counts.
pub fn Game.is_under_way(self) -> Bool {
  @card is none and (not @tastings.is_empty() or @took_back)
}

// Working out a recipe takes at least one tasting, and no more than one pantry can supply.
pub proof fn takes_some_tastings(game: Game) {
  require game.is_worked_out() and game.trips.is_empty()
  claim 1 <= game.tastings.size <= game.dish.stock / 2

  // Before the first tasting, there's more than one recipe on the chart.
  prove if game.tastings.is_empty() {
    game.chart().has(Recipe(1, 1, 1, 1)) and game.chart().has(Recipe(2, 1, 1, 1))
  }

  prove used(game.tastings, :base) >= 2 * game.tastings.size
}

// Until the card is written, only his verdicts give her recipe away. If he said the same in two
// games with the same trips, then all else that a player can ask is the same too, down to the
// chart's order.
pub proof fn keeps_her_secret(one: Game, other: Game, pair: Pair, recipe: Recipe) {
  require one.dish == other.dish and one.tastings == other.tastings and one.trips == other.trips
  require one.card is none and other.card is none
  claim one.chart() == other.chart()
  claim every count in 0..=one.tastings.size { one.chart_after(count) == other.chart_after(count) }
  claim one.refusal(pair) == other.refusal(pair)
  claim one.ruled_out_by(recipe) == other.ruled_out_by(recipe)
  claim one.pantry() == other.pantry()
  claim one.can_shop() == other.can_shop()
}
