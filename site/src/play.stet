// The game in hand, and what's in the two bowls.
import json { Json }
import storage
import ./advice
import ./dish { Dish }
import ./game { Game }
import ./recipe { Recipe, all_within }
import ./tasting { Bowl, Pair }

// This asks whether she used more of the sweet ingredient than of the fruit, which is a fair first
// question, and shows that a cut can run at a slant.
const opening = Pair { blue: Recipe(1, 1, 2, 1), red: Recipe(1, 1, 1, 2) }

const tasting_time = 1800ms

// `records` has the fewest tastings in which each dish has been worked out without advice.
data Saved { game: Game? = none, records: Map<Dish, Int> = Map() }
Saved is Json

live saved = storage.slot("more-like-hers", Saved {}, on.outside_change: start_afresh())

// This is the game until there's a saved one.
var first_game = deal(:crumble)

// This is none until a bowl is changed, and again after each tasting.
var mixed: Pair? = none

// This is what's penciled in while the player decides whether to commit.
pub var draft: Recipe? = none

pub live game = @saved.value.game else @first_game
pub live records = @saved.value.records
pub live dish = @game.dish
pub live chart = @game.chart()
pub live pair = @mixed else @game.tastings.last()?.pair else opening
pub live refusal = @game.refusal(@pair)

// His latest verdict, for as long as the bowls hold what he tasted.
pub live verdict = if @mixed is none { @game.tastings.last()?.verdict } else { none }

pub fn fill(bowl: Bowl, batch: Recipe) {
  if not bake.running { @mixed = @pair.filled(bowl, batch) }
}

// Nothing is used up or learned until he has finished, so an interrupted tasting never happened.
pub action bake() {
  skip if running

  if @refusal is not none { return }
  await sleep(tasting_time)
  var next = copy @game
  if next.taste(@pair) { keep(next) }
  @mixed = none
}

// Fills the bowls as Aunt Ida suggests. Returns false if she can't think of anything.
pub fn take_advice() -> Bool {
  @mixed = advice.suggest(@game) else return false
  var next = copy @game
  _ = next.take_advice()
  keep(next)
  true
}

pub fn pencil_in(recipe: Recipe?) { @draft = recipe }

pub fn write_card() {
  guess = @draft else return
  var next = copy @game
  if not next.write_card(guess) { return }
  keep(next)
  start_afresh()
}

pub fn start(chosen: Dish) {
  keep(deal(chosen))
  start_afresh()
}

fn keep(changed: Game) {
  @saved.change(it => {
    it.game = changed
    if changed.is_worked_out() and not changed.had_advice {
      tastings = changed.tastings.size
      it.records[changed.dish] = min(tastings, it.records.get(changed.dish) else tastings)
    }
  })
}

// Forgets whatever was under way, since it was meant for another game.
fn start_afresh() {
  bake.stop()
  @draft = none
  @mixed = none
}

fn deal(dish: Dish) -> Game {
  recipes = all_within(dish.most)
  Game(dish, recipes[Random.below(recipes.size)])
}
