// The game in hand, and what's in the two bowls.
import storage
import widgets/toasts
import ./advice
import ./dish { Dish }
import ./game { Game }
import ./pencil
import ./progress { Move, Progress }
import ./question { agrees }
import ./recipe { Recipe }
import ./saving { had_a_game, read_progress }
import ./secret
import ./sheet
import ./tasting { Bowl, Pair }
import ./thrift

// This asks whether she used more of the sweet ingredient than of the fruit, which is a fair first
// question, and shows that a cut can run at a slant.
const opening = Pair { blue: Recipe(1, 1, 2, 1), red: Recipe(1, 1, 1, 2) }

const tasting_time = 1800ms
const saved_key = "more-like-hers"

live saved =
  storage.slot(saved_key, Progress(), from_text: read_progress, on.outside_change: catch_up())

// Whether the page opened on a saved game that it couldn't keep, and is still saying so.
pub var is_game_dropped =
  @saved.value.game is none and Storage.get(:local, saved_key) is some(text) and had_a_game(text)

// This is none until a bowl is changed, and again after each tasting.
var mixed: Pair? = none

// The pair that Aunt Ida has suggested since the last tasting, if she has.
var advised: Pair? = none

// The handfuls that "Use less" has just saved, which may be 0, until the bowls or the jars change.
pub var spared: Int? = none

pub live game = @saved.value.in_hand(secret.first_game)
pub live records = @saved.value.records
pub live dish = @game.dish
pub live chart = @game.chart()
pub live pair = @mixed else @game.tastings.last()?.pair else opening
pub live refusal = @game.refusal(@pair)
pub live is_tasting_over = advice.is_tasting_over(@game)
pub live can_use_less = @pair.divides(@chart) and not bake.running
pub live can_shop = @game.can_shop() and not bake.running

// What's in the bowls suits the dish, even when that has just changed.
tested claim @pair.blue.is_within(@dish.most) and @pair.red.is_within(@dish.most)

// His latest verdict, for as long as the bowls hold what he tasted.
pub live verdict = if @mixed is none { @game.tastings.last()?.verdict } else { none }

pub live holds_her_pair = @advised == @pair

tested claim if @advised is not none { @game.had_advice }

pub fn dismiss_dropped_game() { @is_game_dropped = false }

pub fn fill(bowl: Bowl, batch: Recipe) {
  if not bake.running { mix(@pair.filled(bowl, batch)) }
}

fn mix(next: Pair) {
  if next != @pair { @spared = none }
  @mixed = next
}

// Fills the bowls with the cheapest pair that asks the same question, if that costs less.
pub fn use_less() {
  claim never uses Storage.set

  if not @can_use_less { return }
  cost = @pair.cost()
  if thrift.cheapest(@game, @game.tastings.size, @pair) is some(cheaper) { mix(cheaper) }
  @spared = cost - @pair.cost()
}

// Nothing is used up or learned until he has finished, so an interrupted tasting never happened.
pub action bake() {
  skip if running

  if @refusal is not none { return }
  sheet.open_on_a_phone()
  await sleep(tasting_time)

  // The sheet may have been closed meanwhile, as it is by a double tap on "Bake both".
  if make(copy @game, :taste(@pair)) { sheet.open_on_a_phone() }
  empty_bowls()
}

// Fills the bowls as Aunt Ida suggests, unless the player thinks better of it.
pub action phone_aunt() {
  skip if running

  suggested = await take_advice(copy @game) else return
  mix(suggested)
  @advised = suggested
}

// Gives her pair for the game that the player has `seen`, once her help has been noted in it.
fn take_advice(seen: Game) -> Pair? {
  claim if result is not none { make(seen, :take_advice) returned true }

  if not seen.had_advice and not await agrees(seen, :help) { return none }
  suggested = try advice.suggest(seen)
  if make(seen, :take_advice) { suggested } else { none }
}

// Refills the jars, unless the player thinks better of it.
pub action go_to_shop() {
  skip if running

  seen = copy @game
  if @can_shop and await agrees(seen, :trip) and make(seen, :go_to_shop) { @spared = none }
}

// Puts the latest tasting's pair back in the bowls, unbaked, unless the player thinks better of it.
pub action take_back() {
  skip if running

  seen = copy @game
  latest = seen.tastings.last() else return
  if await agrees(seen, :take_back) and make(seen, :take_back) { mix(latest.pair) }
}

pub fn write_card() {
  guess = pencil.recipe_to_ink() else return
  if make(copy @game, :write_card(guess)) { start_afresh() }
}

pub fn start(chosen: Dish) {
  claim start_afresh called

  (seen, hers) = (copy @game, secret.choose(chosen))
  if not @saved.change(it => it.start(seen, chosen, hers)) { say_it_moved_on() }
  start_afresh()
}

// A tab that was asleep can be behind the saved game. Its move is then refused, and it catches up.
fn make(seen: Game, move: Move) -> Bool {
  is_made = @saved.change(it => it.play(seen, move))
  if is_made { dismiss_dropped_game() }
  if not is_made and @game != seen { say_it_moved_on() }
  is_made
}

fn say_it_moved_on() {
  toasts.show("Nothing was changed, since the game had moved on in another tab. Here it is now.")
}

// The saved game may have gone, and the first game's secret may have been given away by now.
fn catch_up() {
  claim start_afresh called

  secret.renew_first_game()
  start_afresh()
}

// Forgets whatever was under way, since it was meant for another game.
fn start_afresh() {
  bake.stop()
  sheet.close()
  phone_aunt.stop()
  go_to_shop.stop()
  take_back.stop()
  dismiss_dropped_game()
  pencil.forget()
  empty_bowls()
}

fn empty_bowls() {
  @mixed = none
  @advised = none
  @spared = none
}
