// The five moves, each from the press of its button to what follows on the page.
import ./advice
import ./bowls
import ./game { Game }
import ./pencil
import ./play
import ./question { agrees }
import ./sheet
import ./tasting { Pair }

const tasting_time = 1800ms

pub live can_shop = play.game.can_shop() and not bake.running

// Nothing is used up or learned until he has finished, so an interrupted tasting never happened.
pub action bake() {
  skip if running

  if bowls.refusal is not none { return }
  sheet.open_on_a_phone()
  await sleep(tasting_time)

  // The sheet may have been closed meanwhile, as it is by a double tap on "Bake both".
  if play.make(copy play.game, :taste(bowls.pair)) { sheet.open_on_a_phone() }
  bowls.reset()
}

// Fills the bowls as Aunt Ida suggests, unless the player thinks better of it.
pub action phone_aunt() {
  skip if running

  suggested = await take_advice(copy play.game) else return
  bowls.mix_as_advised(suggested)
}

// Gives her pair for the game that the player has `seen`, once her help has been noted in it.
fn take_advice(seen: Game) -> Pair? {
  claim if result is not none { play.make(seen, :take_advice) returned true }

  if not seen.had_advice and not await agrees(seen, :help) { return none }
  suggested = try advice.suggest(seen)
  if play.make(seen, :take_advice) { suggested } else { none }
}

// Refills the jars, unless the player thinks better of it.
pub action go_to_shop() {
  skip if running

  seen = copy play.game
  if @can_shop and await agrees(seen, :trip) and play.make(seen, :go_to_shop) {
    bowls.forget_spared()
  }
}

// Puts the latest tasting's pair back in the bowls, unbaked, unless the player thinks better of it.
pub action take_back() {
  skip if running

  seen = copy play.game
  latest = seen.tastings.last() else return
  if await agrees(seen, :take_back) and play.make(seen, :take_back) { bowls.mix(latest.pair) }
}

pub fn write_card() {
  guess = pencil.recipe_to_ink() else return
  if play.make(copy play.game, :write_card(guess)) { play.start_afresh() }
}

// Ends any tasting, and closes any question unanswered.
pub fn stop_all() {
  bake.stop()
  phone_aunt.stop()
  go_to_shop.stop()
  take_back.stop()
}
