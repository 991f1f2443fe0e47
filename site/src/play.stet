// The game in hand. It's kept in the browser's storage, and only `make` and `start` change it.
import storage
import widgets/toasts
import ./advice
import ./bowls
import ./dish { Dish }
import ./game { Game }
import ./moves
import ./pencil
import ./progress { Move, Progress }
import ./read_save { had_a_game, read_progress }
import ./secret
import ./sheet

const saved_key = "more-like-hers"

live saved =
  storage.slot(saved_key, Progress(), from_text: read_progress, on.outside_change: catch_up())

// Whether the page opened on a saved game that it couldn't keep, and is still saying so.
pub var is_game_dropped =
  @saved.value.game is none and Storage.get(:local, saved_key) is some(text) and had_a_game(text)

pub live game = @saved.value.in_hand(secret.first_game)
pub live records = @saved.value.records
pub live dish = @game.dish
pub live chart = @game.chart()
pub live is_tasting_over = advice.is_tasting_over(@game)

pub fn dismiss_dropped_game() { @is_game_dropped = false }

pub fn start(chosen: Dish) {
  claim start_afresh called

  (seen, hers) = (copy @game, secret.choose(chosen))
  if not @saved.change(it => it.start(seen, chosen, hers)) { say_it_moved_on() }
  start_afresh()
}

// A tab that was asleep can be behind the saved game. Its move is then refused, and it catches up.
pub fn make(seen: Game, move: Move) -> Bool {
  is_made = @saved.change(it => it.play(seen, move))
  if is_made { dismiss_dropped_game() }
  if not is_made and @game != seen { say_it_moved_on() }
  is_made
}

fn say_it_moved_on() {
  toasts.show("Nothing was changed, since the game had moved on in another tab. Here it is now.")
}

// The saved game may have gone, and the first game's secret may have been given away by now.
fn catch_up() {
  claim start_afresh called

  secret.renew_first_game()
  start_afresh()
}

// Forgets whatever was under way, since it was meant for another game.
pub fn start_afresh() {
  moves.stop_all()
  sheet.close()
  dismiss_dropped_game()
  pencil.forget()
  bowls.reset()
}
