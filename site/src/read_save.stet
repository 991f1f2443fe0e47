// Reading back what the page has saved.

must not panic

import json { Json }
import ./dish { Dish }
import ./game { Game }
import ./progress { Progress }

// If the text can't be read as a whole, this keeps the game and each best score that can be.
pub fn read_progress(text: Str) -> Progress? {
  if json.try_decode<Progress>(text) is some(whole) { return whole }

  parts = try json.parse_object(text)
  scores = parts.at("records").as_list() else json.no_items
  Progress.from_parts(
    read_part<Game>(parts.at("game")),
    scores.filter_map(it => read_part<(Dish, Int)>(it)),
  )
}

// Whether a game was saved in this text, readable or not. If there's no telling, it's taken that
// one was.
pub fn had_a_game(text: Str) -> Bool {
  parts = json.parse_object(text) else return true
  parts.at("game").has_value()
}

fn read_part<T: Json + Owned>(part: json.Node) -> T? {
  part.decode<T>() catch _ { return none }
}
