// Reading back what the page has saved.

must not panic

import json { Json }
import ./dish { Dish }
import ./game { Game }
import ./progress { Progress }

// If the text can't be read as a whole, this keeps the game and each best score that can be.
pub fn read_progress(text: Str) -> Progress? {
  if json.try_decode<Progress>(text) is some(whole) { return whole }

  parts = try json.parse_object(text)
  scores = parts.at("records").as_list() else json.no_items
  Progress.from_parts(
    read_part<Game>(parts.at("game")),
    scores.filter_map(it => read_part<(Dish, Int)>(it)),
  )
}

fn read_part<T: Json + Owned>(part: json.Node) -> T? {
  part.decode<T>() catch _ { return none }
}
