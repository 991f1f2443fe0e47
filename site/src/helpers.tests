import json
import test_tabs { BrowserTab, css, open_blank_tab }
import ./dish { Dish }
import ./game { Game }
import ./recipe { Recipe }

pub fn open_saved(text: Str) -> BrowserTab {
  tab = open_blank_tab()
  tab.visit("/")
  tab.store(:local, "more-like-hers", text)
  tab.reload()
  tab
}

// Opens the page on a new game whose secret the test knows.
pub fn open_game(dish: Dish, hers: Recipe) -> BrowserTab {
  open_saved("\{\"game\": {json.encode(Game(dish, hers))}}")
}

// Counts the chart's dots: blue, tied, red and ruled out.
pub fn dots(tab: BrowserTab) -> List<Int> {
  ["blue", "tie", "red", "gone"].map(kind => tab.count(css(".chart .spot.{kind}")))
}
