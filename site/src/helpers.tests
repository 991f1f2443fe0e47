import json
import test_tabs { BrowserTab, css, open_blank_tab, wait }
import ./dish { Dish }
import ./game { Game }
import ./recipe { Ingredient, Recipe }

pub fn open_saved(text: Str) -> BrowserTab {
  tab = open_blank_tab()
  tab.visit("/")
  tab.store(:local, "more-like-hers", text)
  tab.reload()
  tab
}

pub fn saved_text(game: Game) -> Text { "\{\"game\": {json.encode(game)}}" }

// Opens the page on a new game whose secret the test knows.
pub fn open_game(dish: Dish, hers: Recipe) -> BrowserTab {
  open_saved(saved_text(Game(dish, hers)))
}

// Counts the chart's dots: blue, tied, red and ruled out.
pub fn dots(tab: BrowserTab) -> List<Int> {
  ["blue", "tie", "red", "gone"].map(kind => tab.count(css(".chart .spot.{kind}")))
}

// Sets a row of heaps for each ingredient of the crumble.
pub fn measure(tab: BrowserTab, vessel: Str, recipe: Recipe) {
  for it in Ingredient.all {
    tab.click("{vessel}: {recipe.amount(it)} {Dish.crumble.word_for(it)}")
  }
}

pub fn bake(tab: BrowserTab, blue: Recipe, red: Recipe) {
  measure(tab, "Blue bowl", blue)
  measure(tab, "Red bowl", red)
  tab.click("Bake both")
  wait(2s)
}

pub fn recipes_left(tab: BrowserTab) -> Text { tab.texts(css(".chart h2 strong")).join("") }

pub fn pantry(tab: BrowserTab) -> Text { tab.texts(css(".jar .left")).join(", ") }

pub fn write_card(tab: BrowserTab, recipe: Recipe) {
  tab.click("Write the card")
  measure(tab, "Card", recipe)
  tab.click("Write it in ink")
}

// With this recipe for hers, `narrow_to_two` leaves it and the one with four handfuls of apples.
pub const narrowed = Recipe(2, 2, 2, 3)

pub fn narrow_to_two(tab: BrowserTab) {
  for it in Ingredient.all {
    bake(tab, Recipe(1, 1, 1, 1), Recipe(1, 1, 1, 1).changed(it, 3))
  }
}
