import json
import test_tabs { BrowserTab, css, open_tab, wait }
import ./game { Game }
import ./helpers { open_game, open_saved, recipes_left, saved_text }

with test_tabs

const key = "more-like-hers"
const hers = Recipe(4, 2, 1, 3)

// All that a player can do to what's saved. Each takes two clicks.
type Deed = bake | phone | write | give_up

fn clicks(deed: Deed) -> (Text, Text) {
  match deed {
    :bake => ("Red bowl: 5 crumbs", "Bake both")
    :phone => ("Red bowl: 5 crumbs", "Phone Aunt Ida")
    :write => ("Write the card", "Write it in ink")
    :give_up => ("Another recipe", css(".choice.dish-cobbler"))
  }
}

fn stored(tab: BrowserTab) -> Progress { json.decode<Progress>(tab.stored(:local, key) else "") }

fn after_one_tasting(chosen: Dish, remembered: Recipe) -> Game {
  var tasted = Game(chosen, remembered)
  expect tasted.taste(Pair { blue: Recipe(1, 1, 1, 1), red: Recipe(1, 1, 3, 1) })
  tasted
}

test "a tab changes only the game that it shows, and catches up if it has fallen behind" {
  set_time_limit(120s)
  shown = Game(:pudding, hers)
  newest = each(
    shown,
    Game(:pudding, Recipe(6, 6, 6, 6)),
    Game(:crumble, hers),
    after_one_tasting(:pudding, hers),
  )
  (first_click, last_click) = clicks(each(Deed.bake, :phone, :write, :give_up))
  tab = open_game(:pudding, hers)
  tab.click(first_click)
  tab.store(:local, key, saved_text(newest), is_heard: false)
  tab.click(last_click)
  wait(2s)

  expect (stored(tab).game == some(newest)) == (newest != shown)
  expect (tab.count(css(".toast"), showing: "moved on in another tab") == 1) == (newest != shown)
  if newest != shown {
    expect recipes_left(tab) == newest.chart().size.with_commas()
    expect tab.count(css("dialog")) == 0
      and tab.is_checked("Red bowl: 1 {newest.dish.word_for(:base)}")
  }
}

// Writes the card with the first recipe on the chart, and gives the one that was hers.
fn give_away(tab: BrowserTab) -> Recipe {
  tab.click("Write the card")
  tab.click("Write it in ink")
  stored(tab).game?.revealed() else panic("the card has been written")
}

test "the first game's secret isn't used again when the saved game is erased" {
  tab = open_tab("/")
  first = give_away(tab)
  tab.store(:local, key, none)
  expect give_away(tab) != first
}

test "however the saved game is lost, and however often, the next has a secret of its own" {
  set_time_limit(120s)
  text: Str? = each(none, `{}`, `{"game": null, "records": [["pudding", 7]]}`)
  tab = open_tab("/")
  var secrets = Set<Recipe>()
  for _ in 0..4 {
    secrets.add(give_away(tab))
    tab.store(:local, key, text)
  }

  // Two of the four may be the same by chance.
  expect secrets.size >= 3
}

test "an open page keeps its game if what's saved turns into something else" {
  tab = open_saved(saved_text(after_one_tasting(:crumble, hers)))
  tab.store(:local, key, each("", "not a game"))
  expect recipes_left(tab) == "64"
}

test "a fault in one part of what's saved costs none of the others" {
  set_time_limit(120s)
  fair = json.encode(after_one_tasting(:crumble, hers))
  game_text =
    each(fair, fair.replace(`"verdict":"blue"`, `"verdict":"red"`), `{"dish": "trifle"}`, "3")
  (scores, shown) = each(
    (`[["cobbler", 6], ["pudding", 7]]`, [6, 7].list()),
    (`[["trifle", 9], ["pudding", 7]]`, [7].list()),
    (`[["cobbler", "six"], 5, ["pudding", 7]]`, [7].list()),
    (`"none"`, List<Int>()),
  )
  tab = open_saved("\{\"game\": {game_text}, \"records\": {scores}}")
  expect recipes_left(tab) == if game_text == fair { "64" } else { "256" }
  tab.click("Another recipe")
  expect tab.texts(css(".record")) == shown.map(best => "Your best without help: {best} tastings")
}

test "no button of the page ends a search by being pressed twice from the keyboard" {
  set_time_limit(120s)
  tab = open_saved(saved_text(after_one_tasting(:crumble, hers)))
  labels = tab.texts(css(".page button:enabled"))
  expect labels.size == 4

  pressed = each("enter", "space")
  tab.press_in(labels[each(0..4)], pressed)
  tab.press(pressed)
  expect recipes_left(tab) == "64"
}
