import test_tabs { BrowserTab, css, open_tab, wait }
import ./game { Game }
import ./helpers { open_game, recipes_left, saved_progress, saved_text, storage_key }
import ./recipe { Recipe }
import ./samples { about, played, uneven }

with test_tabs

// All that a player can do to a new game that's saved. Each takes two clicks.
type Deed = bake | phone_aunt | write | give_up

fn clicks(deed: Deed) -> (Text, Text) {
  match deed {
    :bake => ("Red bowl: 5 crumbs", "Bake both")
    :phone_aunt => ("Phone Aunt Ida", "Phone her")
    :write => ("Write the card", "Write it in ink")
    :give_up => ("Another recipe", css(".choice.dish-cobbler"))
  }
}

fn after_one_tasting(chosen: Dish, remembered: Recipe) -> Game {
  played(chosen, remembered, [about(:sweet)])
}

test "a tab changes only the game that it shows, and catches up if it has fallen behind" {
  set_time_limit(120s)
  shown = Game(:pudding, uneven)
  newest = each(
    shown,
    Game(:pudding, Recipe(6, 6, 6, 6)),
    Game(:crumble, uneven),
    after_one_tasting(:pudding, uneven),
  )
  (first_click, last_click) = clicks(each(Deed.bake, :phone_aunt, :write, :give_up))
  tab = open_game(Game(:pudding, uneven))
  tab.click(first_click)
  tab.store(:local, storage_key, saved_text(newest), is_heard: false)
  tab.click(last_click)
  wait(2s)

  expect (saved_progress(tab).game == some(newest)) == (newest != shown)
  expect (tab.count(css(".toast"), showing: "moved on in another tab") == 1) == (newest != shown)
  if newest != shown {
    expect recipes_left(tab) == newest.chart().size.with_commas()
    expect tab.count(css("dialog")) == 0
      and tab.is_checked("Red bowl: 1 {newest.dish.word_for(:base)}")
  }
}

// Writes the card with the first recipe on the chart, and gives the one that was hers.
fn give_away(tab: BrowserTab) -> Recipe {
  tab.click("Write the card")
  tab.click("Write it in ink")
  saved_progress(tab).game?.revealed() else panic("the card has been written")
}

test "the first game's secret isn't used again when the saved game is erased" {
  tab = open_tab("/")
  first = give_away(tab)
  tab.store(:local, storage_key, none)
  expect give_away(tab) != first
}

test "however the saved game is lost, and however often, the next has a secret of its own" {
  set_time_limit(120s)
  text: Str? = each(none, `{}`, `{"game": null, "records": [["pudding", 7]]}`)
  tab = open_tab("/")
  var secrets = Set<Recipe>()
  for _ in 0..4 {
    secrets.add(give_away(tab))
    tab.store(:local, storage_key, text)
  }

  // Two of the four may be the same by chance.
  expect secrets.size >= 3
}

test "an open page keeps its game if what's saved turns into something else" {
  tab = open_game(after_one_tasting(:crumble, uneven))
  tab.store(:local, storage_key, each("", "not a game"))
  expect recipes_left(tab) == "64"
}

test "no button of the page ends a search by being pressed twice from the keyboard" {
  set_time_limit(120s)
  tab = open_game(after_one_tasting(:crumble, uneven))
  labels = tab.texts(css(".page button:enabled"))
  expect labels.size == 6

  pressed = each("enter", "space")
  tab.press_in(labels[each(0..6)], pressed)
  tab.press(pressed)
  expect recipes_left(tab) == "64"
}
