import json
import test_tabs { BrowserTab, css, open_tab, wait }
import ./game { Game }
import ./helpers {
  amounts, ask_about_each, bowls, choose_dish, laptop, measure, narrow_window, open_game, pantry,
  phone_and_agree, recipes_left, saved_text, shop_and_agree, take_back_and_agree, with_mouse,
}
import ./recipe { Ingredient }
import ./samples { about, pair_of, played, twos, uneven }

with test_tabs

const key = "more-like-hers"

// All that a player can do to a new game that's saved. Each takes two clicks.
type Deed = bake | phone_aunt | write | give_up

fn clicks(deed: Deed) -> (Text, Text) {
  match deed {
    :bake => ("Red bowl: 5 crumbs", "Bake both")
    :phone_aunt => ("Phone Aunt Ida", "Phone her")
    :write => ("Write the card", "Write it in ink")
    :give_up => ("Another recipe", css(".choice.dish-cobbler"))
  }
}

fn stored(tab: BrowserTab) -> Progress { json.decode<Progress>(tab.stored(:local, key) else "") }

fn after_one_tasting(chosen: Dish, remembered: Recipe) -> Game {
  played(chosen, remembered, [about(:sweet)])
}

test "a tab changes only the game that it shows, and catches up if it has fallen behind" {
  set_time_limit(120s)
  shown = Game(:pudding, uneven)
  newest = each(
    shown,
    Game(:pudding, Recipe(6, 6, 6, 6)),
    Game(:crumble, uneven),
    after_one_tasting(:pudding, uneven),
  )
  (first_click, last_click) = clicks(each(Deed.bake, :phone_aunt, :write, :give_up))
  tab = open_game(Game(:pudding, uneven))
  tab.click(first_click)
  tab.store(:local, key, saved_text(newest), is_heard: false)
  tab.click(last_click)
  wait(2s)

  expect (stored(tab).game == some(newest)) == (newest != shown)
  expect (tab.count(css(".toast"), showing: "moved on in another tab") == 1) == (newest != shown)
  if newest != shown {
    expect recipes_left(tab) == newest.chart().size.with_commas()
    expect tab.count(css("dialog")) == 0
      and tab.is_checked("Red bowl: 1 {newest.dish.word_for(:base)}")
  }
}

// Writes the card with the first recipe on the chart, and gives the one that was hers.
fn give_away(tab: BrowserTab) -> Recipe {
  tab.click("Write the card")
  tab.click("Write it in ink")
  stored(tab).game?.revealed() else panic("the card has been written")
}

test "the first game's secret isn't used again when the saved game is erased" {
  tab = open_tab("/")
  first = give_away(tab)
  tab.store(:local, key, none)
  expect give_away(tab) != first
}

test "however the saved game is lost, and however often, the next has a secret of its own" {
  set_time_limit(120s)
  text: Str? = each(none, `{}`, `{"game": null, "records": [["pudding", 7]]}`)
  tab = open_tab("/")
  var secrets = Set<Recipe>()
  for _ in 0..4 {
    secrets.add(give_away(tab))
    tab.store(:local, key, text)
  }

  // Two of the four may be the same by chance.
  expect secrets.size >= 3
}

test "an open page keeps its game if what's saved turns into something else" {
  tab = open_game(after_one_tasting(:crumble, uneven))
  tab.store(:local, key, each("", "not a game"))
  expect recipes_left(tab) == "64"
}

test "no button of the page ends a search by being pressed twice from the keyboard" {
  set_time_limit(120s)
  tab = open_game(after_one_tasting(:crumble, uneven))
  labels = tab.texts(css(".page button:enabled"))
  expect labels.size == 6

  pressed = each("enter", "space")
  tab.press_in(labels[each(0..6)], pressed)
  tab.press(pressed)
  expect recipes_left(tab) == "64"
}

fn is_asking(tab: BrowserTab) -> Bool {
  tab.count(css("dialog"), showing: "a game with her help sets no best score") == 1
}

test "declining Aunt Ida changes nothing, and neither does a second press" {
  set_time_limit(120s)
  tab = open_game(Game(:crumble, twos))
  (first, second) =
    each(("enter", "click"), ("enter", "escape"), ("enter", "enter"), ("space", "space"))
  tab.press_in("Phone Aunt Ida", first)
  expect is_asking(tab)
  if second == "click" { tab.click("Don’t phone") } else { tab.press(second) }
  expect not is_asking(tab) and bowls(tab) == "1,1,2,1 and 1,1,1,2"
  expect tab.stored(:local, key) == saved_text(Game(:crumble, twos))

  ask_about_each(tab)
  expect tab.texts(css(".notebook .change"))
    == [64, 16, 4, 1].map(left => "{left * 4} recipes down to {left}")
  expect give_away(tab) == twos
  expect tab.texts(css(".postscript")) == ["Worked out in 4 tastings."]
  tab.click("Another recipe")
  expect tab.texts(css(".choice.dish-crumble .record")) == ["Your best without help: 4 tastings"]
}

test "a key that's held down on her button never agrees" {
  tab = open_game(Game(:crumble, twos))
  tab.focus("Phone Aunt Ida")
  tab.key_down("enter")
  expect is_asking(tab)
  for _ in 0..4 { tab.key_repeat("enter") }
  tab.key_up("enter")
  expect stored(tab).game == Game(:crumble, twos)
}

test "Aunt Ida asks once in a game, even across a reload, and again in the next" {
  tab = open_game(Game(:crumble, twos))
  phone_and_agree(tab)
  expect bowls(tab) == "1,2,1,1 and 2,1,1,1" and stored(tab).game?.had_advice == true
  tab.click("Bake both")
  wait(2s)
  expect recipes_left(tab) == "64"

  tab.reload()
  expect tab.is_disabled("Bake both")
  tab.click("Phone Aunt Ida")
  expect not is_asking(tab) and tab.is_enabled("Bake both")

  choose_dish(tab, :cobbler)
  tab.click("Phone Aunt Ida")
  expect is_asking(tab)
}

test "her question closes unanswered when another tab starts a game" {
  first = open_game(Game(:crumble, twos))
  second = open_tab("/")
  first.click("Phone Aunt Ida")
  expect is_asking(first)
  choose_dish(second, :pudding)
  expect recipes_left(first) == "1,296" and not is_asking(first)
  expect stored(first).game?.had_advice == false
  first.click("Phone Aunt Ida")
  expect is_asking(first)
}

test "her question closes unanswered when another tab makes a move" {
  first = open_game(Game(:crumble, twos))
  open_tab("/").click("Bake both")
  first.click("Phone Aunt Ida")
  expect is_asking(first)
  wait(2s)
  expect not is_asking(first) and stored(first).game?.had_advice == false
}

fn is_asking_about_shop(tab: BrowserTab, left: Str = "3 trips") -> Bool {
  words =
    "You have {left} left. A trip refills every jar, but a game with a trip sets no best score."
  tab.count(css("dialog"), showing: words) == 1
}

fn is_unchanged(tab: BrowserTab) -> Bool {
  tab.stored(:local, key) == saved_text(after_one_tasting(:crumble, twos))
}

test "declining a trip changes nothing, and neither does a second press" {
  set_time_limit(120s)
  tab = open_game(after_one_tasting(:crumble, twos))
  (first, second) =
    each(("enter", "click"), ("enter", "escape"), ("enter", "enter"), ("space", "space"))
  tab.press_in("Go to the shop", first)
  expect is_asking_about_shop(tab)
  if second == "click" { tab.click("Stay home") } else { tab.press(second) }
  expect not is_asking_about_shop(tab) and is_unchanged(tab)
  expect pantry(tab) == "18 left, 18 left, 16 left, 18 left"
}

test "a key that's held down on the shop's button never agrees" {
  tab = open_game(after_one_tasting(:crumble, twos))
  tab.focus("Go to the shop")
  tab.key_down("enter")
  expect is_asking_about_shop(tab)
  for _ in 0..4 { tab.key_repeat("enter") }
  tab.key_up("enter")
  expect is_unchanged(tab)
}

test "a trip refills the jars, and leaves the bowls, the pencil and the chart" {
  tab = open_game(after_one_tasting(:crumble, twos))
  tab.click("Write the card")
  measure(tab, "Card", Recipe(4, 3, 2, 4))
  tab.click("Not yet")
  tab.click("Red bowl: 4 apples")
  shop_and_agree(tab)
  expect pantry(tab) == "20 left, 20 left, 20 left, 20 left"
  expect bowls(tab) == "1,1,1,1 and 1,1,3,4" and recipes_left(tab) == "64"
  tab.click("Write the card")
  expect amounts(tab, "Card") == "4,3,2,4"
}

test "the shop asks every time, is shut while he tastes, and allows three trips" {
  set_time_limit(120s)
  tab = open_game(Game(:crumble, twos))
  for (it, left) in [(Ingredient.base, "3 trips"), (:rich, "2 trips"), (:sweet, "1 trip")] {
    expect tab.is_disabled("Go to the shop")
    helpers.bake(tab, about(it))
    tab.click("Go to the shop")
    expect is_asking_about_shop(tab, left: left)
    tab.click("Refill the jars")
  }

  helpers.bake(tab, pair_of(1112, 1113))
  for _ in 0..2 {
    expect recipes_left(tab) == "2" and pantry(tab) == "18 left, 18 left, 18 left, 15 left"
    expect tab.is_disabled("Go to the shop")
    tab.reload()
  }

  choose_dish(tab, :crumble)
  helpers.bake(tab, about(:base))
  tab.click("Red bowl: 4 apples")
  expect tab.is_enabled("Go to the shop")
  tab.click("Bake both")
  expect tab.is_disabled("Go to the shop")
}

test "the shop's question closes unanswered when another tab changes the game" {
  set_time_limit(120s)
  first = open_game(after_one_tasting(:crumble, twos))
  second = open_tab("/")
  first.click("Go to the shop")
  expect is_asking_about_shop(first)
  deed = each("new game", "bake", "shop")
  match deed {
    "new game" => choose_dish(second, :crumble)
    "bake" => helpers.bake(second, about(:base))
    else => shop_and_agree(second)
  }

  expect first.count(css("dialog")) == 0 and pantry(first) == pantry(second)
  expect stored(first).game?.trips.size == if deed == "shop" { 1 } else { 0 }
}

test "a yes in a tab that has fallen behind makes no trip in the newer game" {
  tab = open_game(after_one_tasting(:crumble, twos))
  tab.click("Go to the shop")
  newest = after_one_tasting(:crumble, uneven)
  tab.store(:local, key, saved_text(newest), is_heard: false)
  tab.click("Refill the jars")
  expect stored(tab).game == newest
  expect tab.count(css(".toast"), showing: "moved on in another tab") == 1
}

test "a double click never agrees to a trip, even if the yes opens under the pointer" {
  tab = open_game(after_one_tasting(:crumble, twos), screen: with_mouse(768, 1024))
  tab.click("Go to the shop")
  wait(1s)
  yes = tab.bounding_box("Refill the jars")
  tab.click("Stay home")
  tab.scroll_by(css("html"), 0.0, tab.bounding_box("Go to the shop").y - yes.y)
  wait(1s)

  button = tab.bounding_box("Go to the shop")
  expect button.x < yes.x < button.x + button.width - 4.0 and (button.y - yes.y).abs() < 2.0
  tab.point_at("Go to the shop", button.width - 3.0, 16.0)
  tab.double_click("Go to the shop")
  wait(1s)
  expect is_asking_about_shop(tab) and is_unchanged(tab)
}

fn is_asking_to_take_back(tab: BrowserTab) -> Bool {
  words = "You can take back only one tasting in a game, and the game will then set no best score."
  tab.count(css("dialog"), showing: words) == 1
}

// The heading of each tasting that has the button.
fn offered(tab: BrowserTab) -> List<Text> { tab.texts(css(".notebook li:has(button) h3")) }

test "keeping a tasting changes nothing, and neither does a second press" {
  set_time_limit(120s)
  tab = open_game(after_one_tasting(:crumble, twos))
  (first, second) =
    each(("enter", "click"), ("enter", "escape"), ("enter", "enter"), ("space", "space"))
  tab.press_in("Take it back", first)
  expect is_asking_to_take_back(tab)
  if second == "click" { tab.click("Keep it") } else { tab.press(second) }
  expect not is_asking_to_take_back(tab) and is_unchanged(tab)
  expect tab.is_enabled("Take it back") and tab.is_disabled("Bake both")
}

test "a key that's held down on Take it back never agrees" {
  tab = open_game(after_one_tasting(:crumble, twos))
  tab.focus("Take it back")
  tab.key_down("enter")
  expect is_asking_to_take_back(tab)
  for _ in 0..4 { tab.key_repeat("enter") }
  tab.key_up("enter")
  expect is_unchanged(tab)
}

test "the button is on the latest tasting, waits for him, and costs nothing until it's agreed to" {
  set_time_limit(120s)
  tab = open_game(Game(:crumble, twos))
  helpers.bake(tab, about(:base))
  helpers.bake(tab, about(:rich))
  expect offered(tab) == ["2. He called a tie"]
  tab.press_in("Take it back", "enter")
  tab.press("enter")
  tab.double_click("Take it back")
  expect is_asking_to_take_back(tab) and recipes_left(tab) == "16"
  tab.click("Keep it")

  helpers.mix(tab, about(:sweet))
  tab.click("Bake both")
  expect tab.is_disabled("Take it back")
  wait(2s)
  expect tab.is_enabled("Take it back") and offered(tab) == ["3. He called a tie"]
  helpers.bake(tab, about(:fruit))
  expect give_away(tab) == twos and not tab.is_visible("Take it back")
  expect tab.texts(css(".postscript")) == ["Worked out in 4 tastings."]
  expect stored(tab).records.get(:crumble) == 4
}

test "a double click never takes a tasting back, even if the yes opens under the pointer" {
  // A short window, and a trip below the button, let it be scrolled to where the yes opens.
  tab = open_game(after_one_tasting(:crumble, twos), screen: with_mouse(390, 480))
  shop_and_agree(tab)
  wait(1s)
  tab.click("Take it back")
  wait(1s)
  yes = tab.bounding_box("Yes, take it back")
  tab.click("Keep it")
  tab.scroll_by(css("html"), 0.0, tab.bounding_box("Take it back").y - yes.y)
  wait(1s)

  button = tab.bounding_box("Take it back")
  expect button.x < yes.x < button.x + button.width - 4.0 and (button.y - yes.y).abs() < 2.0
  tab.point_at("Take it back", button.width - 3.0, 13.0)
  tab.double_click("Take it back")
  wait(1s)
  expect is_asking_to_take_back(tab) and stored(tab).game?.tastings.size == 1
}

test "the question about a tasting closes unanswered when another tab bakes" {
  first = open_game(Game(:crumble, twos))
  helpers.bake(first, about(:base))
  first.click("Take it back")
  expect is_asking_to_take_back(first)
  second = open_tab("/")
  helpers.bake(second, about(:rich))
  for tab in [first, second] {
    expect tab.count(css("dialog")) == 0 and tab.count(css(".notebook li")) == 2
    expect recipes_left(tab) == "16" and offered(tab) == ["2. He called a tie"]
  }
}

test "two tabs share the one take-back, and it stops a tasting in the other" {
  first = open_game(after_one_tasting(:crumble, twos))
  second = open_tab("/")
  second.click("Red bowl: 4 flour")
  second.click(each("Take it back", "Bake both"))
  take_back_and_agree(first)
  wait(2s)
  for tab in [first, second] {
    expect tab.count(css("dialog")) == 0 and recipes_left(tab) == "256"
  }

  helpers.bake(second, about(:base))
  expect recipes_left(first) == "64" and offered(first).is_empty() and offered(second).is_empty()
}

test "a yes in a tab that has fallen behind takes nothing back in the newer game" {
  tab = open_game(after_one_tasting(:crumble, twos))
  tab.click("Take it back")
  var newest = after_one_tasting(:crumble, each(twos, uneven))
  expect newest.taste(about(:base))
  tab.store(:local, key, saved_text(newest), is_heard: false)
  tab.click("Yes, take it back")
  expect stored(tab).game == newest and bowls(tab) == "1,1,1,1 and 3,1,1,1"
  expect tab.count(css(".toast"), showing: "moved on in another tab") == 1
}

test "a question has room under its heading, and a toast keeps off the title and the buttons" {
  set_time_limit(120s)
  screen = each(laptop, with_mouse(768, 1024), narrow_window)
  tab = open_game(Game(:crumble, twos), screen: screen)
  tab.click("Phone Aunt Ida")
  wait(1s)
  heading = tab.bounding_box(css("dialog h2"))
  expect tab.bounding_box(css("dialog p")).y - heading.y - heading.height >= 8.0

  tab.store(:local, key, saved_text(Game(:pudding, uneven)), is_heard: false)
  tab.click("Phone her")
  wait(1s)
  toast = tab.bounding_box(css(".toast"))
  expect not tab.bounding_boxes(css(".masthead, .mixer, footer")).any(it => it.overlaps(toast))
}
