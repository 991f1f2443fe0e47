// The three questions that come before a move that costs the best score. First is what they have in
// common, and then where each one differs.
import test_tabs { BrowserTab, css, open_tab, wait }
import ./dish { Dish }
import ./helpers {
  bake, bowls, choose_dish, mix, open_game, pantry, phone_and_agree, recipes_left, saved_progress,
  saved_text, shop_and_agree, storage_key, take_back_and_agree, with_mouse, write_card,
}
import ./recipe { Ingredient, Recipe }
import ./samples { about, pair_of, played, two_ties, twos, uneven }

with test_tabs

// This repeats the words in Question, so that a slip there is noticed.
// `ties` is how many tastings a game needs before the button can be pressed.
table Asked | button: Str      | accept: Str         | decline: Str  | ties: Size {
  help      | "Phone Aunt Ida" | "Phone her"         | "Don’t phone" | 0
  trip      | "Go to the shop" | "Refill the jars"   | "Stay home"   | 1
  take_back | "Take it back"   | "Yes, take it back" | "Keep it"     | 1
}

table Asked.cost(self) -> Str {
  :help      => "a game with her help sets no best score"
  :trip      => "A trip refills every jar, but a game with a trip sets no best score."
  :take_back => "You can take back only one tasting in a game, and the game will then set no best score."
}

fn any_question() -> Asked { each(Asked.help, :trip, :take_back) }

fn after_ties(count: Int, hers: Recipe = twos) -> Game {
  played(:crumble, hers, Ingredient.all[..count].map(about))
}

fn is_asking(tab: BrowserTab, asked: Asked) -> Bool {
  tab.count(css("dialog"), showing: asked.cost()) == 1
}

fn is_still_saved(tab: BrowserTab, game: Game) -> Bool {
  tab.stored(:local, storage_key) == saved_text(game)
}

// The heading of each tasting that has "Take it back".
fn offered(tab: BrowserTab) -> List<Text> { tab.texts(css(".notebook li:has(button) h3")) }

test "each question has its own heading, and all three can be declined in one game" {
  tab = open_game(Game(:crumble, twos))
  for pair in two_ties { bake(tab, pair) }
  for (asked, heading) in [
    (Asked.help, "Phone Aunt Ida about this Apple Crumble?"),
    (Asked.trip, "Go to the shop for this Apple Crumble?"),
    (Asked.take_back, "Take back tasting 2?"),
  ] {
    tab.click(asked.button)
    expect tab.texts(css("dialog h2")) == [heading]
    tab.click(asked.decline)
  }

  for pair in [about(:sweet), about(:fruit)] { bake(tab, pair) }
  write_card(tab, twos)
  tab.click("Another recipe")
  expect tab.texts(css(".record")) == ["Your best without help: 4 tastings"]
}

test "declining changes nothing and keeps the best score, and a second press declines" {
  set_time_limit(120s)
  asked = any_question()
  (first, second) =
    each(("enter", "click"), ("enter", "escape"), ("enter", "enter"), ("space", "space"))
  tab = open_game(after_ties(asked.ties))
  before = (tab.screen(), bowls(tab), tab.is_enabled("Bake both"))
  tab.press_in(asked.button, first)
  expect is_asking(tab, asked)
  if second == "click" { tab.click(asked.decline) } else { tab.press(second) }
  expect not is_asking(tab, asked) and tab.is_enabled(asked.button)
  expect (tab.screen(), bowls(tab), tab.is_enabled("Bake both")) == before
  expect is_still_saved(tab, after_ties(asked.ties))

  for it in Ingredient.all[asked.ties..] { bake(tab, about(it)) }
  expect tab.texts(css(".notebook .change"))
    == [64, 16, 4, 1].map(left => "{left * 4} recipes down to {left}")
  write_card(tab, twos)
  expect tab.texts(css(".postscript")) == ["Worked out in 4 tastings."]
  tab.click("Another recipe")
  expect tab.texts(css(".choice.dish-crumble .record")) == ["Your best without help: 4 tastings"]
}

test "a key that's held down never agrees" {
  asked = any_question()
  tab = open_game(after_ties(asked.ties))
  tab.focus(asked.button)
  tab.key_down("enter")
  expect is_asking(tab, asked)
  for _ in 0..4 { tab.key_repeat("enter") }
  tab.key_up("enter")
  expect is_still_saved(tab, after_ties(asked.ties))
}

test "a double click never agrees to a trip or a take-back, even if the yes opens under it" {
  set_time_limit(120s)
  (asked, screen) =
    each((Asked.trip, with_mouse(768, 1024)), (Asked.take_back, with_mouse(390, 480)))
  var game = after_ties(1)

  // A short window, and a trip below the button, let it be scrolled to where the yes opens.
  if asked == :take_back { expect game.go_to_shop() }
  tab = open_game(game, screen: screen)
  tab.click(asked.button)
  wait(1s)
  yes = tab.bounding_box(asked.accept)
  tab.click(asked.decline)
  tab.scroll_by(css("html"), 0.0, tab.bounding_box(asked.button).y - yes.y)
  wait(1s)

  button = tab.bounding_box(asked.button)
  expect button.x < yes.x < button.x + button.width - 4.0 and (button.y - yes.y).abs() < 2.0
  tab.point_at(asked.button, button.width - 3.0, 15.0)
  tab.double_click(asked.button)
  wait(1s)
  expect is_asking(tab, asked) and is_still_saved(tab, game)
}

test "a question closes unanswered when another tab bakes or starts a game" {
  set_time_limit(120s)
  asked = any_question()
  first = open_game(after_ties(asked.ties))
  second = open_tab("/")
  first.click(asked.button)
  expect is_asking(first, asked)
  new_dish = each<Dish?>(none, :crumble, :pudding)
  if new_dish is some(dish) { choose_dish(second, dish) } else { bake(second, about(:fruit)) }

  game = saved_progress(first).game else panic("the second tab has saved")
  tastings = if new_dish is none { asked.ties + 1 } else { 0 }
  expect game.dish == (new_dish else :crumble) and game.tastings.size == tastings
  expect not game.had_advice and game.trips.is_empty() and not game.took_back
  for tab in [first, second] {
    expect tab.count(css("dialog")) == 0 and tab.count(css(".notebook li")) == tastings
    expect recipes_left(tab) == game.chart().size.with_commas() and pantry(tab) == pantry(second)
    expect offered(tab) == if tastings == 0 { [] } else { ["{tastings}. He called a tie"] }
  }

  // The question that was closed doesn't stand in for the next.
  if tastings >= asked.ties {
    first.click(asked.button)
    expect is_asking(first, asked)
  }
}

test "a yes in a tab that has fallen behind does nothing in the newer game" {
  set_time_limit(120s)
  asked = any_question()
  (newest, its_bowls) = each(
    (after_ties(1, hers: uneven), "1,1,1,1 and 3,1,1,1"),
    (after_ties(2, hers: uneven), "1,1,1,1 and 1,3,1,1"),
    (after_ties(2), "1,1,1,1 and 1,3,1,1"),
  )
  tab = open_game(after_ties(1))
  tab.click(asked.button)
  tab.store(:local, storage_key, saved_text(newest), is_heard: false)
  tab.click(asked.accept)
  expect saved_progress(tab).game == newest and bowls(tab) == its_bowls
  expect tab.count(css(".toast"), showing: "moved on in another tab") == 1
}

test "Aunt Ida asks once in a game, even across a reload, and again in the next" {
  tab = open_game(Game(:crumble, twos))
  phone_and_agree(tab)
  expect bowls(tab) == "1,2,1,1 and 2,1,1,1" and saved_progress(tab).game?.had_advice == true
  tab.click("Bake both")
  wait(2s)
  expect recipes_left(tab) == "64"

  tab.reload()
  expect tab.is_disabled("Bake both")
  tab.click("Phone Aunt Ida")
  expect not is_asking(tab, :help) and tab.is_enabled("Bake both")

  choose_dish(tab, :cobbler)
  tab.click("Phone Aunt Ida")
  expect is_asking(tab, :help)
}

test "the shop asks every time, is shut while he tastes, and allows three trips" {
  set_time_limit(120s)
  tab = open_game(Game(:crumble, twos))
  for (it, left) in [(Ingredient.base, "3 trips"), (:rich, "2 trips"), (:sweet, "1 trip")] {
    expect tab.is_disabled("Go to the shop")
    bake(tab, about(it))
    tab.click("Go to the shop")
    expect is_asking(tab, :trip) and tab.has_text(css("dialog"), "You have {left} left. A trip")
    tab.click("Refill the jars")
  }

  bake(tab, pair_of(1112, 1113))
  for _ in 0..2 {
    expect recipes_left(tab) == "2" and pantry(tab) == "18 left, 18 left, 18 left, 15 left"
    expect tab.is_disabled("Go to the shop")
    tab.reload()
  }

  choose_dish(tab, :crumble)
  bake(tab, about(:base))
  tab.click("Red bowl: 4 apples")
  expect tab.is_enabled("Go to the shop")
  tab.click("Bake both")
  expect tab.is_disabled("Go to the shop")
}

test "the shop's question closes unanswered when another tab makes the trip" {
  first = open_game(after_ties(1))
  second = open_tab("/")
  first.click("Go to the shop")
  expect is_asking(first, :trip)
  shop_and_agree(second)
  expect first.count(css("dialog")) == 0 and pantry(first) == pantry(second)
  expect saved_progress(first).game?.trips.size == 1
}

test "Take it back is on the latest tasting, waits for him, and costs nothing unless agreed to" {
  set_time_limit(120s)
  tab = open_game(Game(:crumble, twos))
  bake(tab, about(:base))
  bake(tab, about(:rich))
  expect offered(tab) == ["2. He called a tie"]
  tab.press_in("Take it back", "enter")
  tab.press("enter")
  tab.double_click("Take it back")
  expect is_asking(tab, :take_back) and recipes_left(tab) == "16"
  tab.click("Keep it")

  mix(tab, about(:sweet))
  tab.click("Bake both")
  expect tab.is_disabled("Take it back")
  wait(2s)
  expect tab.is_enabled("Take it back") and offered(tab) == ["3. He called a tie"]
  bake(tab, about(:fruit))
  write_card(tab, twos)
  expect not tab.is_visible("Take it back")
  expect tab.texts(css(".postscript")) == ["Worked out in 4 tastings."]
  expect saved_progress(tab).records.get(:crumble) == 4
}

test "two tabs share the one take-back, and it stops a tasting in the other" {
  first = open_game(after_ties(1))
  second = open_tab("/")
  second.click("Red bowl: 4 sugar")
  second.click(each("Take it back", "Bake both"))
  take_back_and_agree(first)
  wait(2s)
  for tab in [first, second] {
    expect tab.count(css("dialog")) == 0 and recipes_left(tab) == "256"
  }

  bake(second, about(:base))
  expect recipes_left(first) == "64" and offered(first).is_empty() and offered(second).is_empty()
}
