// The card before it's inked: what's penciled on it, and how long that's kept.
import random
import test_tabs { BrowserTab, css, wait }
import ./drawn { any_game, draws }
import ./game { Game }
import ./helpers {
  amounts, bake, choose_dish, listed, measure, open_game, phone, phone_and_agree, saved_text,
  scroll_down, storage_key, take_back_and_agree,
}
import ./recipe { Ingredient, Recipe }
import ./samples { about, narrowed, pair_of, played, two_ties, twos }

with test_tabs

fn reopened(tab: BrowserTab) -> Text {
  tab.click("Write the card")
  amounts(tab, "Card")
}

// Leaves the card open, with 2,4,4,4 on it.
fn open_penciled() -> BrowserTab {
  tab = open_game(Game(:crumble, twos))
  tab.click("Write the card")
  measure(tab, "Card", Recipe(2, 4, 4, 4))
  tab
}

test "a penciled card is kept until it's ruled out, or the game is given up" {
  tab = open_penciled()
  tab.click("Not yet")
  expect reopened(tab) == "2,4,4,4"
  tab.press("escape")
  bake(tab, about(:base))
  expect reopened(tab) == "2,4,4,4"
  tab.click("Not yet")
  bake(tab, about(:rich))
  expect reopened(tab) == "2,2,1,1"
  tab.click("Not yet")
  choose_dish(tab, :crumble)
  expect reopened(tab) == "1,1,1,1"
}

test "a penciled card outlasts a click outside it, and a call to Aunt Ida" {
  tab = open_penciled()
  tab.point_at(css("dialog"), -50.0, 50.0)
  tab.pointer_down()
  tab.pointer_up()
  expect tab.count(css("dialog")) == 0
  phone_and_agree(tab)
  expect reopened(tab) == "2,4,4,4"
}

test "a penciled card outlasts a tasting that ruled it out and was taken back" {
  tab = open_game(Game(:crumble, twos))
  bake(tab, about(:base))
  tab.click("Write the card")
  measure(tab, "Card", Recipe(2, 4, 4, 4))
  tab.click("Not yet")
  bake(tab, about(:rich))
  take_back_and_agree(tab)
  expect reopened(tab) == "2,4,4,4"
  tab.click("Write it in ink")
  expect tab.texts(css(".postscript")) == [
    "A guess, at 1 in 64, after 1 tasting. Corrected by Grandfather. One tasting was taken back.",
  ]
}

test "a penciled card isn't carried into a game from another tab, even one that's found late" {
  is_heard = each(true, false)
  tab = open_penciled()
  tab.click("Not yet")
  tab.store(:local, storage_key, saved_text(Game(:crumble, narrowed)), is_heard: is_heard)
  if not is_heard {
    expect reopened(tab) == "2,4,4,4"
    tab.click("Write it in ink")
  }

  expect tab.count(css(".index-card")) == 0
  expect reopened(tab) == "1,1,1,1"
}

test "a second key press on Write the card leaves the pencil alone, and an arrow goes on from it" {
  tab = open_game(Game(:crumble, twos))
  tab.click("Write the card")
  measure(tab, "Card", Recipe(3, 2, 4, 1))
  for key in ["space", "enter"] {
    tab.press("escape")
    tab.press_in("Write the card", key)
    tab.press(key)
    expect amounts(tab, "Card") == "3,2,4,1" and tab.count(css(".index-card")) == 0
  }

  tab.press("right")
  expect amounts(tab, "Card") == "4,2,4,1"
}

test "a second Space leaves a blank card on the chart's first recipe" {
  tab = open_game(Game(:crumble, twos))
  bake(tab, about(:base))
  tab.press_in("Write the card", "space")
  tab.press("space")
  expect amounts(tab, "Card") == "2,1,1,1"
  expect tab.texts(css(".odds")) == ["This could be hers. Your chance is 1 in 64."]
}

test "the card lists six recipes in order" {
  tab = open_game(played(:crumble, twos, two_ties))
  bake(tab, pair_of(1111, 1124))
  tab.click("Write the card")
  expect tab.texts(css(".shortlist button"))
    == [(1, 1), (1, 2), (2, 1), (2, 2), (3, 1), (4, 1)].map(
      ((sugar, apples)) => "flour 2, butter 2, sugar {sugar}, apples {apples}"
    )
}

test "the card lists none of seven, and only gives the odds" {
  tab = open_game(played(:crumble, twos, two_ties))
  bake(tab, pair_of(1111, 1134))
  tab.click("Write the card")
  expect tab.count(css(".shortlist")) == 0
  expect tab.texts(css(".odds")) == ["This could be hers. Your chance is 1 in 7."]
}

test "choosing from the shortlist leaves the keyboard there, though the flour changes" {
  tab = open_game(Game(:crumble, twos))
  for it in Ingredient.all[1..] { bake(tab, about(it)) }

  tab.click("Write the card")
  tab.press_in("flour 3, butter 2, sugar 2, apples 2", "space")
  expect amounts(tab, "Card") == "3,2,2,2"
    and tab.is_focused("flour 3, butter 2, sugar 2, apples 2")
}

// Pencils in any recipe that's on the chart, closes the card, and gives what it had.
fn pencil_any(tab: BrowserTab, edit dice: random.Rng, game: Game) -> Text {
  chart = game.chart()
  recipe = chart[dice.below(chart.size)]
  tab.click("Write the card")
  measure(tab, "Card", recipe, dish: game.dish)
  tab.press("escape")
  listed(recipe)
}

test "however keys open the card, it has what was penciled, and the keyboard is on that" {
  set_time_limit(120s)
  var dice = random.new(each(0..draws))
  game = any_game(edit dice)
  tab = open_game(game)
  chosen = pencil_any(tab, edit dice, game)
  for (first, second) in [("space", "space"), ("enter", "space"), ("space", "enter")] {
    tab.press_in("Write the card", first)
    for _ in 0..2 { tab.press(second) }
    expect amounts(tab, "Card", dish: game.dish) == chosen
    expect tab.count(css("dialog input:checked:focus")) == 1
    tab.press("escape")
  }
}

test "a double click or tap leaves the pencil alone, whatever opens under it" {
  set_time_limit(120s)
  var dice = random.new(each(0..draws / 2))
  game = any_game(edit dice)
  tab = open_game(game, screen: phone)
  chosen = pencil_any(tab, edit dice, game)

  // The page is scrolled until the button is level with a heap or the shortlist.
  tab.click("Write the card")
  wait(1s)
  rows = tab.bounding_boxes(css("dialog .scoops, dialog .shortlist button"))
  row = rows[dice.below(rows.size)]
  tab.press("escape")
  scroll_down(tab, (tab.bounding_box("Write the card").y - row.y).to_int_clamped(0, 999))
  button = tab.bounding_box("Write the card")
  (x, y) = (F64(10 + dice.below(60)), row.y + row.height / 2.0 - button.y)
  expect row.x < button.x + x < row.x + row.width and 0.0 < y < button.height

  tab.point_at("Write the card", x, y)
  tab.double_click("Write the card")
  wait(1s)
  expect amounts(tab, "Card", dish: game.dish) == chosen
  tab.press("escape")
  wait(1s)

  tab.finger_down("Write the card", x, y)
  tab.finger_up()
  wait(150ms)
  frame = tab.bounding_box(css("dialog"))
  tab.finger_down(css("dialog"), button.x + x - frame.x, button.y + y - frame.y)
  tab.finger_up()
  wait(1s)
  expect amounts(tab, "Card", dish: game.dish) == chosen
}
