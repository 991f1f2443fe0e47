// What has to hold on the screen in any game, at any size, and whatever is done to the bowls.
import random
import test_tabs { BrowserTab, css, wait }
import ./dish { Dish }
import ./game { Game }
import ./helpers {
  Screen, amounts, drag_red_ring, listed, measure, open_game, phone, scroll_down,
  shows_every_button, shows_in_dialog, with_mouse, with_touch, words_fit,
}
import ./recipe { Ingredient, Recipe, all_within }
import ./samples { about, played, twos }
import ./tasting { Bowl, Pair }

with test_tabs

// Each draw takes seconds in Chromium, so raise this only for a longer search by hand.
const draws = 16

fn any_recipe(edit dice: random.Rng, dish: Dish) -> Recipe {
  recipes = all_within(dish.most)
  recipes[dice.below(recipes.size)]
}

// Pairs that are chosen carelessly soon run the pantry low, which gives the kitchen more to say.
fn any_game(edit dice: random.Rng) -> Game {
  dish = Dish.all[dice.below(Dish.all.size)]
  var game = Game(dish, any_recipe(edit dice, dish))
  for _ in 0..dice.below(8) {
    _ = game.taste(Pair { blue: any_recipe(edit dice, dish), red: any_recipe(edit dice, dish) })
  }

  if dice.below(2) == 0 { expect game.take_advice() }
  game
}

// This calls the controls' handlers, since a click would first scroll its control into view.
fn change_bowls(tab: BrowserTab, edit dice: random.Rng, game: Game) {
  shortcut = match dice.below(6) {
    0 => "Use less"
    1 if game.had_advice => "Phone Aunt Ida"
    else => ""
  }

  if shortcut != "" and tab.is_enabled(shortcut) {
    tab.fire_event(shortcut, "click")
    return
  }

  (bowl, it) = (Bowl.all[dice.below(2)], Ingredient.all[dice.below(4)])
  amount = dice.below(game.dish.most) + 1
  tab.fire_event("{bowl.title}: {amount} {game.dish.word_for(it)}", "change")
}

// The widths are a phone's, those with the chart below the kitchen, and those with it alongside.
fn any_screen(edit dice: random.Rng) -> Screen {
  (narrowest, widest) = [(360, 430), (360, 896), (897, 1400)][dice.below(3)]
  Screen {
    width: narrowest + dice.below(widest - narrowest + 1),
    height: 375 + dice.below(600),
    is_touch: dice.below(4) > 0,
  }
}

test "changing a bowl never moves the chart, wherever the page is scrolled to" {
  set_time_limit(120s)
  var dice = random.new(each(0..draws))
  game = any_game(edit dice)
  tab = open_game(game, screen: any_screen(edit dice))
  for _ in 0..3 {
    board = tab.bounding_box(css(".board"))
    for _ in 0..6 {
      change_bowls(tab, edit dice, game)
      expect tab.bounding_box(css(".board")) == board
      expect words_fit(tab)
    }

    scroll_down(tab, dice.below(600))
  }
}

test "a ring lands on the dot that it's taken to, at any width" {
  set_time_limit(120s)
  var dice = random.new(each(0..draws))
  game = any_game(edit dice)
  tab = open_game(game, screen: Screen { ..any_screen(edit dice), height: 844 })

  // The whole chart comes into view, which may leave the page at its very end.
  board = tab.bounding_box(css(".board"))
  spare = (844.0 - board.height).to_int_clamped(1, 844)
  scroll_down(tab, board.y.to_int_clamped(0, 9999) - dice.below(spare))
  drag_red_ring(tab, game.dish, any_recipe(edit dice, game.dish))
}

test "on a phone every button is in view, whatever the kitchen is saying" {
  set_time_limit(120s)
  var dice = random.new(each(0..draws))
  game = any_game(edit dice)
  tab = open_game(game, screen: phone)
  for _ in 0..6 {
    expect shows_every_button(tab) and words_fit(tab)
    change_bowls(tab, edit dice, game)
  }
}

// A dialog begins with a heading, or the sheet with a picture. What its buttons will cost is said
// under the heading, or in a warning.
fn opens_at_beginning(tab: BrowserTab, screen: Screen) -> Bool {
  parts = ["h2", ".scene", "hgroup", ".warning", "h2 + p"].map(it => css("dialog {it}"))
  parts.all(it => tab.count(it) == 0 or shows_in_dialog(tab, it, screen))
}

test "every dialog opens with its beginning and its warning in view" {
  set_time_limit(120s)
  screen = each(
    with_touch(568, 320),
    with_touch(667, 375),
    with_touch(915, 412),
    with_touch(320, 568),
    phone,
    with_touch(1280, 800),
    with_mouse(1366, 650),
  )

  // Six puddings are left, so the card has its longest shortlist, and every button can be pressed.
  game = played(:pudding, twos, Ingredient.all[..3].map(about))
  tab = open_game(game, screen: screen)
  tab.click("Red bowl: 3 currants")

  // This presses whatever buttons the page has, so a new one's dialog is tried too.
  var opened = 0
  for label in tab.texts(css("button")).filter(it => it != "Bake both") + ["Bake both"] {
    tab.click(label)
    wait(1s)
    if tab.count(css("dialog")) == 0 { continue }
    expect opens_at_beginning(tab, screen)
    opened += 1
    tab.press("escape")
    wait(1s)
  }

  expect opened == if screen.width < screen.height { 7 } else { 6 }
}

test "a warning that comes while the menu is open is brought into view" {
  screen = with_touch(667, 375)
  tab = open_game(Game(:crumble, twos), screen: screen)
  tab.click("Bake both")
  tab.click("Another recipe")
  tab.scroll_by(css("dialog"), 0.0, each(0.0, 500.0))
  expect tab.count(css("dialog .warning")) == 0
  wait(3s)
  expect tab.count(css("dialog .warning")) == 1 and opens_at_beginning(tab, screen)
}

// Pencils in any recipe that's on the chart, closes the card, and gives what it had.
fn pencil_any(tab: BrowserTab, edit dice: random.Rng, game: Game) -> Text {
  chart = game.chart()
  recipe = chart[dice.below(chart.size)]
  tab.click("Write the card")
  measure(tab, "Card", recipe, dish: game.dish)
  tab.press("escape")
  listed(recipe)
}

test "however keys open the card, it has what was penciled, and the keyboard is on that" {
  set_time_limit(120s)
  var dice = random.new(each(0..draws))
  game = any_game(edit dice)
  tab = open_game(game)
  penciled = pencil_any(tab, edit dice, game)
  for (first, second) in [("space", "space"), ("enter", "space"), ("space", "enter")] {
    tab.press_in("Write the card", first)
    for _ in 0..2 { tab.press(second) }
    expect amounts(tab, "Card", dish: game.dish) == penciled
    expect tab.count(css("dialog input:checked:focus")) == 1
    tab.press("escape")
  }
}

test "a double click or tap leaves the pencil alone, whatever opens under it" {
  set_time_limit(120s)
  var dice = random.new(each(0..draws / 2))
  game = any_game(edit dice)
  tab = open_game(game, screen: phone)
  penciled = pencil_any(tab, edit dice, game)

  // The page is scrolled until the button is level with a heap or the shortlist.
  tab.click("Write the card")
  wait(1s)
  rows = tab.bounding_boxes(css("dialog .scoops, dialog .shortlist button"))
  row = rows[dice.below(rows.size)]
  tab.press("escape")
  scroll_down(tab, (tab.bounding_box("Write the card").y - row.y).to_int_clamped(0, 999))
  button = tab.bounding_box("Write the card")
  (x, y) = (F64(10 + dice.below(60)), row.y + row.height / 2.0 - button.y)
  expect row.x < button.x + x < row.x + row.width and 0.0 < y < button.height

  tab.point_at("Write the card", x, y)
  tab.double_click("Write the card")
  wait(1s)
  expect amounts(tab, "Card", dish: game.dish) == penciled
  tab.press("escape")
  wait(1s)

  tab.finger_down("Write the card", x, y)
  tab.finger_up()
  wait(150ms)
  frame = tab.bounding_box(css("dialog"))
  tab.finger_down(css("dialog"), button.x + x - frame.x, button.y + y - frame.y)
  tab.finger_up()
  wait(1s)
  expect amounts(tab, "Card", dish: game.dish) == penciled
}
