import random
import test_tabs { BrowserTab, css, wait }
import ./dish { Dish }
import ./drawn { any_game, any_recipe, any_screen, draws }
import ./game { Game }
import ./helpers {
  Screen, amounts, bake, bowls, dots, listed, open_game, phone, scroll_down, with_mouse, with_touch,
}
import ./samples { about, pair_of, twos, uneven }

with test_tabs

// The chart's trays, and the dots on each, are in the order of the recipe's four amounts.
fn dot(recipe: Recipe, dish: Dish = :crumble) -> Text {
  tray = (recipe.base - 1) * dish.most + recipe.rich
  spot = (recipe.sweet - 1) * dish.most + recipe.fruit
  css(".chart .trays > :nth-child({tray}) circle:nth-of-type({spot})")
}

fn reading(tab: BrowserTab) -> Text { tab.texts(css(".reading")).join("") }

fn label_has(tab: BrowserTab, class: Str, axis: Str, at: Text?) -> List<Text> {
  tab.texts(css(".axes .{class}[{axis}=\"{at else ""}\"]"))
}

test "a dot lines up with the labels for its amounts, and says whether it's still possible" {
  tab = open_game(Game(:crumble, uneven))
  bake(tab, pair_of(1121, 1112))
  bake(tab, about(:base))
  expect label_has(tab, "minor", "x", tab.attribute(dot(uneven), "cx")) == ["1"]
  expect label_has(tab, "minor", "y", tab.attribute(dot(uneven), "cy")) == ["3"]
  expect tab.attribute(dot(uneven), "class") == "spot red"

  tab.hover(dot(uneven))
  expect reading(tab) == "Flour 4, butter 2, sugar 1, apples 3. It could be hers."
  tab.hover(dot(Recipe(2, 4, 1, 3)))
  expect reading(tab) == "Flour 2, butter 4, sugar 1, apples 3. Tasting 2 ruled it out."
  tab.hover(dot(Recipe(2, 4, 3, 1)))
  expect reading(tab) == "Flour 2, butter 4, sugar 3, apples 1. Tasting 1 ruled it out."
}

test "a tray lines up with its labels, and its cut runs between the two bowls' amounts" {
  tab = open_game(Game(:crumble, uneven))

  // The tray for flour 4 and butter 2 spans 479 to 616 across, and 189 to 326 down.
  expect label_has(tab, "major", "x", "547.5") == ["4"]
  expect label_has(tab, "major", "y", "257.5") == ["2"]
  tray = ".chart .trays > :nth-child(14)"
  expect ["x", "y"].map(it => tab.attribute(css("{tray} rect"), it) else "") == ["479", "189"]

  // Sugar 2 against sugar 1 cuts straight down, a quarter of the way in from the tray's rim.
  tab.click("Red bowl: 1 apples")
  ends = ["x1", "y1", "x2", "y2"].map(it => tab.attribute(css("{tray} .cut"), it) else "")
  expect ends == ["515.25", "193", "515.25", "322"]
}

test "dragging a ring fills its bowl, until it's let go" {
  tab = open_game(Game(:crumble, uneven))
  tab.drag(css(".pin.red"), dot(Recipe(3, 1, 2, 1)))
  tab.hover(dot(uneven))
  for amount in ["3 flour", "1 butter", "2 sugar", "1 apples"] {
    expect tab.is_checked("Red bowl: {amount}")
  }

  expect dots(tab) == [64, 64, 128, 0]
}

test "a ring can't be moved while he's tasting" {
  tab = open_game(Game(:crumble, uneven))
  tab.click("Bake both")
  tab.drag(css(".pin.red"), dot(uneven))
  wait(2s)
  expect tab.is_checked("Red bowl: 1 flour") and dots(tab) == [0, 0, 96, 160]
}

test "a finger drags a ring, and an interrupted drag lets go of it" {
  tab = open_game(Game(:crumble, uneven))
  tab.finger_down(css(".pin.blue"), 12.0, 12.0)
  tab.finger_move(dot(twos), 5.0, 5.0)
  tab.finger_move(dot(Recipe(2, 3, 2, 2)), 5.0, 5.0)
  tab.cancel_touch()
  tab.hover(dot(uneven))
  expect tab.is_checked("Blue bowl: 2 flour") and tab.is_checked("Blue bowl: 3 butter")
}

test "either ring can be picked up when they overlap" {
  bowl = each(Bowl.blue, Bowl.red)
  tab = open_game(Game(:pudding, uneven), screen: with_mouse(390, 1400))
  tab.click("Red bowl: 1 currants")
  wait(1s)
  (board, ring) = (tab.bounding_box(css(".board")), tab.bounding_box(css(".pin.{bowl.name}")))
  (x, y) = (ring.x + ring.width / 2.0 - board.x, ring.y + ring.height / 2.0 - board.y)
  tab.point_at(css(".board"), x, y)
  tab.pointer_down()
  tab.point_at(css(".chart .trays > :last-child circle:last-of-type"), 2.0, 2.0)
  tab.pointer_up()
  expect tab.is_checked("{bowl.title}: 6 crumbs")
}

fn middle_of(tab: BrowserTab, target: Str) -> Point {
  box = tab.bounding_box(target)
  Point { x: box.x + box.width / 2.0, y: box.y + box.height / 2.0 }
}

// Takes the red ring to the place on the screen where the recipe's dot was when the finger came
// down, and rests there. The chart must hold still, and the bowl must have that recipe throughout.
fn drag_red_ring(tab: BrowserTab, dish: Dish, to: Recipe) {
  (board, start) = (css(".board"), tab.bounding_box(css(".board")))
  (ring, goal) = (tab.bounding_box(css(".pin.red")), middle_of(tab, dot(to, dish: dish)))
  tab.finger_down(css(".pin.red"), ring.width / 2.0, ring.height / 2.0)
  for tremble in [0.0, 1.0, -1.0] {
    tab.finger_move(board, goal.x + tremble - start.x, goal.y - start.y)
    expect tab.bounding_box(board) == start
    expect amounts(tab, "Red bowl", dish: dish) == listed(to)
  }

  tab.finger_up()
  wait(1s)
  expect tab.bounding_box(board) == start
  expect amounts(tab, "Red bowl", dish: dish) == listed(to)
}

test "on a phone the chart holds still under a finger, and the ring lands where it's taken" {
  set_time_limit(120s)
  tab = open_game(Game(:crumble, twos), screen: phone)
  scroll_down(tab, 520)
  for recipe in [Recipe(2, 4, 1, 3), Recipe(1, 4, 4, 2), Recipe(1, 1, 2, 1)] {
    drag_red_ring(tab, :crumble, recipe)
  }

  expect tab.is_visible("You already know what he’d say to these two. Change a bowl.")
  expect bowls(tab) == "1,1,2,1 and 1,1,2,1"
}

test "in a pudding the ring lands where it's taken, on four sizes of phone" {
  set_time_limit(120s)
  screen = each(phone, with_touch(360, 800), with_touch(375, 667), with_touch(412, 915))
  tab = open_game(Game(:pudding, twos), screen: screen)
  scroll_down(tab, 520)
  drag_red_ring(tab, :pudding, each(Recipe(5, 3, 5, 5), Recipe(4, 5, 2, 3)))
}

test "a ring lands on the dot that it's taken to, at any width" {
  set_time_limit(120s)
  var dice = random.new(each(0..draws))
  game = any_game(edit dice)
  tab = open_game(game, screen: Screen { ..any_screen(edit dice), height: 844 })

  // The whole chart comes into view, which may leave the page at its very end.
  board = tab.bounding_box(css(".board"))
  spare = (844.0 - board.height).to_int_clamped(1, 844)
  scroll_down(tab, board.y.to_int_clamped(0, 9999) - dice.below(spare))
  drag_red_ring(tab, game.dish, any_recipe(edit dice, game.dish))
}
