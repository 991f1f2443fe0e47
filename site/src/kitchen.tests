import test_tabs { css, open_tab, wait }
import ./helpers { bake, dots, measure, open_game, pantry, recipes_left }
import ./recipe { Recipe }

with test_tabs

const hers = Recipe(4, 2, 1, 3)

test "the forecast, the jars and the chart follow the bowls" {
  tab = open_game(:crumble, hers)
  measure(tab, "Blue bowl", Recipe(1, 2, 3, 4))
  measure(tab, "Red bowl", Recipe(3, 2, 3, 4))
  expect tab.texts(css(".forecast li")) == ["Blue leaves 64", "A tie leaves 64", "Red leaves 128"]
  expect tab.texts(css(".jar .needs")) == ["uses 4", "uses 4", "uses 6", "uses 8"]
  expect dots(tab) == [64, 64, 128, 0]

  tab.click("Red bowl: 2 flour")
  expect tab.texts(css(".forecast li"))
    == ["Blue leaves 64", "A tie can’t happen", "Red leaves 192"]
}

test "a tasting cuts the chart and lowers the pantry, and both outlast a reload" {
  tab = open_game(:crumble, hers)
  bake(tab, Recipe(1, 2, 3, 4), Recipe(3, 2, 3, 4))
  for _ in 0..2 {
    expect recipes_left(tab) == "128" and dots(tab) == [0, 0, 128, 128]
    expect pantry(tab) == "16 left, 16 left, 14 left, 12 left"
    expect tab.is_disabled("Bake both")
      and tab.is_visible("Change a bowl to ask him something new.")
    tab.reload()
  }
}

test "a double click bakes once, and the bowls wait for him" {
  tab = open_game(:crumble, hers)
  tab.double_click("Bake both")
  expect tab.is_disabled("Red bowl: 3 flour")
  wait(10s)
  expect pantry(tab) == "18 left, 18 left, 17 left, 17 left"
  expect tab.is_enabled("Red bowl: 3 flour")
}

test "two bowls that are the same aren't baked" {
  tab = open_game(:crumble, hers)
  measure(tab, "Red bowl", Recipe(1, 1, 2, 1))
  expect tab.is_disabled("Bake both")
  expect tab.is_visible("You already know what he’d say to these two. Change a bowl.")
}

test "the pantry can be emptied, but not overdrawn" {
  tab = open_game(:crumble, hers)
  bake(tab, Recipe(1, 1, 4, 1), Recipe(3, 1, 4, 1))
  bake(tab, Recipe(3, 1, 4, 1), Recipe(4, 1, 4, 1))
  measure(tab, "Blue bowl", Recipe(1, 1, 2, 1))
  measure(tab, "Red bowl", Recipe(1, 3, 3, 1))
  expect tab.is_disabled("Bake both")
    and tab.is_visible("That takes more sugar than the pantry has.")
  expect tab.texts(css(".jar.short b")) == ["Sugar"]

  bake(tab, Recipe(1, 1, 2, 1), Recipe(1, 3, 2, 1))
  expect pantry(tab) == "7 left, 12 left, 0 left, 14 left"
  expect tab.is_visible(
    "The pantry can’t fill two more bowls. Write the card with your best guess."
  )
}

test "two tabs that bake at once share one pantry" {
  first = open_game(:crumble, hers)
  second = open_tab("/")
  second.click("Red bowl: 4 flour")
  first.click("Bake both")
  wait(1s)
  second.click("Bake both")
  wait(5s)
  for tab in [first, second] {
    expect pantry(tab) == "18 left, 18 left, 17 left, 17 left" and recipes_left(tab) == "96"
  }
}

test "the game goes on when nothing can be saved" {
  tab = open_game(:crumble, hers)
  tab.set_storage_full(true)
  bake(tab, Recipe(1, 1, 1, 1), Recipe(3, 1, 1, 1))
  bake(tab, Recipe(3, 1, 1, 1), Recipe(4, 1, 1, 1))
  expect recipes_left(tab) == "64"
}
