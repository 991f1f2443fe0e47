import test_tabs { BrowserTab, css, open_tab, wait }
import ./game { Game }
import ./helpers { bake, dots, measure, mix, open_game, pantry, recipes_left }
import ./recipe { Recipe }
import ./samples { about, pair_of, uneven }

with test_tabs

fn style_of(tab: BrowserTab, selector: Str) -> Text {
  (tab.attribute(css(selector), "style") else "").replace(";", "")
}

test "the forecast, the jars and the chart follow the bowls" {
  tab = open_game(Game(:crumble, uneven))
  mix(tab, pair_of(1234, 3234))
  expect tab.texts(css(".forecast li")) == ["Blue leaves 64", "A tie leaves 64", "Red leaves 128"]
  expect tab.texts(css(".jar .needs")) == ["uses 4", "uses 4", "uses 6", "uses 8"]
  expect dots(tab) == [64, 64, 128, 0]
  expect Verdict.all.map(it => style_of(tab, ".shares .{it.name}"))
    == ["flex-grow: 64", "flex-grow: 64", "flex-grow: 128"]
  expect style_of(tab, ".food-fruit .taking") == "height: 100%"
  expect style_of(tab, ".food-fruit .staying") == "height: 60%"

  tab.click("Red bowl: 2 flour")
  expect tab.texts(css(".forecast li"))
    == ["Blue leaves 64", "A tie can’t happen", "Red leaves 192"]
}

test "a tasting cuts the chart and lowers the pantry, and both outlast a reload" {
  tab = open_game(Game(:crumble, uneven))
  bake(tab, pair_of(1234, 3234))
  for _ in 0..2 {
    expect recipes_left(tab) == "128" and dots(tab) == [0, 0, 128, 128]
    expect pantry(tab) == "16 left, 16 left, 14 left, 12 left"
    expect style_of(tab, ".food-sweet .taking") == "height: 70%"
    expect tab.is_disabled("Bake both")
      and tab.is_visible("That leaves 128 recipes. Change a bowl to ask him something new.")
    tab.reload()
  }
}

test "a double click bakes once, and the bowls wait for him" {
  tab = open_game(Game(:crumble, uneven))
  tab.double_click("Bake both")
  expect tab.is_disabled("Red bowl: 3 flour")
  wait(10s)
  expect pantry(tab) == "18 left, 18 left, 17 left, 17 left"
  expect tab.is_enabled("Red bowl: 3 flour")
}

test "two bowls that are the same aren't baked" {
  tab = open_game(Game(:crumble, uneven))
  measure(tab, "Red bowl", Recipe(1, 1, 2, 1))
  expect tab.is_disabled("Bake both")
  expect tab.is_visible("You already know what he’d say to these two. Change a bowl.")
}

test "the pantry can be emptied, but not overdrawn" {
  tab = open_game(Game(:crumble, uneven))
  bake(tab, pair_of(1141, 3141))
  bake(tab, pair_of(3141, 4141))
  mix(tab, pair_of(1121, 1331))
  expect tab.is_disabled("Bake both")
    and tab.is_visible("That takes more sugar than the pantry has. You could go to the shop.")
  expect tab.texts(css(".jar.short b")) == ["Sugar"]

  bake(tab, pair_of(1121, 1321))
  expect pantry(tab) == "7 left, 12 left, 0 left, 14 left"
  expect tab.is_visible(
    "The pantry can’t fill two more bowls. Write the card with your best guess, or go to the shop."
  )
}

test "two tabs that bake at once share one pantry" {
  first = open_game(Game(:crumble, uneven))
  second = open_tab("/")
  second.click("Red bowl: 4 flour")
  first.click("Bake both")
  wait(1s)
  second.click("Bake both")
  wait(5s)
  for tab in [first, second] {
    expect pantry(tab) == "18 left, 18 left, 17 left, 17 left" and recipes_left(tab) == "96"
  }
}

test "two tabs whose tastings end at the same moment agree on the game" {
  first = open_game(Game(:crumble, uneven))
  second = open_tab("/")
  second.click("Red bowl: 4 flour")
  first.click("Bake both")
  second.click("Bake both")
  wait(5s)
  for tab in [first, second] {
    expect pantry(tab) == "18 left, 18 left, 17 left, 17 left" and recipes_left(tab) == "96"
  }
}

test "the game goes on when nothing can be saved" {
  tab = open_game(Game(:crumble, uneven))
  tab.set_storage_full(true)
  bake(tab, about(:base))
  bake(tab, pair_of(3111, 4111))
  expect recipes_left(tab) == "64"
}
