import test_tabs { BrowserTab, css, open_tab, wait }
import ./game { Game }
import ./helpers {
  Screen, bake, choose_dish, dots, her_words, is_in_view, laptop, measure, mix, narrow_window,
  nothing_cheaper, open_game, pantry, phone, phone_and_agree, recipes_left, saved_text,
  shows_every_button, spared, warning, words_fit,
}
import ./recipe { Recipe }
import ./samples { about, down_to, pair_of, played, twos, uneven }

with test_tabs

fn style_of(tab: BrowserTab, selector: Str) -> Text {
  (tab.attribute(css(selector), "style") else "").replace(";", "")
}

test "the forecast, the jars and the chart follow the bowls" {
  tab = open_game(Game(:crumble, uneven))
  mix(tab, pair_of(1234, 3234))
  expect tab.texts(css(".forecast li")) == ["Blue leaves 64", "A tie leaves 64", "Red leaves 128"]
  expect tab.texts(css(".jar .needs")) == ["uses 4", "uses 4", "uses 6", "uses 8"]
  expect dots(tab) == [64, 64, 128, 0]
  expect Verdict.all.map(it => style_of(tab, ".shares .{it.name}"))
    == ["flex-grow: 64", "flex-grow: 64", "flex-grow: 128"]
  expect style_of(tab, ".food-fruit .taking") == "height: 100%"
  expect style_of(tab, ".food-fruit .staying") == "height: 60%"

  tab.click("Red bowl: 2 flour")
  expect tab.texts(css(".forecast li"))
    == ["Blue leaves 64", "A tie can’t happen", "Red leaves 192"]
}

test "a tasting cuts the chart and lowers the pantry, and both outlast a reload" {
  tab = open_game(Game(:crumble, uneven))
  bake(tab, pair_of(1234, 3234))
  for _ in 0..2 {
    expect recipes_left(tab) == "128" and dots(tab) == [0, 0, 128, 128]
    expect pantry(tab) == "16 left, 16 left, 14 left, 12 left"
    expect style_of(tab, ".food-sweet .taking") == "height: 70%"
    expect tab.is_disabled("Bake both")
      and tab.is_visible("That leaves 128 recipes. Change a bowl to ask him something new.")
    tab.reload()
  }
}

test "a double click bakes once, and the bowls wait for him" {
  tab = open_game(Game(:crumble, uneven))
  tab.double_click("Bake both")
  expect tab.is_disabled("Red bowl: 3 flour")
  wait(10s)
  expect pantry(tab) == "18 left, 18 left, 17 left, 17 left"
  expect tab.is_enabled("Red bowl: 3 flour")
}

test "two bowls that are the same aren't baked" {
  tab = open_game(Game(:crumble, uneven))
  measure(tab, "Red bowl", Recipe(1, 1, 2, 1))
  expect tab.is_disabled("Bake both")
  expect tab.is_visible("You already know what he’d say to these two. Change a bowl.")
}

test "the pantry can be emptied, but not overdrawn" {
  tab = open_game(Game(:crumble, uneven))
  bake(tab, pair_of(1141, 3141))
  bake(tab, pair_of(3141, 4141))
  mix(tab, pair_of(1121, 1331))
  expect tab.is_disabled("Bake both")
    and tab.is_visible("That takes more sugar than the pantry has. You could go to the shop.")
  expect tab.texts(css(".jar.short b")) == ["Sugar"]

  bake(tab, pair_of(1121, 1321))
  expect pantry(tab) == "7 left, 12 left, 0 left, 14 left"
  expect tab.is_visible(
    "The pantry can’t fill two more bowls. Write the card with your best guess, or go to the shop."
  )
}

test "two tabs that bake at once share one pantry" {
  first = open_game(Game(:crumble, uneven))
  second = open_tab("/")
  second.click("Red bowl: 4 flour")
  first.click("Bake both")
  wait(1s)
  second.click("Bake both")
  wait(5s)
  for tab in [first, second] {
    expect pantry(tab) == "18 left, 18 left, 17 left, 17 left" and recipes_left(tab) == "96"
  }
}

test "two tabs whose tastings end at the same moment agree on the game" {
  first = open_game(Game(:crumble, uneven))
  second = open_tab("/")
  second.click("Red bowl: 4 flour")
  first.click("Bake both")
  second.click("Bake both")
  wait(5s)
  for tab in [first, second] {
    expect pantry(tab) == "18 left, 18 left, 17 left, 17 left" and recipes_left(tab) == "96"
  }
}

test "the game goes on when nothing can be saved" {
  tab = open_game(Game(:crumble, uneven))
  tab.set_storage_full(true)
  bake(tab, about(:base))
  bake(tab, pair_of(3111, 4111))
  expect recipes_left(tab) == "64"
}

test "her words are just under the bowls, and neither cover nor move anything" {
  set_time_limit(120s)
  screen = each(laptop, narrow_window)
  tab = open_game(Game(:crumble, twos), screen: screen)
  parts = [".mixer", ".outlook", ".scene", ".kitchen footer", ".chart", "h1"]
  before = parts.map(it => tab.bounding_box(css(it)))
  phone_and_agree(tab)
  words = tab.bounding_box(css(".aunt"))
  expect her_words(tab) != "" and is_in_view(tab, css(".aunt"), screen)
  expect 0.0 <= words.y - before[0].y - before[0].height < 16.0
  expect parts.map(it => tab.bounding_box(css(it))) == before
  expect not before.any(it => it.overlaps(words))
}

test "the kitchen and its buttons fit and hold still, whatever it's saying" {
  set_time_limit(120s)
  screen = each(laptop, narrow_window)
  game = played(:pudding, twos, [pair_of(1116, 3116), pair_of(1114, 1214)])
  tab = open_game(game, screen: screen)
  buttons = tab.bounding_box(css(".kitchen footer"))

  phone_and_agree(tab)
  tab.click("Use less")
  expect her_words(tab) != "" and spared(tab) != ""
  expect warning(tab) == "The pantry may not last. Go easy on the currants."
  expect fits(tab, screen) and tab.bounding_box(css(".kitchen footer")) == buttons

  tab.click("Red bowl: 6 currants")
  tab.click("Use less")
  expect tab.has_text(css(".notice"), "the shop") and spared(tab) != ""
  expect fits(tab, screen) and tab.bounding_box(css(".kitchen footer")) == buttons

  tab.store(:local, "more-like-hers", saved_text(down_to(:fruit, 2)))
  expect tab.has_text(css(".notice"), "too low to learn any more") and fits(tab, screen)

  // On a phone, his first words take two lines.
  choose_dish(tab, :pudding)
  expect fits(tab, screen)
}

test "on a phone's touch screen the buttons are in view, with a long forecast, help and a saving" {
  set_time_limit(120s)
  tab = open_game(Game(:pudding, twos), screen: phone)
  expect shows_every_button(tab)
  tab.tap("Blue bowl: 1 sugar")
  expect tab.texts(css(".forecast li"))
    == ["Blue leaves 216", "A tie can’t happen", "Red leaves 1,080"]
  expect shows_every_button(tab)
  phone_and_agree(tab)
  expect her_words(tab) != "" and shows_every_button(tab)
  tab.tap("Use less")
  expect spared(tab) != "" and shows_every_button(tab) and fits(tab, phone)
}

test "on a phone's touch screen, mixing up to a warning moves neither the buttons nor the chart" {
  set_time_limit(120s)
  tab = open_game(Game(:crumble, twos), screen: phone)
  bake(tab, pair_of(1444, 3444))
  tab.tap("Back to the bowls")
  wait(1s)
  board = tab.bounding_box(css(".board"))
  for heap in [
    "Blue bowl: 4 flour",
    "Blue bowl: 1 butter",
    "Red bowl: 4 flour",
    "Red bowl: 3 butter",
  ] {
    tab.tap(heap)
    expect tab.bounding_box(css(".board")) == board and shows_every_button(tab)
  }

  expect warning(tab) == "The pantry may not last. Go easy on the sugar." and fits(tab, phone)
}

test "the kitchen's longest words fit their room at any width, and leave a phone its buttons" {
  set_time_limit(120s)
  (game, presses, words) = each(
    (
      Game(:pudding, twos),
      ["Blue bowl: 6 almonds", "Red bowl: 6 almonds", "Red bowl: 1 currants"],
      "Blue leaves 1,080",
    ),
    (Game(:pudding, twos), ["Phone Aunt Ida", "Phone her", "Use less"], nothing_cheaper),
    (
      down_to(:fruit, 2),
      ["Red bowl: 4 flour", "Red bowl: 4 sugar", "Red bowl: 4 apples"],
      "too low to learn any more",
    ),
  )
  screen = each(phone, narrow_window)
  tab = open_game(game, screen: screen)
  for label in presses { tab.click(label) }
  expect tab.has_text(css(".kitchen"), words) and shows_every_button(tab) and fits(tab, screen)
  for width in [320, 340, 360, 364, 368, 372, 375, 384, 412, 545, 896, 897, 1024] {
    tab.resize(width, 844)
    expect words_fit(tab)
  }
}

fn fits(tab: BrowserTab, screen: Screen) -> Bool {
  ["h1", ".kitchen"].all(it => is_in_view(tab, css(it), screen))
    and [1, 2, 3, 4, 5].all(it => not tab.overflows_horizontally(css("footer > :nth-child({it})")))
}
