import test_tabs { BrowserTab, css, open_tab, wait }
import ./advice
import ./game { Game }
import ./helpers {
  Screen, bake, bowls, choose_dish, dots, is_in_view, laptop, measure, mix, narrow_window,
  open_game, pantry, phone, phone_and_agree, recipes_left, saved_text, shop_and_agree,
  shows_every_button, words_fit, write_card,
}
import ./recipe { Handfuls, Ingredient, Recipe }
import ./samples { about, least, narrowed, pair_of, played, twos, uneven }
import ./tasting { Pair }

with test_tabs

fn style_of(tab: BrowserTab, selector: Str) -> Text {
  (tab.attribute(css(selector), "style") else "").replace(";", "")
}

test "the forecast, the jars and the chart follow the bowls" {
  tab = open_game(Game(:crumble, uneven))
  mix(tab, pair_of(1234, 3234))
  expect tab.texts(css(".forecast li")) == ["Blue leaves 64", "A tie leaves 64", "Red leaves 128"]
  expect tab.texts(css(".jar .needs")) == ["uses 4", "uses 4", "uses 6", "uses 8"]
  expect dots(tab) == [64, 64, 128, 0]
  expect Verdict.all.map(it => style_of(tab, ".shares .{it.name}"))
    == ["flex-grow: 64", "flex-grow: 64", "flex-grow: 128"]
  expect style_of(tab, ".food-fruit .taking") == "height: 100%"
  expect style_of(tab, ".food-fruit .staying") == "height: 60%"

  tab.click("Red bowl: 2 flour")
  expect tab.texts(css(".forecast li"))
    == ["Blue leaves 64", "A tie can’t happen", "Red leaves 192"]
}

test "a tasting cuts the chart and lowers the pantry, and both outlast a reload" {
  tab = open_game(Game(:crumble, uneven))
  bake(tab, pair_of(1234, 3234))
  for _ in 0..2 {
    expect recipes_left(tab) == "128" and dots(tab) == [0, 0, 128, 128]
    expect pantry(tab) == "16 left, 16 left, 14 left, 12 left"
    expect style_of(tab, ".food-sweet .taking") == "height: 70%"
    expect tab.is_disabled("Bake both")
      and tab.is_visible("That leaves 128 recipes. Change a bowl to ask him something new.")
    tab.reload()
  }
}

test "a double click bakes once, and the bowls wait for him" {
  tab = open_game(Game(:crumble, uneven))
  tab.double_click("Bake both")
  expect tab.is_disabled("Red bowl: 3 flour")
  wait(10s)
  expect pantry(tab) == "18 left, 18 left, 17 left, 17 left"
  expect tab.is_enabled("Red bowl: 3 flour")
}

test "two bowls that are the same aren't baked" {
  tab = open_game(Game(:crumble, uneven))
  measure(tab, "Red bowl", Recipe(1, 1, 2, 1))
  expect tab.is_disabled("Bake both")
  expect tab.is_visible("You already know what he’d say to these two. Change a bowl.")
}

test "the pantry can be emptied, but not overdrawn" {
  tab = open_game(Game(:crumble, uneven))
  bake(tab, pair_of(1141, 3141))
  bake(tab, pair_of(3141, 4141))
  mix(tab, pair_of(1121, 1331))
  expect tab.is_disabled("Bake both")
    and tab.is_visible("That takes more sugar than the pantry has. You could go to the shop.")
  expect tab.texts(css(".jar.short b")) == ["Sugar"]

  bake(tab, pair_of(1121, 1321))
  expect pantry(tab) == "7 left, 12 left, 0 left, 14 left"
  expect tab.is_visible(
    "The pantry can’t fill two more bowls. Write the card with your best guess, or go to the shop."
  )
}

test "two tabs that bake at once share one pantry" {
  first = open_game(Game(:crumble, uneven))
  second = open_tab("/")
  second.click("Red bowl: 4 flour")
  first.click("Bake both")
  wait(1s)
  second.click("Bake both")
  wait(5s)
  for tab in [first, second] {
    expect pantry(tab) == "18 left, 18 left, 17 left, 17 left" and recipes_left(tab) == "96"
  }
}

test "two tabs whose tastings end at the same moment agree on the game" {
  first = open_game(Game(:crumble, uneven))
  second = open_tab("/")
  second.click("Red bowl: 4 flour")
  first.click("Bake both")
  second.click("Bake both")
  wait(5s)
  for tab in [first, second] {
    expect pantry(tab) == "18 left, 18 left, 17 left, 17 left" and recipes_left(tab) == "96"
  }
}

test "the game goes on when nothing can be saved" {
  tab = open_game(Game(:crumble, uneven))
  tab.set_storage_full(true)
  bake(tab, about(:base))
  bake(tab, pair_of(3111, 4111))
  expect recipes_left(tab) == "64"
}

test "Aunt Ida can see a player through, and the card gives her credit" {
  tab = open_game(Game(:cobbler, Recipe(5, 1, 4, 2)))
  var tastings = 0
  while recipes_left(tab) != "1" and tastings < 7 {
    if tastings == 0 { phone_and_agree(tab) } else { tab.click("Phone Aunt Ida") }
    tab.click("Bake both")
    wait(6s)
    tastings += 1
  }

  expect tab.is_disabled("Phone Aunt Ida")
  tab.click("Write the card")
  tab.click("Write it in ink")
  expect tab.texts(css(".index-card li"))
    == ["5 handfuls of oats", "1 handful of butter", "4 handfuls of sugar", "2 handfuls of plums"]
  expect tab.texts(css(".postscript"))
    == ["Worked out in {tastings} tastings, with Aunt Ida’s help."]
}

test "Aunt Ida warns of the jar that's lowest" {
  tab = open_game(Game(:crumble, uneven))
  bake(tab, pair_of(1141, 3141))
  phone_and_agree(tab)
  expect tab.has_text(css(".aunt"), "Go easy on the sugar.") and tab.is_enabled("Bake both")
}

test "the kitchen says so when the pantry can't tell the last recipes apart" {
  tab = open_game(Game(:crumble, narrowed))
  bake(tab, pair_of(1113, 3113))
  bake(tab, pair_of(1113, 1313))
  bake(tab, about(:sweet))
  bake(tab, about(:fruit))
  expect recipes_left(tab) == "2" and pantry(tab) == "10 left, 10 left, 10 left, 2 left"
  expect tab.texts(css(".notice")) == [
    "The pantry is too low to learn any more. Write the card with your best guess, or go to the shop.",
  ]
  expect tab.is_disabled("Phone Aunt Ida")
}

// Two crumbles are left, which differ in `scarce` alone, and its jar is down to `left` handfuls.
fn down_to(scarce: Ingredient, left: Int) -> Game {
  var game = Game(:crumble, twos.changed(scarce, 3))
  for i, other in Ingredient.all.filter(it => it != scarce) {
    blue = least.changed(scarce, if i == 0 { (8 - left) / 2 } else { 2 })
    expect game.taste(Pair { blue, red: blue.changed(other, 3) })
  }

  blue = least.changed(scarce, 1 + left % 2)
  expect game.taste(Pair { blue, red: least.changed(scarce, 3) })
  expect game.chart().size == 2 and game.pantry(scarce) == left
  game
}

test "the kitchen sends the player to the card just when no pair can be baked" {
  set_time_limit(120s)
  game = down_to(each(Ingredient.base, :rich, :sweet, :fruit), each(0..=4))
  is_over = advice.suggest(game) is none
  tab = open_game(game)

  // The first look is at the bowls that he tasted, and the second at two that are the same.
  for _ in 0..2 {
    expect tab.has_text(css(".notice"), "Write the card") == is_over
    expect tab.texts(css(".kitchen .primary"))
      == [if is_over { "Write the card" } else { "Bake both" }]
    expect tab.is_disabled("Phone Aunt Ida") == is_over
    mix(tab, pair_of(1111, 1111))
  }
}

test "Aunt Ida goes by the refilled jars" {
  tab = open_game(down_to(:fruit, 1))
  expect tab.is_disabled("Phone Aunt Ida")
  shop_and_agree(tab)
  expect not tab.has_text(css(".notice"), "pantry")
  phone_and_agree(tab)
  tab.click("Bake both")
  wait(2s)
  expect recipes_left(tab) == "1"
}

test "with no trip left, no notice points to the shop" {
  set_time_limit(120s)
  (sugar, notice) = each(
    (1, "That takes more sugar than the pantry has."),
    (2, "The pantry can’t fill two more bowls. Write the card with your best guess."),
  )
  var game = Game(:crumble, Recipe(4, 4, 4, 4))
  for flour in 1..=3 {
    blue = Recipe(Handfuls(flour), 1, 1, 1)
    expect game.taste(Pair { blue, red: blue.changed(:base, Handfuls(flour + 1)) })
    expect game.go_to_shop()
  }

  expect game.taste(pair_of(1141, 1241))
  expect game.taste(pair_of(1241, 1341))
  expect game.taste(Pair { blue: least, red: Recipe(1, 1, Handfuls(sugar), 2) })
  tab = open_game(game)
  tab.click("Red bowl: 4 sugar")
  expect tab.texts(css(".notice")) == [notice]
}

fn her_words(tab: BrowserTab) -> Text { tab.texts(css(".kitchen .aunt")).join("") }

test "her words stay for as long as the bowls hold her pair unbaked" {
  words = "Aunt Ida: “I’d try these two, love. Go easy on the flour.”"
  tab = open_game(Game(:crumble, twos))
  expect her_words(tab) == ""
  phone_and_agree(tab)
  expect tab.count(css(".toast")) == 0
  wait(1m)
  expect her_words(tab) == words
  tab.click("Red bowl: 3 flour")
  expect her_words(tab) == ""
  tab.click("Red bowl: 2 flour")
  expect her_words(tab) == words

  match each("bake", "new game", "other tab") {
    "bake" => tab.click("Bake both")
    "new game" => choose_dish(tab, :crumble)
    else => choose_dish(open_tab("/"), :crumble)
  }

  wait(2s)
  expect her_words(tab) == ""

  // The same amounts are no longer her advice.
  tab.click("Red bowl: 3 flour")
  mix(tab, pair_of(1211, 2111))
  expect her_words(tab) == ""
}

test "her words are just under the bowls, and neither cover nor move anything" {
  set_time_limit(120s)
  screen = each(laptop, narrow_window)
  tab = open_game(Game(:crumble, twos), screen: screen)
  parts = [".mixer", ".outlook", ".scene", ".kitchen footer", ".chart", "h1"]
  before = parts.map(it => tab.bounding_box(css(it)))
  phone_and_agree(tab)
  words = tab.bounding_box(css(".aunt"))
  expect her_words(tab) != "" and is_in_view(tab, css(".aunt"), screen)
  expect 0.0 <= words.y - before[0].y - before[0].height < 16.0
  expect parts.map(it => tab.bounding_box(css(it))) == before
  expect not before.any(it => it.overlaps(words))
}

const nothing_cheaper = "Nothing cheaper from these jars asks the same question."

fn saving(tab: BrowserTab) -> Text { tab.texts(css(".spared")).join("") }

fn colors(tab: BrowserTab) -> List<Text?> {
  // These are a tray's worth of dots, from the first tray and the last.
  [1, 16].flat_map(
    tray => List.filled_by(
      16,
      i => tab.attribute(
        css(".chart .tray:nth-child({tray}) circle:nth-of-type({i + 1})"),
        "class",
      ),
    )
  )
}

test "Use less asks the same for fewer handfuls, or says that nothing does, and saves nothing" {
  tab = open_game(Game(:crumble, twos))
  mix(tab, pair_of(4443, 4434))
  (forecast, before) = (tab.texts(css(".forecast b")), colors(tab))
  expect forecast == ["96", "64", "96"] and saving(tab) == ""
  for words in ["That saves 20 handfuls, and asks the same question.", nothing_cheaper] {
    tab.click("Use less")
    expect bowls(tab) == "1,1,2,1 and 1,1,1,2" and saving(tab) == words
    expect tab.texts(css(".forecast b")) == forecast and colors(tab) == before
  }

  mix(tab, pair_of(2444, 3444))
  expect saving(tab) == ""
  tab.click("Use less")
  expect bowls(tab) == "1,1,1,1 and 4,1,1,1" and saving(tab).starts_with("That saves 18 handfuls")
  mix(tab, pair_of(2111, 3111))
  tab.click("Use less")
  expect bowls(tab) == "2,1,1,1 and 3,1,1,1" and saving(tab) == nothing_cheaper
  expect tab.stored(:local, "more-like-hers") == saved_text(Game(:crumble, twos))
}

test "Use less waits for him, needs a verdict in doubt, and doesn't cost the best score" {
  tab = open_game(Game(:crumble, twos))
  bake(tab, about(:base))
  expect tab.is_disabled("Use less")
  mix(tab, pair_of(1444, 3444))
  expect tab.is_disabled("Use less")
  mix(tab, pair_of(1111, 3311))
  tab.click("Use less")
  expect bowls(tab) == "1,1,1,1 and 1,3,1,1" and saving(tab).starts_with("That saves 2 handfuls")
  tab.click("Bake both")
  expect tab.is_disabled("Use less")
  wait(2s)
  expect saving(tab) == ""

  bake(tab, about(:sweet))
  bake(tab, about(:fruit))
  write_card(tab, twos)
  expect tab.texts(css(".postscript")) == ["Worked out in 4 tastings."]
  tab.click("Another recipe")
  expect tab.texts(css(".record")) == ["Your best without help: 4 tastings"]
}

test "Use less works in a pudding" {
  tab = open_game(Game(:pudding, twos))
  for (pair, words, needs) in [
    (pair_of(6666, 5555), nothing_cheaper, [11, 11, 11, 11]),
    (pair_of(6564, 5636), "That saves 26 handfuls, and asks the same question.", [3, 3, 5, 4]),
  ] {
    mix(tab, pair, dish: :pudding)
    tab.click("Use less")
    expect saving(tab) == words and tab.texts(css(".jar .needs")) == needs.map(it => "uses {it}")
  }
}

test "what Use less said goes when the jars, the bowls or the game change" {
  set_time_limit(120s)
  tab = open_game(down_to(:fruit, 2))
  mix(tab, pair_of(1113, 1114))
  tab.click("Use less")
  expect saving(tab) == nothing_cheaper and bowls(tab) == "1,1,1,3 and 1,1,1,4"
  match each("shop", "bowl", "new game", "other tab") {
    "shop" => shop_and_agree(tab)
    "bowl" => tab.click("Red bowl: 2 flour")
    "new game" => choose_dish(tab, :crumble)
    else => shop_and_agree(open_tab("/"))
  }

  expect saving(tab) == ""
}

test "her words stay if Use less leaves her pair alone" {
  tab = open_game(Game(:crumble, twos))
  tab.click("Use less")
  phone_and_agree(tab)
  expect saving(tab) == "" and her_words(tab) != ""
  tab.click("Use less")
  expect saving(tab) == nothing_cheaper and her_words(tab) != ""
}

fn warning(tab: BrowserTab) -> Text { tab.texts(css(".caution")).join("") }

test "the kitchen warns of the emptiest jar, and the pair can still be baked" {
  tab = open_game(Game(:crumble, twos))
  mix(tab, pair_of(1444, 3444))
  expect warning(tab) == ""
  tab.click("Bake both")
  wait(2s)
  mix(tab, pair_of(4144, 4344))
  expect warning(tab) == "The pantry may not last. Go easy on the sugar."
  expect tab.is_enabled("Go to the shop")
  expect tab.texts(css(".forecast b")) == ["16", "16", "32"]
  tab.click("Bake both")
  wait(2s)
  expect pantry(tab) == "8 left, 8 left, 4 left, 4 left" and warning(tab) == ""

  mix(tab, pair_of(4414, 4434))
  expect tab.is_disabled("Bake both") and warning(tab) == ""
  tab.click("Use less")
  expect bowls(tab) == "1,1,1,1 and 1,1,3,1"
  tab.click("Bake both")
  wait(2s)
  expect recipes_left(tab) == "4" and pantry(tab) == "6 left, 6 left, 0 left, 2 left"
  expect tab.has_text(css(".notice"), "or go to the shop.")
}

test "the warning is worded the same while the jars are full" {
  tab = open_game(Game(:pudding, twos))
  for label in ["Blue bowl: 6 almonds", "Red bowl: 6 almonds", "Red bowl: 1 currants"] {
    tab.click(label)
  }

  expect tab.texts(css(".forecast b")) == ["1,080", "216"]
  expect warning(tab) == "The pantry may not last. Go easy on the almonds."
}

test "the kitchen and its buttons fit and hold still, whatever it's saying" {
  set_time_limit(120s)
  screen = each(laptop, narrow_window)
  game = played(:pudding, twos, [pair_of(1116, 3116), pair_of(1114, 1214)])
  tab = open_game(game, screen: screen)
  buttons = tab.bounding_box(css(".kitchen footer"))

  phone_and_agree(tab)
  tab.click("Use less")
  expect her_words(tab) != "" and saving(tab) != ""
  expect warning(tab) == "The pantry may not last. Go easy on the currants."
  expect fits(tab, screen) and tab.bounding_box(css(".kitchen footer")) == buttons

  tab.click("Red bowl: 6 currants")
  tab.click("Use less")
  expect tab.has_text(css(".notice"), "the shop") and saving(tab) != ""
  expect fits(tab, screen) and tab.bounding_box(css(".kitchen footer")) == buttons

  tab.store(:local, "more-like-hers", saved_text(down_to(:fruit, 2)))
  expect tab.has_text(css(".notice"), "too low to learn any more") and fits(tab, screen)

  // On a phone, his first words take two lines.
  choose_dish(tab, :pudding)
  expect fits(tab, screen)
}

test "on a phone's touch screen the buttons are in view, with a long forecast, help and a saving" {
  set_time_limit(120s)
  tab = open_game(Game(:pudding, twos), screen: phone)
  expect shows_every_button(tab)
  tab.tap("Blue bowl: 1 sugar")
  expect tab.texts(css(".forecast li"))
    == ["Blue leaves 216", "A tie can’t happen", "Red leaves 1,080"]
  expect shows_every_button(tab)
  phone_and_agree(tab)
  expect her_words(tab) != "" and shows_every_button(tab)
  tab.tap("Use less")
  expect saving(tab) != "" and shows_every_button(tab) and fits(tab, phone)
}

test "on a phone's touch screen, mixing up to a warning moves neither the buttons nor the chart" {
  set_time_limit(120s)
  tab = open_game(Game(:crumble, twos), screen: phone)
  bake(tab, pair_of(1444, 3444))
  tab.tap("Back to the bowls")
  wait(1s)
  board = tab.bounding_box(css(".board"))
  for heap in [
    "Blue bowl: 4 flour",
    "Blue bowl: 1 butter",
    "Red bowl: 4 flour",
    "Red bowl: 3 butter",
  ] {
    tab.tap(heap)
    expect tab.bounding_box(css(".board")) == board and shows_every_button(tab)
  }

  expect warning(tab) == "The pantry may not last. Go easy on the sugar." and fits(tab, phone)
}

test "the kitchen's longest words fit their room at any width, and leave a phone its buttons" {
  set_time_limit(120s)
  (game, presses, words) = each(
    (
      Game(:pudding, twos),
      ["Blue bowl: 6 almonds", "Red bowl: 6 almonds", "Red bowl: 1 currants"],
      "Blue leaves 1,080",
    ),
    (Game(:pudding, twos), ["Phone Aunt Ida", "Phone her", "Use less"], nothing_cheaper),
    (
      down_to(:fruit, 2),
      ["Red bowl: 4 flour", "Red bowl: 4 sugar", "Red bowl: 4 apples"],
      "too low to learn any more",
    ),
  )
  screen = each(phone, narrow_window)
  tab = open_game(game, screen: screen)
  for label in presses { tab.click(label) }
  expect tab.has_text(css(".kitchen"), words) and shows_every_button(tab) and fits(tab, screen)
  for width in [320, 340, 360, 364, 368, 372, 375, 384, 412, 545, 896, 897, 1024] {
    tab.resize(width, 844)
    expect words_fit(tab)
  }
}

fn fits(tab: BrowserTab, screen: Screen) -> Bool {
  ["h1", ".kitchen"].all(it => is_in_view(tab, css(it), screen))
    and [1, 2, 3, 4, 5].all(it => not tab.overflows_horizontally(css("footer > :nth-child({it})")))
}
