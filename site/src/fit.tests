// Whether things fit, are in view and hold still: the page, then the kitchen, then the dialogs.
// The phone's sheet, which is only there to bring things into view, has its own tests.
import random
import test_tabs { BrowserTab, css, wait }
import ./dish { Dish }
import ./drawn { any_game, any_screen, draws }
import ./game { Game }
import ./helpers {
  Screen, bake, choose_dish, gives_up_the_search, her_words, is_in_view, laptop, narrow_window,
  nothing_cheaper, open_game, open_saved, phone, phone_and_agree, recipes_left, saved_text,
  scroll_down, spared, storage_key, warning, with_mouse, with_touch,
}
import ./recipe { Handfuls, Ingredient, Recipe }
import ./samples { about, down_to, least, pair_of, played, twos, uneven }
import ./tasting { Bowl, Pair }

with test_tabs

test "on a laptop the kitchen and the chart fit side by side, whatever the page is saying" {
  tab = open_saved("not a game", screen: laptop)
  expect tab.is_visible("Your saved game couldn’t be read, so this is a new one.")
  for label in ["Phone Aunt Ida", "Phone her", "Bake both"] {
    tab.click(label)
    wait(2s)
    (kitchen, chart) = (tab.bounding_box(css(".kitchen")), tab.bounding_box(css(".chart")))
    expect kitchen.y == chart.y and kitchen.x + kitchen.width < chart.x
    expect ["h1", ".kitchen", ".chart"].all(it => is_in_view(tab, css(it), laptop))
  }

  expect tab.count(css("dialog")) == 0
}

test "the largest dish fits a small phone, from the first tasting to the card" {
  tab = open_game(Game(:pudding, Recipe(6, 5, 4, 3)), screen: with_mouse(340, 700))
  tab.click("Bake both")
  wait(2s)
  expect not tab.overflows_horizontally(css("dialog"))
  tab.click("Back to the bowls")
  expect not tab.overflows_horizontally(css("html"))
  tab.click("Write the card")
  expect not tab.overflows_horizontally(css("dialog"))
  tab.click("Write it in ink")
  expect not tab.overflows_horizontally(css("html"))
}

// A pudding in which each tasting rules out just the lowest amount of one ingredient. It has all
// that can lengthen the card's last line.
fn drawn_out(tastings: Int) -> Game {
  var game = Game(:pudding, Recipe(6, 6, 6, 6))
  for i in 0..=tastings {
    it = Ingredient.all[i % 4]
    blue = least.changed(it, Handfuls(i / 4 + 1))
    pair = Pair { blue, red: blue.changed(it, Handfuls(i / 4 + 2)) }
    if game.refusal(pair) is not none { expect game.go_to_shop() }
    expect game.taste(pair)
  }

  expect game.take_back() and game.take_advice()
  game
}

test "beside a long review the card is card-sized, and its last line is in view" {
  set_time_limit(120s)
  tab = open_game(drawn_out(each(12, 19)), screen: laptop)

  // The player may have scrolled down as far as the kitchen's buttons allow.
  tab.scroll_by(css("html"), 0.0, each(0.0, 650.0))
  wait(1s)
  tab.click("Write the card")
  tab.click("Write it in ink")
  wait(5s)
  expect is_in_view(tab, css(".postscript"), laptop)
  expect is_in_view(tab, css(".index-card"), laptop)
  card = tab.bounding_box(css(".index-card"))
  expect card.height < card.width and tab.bounding_box(css(".review")).height > 800.0
}

// Whether the title and the kitchen are on the screen, and the buttons have room for their words.
fn fits(tab: BrowserTab, screen: Screen) -> Bool {
  ["h1", ".kitchen"].all(it => is_in_view(tab, css(it), screen))
    and [1, 2, 3, 4, 5].all(it => not tab.overflows_horizontally(css("footer > :nth-child({it})")))
}

// Whether the kitchen's five buttons are wholly on a phone's screen, and fit their words and a
// finger.
fn shows_every_button(tab: BrowserTab) -> Bool {
  ["Bake both", "Use less", "Phone Aunt Ida", "Go to the shop", "Write the card"].all(
    it => is_in_view(tab, it, phone)
      and tab.bounding_box(it).height >= 40.0
      and not tab.overflows_horizontally(it)
  )
}

// Whether all the words that change with the bowls are inside the room that's kept for them.
fn words_fit(tab: BrowserTab) -> Bool {
  rooms = tab.bounding_boxes(css("[data-longest]:has(> *)"))
  for i, words in tab.bounding_boxes(css("[data-longest] > *")) {
    if words.height > rooms[i].height { return false }
  }

  true
}

test "her words are just under the bowls, and neither cover nor move anything" {
  set_time_limit(120s)
  screen = each(laptop, narrow_window)
  tab = open_game(Game(:crumble, twos), screen: screen)
  parts = [".mixer", ".outlook", ".scene", ".kitchen footer", ".chart", "h1"]
  before = parts.map(it => tab.bounding_box(css(it)))
  phone_and_agree(tab)
  words = tab.bounding_box(css(".aunt"))
  expect her_words(tab) != "" and is_in_view(tab, css(".aunt"), screen)
  expect 0.0 <= words.y - before[0].y - before[0].height < 16.0
  expect parts.map(it => tab.bounding_box(css(it))) == before
  expect not before.any(it => it.overlaps(words))
}

test "the kitchen and its buttons fit and hold still, whatever it's saying" {
  set_time_limit(120s)
  screen = each(laptop, narrow_window)
  game = played(:pudding, twos, [pair_of(1116, 3116), pair_of(1114, 1214)])
  tab = open_game(game, screen: screen)
  buttons = tab.bounding_box(css(".kitchen footer"))

  phone_and_agree(tab)
  tab.click("Use less")
  expect her_words(tab) != "" and spared(tab) != ""
  expect warning(tab) == "The pantry may not last. Go easy on the currants."
  expect fits(tab, screen) and tab.bounding_box(css(".kitchen footer")) == buttons

  tab.click("Red bowl: 6 currants")
  tab.click("Use less")
  expect tab.has_text(css(".notice"), "the shop") and spared(tab) != ""
  expect fits(tab, screen) and tab.bounding_box(css(".kitchen footer")) == buttons

  tab.store(:local, storage_key, saved_text(down_to(:fruit, 2)))
  expect tab.has_text(css(".notice"), "too low to learn any more") and fits(tab, screen)

  // On a phone, his first words take two lines.
  choose_dish(tab, :pudding)
  expect fits(tab, screen)
}

test "on a phone's touch screen the buttons are in view, with a long forecast, help and Use less" {
  set_time_limit(120s)
  tab = open_game(Game(:pudding, twos), screen: phone)
  expect shows_every_button(tab)
  tab.tap("Blue bowl: 1 sugar")
  expect tab.texts(css(".forecast li"))
    == ["Blue leaves 216", "A tie can’t happen", "Red leaves 1,080"]
  expect shows_every_button(tab)
  phone_and_agree(tab)
  expect her_words(tab) != "" and shows_every_button(tab)
  tab.tap("Use less")
  expect spared(tab) != "" and shows_every_button(tab) and fits(tab, phone)
}

test "on a phone's touch screen, mixing up to a warning moves neither the buttons nor the chart" {
  set_time_limit(120s)
  tab = open_game(Game(:crumble, twos), screen: phone)
  bake(tab, pair_of(1444, 3444))
  tab.tap("Back to the bowls")
  wait(1s)
  board = tab.bounding_box(css(".board"))
  for heap in [
    "Blue bowl: 4 flour",
    "Blue bowl: 1 butter",
    "Red bowl: 4 flour",
    "Red bowl: 3 butter",
  ] {
    tab.tap(heap)
    expect tab.bounding_box(css(".board")) == board and shows_every_button(tab)
  }

  expect warning(tab) == "The pantry may not last. Go easy on the sugar." and fits(tab, phone)
}

test "the kitchen's longest words fit their room at any width, and leave a phone its buttons" {
  set_time_limit(120s)
  (game, presses, words) = each(
    (
      Game(:pudding, twos),
      ["Blue bowl: 6 almonds", "Red bowl: 6 almonds", "Red bowl: 1 currants"],
      "Blue leaves 1,080",
    ),
    (Game(:pudding, twos), ["Phone Aunt Ida", "Phone her", "Use less"], nothing_cheaper),
    (
      down_to(:fruit, 2),
      ["Red bowl: 4 flour", "Red bowl: 4 sugar", "Red bowl: 4 apples"],
      "too low to learn any more",
    ),
  )
  screen = each(phone, narrow_window)
  tab = open_game(game, screen: screen)
  for label in presses { tab.click(label) }
  expect tab.has_text(css(".kitchen"), words) and shows_every_button(tab) and fits(tab, screen)
  for width in [320, 340, 360, 364, 368, 372, 375, 384, 412, 545, 896, 897, 1024] {
    tab.resize(width, 844)
    expect words_fit(tab)
  }
}

// This calls the controls' handlers, since a click would first scroll its control into view.
fn change_bowls(tab: BrowserTab, edit dice: random.Rng, game: Game) {
  shortcut = match dice.below(6) {
    0 => "Use less"
    1 if game.had_advice => "Phone Aunt Ida"
    else => ""
  }

  if shortcut != "" and tab.is_enabled(shortcut) {
    tab.fire_event(shortcut, "click")
    return
  }

  (bowl, it) = (Bowl.all[dice.below(2)], Ingredient.all[dice.below(4)])
  amount = dice.below(game.dish.most) + 1
  tab.fire_event("{bowl.title}: {amount} {game.dish.word_for(it)}", "change")
}

test "changing a bowl never moves the chart, wherever the page is scrolled to" {
  set_time_limit(120s)
  var dice = random.new(each(0..draws))
  game = any_game(edit dice)
  tab = open_game(game, screen: any_screen(edit dice))
  for _ in 0..3 {
    board = tab.bounding_box(css(".board"))
    for _ in 0..6 {
      change_bowls(tab, edit dice, game)
      expect tab.bounding_box(css(".board")) == board
      expect words_fit(tab)
    }

    scroll_down(tab, dice.below(600))
  }
}

test "on a phone every button is in view, whatever the kitchen is saying" {
  set_time_limit(120s)
  var dice = random.new(each(0..draws))
  game = any_game(edit dice)
  tab = open_game(game, screen: phone)
  for _ in 0..6 {
    expect shows_every_button(tab) and words_fit(tab)
    change_bowls(tab, edit dice, game)
  }
}

// Whether all of the target is in view within the open dialog, which hides what it has scrolled
// past.
fn shows_in_dialog(tab: BrowserTab, target: Str, screen: Screen) -> Bool {
  (frame, box) = (tab.bounding_box(css("dialog")), tab.bounding_box(target))
  frame.y <= box.y
    and box.y + box.height <= frame.y + frame.height
    and is_in_view(tab, target, screen)
}

// A dialog begins with a heading, or the sheet with a picture. What its buttons will cost is said
// under the heading, or in a warning.
fn opens_at_beginning(tab: BrowserTab, screen: Screen) -> Bool {
  parts = ["h2", ".scene", "hgroup", ".warning", "h2 + p"].map(it => css("dialog {it}"))
  parts.all(it => tab.count(it) == 0 or shows_in_dialog(tab, it, screen))
}

test "every dialog opens with its beginning and its warning in view" {
  set_time_limit(120s)
  screen = each(
    with_touch(568, 320),
    with_touch(667, 375),
    with_touch(915, 412),
    with_touch(320, 568),
    phone,
    with_touch(1280, 800),
    with_mouse(1366, 650),
  )

  // Six puddings are left, so the card has its longest shortlist, and every button can be pressed.
  game = played(:pudding, twos, Ingredient.all[..3].map(about))
  tab = open_game(game, screen: screen)
  tab.click("Red bowl: 3 currants")

  // This presses whatever buttons the page has, so a new one's dialog is tried too.
  var opened = 0
  for label in tab.texts(css("button")).filter(it => it != "Bake both") + ["Bake both"] {
    tab.click(label)
    wait(1s)
    if tab.count(css("dialog")) == 0 { continue }
    expect opens_at_beginning(tab, screen)
    opened += 1
    tab.press("escape")
    wait(1s)
  }

  expect opened == if screen.width < screen.height { 7 } else { 6 }
}

test "a warning that comes while the menu is open is brought into view" {
  screen = with_touch(667, 375)
  tab = open_game(Game(:crumble, twos), screen: screen)
  tab.click("Bake both")
  tab.click("Another recipe")
  tab.scroll_by(css("dialog"), 0.0, each(0.0, 500.0))
  expect tab.count(css("dialog .warning")) == 0
  wait(3s)
  expect tab.count(css("dialog .warning")) == 1 and opens_at_beginning(tab, screen)
}

test "on a phone held sideways the menu opens on its warning, and the rest can be reached" {
  set_time_limit(120s)
  screen = each(with_touch(844, 390), with_touch(667, 375))
  tab = open_game(Game(:crumble, twos), screen: screen)
  bake(tab, about(:base))
  bake(tab, about(:rich))
  tab.tap("Another recipe")
  wait(1s)
  expect shows_in_dialog(tab, css("h2", text: "What shall we look for next?"), screen)
  expect shows_in_dialog(tab, css("p", text: gives_up_the_search), screen)

  for button in Dish.all.map(it => css(".choice.dish-{it.name}")) + ["Not now"] {
    expect shows_in_dialog(tab, button, screen)
    tab.scroll_by(css("dialog"), 0.0, 90.0)
    wait(1s)
  }

  tab.tap("Not now")

  tab.press_in("Another recipe", "enter")
  tab.press("enter")
  expect tab.count(css(".notebook li")) == 2 and recipes_left(tab) == "16"
}

test "with a mouse, the help fits a window of a phone's size without scrolling" {
  tab = open_game(Game(:crumble, twos), screen: narrow_window)
  tab.click("How to play")
  wait(1s)
  (frame, words) = (tab.bounding_box(css("dialog")), tab.bounding_box(css("dialog .stack")))
  expect is_in_view(tab, css("dialog"), narrow_window)

  // If the dialog had to scroll, one of its margins would be cut short.
  expect words.y - frame.y > 20.0 and frame.y + frame.height - words.y - words.height > 20.0
}

test "the help opens at its top each time, and its end can be reached" {
  set_time_limit(120s)
  screen = each(phone, with_touch(844, 390), with_mouse(1366, 650))
  tab = open_game(Game(:crumble, twos), screen: screen)
  for means in ["wheel", "keyboard", "finger"] {
    tab.click("How to play")
    wait(1s)
    expect shows_in_dialog(tab, css("dialog h2"), screen)
    expect shows_in_dialog(tab, css("b", text: "Mix two bowls and bake them."), screen)
    for _ in 0..3 {
      match means {
        "wheel" => tab.scroll_by(css("dialog"), 0.0, 300.0)
        "keyboard" => tab.press("space")
        else => {
          tab.finger_down(css("dialog"), 100.0, 300.0)
          tab.finger_move(css("dialog"), 100.0, 10.0)
          tab.finger_up()
        }
      }

      wait(1s)
    }

    expect shows_in_dialog(tab, "Back to the kitchen", screen)
    tab.click("Back to the kitchen")
    expect tab.count(css("dialog")) == 0
  }
}

test "a question has room under its heading, and a toast keeps off the title and the buttons" {
  set_time_limit(120s)
  screen = each(laptop, with_mouse(768, 1024), narrow_window)
  tab = open_game(Game(:crumble, twos), screen: screen)
  tab.click("Phone Aunt Ida")
  wait(1s)
  heading = tab.bounding_box(css("dialog h2"))
  expect tab.bounding_box(css("dialog p")).y - heading.y - heading.height >= 8.0

  tab.store(:local, storage_key, saved_text(Game(:pudding, uneven)), is_heard: false)
  tab.click("Phone her")
  wait(1s)
  toast = tab.bounding_box(css(".toast"))
  expect not tab.bounding_boxes(css(".masthead, .mixer, footer")).any(it => it.overlaps(toast))
}
