import test_tabs { BrowserTab, css, open_tab, wait }
import ./game { Game }
import ./helpers {
  bake, choose_dish, dots, his_words, mix, open_game, pantry, recipes_left, saved_progress,
}
import ./recipe { Handfuls, all_within }
import ./samples { about, pair_of, twos }

with test_tabs

test "at first every recipe is on the chart, colored by what he'd say" {
  tab = open_tab("/")
  expect tab.texts(css(".chart h2")) == ["256 recipes could be hers"]
  expect tab.texts(css(".axes .name")) == ["flour", "butter", "sugar", "apples"]
  expect dots(tab) == [96, 64, 96, 0]
}

// Follows README.md's steps, and gives what he said and how many recipes are left.
fn first_tasting(tab: BrowserTab) -> (Text, Text) {
  mix(tab, pair_of(1111, 3111))
  expect tab.texts(css(".forecast li")) == ["Blue leaves 64", "A tie leaves 64", "Red leaves 128"]
  tab.click("Bake both")
  wait(2s)
  expect pantry(tab) == "16 left, 18 left, 18 left, 18 left"
  (his_words(tab), recipes_left(tab))
}

table first_verdict(flour: Handfuls) -> (Text, Text) {
  1    => ("“The blue one. That’s more like hers.”", "64")
  2    => ("“I can’t choose. One’s as near as the other.”", "64")
  else => ("“The red one. That’s more like hers.”", "128")
}

test "README.md's first tasting runs as shown, on a first visit or after another game" {
  tab = open_tab("/")
  if each(false, true) {
    bake(tab, about(:fruit))
    choose_dish(tab, :crumble)
  }

  seen = first_tasting(tab)
  tab.click("Write the card")
  tab.click("Write it in ink")
  hers = saved_progress(tab).game?.revealed() else panic("the card has been written")
  expect seen == first_verdict(hers.base)
}

test "README.md's first tasting goes by her flour alone, whichever recipe is hers" {
  flour: Handfuls = each(1, 2, 3, 4)
  (hers, pair) = (twos.changed(:base, flour), pair_of(1111, 3111))
  expect first_tasting(open_game(Game(:crumble, hers))) == first_verdict(flour)
  expect all_within(4).all(it => it.base != flour or pair.verdict(it) == pair.verdict(hers))
}

test "the help opens and closes" {
  tab = open_tab("/")
  tab.click("How to play")
  expect tab.has_text(css("dialog"), "Mind the pantry.")
  expect tab.has_text(css("dialog"), "a game with her help doesn’t set one.")
  expect tab.has_text(css("dialog"), "Small batches can ask as much as large ones")
  expect tab.has_text(css("dialog"), "a trip to the shop")
  expect tab.has_text(css("dialog"), "“Take it back”")
  tab.click("Back to the kitchen")
  expect tab.count(css("dialog")) == 0
}

test "a second Enter leaves the help open, and Escape closes it" {
  tab = open_tab("/")
  tab.press_in("How to play", "enter")
  tab.press("enter")
  expect tab.texts(css("dialog h2")) == ["How to play"]
  tab.press("escape")
  expect tab.count(css("dialog")) == 0
}

test "no run of clicks and reloads breaks the page" {
  set_time_limit(4m)
  open_tab("/").run_random_steps(150)
}
