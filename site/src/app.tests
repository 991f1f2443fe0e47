import test_tabs { css, open_tab, wait }
import ./helpers { dots, open_game, open_saved, recipes_left }
import ./recipe { Handfuls, Recipe }

with test_tabs

test "at first every recipe is on the chart, colored by what he'd say" {
  tab = open_tab("/")
  expect tab.texts(css(".chart h2")) == ["256 recipes could be hers"]
  expect tab.texts(css(".axes .name")) == ["flour", "butter", "sugar", "apples"]
  expect dots(tab) == [96, 64, 96, 0]
}

test "a saved game is taken up again" {
  tab = open_game(:pudding, Recipe(6, 5, 4, 3))
  expect tab.texts(css(".chart h2")) == ["1,296 recipes could be hers"]
  expect tab.texts(css(".axes .name")) == ["crumbs", "almonds", "sugar", "currants"]
}

// These write a saved game by hand, so that it can break rules that a Game can't.
fn all_of(amount: Handfuls) -> Text {
  "\{\"base\": {amount}, \"rich\": {amount}, \"sweet\": {amount}, \"fruit\": {amount}}"
}

fn tasted(blue: Handfuls, red: Handfuls, verdict: Str) -> Text {
  "\{\"pair\": \{\"blue\": {all_of(blue)}, \"red\": {all_of(red)}}, \"verdict\": \"{verdict}\"}"
}

// Her recipe has three of everything.
fn saved_crumble(tastings: Str, card: Str = "null") -> Text {
  fields = "\"hers\": {all_of(3)}, \"tastings\": [{tastings}], \"card\": {card}"
  "\{\"game\": \{\"dish\": \"crumble\", {fields}}}"
}

// Her recipe has five of everything, and he gave the same verdict on each pair.
fn saved_cobbler(verdict: Str, pairs: [(Handfuls, Handfuls)]) -> Text {
  tastings = pairs.map(((blue, red)) => tasted(blue, red, verdict)).join(", ")
  "\{\"game\": \{\"dish\": \"cobbler\", \"hers\": {all_of(5)}, \"tastings\": [{tastings}]}}"
}

test "a saved game is dropped if he lied in it, or if it overdrew the pantry" {
  (text, expected) = each(
    (saved_cobbler("blue", [(5, 1)]), "270"),
    (saved_cobbler("red", [(5, 1)]), "256"),
    // These take 22 and 23 handfuls from jars of 22.
    (saved_cobbler("blue", [(3, 1), (4, 1), (5, 1), (5, 2)]), "122"),
    (saved_cobbler("blue", [(2, 1), (4, 1), (5, 2), (5, 3)]), "256"),
    ("not a game", "256"),
  )
  expect open_saved(text).texts(css(".chart h2 strong")) == [expected]
}

test "a saved game is dropped if its card was too large for the dish, or had been ruled out" {
  (card, cards_shown) = each((3, 1), (4, 1), (6, 0), (5, 0), (1, 0))
  tab = open_saved(saved_crumble(tasted(4, 1, "blue"), card: all_of(card)))
  expect tab.count(css(".index-card")) == cards_shown
  expect recipes_left(tab) == if cards_shown == 1 { "" } else { "256" }
}

test "a saved game is dropped if either batch was too large for the dish" {
  (tasting, notes) = each(
    (tasted(4, 1, "blue"), 1),
    (tasted(1, 4, "red"), 1),
    (tasted(6, 1, "red"), 0),
    (tasted(2, 5, "blue"), 0),
  )
  expect open_saved(saved_crumble(tasting)).count(css(".notebook li")) == notes
}

test "a saved game is dropped if a verdict in it was already certain" {
  (tastings, notes) = each(
    ([tasted(4, 1, "blue"), tasted(4, 3, "red")].join(", "), 2),
    ([tasted(4, 1, "blue"), tasted(1, 4, "red")].join(", "), 0),
    (tasted(2, 2, "tie"), 0),
  )
  expect open_saved(saved_crumble(tastings)).count(css(".notebook li")) == notes
}

test "the help opens and closes" {
  tab = open_tab("/")
  tab.click("How to play")
  expect tab.has_text(css("dialog"), "Mind the pantry.")
  expect tab.has_text(css("dialog"), "a game with her help doesn’t set one.")
  tab.click("Back to the kitchen")
  expect tab.count(css("dialog")) == 0
}

test "the largest dish fits a small phone, from the first tasting to the card" {
  tab = open_game(:pudding, Recipe(6, 5, 4, 3))
  tab.resize(340, 700)
  tab.click("Bake both")
  wait(2s)
  expect not tab.overflows_horizontally(css("html"))
  tab.click("Write the card")
  expect not tab.overflows_horizontally(css("dialog"))
  tab.click("Write it in ink")
  expect not tab.overflows_horizontally(css("html"))
}

test "no run of clicks and reloads breaks the page" {
  set_time_limit(4m)
  open_tab("/").run_random_steps(150)
}
