import json
import test_tabs { BrowserTab, css, open_tab, wait }
import ./game { Game }
import ./helpers {
  choose_dish, dots, is_in_view, laptop, narrow_window, open_game, open_saved, pantry, phone,
  phone_and_agree, recipes_left, shows_in_dialog, with_mouse, with_touch, write_card,
}
import ./recipe { Handfuls, Ingredient, Recipe }
import ./samples { about, least, twos }
import ./tasting { Pair, Verdict }

with test_tabs

test "at first every recipe is on the chart, colored by what he'd say" {
  tab = open_tab("/")
  expect tab.texts(css(".chart h2")) == ["256 recipes could be hers"]
  expect tab.texts(css(".axes .name")) == ["flour", "butter", "sugar", "apples"]
  expect dots(tab) == [96, 64, 96, 0]
}

test "a saved game is taken up again" {
  tab = open_game(Game(:pudding, Recipe(6, 5, 4, 3)))
  expect tab.texts(css(".chart h2")) == ["1,296 recipes could be hers"]
  expect tab.texts(css(".axes .name")) == ["crumbs", "almonds", "sugar", "currants"]
}

// These write a saved game by hand, so that it can break rules that a Game can't.
fn all_of(amount: Handfuls) -> Text {
  "\{\"base\": {amount}, \"rich\": {amount}, \"sweet\": {amount}, \"fruit\": {amount}}"
}

fn tasted(blue: Handfuls, red: Handfuls, verdict: Str) -> Text {
  "\{\"pair\": \{\"blue\": {all_of(blue)}, \"red\": {all_of(red)}}, \"verdict\": \"{verdict}\"}"
}

// Her recipe has three of everything.
fn saved_crumble(tastings: Str, card: Str = "null") -> Text {
  fields = "\"hers\": {all_of(3)}, \"tastings\": [{tastings}], \"card\": {card}"
  "\{\"game\": \{\"dish\": \"crumble\", {fields}}}"
}

// Her recipe has five of everything, and he gave the same verdict on each pair.
fn saved_cobbler(verdict: Str, pairs: [(Handfuls, Handfuls)]) -> Text {
  tastings = pairs.map(((blue, red)) => tasted(blue, red, verdict)).join(", ")
  "\{\"game\": \{\"dish\": \"cobbler\", \"hers\": {all_of(5)}, \"tastings\": [{tastings}]}}"
}

test "a saved game is dropped if he lied in it, or if it overdrew the pantry" {
  (text, expected) = each(
    (saved_cobbler("blue", [(5, 1)]), "270"),
    (saved_cobbler("red", [(5, 1)]), "256"),
    // These take 22 and 23 handfuls from jars of 22.
    (saved_cobbler("blue", [(3, 1), (4, 1), (5, 1), (5, 2)]), "122"),
    (saved_cobbler("blue", [(2, 1), (4, 1), (5, 2), (5, 3)]), "256"),
    ("not a game", "256"),
  )
  expect open_saved(text).texts(css(".chart h2 strong")) == [expected]
}

test "a saved game is dropped if its card was too large for the dish, or had been ruled out" {
  (card, cards_shown) = each((3, 1), (4, 1), (6, 0), (5, 0), (1, 0))
  tab = open_saved(saved_crumble(tasted(4, 1, "blue"), card: all_of(card)))
  expect tab.count(css(".index-card")) == cards_shown
  expect recipes_left(tab) == if cards_shown == 1 { "" } else { "256" }
}

test "a saved game is dropped if either batch was too large for the dish" {
  (tasting, notes) = each(
    (tasted(4, 1, "blue"), 1),
    (tasted(1, 4, "red"), 1),
    (tasted(6, 1, "red"), 0),
    (tasted(2, 5, "blue"), 0),
  )
  expect open_saved(saved_crumble(tasting)).count(css(".notebook li")) == notes
}

test "a saved game is dropped if a verdict in it was already certain" {
  (tastings, notes) = each(
    ([tasted(4, 1, "blue"), tasted(4, 3, "red")].join(", "), 2),
    ([tasted(4, 1, "blue"), tasted(1, 4, "red")].join(", "), 0),
    (tasted(2, 2, "tie"), 0),
  )
  expect open_saved(saved_crumble(tastings)).count(css(".notebook li")) == notes
}

// Her recipe has two of everything, so the true verdict is a tie.
fn saved_with(verdict: Verdict, score: Str) -> Text {
  var game = Game(:crumble, twos)
  expect game.taste(about(:base))
  noted = json.encode(game).replace(`"tie"`, "\"{verdict.name}\"")
  "\{\"game\": {noted}, \"records\": [{score}]}"
}

fn owns_up(tab: BrowserTab) -> Bool {
  tab.is_visible("Your saved game couldn’t be read, so this is a new one.")
}

test "a dropped game is owned up to, and its best scores are kept" {
  tab = open_saved(saved_with(:blue, `["pudding", 7]`))
  expect owns_up(tab) and recipes_left(tab) == "256"
  tab.click("Another recipe")
  expect tab.texts(css(".dish-pudding .record")) == ["Your best without help: 7 tastings"]
}

fn amounts_of(batch: Recipe) -> Text {
  "\{{Ingredient.all.map(it => "\"{it.name}\": {batch.amount(it)}").join(", ")}}"
}

fn truly_tasted(pair: Pair) -> Text {
  batches = "\"blue\": {amounts_of(pair.blue)}, \"red\": {amounts_of(pair.red)}"
  "\{\"pair\": \{{batches}}, \"verdict\": \"{pair.verdict(twos).name}\"}"
}

// Writes a crumble by hand. Her recipe has two of everything, and the verdicts are true.
fn saved_with_trips(pairs: [(Recipe, Recipe)], trips: Str) -> Text {
  tastings = pairs.map(((blue, red)) => truly_tasted(Pair { blue, red })).join(", ")
  fields = "\"hers\": {all_of(2)}, \"tastings\": [{tastings}], \"trips\": {trips}"
  "\{\"game\": \{\"dish\": \"crumble\", {fields}}}"
}

test "a saved game is dropped if a jar was overdrawn before its trip" {
  ties = [Ingredient.base, :rich, :sweet].map(
    it => (Recipe(4, 4, 4, 4).changed(it, 1), Recipe(4, 4, 4, 4).changed(it, 3))
  )
  tab = open_saved(saved_with_trips(ties, "[2]"))
  expect recipes_left(tab) == "4" and pantry(tab) == "12 left, 12 left, 16 left, 12 left"
  expect not owns_up(tab)
  expect owns_up(open_saved(saved_with_trips(ties, each("[3]", "[]"))))
}

test "a saved game is dropped if it has a trip that wasn't available" {
  set_time_limit(120s)
  ties = [Ingredient.base, :rich, :sweet].map(it => (least, least.changed(it, 3)))

  // The last tasting leaves two recipes if blue has two apples, and one if it has one.
  (apples, trips, left) = each(
    (2, "[1, 2, 3]", "2"),
    (2, "[4]", "2"),
    (1, "[3]", "1"),
    (2, "[1, 2, 3, 4]", "256"),
    (1, "[4]", "256"),
    (2, "[0]", "256"),
    (2, "[2, 2]", "256"),
    (2, "[3, 2]", "256"),
    (2, "[5]", "256"),
    (2, "[-1]", "256"),
  )
  last = (Recipe(1, 1, 1, Handfuls(apples)), Recipe(1, 1, 1, 3))
  tab = open_saved(saved_with_trips(ties + [last], trips))
  expect recipes_left(tab) == left and owns_up(tab) == (left == "256")
}

test "a tasting taken back excuses one saved trip that has no tasting of its own, and no more" {
  set_time_limit(120s)
  ties = [Ingredient.base, :rich].map(it => (least, least.changed(it, 3)))
  (trips, is_kept) = each(
    ("[0]", true),
    ("[0, 1, 2]", true),
    ("[1, 1, 2]", true),
    ("[0, 0]", false),
    ("[0, 2, 2]", false),
    ("[1, 1, 1]", false),
    ("[2, 1]", false),
    ("[3]", false),
    ("[-1]", false),
  )
  tab = open_saved(saved_with_trips(ties, "{trips}, \"took_back\": true"))
  expect recipes_left(tab) == (if is_kept { "16" } else { "256" }) and owns_up(tab) != is_kept
}

test "only a move or a dismissal takes away the news of a dropped game" {
  tab = open_saved(each(saved_with(:blue, ""), "not a game"))
  for label in ["Red bowl: 4 flour", "Phone Aunt Ida", "Don’t phone", "Write the card", "Not yet"] {
    tab.click(label)
  }

  tab.hide()
  expect owns_up(open_tab("/"))
  wait(5m)
  tab.show()
  expect owns_up(tab)
  tab.click("Dismiss")
  expect not owns_up(tab)
}

test "after a move, a dropped game isn't mentioned again" {
  set_time_limit(120s)
  tab = open_saved(each(saved_with(:blue, `["pudding", 7]`), "not a game"))
  match each("bake", "phone", "write", "new game", "other tab") {
    "bake" => tab.click("Bake both")
    "phone" => phone_and_agree(tab)
    "write" => write_card(tab, twos)
    "new game" => choose_dish(tab, :crumble)
    else => open_tab("/").click("Bake both")
  }

  wait(2s)
  expect not owns_up(tab)
  tab.reload()
  expect not owns_up(tab)
}

test "nothing is said on a first visit, with no saved game, or of a dropped score" {
  expect not owns_up(open_tab("/"))
  expect not owns_up(open_saved(`{"game": null, "records": [["pudding", 7]]}`))
  tab = open_saved(saved_with(:tie, `["crumble", -3]`))
  expect recipes_left(tab) == "64" and not owns_up(tab)
}

test "on a laptop the kitchen and the chart fit side by side, whatever the page is saying" {
  tab = open_saved("not a game", screen: laptop)
  expect owns_up(tab)
  for label in ["Phone Aunt Ida", "Phone her", "Bake both"] {
    tab.click(label)
    wait(2s)
    (kitchen, chart) = (tab.bounding_box(css(".kitchen")), tab.bounding_box(css(".chart")))
    expect kitchen.y == chart.y and kitchen.x + kitchen.width < chart.x
    expect ["h1", ".kitchen", ".chart"].all(it => is_in_view(tab, css(it), laptop))
  }

  expect tab.count(css("dialog")) == 0
}

test "the help opens and closes" {
  tab = open_tab("/")
  tab.click("How to play")
  expect tab.has_text(css("dialog"), "Mind the pantry.")
  expect tab.has_text(css("dialog"), "a game with her help doesn’t set one.")
  expect tab.has_text(css("dialog"), "Small batches can ask as much as large ones")
  expect tab.has_text(css("dialog"), "a trip to the shop")
  expect tab.has_text(css("dialog"), "“Take it back”")
  tab.click("Back to the kitchen")
  expect tab.count(css("dialog")) == 0
}

test "with a mouse, the help fits a window of a phone's size without scrolling" {
  tab = open_game(Game(:crumble, twos), screen: narrow_window)
  tab.click("How to play")
  wait(1s)
  (frame, words) = (tab.bounding_box(css("dialog")), tab.bounding_box(css("dialog .stack")))
  expect is_in_view(tab, css("dialog"), narrow_window)

  // If the dialog had to scroll, one of its margins would be cut short.
  expect words.y - frame.y > 20.0 and frame.y + frame.height - words.y - words.height > 20.0
}

test "the help opens at its top each time, and its end can be reached" {
  set_time_limit(120s)
  screen = each(phone, with_touch(844, 390), with_mouse(1366, 650))
  tab = open_game(Game(:crumble, twos), screen: screen)
  for means in ["wheel", "keyboard", "finger"] {
    tab.click("How to play")
    wait(1s)
    expect shows_in_dialog(tab, css("dialog h2"), screen)
    expect shows_in_dialog(tab, css("b", text: "Mix two bowls and bake them."), screen)
    for _ in 0..3 {
      match means {
        "wheel" => tab.scroll_by(css("dialog"), 0.0, 300.0)
        "keyboard" => tab.press("space")
        else => {
          tab.finger_down(css("dialog"), 100.0, 300.0)
          tab.finger_move(css("dialog"), 100.0, 10.0)
          tab.finger_up()
        }
      }

      wait(1s)
    }

    expect shows_in_dialog(tab, "Back to the kitchen", screen)
    tab.click("Back to the kitchen")
    expect tab.count(css("dialog")) == 0
  }
}

test "the largest dish fits a small phone, from the first tasting to the card" {
  tab = open_game(Game(:pudding, Recipe(6, 5, 4, 3)), screen: with_mouse(340, 700))
  tab.click("Bake both")
  wait(2s)
  expect not tab.overflows_horizontally(css("dialog"))
  tab.click("Back to the bowls")
  expect not tab.overflows_horizontally(css("html"))
  tab.click("Write the card")
  expect not tab.overflows_horizontally(css("dialog"))
  tab.click("Write it in ink")
  expect not tab.overflows_horizontally(css("html"))
}

test "no run of clicks and reloads breaks the page" {
  set_time_limit(4m)
  open_tab("/").run_random_steps(150)
}
