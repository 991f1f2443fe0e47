// What the page makes of a saved game, whether it's fair, old, forged or damaged.
import json { Json }
import test_tabs { BrowserTab, css, open_tab, wait }
import ./dish { Dish }
import ./game { Game }
import ./helpers {
  choose_dish, open_game, open_saved, pantry, phone_and_agree, recipes_left, saved_text, write_card,
}
import ./recipe { Recipe }
import ./samples { about, pair_of, played, twos, uneven }
import ./tasting { Tasting, Verdict }

with test_tabs

// A game that's written by hand, so that it can break rules that a Game can't. A field that's none
// is left out, as it is from an older save.
data Written is Json {
  dish: Dish = :crumble,
  hers: Recipe = twos,
  tastings: List<Tasting> = [],
  card: Recipe? = none,
  trips: List<Int>? = none,
  took_back: Bool? = none,
}

fn tasted(blue: Int, red: Int, verdict: Verdict) -> Tasting {
  Tasting { pair: pair_of(blue, red), verdict }
}

const threes = Recipe(3, 3, 3, 3)
const three_ties = [tasted(1111, 3111, :tie), tasted(1111, 1311, :tie), tasted(1111, 1131, :tie)]

// He would have called a tie.
const with_a_lie = Written { tastings: [tasted(1111, 3111, :blue)] }

fn owns_up(tab: BrowserTab) -> Bool {
  tab.is_visible("Your saved game couldn’t be read, so this is a new one.")
}

test "a saved game is taken up again" {
  tab = open_game(Game(:pudding, Recipe(6, 5, 4, 3)))
  expect tab.texts(css(".chart h2")) == ["1,296 recipes could be hers"]
  expect tab.texts(css(".axes .name")) == ["crumbs", "almonds", "sugar", "currants"]
}

test "a saved game is dropped if he lied in it, or if it overdrew the pantry" {
  (pairs, verdict, left) = each<(List<(Int, Int)>, Verdict, Str)>(
    ([(5555, 1111)], :blue, "270"),
    ([(5555, 1111)], :red, "256"),
    // These take 22 and 23 handfuls from jars of 22.
    ([(3333, 1111), (4444, 1111), (5555, 1111), (5555, 2222)], :blue, "122"),
    ([(2222, 1111), (4444, 1111), (5555, 2222), (5555, 3333)], :blue, "256"),
  )
  tastings = pairs.map(((blue, red)) => tasted(blue, red, verdict))
  game = Written { dish: :cobbler, hers: Recipe(5, 5, 5, 5), tastings }
  expect recipes_left(open_saved(saved_text(game))) == left
}

test "a save that can't be read at all gives a new crumble" {
  expect recipes_left(open_saved("not a game")) == "256"
}

test "a saved game is dropped if its card was too large for the dish, or had been ruled out" {
  (amount, cards_shown) = each((3, 1), (4, 1), (6, 0), (5, 0), (1, 0))
  card = Recipe(amount, amount, amount, amount)
  game = Written { hers: threes, tastings: [tasted(4444, 1111, :blue)], card }
  tab = open_saved(saved_text(game))
  expect tab.count(css(".index-card")) == cards_shown
  expect recipes_left(tab) == if cards_shown == 1 { "" } else { "256" }
}

test "a saved game is dropped if either batch was too large for the dish" {
  (tasting, notes) = each(
    (tasted(4444, 1111, :blue), 1),
    (tasted(1111, 4444, :red), 1),
    (tasted(6666, 1111, :red), 0),
    (tasted(2222, 5555, :blue), 0),
  )
  tab = open_saved(saved_text(Written { hers: threes, tastings: [tasting] }))
  expect tab.count(css(".notebook li")) == notes
}

test "a saved game is dropped if a verdict in it was already certain" {
  (tastings, notes) = each<(List<Tasting>, Int)>(
    ([tasted(4444, 1111, :blue), tasted(4444, 3333, :red)], 2),
    ([tasted(4444, 1111, :blue), tasted(1111, 4444, :red)], 0),
    ([tasted(2222, 2222, :tie)], 0),
  )
  tab = open_saved(saved_text(Written { hers: threes, tastings }))
  expect tab.count(css(".notebook li")) == notes
}

test "a saved game is dropped if a jar was overdrawn before its trip" {
  game = Written {
    tastings: [tasted(1444, 3444, :tie), tasted(4144, 4344, :tie), tasted(4414, 4434, :tie)],
  }

  tab = open_saved(saved_text(Written { ..game, trips: [2] }))
  expect recipes_left(tab) == "4" and pantry(tab) == "12 left, 12 left, 16 left, 12 left"
  expect not owns_up(tab)
  expect owns_up(open_saved(saved_text(Written { ..game, trips: each<List<Int>>([3], []) })))
}

test "a saved game is dropped if it has a trip that wasn't available" {
  set_time_limit(120s)
  (leaves_two, leaves_one) = (tasted(1112, 1113, :blue), tasted(1111, 1113, :tie))
  (last, trips, left) = each<(Tasting, List<Int>, Str)>(
    (leaves_two, [1, 2, 3], "2"),
    (leaves_two, [4], "2"),
    (leaves_one, [3], "1"),
    (leaves_two, [1, 2, 3, 4], "256"),
    (leaves_one, [4], "256"),
    (leaves_two, [0], "256"),
    (leaves_two, [2, 2], "256"),
    (leaves_two, [3, 2], "256"),
    (leaves_two, [5], "256"),
    (leaves_two, [-1], "256"),
  )
  tab = open_saved(saved_text(Written { tastings: three_ties + [last], trips }))
  expect recipes_left(tab) == left and owns_up(tab) == (left == "256")
}

test "a tasting taken back excuses one saved trip that has no tasting of its own, and no more" {
  set_time_limit(120s)
  (trips, is_kept) = each<(List<Int>, Bool)>(
    ([0], true),
    ([0, 1, 2], true),
    ([1, 1, 2], true),
    ([0, 0], false),
    ([0, 2, 2], false),
    ([1, 1, 1], false),
    ([2, 1], false),
    ([3], false),
    ([-1], false),
  )
  tab = open_saved(saved_text(Written { tastings: three_ties[..2], trips, took_back: true }))
  expect recipes_left(tab) == (if is_kept { "16" } else { "256" }) and owns_up(tab) != is_kept
}

test "a dropped game is owned up to, and its best scores are kept" {
  tab = open_saved(saved_text(with_a_lie, records: `[["pudding", 7]]`))
  expect owns_up(tab) and recipes_left(tab) == "256"
  tab.click("Another recipe")
  expect tab.texts(css(".dish-pudding .record")) == ["Your best without help: 7 tastings"]
}

test "the best scores are kept when the saved game has to be dropped" {
  too_large = Written { hers: Recipe(2, 2, 2, 5) }
  tab = open_saved(saved_text(too_large, records: `[["pudding", 7]]`))
  tab.click("Bake both")
  wait(2s)
  tab.reload()
  expect tab.stored_keys(:local) == ["more-like-hers", "more-like-hers.replaced"]
  tab.click("Another recipe")
  expect tab.texts(css(".record")) == ["Your best without help: 7 tastings"]
}

test "a fault in one part of what's saved costs none of the others" {
  set_time_limit(120s)
  fair = json.encode(played(:crumble, uneven, [about(:sweet)]))
  game_text =
    each(fair, fair.replace(`"verdict":"blue"`, `"verdict":"red"`), `{"dish": "trifle"}`, "3")
  (scores, shown) = each<(Str, List<Int>)>(
    (`[["cobbler", 6], ["pudding", 7]]`, [6, 7]),
    (`[["trifle", 9], ["pudding", 7]]`, [7]),
    (`[["cobbler", "six"], 5, ["pudding", 7]]`, [7]),
    (`"none"`, []),
  )
  tab = open_saved("\{\"game\": {game_text}, \"records\": {scores}}")
  expect recipes_left(tab) == if game_text == fair { "64" } else { "256" }
  tab.click("Another recipe")
  expect tab.texts(css(".record")) == shown.map(best => "Your best without help: {best} tastings")
}

test "only a move or a dismissal takes away the news of a dropped game" {
  tab = open_saved(each(saved_text(with_a_lie, records: "[]"), "not a game"))
  for label in ["Red bowl: 4 flour", "Phone Aunt Ida", "Don’t phone", "Write the card", "Not yet"] {
    tab.click(label)
  }

  tab.hide()
  expect owns_up(open_tab("/"))
  wait(5m)
  tab.show()
  expect owns_up(tab)
  tab.click("Dismiss")
  expect not owns_up(tab)
}

test "after a move, a dropped game isn't mentioned again" {
  set_time_limit(120s)
  tab = open_saved(each(saved_text(with_a_lie, records: `[["pudding", 7]]`), "not a game"))
  match each("bake", "phone", "write", "new game", "other tab") {
    "bake" => tab.click("Bake both")
    "phone" => phone_and_agree(tab)
    "write" => write_card(tab, twos)
    "new game" => choose_dish(tab, :crumble)
    else => open_tab("/").click("Bake both")
  }

  wait(2s)
  expect not owns_up(tab)
  tab.reload()
  expect not owns_up(tab)
}

test "nothing is said on a first visit, with no saved game, or of a dropped score" {
  expect not owns_up(open_tab("/"))
  expect not owns_up(open_saved(`{"game": null, "records": [["pudding", 7]]}`))
  fair = played(:crumble, twos, [about(:base)])
  tab = open_saved(saved_text(fair, records: `[["crumble", -3]]`))
  expect recipes_left(tab) == "64" and not owns_up(tab)
}
