// The "Use less" button. Its search is tested in thrift.tests.
import test_tabs { BrowserTab, css, open_tab, wait }
import ./game { Game }
import ./helpers {
  bake, bowls, choose_dish, mix, nothing_cheaper, open_game, saved_text, shop_and_agree, spared,
  storage_key, write_card,
}
import ./samples { about, down_to, pair_of, played, two_ties, twos }

with test_tabs

fn colors(tab: BrowserTab) -> List<Text?> {
  // These are a tray's worth of dots, from the first tray and the last.
  [1, 16].flat_map(
    tray => List.filled_by(
      16,
      i => tab.attribute(
        css(".chart .tray:nth-child({tray}) circle:nth-of-type({i + 1})"),
        "class",
      ),
    )
  )
}

test "Use less asks the same for fewer handfuls, or says that nothing does, and stores nothing" {
  tab = open_game(Game(:crumble, twos))
  mix(tab, pair_of(4443, 4434))
  (forecast, before) = (tab.texts(css(".forecast b")), colors(tab))
  expect forecast == ["96", "64", "96"] and spared(tab) == ""
  for words in ["That saves 20 handfuls, and asks the same question.", nothing_cheaper] {
    tab.click("Use less")
    expect bowls(tab) == "1,1,2,1 and 1,1,1,2" and spared(tab) == words
    expect tab.texts(css(".forecast b")) == forecast and colors(tab) == before
  }

  mix(tab, pair_of(2444, 3444))
  expect spared(tab) == ""
  tab.click("Use less")
  expect bowls(tab) == "1,1,1,1 and 4,1,1,1" and spared(tab).starts_with("That saves 18 handfuls")
  mix(tab, pair_of(2111, 3111))
  tab.click("Use less")
  expect bowls(tab) == "2,1,1,1 and 3,1,1,1" and spared(tab) == nothing_cheaper
  expect tab.stored(:local, storage_key) == saved_text(Game(:crumble, twos))
}

test "Use less can spare a single handful, of something that's already settled" {
  tab = open_game(played(:crumble, twos, two_ties))
  mix(tab, pair_of(1111, 1214))
  forecast: List<Text> = ["Blue leaves 8", "A tie can’t happen", "Red leaves 8"]
  expect tab.texts(css(".forecast li")) == forecast
  tab.click("Use less")
  expect bowls(tab) == "1,1,1,1 and 1,1,1,4" and tab.texts(css(".forecast li")) == forecast
  expect spared(tab) == "That saves 1 handful, and asks the same question."
}

test "Use less waits for him, needs a verdict in doubt, and doesn't cost the best score" {
  tab = open_game(Game(:crumble, twos))
  bake(tab, about(:base))
  expect tab.is_disabled("Use less")
  mix(tab, pair_of(1444, 3444))
  expect tab.is_disabled("Use less")
  mix(tab, pair_of(1111, 3311))
  tab.click("Use less")
  expect bowls(tab) == "1,1,1,1 and 1,3,1,1" and spared(tab).starts_with("That saves 2 handfuls")
  tab.click("Bake both")
  expect tab.is_disabled("Use less")
  wait(2s)
  expect spared(tab) == ""

  bake(tab, about(:sweet))
  bake(tab, about(:fruit))
  write_card(tab, twos)
  expect tab.texts(css(".postscript")) == ["Worked out in 4 tastings."]
  tab.click("Another recipe")
  expect tab.texts(css(".record")) == ["Your best without help: 4 tastings"]
}

test "Use less works in a pudding" {
  tab = open_game(Game(:pudding, twos))
  for (pair, words, needs) in [
    (pair_of(6666, 5555), nothing_cheaper, [11, 11, 11, 11]),
    (pair_of(6564, 5636), "That saves 26 handfuls, and asks the same question.", [3, 3, 5, 4]),
  ] {
    mix(tab, pair, dish: :pudding)
    tab.click("Use less")
    expect spared(tab) == words and tab.texts(css(".jar .needs")) == needs.map(it => "uses {it}")
  }
}

test "what Use less said goes when the jars, the bowls or the game change" {
  set_time_limit(120s)
  tab = open_game(down_to(:fruit, 2))
  mix(tab, pair_of(1113, 1114))
  tab.click("Use less")
  expect spared(tab) == nothing_cheaper and bowls(tab) == "1,1,1,3 and 1,1,1,4"
  match each("shop", "bowl", "new game", "other tab") {
    "shop" => shop_and_agree(tab)
    "bowl" => tab.click("Red bowl: 2 flour")
    "new game" => choose_dish(tab, :crumble)
    else => shop_and_agree(open_tab("/"))
  }

  expect spared(tab) == ""
}
