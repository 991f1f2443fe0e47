// What Aunt Ida does and says in the kitchen. Her search is tested in advice.tests.
import test_tabs { css, open_tab, wait }
import ./game { Game }
import ./helpers {
  bake, choose_dish, her_words, mix, nothing_cheaper, open_game, phone_and_agree, recipes_left,
  shop_and_agree, spared,
}
import ./recipe { Recipe }
import ./samples { down_to, pair_of, twos, uneven }

with test_tabs

test "Aunt Ida can see a player through, and the card gives her credit" {
  tab = open_game(Game(:cobbler, Recipe(5, 1, 4, 2)))
  var tastings = 0
  while recipes_left(tab) != "1" and tastings < 7 {
    if tastings == 0 { phone_and_agree(tab) } else { tab.click("Phone Aunt Ida") }
    tab.click("Bake both")
    wait(6s)
    tastings += 1
  }

  expect tab.is_disabled("Phone Aunt Ida")
  tab.click("Write the card")
  tab.click("Write it in ink")
  expect tab.texts(css(".index-card li"))
    == ["5 handfuls of oats", "1 handful of butter", "4 handfuls of sugar", "2 handfuls of plums"]
  expect tab.texts(css(".postscript"))
    == ["Worked out in {tastings} tastings, with Aunt Ida’s help."]
}

test "Aunt Ida warns of the jar that's lowest" {
  tab = open_game(Game(:crumble, uneven))
  bake(tab, pair_of(1141, 3141))
  phone_and_agree(tab)
  expect tab.has_text(css(".aunt"), "Go easy on the sugar.") and tab.is_enabled("Bake both")
}

test "Aunt Ida goes by the refilled jars" {
  tab = open_game(down_to(:fruit, 1))
  expect tab.is_disabled("Phone Aunt Ida")
  shop_and_agree(tab)
  expect not tab.has_text(css(".notice"), "pantry")
  phone_and_agree(tab)
  tab.click("Bake both")
  wait(2s)
  expect recipes_left(tab) == "1"
}

test "her words stay for as long as the bowls hold her pair unbaked" {
  words = "Aunt Ida: “I’d try these two, love. Go easy on the flour.”"
  tab = open_game(Game(:crumble, twos))
  expect her_words(tab) == ""
  phone_and_agree(tab)
  expect tab.count(css(".toast")) == 0
  wait(1m)
  expect her_words(tab) == words
  tab.click("Red bowl: 3 flour")
  expect her_words(tab) == ""
  tab.click("Red bowl: 2 flour")
  expect her_words(tab) == words

  match each("bake", "new game", "other tab") {
    "bake" => tab.click("Bake both")
    "new game" => choose_dish(tab, :crumble)
    else => choose_dish(open_tab("/"), :crumble)
  }

  wait(2s)
  expect her_words(tab) == ""

  // The same amounts are no longer her advice.
  tab.click("Red bowl: 3 flour")
  mix(tab, pair_of(1211, 2111))
  expect her_words(tab) == ""
}

test "her words stay if Use less leaves her pair alone" {
  tab = open_game(Game(:crumble, twos))
  tab.click("Use less")
  phone_and_agree(tab)
  expect spared(tab) == "" and her_words(tab) != ""
  tab.click("Use less")
  expect spared(tab) == nothing_cheaper and her_words(tab) != ""
}
