// The kitchen's warning that the pantry may not last, and its notices once it hasn't.
import test_tabs { css, wait }
import ./advice
import ./game { Game }
import ./helpers { bake, bowls, mix, open_game, pantry, recipes_left, warning }
import ./recipe { Handfuls, Ingredient, Recipe }
import ./samples { about, down_to, least, narrowed, pair_of, twos }
import ./tasting { Pair }

with test_tabs

test "the kitchen warns of the emptiest jar, and the pair can still be baked" {
  tab = open_game(Game(:crumble, twos))
  mix(tab, pair_of(1444, 3444))
  expect warning(tab) == ""
  tab.click("Bake both")
  wait(2s)
  mix(tab, pair_of(4144, 4344))
  expect warning(tab) == "The pantry may not last. Go easy on the sugar."
  expect tab.is_enabled("Go to the shop")
  expect tab.texts(css(".forecast b")) == ["16", "16", "32"]
  tab.click("Bake both")
  wait(2s)
  expect pantry(tab) == "8 left, 8 left, 4 left, 4 left" and warning(tab) == ""

  mix(tab, pair_of(4414, 4434))
  expect tab.is_disabled("Bake both") and warning(tab) == ""
  tab.click("Use less")
  expect bowls(tab) == "1,1,1,1 and 1,1,3,1"
  tab.click("Bake both")
  wait(2s)
  expect recipes_left(tab) == "4" and pantry(tab) == "6 left, 6 left, 0 left, 2 left"
  expect tab.has_text(css(".notice"), "or go to the shop.")
}

test "the warning is worded the same while the jars are full" {
  tab = open_game(Game(:pudding, twos))
  for label in ["Blue bowl: 6 almonds", "Red bowl: 6 almonds", "Red bowl: 1 currants"] {
    tab.click(label)
  }

  expect tab.texts(css(".forecast b")) == ["1,080", "216"]
  expect warning(tab) == "The pantry may not last. Go easy on the almonds."
}

test "the kitchen says so when the pantry can't tell the last recipes apart" {
  tab = open_game(Game(:crumble, narrowed))
  bake(tab, pair_of(1113, 3113))
  bake(tab, pair_of(1113, 1313))
  bake(tab, about(:sweet))
  bake(tab, about(:fruit))
  expect recipes_left(tab) == "2" and pantry(tab) == "10 left, 10 left, 10 left, 2 left"
  expect tab.texts(css(".notice")) == [
    "The pantry is too low to learn any more. Write the card with your best guess, or go to the shop.",
  ]
  expect tab.is_disabled("Phone Aunt Ida")
}

test "the kitchen sends the player to the card just when no pair can be baked" {
  set_time_limit(120s)
  game = down_to(each(Ingredient.base, :rich, :sweet, :fruit), each(0..=4))
  is_over = advice.suggest(game) is none
  tab = open_game(game)

  // The first look is at the bowls that he tasted, and the second at two that are the same.
  for _ in 0..2 {
    expect tab.has_text(css(".notice"), "Write the card") == is_over
    expect tab.texts(css(".kitchen .primary"))
      == [if is_over { "Write the card" } else { "Bake both" }]
    expect tab.is_disabled("Phone Aunt Ida") == is_over
    mix(tab, pair_of(1111, 1111))
  }
}

test "with no trip left, no notice points to the shop" {
  set_time_limit(120s)
  (sugar, notice) = each(
    (1, "That takes more sugar than the pantry has."),
    (2, "The pantry can’t fill two more bowls. Write the card with your best guess."),
  )
  var game = Game(:crumble, Recipe(4, 4, 4, 4))
  for flour in 1..=3 {
    blue = Recipe(Handfuls(flour), 1, 1, 1)
    expect game.taste(Pair { blue, red: blue.changed(:base, Handfuls(flour + 1)) })
    expect game.go_to_shop()
  }

  expect game.taste(pair_of(1141, 1241))
  expect game.taste(pair_of(1241, 1341))
  expect game.taste(Pair { blue: least, red: Recipe(1, 1, Handfuls(sugar), 2) })
  tab = open_game(game)
  tab.click("Red bowl: 4 sugar")
  expect tab.texts(css(".notice")) == [notice]
}
