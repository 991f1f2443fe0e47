import test_tabs { BrowserTab, css }
import ./game { Game }
import ./helpers {
  bake, bowls, dots, mix, open_game, pantry, phone_and_agree, recipes_left, shop_and_agree,
  take_back_and_agree,
}
import ./recipe { Ingredient }
import ./samples { about, pair_of, twos, uneven }

with test_tabs

const full = "20 left, 20 left, 20 left, 20 left"

test "the notebook has each tasting, and a picture of what it kept and cut" {
  tab = open_game(Game(:crumble, uneven))
  expect tab.count(css(".notebook li")) == 0 and tab.count(css(".notebook .muted")) == 1

  bake(tab, pair_of(2111, 1111))
  bake(tab, pair_of(1112, 1312))
  expect tab.texts(css(".notebook h3")) == ["1. He picked blue", "2. He called a tie"]
  expect tab.texts(css(".notebook .change"))
    == ["256 recipes down to 192", "192 recipes down to 48"]
  expect tab.texts(css(".notebook li:last-child .batch")) == [
    "Blue bowl: flour 1, butter 1, sugar 1, apples 2",
    "Red bowl: flour 1, butter 3, sugar 1, apples 2",
  ]
  expect tab.texts(css(".notebook li:last-child .differs")) == ["butter 1", "butter 3"]
  expect tab.count(css(".notebook .tray.lost")) == 4 + 9
  expect tab.count(css(".notebook li:last-child .spot")) == 192
  expect tab.count(css(".notebook li:last-child .spot.lost")) == 144
}

test "each trip is in its place among the tastings, after a reload too" {
  tab = open_game(Game(:crumble, twos))
  bake(tab, about(:base))
  shop_and_agree(tab)
  bake(tab, about(:rich))
  bake(tab, pair_of(1111, 1121))
  shop_and_agree(tab)
  for _ in 0..2 {
    expect tab.texts(css(".notebook h3")) == [
      "1. He called a tie",
      "A trip to the shop",
      "2. He called a tie",
      "3. He picked red",
      "A trip to the shop",
    ]
    tab.reload()
  }
}

fn headings(tab: BrowserTab) -> List<Text> { tab.texts(css(".notebook h3")) }

test "a hasty pair is taken back, and is in the bowls to be changed" {
  tab = open_game(Game(:crumble, twos))
  expect not tab.is_visible("Take it back")
  bake(tab, pair_of(1444, 3444))
  expect recipes_left(tab) == "64" and pantry(tab) == "16 left, 12 left, 12 left, 12 left"

  // It's the tasting's pair that comes back, whatever has been mixed since.
  if each(false, true) { mix(tab, about(:rich)) }
  take_back_and_agree(tab)
  expect recipes_left(tab) == "256" and pantry(tab) == full and dots(tab) == [64, 64, 128, 0]
  expect tab.count(css(".notebook li")) == 0 and tab.is_focused(css(".notebook"))
  expect bowls(tab) == "1,4,4,4 and 3,4,4,4" and tab.count(css(".grandfather.waiting")) == 1
  expect tab.texts(css(".forecast b")) == ["64", "64", "128"]
  tab.click("Use less")
  expect bowls(tab) == "1,1,1,1 and 3,1,1,1" and tab.has_text(css(".spared"), "saves 18 handfuls")
}

test "taking back the tasting that emptied a jar lets the baking go on" {
  tab = open_game(Game(:crumble, twos))
  bake(tab, pair_of(1444, 3444))
  bake(tab, pair_of(4144, 4344))
  bake(tab, about(:sweet))
  expect pantry(tab) == "6 left, 6 left, 0 left, 2 left"
  expect tab.has_text(css(".notice"), "or go to the shop.")
  take_back_and_agree(tab)
  expect tab.is_enabled("Bake both")
  for _ in 0..2 {
    expect recipes_left(tab) == "16" and pantry(tab) == "8 left, 8 left, 4 left, 4 left"
    expect headings(tab) == ["1. He called a tie", "2. He called a tie"]
    expect not tab.is_visible("Take it back")
    tab.reload()
  }
}

test "a trip stays in the notebook when the tasting before it is taken back" {
  trip: Text = "A trip to the shop"
  tastings = each(1, 2)
  notes: List<Text> = if tastings == 1 { [trip] } else { ["1. He called a tie", trip, trip] }
  tab = open_game(Game(:crumble, twos))
  for it in Ingredient.all[..tastings] {
    bake(tab, about(it))
    shop_and_agree(tab)
  }

  take_back_and_agree(tab)
  for _ in 0..2 {
    expect headings(tab) == notes and pantry(tab) == full and tab.is_disabled("Go to the shop")
    tab.reload()
  }

  bake(tab, about(:sweet))
  expect headings(tab) == notes + ["{tastings}. He called a tie"]
  expect pantry(tab) == "18 left, 18 left, 16 left, 18 left"
}

test "Aunt Ida's help outlasts a tasting taken back, though her words on that pair don't" {
  tab = open_game(Game(:crumble, twos))
  phone_and_agree(tab)
  bake(tab, pair_of(1211, 2111))
  take_back_and_agree(tab)
  expect bowls(tab) == "1,2,1,1 and 2,1,1,1" and not tab.has_text(css(".aunt"), "Aunt Ida")
  tab.click("Phone Aunt Ida")
  expect tab.count(css("dialog")) == 0 and tab.has_text(css(".aunt"), "Aunt Ida")
}
