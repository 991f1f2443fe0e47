import test_tabs { css }
import ./helpers { bake, open_game, shop_and_agree, twos }
import ./recipe { Recipe }

test "the notebook has each tasting, and a picture of what it kept and cut" with test_tabs {
  tab = open_game(:crumble, Recipe(4, 2, 1, 3))
  expect tab.count(css(".notebook li")) == 0 and tab.count(css(".notebook .muted")) == 1

  bake(tab, Recipe(2, 1, 1, 1), Recipe(1, 1, 1, 1))
  bake(tab, Recipe(1, 1, 1, 2), Recipe(1, 3, 1, 2))
  expect tab.texts(css(".notebook h3")) == ["1. He picked blue", "2. He called a tie"]
  expect tab.texts(css(".notebook .change"))
    == ["256 recipes down to 192", "192 recipes down to 48"]
  expect tab.texts(css(".notebook li:last-child .batch")) == [
    "Blue bowl: flour 1, butter 1, sugar 1, apples 2",
    "Red bowl: flour 1, butter 3, sugar 1, apples 2",
  ]
  expect tab.texts(css(".notebook li:last-child .differs")) == ["butter 1", "butter 3"]
  expect tab.count(css(".notebook .tray.lost")) == 4 + 9
  expect tab.count(css(".notebook li:last-child .spot")) == 192
  expect tab.count(css(".notebook li:last-child .spot.lost")) == 144
}

test "each trip is in its place among the tastings, after a reload too" with test_tabs {
  tab = open_game(:crumble, twos)
  bake(tab, Recipe(1, 1, 1, 1), Recipe(3, 1, 1, 1))
  shop_and_agree(tab)
  bake(tab, Recipe(1, 1, 1, 1), Recipe(1, 3, 1, 1))
  bake(tab, Recipe(1, 1, 1, 1), Recipe(1, 1, 2, 1))
  shop_and_agree(tab)
  for _ in 0..2 {
    expect tab.texts(css(".notebook h3")) == [
      "1. He called a tie",
      "A trip to the shop",
      "2. He called a tie",
      "3. He picked red",
      "A trip to the shop",
    ]
    tab.reload()
  }
}
