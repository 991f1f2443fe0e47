import test_tabs { css, wait }
import ./game { Game }
import ./helpers {
  bake, bowls, his_words, mix, open_game, pantry, recipes_left, shop_and_agree, write_card,
}
import ./samples { about, least, pair_of, twos, uneven }

with test_tabs

test "the tastings are ranked, and each can be looked at" {
  tab = open_game(Game(:crumble, uneven))
  for pair in [pair_of(1111, 2111), about(:fruit), about(:rich)] { bake(tab, pair) }
  write_card(tab, Recipe(3, 2, 4, 4))

  expect tab.texts(css(".review li b:first-child")) == ["Tasting 3", "Tasting 2", "Tasting 1"]
  expect tab.texts(css(".percent")) == ["75%", "50%", "25%"]
  expect tab.texts(css(".change")) == ["96 → 24", "192 → 96", "256 → 192"]
  expect ["75", "50", "25"].all(it => tab.count(css(".fill[style*=\"width: {it}%\"]")) == 1)
  expect tab.texts(css(".distance")) == ["3.74 handfuls from hers", "3.74 handfuls from hers"]

  tab.click(css(".review li:nth-child(2) button"))
  expect tab.texts(css(".close-up h3")) == ["Tasting 2"]
  expect tab.texts(css(".distance")) == ["3.74 handfuls from hers", "3.16 handfuls from hers"]
  expect tab.has_text(css(".outcome"), "He picked red")
  expect (tab.count(css(".close-up .spot")), tab.count(css(".close-up .spot.lost"))) == (192, 96)

  // Hers is the third dot on the fourteenth tray.
  her_dot = css(".close-up .trays > :nth-child(14) circle:nth-of-type(3)")
  expect ["cx", "cy"].all(it => tab.attribute(css(".hers"), it) == tab.attribute(her_dot, it))
}

test "with no tastings there's nothing to rank" {
  tab = open_game(Game(:crumble, Recipe(1, 1, 1, 2)))
  write_card(tab, least)
  expect tab.has_text(css(".review"), "You wrote the card without a single tasting.")
}

test "a game that ran out of sugar is finished by a trip, and the review shows the waste" {
  set_time_limit(120s)
  tab = open_game(Game(:crumble, twos))
  bake(tab, pair_of(1444, 3444))
  bake(tab, pair_of(4144, 4344))
  bake(tab, about(:sweet))
  mix(tab, about(:fruit))
  tab.press_in("Go to the shop", "enter")
  tab.press("enter")
  expect pantry(tab) == "6 left, 6 left, 0 left, 2 left"
  shop_and_agree(tab)
  expect pantry(tab) == "20 left, 20 left, 20 left, 20 left"
  expect bowls(tab) == "1,1,1,1 and 1,1,1,3" and recipes_left(tab) == "4"

  tab.click("Bake both")
  wait(2s)
  tab.reload()
  expect pantry(tab) == "18 left, 18 left, 18 left, 16 left" and tab.is_disabled("Go to the shop")
  expect tab.texts(css(".notebook h3"))[2..]
    == ["3. He called a tie", "A trip to the shop", "4. He called a tie"]
  write_card(tab, twos)
  expect tab.texts(css(".postscript")) == ["Worked out in 4 tastings, with 1 trip to the shop."]
  expect tab.texts(css(".cost")) == [28, 28, 10, 10].map(it => "{it} handfuls")

  for i, red in ["flour 3, butter 1", "flour 1, butter 3"] {
    tab.click(css(".review li:nth-child({i + 1}) button"))
    expect tab.texts(css(".close-up h3")) == ["Tasting {i + 1}"]
    expect tab.texts(css(".offer p")) == [
      "“Use less” would have asked the same for 10 handfuls:",
      "Blue bowl: flour 1, butter 1, sugar 1, apples 1",
      "Red bowl: {red}, sugar 1, apples 1",
    ]
  }

  for number in [3, 4] {
    tab.click(css(".review li:nth-child({number}) button"))
    expect tab.texts(css(".close-up h3")) == ["Tasting {number}"] and tab.count(css(".offer")) == 0
  }

  tab.click("Another recipe")
  expect tab.count(css(".choice")) == 3 and tab.count(css(".record")) == 0
}

test "each bar has its own tasting's cost, and an offer goes by the chart of its day" {
  tab = open_game(Game(:crumble, twos))
  bake(tab, pair_of(1111, 2111))
  bake(tab, about(:base))
  bake(tab, pair_of(1111, 3311))
  write_card(tab, twos)
  expect tab.texts(css(".review li b:first-child")) == ["Tasting 3", "Tasting 2", "Tasting 1"]
  expect tab.texts(css(".cost")) == ["12 handfuls", "10 handfuls", "9 handfuls"]
  expect tab.texts(css(".offer .red")) == ["Red bowl: flour 1, butter 3, sugar 1, apples 1"]
}

test "a tasting that taught next to nothing has a bar of 1% or 0%" {
  tab = open_game(Game(:pudding, twos))
  for pair in [pair_of(1111, 2222), pair_of(1111, 2223)] { bake(tab, pair, dish: :pudding) }
  write_card(tab, Recipe(6, 6, 6, 6), dish: :pudding)
  expect his_words(tab) == "“It’s very good, my dear. But it isn’t quite hers.”"
  expect tab.texts(css(".percent")) == ["1%", "0%"]
  expect tab.texts(css(".change")) == ["1,296 → 1,281", "1,281 → 1,271"]
  expect tab.texts(css(".cost")) == ["12 handfuls", "13 handfuls"]
}
