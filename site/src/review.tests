import test_tabs { css }
import ./helpers { bake, open_game, write_card }

with test_tabs

test "the tastings are ranked, and each can be looked at" {
  hers = Recipe(4, 2, 1, 3)
  tab = open_game(:crumble, hers)
  for red in [Recipe(2, 1, 1, 1), Recipe(1, 1, 1, 3), Recipe(1, 3, 1, 1)] {
    bake(tab, Recipe(1, 1, 1, 1), red)
  }

  write_card(tab, Recipe(3, 2, 4, 4))

  expect tab.texts(css(".review li b:first-child")) == ["Tasting 3", "Tasting 2", "Tasting 1"]
  expect tab.texts(css(".percent")) == ["75%", "50%", "25%"]
  expect tab.texts(css(".change")) == ["96 → 24", "192 → 96", "256 → 192"]
  expect ["75", "50", "25"].all(it => tab.count(css(".fill[style*=\"width: {it}%\"]")) == 1)
  expect tab.texts(css(".distance")) == ["3.74 handfuls from hers", "3.74 handfuls from hers"]

  tab.click(css(".review li:nth-child(2) button"))
  expect tab.texts(css(".close-up h3")) == ["Tasting 2"]
  expect tab.texts(css(".distance")) == ["3.74 handfuls from hers", "3.16 handfuls from hers"]
  expect tab.has_text(css(".outcome"), "He picked red")
  expect (tab.count(css(".close-up .spot")), tab.count(css(".close-up .spot.lost"))) == (192, 96)

  // Hers is the third dot on the fourteenth tray.
  her_dot = css(".close-up .trays > :nth-child(14) circle:nth-of-type(3)")
  expect ["cx", "cy"].all(it => tab.attribute(css(".hers"), it) == tab.attribute(her_dot, it))
}

test "with no tastings there's nothing to rank" {
  tab = open_game(:crumble, Recipe(1, 1, 1, 2))
  write_card(tab, Recipe(1, 1, 1, 1))
  expect tab.has_text(css(".review"), "You wrote the card without a single tasting.")
}
