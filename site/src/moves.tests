import test_tabs
import ./helpers { amounts, bowls, measure, open_game, pantry, recipes_left, shop_and_agree }
import ./recipe { Recipe }
import ./samples { about, played, twos }

with test_tabs

test "a trip refills the jars, and leaves the bowls, the pencil and the chart" {
  tab = open_game(played(:crumble, twos, [about(:sweet)]))
  tab.click("Write the card")
  measure(tab, "Card", Recipe(4, 3, 2, 4))
  tab.click("Not yet")
  tab.click("Red bowl: 4 apples")
  shop_and_agree(tab)
  expect pantry(tab) == "20 left, 20 left, 20 left, 20 left"
  expect bowls(tab) == "1,1,1,1 and 1,1,3,4" and recipes_left(tab) == "64"
  tab.click("Write the card")
  expect amounts(tab, "Card") == "4,3,2,4"
}
