import test_tabs { css, wait }
import ./game { Game }
import ./helpers { bake, his_words, open_game }
import ./samples { about, least }

with test_tabs

test "he points to the closer batch, and admits a tie" {
  (flour, gesture, words) = each(
    (1, "left", "“The blue one. That’s more like hers.”"),
    (2, "shrugging", "“I can’t choose. One’s as near as the other.”"),
    (4, "right", "“The red one. That’s more like hers.”"),
  )
  tab = open_game(Game(:crumble, Recipe(flour, 3, 3, 3)))
  bake(tab, about(:base))
  expect his_words(tab) == words and tab.count(css(".grandfather.{gesture}")) == 1
}

test "the blue bowl is on the left, and the red on the right" {
  tab = open_game(Game(:crumble, least))
  lefts = [".bowl.blue", ".head", ".bowl.red"].map(it => tab.bounding_box(css(it)).x)
  expect lefts[0] < lefts[1] < lefts[2]
}

test "he gives nothing away while he tastes, and stops pointing once a bowl is changed" {
  tab = open_game(Game(:crumble, Recipe(1, 1, 4, 2)))
  tab.click("Bake both")
  wait(1s)
  expect his_words(tab) == "He tries one, and then the other…"
  wait(1s)
  expect tab.count(css(".grandfather.left")) == 1
  expect (tab.count(css(".bowl.blue .morsel")), tab.count(css(".bowl.red .morsel"))) == (1, 2)
  tab.click("Blue bowl: 4 butter")
  expect tab.count(css(".grandfather.waiting")) == 1 and tab.count(css(".heap")) == 8
}
