import test_tabs { css, open_tab, wait }
import ./game { Game }
import ./helpers {
  ask_about_each, bake, his_words, measure, open_game, pantry, phone_and_agree, saved_text,
  shop_and_agree, storage_key, take_back_and_agree, write_card,
}
import ./samples { about, narrowed, pair_of, two_ties, twos }

with test_tabs

test "a recipe that's worked out is written on the card, and stays there" {
  tab = open_game(Game(:crumble, narrowed))
  ask_about_each(tab)
  bake(tab, pair_of(1113, 1114))
  expect tab.is_visible("Only one recipe is left. It’s time to write the card.")
  tab.click("Write the card")
  expect tab.texts(css(".odds")) == ["This is the only recipe left, so it must be hers."]
  tab.click("Write it in ink")
  for _ in 0..2 {
    expect tab.texts(css(".index-card li")) == [
      "2 handfuls of flour",
      "2 handfuls of butter",
      "2 handfuls of sugar",
      "3 handfuls of apples",
    ]
    expect tab.texts(css(".postscript")) == ["Worked out in 5 tastings."]
    expect tab.count(css(".grandfather.moved")) == 1 and tab.count(css(".mixer")) == 0
    tab.reload()
  }
}

test "a wrong guess from the shortlist is corrected" {
  tab = open_game(Game(:crumble, narrowed))
  ask_about_each(tab)
  tab.click("Write the card")
  expect tab.count(css(".shortlist button")) == 2
  tab.click("flour 2, butter 2, sugar 2, apples 4")
  expect tab.texts(css(".odds")) == ["This could be hers. Your chance is 1 in 2."]
  tab.click("Write it in ink")
  expect tab.texts(css("del")) == ["4"] and tab.texts(css("ins")) == ["3"]
  expect tab.texts(css(".postscript"))
    == ["A guess, at 1 in 2, after 4 tastings. Corrected by Grandfather."]
  expect tab.count(css(".grandfather.wistful")) == 1
}

test "a right guess with no tastings is called luck" {
  tab = open_game(Game(:crumble, Recipe(1, 2, 3, 4)))
  write_card(tab, Recipe(1, 2, 3, 4))
  expect tab.texts(css(".index-card li"))
    == ["1 handful of flour", "2 handfuls of butter", "3 handfuls of sugar", "4 handfuls of apples"]
  expect tab.texts(css(".postscript")) == ["A lucky guess, at 1 in 256, after 0 tastings."]
}

test "a cobbler has its own forecast, jars and card" {
  tab = open_game(Game(:cobbler, twos))
  expect tab.texts(css(".forecast b")) == ["250", "125", "250"]
  tab.click("Bake both")
  wait(2s)
  expect pantry(tab) == "20 left, 20 left, 19 left, 19 left"
  tab.click("Red bowl: 2 oats")
  expect his_words(tab) == "“Take your time. She always did.”"
  write_card(tab, twos, dish: :cobbler)
  expect his_words(tab) == "“Oh. That’s hers. That’s just how she made it.”"
  expect tab.texts(css(".index-card h2")) == ["Grandmother’s Plum Cobbler"]
  expect tab.texts(css(".method"))[0].starts_with("Stone the plums")
  expect tab.texts(css(".postscript")) == ["A lucky guess, at 1 in 125, after 1 tasting."]
}

test "a trip, a tasting taken back and Aunt Ida's help all reach the card, across a reload" {
  tab = open_game(Game(:crumble, twos))
  for pair in two_ties { bake(tab, pair) }
  shop_and_agree(tab)
  take_back_and_agree(tab)
  phone_and_agree(tab)
  tab.reload()
  expect pantry(tab) == "20 left, 20 left, 20 left, 20 left"
  write_card(tab, twos)
  expect tab.texts(css(".postscript")) == [
    "A lucky guess, at 1 in 64, after 1 tasting, with Aunt Ida’s help and 1 trip to the shop. "
      + "One tasting was taken back.",
  ]
}

test "the card counts the trips, after Aunt Ida's help, and so does a guess" {
  set_time_limit(120s)
  (tastings, trips, had_advice, guess, line) = each(
    (4, 2, false, twos, "Worked out in 4 tastings, with 2 trips to the shop."),
    (4, 1, true, twos, "Worked out in 4 tastings, with Aunt Ida’s help and 1 trip to the shop."),
    (3, 3, false, twos, "A lucky guess, at 1 in 4, after 3 tastings, with 3 trips to the shop."),
    (
      3,
      1,
      false,
      narrowed,
      "A guess, at 1 in 4, after 3 tastings, with 1 trip to the shop. Corrected by Grandfather.",
    ),
  )
  var game = Game(:crumble, twos)
  for i, it in Ingredient.all[..tastings] {
    expect game.taste(about(it))
    if i < trips { expect game.go_to_shop() }
  }

  if had_advice { expect game.take_advice() }
  expect game.write_card(guess)
  expect open_game(game).texts(css(".postscript")) == [line]
}

test "a tasting that's taken back is owned up to but not counted, and sets no best score" {
  set_time_limit(120s)
  tab = open_game(Game(:crumble, twos))
  bake(tab, pair_of(1444, 3444))
  take_back_and_agree(tab)
  tab.click("Use less")
  tab.click("Bake both")
  wait(2s)
  for _ in 0..2 {
    expect tab.texts(css(".notebook h3")) == ["1. He called a tie"]
    expect not tab.is_visible("Take it back")
    tab.reload()
  }

  for it in Ingredient.all[1..] { bake(tab, about(it)) }
  write_card(tab, twos)
  expect tab.texts(css(".postscript")) == ["Worked out in 4 tastings. One tasting was taken back."]
  expect tab.texts(css(".review .cost")) == [10, 10, 10, 10].map(it => "{it} handfuls")
  tab.click("Another recipe")
  expect tab.count(css(".choice")) == 3 and tab.count(css(".record")) == 0

  tab.click(css(".choice.dish-crumble"))
  bake(tab, about(:base))
  expect tab.is_enabled("Take it back")
}

test "a recipe that's ruled out can't be inked, and backing out commits to nothing" {
  tab = open_game(Game(:crumble, narrowed))
  ask_about_each(tab)
  tab.click("Write the card")
  measure(tab, "Card", Recipe(2, 2, 4, 3))
  expect tab.texts(css(".odds")) == ["Tasting 3 ruled it out."]
    and tab.is_disabled("Write it in ink")
  if each(true, false) { tab.press("escape") } else { tab.click("Not yet") }
  expect tab.count(css("dialog")) == 0 and tab.count(css(".mixer")) == 1
}

test "a draft is dropped when another tab writes the card" {
  first = open_game(Game(:crumble, narrowed))
  second = open_tab("/")
  second.click("Write the card")
  write_card(first, narrowed)
  expect second.count(css("dialog")) == 0 and second.count(css(".grandfather.moved")) == 1
}

test "a card isn't written in a game that another tab started while this one was asleep" {
  tab = open_game(Game(:crumble, narrowed))
  ask_about_each(tab)
  tab.click("Write the card")
  pudding = saved_text(Game(:pudding, Recipe(6, 5, 4, 3)))
  tab.store(:local, storage_key, pudding, is_heard: false)
  tab.click("Write it in ink")
  expect tab.count(css(".index-card")) == 0
  expect tab.texts(css(".chart h2")) == ["1,296 recipes could be hers"]
}

test "pressing Enter twice on Write the card doesn't ink it" {
  tab = open_game(Game(:crumble, narrowed))
  tab.press_in("Write the card", "enter")
  tab.press("enter")
  expect tab.count(css(".index-card")) == 0
}

test "the card can be written from the keyboard" {
  tab = open_game(Game(:crumble, narrowed))
  tab.press_in("Write the card", "enter")
  tab.press("right")
  tab.press_in("Write it in ink", "enter")
  expect tab.texts(css(".index-card li"))[0] == "2 handfuls of flour"
}
