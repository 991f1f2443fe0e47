import test_tabs { BrowserTab, css, open_tab, wait }
import ./game { Game }
import ./helpers {
  amounts, ask_about_each, bake, choose_dish, is_in_view, laptop, measure, open_game,
  phone_and_agree, saved_text, take_back_and_agree, write_card,
}
import ./recipe { Handfuls }
import ./samples { about, least, narrowed, pair_of, twos }
import ./tasting { Pair }

with test_tabs

test "a recipe that's worked out is written on the card, and stays there" {
  tab = open_game(Game(:crumble, narrowed))
  ask_about_each(tab)
  bake(tab, pair_of(1113, 1114))
  expect tab.is_visible("Only one recipe is left. It’s time to write the card.")
  tab.click("Write the card")
  expect tab.texts(css(".odds")) == ["This is the only recipe left, so it must be hers."]
  tab.click("Write it in ink")
  for _ in 0..2 {
    expect tab.texts(css(".index-card li")) == [
      "2 handfuls of flour",
      "2 handfuls of butter",
      "2 handfuls of sugar",
      "3 handfuls of apples",
    ]
    expect tab.texts(css(".postscript")) == ["Worked out in 5 tastings."]
    expect tab.count(css(".grandfather.moved")) == 1 and tab.count(css(".mixer")) == 0
    tab.reload()
  }
}

test "a wrong guess from the shortlist is corrected" {
  tab = open_game(Game(:crumble, narrowed))
  ask_about_each(tab)
  tab.click("Write the card")
  expect tab.count(css(".shortlist button")) == 2
  tab.click("flour 2, butter 2, sugar 2, apples 4")
  expect tab.texts(css(".odds")) == ["This could be hers. Your chance is 1 in 2."]
  tab.click("Write it in ink")
  expect tab.texts(css("del")) == ["4"] and tab.texts(css("ins")) == ["3"]
  expect tab.texts(css(".postscript"))
    == ["A guess, at 1 in 2, after 4 tastings. Corrected by Grandfather."]
  expect tab.count(css(".grandfather.wistful")) == 1
}

test "a right guess with no tastings is called luck" {
  tab = open_game(Game(:crumble, Recipe(1, 2, 3, 4)))
  write_card(tab, Recipe(1, 2, 3, 4))
  expect tab.texts(css(".index-card li"))
    == ["1 handful of flour", "2 handfuls of butter", "3 handfuls of sugar", "4 handfuls of apples"]
  expect tab.texts(css(".postscript")) == ["A lucky guess, at 1 in 256, after 0 tastings."]
}

test "the card counts the trips, after Aunt Ida's help, and so does a guess" {
  set_time_limit(120s)
  (tastings, trips, had_advice, guess, line) = each(
    (4, 2, false, twos, "Worked out in 4 tastings, with 2 trips to the shop."),
    (4, 1, true, twos, "Worked out in 4 tastings, with Aunt Ida’s help and 1 trip to the shop."),
    (3, 3, false, twos, "A lucky guess, at 1 in 4, after 3 tastings, with 3 trips to the shop."),
    (
      3,
      1,
      false,
      narrowed,
      "A guess, at 1 in 4, after 3 tastings, with 1 trip to the shop. Corrected by Grandfather.",
    ),
  )
  var game = Game(:crumble, twos)
  for i, it in Ingredient.all[..tastings] {
    expect game.taste(about(it))
    if i < trips { expect game.go_to_shop() }
  }

  if had_advice { expect game.take_advice() }
  expect game.write_card(guess)
  expect open_game(game).texts(css(".postscript")) == [line]
}

test "a tasting that's taken back is owned up to but not counted, and sets no best score" {
  set_time_limit(120s)
  tab = open_game(Game(:crumble, twos))
  bake(tab, pair_of(1444, 3444))
  take_back_and_agree(tab)
  tab.click("Use less")
  tab.click("Bake both")
  wait(2s)
  for _ in 0..2 {
    expect tab.texts(css(".notebook h3")) == ["1. He called a tie"]
    expect not tab.is_visible("Take it back")
    tab.reload()
  }

  for it in Ingredient.all[1..] { bake(tab, about(it)) }
  write_card(tab, twos)
  expect tab.texts(css(".postscript")) == ["Worked out in 4 tastings. One tasting was taken back."]
  expect tab.texts(css(".review .cost")) == [10, 10, 10, 10].map(it => "{it} handfuls")
  tab.click("Another recipe")
  expect tab.count(css(".choice")) == 3 and tab.count(css(".record")) == 0

  tab.click(css(".choice.dish-crumble"))
  bake(tab, about(:base))
  expect tab.is_enabled("Take it back")
}

// A pudding in which each tasting rules out just the lowest amount of one ingredient. It has all
// that can lengthen the card's last line.
fn drawn_out(tastings: Int) -> Game {
  var game = Game(:pudding, Recipe(6, 6, 6, 6))
  for i in 0..=tastings {
    it = Ingredient.all[i % 4]
    blue = least.changed(it, Handfuls(i / 4 + 1))
    pair = Pair { blue, red: blue.changed(it, Handfuls(i / 4 + 2)) }
    if game.refusal(pair) is not none { expect game.go_to_shop() }
    expect game.taste(pair)
  }

  expect game.take_back() and game.take_advice()
  game
}

test "beside a long review the card is card-sized, and its last line is in view" {
  set_time_limit(120s)
  tab = open_game(drawn_out(each(12, 19)), screen: laptop)

  // The player may have scrolled down as far as the kitchen's buttons allow.
  tab.scroll_by(css("html"), 0.0, each(0.0, 650.0))
  wait(1s)
  tab.click("Write the card")
  tab.click("Write it in ink")
  wait(5s)
  expect is_in_view(tab, css(".postscript"), laptop)
  expect is_in_view(tab, css(".index-card"), laptop)
  card = tab.bounding_box(css(".index-card"))
  expect card.height < card.width and tab.bounding_box(css(".review")).height > 800.0
}

test "a recipe that's ruled out can't be inked, and backing out commits to nothing" {
  tab = open_game(Game(:crumble, narrowed))
  ask_about_each(tab)
  tab.click("Write the card")
  measure(tab, "Card", Recipe(2, 2, 4, 3))
  expect tab.texts(css(".odds")) == ["Tasting 3 ruled it out."]
    and tab.is_disabled("Write it in ink")
  if each(true, false) { tab.press("escape") } else { tab.click("Not yet") }
  expect tab.count(css("dialog")) == 0 and tab.count(css(".mixer")) == 1
}

test "a draft is dropped when another tab writes the card" {
  first = open_game(Game(:crumble, narrowed))
  second = open_tab("/")
  second.click("Write the card")
  write_card(first, narrowed)
  expect second.count(css("dialog")) == 0 and second.count(css(".grandfather.moved")) == 1
}

test "a card isn't written in a game that another tab started while this one was asleep" {
  tab = open_game(Game(:crumble, narrowed))
  ask_about_each(tab)
  tab.click("Write the card")
  pudding = saved_text(Game(:pudding, Recipe(6, 5, 4, 3)))
  tab.store(:local, "more-like-hers", pudding, is_heard: false)
  tab.click("Write it in ink")
  expect tab.count(css(".index-card")) == 0
  expect tab.texts(css(".chart h2")) == ["1,296 recipes could be hers"]
}

test "pressing Enter twice on Write the card doesn't ink it" {
  tab = open_game(Game(:crumble, narrowed))
  tab.press_in("Write the card", "enter")
  tab.press("enter")
  expect tab.count(css(".index-card")) == 0
}

test "the card can be written from the keyboard" {
  tab = open_game(Game(:crumble, narrowed))
  tab.press_in("Write the card", "enter")
  tab.press("right")
  tab.press_in("Write it in ink", "enter")
  expect tab.texts(css(".index-card li"))[0] == "2 handfuls of flour"
}

fn reopened(tab: BrowserTab) -> Text {
  tab.click("Write the card")
  amounts(tab, "Card")
}

// Leaves the card open, with 2,4,4,4 on it.
fn open_penciled() -> BrowserTab {
  tab = open_game(Game(:crumble, twos))
  tab.click("Write the card")
  measure(tab, "Card", Recipe(2, 4, 4, 4))
  tab
}

test "a penciled card is kept until it's ruled out, or the game is given up" {
  tab = open_penciled()
  tab.click("Not yet")
  expect reopened(tab) == "2,4,4,4"
  tab.press("escape")
  bake(tab, about(:base))
  expect reopened(tab) == "2,4,4,4"
  tab.click("Not yet")
  bake(tab, about(:rich))
  expect reopened(tab) == "2,2,1,1"
  tab.click("Not yet")
  choose_dish(tab, :crumble)
  expect reopened(tab) == "1,1,1,1"
}

test "a second key press on Write the card leaves the pencil alone, and an arrow goes on from it" {
  tab = open_game(Game(:crumble, twos))
  tab.click("Write the card")
  measure(tab, "Card", Recipe(3, 2, 4, 1))
  for key in ["space", "enter"] {
    tab.press("escape")
    tab.press_in("Write the card", key)
    tab.press(key)
    expect amounts(tab, "Card") == "3,2,4,1" and tab.count(css(".index-card")) == 0
  }

  tab.press("right")
  expect amounts(tab, "Card") == "4,2,4,1"
}

test "a second Space leaves a blank card on the chart's first recipe" {
  tab = open_game(Game(:crumble, twos))
  bake(tab, about(:base))
  tab.press_in("Write the card", "space")
  tab.press("space")
  expect amounts(tab, "Card") == "2,1,1,1"
  expect tab.texts(css(".odds")) == ["This could be hers. Your chance is 1 in 64."]
}

test "choosing from the shortlist leaves the keyboard there, though the flour changes" {
  tab = open_game(Game(:crumble, twos))
  for it in Ingredient.all[1..] { bake(tab, about(it)) }

  tab.click("Write the card")
  tab.press_in("flour 3, butter 2, sugar 2, apples 2", "space")
  expect amounts(tab, "Card") == "3,2,2,2"
    and tab.is_focused("flour 3, butter 2, sugar 2, apples 2")
}

test "a penciled card outlasts a click outside it, and a call to Aunt Ida" {
  tab = open_penciled()
  tab.point_at(css("dialog"), -50.0, 50.0)
  tab.pointer_down()
  tab.pointer_up()
  expect tab.count(css("dialog")) == 0
  phone_and_agree(tab)
  expect reopened(tab) == "2,4,4,4"
}

test "a penciled card outlasts a tasting that ruled it out and was taken back" {
  tab = open_game(Game(:crumble, twos))
  bake(tab, about(:base))
  tab.click("Write the card")
  measure(tab, "Card", Recipe(2, 4, 4, 4))
  tab.click("Not yet")
  bake(tab, about(:rich))
  take_back_and_agree(tab)
  expect reopened(tab) == "2,4,4,4"
  tab.click("Write it in ink")
  expect tab.texts(css(".postscript")) == [
    "A guess, at 1 in 64, after 1 tasting. Corrected by Grandfather. One tasting was taken back.",
  ]
}

test "a penciled card isn't carried into a game from another tab, even one that's found late" {
  is_heard = each(true, false)
  tab = open_penciled()
  tab.click("Not yet")
  tab.store(:local, "more-like-hers", saved_text(Game(:crumble, narrowed)), is_heard: is_heard)
  if not is_heard {
    expect reopened(tab) == "2,4,4,4"
    tab.click("Write it in ink")
  }

  expect tab.count(css(".index-card")) == 0
  expect reopened(tab) == "1,1,1,1"
}
