// What has to hold on the screen in any game, at any size, and whatever is done to the bowls.
import random
import test_tabs { BrowserTab, css, wait }
import ./dish { Dish }
import ./game { Game }
import ./helpers { Screen, drag_red_ring, open_on, scroll_down, words_fit }
import ./recipe { Ingredient, Recipe, all_within }
import ./tasting { Bowl, Pair }

with test_tabs

// Each draw takes seconds in Chromium, so raise this only for a longer search by hand.
const draws = 16

fn any_recipe(edit dice: random.Rng, dish: Dish) -> Recipe {
  recipes = all_within(dish.most)
  recipes[dice.below(recipes.size)]
}

// Pairs that are chosen carelessly soon run the pantry low, which gives the kitchen more to say.
fn any_game(edit dice: random.Rng) -> Game {
  dish = Dish.all[dice.below(Dish.all.size)]
  var game = Game(dish, any_recipe(edit dice, dish))
  for _ in 0..dice.below(8) {
    _ = game.taste(Pair { blue: any_recipe(edit dice, dish), red: any_recipe(edit dice, dish) })
  }

  if dice.below(2) == 0 { expect game.take_advice() }
  game
}

// This calls the controls' handlers, since a click would first scroll its control into view.
fn change_bowls(tab: BrowserTab, edit dice: random.Rng, game: Game) {
  shortcut = match dice.below(6) {
    0 => "Use less"
    1 if game.had_advice => "Phone Aunt Ida"
    else => ""
  }

  if shortcut != "" and tab.is_enabled(shortcut) {
    tab.fire_event(shortcut, "click")
    return
  }

  (bowl, it) = (Bowl.all[dice.below(2)], Ingredient.all[dice.below(4)])
  amount = dice.below(game.dish.most) + 1
  tab.fire_event("{bowl.title}: {amount} {game.dish.word_for(it)}", "change")
}

// The widths are a phone's, those with the chart below the kitchen, and those with it alongside.
fn any_screen(edit dice: random.Rng) -> Screen {
  (least, most) = [(360, 430), (360, 896), (897, 1400)][dice.below(3)]
  Screen {
    width: least + dice.below(most - least + 1),
    height: 375 + dice.below(600),
    is_touch: dice.below(4) > 0,
  }
}

test "changing a bowl never moves the chart, wherever the page is scrolled to" {
  set_time_limit(120s)
  var dice = random.new(each(0..draws))
  game = any_game(edit dice)
  tab = open_on(any_screen(edit dice), game)
  for _ in 0..3 {
    board = tab.bounding_box(css(".board"))
    for _ in 0..6 {
      change_bowls(tab, edit dice, game)
      expect tab.bounding_box(css(".board")) == board
      expect words_fit(tab)
    }

    scroll_down(tab, dice.below(600))
  }
}

test "a ring lands on the dot that it's taken to, at any width" {
  set_time_limit(120s)
  var dice = random.new(each(0..draws))
  game = any_game(edit dice)
  tab = open_on(Screen { ..any_screen(edit dice), height: 844 }, game)

  // The whole chart comes into view, which may leave the page at its very end.
  board = tab.bounding_box(css(".board"))
  spare = (844.0 - board.height).to_int_clamped(1, 844)
  scroll_down(tab, board.y.to_int_clamped(0, 9999) - dice.below(spare))
  drag_red_ring(tab, game.dish, any_recipe(edit dice, game.dish))
}
