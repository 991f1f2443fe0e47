import test_tabs { BrowserTab, css, open_tab, wait }
import ./game { Game }
import ./helpers {
  Screen, bake, choose_dish, is_in_view, laptop, narrow_window, open_game, with_mouse,
}
import ./samples { about, twos }

with test_tabs

fn shows_it_all(tab: BrowserTab, screen: Screen) -> Bool {
  [".scene", "figcaption", "h2", ".copy", "button"].all(
    it => is_in_view(tab, css("dialog {it}"), screen)
  )
}

test "in a narrow window his verdict and the cut are in view together, one tap from the bowls" {
  tab = open_game(Game(:crumble, twos), screen: narrow_window)
  bake(tab, about(:base))
  expect shows_it_all(tab, narrow_window)
  expect tab.texts(css("dialog figcaption")) == ["“I can’t choose. One’s as near as the other.”"]
  expect tab.texts(css("dialog h2")) == ["He called a tie, leaving 64 recipes"]
  expect tab.count(css("dialog .spot.tie")) == 64 and tab.count(css("dialog .spot.gone")) == 192
  tab.tap("Back to the bowls")
  wait(1s)
  expect tab.count(css("dialog")) == 0 and is_in_view(tab, css(".mixer"), narrow_window)
}

test "the largest chart holds still while it's cut, in a short window too" {
  set_time_limit(120s)
  screen = each(narrow_window, with_mouse(390, 664), with_mouse(768, 1024))
  tab = open_game(Game(:pudding, twos), screen: screen)
  tab.click("Bake both")
  wait(1s)
  expect tab.texts(css("dialog h2")) == ["1,296 recipes could be hers"]
  uncut = tab.bounding_box(css(".copy"))
  wait(1s)
  expect tab.texts(css("dialog h2")) == ["He called a tie, leaving 216 recipes"]
  expect shows_it_all(tab, screen) and tab.bounding_box(css(".copy")) == uncut
  expect not tab.bounding_box(css("dialog figcaption")).overlaps(tab.bounding_box(css("dialog h2")))
}

test "a swipe down goes back to the bowls too" {
  tab = open_game(Game(:crumble, twos), screen: narrow_window)
  tab.click("Bake both")
  wait(2s)
  tab.finger_down(css("dialog .scene"), 100.0, 50.0)
  tab.finger_move(css("dialog .scene"), 100.0, 550.0)
  tab.finger_up()
  wait(1s)
  expect tab.count(css("dialog")) == 0
}

test "a sheet that's closed while he tastes comes back for his verdict" {
  tab = open_game(Game(:crumble, twos), screen: narrow_window)
  tab.click("Bake both")
  tab.click("Back to the bowls")
  expect tab.count(css("dialog")) == 0
  wait(2s)
  expect tab.texts(css("dialog h2")) == ["He called a tie, leaving 64 recipes"]
}

test "the sheet goes when another tab starts a game" {
  tab = open_game(Game(:crumble, twos), screen: narrow_window)
  tab.click("Bake both")
  wait(each(1s, 2s))
  expect tab.count(css("dialog")) == 1
  choose_dish(open_tab("/"), :cobbler)
  wait(2s)
  expect tab.count(css("dialog")) == 0
}

test "the sheet goes by the window's size when the pair is baked, and not when the page opened" {
  tab = open_game(Game(:crumble, twos), screen: laptop)
  bake(tab, about(:base))
  expect tab.count(css("dialog")) == 0
  tab.resize(narrow_window.width, narrow_window.height)
  bake(tab, about(:rich))
  expect shows_it_all(tab, narrow_window)
}
