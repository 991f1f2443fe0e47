import test_tabs { BrowserTab, css, open_tab, wait }
import ./helpers { bake, choose_dish, is_in_view, open_game }
import ./samples { about, twos }

with test_tabs

fn open_on_phone() -> BrowserTab {
  tab = open_game(:crumble, twos)
  tab.resize(390, 844)
  tab
}

fn shows_it_all(tab: BrowserTab, width: Int, height: Int) -> Bool {
  [".scene", "figcaption", "h2", ".copy", "button"].all(
    it => is_in_view(tab, css("dialog {it}"), width, height)
  )
}

test "on a phone his verdict and the cut are in view together, one tap from the bowls" {
  tab = open_on_phone()
  bake(tab, about(:base))
  expect shows_it_all(tab, 390, 844)
  expect tab.texts(css("dialog figcaption")) == ["“I can’t choose. One’s as near as the other.”"]
  expect tab.texts(css("dialog h2")) == ["He called a tie, leaving 64 recipes"]
  expect tab.count(css("dialog .spot.tie")) == 64 and tab.count(css("dialog .spot.gone")) == 192
  tab.tap("Back to the bowls")
  wait(1s)
  expect tab.count(css("dialog")) == 0 and is_in_view(tab, css(".mixer"), 390, 844)
}

test "the largest chart holds still while it's cut, in a short window too" {
  set_time_limit(120s)
  (width, height) = each((390, 844), (390, 664), (768, 1024))
  tab = open_game(:pudding, twos)
  tab.resize(width, height)
  tab.click("Bake both")
  wait(1s)
  expect tab.texts(css("dialog h2")) == ["1,296 recipes could be hers"]
  uncut = tab.bounding_box(css(".copy"))
  wait(1s)
  expect tab.texts(css("dialog h2")) == ["He called a tie, leaving 216 recipes"]
  expect shows_it_all(tab, width, height) and tab.bounding_box(css(".copy")) == uncut
  expect not tab.bounding_box(css("dialog figcaption")).overlaps(tab.bounding_box(css("dialog h2")))
}

test "a swipe down goes back to the bowls too" {
  tab = open_on_phone()
  tab.click("Bake both")
  wait(2s)
  tab.finger_down(css("dialog .scene"), 100.0, 50.0)
  tab.finger_move(css("dialog .scene"), 100.0, 550.0)
  tab.finger_up()
  wait(1s)
  expect tab.count(css("dialog")) == 0
}

test "a sheet that's closed while he tastes comes back for his verdict" {
  tab = open_on_phone()
  tab.click("Bake both")
  tab.click("Back to the bowls")
  expect tab.count(css("dialog")) == 0
  wait(2s)
  expect tab.texts(css("dialog h2")) == ["He called a tie, leaving 64 recipes"]
}

test "the sheet goes when another tab starts a game" {
  tab = open_on_phone()
  tab.click("Bake both")
  wait(each(1s, 2s))
  expect tab.count(css("dialog")) == 1
  choose_dish(open_tab("/"), :cobbler)
  wait(2s)
  expect tab.count(css("dialog")) == 0
}
