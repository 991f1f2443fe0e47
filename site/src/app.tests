import test_tabs { css, open_tab }
import ./helpers { dots }

with test_tabs

test "at first every recipe is on the chart, colored by what he'd say" {
  tab = open_tab("/")
  expect tab.texts(css(".chart h2")) == ["256 recipes could be hers"]
  expect tab.texts(css(".axes .name")) == ["flour", "butter", "sugar", "apples"]
  expect dots(tab) == [96, 64, 96, 0]
}

test "the help opens and closes" {
  tab = open_tab("/")
  tab.click("How to play")
  expect tab.has_text(css("dialog"), "Mind the pantry.")
  expect tab.has_text(css("dialog"), "a game with her help doesn’t set one.")
  expect tab.has_text(css("dialog"), "Small batches can ask as much as large ones")
  expect tab.has_text(css("dialog"), "a trip to the shop")
  expect tab.has_text(css("dialog"), "“Take it back”")
  tab.click("Back to the kitchen")
  expect tab.count(css("dialog")) == 0
}

test "a second Enter leaves the help open, and Escape closes it" {
  tab = open_tab("/")
  tab.press_in("How to play", "enter")
  tab.press("enter")
  expect tab.texts(css("dialog h2")) == ["How to play"]
  tab.press("escape")
  expect tab.count(css("dialog")) == 0
}

test "no run of clicks and reloads breaks the page" {
  set_time_limit(4m)
  open_tab("/").run_random_steps(150)
}
