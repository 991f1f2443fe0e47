import test_tabs { css, open_tab, wait }
import ./game { Game }
import ./helpers {
  dots, is_in_view, laptop, narrow_window, open_game, open_saved, phone, shows_in_dialog,
  with_mouse, with_touch,
}
import ./recipe { Recipe }
import ./samples { twos }

with test_tabs

test "at first every recipe is on the chart, colored by what he'd say" {
  tab = open_tab("/")
  expect tab.texts(css(".chart h2")) == ["256 recipes could be hers"]
  expect tab.texts(css(".axes .name")) == ["flour", "butter", "sugar", "apples"]
  expect dots(tab) == [96, 64, 96, 0]
}

test "on a laptop the kitchen and the chart fit side by side, whatever the page is saying" {
  tab = open_saved("not a game", screen: laptop)
  expect tab.is_visible("Your saved game couldn’t be read, so this is a new one.")
  for label in ["Phone Aunt Ida", "Phone her", "Bake both"] {
    tab.click(label)
    wait(2s)
    (kitchen, chart) = (tab.bounding_box(css(".kitchen")), tab.bounding_box(css(".chart")))
    expect kitchen.y == chart.y and kitchen.x + kitchen.width < chart.x
    expect ["h1", ".kitchen", ".chart"].all(it => is_in_view(tab, css(it), laptop))
  }

  expect tab.count(css("dialog")) == 0
}

test "the help opens and closes" {
  tab = open_tab("/")
  tab.click("How to play")
  expect tab.has_text(css("dialog"), "Mind the pantry.")
  expect tab.has_text(css("dialog"), "a game with her help doesn’t set one.")
  expect tab.has_text(css("dialog"), "Small batches can ask as much as large ones")
  expect tab.has_text(css("dialog"), "a trip to the shop")
  expect tab.has_text(css("dialog"), "“Take it back”")
  tab.click("Back to the kitchen")
  expect tab.count(css("dialog")) == 0
}

test "with a mouse, the help fits a window of a phone's size without scrolling" {
  tab = open_game(Game(:crumble, twos), screen: narrow_window)
  tab.click("How to play")
  wait(1s)
  (frame, words) = (tab.bounding_box(css("dialog")), tab.bounding_box(css("dialog .stack")))
  expect is_in_view(tab, css("dialog"), narrow_window)

  // If the dialog had to scroll, one of its margins would be cut short.
  expect words.y - frame.y > 20.0 and frame.y + frame.height - words.y - words.height > 20.0
}

test "the help opens at its top each time, and its end can be reached" {
  set_time_limit(120s)
  screen = each(phone, with_touch(844, 390), with_mouse(1366, 650))
  tab = open_game(Game(:crumble, twos), screen: screen)
  for means in ["wheel", "keyboard", "finger"] {
    tab.click("How to play")
    wait(1s)
    expect shows_in_dialog(tab, css("dialog h2"), screen)
    expect shows_in_dialog(tab, css("b", text: "Mix two bowls and bake them."), screen)
    for _ in 0..3 {
      match means {
        "wheel" => tab.scroll_by(css("dialog"), 0.0, 300.0)
        "keyboard" => tab.press("space")
        else => {
          tab.finger_down(css("dialog"), 100.0, 300.0)
          tab.finger_move(css("dialog"), 100.0, 10.0)
          tab.finger_up()
        }
      }

      wait(1s)
    }

    expect shows_in_dialog(tab, "Back to the kitchen", screen)
    tab.click("Back to the kitchen")
    expect tab.count(css("dialog")) == 0
  }
}

test "the largest dish fits a small phone, from the first tasting to the card" {
  tab = open_game(Game(:pudding, Recipe(6, 5, 4, 3)), screen: with_mouse(340, 700))
  tab.click("Bake both")
  wait(2s)
  expect not tab.overflows_horizontally(css("dialog"))
  tab.click("Back to the bowls")
  expect not tab.overflows_horizontally(css("html"))
  tab.click("Write the card")
  expect not tab.overflows_horizontally(css("dialog"))
  tab.click("Write it in ink")
  expect not tab.overflows_horizontally(css("html"))
}

test "no run of clicks and reloads breaks the page" {
  set_time_limit(4m)
  open_tab("/").run_random_steps(150)
}
