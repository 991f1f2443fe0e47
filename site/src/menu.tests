import test_tabs { BrowserTab, css, open_tab, wait }
import ./game { Game }
import ./helpers {
  ask_about_each, bake, gives_up_the_search, open_game, open_saved, pantry, phone_and_agree,
  recipes_left, saved_text, take_back_and_agree, write_card,
}
import ./samples { narrowed, pair_of }

with test_tabs

test "another dish starts with a full chart and pantry, after a warning" {
  tab = open_game(Game(:crumble, narrowed))
  tab.click("Another recipe")
  expect not tab.is_visible(gives_up_the_search)
  expect tab.texts(css(".dish-pudding .terms")) == ["1,296 recipes · up to 6 handfuls · jars of 24"]
  tab.click("Not now")

  ask_about_each(tab)
  tab.click("Another recipe")
  expect tab.is_visible(gives_up_the_search)
  tab.click(css(".choice.dish-cobbler"))
  expect recipes_left(tab) == "625" and pantry(tab) == "22 left, 22 left, 22 left, 22 left"
  expect tab.count(css("dialog")) == 0 and tab.count(css(".notebook li")) == 0
}

test "a search is still under way when its only tasting has been taken back" {
  tab = open_game(Game(:crumble, narrowed))
  bake(tab, pair_of(1444, 3444))
  take_back_and_agree(tab)
  tab.click("Another recipe")
  expect tab.is_visible(gives_up_the_search) and tab.is_focused("Not now")
}

test "a tasting that's under way doesn't carry over to a smaller dish" {
  tab = open_game(Game(:pudding, narrowed))
  tab.click("Red bowl: 6 crumbs")
  tab.click("Bake both")
  tab.click("Another recipe")
  tab.click(css(".choice.dish-crumble"))
  wait(5s)
  expect recipes_left(tab) == "256" and tab.is_checked("Red bowl: 1 flour")
}

test "the bowls and the draft don't carry over to a smaller dish that another tab chose" {
  first = open_game(Game(:pudding, narrowed))
  second = open_tab("/")
  second.click("Red bowl: 6 crumbs")
  second.click("Write the card")
  second.click("Card: 6 crumbs")
  first.click("Another recipe")
  first.click(css(".choice.dish-crumble"))
  expect second.count(css("dialog")) == 0 and second.is_checked("Red bowl: 1 flour")
}

// Opens a new crumble, for someone whose record for it is `best`.
fn open_with_record(best: Int) -> BrowserTab {
  open_saved(saved_text(Game(:crumble, narrowed), records: "[[\"crumble\", {best}]]"))
}

test "only a better search, finished without help or luck, sets a record" {
  set_time_limit(120s)
  (best, how, expected) = each((6, "alone", 5), (4, "alone", 4), (6, "helped", 6), (6, "lucky", 6))
  tab = open_with_record(best)
  if how == "helped" { phone_and_agree(tab) }
  ask_about_each(tab)
  if how != "lucky" { bake(tab, pair_of(1113, 1114)) }
  write_card(tab, narrowed)
  tab.click("Another recipe")
  expect tab.texts(css(".record")) == ["Your best without help: {expected} tastings"]
}

test "a best score outlasts a move, a new dish and a reload" {
  tab = open_with_record(6)
  tab.click("Bake both")
  wait(2s)
  tab.click("Another recipe")
  tab.click(css(".choice.dish-pudding"))
  tab.reload()
  expect recipes_left(tab) == "1,296"
  tab.click("Another recipe")
  expect tab.texts(css(".record")) == ["Your best without help: 6 tastings"]
  expect tab.count(css(".dish-crumble .record")) == 1
}

test "a best score that no game could have set isn't shown, and doesn't block a real one" {
  tab = open_with_record(-3)
  tab.click("Another recipe")
  expect tab.count(css(".record")) == 0
  tab.click("Not now")
  ask_about_each(tab)
  bake(tab, pair_of(1113, 1114))
  write_card(tab, narrowed)
  tab.click("Another recipe")
  expect tab.texts(css(".record")) == ["Your best without help: 5 tastings"]
}
