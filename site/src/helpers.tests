// Opening the page, playing on it, and reading it back.
import json { Json }
import test_tabs { BrowserTab, css, open_blank_tab, wait }
import ./dish { Dish }
import ./game { Game }
import ./progress { Progress }
import ./recipe { Ingredient, Recipe }
import ./samples { about }
import ./tasting { Pair }

// With `is_touch`, the page knows that it has a touch screen, and its words and buttons are larger.
pub data Screen { width: Int, height: Int, is_touch: Bool }

pub fn with_touch(width: Int, height: Int) -> Screen { Screen { width, height, is_touch: true } }
pub fn with_mouse(width: Int, height: Int) -> Screen { Screen { width, height, is_touch: false } }

pub const laptop = with_mouse(1280, 800)
pub const phone = with_touch(390, 844)

// This has a phone's size, but not its touch screen.
pub const narrow_window = with_mouse(390, 844)

pub const storage_key = "more-like-hers"

// The page writes no spaces, so a test can tell from this text that nothing has been saved since.
pub fn saved_text<T: Json>(game: T, records: Str = "") -> Text {
  scores = if records == "" { "" } else { ", \"records\": {records}" }
  "\{\"game\": {json.encode(game)}{scores}}"
}

// Opens the page on a game whose secret the test knows.
pub fn open_game(game: Game, screen: Screen = laptop) -> BrowserTab {
  open_saved(saved_text(game), screen: screen)
}

// This is for a save that's more than a fair game, or less.
pub fn open_saved(text: Str, screen: Screen = laptop) -> BrowserTab {
  tab = open_blank_tab()
  if screen.is_touch { tab.add_touch_screen() }
  tab.resize(screen.width, screen.height)
  tab.store(:local, storage_key, text)
  tab.visit("/")
  tab
}

pub fn saved_progress(tab: BrowserTab) -> Progress {
  json.decode<Progress>(tab.stored(:local, storage_key) else "")
}

pub fn scroll_down(tab: BrowserTab, pixels: Int) {
  tab.scroll_by(css("html"), 0.0, F64(pixels))
  wait(1s)
}

// Counts the chart's dots: blue, tied, red and ruled out.
pub fn dots(tab: BrowserTab) -> List<Int> {
  ["blue", "tie", "red", "gone"].map(kind => tab.count(css(".chart .spot.{kind}")))
}

// Sets a row of heaps for each ingredient.
pub fn measure(tab: BrowserTab, vessel: Str, recipe: Recipe, dish: Dish = :crumble) {
  for it in Ingredient.all {
    tab.click("{vessel}: {recipe.amount(it)} {dish.word_for(it)}")
  }
}

pub fn mix(tab: BrowserTab, pair: Pair, dish: Dish = :crumble) {
  measure(tab, "Blue bowl", pair.blue, dish: dish)
  measure(tab, "Red bowl", pair.red, dish: dish)
}

pub fn bake(tab: BrowserTab, pair: Pair, dish: Dish = :crumble) {
  mix(tab, pair, dish: dish)
  tab.click("Bake both")
  wait(2s)
}

// Reads back the rows of heaps that `measure` sets, as in "1,1,2,1".
pub fn amounts(tab: BrowserTab, vessel: Str, dish: Dish = :crumble) -> Text {
  Ingredient.all
    .flat_map(
      it => ["1", "2", "3", "4", "5", "6"][..dish.most].filter(
        count => tab.is_checked("{vessel}: {count} {dish.word_for(it)}")
      )
    )
    .join(",")
}

// A recipe as `amounts` reads it back.
pub fn listed(recipe: Recipe) -> Text { Ingredient.all.map(it => "{recipe.amount(it)}").join(",") }

pub fn bowls(tab: BrowserTab, dish: Dish = :crumble) -> Text {
  "{amounts(tab, "Blue bowl", dish: dish)} and {amounts(tab, "Red bowl", dish: dish)}"
}

// Phones Aunt Ida for the first time in a game.
pub fn phone_and_agree(tab: BrowserTab) {
  tab.click("Phone Aunt Ida")
  tab.click("Phone her")
}

pub fn shop_and_agree(tab: BrowserTab) {
  tab.click("Go to the shop")
  tab.click("Refill the jars")
}

pub fn take_back_and_agree(tab: BrowserTab) {
  tab.click("Take it back")
  tab.click("Yes, take it back")
}

pub fn choose_dish(tab: BrowserTab, dish: Dish) {
  tab.click("Another recipe")
  tab.click(css(".choice.dish-{dish.name}"))
}

// Whether all of the target is on the screen.
pub fn is_in_view(tab: BrowserTab, target: Str, screen: Screen) -> Bool {
  box = tab.bounding_box(target)
  box.x >= 0.0
    and box.y >= 0.0
    and box.x + box.width <= F64(screen.width)
    and box.y + box.height <= F64(screen.height)
}

pub fn recipes_left(tab: BrowserTab) -> Text { tab.texts(css(".chart h2 strong")).join("") }

pub fn pantry(tab: BrowserTab) -> Text { tab.texts(css(".jar .left")).join(", ") }

// What Grandfather is saying.
pub fn his_words(tab: BrowserTab) -> Text { tab.texts(css(".scene [role=status]")).join("") }

// What Aunt Ida is saying.
pub fn her_words(tab: BrowserTab) -> Text { tab.texts(css(".kitchen .aunt")).join("") }

pub fn warning(tab: BrowserTab) -> Text { tab.texts(css(".caution")).join("") }

// What "Use less" has said.
pub fn spared(tab: BrowserTab) -> Text { tab.texts(css(".spared")).join("") }

pub const gives_up_the_search = "Choosing a dish gives up the search that you’re on."
pub const nothing_cheaper = "Nothing cheaper from these jars asks the same question."

pub fn write_card(tab: BrowserTab, recipe: Recipe, dish: Dish = :crumble) {
  tab.click("Write the card")
  measure(tab, "Card", recipe, dish: dish)
  tab.click("Write it in ink")
}

pub fn ask_about_each(tab: BrowserTab) {
  for it in Ingredient.all { bake(tab, about(it)) }
}
