// The card before it's inked: what's penciled on it, and whether it's open.
import ./play
import ./recipe { Recipe }

// This stays while the card is closed.
var penciled: Recipe? = none
var is_card_open = false

// What's on the card, while that's open.
pub live draft = if @is_card_open { @penciled } else { none }

// It suits the dish, even when that has just changed.
tested claim if @penciled is some(recipe) { recipe.is_within(play.dish.most) }

pub fn open_card() {
  @penciled = play.chart.first_where(recipe => @penciled == recipe) else play.chart.first()
  @is_card_open = true
}

pub fn close_card() { @is_card_open = false }

pub fn write(recipe: Recipe) { @penciled = recipe }

// No recipe is inked unless it came from here, by a claim in app.stet.
pub fn recipe_to_ink() -> Recipe? { @draft }

pub fn forget() {
  close_card()
  @penciled = none
}
