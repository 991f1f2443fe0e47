// What the kitchen says under the bowls: Aunt Ida's words, a notice, and what "Use less" spared.
//
// Changing a bowl must never move the chart, so each of the three always takes up the room of its
// longest wording. Those are the `longest_` constants, which style.css lays out unseen.
//
// To add a notice, give it a case in Notice and its words here, and choose it in kitchen.stet's
// `notice_for`. If anything that you add or reword is longer than its constant, a test in
// kitchen_words.tests fails. Then make it the constant, and run fit.tests, since a phone has little
// height to spare.
import ./dish { Dish }
import ./game { Refusal }
import ./recipe { Ingredient }

pub fn go_easy_on(dish: Dish, jar: Ingredient) -> Text {
  "“I’d try these two, love. Go easy on the {dish.word_for(jar)}.”"
}

// The pudding's currants have the longest name of any jar.
pub const longest_advice = go_easy_on(:pudding, :fruit)

pub fn report_spared(handfuls: Int) -> Text {
  if handfuls == 0 {
    return "Nothing cheaper from these jars asks the same question."
  }

  "That saves {handfuls.with_noun("handful", "handfuls")}, and asks the same question."
}

// It takes more letters to say that nothing was spared than to say how much was.
pub const longest_report = report_spared(0)

// A notice takes the forecast's place while the bowls can't be baked.
pub type Notice =
  | one_recipe_left
  | pantry_bare
  | pantry_too_low
  | just_tasted(recipes_left: Int)
  | refused(Refusal)

pub fn Notice.words(self, dish: Dish, can_shop: Bool) -> Text {
  match self {
    :one_recipe_left => "Only one recipe is left. It’s time to write the card."
    :pantry_bare => "The pantry can’t fill two more bowls. {way_out(can_shop)}"
    :pantry_too_low => "The pantry is too low to learn any more. {way_out(can_shop)}"
    :just_tasted(left) =>
      "That leaves {left.with_commas()} recipes. Change a bowl to ask him something new."
    :refused(refusal) => explain(refusal, dish, can_shop)
  }
}

// This is the longer of the two that end with the way out, and that's longer when it has the shop.
// It's the same for any dish.
pub const longest_notice = Notice.pantry_too_low.words(:crumble, can_shop: true)

fn way_out(can_shop: Bool) -> Text {
  or_shop = if can_shop { ", or go to the shop" } else { "" }
  "Write the card with your best guess{or_shop}."
}

fn explain(refusal: Refusal, dish: Dish, can_shop: Bool) -> Text {
  match refusal {
    :short_of(ingredient) => {
      remedy = if can_shop { " You could go to the shop." } else { "" }
      "That takes more {dish.word_for(ingredient)} than the pantry has.{remedy}"
    }
    :nothing_to_learn => "You already know what he’d say to these two. Change a bowl."
    :too_large => "She never used that much."
    :card_is_written => "The card is written."
  }
}
