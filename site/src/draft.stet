// The last look at a recipe before the player commits to it.
import widgets/dialog
import ./moves
import ./pencil
import ./play
import ./recipe { Ingredient, Recipe }
import ./scoops { Scoops }
import ./words { capitalized, describe, standing }

const longest_shortlist = 6

pub view Draft(recipe: Recipe) {
  live is_possible = play.chart.has(recipe)

  <dialog.Dialog aria-label="Your card" on.close={pencil.close_card()}>
    // This isn't a form, or Enter on any heap would ink the card.
    <div class="stack">
      <hgroup>
        <h2>"What was her {play.dish.title}?"</h2>
        <p>"You have one card. Once it’s in ink, the tasting is over."</p>
      </hgroup>
      <div class="amounts">
        for ingredient in Ingredient.all {
          <b>{capitalized(play.dish.word_for(ingredient))}</b>
          <Scoops
            vessel="Card"
            dish={play.dish}
            ingredient={ingredient}
            amount={recipe.amount(ingredient)}
            autofocus={ingredient == :base}
            on.choose={pencil.write(recipe.changed(ingredient, value))}
          />
        }
      </div>
      if 1 < play.chart.size <= longest_shortlist { <Shortlist chosen={recipe}/> }
      <p class="odds" class.impossible={not @is_possible} role="status">
        if @is_possible { {odds(play.chart.size)} } else { {standing(play.game, recipe)} }
      </p>
      <footer>
        <button on.click={pencil.close_card()}>"Not yet"</button>
        <Ink disabled={not @is_possible}/>
      </footer>
    </div>
  </dialog.Dialog>
}

// Only this button may write the card, by a claim in app.stet.
view Ink(...button) {
  <button class="primary" on.click={moves.write_card()} ...>"Write it in ink"</button>
}

view Shortlist(chosen: Recipe) {
  <div class="shortlist" role="group" aria-label="The recipes that are left">
    for i, recipe in play.chart key i {
      <button class="small" aria-pressed={recipe == chosen} on.click={pencil.write(recipe)}>
        {describe(play.dish, recipe)}
      </button>
    }
  </div>
}

fn odds(left: Int) -> Text {
  if left == 1 { return "This is the only recipe left, so it must be hers." }
  "This could be hers. Your chance is 1 in {left.with_commas()}."
}
