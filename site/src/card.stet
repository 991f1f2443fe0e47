// The finished recipe card. Where the player was wrong, Grandfather has corrected it in red.
import ./play
import ./recipe { Handfuls, Ingredient, Recipe }
import ./scene { Scene }

pub view RecipeCard(written: Recipe, hers: Recipe) {
  <section class="panel" aria-label="The recipe card" tabindex="-1" autofocus>
    <Scene/>
    <article class="index-card">
      <h2 class="written">"Grandmother’s {play.dish.title}"</h2>
      <ul>
        for it in Ingredient.all {
          <Line word={play.dish.word_for(it)} written={written.amount(it)} hers={hers.amount(it)}/>
        }
      </ul>
      <p class="method">{play.dish.method()}</p>
      <p class="postscript">{postscript()}</p>
    </article>
  </section>
}

view Line(word: Str, written: Handfuls, hers: Handfuls) {
  <li class="written">
    if written == hers { "{hers}" } else { <del>{written}</del> " " <ins>{hers}</ins> }
    if hers == 1 { " handful of {word}" } else { " handfuls of {word}" }
  </li>
}

fn postscript() -> Text {
  if play.game.took_back { "{outcome()} One tasting was taken back." } else { outcome() }
}

fn outcome() -> Text {
  tastings = play.game.tastings.size.with_noun("tasting", "tastings")
  help = credits()
  odds = "1 in {play.chart.size.with_commas()}"
  if play.game.is_worked_out() { return "Worked out in {tastings}{help}." }
  if play.game.is_won() { return "A lucky guess, at {odds}, after {tastings}{help}." }
  "A guess, at {odds}, after {tastings}{help}. Corrected by Grandfather."
}

// As in ", with Aunt Ida’s help and 1 trip to the shop".
fn credits() -> Text {
  var helps = List<Text>()
  trips = play.game.trips.size
  if play.game.had_advice { helps.push("Aunt Ida’s help") }
  if trips > 0 { helps.push("{trips.with_noun("trip", "trips")} to the shop") }
  if helps.is_empty() { "" } else { ", with {helps.join(" and ")}" }
}
