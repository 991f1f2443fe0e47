import widgets/toasts
import ./card { RecipeCard }
import ./chart { Chart }
import ./draft { Draft }
import ./kitchen { Kitchen }
import ./notebook { Notebook }
import ./play
import ./review { Review }

view Page() {
  <div class="page light dish-{play.dish.name}">
    <header class="masthead">
      <hgroup>
        <h1>"Which Is More Like Hers"</h1>
        <p>"Grandmother never wrote it down. Grandfather never forgot it."</p>
      </hgroup>
    </header>
    <main>
      if play.game.card is some(written) and play.game.revealed() is some(hers) {
        <RecipeCard written={written} hers={hers}/>
        <Review hers={hers}/>
      } else {
        <Kitchen/>
        <Chart/>
        <Notebook/>
      }
    </main>
    if play.draft is some(draft) { <Draft recipe={draft}/> }
    <toasts.ToastList/>
  </div>
}
