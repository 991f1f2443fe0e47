// The choice of dish for a new game.
import widgets/dialog
import ./dish { Dish }
import ./play
import ./recipe { all_within }

pub view Menu(on.close) {
  live is_under_way = play.game.is_under_way()

  // In a short window, giving "Not now" the focus scrolls the warning out of sight.
  task show_the_warning {
    restart on @is_under_way

    Window.scroll("menu", 0, 0)
  }

  <dialog.Dialog id="menu" aria-label="Choose a dish" on.close={on.close()}>
    <div class="stack">
      <hgroup>
        <h2>"What shall we look for next?"</h2>
        <p>"You get a new secret to find, and a full pantry."</p>
      </hgroup>
      if @is_under_way {
        <p class="alert warning">"Choosing a dish gives up the search that you’re on."</p>
      }
      for dish in Dish.all { <Choice dish={dish} on.start={on.close()}/> }
      // The focus starts here, so that a second press of Enter doesn't give up a search.
      <button autofocus={@is_under_way} on.click={on.close()}>"Not now"</button>
    </div>
  </dialog.Dialog>
}

// Only this button may start a new game, by a claim in app.stet.
view Choice(dish: Dish, on.start) {
  <button
    class="plain choice dish-{dish.name}"
    on.click={
      play.start(dish)
      on.start()
    }
  >
    <b>{dish.title}</b>
    <span class="terms">{terms(dish)}</span>
    if play.records.get(dish) is some(tastings) {
      <span class="record">
        "Your best without help: {tastings.with_noun("tasting", "tastings")}"
      </span>
    }
  </button>
}

fn terms(dish: Dish) -> Text {
  recipes = all_within(dish.most).size.with_commas()
  "{recipes} recipes · up to {dish.most} handfuls · jars of {dish.stock}"
}
