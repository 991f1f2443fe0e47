// The tastings so far, each with a picture of the cut that it made, and the trips between them.
import icons { Icon }
import ./batch { Batch }
import ./layout { Grid, margin, side }
import ./lesson { Lesson, lessons }
import ./moves
import ./play
import ./tasting { Bowl }
import ./trays { Trays }
import ./words { report }

pub view Notebook() {
  live entries = lessons(play.game)

  // This gets the focus when "Take it back" goes.
  <section class="notebook panel" aria-label="Your notebook" tabindex="-1">
    <h2>"Your notebook"</h2>
    if @entries.is_empty() and play.game.trips.is_empty() {
      <p class="muted">
        "Each tasting will be noted here, with the cut that it made in the chart."
      </p>
    } else {
      <ol>
        <Trips after={0}/>
        for entry in @entries {
          <Entry lesson={entry}/>
          <Trips after={entry.number}/>
        }
      </ol>
    }
  </section>
}

view Entry(lesson: Lesson) {
  (pair, verdict) = (lesson.tasting.pair, lesson.tasting.verdict)
  width = side - 2.0 * margin

  <li>
    <svg viewBox="{margin} {margin} {width} {width}" aria-hidden="true">
      <Trays
        grid={Grid { most: play.dish.most }}
        chart={play.game.chart_after(lesson.number - 1)}
        pair={pair}
        outcome={verdict}
      />
    </svg>
    <div>
      <h3 class={verdict.name}>"{lesson.number}. {report(verdict)}"</h3>
      for bowl in Bowl.all {
        <p class="batch {bowl.name}">
          <span class="sr-only">"{bowl.title}: "</span>
          <Batch dish={play.dish} pair={pair} bowl={bowl}/>
        </p>
      }
      <p class="change">
        "{lesson.before.with_commas()} recipes down to {lesson.after.with_commas()}"
      </p>
      if lesson.number == play.game.tastings.size and play.game.can_take_back() {
        <button class="small" disabled={moves.bake.running} on.click={moves.take_back()}>
          <Icon name={icons.undo_2}/>
          "Take it back"
        </button>
      }
    </div>
  </li>
}

// Once a tasting has been taken back, a trip can come first, or straight after another.
view Trips(after: Int) {
  for i, trip in play.game.trips key i {
    if trip == after { <Trip/> }
  }
}

view Trip() {
  <li class="trip">
    <span class="basket"><Icon name={icons.shopping_basket}/></span>
    <div>
      <h3>"A trip to the shop"</h3>
      <p class="muted">"Every jar went back to {play.dish.stock} handfuls."</p>
    </div>
  </li>
}
