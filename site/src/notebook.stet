// The tastings so far, each with a picture of the cut that it made.
import ./batch { Batch }
import ./layout { Grid, margin, side }
import ./lesson { Lesson, lessons }
import ./play
import ./tasting { Bowl }
import ./trays { Trays }
import ./words { report }

pub view Notebook() {
  live entries = lessons(play.game)

  <section class="notebook panel" aria-label="Your notebook">
    <h2>"Your notebook"</h2>
    if @entries.is_empty() {
      <p class="muted">
        "Each tasting will be noted here, with the cut that it made in the chart."
      </p>
    } else {
      <ol>
        for entry in @entries { <Entry lesson={entry}/> }
      </ol>
    }
  </section>
}

view Entry(lesson: Lesson) {
  (pair, verdict) = (lesson.tasting.pair, lesson.tasting.verdict)
  width = side - 2.0 * margin

  <li>
    <svg viewBox="{margin} {margin} {width} {width}" aria-hidden="true">
      <Trays
        grid={Grid { most: play.dish.most }}
        chart={play.game.chart_after(lesson.number - 1)}
        pair={pair}
        outcome={verdict}
      />
    </svg>
    <div>
      <h3 class={verdict.name}>"{lesson.number}. {report(verdict)}"</h3>
      for bowl in Bowl.all {
        <p class="batch {bowl.name}">
          <span class="sr-only">"{bowl.title}: "</span>
          <Batch dish={play.dish} pair={pair} bowl={bowl}/>
        </p>
      }
      <p class="change">
        "{lesson.before.with_commas()} recipes down to {lesson.after.with_commas()}"
      </p>
    </div>
  </li>
}
