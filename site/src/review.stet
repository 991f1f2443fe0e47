// After the card is written: the tastings in order of how much they taught.
import ./batch { Batch }
import ./layout { Grid, side }
import ./lesson { Lesson, lessons, ranked }
import ./play
import ./recipe { Recipe }
import ./tasting { Bowl, Pair }
import ./thrift
import ./trays { Axes, Trays }
import ./words { report }

pub view Review(hers: Recipe) {
  var chosen_number: Int? = none
  live ranking = ranked(lessons(play.game))
  live chosen = @ranking.first_where(it => some(it.number) == @chosen_number) else @ranking.first()

  <section class="review panel" aria-label="What the tastings taught">
    <h2>"Which tastings taught the most"</h2>
    if @chosen is some(chosen) {
      <p class="muted">
        "Each bar is the share of the remaining recipes that it ruled out, with the handfuls that it cost. Choose one to see its cut."
      </p>
      <ol>
        for lesson in @ranking {
          <li>
            <Bar
              lesson={lesson}
              aria-pressed={lesson.number == chosen.number}
              on.click={@chosen_number = lesson.number}
            />
          </li>
        }
      </ol>
      <CloseUp lesson={chosen} hers={hers}/>
    } else {
      <p class="muted">
        "You wrote the card without a single tasting. Next time, let him try a spoonful."
      </p>
    }
  </section>
}

view Bar(lesson: Lesson, ...button) {
  <button class="plain" ...>
    <b>"Tasting {lesson.number}"</b>
    <span class="track">
      <span class="fill" style.width="{lesson.percent_ruled_out()}%"></span>
    </span>
    <b class="percent">"{lesson.percent_ruled_out()}%"</b>
    <span class="change">"{lesson.before.with_commas()} → {lesson.after.with_commas()}"</span>
    <span class="cost">"{lesson.tasting.pair.cost()} handfuls"</span>
  </button>
}

// Her recipe is no secret by now, so this can show at last why he answered as he did.
view CloseUp(lesson: Lesson, hers: Recipe) {
  live grid = Grid { most: play.dish.most }
  live at = @grid.place(hers)
  live cheaper = thrift.cheapest(play.game, lesson.number - 1, lesson.tasting.pair)
  (pair, verdict) = (lesson.tasting.pair, lesson.tasting.verdict)

  <div class="close-up">
    <svg
      viewBox="0 0 {side} {side}"
      role="img"
      aria-label="The cut that tasting {lesson.number} made"
    >
      <Axes dish={play.dish}/>
      <Trays
        grid={@grid}
        chart={play.game.chart_after(lesson.number - 1)}
        pair={pair}
        outcome={verdict}
      />
      <circle class="hers" cx={@at.x} cy={@at.y} r={@grid.spot_size() * 0.4 + 8.0}/>
    </svg>
    <div class="account">
      <h3>"Tasting {lesson.number}"</h3>
      for bowl in Bowl.all {
        <p class="batch {bowl.name}">
          <b>{bowl.title}</b>
          <Batch dish={play.dish} pair={pair} bowl={bowl}/>
          <span class="distance">"{distance(pair.batch(bowl), hers)} handfuls from hers"</span>
        </p>
      }
      <p class="outcome">
        "{report(verdict)}, which cut away the faint dots. Hers is ringed in green."
      </p>
    </div>
    if @cheaper is some(offer) { <Offer pair={offer}/> }
  </div>
}

// What "Use less" would have put in the bowls.
view Offer(pair: Pair) {
  <div class="offer">
    <p>"“Use less” would have asked the same for " <b>"{pair.cost()} handfuls"</b> ":"</p>
    for bowl in Bowl.all {
      <p class="batch {bowl.name}">
        <span class="sr-only">"{bowl.title}: "</span>
        <Batch dish={play.dish} pair={pair} bowl={bowl}/>
      </p>
    }
  </div>
}

// Two decimals are enough to tell any two distances apart, so a near thing never reads as a tie.
fn distance(one: Recipe, other: Recipe) -> Text {
  F64(one.squared_distance(other)).sqrt().to_fixed(2)
}
