// The chart of possible recipes, with a ring for each bowl that can be dragged about on it.
import ./bowls
import ./layout { Grid, Point, side }
import ./play
import ./recipe { Recipe }
import ./tasting { Bowl }
import ./trays { Axes, Trays }
import ./words { capitalized, describe, standing }

// A press within this distance of a ring's middle picks it up.
const reach = 28.0

const hint =
  "Each dot is a recipe, colored by the bowl that he’d pick if it were hers, or cream for "
    + "a tie. The rings are your bowls, and you can drag them."

live grid = Grid { most: play.dish.most }

pub view Chart() {
  // This is a point and not a recipe, so that it still means something if the dish changes.
  var pointer: Point? = none
  var held: Bowl? = none
  live pointed_at = @pointer.map(point => @grid.nearest(point))
  live left = play.chart.size

  fn follow(event: PointerEvent) {
    point = point_of(event)
    @pointer = point
    if @held is some(bowl) { bowls.fill(bowl, @grid.nearest(point)) }
  }

  <section class="chart panel" aria-label="The chart">
    <h2>
      <strong>{@left.with_commas()}</strong>
      if @left == 1 { " recipe could be hers" } else { " recipes could be hers" }
    </h2>
    <div
      class="board"
      role="presentation"
      on.pointerdown={if event.button == 0 { @held = ring_near(point_of(event)) }}
      on.pointermove={follow(event)}
      on.click={follow(event)}
      on.pointerup={@held = none}
      on.pointercancel={@held = none}
      on.pointerleave={if not event.touch { @pointer = none }}
    >
      <svg viewBox="0 0 {side} {side}" role="img" aria-label="A dot for each possible recipe">
        <Axes dish={play.dish}/>
        <Trays grid={@grid} chart={play.chart} pair={bowls.pair}/>
      </svg>
      if @pointed_at is some(recipe) { <Ring class="probe" recipe={recipe}/> }
      for bowl in Bowl.all {
        <Ring
          class="pin {bowl.name}"
          class.held={@held == some(bowl)}
          class.under={bowls.pair.blue == bowls.pair.red}
          recipe={bowls.pair.batch(bowl)}
        />
      }
    </div>
    <div class="reading" data-longest={hint}>
      <p>
        if @pointed_at is some(recipe) {
          <b>"{capitalized(describe(play.dish, recipe))}. "</b>
          {standing(play.game, recipe)}
        } else {
          {hint}
        }
      </p>
    </div>
  </section>
}

fn point_of(event: PointerEvent) -> Point {
  Point { x: event.x * side / event.width, y: event.y * side / event.height }
}

// The rings can overlap, so a press goes to the nearer one, and not to the one on top.
fn ring_near(point: Point) -> Bowl? {
  nearer = try Bowl.all.min_by(bowl => distance_to_ring(point, bowl))
  if distance_to_ring(point, nearer) <= reach { nearer } else { none }
}

fn distance_to_ring(point: Point, bowl: Bowl) -> F64 {
  ring = @grid.place(bowls.pair.batch(bowl))
  (ring.x - point.x).hypot(ring.y - point.y)
}

view Ring(recipe: Recipe, ...div) {
  live at = @grid.place(recipe)

  <div
    style.left="{percent(@at.x)}%"
    style.top="{percent(@at.y)}%"
    style.width="{percent(@grid.spot_size() * 0.72 + 11.0)}%"
    ...
  ></div>
}

fn percent(length: F64) -> F64 { 100.0 * length / side }
