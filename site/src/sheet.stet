// On a phone the chart is below the screen, so this sheet shows a tasting beside the cut it makes.
import widgets/dialog
import ./bowls
import ./layout { Grid, side }
import ./play
import ./scene { Scene }
import ./trays { Axes, Trays }
import ./words { report }

// At this width, style.css puts the chart below the kitchen.
const upright_phone = "(max-width: 56rem) and (orientation: portrait)"

pub var is_open = false

pub fn open_on_a_phone() { @is_open = Window.matches_media(upright_phone) }

pub fn close() { @is_open = false }

pub view TastingSheet() {
  live left = play.chart.size.with_noun("recipe", "recipes")

  <dialog.Sheet side={:bottom} aria-label="The tasting" on.close={close()}>
    <div class="tasting-sheet">
      <Scene/>
      <h2>
        if bowls.verdict is some(verdict) {
          "{report(verdict)}, leaving {@left}"
        } else {
          "{@left} could be hers"
        }
      </h2>
      <svg class="copy" viewBox="0 0 {side} {side}" role="img" aria-label="A copy of the chart">
        <Axes dish={play.dish}/>
        <Trays grid={Grid { most: play.dish.most }} chart={play.chart} pair={bowls.pair}/>
      </svg>
      <button class="primary" on.click={close()}>"Back to the bowls"</button>
    </div>
  </dialog.Sheet>
}
