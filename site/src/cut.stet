// On a phone the chart is below the screen, so this sheet shows a tasting beside the cut it makes.
import widgets/dialog
import ./layout { Grid, side }
import ./play
import ./scene { Scene }
import ./trays { Axes, Trays }
import ./words { report }

pub view Cut() {
  live left = play.chart.size.with_noun("recipe", "recipes")

  <dialog.Sheet side={:bottom} aria-label="The tasting" on.close={play.stop_watching()}>
    <div class="watched">
      <Scene/>
      <h2>
        if play.verdict is some(verdict) {
          "{report(verdict)}, leaving {@left}"
        } else {
          "{@left} could be hers"
        }
      </h2>
      <svg class="copy" viewBox="0 0 {side} {side}" role="img" aria-label="A copy of the chart">
        <Axes dish={play.dish}/>
        <Trays grid={Grid { most: play.dish.most }} chart={play.chart} pair={play.pair}/>
      </svg>
      <button class="primary" on.click={play.stop_watching()}>"Back to the bowls"</button>
    </div>
  </dialog.Sheet>
}
