// The chart's drawing: its trays of dots, and the labels around them.
import ./dish { Dish }
import ./layout { Grid, margin, side }
import ./recipe { Recipe }
import ./tasting { Pair, Verdict }

// With an `outcome`, the dots that it cut away are faint.
pub view Trays(grid: Grid, chart: List<Recipe>, pair: Pair, outcome: Verdict? = none) {
  live trays = grid.trays(chart, pair)
  live size = grid.tray_size()
  live radius = grid.spot_size() * 0.36

  <g class="trays">
    for i, tray in @trays key i {
      is_lost = outcome is not none and not tray.spots.any(spot => spot.verdict == outcome)
      <g class="tray" class.bare={tray.is_bare} class.lost={is_lost and not tray.is_bare}>
        <rect x={tray.corner.x} y={tray.corner.y} width={@size} height={@size} rx="8"/>
        if tray.cut is some(cut) {
          <line class="cut" x1={cut.from.x} y1={cut.from.y} x2={cut.to.x} y2={cut.to.y}/>
        }
        for j, spot in tray.spots key j {
          // Past tastings leave out the crumbs, of which a full notebook would have thousands.
          if outcome is not none and spot.verdict is none { continue }
          <circle
            class="spot {spot.verdict?.name else "gone"}"
            class.lost={outcome is not none and spot.verdict != outcome}
            cx={spot.at.x}
            cy={spot.at.y}
            r={@radius}
          />
        }
      </g>
    }
  </g>
}

// Each of the four sides measures one ingredient.
pub view Axes(dish: Dish) {
  live grid = Grid { most: dish.most }
  middle = side / 2.0

  <g class="axes">
    <text class="name" x={middle} y="9">{dish.word_for(:base)}</text>
    <text class="name" transform="translate(9 {middle}) rotate(-90)">{dish.word_for(:rich)}</text>
    <text class="name" x={middle} y={side - 9.0}>{dish.word_for(:sweet)}</text>
    <text class="name" transform="translate({side - 9.0} {middle}) rotate(90)">
      {dish.word_for(:fruit)}
    </text>
    for tray in 1..=dish.most {
      <text class="major" x={@grid.tray_middle(tray)} y={margin - 13.0}>{tray}</text>
      <text class="major" x={margin - 13.0} y={@grid.tray_middle(tray)}>{tray}</text>
      for spot in 1..=dish.most {
        offset = @grid.offset(tray, F64(spot))
        <text class="minor" x={offset} y={side - margin + 12.0}>{spot}</text>
        <text class="minor" x={side - margin + 12.0} y={offset}>{spot}</text>
      }
    }
  </g>
}
