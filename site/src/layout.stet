// Where things go on the chart. Four ingredients fit on a flat page as a grid of baking trays: the
// base and the rich ingredient choose a tray, and the sweet one and the fruit a spot on that tray.

must not panic

import ./recipe { Handfuls, Recipe, all_within }
import ./tasting { Pair, Verdict }

// The chart is a square this wide, with a margin on each side for one ingredient's labels.
pub const side = 660.0
pub const margin = 44.0
const gap = 8.0
const rim = 4.0

pub data Point { x: F64, y: F64 }
pub data Line { from: Point, to: Point }

// `verdict` is what he'd say if this recipe were hers. It's none once the recipe is ruled out.
pub data Spot { recipe: Recipe, at: Point, verdict: Verdict? }
pub data Tray { corner: Point, spots: List<Spot>, cut: Line?, is_bare: Bool }

pub data Grid { most: Handfuls }

fn Grid.pitch(self) -> F64 { (side - 2.0 * margin + gap) / F64(@most) }
pub fn Grid.tray_size(self) -> F64 { @pitch() - gap }
pub fn Grid.spot_size(self) -> F64 { (@tray_size() - 2.0 * rim) / F64(@most) }

// These three work along either axis.
fn Grid.tray_edge(self, tray: Size) -> F64 { margin + F64(tray - 1) * @pitch() }
pub fn Grid.tray_middle(self, tray: Size) -> F64 { @tray_edge(tray) + @tray_size() / 2.0 }

pub fn Grid.offset(self, tray: Size, spot: F64) -> F64 {
  @tray_edge(tray) + rim + (spot - 0.5) * @spot_size()
}

pub fn Grid.place(self, recipe: Recipe) -> Point {
  Point { x: @offset(recipe.base, F64(recipe.sweet)), y: @offset(recipe.rich, F64(recipe.fruit)) }
}

// The recipe whose spot is nearest to a point, which may be off the chart.
pub fn Grid.nearest(self, point: Point) -> Recipe {
  (base, sweet) = @nearest_along(point.x)
  (rich, fruit) = @nearest_along(point.y)
  Recipe { base, rich, sweet, fruit }
}

fn Grid.nearest_along(self, offset: F64) -> (Handfuls, Handfuls) {
  tray = ((offset - margin + gap / 2.0) / @pitch()).ceil().to_int_clamped(1, @most)
  spot = ((offset - @tray_edge(tray) - rim) / @spot_size()).ceil().to_int_clamped(1, @most)
  (tray, spot)
}

// Lays out every recipe, and shows how `pair` divides the ones that are on `chart`.
pub fn Grid.trays(self, chart: [Recipe], pair: Pair) -> List<Tray> {
  // Each recipe has one spot, and a spot or a tray is only drawn as ruled out if it is.
  claim result.flat_map(tray => tray.spots.map(spot => spot.recipe)) == all_within(@most)
  claim every tray in result {
    every spot in tray.spots {
      spot.verdict == if chart.has(spot.recipe) { some(pair.verdict(spot.recipe)) } else { none }
    }
  }

  claim every tray in result {
    tray.is_bare == every spot in tray.spots { not chart.has(spot.recipe) }
  }

  possible = Set.of(chart)

  // The list runs through one tray's recipes before it starts on the next.
  recipes = all_within(@most)
  trays = recipes.chunks(@most * @most).map(on_tray => {
    (base, rich) = (on_tray[0].base, on_tray[0].rich)
    is_bare = not on_tray.any(recipe => possible.has(recipe))
    Tray {
      corner: Point { x: @tray_edge(base), y: @tray_edge(rich) },
      spots: on_tray.map(recipe => Spot {
        recipe,
        at: @place(recipe),
        verdict: if possible.has(recipe) { pair.verdict(recipe) } else { none },
      }),
      cut: if is_bare { none } else { @cut(pair, base, rich) },
      is_bare,
    }
  })

  spec pieces = recipes.chunks(@most * @most).list()
  proof flat_map_same(trays, tray => tray.spots.map(spot => spot.recipe), pieces, piece => piece)
  trays
}

// The line across one tray on which the two batches are equally close, if it crosses that tray.
fn Grid.cut(self, pair: Pair, base: Handfuls, rich: Handfuls) -> Line? {
  // Blue's lead changes by the same step from each spot to the next, so three spots give it all.
  lead = blue_lead(pair, Recipe(base, rich, 1, 1))
  across = blue_lead(pair, Recipe(base, rich, 2, 1)) - lead
  down = blue_lead(pair, Recipe(base, rich, 1, 2)) - lead

  (low, high) = (0.5, F64(@most) + 0.5)
  corners = [(low, low), (high, low), (high, high), (low, high)]
  leads = corners.map(((x, y)) => lead + across * (x - 1.0) + down * (y - 1.0))

  var crossings = List<Point>()
  for i, (x, y) in corners {
    next = (i + 1) % 4
    if (leads[i] > 0.0) == (leads[next] > 0.0) { continue }
    along = leads[i] / (leads[i] - leads[next])
    crossings.push(Point {
      x: @offset(base, x + along * (corners[next].0 - x)),
      y: @offset(rich, y + along * (corners[next].1 - y)),
    })
  }

  [from, to] = crossings else return none
  Line { from, to }
}

fn blue_lead(pair: Pair, recipe: Recipe) -> F64 {
  F64(recipe.squared_distance(pair.red) - recipe.squared_distance(pair.blue))
}
