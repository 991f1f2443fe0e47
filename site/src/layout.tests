import ./samples { pair_of }

test "every recipe has a spot of its own, on the right tray" {
  grid = Grid { most: each(4, 5, 6) }
  trays = grid.trays([], pair_of(1111, 2111))
  var places = Set<Text>()
  for tray in trays {
    for spot in tray.spots {
      expect 0.0 < spot.at.x - tray.corner.x < grid.tray_size()
      expect 0.0 < spot.at.y - tray.corner.y < grid.tray_size()
      places.add("{spot.at.x} {spot.at.y}")
    }
  }

  expect places.size == all_within(grid.most).size
}

// This is positive on one side of the line, and negative on the other.
fn side_of(line: Line, at: Point) -> F64 {
  (line.to.x - line.from.x) * (at.y - line.from.y)
    - (line.to.y - line.from.y) * (at.x - line.from.x)
}

test "a tray's cut runs between blue and red, and through the ties" (pair: Pair) {
  set_time_limit(120s)
  for tray in Grid { most: 6 }.trays(all_within(6), pair) {
    cut = tray.cut else {
      expect tray.spots.all(spot => spot.verdict == tray.spots[0].verdict)
      continue
    }

    var blue_sides = Set<Bool>()
    for spot in tray.spots {
      offset = side_of(cut, spot.at)
      if spot.verdict == some(:tie) {
        expect offset.abs() < 0.001
      } else {
        blue_sides.add((offset > 0.0) == (spot.verdict == some(:blue)))
      }
    }

    expect blue_sides.size == 1
  }
}

test "a point on or near a spot finds that spot's recipe" {
  grid = Grid { most: each(4, 5, 6) }
  nudge = each(-0.45, 0.0, 0.45) * grid.spot_size()
  for recipe in all_within(grid.most) {
    at = grid.place(recipe)
    expect grid.nearest(Point { x: at.x + nudge, y: at.y - nudge }) == recipe
  }
}

expect Grid { most: 4 }.nearest(Point { x: -500.0, y: 9000.0 }) == Recipe(1, 4, 1, 4)
