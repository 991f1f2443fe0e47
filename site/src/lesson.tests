import ./recipe { Recipe }
import ./tasting { Pair }

test "lessons are ranked by the share that they ruled out, and not by the number" {
  var game = Game(:crumble, Recipe(4, 2, 1, 3))
  for red in [Recipe(2, 1, 1, 1), Recipe(1, 3, 1, 1), Recipe(1, 1, 3, 1), Recipe(1, 1, 1, 3)] {
    expect game.taste(Pair { blue: Recipe(1, 1, 1, 1), red })
  }

  learned = lessons(game)
  expect learned.map(it => (it.before, it.after)) == [(256, 192), (192, 48), (48, 12), (12, 6)]
  expect learned.map(it => it.percent_ruled_out()) == [25, 75, 75, 50]
  expect ranked(learned).map(it => it.number) == [2, 3, 4, 1]
}

expect ranked(lessons(Game(:crumble, Recipe(1, 1, 1, 1)))).is_empty()
