import ./samples { about, least, pair_of, played, uneven }

test "lessons are ranked by the share that they ruled out, and not by the number" {
  pairs = [pair_of(1111, 2111), about(:rich), about(:sweet), about(:fruit)]
  learned = lessons(played(:crumble, uneven, pairs))
  expect learned.map(it => (it.before, it.after)) == [(256, 192), (192, 48), (48, 12), (12, 6)]
  expect learned.map(it => it.percent_ruled_out()) == [25, 75, 75, 50]
  expect ranked(learned).map(it => it.number) == [2, 3, 4, 1]
}

expect ranked(lessons(Game(:crumble, least))).is_empty()

const any_tasting = Tasting { pair: pair_of(1111, 2111), verdict: :blue }

fn lesson_of(number: Int, before: Size, after: Size) -> Lesson {
  Lesson { number, tasting: any_tasting, before, after }
}

test "a percentage rounds down, at both ends" {
  (before, after, percent) = each((1296, 1, 99), (1296, 1295, 0), (3, 1, 66))
  expect lesson_of(1, before, after).percent_ruled_out() == percent
}

test "equal shares keep their order, and shares that only round alike don't count as equal" {
  learned = [
    lesson_of(1, 1200, 400), lesson_of(2, 400, 133), lesson_of(3, 133, 9), lesson_of(4, 9, 3),
  ]
  expect learned.map(it => it.percent_ruled_out()) == [66, 66, 93, 66]
  expect ranked(learned).map(it => it.number) == [3, 2, 1, 4]
}
