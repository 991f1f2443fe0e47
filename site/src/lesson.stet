// What each tasting taught.
import ./game { Game }
import ./tasting { Tasting }

// `before` and `after` count the recipes on the chart. The first tasting is number 1.
pub data Lesson { key number: Int, tasting: Tasting, before: Size, after: Size }
  where before >= 1 and after >= 1

// Lists the lessons in the order that they were learned.
pub fn lessons(game: Game) -> List<Lesson> {
  claim result.size == game.tastings.size
  claim every i, lesson in result {
    lesson.number == i + 1
      and lesson.tasting == game.tastings[i]
      and lesson.before == game.chart_after(i).size
      and lesson.after == game.chart_after(i + 1).size
  }

  List.filled_by(game.tastings.size, i => Lesson {
    number: i + 1,
    tasting: game.tastings[i],
    before: game.chart_after(i).size,
    after: game.chart_after(i + 1).size,
  })
}

// This rounds down, so that it never says 100 while her recipe is still there.
pub fn Lesson.percent_ruled_out(self) -> Int {
  claim result < 100

  100 * (@before - @after) / @before
}

// Tastings are compared by the share of the chart that they left. Comparing how many recipes they
// ruled out would nearly always favor the first.
pub fn Lesson.taught_more_than(self, other: Lesson) -> Bool {
  @after * other.before < other.after * @before
}

// Puts the lessons that taught the most first. Equal ones keep their order.
pub fn ranked(all: [Lesson]) -> List<Lesson> {
  claim is_permutation(result, all)
  claim every i in 1..result.size {
    result[i - 1].after * result[i].before <= result[i].after * result[i - 1].before
  }

  var sorted = List<Lesson>()
  for lesson in all {
    invariant every i in 1..sorted.size { not sorted[i].taught_more_than(sorted[i - 1]) }

    place = sorted.find_where(other => lesson.taught_more_than(other)) else sorted.size
    sorted.insert(place, lesson)
  }

  sorted
}
