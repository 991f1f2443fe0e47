// What each tasting taught.

must not panic

import ./game { Game, cuts_as_forecast }
import ./tasting { Tasting }

// `before` and `after` count the recipes on the chart. The first tasting is number 1.
pub data Lesson { key number: Int, tasting: Tasting, before: Size, after: Size }
  where before >= 1 and after >= 1

// Lists the lessons in the order that they were learned.
pub fn lessons(game: Game) -> List<Lesson> {
  claim result.size == game.tastings.size
  claim every i, lesson in result {
    lesson.number == i + 1
      and lesson.tasting == game.tastings[i]
      and lesson.before == game.chart_after(i).size
      and lesson.after == game.chart_after(i + 1).size
  }

  // Every tasting ruled something out.
  claim every lesson in result { lesson.after < lesson.before }

  prove every i in 0..game.tastings.size {
    game.chart_after(i + 1).size < game.chart_after(i).size
  } by {
    cuts_as_forecast(game, i)
  }

  List.filled_by(game.tastings.size, i => Lesson {
    number: i + 1,
    tasting: game.tastings[i],
    before: game.chart_after(i).size,
    after: game.chart_after(i + 1).size,
  })
}

// This rounds down, so that it never says 100 while her recipe is still there.
pub fn Lesson.percent_ruled_out(self) -> Int {
  claim result < 100
  claim if @after <= @before {
    result * @before <= 100 * (@before - @after) < (result + 1) * @before
  }

  100 * (@before - @after) / @before
}

// Tastings are compared by the share of the chart that they left. Comparing how many recipes they
// ruled out would nearly always favor the first.
pub fn Lesson.taught_more_than(self, other: Lesson) -> Bool {
  i128(@after) * other.before < i128(other.after) * @before
}

// These say what the ranking goes by, apart from the code that compares two lessons.
spec fn ruled_out_more(one: Lesson, other: Lesson) -> Bool {
  (one.before - one.after) * other.before > (other.before - other.after) * one.before
}

spec fn are_equal(one: Lesson, other: Lesson) -> Bool {
  not ruled_out_more(one, other) and not ruled_out_more(other, one)
}

// Puts the lessons that taught the most first. Equal ones keep their order.
pub fn ranked(all: [Lesson]) -> List<Lesson> {
  claim is_permutation(result, all)
  claim every later in 0..result.size {
    every earlier in 0..later { not ruled_out_more(result[later], result[earlier]) }
  }

  claim every lesson: Lesson {
    result.filter(it => are_equal(it, lesson)) == all.filter(it => are_equal(it, lesson))
  }

  var sorted = List<Lesson>()
  for done, lesson in all {
    invariant every later in 0..sorted.size {
      every earlier in 0..later { not ruled_out_more(sorted[later], sorted[earlier]) }
    }

    // The lessons of any one share are in the order that they came in.
    invariant every one: Lesson {
      sorted.filter(it => are_equal(it, one)) == all[..done].filter(it => are_equal(it, one))
    }

    place = sorted.find_where(other => lesson.taught_more_than(other)) else sorted.size
    prove every later in sorted[place..] { ruled_out_more(lesson, later) }
    prove every one: Lesson {
      (sorted[..place] + [lesson] + sorted[place..]).filter(it => are_equal(it, one))
        == (sorted + [lesson]).filter(it => are_equal(it, one))
    } by {
      passes_no_equal(sorted[..place], lesson, sorted[place..], one)
    }

    sorted.insert(place, lesson)
  }

  sorted
}

// A lesson that only goes ahead of worse ones is still behind all of its equals.
proof fn passes_no_equal(ahead: [Lesson], lesson: Lesson, behind: [Lesson], one: Lesson) {
  require every later in behind { ruled_out_more(lesson, later) }
  claim (ahead + [lesson] + behind).filter(it => are_equal(it, one))
    == (ahead + behind + [lesson]).filter(it => are_equal(it, one))

  if are_equal(lesson, one) {
    prove every later in behind { not are_equal(later, one) }
    filter_none(behind, it => are_equal(it, one))
  }
}
