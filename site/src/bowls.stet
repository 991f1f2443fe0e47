// What's in the two bowls, and what has been said about it. None of this outlasts a reload.
import ./moves
import ./play
import ./recipe { Recipe }
import ./tasting { Bowl, Pair }
import ./thrift

// This asks whether she used more of the sweet ingredient than of the fruit, which is a fair first
// question, and shows that a cut can run at a slant.
const opening = Pair { blue: Recipe(1, 1, 2, 1), red: Recipe(1, 1, 1, 2) }

// This is none until a bowl is changed, and again after each tasting.
var mixed: Pair? = none

// The pair that Aunt Ida has suggested since the last tasting, if she has.
var advised: Pair? = none

// The handfuls that "Use less" has just spared, which may be 0, until the bowls or the jars change.
pub var spared: Int? = none

pub live pair = @mixed else play.game.tastings.last()?.pair else opening
pub live refusal = play.game.refusal(@pair)
pub live can_use_less = @pair.divides(play.chart) and not moves.bake.running

// What's in the bowls suits the dish, even when that has just changed.
tested claim @pair.blue.is_within(play.dish.most) and @pair.red.is_within(play.dish.most)

// His latest verdict, for as long as the bowls hold what he tasted.
pub live verdict = if @mixed is none { play.game.tastings.last()?.verdict } else { none }

pub live hold_her_pair = @advised == @pair

tested claim if @advised is not none { play.game.had_advice }

pub fn fill(bowl: Bowl, batch: Recipe) {
  if not moves.bake.running { mix(@pair.filled(bowl, batch)) }
}

pub fn mix(next: Pair) {
  if next != @pair { forget_spared() }
  @mixed = next
}

pub fn mix_as_advised(suggested: Pair) {
  mix(suggested)
  @advised = suggested
}

// Fills the bowls with the cheapest pair that asks the same question, if that costs less.
pub fn use_less() {
  claim never uses Storage.set

  if not @can_use_less { return }
  cost = @pair.cost()
  if thrift.cheapest(play.game, play.game.tastings.size, @pair) is some(cheaper) { mix(cheaper) }
  @spared = cost - @pair.cost()
}

pub fn forget_spared() { @spared = none }

// The bowls go back to the pair that he tasted last, or to the opening.
pub fn reset() {
  @mixed = none
  @advised = none
  forget_spared()
}
