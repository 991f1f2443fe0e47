// What's in the four jars at one moment, and which pairs they can fill.
import ./recipe { Ingredient }
import ./tasting { Pair }

pub data Pantry { base: Size, rich: Size, sweet: Size, fruit: Size }

// The handfuls that are left in one jar.
pub fn Pantry.left(self, ingredient: Ingredient) -> Size {
  claim result == [@base, @rich, @sweet, @fruit][Int(ingredient)]

  match ingredient {
    :base => @base
    :rich => @rich
    :sweet => @sweet
    :fruit => @fruit
  }
}

// The first jar that has too little for both bowls, if any has. A search may ask this of a million
// pairs, so it has no loop.
pub fn Pantry.short_of(self, pair: Pair) -> Ingredient? {
  claim result == Ingredient.all.first_where(it => pair.needs(it) > @left(it))

  if pair.blue.base + pair.red.base > @base { return :base }
  if pair.blue.rich + pair.red.rich > @rich { return :rich }
  if pair.blue.sweet + pair.red.sweet > @sweet { return :sweet }
  if pair.blue.fruit + pair.red.fruit > @fruit { return :fruit }
  none
}

pub fn Pantry.can_fill(self, pair: Pair) -> Bool {
  claim result == every it: Ingredient { pair.blue.amount(it) + pair.red.amount(it) <= @left(it) }

  @short_of(pair) is none
}
