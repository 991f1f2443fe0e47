import ./samples { pair_of }

const jars = Pantry { base: 2, rich: 3, sweet: 4, fruit: 5 }

expect Ingredient.all.map(it => jars.left(it)) == [2, 3, 4, 5]

test "a pair may take the last handful of every jar, and the first jar that's short is named" {
  expect jars.can_fill(pair_of(1123, 1222)) and jars.short_of(pair_of(1123, 1222)) is none
  expect not jars.can_fill(pair_of(1123, 1223)) and jars.short_of(pair_of(1123, 1223)) == :fruit
  expect jars.short_of(pair_of(1333, 1333)) == :rich
}
