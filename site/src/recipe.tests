test "each recipe is listed once" {
  most: Handfuls = each(1, 4, 5, 6)
  recipes = all_within(most)
  expect recipes.size == most * most * most * most
  expect Set.of(recipes).size == recipes.size
}

// The chart's trays are cut from this list, so its order matters.
test "recipes are listed in the order of their four amounts" {
  most: Handfuls = each(1, 4, 5, 6)
  var expected = List<Recipe>()
  for base in 1..=most {
    for rich in 1..=most {
      for sweet in 1..=most {
        for fruit in 1..=most { expected.push(Recipe { base, rich, sweet, fruit }) }
      }
    }
  }

  expect all_within(most) == expected
}

expect Recipe(1, 2, 3, 4).squared_distance(Recipe(2, 4, 6, 4)) == 14
expect Recipe(1, 2, 3, 4).changed(:sweet, 6) == Recipe(1, 2, 6, 4)
