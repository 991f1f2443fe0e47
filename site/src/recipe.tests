test "each recipe is listed once" {
  most: Handfuls = each(1, 4, 5, 6)
  recipes = all_within(most)
  expect recipes.size == most * most * most * most
  expect Set.of(recipes).size == recipes.size
}

expect Recipe(1, 2, 3, 4).squared_distance(Recipe(2, 4, 6, 4)) == 14
expect Recipe(1, 2, 3, 4).changed(:sweet, 6) == Recipe(1, 2, 6, 4)
