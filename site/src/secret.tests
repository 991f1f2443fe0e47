test "any recipe of a dish can be the secret" {
  set_time_limit(120s)
  dish = each(Dish.crumble, Dish.cobbler, Dish.pudding)
  recipes = all_within(dish.most)
  expect Set.of(List.filled_by(20 * recipes.size, _ => choose(dish))) == Set.of(recipes)
}
