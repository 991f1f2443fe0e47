// These count letters. That the longest words fit their room in pixels is tested in fit.tests.

test "no advice is longer than the longest" (dish: Dish, jar: Ingredient) {
  expect go_easy_on(dish, jar).char_count() <= longest_advice.char_count()
}

test "no report from Use less is longer than the longest" {
  // Two bowls hold from 8 to 48 handfuls.
  expect report_spared(each(0..=40)).char_count() <= longest_report.char_count()
}

// The notices are generated, so this tries any case that's added.
test "no notice is longer than the longest" (notice: Notice, dish: Dish, can_shop: Bool) {
  expect notice.words(dish, can_shop).char_count() <= longest_notice.char_count()
}
