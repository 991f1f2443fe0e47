import ./dish { Dish }
import ./recipe { Ingredient }
import ./tasting { Bowl, Pair }

// What was in one bowl. The amounts that the other bowl didn't share stand out, since they're what
// the tasting asked about.
pub view Batch(dish: Dish, pair: Pair, bowl: Bowl) {
  <span>
    for it in Ingredient.all {
      if it != :base { ", " }
      <span class="amount" class.differs={pair.blue.amount(it) != pair.red.amount(it)}>
        "{dish.word_for(it)} {pair.batch(bowl).amount(it)}"
      </span>
    }
  </span>
}
