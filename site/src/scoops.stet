import ./dish { Dish }
import ./recipe { Handfuls, Ingredient }

// A row of heaps for choosing how many handfuls of one ingredient go into `vessel`.
// With `autofocus`, the chosen heap has the focus when the row appears.
pub view Scoops(
  vessel: Str,
  dish: Dish,
  ingredient: Ingredient,
  amount: Handfuls,
  on.choose: Handfuls,
  autofocus: Bool = false,
) {
  // This doesn't follow `amount`, or the row would take the focus again whenever that changed.
  var first_amount = amount
  word = dish.word_for(ingredient)

  <div class="scoops food-{ingredient.name}" role="radiogroup" aria-label="{vessel}: {word}">
    for count in 1..=dish.most {
      <label class.taken={count <= amount}>
        <input
          type="radio"
          name="scoops-{vessel}-{word}"
          aria-label="{vessel}: {count} {word}"
          checked={count == amount}
          autofocus={autofocus and count == @first_amount}
          on.change={on.choose(count)}
        />
        <span aria-hidden="true">{count}</span>
      </label>
    }
  </div>
}
