// The two bowls' amounts, with the pantry between them.
import ./bowls
import ./moves
import ./play
import ./recipe { Ingredient }
import ./scoops { Scoops }
import ./tasting { Bowl }
import ./words { capitalized }

pub view Mixer() {
  <fieldset class="mixer" aria-label="Handfuls in each bowl" disabled={moves.bake.running}>
    <div class="shelf">
      <h2 class="blue">{Bowl.blue.title}</h2>
      <h2 class="pantry">"Pantry"</h2>
      <h2 class="red">{Bowl.red.title}</h2>
    </div>
    for ingredient in Ingredient.all {
      <div class="shelf">
        <Amount bowl={:blue} ingredient={ingredient}/>
        <Jar ingredient={ingredient}/>
        <Amount bowl={:red} ingredient={ingredient}/>
      </div>
    }
  </fieldset>
}

view Amount(bowl: Bowl, ingredient: Ingredient) {
  live batch = bowls.pair.batch(bowl)

  <div class={bowl.name}>
    <Scoops
      vessel={bowl.title}
      dish={play.dish}
      ingredient={ingredient}
      amount={@batch.amount(ingredient)}
      on.choose={bowls.fill(bowl, @batch.changed(ingredient, value))}
    />
  </div>
}

// The pale band at the top of a jar is what the next tasting would take.
view Jar(ingredient: Ingredient) {
  live left = play.game.pantry().left(ingredient)
  live needs = if bowls.verdict is none { bowls.pair.needs(ingredient) } else { 0 }

  <div class="jar food-{ingredient.name}" class.short={@needs > @left}>
    <div class="glass" aria-hidden="true">
      <div class="level taking" style.height="{percent_full(@left)}%"></div>
      <div class="level staying" style.height="{percent_full(max(@left - @needs, 0))}%"></div>
    </div>
    <p>
      <b>{capitalized(play.dish.word_for(ingredient))}</b>
      <small>
        <span class="left">"{@left} left"</span>
        if @needs > 0 { <span class="needs">"uses {@needs}"</span> }
      </small>
    </p>
  </div>
}

fn percent_full(handfuls: Int) -> Int { 100 * handfuls / play.dish.stock }
