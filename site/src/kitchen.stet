// The side of the page where the player mixes and bakes.
import icons { Icon }
import ./bowls
import ./game { Refusal }
import ./kitchen_words {
  Notice, go_easy_on, longest_advice, longest_notice, longest_report, report_spared,
}
import ./mixer { Mixer }
import ./moves
import ./pencil
import ./play
import ./recipe { Ingredient }
import ./scene { Scene }
import ./tasting { Verdict }
import ./thrift

// Each `data-longest` keeps room for words that change, as kitchen_words.stet explains.
pub view Kitchen() {
  <section class="kitchen panel" aria-label="The kitchen">
    <Scene/>
    <Mixer/>
    <div class="aunt" role="status" data-longest="Aunt Ida: {longest_advice}">
      if bowls.hold_her_pair {
        <p><b>"Aunt Ida: "</b> {go_easy_on(play.dish, scarcest())}</p>
      }
    </div>
    <div class="outlook" data-longest={longest_notice}>
      if bowls.refusal is some(refusal) {
        <p class="notice">{notice_for(refusal).words(play.dish, moves.can_shop)}</p>
      } else {
        <div class="prospects">
          <Forecast/>
          <p class="caution" role="status">
            if thrift.may_not_last(play.game, bowls.pair) {
              "The pantry may not last. Go easy on the {play.dish.word_for(scarcest())}."
            }
          </p>
        </div>
      }
    </div>
    <div class="spared" role="status" data-longest={longest_report}>
      if bowls.spared is some(handfuls) { <p>{report_spared(handfuls)}</p> }
    </div>
    <footer>
      <button
        class.primary={not play.is_tasting_over}
        disabled={bowls.refusal is not none or moves.bake.running}
        on.click={moves.bake()}
      >
        <Icon name={icons.flame}/>
        "Bake both"
      </button>
      <button disabled={not bowls.can_use_less} on.click={bowls.use_less()}>
        <Icon name={icons.scale}/>
        "Use less"
      </button>
      <button disabled={play.is_tasting_over or moves.bake.running} on.click={moves.phone_aunt()}>
        <Icon name={icons.phone} class="wide-only"/>
        "Phone Aunt Ida"
      </button>
      <button disabled={not moves.can_shop} on.click={moves.go_to_shop()}>
        <Icon name={icons.shopping_basket} class="wide-only"/>
        "Go to the shop"
      </button>
      <button
        class.primary={play.is_tasting_over}
        disabled={moves.bake.running}
        on.click={pencil.open_card()}
      >
        <Icon name={icons.pen_line} class="wide-only"/>
        "Write the card"
      </button>
    </footer>
  </section>
}

fn scarcest() -> Ingredient { thrift.emptiest(play.game, bowls.pair) }

// This is also the key to the chart's colors.
view Forecast() {
  live forecast = bowls.pair.forecast(play.chart)

  <div class="shares" aria-hidden="true">
    for verdict in Verdict.all {
      <span class={verdict.name} style.flex-grow={@forecast.after(verdict)}></span>
    }
  </div>
  <ul class="forecast" aria-label="How many recipes each verdict would leave">
    for verdict in Verdict.all {
      left = @forecast.after(verdict)
      <li class={verdict.name}>
        if left == 0 {
          "{outcome(verdict)} can’t happen"
        } else {
          "{outcome(verdict)} leaves " <b>{left.with_commas()}</b>
        }
      </li>
    }
  </ul>
}

table outcome(verdict: Verdict) -> Str {
  :blue => "Blue"
  :tie  => "A tie"
  :red  => "Red"
}

// Why this pair was refused is said last. It matters less than that no other pair would do either,
// or that it's the one that he has just tasted.
fn notice_for(refusal: Refusal) -> Notice {
  if play.chart.size == 1 { return :one_recipe_left }
  if play.game.is_pantry_bare() { return :pantry_bare }
  if play.is_tasting_over { return :pantry_too_low }
  if bowls.verdict is not none { return :just_tasted(play.chart.size) }
  :refused(refusal)
}
