// The side of the page where the player mixes and bakes.
import icons { Icon }
import ./bowls
import ./game { Refusal }
import ./mixer { Mixer }
import ./moves
import ./pencil
import ./play
import ./scene { Scene }
import ./tasting { Verdict }
import ./thrift

pub view Kitchen() {
  <section class="kitchen panel" aria-label="The kitchen">
    <Scene/>
    <Mixer/>
    <div class="aunt" role="status" data-longest="Aunt Ida: {go_easy_on("currants")}">
      if bowls.hold_her_pair { <p><b>"Aunt Ida: "</b> {go_easy_on(scarcest())}</p> }
    </div>
    <div class="outlook" data-longest="{too_low} {way_out(true)}">
      if bowls.refusal is some(refusal) {
        <p class="notice">{explain(refusal)}</p>
      } else {
        <div class="prospects">
          <Forecast/>
          <p class="caution" role="status">
            if thrift.may_not_last(play.game, bowls.pair) {
              "The pantry may not last. Go easy on the {scarcest()}."
            }
          </p>
        </div>
      }
    </div>
    <div class="spared" role="status" data-longest={report_spared(0)}>
      if bowls.spared is some(handfuls) { <p>{report_spared(handfuls)}</p> }
    </div>
    <footer>
      <button
        class.primary={not play.is_tasting_over}
        disabled={bowls.refusal is not none or moves.bake.running}
        on.click={moves.bake()}
      >
        <Icon name={icons.flame}/>
        "Bake both"
      </button>
      <button disabled={not bowls.can_use_less} on.click={bowls.use_less()}>
        <Icon name={icons.scale}/>
        "Use less"
      </button>
      <button disabled={play.is_tasting_over or moves.bake.running} on.click={moves.phone_aunt()}>
        <Icon name={icons.phone} class="wide-only"/>
        "Phone Aunt Ida"
      </button>
      <button disabled={not moves.can_shop} on.click={moves.go_to_shop()}>
        <Icon name={icons.shopping_basket} class="wide-only"/>
        "Go to the shop"
      </button>
      <button
        class.primary={play.is_tasting_over}
        disabled={moves.bake.running}
        on.click={pencil.open_card()}
      >
        <Icon name={icons.pen_line} class="wide-only"/>
        "Write the card"
      </button>
    </footer>
  </section>
}

fn go_easy_on(jar: Str) -> Text { "“I’d try these two, love. Go easy on the {jar}.”" }

fn report_spared(handfuls: Int) -> Text {
  if handfuls == 0 {
    return "Nothing cheaper from these jars asks the same question."
  }

  "That saves {handfuls.with_noun("handful", "handfuls")}, and asks the same question."
}

fn scarcest() -> Str { play.dish.word_for(thrift.emptiest(play.game, bowls.pair)) }

// This is also the key to the chart's colors.
view Forecast() {
  live forecast = bowls.pair.forecast(play.chart)

  <div class="shares" aria-hidden="true">
    for verdict in Verdict.all {
      <span class={verdict.name} style.flex-grow={@forecast.after(verdict)}></span>
    }
  </div>
  <ul class="forecast" aria-label="How many recipes each verdict would leave">
    for verdict in Verdict.all {
      left = @forecast.after(verdict)
      <li class={verdict.name}>
        if left == 0 {
          "{outcome(verdict)} can’t happen"
        } else {
          "{outcome(verdict)} leaves " <b>{left.with_commas()}</b>
        }
      </li>
    }
  </ul>
}

table outcome(verdict: Verdict) -> Str {
  :blue => "Blue"
  :tie  => "A tie"
  :red  => "Red"
}

const too_low = "The pantry is too low to learn any more."

fn way_out(can_shop: Bool) -> Text {
  or_shop = if can_shop { ", or go to the shop" } else { "" }
  "Write the card with your best guess{or_shop}."
}

fn explain(refusal: Refusal) -> Text {
  if play.chart.size == 1 {
    return "Only one recipe is left. It’s time to write the card."
  }

  next = way_out(moves.can_shop)
  if play.game.is_pantry_bare() { return "The pantry can’t fill two more bowls. {next}" }
  if play.is_tasting_over { return "{too_low} {next}" }

  if bowls.verdict is not none {
    return "That leaves {play.chart.size.with_commas()} recipes. Change a bowl to ask him something new."
  }

  match refusal {
    :short_of(ingredient) => {
      remedy = if moves.can_shop { " You could go to the shop." } else { "" }
      "That takes more {play.dish.word_for(ingredient)} than the pantry has.{remedy}"
    }
    :nothing_to_learn => "You already know what he’d say to these two. Change a bowl."
    :too_large => "She never used that much."
    :card_is_written => "The card is written."
  }
}
