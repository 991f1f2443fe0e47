import icons { Icon }
import widgets/dialog
import widgets/toasts
import ./advice
import ./card { RecipeCard }
import ./chart { Chart }
import ./draft { Draft }
import ./help { Help }
import ./kitchen { Kitchen }
import ./menu { Menu }
import ./moves
import ./notebook { Notebook }
import ./pencil
import ./play
import ./progress
import ./question
import ./review { Review }
import ./secret
import ./sheet { TastingSheet }

// These cover every handler, action and task, including any that's added later. What's saved is
// only changed by a move, or by choosing a dish.
claim never uses Storage.set except [play.make, play.start]

claim never uses play.make except [
  moves.bake,
  moves.take_advice,
  moves.go_to_shop,
  moves.take_back,
  moves.write_card,
]

claim never uses play.start except [menu.Choice]
claim never uses progress.Progress.start except [play.start]

// Only the slot makes a Progress, so no handler can swap the saved one for a blank.
claim never uses progress.Progress.new except [play.saved]
claim never uses progress.Progress.from_parts except [play.saved]

// There's one card to a game, so only its own button may write it.
claim never uses moves.write_card except [draft.Ink]
claim never uses pencil.recipe_to_ink except [moves.write_card]

claim before play.make(_, move) {
  if move is :write_card(guess) { pencil.recipe_to_ink returned some(guess) }
}

// No control can change the secret of a game that hasn't been saved yet.
claim never uses secret.renew_first_game except [play.catch_up]

// Aunt Ida is only heard through the function that notes her help.
claim never uses advice.suggest except [moves.take_advice]

// A game only gets her help if it has had it already, or the player has just agreed in that game.
claim before play.make(seen, move) {
  if move is :take_advice {
    seen.had_advice or question.agrees(seen, :help) returned true
  }
}

// Every trip needs a yes of its own, in the game that it's made in.
claim before play.make(seen, move) {
  if move is :go_to_shop { question.agrees(seen, :trip) returned true }
}

// So does taking a tasting back.
claim before play.make(seen, move) {
  if move is :take_back { question.agrees(seen, :take_back) returned true }
}

view Page() {
  var is_choosing = false
  var is_reading_help = false

  <div class="page light dish-{play.dish.name}">
    <header class="masthead">
      <hgroup>
        <h1>"Which Is More Like Hers"</h1>
        <p>
          "Grandmother measured her "
          <b>{play.dish.title}</b>
          " in handfuls, and wrote nothing down."
        </p>
      </hgroup>
      if play.is_game_dropped { <DroppedGame/> }
      <div class="row">
        <button on.click={@is_reading_help = true}>
          <Icon name={icons.book_open}/>"How to play"
        </button>
        <button class.primary={play.game.card is not none} on.click={@is_choosing = true}>
          <Icon name={icons.cooking_pot}/>
          "Another recipe"
        </button>
      </div>
    </header>
    <main>
      if play.game.card is some(written) and play.game.revealed() is some(hers) {
        <RecipeCard written={written} hers={hers}/>
        <Review hers={hers}/>
      } else {
        <Kitchen/>
        <Chart/>
        <Notebook/>
      }
    </main>
    if sheet.is_open { <TastingSheet/> }
    if pencil.draft is some(draft) { <Draft recipe={draft}/> }
    if @is_choosing { <Menu on.close={@is_choosing = false}/> }
    if @is_reading_help { <Help on.close={@is_reading_help = false}/> }
    <dialog.ConfirmDialog/>
    <toasts.ToastList/>
  </div>
}

view DroppedGame() {
  <div class="dropped alert warning" role="alert">
    <p>"Your saved game couldn’t be read, so this is a new one."</p>
    <button class="small" on.click={play.dismiss_dropped_game()}>"Dismiss"</button>
  </div>
}
