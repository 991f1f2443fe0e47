// The questions that come before a move that costs the best score.
import widgets/dialog
import ./game { Game }

pub table Question | accept: Str         | decline: Str {
  help             | "Phone her"         | "Don’t phone"
  trip             | "Refill the jars"   | "Stay home"
  take_back        | "Yes, take it back" | "Keep it"
}

fn Question.heading(self, game: Game) -> Text {
  match self {
    :help => "Phone Aunt Ida about this {game.dish.title}?"
    :trip => "Go to the shop for this {game.dish.title}?"
    :take_back => "Take back tasting {game.tastings.size}?"
  }
}

fn Question.cost(self, game: Game) -> Text {
  match self {
    :help => "She’ll fill both bowls for you, but a game with her help sets no best score."
    :trip => {
      left = game.trips_left().with_noun("trip", "trips")
      "You have {left} left. A trip refills every jar, but a game with a trip sets no best score."
    }
    :take_back =>
      "You can take back only one tasting in a game, and the game will then set no best score."
  }
}

// Asks about the game that the player has `seen`, and waits for the answer. Claims in app.stet tie
// each move to a yes from here.
pub fn agrees(seen: Game, question: Question) -> Bool {
  claim if result { dialog.confirm(title: question.heading(seen)) returned true }

  // A destructive question starts with the focus on declining, so a second press doesn't agree.
  await dialog.confirm(
    question.heading(seen),
    detail: question.cost(seen),
    accept: question.accept,
    decline: question.decline,
    is_destructive: true,
  )
}
