// What the scale shows and says about a weighing.
import ../rules/duel { Duel }
import ../rules/game { Game, Move }
import ../rules/marks { Review }
import ../rules/weighing { Choice, Weighing, point_worth, win_worth }
import ../words { letter }

const steepest_tilt = 14
const slightest_tilt = 4

pub type Tilt = Int where -steepest_tilt <= it <= steepest_tilt

// Gives the beam's angle in degrees, clockwise. Building is on the left and bumping on the right.
pub fn tilt(weighing: Weighing) -> Tilt {
  build = weighing.build else return steepest_tilt
  bump = weighing.bump else return -steepest_tilt
  if bump.worth == build.worth { return 0 }
  angle = min(slightest_tilt + (bump.worth - build.worth).abs() / 10, steepest_tilt)
  if bump.worth > build.worth { angle } else { -angle }
}

pub fn worth(choice: Choice) -> Text {
  if choice.worth >= win_worth { return "wins" }
  if choice.worth <= -win_worth { return "loses" }
  if choice.worth == 0 { return "even" }
  sign = if choice.worth > 0 { "+" } else { "−" }
  "{sign}{(F64(choice.worth.abs()) / F64(point_worth)).to_fixed(2)}"
}

pub fn plan(game: Game, move: Move) -> Text {
  match move {
    :bump => "sky to {game.yard.sky + 1}"
    :carry(carry) => "{carry.count} from {letter(carry.from)} to {letter(carry.to)}"
  }
}

// Compares the move that was made in a game with the best one.
pub fn comparison(game: Game, review: Review) -> Text {
  "This move: {worth(review.made)}. Best: {plan(game, review.best.move)}, {worth(review.best)}."
}

pub fn reasoning(duel: Duel, game: Game, best: Move) -> Text {
  if game.refusal(game.turn, best) is not none { panic("the scale holds only allowed moves") }
  own = game.tally(game.turn).strokes.with_noun("stroke", "strokes")
  other = game.tally(game.turn.rival()).strokes
  choice = match best {
    :bump => "bump the sky"
    :carry(carry) => "build to {game.yard.height(carry.to) + carry.count}"
  }

  if duel.is_person(game.turn) {
    "With {own} against {other}, the scale says to {choice}."
  } else {
    "{duel.setup.opponent.title} counted {own} against your {other}, and chose to {choice}."
  }
}
