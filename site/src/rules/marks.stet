// Compares a move that was made with the best one, and marks it if it was a mistake.
import ./best_play { worth_of }
import ./duel { Turn }
import ./game { Move }
import ./weighing { Choice, Weighing, Worth, hint_foresight, weigh, weigh_move, win_worth }

const least_slip = 50

pub table Mark | title: Str {
  gave_it_away | "Gave the game away"
  missed_a_win | "Missed a sure win"
  slip         | "Slip"
}

pub data Review { weighing: Weighing, made: Choice, best: Choice, mark: Mark? }

pub fn review(turn: Turn) -> Review {
  claim never panics except ["deep recursion"]
  claim terminates

  spec game = turn.before
  claim result.weighing == weigh(game, 8, 0) and result.weighing.best() == result.best
  claim result.made.move == turn.move and result.made.worth == worth_of(game, turn.move, 8)

  // The move that's named as the best was allowed there, and none was worth more.
  claim game.allows(game.turn, result.best.move)
  claim result.best.worth == worth_of(game, result.best.move, 8)
  claim every other: Move {
    if game.allows(game.turn, other) { worth_of(game, other, 8) <= result.best.worth }
  }

  claim is_due(result.mark, result.made.worth, result.best.worth)

  weighing = weigh(turn.before, hint_foresight, luck: 0)
  best = weighing.best() else panic("a move was made, so there's a best one")

  // Only a carry that isn't in a pan needs a search of its own.
  in_pan = if turn.move == :bump { weighing.bump } else { weighing.build }
  made = if in_pan is some(choice) and choice.move == turn.move {
    choice
  } else {
    weigh_move(turn.before, turn.move, hint_foresight)
  }

  Review { weighing, made, best, mark: mark_for(made.worth, best.worth) }
}

fn mark_for(made: Worth, best: Worth) -> Mark? {
  if made <= -win_worth and best > -win_worth { return :gave_it_away }
  if best >= win_worth and made < win_worth { return :missed_a_win }
  is_undecided = made.abs() < win_worth and best.abs() < win_worth
  if is_undecided and best - made >= least_slip { :slip } else { none }
}

// This is the rule as the README gives it, and the code above is proved to agree with it.
spec fn is_due(mark: Mark?, made: Int, best: Int) -> Bool {
  (wins, loses, best_wins, best_loses) = (made >= 1000, made <= -1000, best >= 1000, best <= -1000)
  fits_first = loses and not best_loses
  fits_second = best_wins and not wins
  fits_third = not (wins or loses or best_wins or best_loses) and made <= best - 50
  match mark {
    some(:gave_it_away) => fits_first
    some(:missed_a_win) => fits_second and not fits_first
    some(:slip) => fits_third and not (fits_first or fits_second)
    none => not (fits_first or fits_second or fits_third)
  }
}
