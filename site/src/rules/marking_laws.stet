// What a player can rely on when a move is marked. These laws speak only of winning and losing, and
// not of worths. A move and the seven after it make the eight that are looked at.
import ./choosing_laws { can_force_win, worth_tells_a_forced_result }
import ./duel { Turn }
import ./game { Game, Move }
import ./marks { Mark, review }

spec fn wins(game: Game, move: Move) -> Bool {
  game.allows(game.turn, move) and can_force_win(game.after(move), game.turn, 7)
}

spec fn holds_out(game: Game, move: Move) -> Bool {
  game.allows(game.turn, move) and not can_force_win(game.after(move), game.turn.rival(), 7)
}

// Nobody is told that they should have made the very move that they did.
pub proof fn a_mark_names_another_move(turn: Turn) {
  spec found = review(turn)
  claim if found.mark is not none { found.best.move != turn.move }
}

// Nobody is blamed for a win, or for a game that was lost whatever they did. A grave mark names a
// move that would really have saved or won the game.
pub proof fn no_blame_is_unfair(turn: Turn) {
  spec game = turn.before
  spec found = review(turn)
  claim if found.mark is not none {
    not wins(game, turn.move) and holds_out(game, found.best.move)
  }

  claim if found.mark == :gave_it_away { not holds_out(game, turn.move) }
  claim if found.mark == :missed_a_win { wins(game, found.best.move) }

  worth_tells_a_forced_result(game, turn.move, 8, 7)
  worth_tells_a_forced_result(game, found.best.move, 8, 7)
}

// If any other move would have saved the game or won it, the mark says so.
pub proof fn no_grave_mistake_is_missed(turn: Turn, other: Move) {
  require turn.before.allows(turn.before.turn, other)

  spec game = turn.before
  spec mark = review(turn).mark
  claim if holds_out(game, other) and not holds_out(game, turn.move) { mark == :gave_it_away }
  claim if wins(game, other) and not wins(game, turn.move) {
    mark == if holds_out(game, turn.move) { Mark.missed_a_win } else { Mark.gave_it_away }
  }

  worth_tells_a_forced_result(game, turn.move, 8, 7)
  worth_tells_a_forced_result(game, other, 8, 7)
}
