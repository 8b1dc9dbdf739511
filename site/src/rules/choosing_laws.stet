// What a player can rely on when the scale chooses a move, for the opponent or as a hint. These
// laws speak only of winning and losing, and not of what a tower or a stroke is said to be worth.
import ./best_play { best_play, some_move_is_the_best, worth_of }
import ./game { Game, Move }
import ./laws { whoever_is_next_can_move }
import ./weighing { Foresight, weigh }
import ./yard { Player }

// Whether a player can be sure of winning within this many moves, counting both players'. Either
// may carry, or spend any stroke that they have left.
pub spec fn can_force_win(game: Game, player: Player, within: Int) -> Bool {
  decreases within

  if game.winner() is some(winner) { return winner == player }
  if within <= 0 { return false }
  if game.turn == player {
    any move: Move {
      game.allows(game.turn, move) and can_force_win(game.after(move), player, within - 1)
    }
  } else {
    every move: Move {
      if game.allows(game.turn, move) { can_force_win(game.after(move), player, within - 1) }
    }
  }
}

// If some move is sure to win within a number of moves that it can see, so is the chosen one.
pub proof fn it_never_misses_a_win(
  game: Game,
  foresight: Foresight,
  luck: Size,
  other: Move,
  within: Int,
) {
  require game.allows(game.turn, other) and 0 <= within < foresight
  require can_force_win(game.after(other), game.turn, within)

  spec chosen = weigh(game, foresight, luck).best()
  claim chosen is some(best) and can_force_win(game.after(best.move), game.turn, within)

  worth_tells_a_forced_result(game, other, foresight, within)
  if chosen is some(best) {
    worth_tells_a_forced_result(game, best.move, foresight, within)
  }
}

// If some move keeps the rival from a sure win within a number of moves that it can see, so does
// the chosen one. So it doesn't build to a height at which the rival's strokes would beat it.
pub proof fn it_never_walks_into_a_loss(
  game: Game,
  foresight: Foresight,
  luck: Size,
  other: Move,
  within: Int,
) {
  require game.allows(game.turn, other) and 0 <= within < foresight
  require not can_force_win(game.after(other), game.turn.rival(), within)

  spec chosen = weigh(game, foresight, luck).best()
  claim chosen is some(best) and not can_force_win(game.after(best.move), game.turn.rival(), within)

  worth_tells_a_forced_result(game, other, foresight, within)
  if chosen is some(best) {
    worth_tells_a_forced_result(game, best.move, foresight, within)
  }
}

// The scale says "wins" for a worth of 1000 or more, and "loses" for -1000 or less.
pub proof fn worth_tells_a_forced_result(
  game: Game,
  move: Move,
  foresight: Foresight,
  within: Int,
) {
  require game.allows(game.turn, move) and 0 <= within < foresight

  spec worth = worth_of(game, move, foresight)
  spec spare = foresight - 1 - within
  claim (worth >= 1000 + spare) == can_force_win(game.after(move), game.turn, within)
  claim (worth <= -1000 - spare) == can_force_win(game.after(move), game.turn.rival(), within)

  whoever_is_next_can_move(game, move)
  best_play_finds_forced_results(game.after(move), game.turn, foresight - 1, within)
}

proof fn best_play_finds_forced_results(game: Game, player: Player, depth: Int, within: Int) {
  require 0 <= within <= depth <= 8
  require game.winner() is not none or any move: Move { game.allows(game.turn, move) }
  decreases depth

  spec worth = best_play(game, player, depth)
  claim (worth >= 1000 + depth - within) == can_force_win(game, player, within)
  claim (worth <= -1000 - depth + within) == can_force_win(game, player.rival(), within)

  if game.winner() is none and depth > 0 {
    some_move_is_the_best(game, player, depth)
    if within > 0 {
      prove every move: Move {
        if game.allows(game.turn, move) {
          next = game.after(move)
          ahead = best_play(next, player, depth - 1)
          (ahead >= 1000 + depth - within) == can_force_win(next, player, within - 1)
            and (ahead <= -1000 - depth + within) == can_force_win(next, player.rival(), within - 1)
        }
      } by {
        whoever_is_next_can_move(game, move)
        best_play_finds_forced_results(game.after(move), player, depth - 1, within - 1)
      }
    }
  }
}
