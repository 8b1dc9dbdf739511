// What a game is worth, as the README gives it. None of this is ever run. The search in
// weighing.stet is proved to agree with it, so it must share no code or number with that file.
import ./game { Game, Move }
import ./yard { Player, Tower }

// Gives what a move is worth to the player who makes it, looking this many moves ahead in all.
pub spec fn worth_of(game: Game, move: Move, foresight: Int) -> Int {
  require game.allows(game.turn, move) and 1 <= foresight <= 8

  best_play(game.after(move), game.turn, foresight - 1)
}

// Gives what a game is worth to a player if both play their best for `depth` more moves. This is
// plain minimax over every carry and every stroke that either of them has left.
pub spec fn best_play(game: Game, player: Player, depth: Int) -> Int {
  require 0 <= depth <= 8
  decreases depth
  claim result.abs() <= 1000 + depth

  if game.tally(player).points == 3 { return 1000 + depth }
  if game.tally(player.rival()).points == 3 { return -1000 - depth }
  if depth == 0 { return assets(game, player) - assets(game, player.rival()) }

  worths = game.moves(game.turn).map(move => best_play(game.after(move), player, depth - 1))

  // There's always a move by the time that this is asked, as laws.stet proves.
  (if game.turn == player { worths.max() } else { worths.min() }) else 0
}

pub spec fn assets(game: Game, player: Player) -> Int {
  claim 0 <= result < 1000

  tally = game.tally(player)
  towers = game.yard.towers.sum(tower => tower_asset(tower, player, game.yard.sky, tally.strokes))
  100 * tally.points + 20 * tally.strokes + towers
}

spec fn tower_asset(tower: Tower, player: Player, sky: Int, strokes: Int) -> Int {
  if tower.size == 0 or tower[tower.size - 1].owner != player { return 0 }
  if tower.size == sky {
    return if strokes == 0 { 15 } else { 65 }
  }

  4 + 2 * tower.size
}

pub proof fn some_move_is_the_best(game: Game, player: Player, depth: Int) {
  require 1 <= depth <= 8 and any move: Move { game.allows(game.turn, move) }

  spec best = best_play(game, player, depth)
  claim any move: Move {
    game.allows(game.turn, move) and best_play(game.after(move), player, depth - 1) == best
  }

  claim every move: Move {
    if game.allows(game.turn, move) {
      worth = best_play(game.after(move), player, depth - 1)
      if game.turn == player { worth <= best } else { worth >= best }
    }
  }
}
