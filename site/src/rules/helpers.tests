import ./game { Carry, Game, Move, Points, Strokes, Tally }
import ./notation { read_yard }
import ./openings { Opening, new_game }
import ./yard { Place, highest_sky }

// Sets up a game with Clay to move. Each pair has Clay's number first, and the strokes that are
// left settle how high the sky is.
pub fn game_of(
  text: Str,
  strokes: (Strokes, Strokes) = (3, 3),
  points: (Points, Points) = (0, 0),
) -> Game {
  yard = read_yard(text, highest_sky - strokes.0 - strokes.1) else panic("not a yard")
  clay = Tally { points: points.0, strokes: strokes.0 }
  ebony = Tally { points: points.1, strokes: strokes.1 }
  Game.of(yard, :clay, clay, ebony) else panic("not a game")
}

pub fn carry(count: Int, from: Place, to: Place) -> Move { :carry(Carry { from, to, count }) }

// Plays on from an opening, with each pick choosing one of the moves, until someone wins.
pub fn game_after_picks(opening: Opening, picks: [u8]) -> Game {
  var game = new_game(opening, :clay)
  for pick in picks {
    if game.winner() is not none { break }
    moves = game.moves(game.turn)
    game = game.after(moves[Int(pick) % moves.size])
  }

  game
}
