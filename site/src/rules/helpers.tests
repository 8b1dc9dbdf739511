import ./duel { Duel, Opponent, Setup }
import ./game { Carry, Game, Move, Points, Strokes, Tally }
import ./notation { read_yard }
import ./openings { Opening, new_game }
import ./yard { Place, Player, highest_sky }

// Sets up a game with Clay to move. Each pair has Clay's number first, and the strokes that are
// left settle how high the sky is.
pub fn game_of(
  text: Str,
  strokes: (Strokes, Strokes) = (3, 3),
  points: (Points, Points) = (0, 0),
) -> Game {
  yard = read_yard(text, highest_sky - strokes.0 - strokes.1) else panic("not a yard")
  clay = Tally { points: points.0, strokes: strokes.0 }
  ebony = Tally { points: points.1, strokes: strokes.1 }
  Game.of(yard, :clay, clay, ebony) else panic("not a game")
}

pub fn carry(count: Int, from: Place, to: Place) -> Move { :carry(Carry { from, to, count }) }

// Plays on from an opening, with each pick choosing one of the moves, until someone wins.
pub fn game_after_picks(opening: Opening, picks: [u8]) -> Game {
  var game = new_game(opening, :clay)
  for pick in picks {
    if game.winner() is not none { break }
    moves = game.moves(game.turn)
    game = game.after(moves[Int(pick) % moves.size])
  }

  game
}

// Reads moves such as "2 FG, bump", where the first carries 2 from F to G.
pub fn moves_in(text: Str) -> List<Move> { text.split(',').list().map(read_move) }

fn read_move(text: Str) -> Move {
  [count, places] = text.words().list() else return :bump
  carry(count.to_int() else panic("not a count"), Int(places[0] - 'A'), Int(places[1] - 'A'))
}

pub fn duel_from(
  opponent: Opponent,
  opening: Opening,
  moves: Str,
  starter: Player = :clay,
) -> Duel {
  setup = Setup { opponent, opening, starter }
  Duel.replay(setup, moves_in(moves)) else panic("a move was refused")
}

// These are three finished games. Kofi wins K, and F and G are between friends.
pub fn game_k() -> Duel { duel_from(:kofi, 3, "1 GF, 1 EF, 1 GF, 1 EF, 1 GF, 1 EF") }

pub fn game_f() -> Duel {
  duel_from(:friend, 5, "2 FG, 1 EG, 2 HG, 2 GF, 1 DE, bump, 3 EC, 2 CD, 1 ED")
}

pub fn game_g() -> Duel {
  duel_from(:friend, 0, "2 AB, 1 DC, 2 BC, 2 HG, bump, 2 FG, 1 FG, 2 HG, 1 ED, 1 HG, 1 DF, 2 GF")
}

// These two are under way. P is between friends, and Kofi started Q.
pub fn game_p() -> Duel { duel_from(:friend, 5, "2 FG, 1 EG, 2 HG, 2 GF, 1 DE") }

pub fn game_q() -> Duel {
  duel_from(:kofi, 1, "1 BA, 1 DC, 1 AC, 2 FE, 1 DE", starter: :ebony)
}

// W is F without its last move, so Clay can win by 1 ED.
pub fn game_w() -> Duel {
  duel_from(:friend, 5, "2 FG, 1 EG, 2 HG, 2 GF, 1 DE, bump, 3 EC, 2 CD")
}

// In H, Clay can win by 2 CD.
pub fn game_h() -> Duel {
  duel_from(:friend, 3, "2 FE, 1 GE, 1 GF, 2 EF, 1 ED", starter: :ebony)
}
