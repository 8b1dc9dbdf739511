import random
import ./duel { Duel, Opponent, Setup }
import ./game { Carry, Game, Move, Points, Strokes, Tally }
import ./notation { read_yard }
import ./openings { Opening, new_game }
import ./yard { Player, highest_sky }

// Sets up a game with Clay to move. Each pair has Clay's number first, and the strokes that are
// left settle how high the sky is.
pub fn game_of(
  text: Str,
  strokes: (Strokes, Strokes) = (3, 3),
  points: (Points, Points) = (0, 0),
) -> Game {
  yard = read_yard(text, highest_sky - strokes.0 - strokes.1) else panic("not a yard")
  clay = Tally { points: points.0, strokes: strokes.0 }
  ebony = Tally { points: points.1, strokes: strokes.1 }
  Game.of(yard, :clay, clay, ebony) else panic("not a game")
}

// Plays on from an opening, with each pick choosing one of the moves, until someone wins.
pub fn game_after_picks(opening: Opening, picks: [u8]) -> Game {
  var game = new_game(opening, :clay)
  for pick in picks {
    if game.winner() is not none { break }
    moves = game.moves(game.turn)
    game = game.after(moves[Int(pick) % moves.size])
  }

  game
}

// Reads "bump", or a carry such as "2 FG", which takes 2 from F to G.
pub fn move_of(text: Str) -> Move {
  if text == "bump" { return :bump }
  [count, places] = text.words().list() else panic("{text} isn't a move")
  :carry(Carry {
    from: Int(places[0] - 'A'),
    to: Int(places[1] - 'A'),
    count: count.to_int() else panic("{count} isn't a count"),
  })
}

// Reads a list such as "2 FG, bump".
pub fn moves_in(text: Str) -> List<Move> {
  if text.is_empty() { [] } else { text.split_text(", ").list().map(move_of) }
}

// Writes a list of strokes, as in "bump, bump".
pub fn bumps(count: Size) -> Text { List.filled(count, "bump").join(", ") }

pub fn duel_from(
  opponent: Opponent,
  opening: Opening,
  moves: Str,
  starter: Player = :clay,
) -> Duel {
  setup = Setup { opponent, opening, starter }
  Duel.replay(setup, moves_in(moves)) else panic("a move was refused")
}

// Plays whole duels at random from yard 0, and keeps each stage of them that's wanted, until it has
// at least `count`. They're the same on every run.
pub fn random_duels(opponent: Opponent, count: Int, is_wanted: fn(Duel) -> Bool) -> List<Duel> {
  var rng = random.new(1), found = List<Duel>()
  while found.size < count {
    var duel = Duel(Setup { opponent })
    loop {
      if is_wanted(duel) { found.push(duel) }
      if duel.game.winner() is not none { break }
      moves = duel.game.moves(duel.game.turn)
      expect duel.play(moves[rng.below(moves.size)])
    }
  }

  found
}

// Finishes a duel, with each player making the first move that they have.
pub fn played_out(start: Duel) -> Duel {
  var duel = copy start
  while duel.game.winner() is none { expect duel.play(duel.game.moves(duel.game.turn)[0]) }
  duel
}
