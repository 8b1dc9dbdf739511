// What a move would do, in the terms that a player cares about.
import ./game { Game, Move, scoring_places }
import ./yard { Place, Player }

pub data Outlook {
  winner: Player?,
  gained: Int,
  // These are the points that go to the rival, when a stroke frees their wedged tower.
  given: Int,
  wedges: Bool,
  lets_rival_score: Bool,
  spoils_threat: Bool,
}

pub fn outlook(game: Game, move: Move) -> Outlook {
  require game.refusal(game.turn, move) is none

  (player, rival) = (game.turn, game.turn.rival())
  next = game.after(move)
  given = next.tally(rival).points - game.tally(rival).points
  lets_rival_score = not chances(next, rival).is_empty()
  Outlook {
    winner: next.winner(),
    gained: next.tally(player).points - game.tally(player).points,
    given,
    wedges: move is :carry(carry) and game.built_by(player, move).is_wedged(carry.to),
    lets_rival_score,
    spoils_threat: given == 0 and not lets_rival_score and not chances(game, rival).is_empty(),
  }
}

// Lists the places where a player could score if it were their turn, from left to right.
pub fn chances(game: Game, player: Player) -> List<Place> {
  var places = List<Place>()
  for move in game.moves(player) {
    for place in scoring_places(game.built_by(player, move), player) {
      if not places.has(place) { places.push(place) }
    }
  }

  places.sorted()
}
