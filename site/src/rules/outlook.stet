// What a move would do, in the terms that a player cares about.
import ./game { Game, Move, scores_at, scoring_places }
import ./laws { each_tower_one_short_scores_for_its_top, nobody_who_can_move_is_skipped }
import ./yard { Place, Player }

pub data Outlook {
  winner: Player?,
  gained: Int,
  // These are the points that go to the rival, when a stroke frees their wedged tower.
  given: Int,
  wedges: Bool,
  lets_rival_score: Bool,
  spoils_threat: Bool,
}

pub fn outlook(game: Game, move: Move) -> Outlook {
  require game.refusal(game.turn, move) is none

  // A player is warned exactly when the rival's very next move could be a point for the rival.
  claim result.lets_rival_score == can_score_next(game.after(move), game.turn.rival())

  (player, rival) = (game.turn, game.turn.rival())
  next = game.after(move)
  given = next.tally(rival).points - game.tally(rival).points
  lets_rival_score = not chances(next, rival).is_empty()
  proof a_chance_is_a_point_for_the_taking(game, move)
  Outlook {
    winner: next.winner(),
    gained: next.tally(player).points - game.tally(player).points,
    given,
    wedges: move is :carry(carry) and game.built_by(player, move).is_wedged(carry.to),
    lets_rival_score,
    spoils_threat: given == 0 and not lets_rival_score and not chances(game, rival).is_empty(),
  }
}

// Lists the places where a player could score if it were their turn, from left to right.
pub fn chances(game: Game, player: Player) -> List<Place> {
  claim every place: Place {
    result.has(place) == any move: Move { would_score_at(game, player, move, place) }
  }

  var places = List<Place>()
  moves = game.moves(player)
  for index, move in moves {
    invariant every place: Place {
      places.has(place) == any done in moves[..index] { would_score_at(game, player, done, place) }
    }

    spec known = places
    scoring = scoring_places(game.built_by(player, move), player)
    for count, place in scoring {
      invariant every other: Place {
        places.has(other) == (known.has(other) or scoring[..count].has(other))
      }

      if not places.has(place) { places.push(place) }
    }
  }

  places.sorted()
}

spec fn would_score_at(game: Game, player: Player, move: Move, place: Place) -> Bool {
  game.allows(player, move) and scores_at(game.built_by(player, move), player, place)
}

pub spec fn can_score_next(game: Game, player: Player) -> Bool {
  game.turn == player and any move: Move {
    game.allows(player, move) and game.after(move).tally(player).points > game.tally(player).points
  }
}

proof fn a_chance_is_a_point_for_the_taking(game: Game, move: Move) {
  require game.allows(game.turn, move)

  spec next = game.after(move)
  spec rival = game.turn.rival()
  claim can_score_next(next, rival) == any reply: Move {
    any place: Place { would_score_at(next, rival, reply, place) }
  }

  prove every reply: Move {
    if next.allows(rival, reply) {
      next.turn == rival
        and (next.after(reply).tally(rival).points > next.tally(rival).points)
          == any place: Place { would_score_at(next, rival, reply, place) }
    }
  } by {
    nobody_who_can_move_is_skipped(game, move, reply)
    each_tower_one_short_scores_for_its_top(next, reply, rival)
  }
}
