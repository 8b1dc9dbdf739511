// The laws that hold for every move of every game. They're proved, and none of this is ever run.
import ./game { Carry, Game, Move, towers_scored, tumbled_from_the_left }
import ./yard { Place, Player, Yard, has_same_mortars, place_count }

// Without this, the laws below would say nothing about a move that panics or hangs.
pub proof fn an_allowed_move_can_always_be_made(game: Game, move: Move) {
  require game.allows(game.turn, move)
  claim game.after(move) returns _
}

pub proof fn the_sky_rises_one_level_for_each_stroke(game: Game, move: Move) {
  require game.allows(game.turn, move)

  spec next = game.after(move)
  spec spent = if move == :bump { 1 } else { 0 }
  claim next.yard.sky == game.yard.sky + spent
  claim next.tally(game.turn).strokes == game.tally(game.turn).strokes - spent
  claim next.tally(game.turn.rival()).strokes == game.tally(game.turn.rival()).strokes
}

pub proof fn a_carry_keeps_the_mortars_in_order(game: Game, carry: Carry) {
  require game.allows(game.turn, :carry(carry))

  spec before = game.yard.towers
  spec built = game.built_by(game.turn, :carry(carry)).towers
  spec split = before[carry.from].size - carry.count
  claim built[carry.from] == before[carry.from][..split]
  claim built[carry.to] == before[carry.to] + before[carry.from][split..]
  claim every place: Place {
    place == carry.from or place == carry.to or built[place] == before[place]
  }
}

pub proof fn a_bump_moves_no_mortar(game: Game) {
  require game.allows(game.turn, :bump)
  claim game.built_by(game.turn, :bump).towers == game.yard.towers
}

pub proof fn nothing_tumbles_unless_a_tower_is_one_short(game: Game, move: Move) {
  require game.allows(game.turn, move)

  spec built = game.built_by(game.turn, move)

  require every tower in built.towers { tower.size != built.sky - 1 }

  claim game.after(move).yard.towers == built.towers
}

pub proof fn towers_one_short_tumble_from_left_to_right(game: Game, move: Move) {
  require game.allows(game.turn, move)

  spec built = game.built_by(game.turn, move)
  claim game.after(move).yard.towers == tumbled_from_the_left(built, place_count)
}

// No move gets at a wedged tower but a stroke, and not even a tumble lands on one.
pub proof fn a_wedged_tower_waits_for_a_stroke(game: Game, move: Move, place: Place) {
  require game.allows(game.turn, move)
  require game.yard.towers[place].size == game.yard.sky

  spec tower = game.yard.towers[place]
  spec owner = tower[tower.size - 1].owner
  spec next = game.after(move)
  spec has_scored = next.tally(owner).points > game.tally(owner).points
  spec is_beaten_to_it = game.tally(owner).points == 2 and next.winner() == owner.rival()
  claim if move != :bump { next.yard.towers[place] == tower }
  claim if move == :bump { has_scored or is_beaten_to_it }
}

pub proof fn no_mortar_is_lost_or_doubled(game: Game, move: Move) {
  require game.allows(game.turn, move)
  claim has_same_mortars(game.after(move).yard.towers, game.yard.towers)
}

// The one exception is a stroke that would bring both players to three. The rival then stops at
// two.
pub proof fn each_tower_one_short_scores_for_its_top(game: Game, move: Move, player: Player) {
  require game.allows(game.turn, move)

  spec due = points_due(game, move, player)
  spec loses_a_tie = player != game.turn and due == 3 and points_due(game, move, game.turn) == 3
  claim game.after(move).tally(player).points == if loses_a_tie { 2 } else { due }
}

spec fn points_due(game: Game, move: Move, player: Player) -> Int {
  require game.allows(game.turn, move)

  min(game.tally(player).points + towers_scored(game.built_by(game.turn, move), player), 3)
}

pub proof fn a_carry_never_scores_for_the_rival(game: Game, carry: Carry) {
  require game.allows(game.turn, :carry(carry))

  spec rival = game.turn.rival()
  claim game.after(:carry(carry)).tally(rival) == game.tally(rival)
}

pub proof fn nobody_who_can_move_is_skipped(game: Game, move: Move, reply: Move) {
  require game.allows(game.turn, move)

  spec next = game.after(move)
  claim if next.allows(game.turn.rival(), reply) { next.turn == game.turn.rival() }
}

pub proof fn whoever_is_next_can_move(game: Game, move: Move) {
  require game.allows(game.turn, move)

  spec next = game.after(move)
  claim next.winner() is not none or any reply: Move { next.allows(next.turn, reply) }

  rival = game.turn.rival()
  if next.winner() is none {
    someone_can_move(next)
    if next.tally(rival).strokes > 0 {
      prove next.turn == rival and next.allows(rival, :bump)
    } else if next.turn == rival {
      prove any reply: Move { next.allows(rival, reply) }
    } else {
      // The rival was skipped, so the move that someone has must be this player's.
      prove every reply: Move { not next.allows(rival, reply) } by {
        nobody_who_can_move_is_skipped(game, move, reply)
      }
    }
  }
}

// A move scores, or spends a stroke, or gathers the mortars into taller towers. There are only so
// many points and strokes, and twelve mortars can be gathered only so far, so every game ends.
pub proof fn every_move_uses_something_up(game: Game, move: Move) {
  require game.allows(game.turn, move)

  spec next = game.after(move)
  spec scored = next.clay.points + next.ebony.points - game.clay.points - game.ebony.points
  spec has_risen = next.yard.sky > game.yard.sky
  claim scored >= 0
  claim scored > 0 or has_risen or gathering(next.yard) > gathering(game.yard)

  if move is :carry(carry) { a_carry_gathers(game, carry) }
  each_tower_one_short_scores_for_its_top(game, move, :clay)
  each_tower_one_short_scores_for_its_top(game, move, :ebony)  // Neither player loses a point.
  built = game.built_by(game.turn, move)
  if move != :bump and scored == 0 {
    prove towers_scored(built, :clay) == 0 and towers_scored(built, :ebony) == 0
    nothing_tumbles_unless_a_tower_is_one_short(game, move)
  }
}

// This makes that exact. No game lasts longer than its `most_moves_left`.
pub proof fn every_game_ends(game: Game, move: Move) {
  require game.allows(game.turn, move)
  claim 0 <= most_moves_left(game.after(move)) < most_moves_left(game)

  every_move_uses_something_up(game, move)
}

spec fn most_moves_left(game: Game) -> Int {
  unspent = 6 - game.clay.points - game.ebony.points + game.clay.strokes + game.ebony.strokes
  145 * unspent + 144 - gathering(game.yard)
}

proof fn a_carry_gathers(game: Game, carry: Carry) {
  require game.allows(game.turn, :carry(carry))
  claim gathering(game.built_by(game.turn, :carry(carry))) > gathering(game.yard)
}

spec fn gathering(yard: Yard) -> Int {
  claim 0 <= result <= 144

  prove every tower in yard.towers { tower.size * tower.size <= 12 * tower.size }
  prove yard.towers.sum(tower => 12 * tower.size) == 144

  yard.towers.sum(tower => tower.size * tower.size)
}

proof fn someone_can_move(game: Game) {
  require game.winner() is none
  claim any player: Player {
    any move: Move { game.allows(player, move) }
  }

  if game.clay.strokes > 0 {
    // A player who has a stroke can always bump.
    prove game.allows(:clay, :bump)
  } else if game.ebony.strokes > 0 {
    // So can Ebony.
    prove game.allows(:ebony, :bump)
  } else {
    // With no strokes left, no tower is wedged or holds all the mortars. So there are two
    // neighbors, and the top of the shorter one can go onto the taller one.
    yard = game.yard
    first: Place = if yard.height(0) > 0 { 0 } else { yard.right_of(0) else 0 }
    second: Place = yard.right_of(first) else 0
    (from, to) = if yard.height(first) <= yard.height(second) {
      (first, second)
    } else {
      (second, first)
    }

    prove game.allows(yard.top(from) else :clay, :carry(Carry { from, to, count: 1 }))
  }
}
