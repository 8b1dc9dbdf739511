// Weighs building against bumping, for the opponent's moves and for the player's hints.
import ./best_play { assets, best_play, some_move_is_the_best, worth_of }
import ./game { Carry, Game, Move }
import ./laws { whoever_is_next_can_move }
import ./yard { Player, Tower }

must not panic

// A position's worth is measured in hundredths of a point.
pub const point_worth = 100
pub const win_worth = 1000
const stroke_worth = 20
const beyond_any_worth = 10_000

// This is the number of moves that are looked at, counting both players'.
pub type Foresight = Int where 1 <= it <= 8

pub const hint_foresight = 8

pub type Worth = Int where -beyond_any_worth - 1 <= it <= beyond_any_worth

pub data Choice { move: Move, worth: Worth }

// Each side of the scale has the best move of its kind, or none if there's no such move.
pub data Weighing { build: Choice?, bump: Choice? }

// The heavier side wins. If they're level it builds, since the stroke can still be used later.
pub fn Weighing.best(self) -> Choice? {
  claim result == @build or result == @bump
  claim if @build is some(build) and @bump?.worth == build.worth { result == build }
  claim if @build is some(build) { result is some(best) and best.worth >= build.worth }
  claim if @bump is some(bump) { result is some(best) and best.worth >= bump.worth }

  build = @build else return @bump
  bump = @bump else return build
  if bump.worth > build.worth { bump } else { build }
}

// Weighs the moves of the player whose turn it is. `luck` picks among builds of equal worth.
pub fn weigh(game: Game, foresight: Foresight, luck: Size) -> Weighing {
  claim never panics except ["deep recursion"]  // It goes at most eight calls deep.
  claim terminates
  claim if result.build is some(build) {
    build.move != :bump and game.allows(game.turn, build.move)
  }

  claim (result.build is none) == (every carry: Carry { not game.allows(game.turn, :carry(carry)) })
  claim result.bump?.move == if game.allows(game.turn, :bump) { some(Move.bump) } else { none }

  // Each pan has the exact worth of its move, and no carry is worth more than the one in the pan.
  claim if result.bump is some(bump) { bump.worth == worth_of(game, :bump, foresight) }
  claim if result.build is some(build) { build.worth == worth_of(game, build.move, foresight) }
  claim every carry: Carry {
    if game.allows(game.turn, :carry(carry)) {
      result.build is some(build) and worth_of(game, :carry(carry), foresight) <= build.worth
    }
  }

  var builds = List<Choice>(), bump: Choice? = none
  moves = game.moves(game.turn)
  for index, move in moves {
    invariant every build in builds { build.move != :bump and game.allows(game.turn, build.move) }
    invariant builds.is_empty() == (every done in moves[..index] { done == :bump })
    invariant bump?.move == if moves[..index].has(:bump) { some(Move.bump) } else { none }
    invariant every build in builds {
      build.worth == worth_of(game, build.move, foresight)
        or any other in builds { other.worth > build.worth }
    }

    invariant every done in moves[..index] {
      done == :bump or any build in builds { worth_of(game, done, foresight) <= build.worth }
    }

    // A build that's worse than an earlier one needs no exact worth.
    to_match = if move == :bump { none } else { builds.map(build => build.worth).max() }
    low = (to_match else -beyond_any_worth) - 1
    proof whoever_is_next_can_move(game, move)
    worth = worth_ahead(game.after(move), game.turn, foresight - 1, low, beyond_any_worth)
    choice = Choice { move, worth }
    if move == :bump { bump = choice } else { builds.push(choice) }
  }

  Weighing { build: heaviest(builds, luck), bump }
}

// Gives one move's exact worth, whether or not it's the best of its kind.
// allow(slow-guard): testing the move only looks along eight places.
pub fn weigh_move(game: Game, move: Move, foresight: Foresight) -> Choice {
  require game.refusal(game.turn, move) is none
  claim result.move == move and result.worth == worth_of(game, move, foresight)

  proof whoever_is_next_can_move(game, move)
  next = game.after(move)
  worth = worth_ahead(next, game.turn, foresight - 1, -beyond_any_worth, beyond_any_worth)
  Choice { move, worth }
}

fn heaviest(choices: [Choice], luck: Size) -> Choice? {
  claim (result is none) == choices.is_empty()
  claim if result is some(best) {
    choices.has(best) and every other in choices { other.worth <= best.worth }
  }

  most = (try choices.max_by(choice => choice.worth)).worth
  equals = choices.filter(choice => choice.worth == most)
  equals[luck % equals.size]
}

// Gives what a game is worth to a player if both play their best for `depth` more moves, strokes
// included. This is minimax with alpha-beta pruning, so it's exact only between `low` and `high`.
fn worth_ahead(game: Game, player: Player, depth: Int, low: Int, high: Int) -> Worth {
  require 0 <= depth < 8
  decreases depth
  proved require game.winner() is not none or any move: Move { game.allows(game.turn, move) }
  proved require -beyond_any_worth - 1 <= low < high <= beyond_any_worth
  claim result.clamp(low, high) == best_play(game, player, depth).clamp(low, high)

  if game.winner() is some(winner) {
    // Adding the depth that's left makes it hurry to win, and put off losing.
    return if winner == player { win_worth + depth } else { -win_worth - depth }
  }

  if depth <= 0 { return lead(game, player) }

  proof some_move_is_the_best(game, player, depth)
  var floor = low, ceiling = high
  moves = promising_first(game, depth)
  for index, move in moves {
    invariant low <= floor < ceiling <= high
    invariant if game.turn == player { ceiling == high } else { floor == low }
    invariant floor == low or floor <= best_play(game, player, depth)
    invariant ceiling == high or ceiling >= best_play(game, player, depth)
    invariant every done in moves[..index] {
      worth = best_play(game.after(done), player, depth - 1)
      if game.turn == player { worth <= floor } else { worth >= ceiling }
    }

    proof whoever_is_next_can_move(game, move)
    worth = worth_ahead(game.after(move), player, depth - 1, floor, ceiling)
    if game.turn == player { floor = max(floor, worth) } else { ceiling = min(ceiling, worth) }
    if floor >= ceiling { break }
  }

  if game.turn == player { floor } else { ceiling }
}

// Trying good moves first prunes more, but near the end of a search the sorting doesn't pay.
fn promising_first(game: Game, depth: Int) -> List<Move> {
  claim every move: Move { result.has(move) == game.allows(game.turn, move) }

  moves = game.moves(game.turn)
  if depth < 3 { return moves }
  ranked = moves.map(move => (lead(game.after(move), game.turn), move))
  ranked.sorted_by(pair => -pair.0).map(pair => pair.1)
}

fn lead(game: Game, player: Player) -> Int {
  claim result == assets(game, player) - assets(game, player.rival())

  standing(game, player) - standing(game, player.rival())
}

// Adds up a player's points, the strokes they have left and the towers they top.
fn standing(game: Game, player: Player) -> Int {
  claim result == assets(game, player)

  tally = game.tally(player)
  towers = game.yard.towers.sum(tower => tower_worth(game, player, tower))
  tally.points * point_worth + tally.strokes * stroke_worth + towers
}

// A wedged tower is most of a point to a player who has a stroke to free it with. It's worth far
// less if they have to wait for the rival to strike.
fn tower_worth(game: Game, player: Player, tower: Tower) -> Int {
  if tower.last()?.owner != player { return 0 }
  if tower.size < game.yard.sky { return 4 + 2 * tower.size }
  if game.tally(player).strokes > 0 { 65 } else { 15 }
}
