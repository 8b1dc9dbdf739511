// A duel is a game together with who is playing it and how it got here.
import json { Json }
import ./game { Game, Move, scoring_places }
import ./laws {
  nobody_who_can_move_is_skipped, the_sky_rises_one_level_for_each_stroke, whoever_is_next_can_move,
}
import ./openings { Opening, new_game }
import ./weighing { Foresight }
import ./yard { Place, Player, Yard }

// The opponent always plays Ebony. One with no foresight is a second person at the same screen.
pub table Opponent | title: Str | foresight: Foresight? | about: Str {
  kofi             | "Kofi"     | 2                     | "A boy who sees your next move, and no further."
  esi              | "Esi"      | 4                     | "His aunt, who sets traps two turns ahead."
  aberewa          | "Aberewa"  | 8                     | "The old woman who bumped the sky. She misses little."
  friend           | "A friend" | none                  | "Two people take turns at this screen."
}

pub data Setup { opponent: Opponent = :kofi, opening: Opening = 0, starter: Player = :clay }
pub Setup is Json
pub Opponent is Json

pub data Turn { before: Game, move: Move } where before.refusal(before.turn, move) is none

pub fn Turn.player(self) -> Player { @before.turn }

pub fn Turn.built(self) -> Yard { @before.built_by(@player(), @move) }

pub fn Turn.scoring_places(self) -> List<Place> {
  yard = @built()
  Player.all.flat_map(player => scoring_places(yard, player)).sorted()
}

// Whether the rival had no move after this turn, so that its player went again.
pub fn Turn.skips_rival(self) -> Bool {
  spec next = @before.after(@move)
  spec can_reply = any reply: Move { next.allows(@player().rival(), reply) }
  claim result == (next.winner() is none and not can_reply)

  proof whoever_is_next_can_move(@before, @move)
  prove every reply: Move {
    if next.allows(@player().rival(), reply) { next.turn != @player() }
  } by {
    nobody_who_can_move_is_skipped(@before, @move, reply)
  }

  @before.after(@move).turn == @player()
}

pub type Duel {
  pub readonly setup: Setup,
  pub readonly turns: List<Turn>,
  pub readonly game: Game,
  // In a second try, this is how many of the turns came from the finished game.
  pub readonly try_start: Size? = none,
}
  // The game is always what the list of moves gives, and so is the game before each turn.
  claim game_after(@setup, moves_of(@turns)) == @game
  claim every index, turn in @turns { game_after(@setup, moves_of(@turns)[..index]) == turn.before }
  // It's never stuck, even at the start or after a move is taken back.
  claim @game.winner() is not none or any move: Move { @game.allows(@game.turn, move) }
  claim (@try_start else 0) <= @turns.size
  // Nothing that's done to a duel lowers its sky, or changes who is playing.
  claim every method {
    @game.yard.sky >= old @game.yard.sky and @setup == old @setup
  }
  // Nor does anything reach the moves from before a second try began.
  claim every method {
    kept = @try_start else 0
    @try_start == old @try_start and @turns[..kept] == (old @turns)[..kept]
  }

pub spec fn moves_of(turns: [Turn]) -> [Move] { turns.map(turn => turn.move) }

// Gives the game that some moves lead to from the opening, or none if one of them isn't allowed.
pub spec fn game_after(setup: Setup, moves: [Move]) -> Game? {
  last = moves.last() else return new_game(setup.opening, setup.starter)
  game = try game_after(setup, moves[..moves.size - 1])
  if game.allows(game.turn, last) { game.after(last) } else { none }
}

pub fn Duel.new(setup: Setup) -> Duel {
  claim result.setup == setup and result.turns.is_empty() and result.try_start is none

  prove new_game(setup.opening, setup.starter).allows(setup.starter, :bump)
  Duel { setup, turns: [], game: new_game(setup.opening, setup.starter) }
}

// Returns none if the rules refuse one of the moves, so saved moves don't have to be trusted.
// So it does if a second try is said to begin after the last of them.
pub fn Duel.replay(setup: Setup, moves: [Move], try_start: Size? = none) -> Duel? {
  claim result?.game
    == if (try_start else 0) <= moves.size { game_after(setup, moves) } else { none }
  claim if result is some(duel) {
    duel.setup == setup and moves_of(duel.turns) == moves and duel.try_start == try_start
  }

  if (try_start else 0) > moves.size { return none }
  var duel = Duel(setup)
  for index, move in moves {
    invariant duel.setup == setup and moves_of(duel.turns) == moves[..index]

    proof a_refused_move_spoils_the_list(setup, moves, index + 1)
    if not duel.play(move) { return none }
  }

  Duel { ..duel, try_start }
}

// Gives a new duel that takes up a finished one from just before a person's turn.
pub fn Duel.try_from(self, index: Size) -> Duel? {
  claim (result is not none) == @can_try_from(index)
  claim if result is some(second) {
    second.game == @turns[index].before and second.turns == @turns[..index]
  }

  claim if result is some(second) { second.setup == @setup and second.try_start == index }

  if not @can_try_from(index) { return none }
  Duel { setup: @setup, turns: @turns[..index], game: @turns[index].before, try_start: index }
}

pub fn Duel.can_try_from(self, index: Size) -> Bool {
  claim result
    == (@game.winner() is not none
      and index < @turns.size
      and (@turns[index].before.turn == :clay or @setup.opponent == :friend))

  @game.winner() is not none and @turns.get(index) is some(turn) and @is_person(turn.player())
}

pub fn Duel.is_person(self, player: Player) -> Bool {
  player == :clay or @setup.opponent.foresight is none
}

// Returns false, and changes nothing, if the rules refuse the move.
pub fn Duel.play(edit self, move: Move) -> Bool {
  claim result == (old @game).allows(old @game.turn, move)
  claim if result { @game == (old @game).after(move) } else { identical(self, old self) }
  claim if result { moves_of(@turns) == moves_of(old @turns) + [move] }

  if @game.refusal(@game.turn, move) is not none { return false }
  proof whoever_is_next_can_move(@game, move)
  @turns.push(Turn { before: @game, move })
  @game = @game.after(move)
  true
}

// Finds the last turn that a person took, unless the sky has risen or a second try has begun since.
pub fn Duel.turn_to_take_back(self) -> Size? {
  claim every index in 0..@turns.size { (result == index) == @can_take_back_to(index) }
  claim if result is some(index) { index < @turns.size }

  index = try @turns.find_last_where(turn => @is_person(turn.player()))
  if index < (@try_start else 0) { return none }
  proof only_a_stroke_moves_the_sky(self, index)
  if @turns[index].before.yard.sky == @game.yard.sky { index } else { none }
}

// This is the rule in a player's words. The turn was a person's, any since were the opponent's, and
// none of them was a stroke, or came before a second try began.
pub spec fn Duel.can_take_back_to(self, index: Int) -> Bool {
  require 0 <= index < @turns.size

  index >= (@try_start else 0) and every later in index..@turns.size {
    is_persons = @turns[later].before.turn == :clay or @setup.opponent == :friend
    is_persons == (later == index) and @turns[later].move != :bump
  }
}

// Takes back a person's last move, with any replies to it. Even this can't bring the sky down.
pub fn Duel.take_back(edit self) {
  claim @game.yard.sky == old @game.yard.sky
  claim every index, turn in old @turns {
    if (old self).can_take_back_to(index) {
      @game == turn.before and @turns == (old @turns)[..index]
    }
  }

  claim identical(self, old self)
    or any index in 0..old @turns.size { (old self).can_take_back_to(index) }

  index = @turn_to_take_back() else return
  @game = @turns[index].before
  @turns.truncate(index)
}

// Whether a game that's under way can go back to just before one of its turns. As with taking back,
// that has to be a person's turn, with no stroke from there on, and not from before a second try.
pub fn Duel.can_go_back_to(self, index: Size) -> Bool {
  claim result
    == (@game.winner() is none
      and (@try_start else 0) <= index < @turns.size
      and (@turns[index].before.turn == :clay or @setup.opponent == :friend)
      and every later in index..@turns.size { @turns[later].move != :bump })

  turn = @turns.get(index) else return false
  if @game.winner() is not none or index < (@try_start else 0) { return false }
  proof only_a_stroke_moves_the_sky(self, index)
  @is_person(turn.player()) and turn.before.yard.sky == @game.yard.sky
}

// Drops a turn and all the later ones. Returns false, and changes nothing, if that isn't allowed.
pub fn Duel.go_back_to(edit self, index: Size) -> Bool {
  claim result == (old self).can_go_back_to(index)
  claim if result {
    @game == (old @turns)[index].before and @turns == (old @turns)[..index]
  }

  claim result or identical(self, old self)

  // Whatever is allowed, the sky stays where it is, and the opponent gets no move over again.
  claim @game.yard.sky == old @game.yard.sky
  claim if result { @game.turn == :clay or @setup.opponent == :friend }

  if not @can_go_back_to(index) { return false }
  @game = @turns[index].before
  @turns.truncate(index)
  true
}

proof fn a_refused_move_spoils_the_list(setup: Setup, moves: [Move], count: Int) {
  require 0 <= count <= moves.size
  claim if game_after(setup, moves[..count]) is none { game_after(setup, moves) is none }

  if count < moves.size {
    a_refused_move_spoils_the_list(setup, moves[..moves.size - 1], count)
  }
}

proof fn only_a_stroke_moves_the_sky(duel: Duel, index: Int) {
  require 0 <= index < duel.turns.size
  decreases duel.turns.size - index

  spec turn = duel.turns[index]
  spec has_bumped = any later in index..duel.turns.size { duel.turns[later].move == :bump }
  claim turn.before.yard.sky <= duel.game.yard.sky
  claim (turn.before.yard.sky < duel.game.yard.sky) == has_bumped

  // The law covers this turn, and the later ones follow by induction.
  the_sky_rises_one_level_for_each_stroke(turn.before, turn.move)
  if index + 1 < duel.turns.size { only_a_stroke_moves_the_sky(duel, index + 1) }
}
