// A duel is a game together with who is playing it and how it got here.
import json { Json }
import ./game { Game, Move, scoring_places }
import ./laws {
  nobody_who_can_move_is_skipped, the_sky_rises_one_level_for_each_stroke, whoever_is_next_can_move,
}
import ./openings { Opening, new_game }
import ./weighing { Foresight }
import ./yard { Place, Player, Yard }

// The opponent always plays Ebony. One with no foresight is a second person at the same screen.
pub table Opponent | title: Str | foresight: Foresight? | about: Str {
  kofi             | "Kofi"     | 2                     | "A boy who sees your next move, and no further."
  esi              | "Esi"      | 4                     | "His aunt, who sets traps two turns ahead."
  aberewa          | "Aberewa"  | 8                     | "The old woman who bumped the sky. She misses little."
  friend           | "A friend" | none                  | "Two people take turns at this screen."
}

pub data Setup { opponent: Opponent = :kofi, opening: Opening = 0, starter: Player = :clay }
pub Setup is Json
pub Opponent is Json

pub data Turn { before: Game, move: Move } where before.refusal(before.turn, move) is none

pub fn Turn.player(self) -> Player { @before.turn }

pub fn Turn.built(self) -> Yard { @before.built_by(@player(), @move) }

pub fn Turn.scoring_places(self) -> List<Place> {
  yard = @built()
  Player.all.flat_map(player => scoring_places(yard, player)).sorted()
}

// Whether the rival had no move after this turn, so that its player went again.
pub fn Turn.skips_rival(self) -> Bool {
  spec next = @before.after(@move)
  spec can_reply = any reply: Move { next.allows(@player().rival(), reply) }
  claim result == (next.winner() is none and not can_reply)

  proof whoever_is_next_can_move(@before, @move)
  prove every reply: Move {
    if next.allows(@player().rival(), reply) { next.turn != @player() }
  } by {
    nobody_who_can_move_is_skipped(@before, @move, reply)
  }

  @before.after(@move).turn == @player()
}

// Neither Take back nor Back to here can pass the start of a second try, or a stroke.
pub type Barrier = second_try | stroke

pub type Duel {
  pub readonly setup: Setup,
  pub readonly turns: List<Turn>,
  pub readonly game: Game,
  // In a second try, this is how many of the turns came from the finished game.
  pub readonly try_start: Size? = none,
}
  // The game is always what the list of moves gives, and so is the game before each turn.
  claim game_after(@setup, moves_of(@turns)) == @game
  claim every index, turn in @turns { game_after(@setup, moves_of(@turns)[..index]) == turn.before }
  // It's never stuck, even at the start or after a move is taken back.
  claim @game.winner() is not none or any move: Move { @game.allows(@game.turn, move) }
  claim if @try_start is some(start) { start <= @turns.size }
  // Nothing that's done to a duel lowers its sky, or changes who is playing.
  claim every method {
    @game.yard.sky >= old @game.yard.sky and @setup == old @setup
  }
  // Nor does anything reach the moves from before a second try began.
  claim every method {
    @try_start == old @try_start
      and if @try_start is some(start) { @turns[..start] == (old @turns)[..start] }
  }

pub spec fn moves_of(turns: [Turn]) -> [Move] { turns.map(turn => turn.move) }

// Gives the game that some moves lead to from the opening, or none if one of them isn't allowed.
pub spec fn game_after(setup: Setup, moves: [Move]) -> Game? {
  last = moves.last() else return new_game(setup.opening, setup.starter)
  game = try game_after(setup, moves[..moves.size - 1])
  if game.allows(game.turn, last) { game.after(last) } else { none }
}

pub fn Duel.new(setup: Setup) -> Duel {
  claim result.setup == setup and result.turns.is_empty() and result.try_start is none

  prove new_game(setup.opening, setup.starter).allows(setup.starter, :bump)
  Duel { setup, turns: [], game: new_game(setup.opening, setup.starter) }
}

// Returns none if the rules refuse one of the moves, so saved moves don't have to be trusted.
// So it does if a second try is said to begin after the last of them.
pub fn Duel.replay(setup: Setup, moves: [Move], try_start: Size? = none) -> Duel? {
  spec begins_too_late = try_start is some(start) and start > moves.size
  claim result?.game == if begins_too_late { none } else { game_after(setup, moves) }
  claim if result is some(duel) {
    duel.setup == setup and moves_of(duel.turns) == moves and duel.try_start == try_start
  }

  if try_start is some(start) and start > moves.size { return none }
  var duel = Duel(setup)
  for index, move in moves {
    invariant duel.setup == setup and moves_of(duel.turns) == moves[..index]

    proof a_refused_move_spoils_the_list(setup, moves, index + 1)
    if not duel.play(move) { return none }
  }

  Duel { ..duel, try_start }
}

// Gives a new duel that takes up a finished one from just before a person's turn.
pub fn Duel.try_from(self, index: Size) -> Duel? {
  claim (result is not none) == @can_try_from(index)
  claim if result is some(second) {
    second.game == @turns[index].before and second.turns == @turns[..index]
  }

  claim if result is some(second) { second.setup == @setup and second.try_start == index }

  if not @can_try_from(index) { return none }
  Duel { setup: @setup, turns: @turns[..index], game: @turns[index].before, try_start: index }
}

pub fn Duel.can_try_from(self, index: Size) -> Bool {
  claim result
    == (@game.winner() is not none
      and index < @turns.size
      and (@turns[index].before.turn == :clay or @setup.opponent == :friend))

  @game.winner() is not none and @turns.get(index) is some(turn) and @is_person(turn.player())
}

pub fn Duel.is_person(self, player: Player) -> Bool {
  player == :clay or @setup.opponent.foresight is none
}

// Returns false, and changes nothing, if the rules refuse the move.
pub fn Duel.play(edit self, move: Move) -> Bool {
  claim result == (old @game).allows(old @game.turn, move)
  claim if result { @game == (old @game).after(move) } else { identical(self, old self) }
  claim if result { moves_of(@turns) == moves_of(old @turns) + [move] }

  if @game.refusal(@game.turn, move) is not none { return false }
  proof whoever_is_next_can_move(@game, move)
  @turns.push(Turn { before: @game, move })
  @game = @game.after(move)
  true
}

// Counts the turns that a second try kept from the finished game. Any other duel has none.
pub fn Duel.inherited_count(self) -> Size { @try_start else 0 }

// The claims use this, so that they share no helper with the code.
spec fn Duel.is_before_try(self, index: Int) -> Bool { @try_start is some(start) and index < start }

// Says what keeps the duel from being put back to just before a turn, or none if nothing does.
fn Duel.barrier_since(self, index: Size) -> Barrier? {
  proved require index < @turns.size

  if index < @inherited_count() { return :second_try }
  proof only_a_stroke_moves_the_sky(self, index)
  if @turns[index].before.yard.sky == @game.yard.sky { none } else { :stroke }
}

// Drops a turn and all the later ones.
fn Duel.rewind_to(edit self, index: Size) {
  proved require index < @turns.size and @barrier_since(index) is none

  @game = @turns[index].before
  @turns.truncate(index)
}

fn Duel.last_persons_turn(self) -> Size? {
  @turns.find_last_where(turn => @is_person(turn.player()))
}

// Take back goes to the last turn that a person took, even once the game has been won.
pub fn Duel.turn_to_take_back(self) -> Size? {
  claim every index in 0..@turns.size { (result == index) == @can_take_back_to(index) }
  claim if result is some(index) { index < @turns.size }

  index = try @last_persons_turn()
  if @barrier_since(index) is none { index } else { none }
}

// Says what stops Take back. It's none if Take back works, or there's just no move to take back
// yet.
pub fn Duel.take_back_barrier(self) -> Barrier? {
  if @last_persons_turn() is some(index) { return @barrier_since(index) }

  // A try can begin after moves that were all the opponent's.
  if @inherited_count() > 0 { :second_try } else { none }
}

// This is the rule in a player's words. The turn was a person's, any since were the opponent's, and
// none of them was a stroke, or came before a second try began.
pub spec fn Duel.can_take_back_to(self, index: Int) -> Bool {
  require 0 <= index < @turns.size

  not @is_before_try(index) and every later in index..@turns.size {
    is_persons = @turns[later].before.turn == :clay or @setup.opponent == :friend
    is_persons == (later == index) and @turns[later].move != :bump
  }
}

// Takes back a person's last move, with any replies to it. Even this can't bring the sky down.
pub fn Duel.take_back(edit self) {
  claim @game.yard.sky == old @game.yard.sky
  claim every index, turn in old @turns {
    if (old self).can_take_back_to(index) {
      @game == turn.before and @turns == (old @turns)[..index]
    }
  }

  claim identical(self, old self)
    or any index in 0..old @turns.size { (old self).can_take_back_to(index) }

  if @turn_to_take_back() is some(index) { @rewind_to(index) }
}

// Back to here goes to any turn that a person took, but only while the game is under way.
pub fn Duel.can_go_back_to(self, index: Size) -> Bool {
  claim result
    == (@game.winner() is none
      and index < @turns.size
      and not @is_before_try(index)
      and (@turns[index].before.turn == :clay or @setup.opponent == :friend)
      and every later in index..@turns.size { @turns[later].move != :bump })

  turn = @turns.get(index) else return false
  @game.winner() is none and @is_person(turn.player()) and @barrier_since(index) is none
}

// Goes back to just before a turn. Returns false, and changes nothing, if that isn't allowed.
pub fn Duel.go_back_to(edit self, index: Size) -> Bool {
  claim result == (old self).can_go_back_to(index)
  claim if result {
    @game == (old @turns)[index].before and @turns == (old @turns)[..index]
  }

  claim result or identical(self, old self)

  // Whatever is allowed, the sky stays where it is, and the opponent gets no move over again.
  claim @game.yard.sky == old @game.yard.sky
  claim if result { @game.turn == :clay or @setup.opponent == :friend }

  if not @can_go_back_to(index) { return false }
  @rewind_to(index)
  true
}

proof fn a_refused_move_spoils_the_list(setup: Setup, moves: [Move], count: Int) {
  require 0 <= count <= moves.size
  claim if game_after(setup, moves[..count]) is none { game_after(setup, moves) is none }

  if count < moves.size {
    a_refused_move_spoils_the_list(setup, moves[..moves.size - 1], count)
  }
}

proof fn only_a_stroke_moves_the_sky(duel: Duel, index: Int) {
  require 0 <= index < duel.turns.size
  decreases duel.turns.size - index

  spec turn = duel.turns[index]
  spec has_bumped = any later in index..duel.turns.size { duel.turns[later].move == :bump }
  claim turn.before.yard.sky <= duel.game.yard.sky
  claim (turn.before.yard.sky < duel.game.yard.sky) == has_bumped

  // The law covers this turn, and the later ones follow by induction.
  the_sky_rises_one_level_for_each_stroke(turn.before, turn.move)
  if index + 1 < duel.turns.size { only_a_stroke_moves_the_sky(duel, index + 1) }
}
