// A duel is a game together with who is playing it and how it got here.
import json { Json }
import ./game { Game, Move, scoring_places }
import ./openings { Opening, new_game }
import ./weighing { Foresight }
import ./yard { Place, Player, Yard }

// The opponent always plays Ebony. One with no foresight is a second person at the same screen.
pub table Opponent | title: Str | foresight: Foresight? | about: Str {
  kofi             | "Kofi"     | 2                     | "A boy who sees your next move, and no further."
  esi              | "Esi"      | 4                     | "His aunt, who sets traps two turns ahead."
  aberewa          | "Aberewa"  | 8                     | "The old woman who bumped the sky. She misses little."
  friend           | "A friend" | none                  | "Two people take turns at this screen."
}

pub data Setup { opponent: Opponent = :kofi, opening: Opening = 0, starter: Player = :clay }
pub Setup is Json
pub Opponent is Json

pub data Turn { before: Game, move: Move }

pub fn Turn.player(self) -> Player { @before.turn }

pub fn Turn.built(self) -> Yard { @before.built_by(@player(), @move) }

pub fn Turn.scoring_places(self) -> List<Place> {
  yard = @built()
  Player.all.flat_map(player => scoring_places(yard, player)).sorted()
}

pub type Duel { pub readonly setup: Setup, pub readonly turns: List<Turn>, pub readonly game: Game }

pub fn Duel.new(setup: Setup) -> Duel {
  Duel { setup, turns: [], game: new_game(setup.opening, setup.starter) }
}

// Returns none if the rules refuse one of the moves, so saved moves don't have to be trusted.
pub fn Duel.replay(setup: Setup, moves: [Move]) -> Duel? {
  var duel = Duel(setup)
  for move in moves {
    if not duel.play(move) { return none }
  }

  duel
}

pub fn Duel.is_person(self, player: Player) -> Bool {
  player == :clay or @setup.opponent.foresight is none
}

// Returns false, and changes nothing, if the rules refuse the move.
pub fn Duel.play(edit self, move: Move) -> Bool {
  claim result == (old @game).allows(old @game.turn, move)
  claim if result { @game == (old @game).after(move) } else { identical(self, old self) }
  claim @game.yard.sky >= old @game.yard.sky

  if @game.refusal(@game.turn, move) is not none { return false }
  @turns.push(Turn { before: @game, move })
  @game = @game.after(move)
  true
}

// Finds the last turn that a person took, unless the sky has risen since it began.
pub fn Duel.turn_to_take_back(self) -> Size? {
  index = try @turns.find_last_where(turn => @is_person(turn.player()))
  if @turns[index].before.yard.sky == @game.yard.sky { index } else { none }
}

// Takes back a person's last move, with any replies to it. Even this can't bring the sky down.
pub fn Duel.take_back(edit self) {
  claim @game.yard.sky == old @game.yard.sky

  index = @turn_to_take_back() else return
  @game = @turns[index].before
  @turns.truncate(index)
}
