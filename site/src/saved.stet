// What's kept in the browser. A duel is saved as its moves, and replayed under the rules.
import json { Json }
import ./rules/duel { Duel, Setup }
import ./rules/game { Move }

pub data SavedDuel { setup: Setup = Setup {}, moves: List<Move> = [] }
pub SavedDuel is Json

pub fn SavedDuel.of(duel: Duel) -> SavedDuel {
  SavedDuel { setup: duel.setup, moves: duel.turns.map(turn => turn.move) }
}

// If the moves break the rules, the same players start afresh.
pub fn SavedDuel.resume(self) -> Duel { Duel.replay(@setup, @moves) else Duel(@setup) }
