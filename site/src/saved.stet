// What's kept in the browser. A duel is saved as its moves, and replayed under the rules.
import json { Json }
import ./rules/duel { Duel, Setup, game_after }
import ./rules/game { Move }

pub data SavedDuel { setup: Setup = Setup {}, moves: List<Move> = [], try_start: Size? = none }
pub SavedDuel is Json

pub fn SavedDuel.of(duel: Duel) -> SavedDuel {
  SavedDuel {
    setup: duel.setup,
    moves: duel.turns.map(turn => turn.move),
    try_start: duel.try_start,
  }
}

// If the moves break the rules, the same players start afresh.
pub fn SavedDuel.resume(self) -> Duel {
  claim result.setup == @setup
  claim if game_after(@setup, @moves) is none { result.turns.is_empty() }

  Duel.replay(@setup, @moves, try_start: @try_start) else Duel(@setup)
}

pub proof fn a_saved_duel_resumes_as_it_was(duel: Duel) {
  claim SavedDuel.of(duel).resume() == duel
  claim json.try_decode<SavedDuel>(json.encode(SavedDuel.of(duel))) == SavedDuel.of(duel)
}
