// The duels that tests in several files play on from, or look back over.
import ./duel { Duel }
import ./helpers { duel_from }

// Kofi scores with each of his three moves, and the person makes two slips.
pub fn kofis_win() -> Duel { duel_from(:kofi, 3, "1 GF, 1 EF, 1 GF, 1 EF, 1 GF, 1 EF") }

// Clay beats a friend 3 to 2, in nine moves that have every kind of mark.
pub fn narrow_win() -> Duel {
  duel_from(:friend, 5, "2 FG, 1 EG, 2 HG, 2 GF, 1 DE, bump, 3 EC, 2 CD, 1 ED")
}

pub const narrow_win_marks: List<Text> = [
  "1 Slip",
  "3 Gave the game away",
  "6 Missed a sure win",
  "7 Gave the game away",
  "8 Gave the game away",
]

// This is that duel without its last move, so Clay can win by 1 ED.
pub fn before_narrow_win() -> Duel {
  duel_from(:friend, 5, "2 FG, 1 EG, 2 HG, 2 GF, 1 DE, bump, 3 EC, 2 CD")
}

// This is its start, with Clay to play in "ce c ce c e ec e ec".
pub fn friends_at_start() -> Duel { duel_from(:friend, 5, "") }

// This is its first five moves, with no stroke yet. Ebony is to play in "ce c ce . cec ee c e".
pub fn friends_midway() -> Duel { duel_from(:friend, 5, "2 FG, 1 EG, 2 HG, 2 GF, 1 DE") }

// Kofi started, and it's the person's third turn.
pub fn kofi_midway() -> Duel {
  duel_from(:kofi, 1, "1 BA, 1 DC, 1 AC, 2 FE, 1 DE", starter: :ebony)
}

// Friends play twelve moves, of which one is only just a slip and another only just isn't.
pub fn win_after_slips() -> Duel {
  duel_from(:friend, 0, "2 AB, 1 DC, 2 BC, 2 HG, bump, 2 FG, 1 FG, 2 HG, 1 ED, 1 HG, 1 DF, 2 GF")
}

// Clay can win by 2 CD, while 1 CD is allowed and doesn't win.
pub fn before_win_by_two_mortars() -> Duel {
  duel_from(:friend, 3, "2 FE, 1 GE, 1 GF, 2 EF, 1 ED", starter: :ebony)
}

// After these moves from yard 0, each foresight from 1 to 8 puts a different pair of figures on the
// scale, and Kofi has two builds of equal worth.
pub const telling_moves = "1 GF, 1 DC, 1 EF, 1 BA, 1 GF"
