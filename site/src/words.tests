import ./rules/helpers { game_of, move_of, random_duels }

const with_kofi = Setup { opponent: :kofi }

fn says(game: Game, move: Move) -> Text { forecast(with_kofi, game, move) }

test "a forecast says what a carry builds, and what it leaves the rival" {
  opening = game_of("ec e ec e c ce c ce")
  expect says(opening, move_of("2 AB")) == "Makes 3"
  expect says(opening, move_of("1 ED")) == "Makes 2, then Kofi can score"
  expect says(opening, move_of("1 EF")) == "Makes 3, then Kofi can score"
  expect says(opening, move_of("1 AB")) == "Too few to beat the old height"
}

test "a forecast tells scoring, wedging and winning apart" {
  yard = "ec cee c c c ec c c"
  expect says(game_of(yard), move_of("1 AB")) == "Scores, then Kofi can score"
  expect says(game_of(yard), move_of("2 AB")) == "Wedges it, and stops Kofi"
  expect says(game_of(yard, points: (2, 0)), move_of("1 AB")) == "Wins the game"
}

test "a forecast says whom a bump would help" {
  expect says(game_of("ce ce e c c ec c ce"), :bump) == "Lifts it to 6, and stops Kofi"
  expect says(game_of(". ceece c e c ce c e"), :bump) == "Scores for Kofi"
  expect says(game_of(". ceece c e c ce c e", points: (0, 2)), :bump) == "Loses the game"
  expect says(game_of("ceeec ceeec c e . . . ."), :bump) == "Scores twice"
  expect says(game_of("ceece ceeec c e . . . ."), :bump) == "Scores for both"
}

test "a rival's tower that's freed too late isn't reported as a point" {
  yard = "ceece ceeec c e . . . ."
  both = Turn { before: game_of(yard), move: :bump }
  expect scorers(with_kofi, both) == "You scored on B! Kofi scored on A!"
  last = Turn { before: game_of(yard, points: (2, 2)), move: :bump }
  expect scorers(with_kofi, last) == "You scored on B!"
}

test "advice names a chance, a threat or a forced stroke" {
  expect advice(with_kofi, game_of("ec cee c c c ec c c")) == "There's a point to be had."
  expect advice(with_kofi, game_of("ce ce e c c ec c ce")) == "Kofi threatens to score on A or B."
  expect advice(with_kofi, game_of("ce e ce ce e ce ce ."))
    == "There's nothing to carry, so bump the sky."
}

test "advice offers a bump only to a player who has a stroke" {
  yard = "ec e ec e c ce c ce"
  expect advice(with_kofi, game_of(yard, strokes: (3, 0))).ends_with("on top, or bump the sky.")
  expect advice(with_kofi, game_of(yard, strokes: (0, 3))).ends_with("on top.")
}

test "a tower is read from the top down" {
  yard = game_of(". ceece c e c ce c e").yard
  expect tower(yard, 0) == "A: bare ground"
  expect tower(yard, 1) == "B: 5 high and wedged, ebony on clay on ebony on ebony on clay"
}

// Plays at random until a game comes up in which this player has just been skipped.
fn duel_that_skips(player: Player) -> Duel {
  found = random_duels(:kofi, 1, duel => {
    movers = (duel.turns.last()?.player(), duel.game.turn)
    duel.game.winner() is none and movers == (some(player.rival()), player.rival())
  })

  found[0]
}

test "a skipped turn is explained" {
  expect situation(duel_that_skips(:ebony)).starts_with("Kofi can't move, so go again. ")
  expect situation(duel_that_skips(:clay)) == "You can't move, so Kofi goes again…"
}

test "the epilogue counts how far the sky rose" {
  yard = "ec e ec e c ce c ce"
  expect epilogue(game_of(yard)) == "Nobody bumped the sky, and it still hangs low."
  expect epilogue(game_of(yard, strokes: (1, 2)))
    == "The sky moved up 3 levels, and it has never come down."
}
