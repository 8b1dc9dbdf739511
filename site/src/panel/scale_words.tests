import ../rules/duel { Setup }
import ../rules/helpers { game_of, move_of }

fn weighing_of(build: Int?, bump: Int?) -> Weighing {
  Weighing {
    build: build.map(worth => Choice { move: move_of("1 ED"), worth }),
    bump: bump.map(worth => Choice { move: :bump, worth }),
  }
}

test "the heavier pan goes down, further for a greater difference" {
  expect tilt(weighing_of(30, 28)) == -4 and tilt(weighing_of(-60, 0)) == 10
  expect tilt(weighing_of(12, 12)) == 0 and tilt(weighing_of(1003, -1001)) == -14
  expect tilt(weighing_of(none, -1001)) == 14 and tilt(weighing_of(-1001, none)) == -14
}

test "worth is shown in points" {
  shown = [1000, 136, 0, -4, -1002].map(amount => worth(Choice { move: :bump, worth: amount }))
  expect shown == ["wins", "+1.36", "even", "−0.04", "loses"]
}

test "only a forced result is called a win or a loss" {
  shown = [999, 1000, -999, -1000].map(amount => worth(Choice { move: :bump, worth: amount }))
  expect shown == ["+9.99", "wins", "−9.99", "loses"]
}

test "the reasoning counts each player's strokes" {
  game = game_of("ec e ec e c ce c ce", strokes: (1, 3))
  expect reasoning(Duel(Setup {}), game, move_of("1 EF"))
    == "With 1 stroke against 3, the scale says to build to 3."
  expect reasoning(Duel(Setup {}), game.after(:bump), :bump)
    == "Kofi counted 3 strokes against your 0, and chose to bump the sky."
}
