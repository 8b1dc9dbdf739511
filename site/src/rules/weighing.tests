import ./helpers { game_after_picks, game_of, move_of, moves_in }
import ./openings { Opening, new_game, opening_count }

fn choose(game: Game, foresight: Foresight, luck: Size = 0) -> Move {
  weigh(game, foresight, luck).best()?.move else panic("there's no move")
}

// This is minimax with no pruning.
fn plain_worth(game: Game, player: Player, depth: Int) -> Int {
  if game.winner() == player { return 1000 + depth }
  if game.winner() == player.rival() { return -1000 - depth }
  if depth == 0 {
    return plain_standing(game, player) - plain_standing(game, player.rival())
  }

  worths = game.moves(game.turn).map(move => plain_worth(game.after(move), player, depth - 1))
  (if game.turn == player { worths.max() } else { worths.min() }) else panic("there's no move")
}

// Counts up a player's side as the README says to, with nothing from the search.
fn plain_standing(game: Game, player: Player) -> Int {
  tally = if player == :clay { game.clay } else { game.ebony }
  var total = 100 * tally.points + 20 * tally.strokes
  for tower in game.yard.towers {
    if tower.is_empty() or tower[tower.size - 1].owner != player { continue }
    total += match (tower.size == game.yard.sky, tally.strokes) {
      (false, _) => 4 + 2 * tower.size
      (true, 0) => 15
      (true, _) => 65
    }
  }

  total
}

fn expect_plain_weighing(game: Game, foresight: Foresight, luck: Size) {
  weighing = weigh(game, foresight, luck)
  choices = game.moves(game.turn)
    .map(move => Choice { move, worth: plain_worth(game.after(move), game.turn, foresight - 1) })
  builds = choices.filter(choice => choice.move != :bump)
  expect weighing.build?.worth == builds.map(build => build.worth).max()
  expect weighing.bump == choices.first_where(choice => choice.move == :bump)
  if weighing.build is some(build) { expect builds.has(build) }
  for choice in choices { expect weigh_move(game, choice.move, foresight) == choice }
}

test "pruning changes neither side of the scale" (opening: Opening, picks: List<u8>, luck: u8) {
  for foresight in 1..=4 {
    expect_plain_weighing(game_after_picks(opening, picks), foresight, luck)
  }
}

test "nor does it in the deeper searches, up to Aberewa's" {
  set_time_limit(2m)
  game = game_of("cec e ec e . cc eec .", strokes: each((2, 0), (1, 1), (0, 2)), points: (2, 1))
  expect_plain_weighing(game, each(5..=8), 0)
}

test "luck picks among the best builds, and only among them" {
  game = game_of("ce e ec c e ce c ec")
  chosen = List.filled_by(12, luck => weigh(game, 2, luck).build).filter_map(build => build?.move)
  expect Set.of(chosen) == Set.of(moves_in("2 CB, 1 DE"))
}

test "a standing counts points, strokes and the towers that are topped" {
  game = game_of(". ceeec c e c ce c e", points: (1, 2))
  expect standing(game, :clay) == 100 + 60 + 65 + 3 * 6
  expect standing(game, :ebony) == 200 + 60 + 6 + 8 + 6
}

test "a wedged tower is worth less to a player with no stroke to free it" {
  yard = ". ceeeceec c e c e . ."
  expect standing(game_of(yard, strokes: (1, 2)), :clay) == 20 + 65 + 2 * 6
  expect standing(game_of(yard, strokes: (0, 3)), :clay) == 15 + 2 * 6
}

test "even the shortest sight counts a point that the rival's stroke would bring" {
  // Ebony's wedged tower is the winning point, if Ebony has a stroke left to free it.
  yard = "ceeeceee . . . c c c c"
  expect weigh(game_of(yard, strokes: (2, 1), points: (0, 2)), 2, 0).build?.worth == -1000
  expect weigh(game_of(yard, strokes: (3, 0), points: (0, 2)), 2, 0).build?.worth == 60 + 16 - 215
}

test "it takes a winning point" {
  game = game_of("ec . ce e c ce c cee", points: (2, 2))
  expect game.after(choose(game, each(2, 4, 8))).winner() == :clay
}

test "it bumps when only that spoils the rival's winning point" {
  game = game_of("ce ce e c c ec c ce", points: (0, 2))
  expect choose(game, 2) == :bump
}

test "under the same sky, who holds the strokes changes the height that it builds to" {
  yard = "cec e ec e . cc eec ."
  (holding, lacking) = (game_of(yard, strokes: (3, 0)), game_of(yard, strokes: (0, 3)))
  expect holding.yard == lacking.yard
  expect choose(holding, 4) == move_of("3 AB")
  expect choose(lacking, 4) == move_of("2 CD")
}

test "seeing further wins most games" {
  var wins = 0
  for opening in 0..opening_count {
    for starter in Player.all {
      var game = new_game(opening, starter)
      while game.winner() is none {
        game = game.after(choose(game, if game.turn == :clay { 4 } else { 2 }))
      }

      if game.winner() == :clay { wins += 1 }
    }
  }

  expect wins >= 9
}
