import ./helpers { game_of, move_of }
import ./notation { write_yard }

fn points(game: Game) -> (Int, Int) { (game.clay.points, game.ebony.points) }

test "a carry that scores nothing passes the turn" {
  game = game_of("ec e ec e c ce c ce").after(move_of("1 EF"))
  expect write_yard(game.yard) == "ec e ec e . cec c ce"
  expect game.turn == :ebony and points(game) == (0, 0)
}

test "a tower that comes one short of the sky scores, and tumbles" {
  game = game_of("ec . ce e c ce c cee").after(move_of("2 AC"))
  expect points(game) == (1, 0) and game.turn == :ebony
  expect write_yard(game.yard) == "e e cc e c ce c cee"
}

test "a bump moves the scoring height, so the same carry no longer scores" {
  game = game_of("ec . ce e c ce c cee", strokes: (3, 2)).after(move_of("2 AC"))
  expect points(game) == (0, 0) and game.yard.height(2) == 4
}

test "a tower that touches the sky doesn't score, and can't be moved or added to" {
  game = game_of("ec cee c e c ce c e").after(move_of("2 AB"))
  expect points(game) == (0, 0) and game.yard.is_wedged(1)
  expect game.refusal(:clay, move_of("5 BC")) == :wedged
  expect game.refusal(:clay, move_of("1 CB")) == :through_the_sky
}

test "a load that wouldn't fit under the sky can move once it's higher" {
  yard = "eec cec c e . ce c e"
  expect game_of(yard).refusal(:clay, move_of("3 AB")) == :through_the_sky
  expect game_of(yard).after(:bump).refusal(:clay, move_of("3 AB")) is none
}

test "a tower that's hemmed in by a wedged one can move again after a bump" {
  game = game_of("ec eccce e e ce e . .")
  expect game.moves(:clay) == [Move.bump]
  expect game.after(:bump).moves(:clay).has(move_of("2 AB"))
}

test "a bump scores a wedged tower for whoever tops it" {
  expect points(game_of(". ceeec c e c ce c e").after(:bump)) == (1, 0)
  expect points(game_of(". ceece c e c ce c e").after(:bump)) == (0, 1)
  expect points(game_of("ceeec ceeec c e . . . .").after(:bump)) == (2, 0)
}

test "when one stroke frees two towers, the left one tumbles first" {
  // B's mortars land on B, C, A, E and H, while D still stands. Then D's land on D, D, E, C and F.
  game = game_of(". ceeec . eccce . c e .").after(:bump)
  expect write_yard(game.yard) == "e c ec ec ec ce e c" and points(game) == (1, 1)
}

test "a winning bump still scores the rival's tower that it frees" {
  had = each(0, 1)
  game = game_of("ceece ceeec c e . . . .", points: (2, had)).after(:bump)
  expect game.winner() == :clay and points(game) == (3, had + 1)
}

test "if a bump would bring both to three, the one who struck wins" {
  game = game_of("ceece ceeec c e . . . .", points: (2, 2)).after(:bump)
  expect game.winner() == :clay and points(game) == (3, 2)
  expect game.refusal(:ebony, :bump) == :game_over
}

test "each wrong move is refused for its own reason" {
  game = game_of("eec e . ec c cee c e")
  expect game.refusal(:clay, move_of("1 BA")) == :not_on_top
  expect game.refusal(:clay, move_of("1 CB")) == :not_on_top
  expect game.refusal(:clay, move_of("1 DC")) == :not_next
  expect game.refusal(:clay, move_of("1 DA")) == :not_next
  expect game.refusal(:clay, move_of("2 AB")) == :too_few
  expect game.refusal(:clay, move_of("0 EF")) == :too_few
  expect game.refusal(:clay, move_of("2 EF")) == :too_many
  expect game_of("ec e ec e c ce c ce", strokes: (0, 1)).refusal(:clay, :bump) == :no_strokes
}

test "nothing may be wedged once the last stroke is spent" {
  yard = "ecececece ec c . . . . ."
  expect game_of(yard, strokes: (0, 0)).refusal(:clay, move_of("2 BA")) == :wedged_for_good
  with_stroke = game_of("ecececec eec c . . . . .", strokes: (0, 1))
  expect with_stroke.refusal(:clay, move_of("2 BA")) is none
}

test "a player with no move is skipped, but one with only a stroke has to use it" {
  yard = "ec e ec ec ec c ec ."
  expect game_of(yard, strokes: (3, 0)).after(move_of("2 AB")).turn == :clay
  forced = game_of(yard, strokes: (2, 1)).after(move_of("2 AB"))
  expect forced.turn == :ebony and forced.moves(:ebony) == [Move.bump]
}
