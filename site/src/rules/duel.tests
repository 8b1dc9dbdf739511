import ./helpers { carry }
import ./notation { write_yard }

fn duel_of(opponent: Opponent, moves: [Move], starter: Player = :clay) -> Duel {
  Duel.replay(Setup { opponent, starter }, moves) else panic("a move was refused")
}

test "moves that break the rules can't be replayed" {
  expect Duel.replay(Setup {}, [carry(1, 4, 5), carry(1, 5, 6)]) is none
  expect Duel.replay(Setup {}, List.filled(7, Move.bump)) is none
}

test "taking back a move takes back the opponent's reply too" {
  var duel = duel_of(:kofi, [carry(1, 4, 3), carry(1, 1, 0)])
  duel.take_back()
  expect duel == Duel(Setup {})
}

test "between friends, one move is taken back at a time" {
  var duel = duel_of(:friend, [carry(1, 4, 3), carry(1, 1, 0)])
  duel.take_back()
  expect write_yard(duel.game.yard) == "ec e ec ec . ce c ce" and duel.game.turn == :ebony
}

test "nothing is taken back past a stroke, whoever made it" {
  expect duel_of(:kofi, [carry(1, 4, 3), :bump]).turn_to_take_back() is none
  expect duel_of(:kofi, [:bump, carry(1, 1, 0)]).turn_to_take_back() is none
  expect duel_of(:kofi, [:bump, carry(1, 1, 0), carry(1, 4, 3)]).turn_to_take_back() == 2
}

test "the opponent's opening move can't be taken back" {
  expect duel_of(:kofi, [carry(1, 1, 0)], starter: :ebony).turn_to_take_back() is none
}
