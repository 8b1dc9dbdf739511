import ./helpers { duel_from, move_of, moves_in }
import ./notation { write_yard }
import ./samples { friends_midway, kofi_midway, kofis_win, narrow_win }

test "moves that break the rules can't be replayed" {
  expect Duel.replay(Setup {}, moves_in("1 EF, 1 FG")) is none
  expect Duel.replay(Setup {}, List.filled(7, Move.bump)) is none
}

test "taking back a move takes back the opponent's reply too" {
  var duel = duel_from(:kofi, 0, "1 ED, 1 BA")
  duel.take_back()
  expect duel == Duel(Setup {})
}

test "between friends, one move is taken back at a time" {
  var duel = duel_from(:friend, 0, "1 ED, 1 BA")
  duel.take_back()
  expect write_yard(duel.game.yard) == "ec e ec ec . ce c ce" and duel.game.turn == :ebony
}

test "nothing is taken back past a stroke, whoever made it" {
  expect duel_from(:kofi, 0, "1 ED, bump").turn_to_take_back() is none
  expect duel_from(:kofi, 0, "bump, 1 BA").turn_to_take_back() is none
  expect duel_from(:kofi, 0, "bump, 1 BA, 1 ED").turn_to_take_back() == 2
}

test "the opponent's opening move can't be taken back" {
  expect duel_from(:kofi, 0, "1 BA", starter: :ebony).turn_to_take_back() is none
}

test "a second try starts from a person's move in a finished game, and from nowhere else" {
  expect List.filled_by(7, index => kofis_win().try_from(index) is not none)
    == [true, false, true, false, true, false, false]
  expect narrow_win().try_from(1) is not none
  expect duel_from(:friend, 0, "1 ED, 1 BA").try_from(1) is none
}

test "a second try can be taken back to where it began, and no further" {
  start = narrow_win().try_from(7) else panic("there's no try")
  expect write_yard(start.game.yard) == "ce c ce ec c ee c e" and start.turns.size == 7
  var duel = copy start
  expect duel.play(move_of("2 AB"))
  for _ in 0..2 {
    duel.take_back()
    expect duel == start
  }
}

test "a second try can't begin after its last move" {
  expect Duel.replay(Setup {}, [Move.bump], try_start: 1) is not none
  expect Duel.replay(Setup {}, [Move.bump], try_start: 2) is none
}

// Lists the moves that a duel can go back to, counting from 1. It tries one past the last, too.
fn ways_back(duel: Duel) -> List<Int> {
  var numbers = List<Int>()
  for index in 0..=duel.turns.size {
    var earlier = copy duel
    if earlier.go_back_to(index) { numbers.push(index + 1) } else { expect earlier == duel }
  }

  numbers
}

test "a game that's under way can go back to a person's moves, and a finished one to none" {
  expect ways_back(friends_midway()) == [1, 2, 3, 4, 5] and ways_back(kofi_midway()) == [2, 4]
  expect ways_back(Duel(Setup {})) == []
    and ways_back(narrow_win()) == []
    and ways_back(kofis_win()) == []
}

test "going back to a move gives the duel that the moves before it made" {
  var duel = friends_midway()
  expect duel.go_back_to(2) and duel == duel_from(:friend, 5, "2 FG, 1 EG")
}

test "there's no going back to a stroke or past one, whoever made it" {
  expect ways_back(duel_from(:friend, 0, "1 ED, bump")) == []
  expect ways_back(duel_from(:kofi, 0, "1 ED, bump, 1 GH")) == [3]
  expect ways_back(duel_from(:kofi, 0, "bump, 1 BA, 1 ED")) == [3]
}

test "a second try can go back to where it began, and no further" {
  start = narrow_win().try_from(2) else panic("there's no try")
  var duel = copy start
  expect duel.play(move_of("2 HG")) and duel.play(move_of("2 GF"))
  expect ways_back(start) == [] and ways_back(duel) == [3, 4]
  expect duel.go_back_to(2) and duel == start
}
