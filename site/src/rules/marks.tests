import ./duel { Duel }
import ./helpers { move_of }
import ./samples { kofis_win, narrow_win, win_after_slips }

// Lists the marks as in "1 slip", where the moves are numbered from 1.
fn marks_in(played: Duel) -> List<Text> {
  var found = List<Text>()
  for index, turn in played.turns {
    if not played.is_person(turn.player()) { continue }
    if review(turn).mark is some(mark) { found.push("{index + 1} {mark.name}") }
  }

  found
}

fn worths(turn: Turn) -> (Int, Int) {
  found = review(turn)
  (found.made.worth, found.best.worth)
}

test mark_for {
  -1000, -999  => some(:gave_it_away)
  -1003, 1005  => some(:gave_it_away)
  999, 1000    => some(:missed_a_win)
  -999, 1000   => some(:missed_a_win)
  -22, 28      => some(:slip)
  -999, 999    => some(:slip)
  -21, 28      => none
  28, 28       => none
  1000, 1007   => none
  -1006, -1000 => none
}

test "in Kofi's win, move 5 has no mark, since every move there loses" {
  set_time_limit(2m)
  played = kofis_win()
  expect marks_in(played) == ["1 slip", "3 slip"]
  expect worths(played.turns[0]) == (-120, 28) and worths(played.turns[2]) == (-288, -72)
  expect review(played.turns[4]).best.worth <= -1000
}

test "the narrow win has every kind of mark" {
  set_time_limit(2m)
  expect marks_in(narrow_win())
    == ["1 slip", "3 gave_it_away", "6 missed_a_win", "7 gave_it_away", "8 gave_it_away"]
}

test "0.52 short is a slip, but 0.48 short and a slower win aren't" {
  set_time_limit(2m)
  played = win_after_slips()
  expect marks_in(played) == ["1 slip", "2 slip", "6 slip", "7 slip", "9 gave_it_away"]
  expect worths(played.turns[0]) == (-36, 16) and worths(played.turns[2]) == (-28, 20)
  tenth = review(played.turns[9])
  expect 1000 <= tenth.made.worth < tenth.best.worth and tenth.best.move == move_of("2 HG")
}
