import random
import test_tabs { css, wait }
import ../reading { key_in, open_duel, open_played }
import ../rules/duel { Duel, Setup }
import ../rules/helpers { move_of }

with test_tabs

test "the tale says who couldn't move, after a reload too, until that move is taken back" {
  tab = open_duel(:friend, "2 AB, bump, 2 CD, bump, 1 EF, bump")
  key_in(tab, move_of("1 GH"))
  wait(1s)
  tale = tab.texts(css(".telling"))
  expect tale.size == 7 and tale[0] == "Clay carried 1 from G to H, making 3. Ebony couldn't move."
  tab.reload()
  expect tab.texts(css(".telling")) == tale
  tab.click("Take back")
  expect tab.count(css(".story li")) == 6 and not tab.has_text(css(".story"), "couldn't")
}

test "through whole games, a skip is told just where the same player moves next" {
  set_time_limit(2m)
  var rng = random.new(1), skipped = Set<Text>()
  for _ in 0..20 {
    var played = Duel(Setup { opponent: :kofi })
    while played.game.winner() is none {
      moves = played.game.moves(played.game.turn)
      _ = played.play(moves[rng.below(moves.size)])
    }

    tab = open_played(played)
    tale = tab.texts(css(".story li")).reversed()
    tab.close()
    expect tale.size == played.turns.size
    for index, entry in tale {
      (mover, rival) = if entry.starts_with("You") { ("You", "Kofi") } else { ("Kofi", "You") }
      if tale.get(index + 1) is some(next) and next.starts_with(mover) {
        expect entry.ends_with(" {rival} couldn't move.")
        skipped.add(rival)
      } else {
        expect not entry.contains("couldn't")
      }
    }
  }

  expect skipped == Set.of(["You", "Kofi"])
}
