import test_tabs { css, wait }
import ../rules/helpers { move_of, random_duels }
import ../testing/opening { open_duel, open_played }
import ../testing/playing { key_in }
import ../testing/reading { tale }

with test_tabs

test "the tale says who couldn't move, after a reload too, until that move is taken back" {
  tab = open_duel(:friend, "2 AB, bump, 2 CD, bump, 1 EF, bump")
  key_in(tab, move_of("1 GH"))
  wait(1s)
  told = tale(tab)
  expect told.size == 7 and told[6] == "Clay carried 1 from G to H, making 3. Ebony couldn't move."
  tab.reload()
  expect tale(tab) == told
  tab.click("Take back")
  expect tab.count(css(".story li")) == 6 and not tab.has_text(css(".story"), "couldn't")
}

test "in an entry, only the sentences about points are in bold" {
  tab = open_duel(:friend, "2 AB, 1 DE, 2 BC")
  expect tale(tab)[2] == "Clay carried 2 from B to C, making 4. Clay scored on C!"
  expect tab.texts(css(".telling strong")) == ["Clay scored on C!"]
}

test "through whole games, a skip is told just where the same player moves next" {
  set_time_limit(2m)
  var skipped = Set<Text>()
  for played in random_duels(:kofi, 20, stage => stage.game.winner() is not none) {
    tab = open_played(played)
    told = tab.texts(css(".story li")).reversed()
    tab.close()
    expect told.size == played.turns.size
    for index, entry in told {
      (mover, rival) = if entry.starts_with("You") { ("You", "Kofi") } else { ("Kofi", "You") }
      if told.get(index + 1) is some(next) and next.starts_with(mover) {
        expect entry.ends_with(" {rival} couldn't move.")
        skipped.add(rival)
      } else {
        expect not entry.contains("couldn't")
      }
    }
  }

  expect skipped == Set.of(["You", "Kofi"])
}
