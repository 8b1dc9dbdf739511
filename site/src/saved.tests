// There's one duel in a browser, however many tabs show it.
import test_tabs { BrowserTab, css, open_tab, wait }
import ./reading { key_in, open_duel }
import ./rules/helpers { carry }
import ./words

with test_tabs

type Deed = move(pick: u8) | take_back | new_game | reload
data Step { is_in_first: Bool, deed: Deed }
type Steps = List<Step> where it.size <= 8

fn stored(tab: BrowserTab) -> SavedDuel {
  text = tab.stored(:local, "duel") else panic("nothing is saved")
  json.try_decode<SavedDuel>(text) else panic("can't read {text}")
}

fn begin_anew(tab: BrowserTab) {
  tab.press("n")
  tab.click("Begin")
}

fn expect_shown(tab: BrowserTab, duel: Duel) {
  yard = duel.game.yard
  for place in 0..8 {
    expect tab.name_of(css("#place-{place}")) == words.tower(yard, place)
  }

  expect tab.has_text(css(".sky-label"), "The sky stands at {yard.sky},")
  expect tab.count(css(".story li")) == duel.turns.size
}

test "whichever tab each step is taken in, both show the one duel that's saved" (steps: Steps) {
  set_time_limit(2m)
  first = open_duel(:friend)
  first.click("Turn sound off")  // Without sound, this doesn't need Chromium.
  second = open_tab("/")
  var model = Duel(Setup { opponent: :friend })
  for step in steps {
    tab = if step.is_in_first { first } else { second }
    match step.deed {
      :move(pick) => {
        moves = model.game.moves(model.game.turn)
        if moves.is_empty() { continue }
        move = moves[Int(pick) % moves.size]
        key_in(tab, move)
        expect model.play(move)
      }
      :take_back => {
        tab.press("u")
        model.take_back()
      }
      :new_game => {
        begin_anew(tab)
        model = Duel(stored(tab).setup)
      }
      :reload => tab.reload()
    }

    wait(3s)
    expect stored(tab) == SavedDuel.of(model)
    for shown in [first, second] { expect_shown(shown, model) }
  }
}

type Change = carry | bump | take_back | new_game | opponents_move

// A browser tells a frozen tab nothing of what the others save.
test "a tab that slept through some moves catches up, and doesn't save over them" {
  change = each(Change.carry, :bump, :take_back, :new_game, :opponents_move)
  setup = Setup { opponent: if change == :opponents_move { :kofi } else { :friend } }
  tab = open_duel(setup.opponent, [carry(1, 4, 3)])
  newer = SavedDuel { setup, moves: [carry(1, 4, 3), :bump, :bump, :bump] }
  tab.store(:local, "duel", json.encode(newer), is_heard: false)
  match change {
    :carry => key_in(tab, carry(1, 1, 0))
    :bump => tab.press("s")
    :take_back => tab.press("u")
    :new_game => begin_anew(tab)
    :opponents_move => {}
  }

  wait(3s)
  expect stored(tab) == newer
  expect_shown(tab, newer.resume())
}
