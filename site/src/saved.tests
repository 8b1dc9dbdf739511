// There's one duel in a browser, however many tabs show it, and it reopens as it was left.
import test_tabs { BrowserTab, css, open_tab, wait }
import ./rules/helpers { move_of, moves_in }
import ./rules/notation { write_yard }
import ./rules/openings { opening_count }
import ./rules/samples { telling_moves }
import ./testing/opening { open_duel, open_saved }
import ./testing/playing { key_in }
import ./testing/reading { drawn_sky, drawn_tally, drawn_yard }
import ./words

with test_tabs

type Deed = move(pick: u8) | take_back | new_game | reload
data Step { is_in_first: Bool, deed: Deed }
type Steps = List<Step> where it.size <= 8

fn stored(tab: BrowserTab) -> SavedDuel {
  text = tab.stored(:local, "duel") else panic("nothing is saved")
  json.try_decode<SavedDuel>(text) else panic("can't read {text}")
}

fn begin_anew(tab: BrowserTab) {
  tab.press("n")
  tab.click("Begin")
}

fn expect_shown(tab: BrowserTab, duel: Duel) {
  yard = duel.game.yard
  for place in 0..8 {
    expect tab.name_of(css("#place-{place}")) == words.tower(yard, place)
  }

  expect tab.has_text(css(".sky-label"), "The sky stands at {yard.sky},")
  expect tab.count(css(".story li")) == duel.turns.size
}

test "whichever tab each step is taken in, both show the one duel that's saved" (steps: Steps) {
  set_time_limit(2m)
  first = open_duel(:friend)
  first.click("Turn sound off")  // Without sound, this doesn't need Chromium.
  second = open_tab("/")
  second.set_frame_rate(4)
  var model = Duel(Setup { opponent: :friend })
  for step in steps {
    tab = if step.is_in_first { first } else { second }
    match step.deed {
      :move(pick) => {
        moves = model.game.moves(model.game.turn)
        if moves.is_empty() { continue }
        move = moves[Int(pick) % moves.size]
        key_in(tab, move)
        expect model.play(move)
      }
      :take_back => {
        tab.press("u")
        model.take_back()
      }
      :new_game => {
        begin_anew(tab)
        model = Duel(stored(tab).setup)
      }
      :reload => tab.reload()
    }

    wait(3s)
    expect stored(tab) == SavedDuel.of(model)
    for shown in [first, second] { expect_shown(shown, model) }
  }
}

type Change = carry | bump | take_back | new_game | opponents_move

// A browser tells a frozen tab nothing of what the others save.
test "a tab that slept through some moves catches up, and doesn't save over them" {
  change = each(Change.carry, :bump, :take_back, :new_game, :opponents_move)
  setup = Setup { opponent: if change == :opponents_move { :kofi } else { :friend } }
  tab = open_duel(setup.opponent, "1 ED")
  newer = SavedDuel { setup, moves: moves_in("1 ED, bump, bump, bump") }
  tab.store(:local, "duel", json.encode(newer), is_heard: false)
  match change {
    :carry => key_in(tab, move_of("1 BA"))
    :bump => tab.press("s")
    :take_back => tab.press("u")
    :new_game => begin_anew(tab)
    :opponents_move => {}
  }

  wait(3s)
  expect stored(tab) == newer
  expect_shown(tab, newer.resume())
}

test "a tab keeps its duel if what's saved is erased or spoiled" {
  illegal = json.encode(SavedDuel { moves: List.filled(7, :bump) })
  tab = open_duel(:friend, "bump")
  tab.store(:local, "duel", each(none, some("spoiled"), some(illegal)), is_heard: each(true, false))
  tab.press("s")
  wait(1s)
  expect stored(tab) == SavedDuel { setup: Setup { opponent: :friend }, moves: [:bump, :bump] }
}

test "a load that's held is put back when another tab moves" {
  first = open_duel(:friend)
  second = open_tab("/")
  second.press("c")
  expect second.count(css(".lifted")) == 2
  first.press("s")
  wait(1s)
  expect second.count(css(".lifted")) == 0
}

test "the opponent replies once, in the tab that's being played, or in another if that's closed" {
  is_closed = each(false, true)
  playing = open_duel(:kofi)
  watching = open_tab("/")
  key_in(playing, move_of("1 ED"))
  if is_closed { playing.close() }
  wait(20s)
  expect stored(watching).moves == moves_in("1 ED, 2 FD")
  expect_shown(watching, stored(watching).resume())
  expect (if is_closed { watching } else { playing }).count(css(".reasoning", showing: "Kofi")) == 1
  expect watching.count(css(".worth")) == if is_closed { 2 } else { 0 }
}

test "two tabs that reply for the opponent at the same moment agree on one move" {
  before_reply = json.encode(SavedDuel { moves: moves_in(telling_moves) })
  first = open_duel(:kofi, telling_moves)
  second = open_tab("/")
  for _ in 0..6 {
    first.store(:local, "duel", before_reply, is_heard: false)
    for tab in [first, second] { tab.reload() }
    wait(5s)
    duel = stored(first).resume()
    expect duel.turns.size == 6
    for tab in [first, second] {
      expect_shown(tab, duel)
      for plan in tab.texts(css(".heavier .plan")) {
        expect tab.has_text(css(".story li:first-child"), "Kofi carried {plan}")
      }
    }
  }
}

// People's browsers hold these numbers and names, so they can be added to but never changed.
const saved_yards: List<Text> = [
  "ec e ec e c ce c ce",
  "ec e ce c e ec c ce",
  "ce c ec e c ce e ec",
  "ce e ec c e ce c ec",
  "ec c ce e c ec e ce",
  "ce c ce c e ec e ec",
]

test "each saved number and name means the yard and the players that it always has" {
  expect saved_yards.size == opening_count
  opponent = each("kofi", "esi", "aberewa", "friend")
  starter = each("clay", "ebony")
  for number, yard in saved_yards {
    setup = "\"opponent\":\"{opponent}\",\"opening\":{number},\"starter\":\"{starter}\""
    duel = json.decode<SavedDuel>("\{\"setup\":\{{setup}},\"moves\":[]}").resume()
    expect write_yard(duel.game.yard) == yard
    expect duel.setup.opponent.name == opponent and duel.game.turn.name == starter
  }
}

test "a game that was saved in another yard reopens as it was left" {
  tab = open_saved(
    `{"setup":{"opponent":"friend","opening":4,"starter":"clay"},`
      + `"moves":[{"carry":{"count":2,"from":0,"to":1}}]}`
  )
  expect drawn_yard(tab) == ". cec ce e c ec e ce"
  expect tab.texts(css(".player.active h2")) == ["Ebony"]
}

test "a saved stroke is still spent when the game reopens" {
  tab = open_saved(`{"setup":{"opponent":"esi","opening":5,"starter":"ebony"},"moves":["bump"]}`)
  expect drawn_yard(tab) == "ce c ce c e ec e ec" and drawn_sky(tab) == 6
  expect drawn_tally(tab, "ebony") == (0, 2) and drawn_tally(tab, "clay") == (0, 3)
}

test "a game that was saved before there were second tries isn't one, and can be taken back" {
  tab = open_saved(
    `{"setup":{"opponent":"friend","opening":4,"starter":"clay"},`
      + `"moves":[{"carry":{"count":2,"from":0,"to":1}}]}`
  )
  tab.press("u")
  expect drawn_yard(tab) == "ec c ce e c ec e ce" and stored(tab).try_start is none
}

test "a saved second try reopens with its earlier moves out of reach" {
  tab = open_saved(
    `{"setup":{"opponent":"friend","opening":4,"starter":"clay"},`
      + `"moves":[{"carry":{"count":2,"from":0,"to":1}}],"try_start":1}`
  )
  tab.press("u")
  expect drawn_yard(tab) == ". cec ce e c ec e ce"
}
