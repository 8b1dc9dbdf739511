// The figures in this file come from a separate minimax, which follows the README and has no
// pruning.
import test_tabs { css, wait }
import ./rules/duel { Opponent }
import ./rules/helpers { bumps }
import ./rules/samples { telling_moves }
import ./testing/opening { open_duel }
import ./testing/playing { follow_the_scale }
import ./testing/reading { drawn_sky, drawn_tally, drawn_yard, status }
import ./testing/timing { opponents_pause, search_time, until_calling_worker, until_searching }

with test_tabs

test "the opponent weighs its choices, says so, and makes the heavier move" {
  // Clay has left D and F adding up to 4, so Kofi takes the point.
  tab = open_duel(:kofi, "1 ED")
  wait(500ms)
  expect status(tab) == "Kofi is weighing it up…" and tab.is_disabled(css(".bump"))
  expect tab.texts(css(".heavier .plan")) == ["2 from F to D"]
  expect tab.texts(css(".pans .plan")) == ["2 from F to D", "sky to 6"]
  expect tab.texts(css(".pans .worth")) == ["even", "−0.40"]
  expect tab.is_visible("Kofi counted 3 strokes against your 3, and chose to build to 4.")
  expect tab.attribute(css(".scale .beam"), "style") == "rotate: -8deg;"
  wait(700ms)
  expect tab.count(css(".lifted")) == 2 and tab.count(css(".lifted[style*='553px']")) == 2
  wait(5s)
  expect drawn_tally(tab, "ebony") == (1, 3) and drawn_yard(tab) == "ec e ec ee c c c ce"
}

test "Kofi, Esi and Aberewa look 2, 4 and 8 moves ahead, and make the move that they found" {
  (opponent, worths, plans) = each(
    (Opponent.kofi, "−0.12 −1.16", Set.of(["1 from A to C", "1 from C to A"])),
    (Opponent.esi, "+0.04 −0.36", Set.of(["3 from C to D"])),
    (Opponent.aberewa, "+0.48 −0.28", Set.of(["2 from H to F"])),
  )
  tab = open_duel(opponent, telling_moves)
  wait(500ms)
  plan = tab.texts(css(".heavier .plan")).join("")
  expect tab.texts(css(".pans .worth")).join(" ") == worths and plans.has(plan)
  wait(600ms)
  expect status(tab).starts_with("{opponent.title} carried {plan}, ")
}

test "chance picks among builds of equal worth" {
  tab = open_duel(:kofi, telling_moves)
  var plans = Set<Text>()
  for _ in 0..8 {
    wait(500ms)
    plans.add(tab.texts(css(".heavier .plan")).join(""))
    tab.reload()
  }

  expect plans == Set.of(["1 from A to C", "1 from C to A"])
}

test "the scale says whose lead it shows, and why a pan is empty" {
  tab = open_duel(:friend, bumps(6))
  tab.press("w")
  wait(100ms)
  expect tab.texts(css(".pans .plan")).last() == "no strokes left"
  expect tab.texts(css(".scale small")) == ["The figures estimate the lead in points for Clay."]
}

test "a hint looks 8 moves ahead, whoever the opponent is" {
  // Here too, no other foresight gives these figures.
  opponent = each(Opponent.kofi, :esi, :aberewa, :friend)
  tab = open_duel(opponent, "1 GH, bump, bump, 1 BC")
  tab.press("w")
  wait(100ms)
  expect tab.texts(css(".pans .worth")) == ["+0.48", "−1.28"]
  expect tab.texts(css(".weigh small")) == ["Best: 3 from H to F"]
}

test "Kofi's weighing isn't passed off as a hint in a later game from the same yard" {
  set_time_limit(2m)
  tab = open_duel(:kofi, starter: :ebony)
  wait(500ms)
  expect tab.texts(css(".pans .worth")) == ["−0.04", "−0.32"]
  loop {
    tab.press("n")
    tab.click("A friend")
    tab.click(css("[name=starter][value=ebony]"))
    tab.click("Begin")
    if drawn_yard(tab) == "ec e ec e c ce c ce" { break }
  }

  expect tab.count(css(".pans .worth")) == 0
  tab.press("w")
  wait(100ms)
  expect tab.texts(css(".pans .worth")) == ["+0.16", "−1.20"]
}

test "the opponent spends a stroke when the bump is the heavier" {
  // Kofi's own tower is wedged on F.
  tab = open_duel(:kofi, "1 GF, 2 HF, 1 ED")
  wait(500ms)
  expect tab.texts(css(".pans .worth")) == ["−0.37", "+0.52"]
  expect tab.texts(css(".heavier .plan")) == ["sky to 6"]
  wait(4s)
  expect drawn_sky(tab) == 6 and drawn_tally(tab, "ebony") == (1, 2)
  expect drawn_tally(tab, "clay") == (0, 3)
}

test "a person can't move for the opponent" {
  tab = open_duel(:kofi, "1 ED")
  for key in ["s", "f", "left", "w"] { tab.press(key) }
  wait(6s)
  expect drawn_sky(tab) == 5 and drawn_tally(tab, "ebony") == (1, 3)
}

test "a hint names a move without making it, and goes once the turn is over" {
  tab = open_duel(:friend, "2 AB")
  tab.double_click(css(".weigh"))
  wait(1s)
  plan = tab.texts(css(".heavier .plan")).join("")
  expect tab.texts(css(".weigh small")) == ["Best: {plan}"]
  expect drawn_yard(tab) == ". eec ec e c ce c ce"
  tab.press("s")
  expect tab.count(css(".plan")) == 0
}

test "the page goes on taking input while Aberewa searches" {
  takes_back = each(false, true)
  tab = open_duel(:aberewa, "1 ED")
  wait(opponents_pause + each(until_calling_worker, until_searching))
  expect status(tab) == "Aberewa is weighing it up…" and tab.count(css(".worth")) == 0
  if takes_back { tab.press("u") }
  wait(search_time)
  expect tab.count(css(".worth")) == if takes_back { 0 } else { 2 }
  wait(5s)
  expect tab.count(css(".story li")) == if takes_back { 0 } else { 2 }
}

test "a hint's search ends with its turn, so the next hint isn't kept waiting" {
  tab = open_duel(:friend, "1 GH, bump, bump, 1 BC, 3 HF")
  for key in ["w", "u", "w"] { tab.press(key) }
  wait(100ms)
  expect tab.texts(css(".pans .worth")) == ["+0.48", "−1.28"]
}

test "following the scale beats Kofi, and the third point ends the game" {
  set_time_limit(2m)
  tab = open_duel(:kofi)
  while tab.count(css(".ending")) == 0 {
    if tab.is_enabled(css(".weigh")) { follow_the_scale(tab) }
    wait(8s)
  }

  (lost, strokes) = drawn_tally(tab, "ebony")
  expect tab.texts(css(".ending h2")) == ["You win, 3 to {lost}."]
  expect drawn_tally(tab, "clay").0 == 3
  expect drawn_sky(tab) == 11 - strokes - drawn_tally(tab, "clay").1

  yard = drawn_yard(tab)
  for key in ["s", "a", "right", "d", "left"] { tab.press(key) }
  wait(1s)
  expect drawn_yard(tab) == yard
  tab.click("Challenge Esi")
  expect tab.texts(css(".player h2")) == ["You", "Esi"] and drawn_tally(tab, "clay") == (0, 3)
}
