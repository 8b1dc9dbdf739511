# Reviews

## 2027-01-09, of b07a666

Two small bugs were seen, and none in the rules, the scale, the marks or Back to here. Games are
written as in TICKET.md.

### What was tried

All of it was on the built site, in Chromium.

- Random play between friends and against each opponent, with a second tab open, compared with a model
  that was written from README.md's rules. That was 844 steps, with 71 uses of Back to here, and with
  take-backs, reloads and second tries. The yard, the score, the entries that have the button, Kofi's
  and Esi's replies and 22 weighings for marks all agreed. So did hints in crowded positions, which
  took under 0.1 s.
- Double clicks on Back to here, 50 to 800 ms apart, and double taps at four phone sizes. Enter and
  Space, held down and pressed twice, on the buttons that move, go back or replace the game.
- Going back while Kofi thinks, while a hint is sought, and while another tab drags a load.
- S with Ctrl, Alt or Meta, keys behind a dialog, and a drag by touch.
- A saved game that's cut short or has impossible moves, and storage that's full, which the page says.
- The banner over games that end with a tower wedged, at 17 sizes.

### Bugs

**1. Holding Space on the winning move throws the finished game away.**

- Input: between friends, from yard 5, Clay starts: 2 FG, 1 EG, 2 HG, 2 GF, 1 DE, bump, 3 EC, 2 CD.
  Press E, Tab to tower D, and hold Space for 2.5 seconds or more, so that it repeats. Let go.
- Right: "Clay wins, 3 to 2." stays up, and the game can be looked back over. It was one press, on a
  tower. Enter held for 3.5 seconds gives that, and so does Space held for 2.
- Seen: letting go presses Play again. A new game is saved over the finished one, which can't be got
  back. It takes a long press, so it would mostly hurt someone who is slow to release a key.

**2. The banner can still slice through a word.** This is only a matter of looks.

- Input: between friends, from yard 3, Clay starts: 1 GH, 1 FH, 1 HG, 1 HG, bump, 1 BA, 2 GF, 1 ED,
  4 FD, 3 AC. Ebony wins, with D wedged under a sky at 6. Look at it on a phone at 915x412.
- Right: the label "wedged" is whole. README.md says that the banner covers no line of words, and
  the ticket asks for the sky's line to be shown whole or not at all.
- Seen: the banner cuts off the top of the word, as it does at 896x414 and 350x700. At 320x568 and
  844x390 it hides the label and part of the tower's top mortar. The label is also hidden at 640x320,
  667x375, 740x360 and 1280x600. It's clear at 390x750.

### For the owner to decide

- **A bump takes Back to here from every move so far,** even the opponent's bump. So the move that went
  wrong may be out of reach until the game ends. README.md gives the reason.
- **After a double click on Back to here, Space goes back again.** In P, double-click entry 5's button.
  It goes back once, but leaves the focus on entry 4's button, and it stays there while towers are
  lifted by their letters. Space then drops move 4 too. After a single click, Space changes nothing.
- **Two tabs that act at the same instant lose one change,** as README.md says. With a bump in one tab
  and Back to here in the other, scripted up to 10 ms apart, the bump was lost in 21 of 24 tries and
  the going back in the rest. Both tabs always ended on the same game. One person couldn't do this.
- **A small phone that's held sideways has to scroll for each move's buttons,** as README.md says. At
  568x320 the yard is taller than the window, and Bump is about 260 pixels below it.

## 2027-01-09, a second review, of 863b14b

This looked where the review above didn't. Three small bugs were seen, and two of them are only looks.
The code hasn't changed since that review, so its two bugs weren't tried again.

### What was tried

All of it was on the built site, in Chromium. Phones and touch were emulated.

- The forecast of each of the 2,091 allowed moves in 331 positions, with the lit letters and the towers'
  spoken labels. Those took in every sky, skips, strokes that free two towers, and the stroke that wins
  3 to 2. All agreed with a separate model of the rules, and so did 30 of Aberewa's replies.
- A worker's script whose download is cut off, never ends, or is answered with a web page.
- Playing on with storage blocked or full, leaving and coming back by the browser's Back, closing the
  tab where Kofi was to reply, and losing the game behind an open dialog.
- Drags of a load that's already held, keys and the right button in mid-drag, a pinch, and swipes.
- Double clicks and taps on ten more buttons, Enter on buttons that then go off or away, and Caps Lock
  and other keyboard layouts.
- Overlaps during play at 18 sizes, under every sky. Dark mode, forced colors and a large font.

### Bugs

**1. If the worker's script stalls, the opponent doesn't move.**

- Input: open the page against Kofi, from yard 0, with you to start. Have the server leave the request
  for `assets/worker-jobs-….js` unanswered, as a connection that has gone dead might. Carry 2 AB.
- Right: Kofi replies within seconds. README.md says that if the script can't be loaded, the page
  searches by itself. When the connection is cut instead, it's your turn again in 3 seconds.
- Seen: "Kofi is weighing it up…" was still up after five and a half minutes, with no word of a fault.
  Nothing is lost. Once the server answered again, U and the same move got a reply.

**2. With a large font, a phone's forecasts run over other words.** This is only a matter of looks.

- Input: set the browser's font size to 24, open game P at 390x750, and lift 1 from F.
- Right: each button's words stay inside it, and the page fits an upright phone, as README.md says.
- Seen: "Onto G" runs into the status line, and the end of "Too few to beat the old height" runs into
  Put back. Most of the sound button is past the window's right edge.

**3. The score cards slice the title on a small phone that's held sideways.** This is only looks too.

- Input: at 640x320, between friends, bump once.
- Right: the title is whole or put away, as the owner asked when the banner half covered it.
- Seen: the cards cut the tops off "The" and "Up" while the sky is at 6. The other 17 sizes were clear.

### For the owner to decide

- **Dragging a held load by its top mortar leaves the rest behind.** Between friends, from yard 3, Ebony
  starts: 2 FE, 1 GE, 1 GF, 2 EF, 1 ED. Lift from C and press Hold more. Two mortars are raised, and
  Onto D says "Wins the game". Drag them to D by the upper one, by mouse or finger, and it's "Clay
  carried 1 from C to D, making 3." By the lower one, it wins. That fits the rule that a mortar is
  lifted with those above it, but it isn't the move that was shown. U takes it back.
- **A curved swipe to scroll can make a move.** At 390x750, from yard 5 with Clay to start, put a finger
  in the empty air over F, just under the sky. Move it 25 pixels right and 20 up, and then 100 straight
  up. The page doesn't scroll, and 2 FG is played. With 12 pixels of drift it scrolls, and lifts F.
  A pinch to zoom can lift a load too.
- **A slow second tap presses what has come under it.** At 390x750, look back at the game of case 7, and
  tap Done twice, half a second apart. The second tap is on Take back, and undoes the winning move.
  After Back to here it pressed Weigh it. Taps up to 0.4 seconds apart counted once.
- **"There's a point to be had." is said when that point loses the game.** Between friends, from yard 3,
  Ebony starts: 1 BC, 1 DC, 1 EF, 1 DF, 1 BA, 1 GF, 3 AC, 2 HF. Ebony's only point is by a bump, which
  gives Clay the third. The button does say "Loses the game", and every other move there loses too.
