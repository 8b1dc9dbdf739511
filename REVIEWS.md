# Reviews

## 2027-01-09, of b07a666

Two small bugs were seen, and none in the rules, the scale, the marks or Back to here. Games are
written as in TICKET.md.

### What was tried

All of it was on the built site, in Chromium.

- Random play between friends and against each opponent, with a second tab open, compared with a model
  that was written from README.md's rules. That was 844 steps, with 71 uses of Back to here, and with
  take-backs, reloads and second tries. The yard, the score, the entries that have the button, Kofi's
  and Esi's replies and 22 weighings for marks all agreed. So did hints in crowded positions, which
  took under 0.1 s.
- Double clicks on Back to here, 50 to 800 ms apart, and double taps at four phone sizes. Enter and
  Space, held down and pressed twice, on the buttons that move, go back or replace the game.
- Going back while Kofi thinks, while a hint is sought, and while another tab drags a load.
- S with Ctrl, Alt or Meta, keys behind a dialog, and a drag by touch.
- A saved game that's cut short or has impossible moves, and storage that's full, which the page says.
- The banner over games that end with a tower wedged, at 17 sizes.

### Bugs

**1. Holding Space on the winning move throws the finished game away.**

- Input: between friends, from yard 5, Clay starts: 2 FG, 1 EG, 2 HG, 2 GF, 1 DE, bump, 3 EC, 2 CD.
  Press E, Tab to tower D, and hold Space for 2.5 seconds or more, so that it repeats. Let go.
- Right: "Clay wins, 3 to 2." stays up, and the game can be looked back over. It was one press, on a
  tower. Enter held for 3.5 seconds gives that, and so does Space held for 2.
- Seen: letting go presses Play again. A new game is saved over the finished one, which can't be got
  back. It takes a long press, so it would mostly hurt someone who is slow to release a key.

**2. The banner can still slice through a word.** This is only a matter of looks.

- Input: between friends, from yard 3, Clay starts: 1 GH, 1 FH, 1 HG, 1 HG, bump, 1 BA, 2 GF, 1 ED,
  4 FD, 3 AC. Ebony wins, with D wedged under a sky at 6. Look at it on a phone at 915x412.
- Right: the label "wedged" is whole. README.md says that the banner covers no line of words, and
  the ticket asks for the sky's line to be shown whole or not at all.
- Seen: the banner cuts off the top of the word, as it does at 896x414 and 350x700. At 320x568 and
  844x390 it hides the label and part of the tower's top mortar. The label is also hidden at 640x320,
  667x375, 740x360 and 1280x600. It's clear at 390x750.

### For the owner to decide

- **A bump takes Back to here from every move so far,** even the opponent's bump. So the move that went
  wrong may be out of reach until the game ends. README.md gives the reason.
- **After a double click on Back to here, Space goes back again.** In P, double-click entry 5's button.
  It goes back once, but leaves the focus on entry 4's button, and it stays there while towers are
  lifted by their letters. Space then drops move 4 too. After a single click, Space changes nothing.
- **Two tabs that act at the same instant lose one change,** as README.md says. With a bump in one tab
  and Back to here in the other, scripted up to 10 ms apart, the bump was lost in 21 of 24 tries and
  the going back in the rest. Both tabs always ended on the same game. One person couldn't do this.
- **A small phone that's held sideways has to scroll for each move's buttons,** as README.md says. At
  568x320 the yard is taller than the window, and Bump is about 260 pixels below it.
