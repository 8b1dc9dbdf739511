# The Sky Moves Up

This is a stacking duel under a low sky that either player can bump higher. It comes from the Akan
tale of the woman whose pestle knocked the sky until it drew away, and of the mortars that were piled
up to reach it. You play in a browser, against the computer or a friend at the same screen.

## Playing a first move

Start the page from this folder, and open http://127.0.0.1:8080.

    stet run --watch

On your first visit you play Clay, the red mortars, against Kofi, and it's your turn.

1. Click the lower mortar of tower A, or press A. The line under the yard says "Holding 2 from A. The
   new tower must be taller than 2."
2. Click tower B, or press B. It says "You carried 2 from A to B, making 3."
3. Kofi replies. The tale, which lists the moves, says "Kofi carried 2 from H to G, making 3."

**How to play** pictures the rules and lists the keys, and **New game** chooses another opponent.

## The rules

Twelve mortars stand in a row of eight places, A to H, under a sky at level 5. A tower belongs to
whoever's mortar is on top. On your turn you do one of two things.

- **Carry.** Lift any number of mortars from a tower of yours, and set them in the same order on the
  next tower to the left or right. That must end up taller than yours was, and fit under the sky.
- **Bump.** Spend one of your three pestle strokes to raise the sky one level. It never comes down.

A tower that comes exactly one short of the sky **scores** for its owner, and then tumbles: from the
bottom up, each mortar rolls to the lowest place, the nearest first. A tower that touches the sky is
**wedged**, and can't move or be built on. The next stroke, by either player, makes it score. The
first to score three times wins.

A game starts from one of six different yards, and never from the last game's. Each is its own mirror
image with the colors swapped, so it's the same for both players.

These cases come up less often.

- You must move if you can, even if only a bump is left. A player who can't move is skipped, and the
  tale says so at the end of the entry for the move before.
- Once all six strokes are spent, no tower may be wedged, since nothing could free it.
- A tumbling mortar may land where its tower stood, which is then bare. Between two places that are
  as low and as near, it rolls toward the middle: right from towers A to D, and left from E to H.
- If one stroke frees two towers, both score. Then the left one tumbles first, while the other still
  stands. This is the one rule that treats the two ends of the yard differently.
- If one stroke would bring both players to three, whoever struck it wins, 3 to 2.

### How a move is weighed

Kofi, Esi and Aberewa look 2, 4 and 8 moves ahead. The scale shows how your opponent weighed building
against bumping, and **Weigh it** does the same for you, 8 moves ahead.

Each player counts 1 for a point and 0.20 for each stroke that they have left. A tower that they top
counts 0.04, and 0.02 more for each mortar. If it's wedged it counts 0.65 instead, or 0.15 if they
have no stroke left to free it. A move is worth its player's lead once both have played their best,
strokes included, for as many moves as are looked at. A win outweighs any lead, and a sooner win a
later one. If building and bumping are level the opponent builds, and chance picks among equal builds.

### Taking back and going back

**Take back** (U) undoes the last move that a person made, with the opponent's replies, even after the
game is won. **Back to here**, beside a person's move in the tale, goes back to just before that move,
with that person to play. Its buttons go as soon as the winning move is made, while it's still being
shown.

Neither can undo a stroke by either player, or any move before it, since the sky never comes down. Nor
can they undo the moves from before a second try began.

Going back asks for no confirmation. That move and the later ones leave the tale, a held load is put
back, and a reply that the opponent was thinking over is dropped, in every tab. On a phone, the yard
comes into view.

### Looking back

Once someone has won, **Look back** (L) steps through the game, and an entry of the tale goes straight
to its move. Each step shows how things stood before that move. A carry's load is ringed, with an arrow
to its preview, and those two towers show no height of their own. A bump has arrows up to the sky.

Nothing can be lifted, bumped or taken back meanwhile, nothing is saved, and L does nothing more. Done,
a reload, a new game or a change in another tab ends it.

Each move that a person made is weighed as Weigh it would have, and compared with the best. It gets the
first mark that fits, so a slower win or a quicker loss has none.

1. **Gave the game away:** it loses, and the best doesn't.
2. **Missed a sure win:** the best wins, and it doesn't.
3. **Slip:** neither wins or loses, and it's worth at least 0.50 less.

The marks arrive one by one and in order, so **Next mark** never passes over one that's yet to come. It
doesn't go round from the last mark to the first.

At a person's move, **Try from here** replaces the finished game with a second try from that position.
It has the same players and keeps the earlier moves. Its sky may be lower than the finished game's, but
never comes down from there. The tale of a try from a try shows only where the latest one began.

## How the page behaves

**Lifting.** A click on a mortar lifts it with all that are above it, and a click on the next tower
sets that load down. Each button says what its move would do. A tower's letter is lit only when it's a
person's turn, and they have an allowed carry from it. A load is held only on a person's own turn, and
comes from a tower of theirs that isn't wedged. Meanwhile the towers go on showing their heights,
except its own, and any whose preview has the new one. You can't bump the sky while you hold a load,
and S then only tells you to put it back.

**Dragging.** You can also drag a load. A drag that begins anywhere in a held load's column carries
just that load, unless it begins on a mortar that still stands below it, which lifts from there. A
finger's drag that begins more than one level above a tower's top mortar, where that's drawn, raised
or not, lifts and moves nothing, even over a held load. A tap or a mouse works all the way up to the
sky.

**Presses.** However long Space or Enter is held, it presses only what had the focus when it went down,
and once. A double click or tap on Back to here goes back once, and presses nothing that comes under
it. Next mark and Try from here have no keys of their own, and are reached by Tab.

**Saving.** The game is saved in the browser after each change, and reopens as it was left. So each
saved number and name has to keep its meaning. Every tab shows that one game. A tab that has missed
some moves catches up when it's next used, and neither makes the move that was asked for nor saves over
the others. The opponent replies in the tab where you moved, or after ten seconds in another.

**Searching.** The opponent's moves, hints and marks are searched for in a worker, however long that
takes, so the page goes on taking input. If the worker's script can't be loaded, or hasn't come within
five seconds, the page searches just as far by itself, and takes input only between searches. It
doesn't wait for the script again, but goes back to the worker if one does start.

**Sound.** A failure of sound never stops or changes a game, which goes on in silence.

**Layout.** A window that's 620 wide or less has the upright layout, which fits a phone, and during
play it scrolls if it's short. A wider phone that's held sideways shows the scores, the yard, the status
line and the turn's buttons without scrolling, under every sky. While looking back, a phone that's held
either way shows the scores, the yard, the status line, a mark's sentence and the five buttons, again
without scrolling. While the winner's banner is up, the title and the line that says where the sky
stands are put away. Bump looks no louder than Weigh it, and the scale's Build and Bump look like labels.

**Large fonts.** With the browser's font at up to 24, in windows from 320 wide, each button holds its
words, lies within the window's width and covers no other. No words are shrunk or cut: buttons grow or
take more rows, and the page scrolls.

## Known limits

- On a small screen, the winner's banner can cover the label "wedged".
- At 640x320, under a sky at 6, the score cards slice the title.
- After a double click on Back to here, Space goes back again.
- On a phone, a second tap half a second after Done can land on Take back.
- "There's a point to be had." is said even where that point loses the game.
- A browser has no lock on what's saved, so if two tabs move in the same few milliseconds, one of the
  moves may be lost.
- The page is written in Stet, whose pages are experimental. It has only been tried in Chromium.

## What's proved

The compiler proves the following for every game and every move. The claims are in site/src/rules and
site/src/saved.stet, and laws.stet is the place to start. They're about the rules, and not the page
around them. Just one thing about the controls is proved, in session.stet: none of them spends a
person's stroke while a load is held in that tab.

**The game**

- The sky rises exactly one level for each stroke, which costs its player one stroke. Nothing else
  moves it during a game, and taking back a move never lowers it.
- A carry keeps the order of the mortars that move and of those that stay, and touches no other
  tower. Nothing tumbles unless some tower is one short of the sky.
- In a tumble, each mortar lands just where the rules above say, and the left tower goes first.
- A wedged tower stays as it is until the next stroke. Then it scores, unless its owner has two
  points and the rival wins by that stroke.
- No mortar is lost or doubled, and no tower goes through the sky.
- A move is accepted exactly when the rules above allow it, and making it never panics or hangs. A
  refused move changes nothing.
- Each tower that comes one short of the sky is a point for whoever tops it, up to three, and
  there are no other points. The one exception is the stroke that wins 3 to 2, as above. A carry
  never scores for the rival.
- A player has won exactly when they have three points. Only one can, and then no move is accepted.
- At every point in a duel, someone has won or the player whose turn it is has a move. Nobody who can
  move is skipped. A turn counts as a skip exactly when the game goes on and the rival has no move.
- Every game that's played on ends with a winner. There are no draws, and no endless games.
- The rules find just the places where a player has a chance to score, and warn about a move exactly
  when the rival could then score at once. The rest of what a button forecasts, such as "Scores" or
  "Wins the game", is only tested.

**Taking back, going back and saving**

- The game is always the one that its list of moves gives, starting under a sky at 5 with no points
  and three strokes each.
- Take back and Back to here each work exactly when the rules above allow, and otherwise change nothing.
  Each gives exactly the game that stood before a person's move, keeps the earlier moves as they were,
  and leaves the sky where it is. The reason that Take back's tip gives is only tested.
- The position that's kept for looking back at a move is the one that the moves before it give.
- A second try can be made exactly when someone has won and the move was a person's. It has the same
  players, the earlier moves and the game as it stood before that move. Nothing in that try lowers its
  sky, or changes those earlier moves. Once it's finished, a further try may start from before it began.
- A duel that's written out for saving and read back is the same duel, a second try included. Saved
  moves that break the rules give a fresh game.

**The scale,** for the opponent's moves and for hints, at any depth from 1 to 8. These proofs trust
Stet's sort to work as its authors say, and the stack to have room for a search of that depth. That
each opponent looks as far as it should, and plays the scale's pick, is only tested.

- It always finishes. It holds only moves that are allowed, has a build and a bump whenever there is
  one, and picks the heavier of the two, or the build if they're level.
- The build and the bump each have just the worth that "How a move is weighed" gives, and no other
  carry is worth more than that build. The worth is stated in best_play.stet, apart from the search.
- Within the moves that it looks at, it never misses a sure win, and never picks a move that's sure
  to lose if another isn't. That counts every stroke that either player has left.

**Marks.** These proofs trust the sort and the stack too. A sure win or loss here is one within 8
moves. Choosing which moves to weigh is only tested.

- Weighing a move that was made always finishes. It has its exact worth, 8 moves ahead. The move that's
  named as the best was allowed there, has its exact worth too, and no allowed move is worth more.
- The move gets just the mark that the rules above give, or none if none fits.
- A marked move is never the one that's named as the best, or a sure win, or one where every move lost.
- "Gave the game away" is said exactly when the move left the rival a sure win, and another move
  wouldn't have. "Missed a sure win" names a move that does force a win. Every sure win that's
  missed gets one of those two marks.

**Panics.** No index, sum or precondition in the page's own code can fail, apart from the count of
mortars in a written yard, which would have to overflow 64 bits. That doesn't cover Stet's libraries.

## What's checked as it runs

Seven things that the page takes for granted are tested each time, and panic if they're false.
`stet check -v` lists them, with an eighth in marks.stet that's proved never to happen. Three are that
the help's pictures follow the rules, and the others are about the page's state, such as that a wedged
tower is never held. The build checks that each opening is a game, and that only searching.stet uses a
worker.

## What's only tested

The other rules are tested and not proved. That takes in the six yards, chance's pick among equal builds,
and all that the page draws, says, saves and does with a click, a touch or a key.

- **Page tests** play the game and read the towers and the sky back from where they're drawn, once
  through a whole game. After each event they check that any held load may be held, and that looking
  back and its marks belong to the finished game. They tell each opponent's depth by games in which
  every depth puts different figures on the scale.
- **Layout** is tried at chosen sizes. For phones those run from 320x568 to 932x430, and for large fonts
  there are ten screens in 70 windows, with the font at 16, 20 and 24.
- **Scripts** in test/ run the built page in Chromium. They withhold the worker's script, make each part
  of the browser's audio throw, enlarge the font, and look back and go back in a game of 64 moves.

No test listens to the sound or judges the animation. How the buttons and labels look has only been
judged by eye.

## The code

    stet prove           # proves the claims
    stet test --scripts  # runs the tests and the scripts, which need Chromium
    stet release         # writes the site to site/dist

| In site/src | What it has |
|-|-|
| rules/ | The yard, the game, the duel's history, the weighing, the marks and their laws. It has no vars or views. |
| session, hand, thinking | The duel in play, the mortars that are held, and the opponent's turns. |
| searching | Whether a search runs in a worker or on the page. |
| looking_back, marking | The move of a finished duel that's shown, and the weighing of its moves. |
| scene/ | The SVG picture, what a pointer is on, and dragging. |
| controls/ | The status line, and the buttons for a turn, a rematch and looking back. |
| scoreboard, ending, panel/ | The rest of the HTML. |
| words, keys, sound, saved | The sentences, the shortcuts, the sounds and what's kept. |
| testing/ | The page tests' helpers. The duels that they play are in rules/samples.tests. |

The page uses Stet's look, icons, dialog, tooltips and shortcuts. Three parts that might have fitted
were left. extra/sortable reorders one row at a time, where a carry moves a run of mortars in an SVG.
extra/undo steps back through any change, where this has to stop at a stroke, and the list of moves
is already kept for the tale. widgets/toasts would only repeat the status line under the yard.
