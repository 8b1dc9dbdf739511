@import "stet/look";

@palette { color: #2c3f97; gray: warm }

:root {
  --font-heading: "Iowan Old Style", "Palatino Linotype", Palatino, Georgia, serif;
  --radius: 10px;

  --night: #141a48;
  --gold: #f2b632;
  --clay: #c9482a;
  --ebony: #2b2438;
  --earth: #5a2815;
  --faded-ink: #6b5a4e;
  --paper: #fdf5e4;

  /* The picture shrinks on a phone, so its lettering is scaled up there. */
  --label-scale: 1;

  /* This is how much larger than the usual 16px the browser's font is. A length that's kept for words
     is its usual size plus a multiple of this, and has a name that says what it holds.
     - For a width, the multiple is about the usual size over 16, so that the same words fit on a line.
     - For a button's height, it's about how many lines it holds, counting the space between them.
     - For a whole screen's height it's far more, since sentences and rows of buttons also wrap.
     test/large_type.mjs checks that they're enough. */
  --growth: max(0px, 1rem - 16px);

  /* The score cards' two lines grow by less than this. A high sky's label and the winner's banner
     both move down by it, to stay clear of them. */
  --scoreboard-growth: calc(4 * var(--growth));

  /* This holds the scores, a yard that can be made out, and a turn's strip with its words wrapped.
     In a window that's lower than this the page scrolls, so a large font doesn't crowd out the yard. */
  --least-height: calc(320px + 38 * var(--growth));
}

body { margin: 0; background: var(--night); }

.page { display: grid; grid-template: minmax(0, 1fr) / minmax(0, 1fr) 340px; height: 100dvh; min-height: var(--least-height); }

/* The scoreboard hangs in front of the top of the picture, where there's always sky. */
.stage { display: grid; grid-template: "picture" minmax(0, 1fr) "controls" auto / minmax(0, 1fr); min-height: 0; overflow: hidden; }
.stage > * { position: relative; }
.scoreboard { grid-area: picture; align-self: start; z-index: 1; }
.picture { grid-area: picture; padding-top: 16px; transition: padding-top 700ms; }

/* The picture draws back from a high sky, whose label would otherwise go behind the scoreboard. */
.picture.high-sky { padding-top: calc(56px + var(--scoreboard-growth)); }

dialog { background: var(--paper); color: var(--ebony); }
dialog h2 { font: 700 1.5rem/1.2 var(--font-heading); }

/* In a narrow window the panel goes under the yard. */
@media (max-width: 960px) {
  .page { grid-template: auto auto / minmax(0, 1fr); height: auto; min-height: 100dvh; }
  .stage { max-height: max(100dvh, var(--least-height)); }
}

/* In a low window the scores and the strip are tighter, so less room is kept for both. */
@media (max-height: 500px) {
  :root { --label-scale: 1.4; --least-height: calc(320px + 20 * var(--growth)); }
  .picture.high-sky { padding-top: calc(46px + 0.75 * var(--scoreboard-growth)); }
}

/* On a phone the scoreboard gets a row of its own, and the picture spills a little at each side. */
@media (max-width: 620px) {
  :root { --label-scale: 1.4; }
  .stage { grid-template: "scores" auto "picture" auto "controls" auto / minmax(0, 1fr); max-height: none; }
  .scoreboard { grid-area: scores; }
  .picture, .picture.high-sky { margin-inline: -3%; padding-top: 0; }

  /* Looking back has more to say under the yard, so the picture shrinks until all of it fits. The least
     height then has to hold three lines of status, three of remarks and the rows of buttons. */
  .stage.looking-back {
    --least-height: calc(480px + 45 * var(--growth));
    grid-template-rows: auto minmax(0, 1fr) auto;
    max-height: max(100dvh, var(--least-height));
  }
}

/* From this width, a low window keeps only a line or a row for each, as the sheets in controls/ say. */
@media (max-height: 500px) and (min-width: 480px) {
  .stage.looking-back { --least-height: calc(320px + 30 * var(--growth)); max-height: max(100dvh, var(--least-height)); }
}

@media (prefers-reduced-motion: reduce) {
  *, ::before, ::after { animation: none !important; transition: none !important; }
}
