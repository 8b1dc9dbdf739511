.controls { display: grid; gap: 10px; justify-items: center; padding: 0 16px 16px; background: var(--earth); color: #fff1dc; }
.choices { display: flex; justify-content: center; gap: 10px; width: 100%; min-height: calc(58px + 4 * var(--growth)); }

/* The buttons after a game can't narrow as a turn's do, so under a large font they take more rows. */
.choices:has(.leading) { flex-wrap: wrap; }

.choice {
  height: auto;
  padding: 6px 18px;
  border: 0;
  background: var(--paper);
  color: var(--ebony);
  font-size: 1rem;
  font-weight: 600;
  white-space: normal;
}

.choice:hover:enabled { background: #fff; }
.choice:focus-visible { outline: 3px solid #fff; outline-offset: 2px; }
.leading { background: var(--gold); }
.bump, .weigh { flex: 0 1 calc(310px + 20 * var(--growth)); }
.leading:hover:enabled { background: #ffcd5c; }
.choice:disabled { background: #ffffff14; color: #e2c4aa; opacity: 1; box-shadow: none; }

[role="status"] { margin: 0; font: 1.2rem/1.3 var(--font-heading); text-align: center; }
.choice small { display: block; color: inherit; font-size: 0.78rem; font-weight: 400; line-height: 1.2; }

.quiet { background: #ffffff1f; box-shadow: inset 0 0 0 1px #e2c4aa; color: inherit; font-weight: 500; }
.quiet:hover:enabled { background: #ffffff38; }

.set-down { flex: 0 1 calc(250px + 16 * var(--growth)); justify-content: start; padding-inline: 12px; text-align: left; }
.to-right { flex-direction: row-reverse; justify-content: flex-start; text-align: right; }

.load-size { display: flex; flex: none; align-items: center; justify-content: center; gap: 8px; }
.load-size b { min-width: 1.4ch; font: 700 1.5rem var(--font-heading); text-align: center; }
.load-size .choice { min-width: 44px; height: 44px; padding: 0 12px; }

.remarks { display: flex; flex-wrap: wrap; justify-content: center; gap: 0 12px; line-height: 1.3; text-align: center; }
.remarks p { margin: 0; text-wrap: balance; }
.remarks strong { color: var(--gold); }
.arriving { color: #e2c4aa; font-style: italic; }

/* On a phone that's held sideways, the strip leaves all the height that it can to the yard. */
@media (max-height: 500px) and (min-width: 621px) {
  .controls { gap: 4px; padding: 0 10px 6px; }
  [role="status"] { font-size: 1rem; }
  .choices { min-height: calc(54px + 3 * var(--growth)); }
  .choice { padding-block: 2px; line-height: 1.2; }
}

/* The strip keeps one height whatever it holds, so that the page doesn't jump under a finger. But a
   button grows if its words need it to, and under a large font each set-down button has a row. */
@media (max-width: 620px) {
  .controls { gap: 6px; padding: 0 10px 12px; }
  [role="status"] { display: grid; align-items: center; min-height: 2.6em; font-size: 1.05rem; }
  .choices { flex-wrap: wrap; align-content: start; gap: 8px; min-height: 116px; }
  .choice { min-height: 44px; padding-inline: 10px; }
  .bump, .weigh { flex-basis: 100%; min-height: calc(54px + 3 * var(--growth)); padding-block: 0; }
  .set-down { flex: 1 1 8.5rem; min-height: calc(64px + 4 * var(--growth)); padding-block: 0; }
  .load-size { order: 1; width: 100%; }
}

/* Room is kept for the longest sentences, so that Next stays under a finger from move to move. */
.looking-back { gap: 4px; }
.looking-back [role="status"] { display: grid; align-items: center; min-height: 2.6em; }
.looking-back .choices { min-height: 44px; }
.looking-back .choice { gap: 4px; padding-inline: 14px; white-space: nowrap; }
.remarks { align-content: start; min-height: 2.6em; }

@media (max-width: 620px) {
  .looking-back [role="status"] { min-height: 3.9em; font-size: 1rem; }
  .remarks { min-height: 3.9em; font-size: 0.88rem; }
  .looking-back .choices { width: min(100%, 370px + 23 * var(--growth)); }
  .looking-back .choice { flex: 1 1 28%; padding-inline: 4px; }
  .looking-back .try { flex-basis: 55%; }
}

/* In a low window the strip hangs from the bottom, so it's the yard that gives way. */
@media (max-height: 500px) and (min-width: 480px) {
  .looking-back { gap: 2px; padding-bottom: 6px; }
  .looking-back [role="status"], .remarks { min-height: 1.3em; font-size: 0.9rem; }
  .remarks { font-size: 0.82rem; }
  .looking-back .choices { width: auto; margin: 3px -10px 0; }
  .looking-back .choice { flex: none; padding-inline: 10px; font-size: 0.9rem; }
}
