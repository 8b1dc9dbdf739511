.ending {
  /* This holds the result on one line, and the epilogue on two. */
  --banner-width: calc(400px + 25 * var(--growth));

  z-index: 1;
  grid-area: picture;
  place-self: start center;
  max-width: min(var(--banner-width), 86%);
  margin-top: calc(92px + var(--scoreboard-growth));
  padding: 14px 30px 18px;
  border-radius: 18px;
  background: var(--paper);
  box-shadow: 0 0 0 3px var(--gold), 0 14px 44px #0007;
  color: var(--ebony);
  text-align: center;
  animation: descend 500ms ease-out;
}

h2 { margin: 2px 0 4px; font: 700 2rem/1.15 var(--font-heading); }
p { margin: 0; font: italic 1.05rem/1.35 var(--font-heading); }

.stars { display: flex; justify-content: center; gap: 4px; }
.stars svg { width: 42px; fill: var(--gold); stroke: #8a5200; stroke-width: 0.5; animation: arrive 600ms backwards ease-out; }

@keyframes descend { from { opacity: 0; translate: 0 -24px; } }
@keyframes arrive { from { scale: 0; rotate: -180deg; } 70% { scale: 1.35; } }

@media (max-width: 620px), (max-height: 500px) {
  .ending { margin-top: 12px; padding: 8px 18px 12px; }
  h2 { font-size: 1.5rem; }
  p { font-size: 0.95rem; }
  .stars svg { width: 28px; }
}

/* On a phone that's held sideways, it fits between the scores and the towers. */
@media (max-height: 500px) and (min-width: 621px) {
  .ending { max-width: 86%; margin-top: calc(60px + var(--scoreboard-growth)); }
}
