.scoreboard { display: flex; justify-content: space-between; gap: 10px; padding: 12px 16px 0; }

.player {
  display: grid;
  grid-template: "token name points" auto "token strokes points" auto / auto auto auto;
  align-items: center;
  column-gap: 12px;
  padding: 6px 14px;
  border-radius: 14px;
  background: #d9d6e2;
  color: var(--ebony);
  transition: background 300ms, box-shadow 300ms;
}

.player.active { background: var(--paper); box-shadow: 0 0 0 3px var(--gold), 0 0 26px #f2b63280; }

.token { grid-area: token; width: 42px; }
h2 { grid-area: name; margin: 0; font-size: 1.15rem; line-height: 1.2; }

.points { grid-area: points; display: flex; }
.points svg { width: 26px; fill: #0000000d; stroke: #7d7489; stroke-width: 0.8; overflow: visible; }
.points .won { fill: var(--gold); stroke: #8a5200; animation: win-point 700ms ease-out; }

.strokes { grid-area: strokes; display: flex; align-items: center; gap: 5px; font-size: 0.82rem; white-space: nowrap; }
.strokes svg { width: 24px; fill: #8a5520; }
.spent { opacity: 0.18; }

@keyframes win-point { from { scale: 2.6; rotate: -90deg; } }

@media (max-height: 500px) {
  .scoreboard { padding: 6px 10px 0; }
  .player { padding-block: 3px; }
}

@media (max-width: 620px) {
  .scoreboard { flex-wrap: wrap; padding: 10px 10px 0; }
  .player { flex: 1 1 7.5rem; grid-template: "token name name" auto "strokes strokes points" auto / auto 1fr auto; gap: 2px 6px; padding: 6px 9px; }
  .token { width: 26px; }
  .points svg { width: 20px; }
}
