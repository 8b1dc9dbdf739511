/* Room is kept for the longest remarks, so that Next stays under a finger from move to move. */
.remarks { display: flex; flex-wrap: wrap; align-content: start; justify-content: center; gap: 0 12px; min-height: 2.6em; line-height: 1.3; text-align: center; }
.remarks p { margin: 0; text-wrap: balance; }
.remarks strong { color: var(--gold); }
.arriving { color: #e2c4aa; font-style: italic; }

button.choice { gap: 4px; padding-inline: 14px; white-space: nowrap; }

@media (max-width: 620px) {
  .remarks { min-height: 3.9em; font-size: 0.88rem; }
  button.choice { flex: 1 1 28%; padding-inline: 4px; }
  button.try { flex-basis: 55%; }
}

/* In a low window the buttons share one row. */
@media (max-height: 500px) and (min-width: 480px) {
  .remarks { min-height: 1.3em; font-size: 0.82rem; }
  button.choice { flex: none; padding-inline: 10px; font-size: 0.9rem; }
}
