button {
  /* These are the widths that a button has for its label and its forecast, if the row has room. */
  --bump-width: calc(310px + 20 * var(--growth));
  --set-down-width: calc(250px + 16 * var(--growth));

  /* On a phone the set-down buttons share a row, so this holds a forecast that wraps. */
  --set-down-height: calc(64px + 4 * var(--growth));
}

button.bump, button.weigh { flex: 0 1 var(--bump-width); }
button.set-down { flex: 0 1 var(--set-down-width); justify-content: start; padding-inline: 12px; text-align: left; }
button.to-right { flex-direction: row-reverse; justify-content: flex-start; text-align: right; }
button small { display: block; color: inherit; font-size: 0.78rem; font-weight: 400; line-height: 1.2; }

.load-size { display: flex; flex: none; align-items: center; justify-content: center; gap: 8px; }
.load-size b { min-width: 1.4ch; font: 700 1.5rem var(--font-heading); text-align: center; }
.load-size button { min-width: 44px; height: 44px; padding: 0 12px; }

/* A button grows if its words need it to, and under a large font each set-down button has a row. */
@media (max-width: 620px) {
  button.bump, button.weigh { flex-basis: 100%; min-height: var(--tight-button-height); padding-block: 0; }
  button.set-down { flex: 1 1 8.5rem; min-height: var(--set-down-height); padding: 0 10px; }
  .load-size { order: 1; width: 100%; }
}
