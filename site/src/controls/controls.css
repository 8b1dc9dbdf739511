.controls { display: grid; gap: 10px; justify-items: center; padding: 0 16px 16px; background: var(--earth); color: #fff1dc; }

.choices {
  /* Each holds a button's label over its forecast. The tight one is for phones, here and in turn.css. */
  --button-height: calc(58px + 4 * var(--growth));
  --tight-button-height: calc(54px + 3 * var(--growth));

  /* On a phone, this holds three of the buttons for looking back side by side. */
  --look-back-width: calc(370px + 23 * var(--growth));

  display: flex;
  justify-content: center;
  gap: 10px;
  width: 100%;
  min-height: var(--button-height);
}

/* The buttons after a game can't narrow as a turn's do, so under a large font they take more rows. */
.after-game { flex-wrap: wrap; }

/* Every button in the strip is a choice. The sheets beside this one name the button tag in their
   rules, so as to outweigh these whichever comes first. */
:global(.choice) {
  height: auto;
  padding: 6px 18px;
  border: 0;
  background: var(--paper);
  color: var(--ebony);
  font-size: 1rem;
  font-weight: 600;
  white-space: normal;
}

:global(.choice:hover:enabled) { background: #fff; }
:global(.choice:focus-visible) { outline: 3px solid #fff; outline-offset: 2px; }

:global(.choice.leading) { background: var(--gold); }
:global(.choice.leading:hover:enabled) { background: #ffcd5c; }

:global(.choice.quiet) { background: #ffffff1f; box-shadow: inset 0 0 0 1px #e2c4aa; color: inherit; font-weight: 500; }
:global(.choice.quiet:hover:enabled) { background: #ffffff38; }

:global(.choice:disabled) { background: #ffffff14; color: #e2c4aa; opacity: 1; box-shadow: none; }

/* On a phone that's held sideways, the strip leaves all the height that it can to the yard. */
@media (max-height: 500px) and (min-width: 621px) {
  .controls { gap: 4px; padding: 0 10px 6px; }
  .choices { min-height: var(--tight-button-height); }
  :global(.choice) { padding-block: 2px; line-height: 1.2; }
}

/* The strip keeps one height whatever it holds, so that the page doesn't jump under a finger. At
   the usual font size, both of turn.css's layouts must come to it: 54 + 8 + 54, and 64 + 8 + 44. */
@media (max-width: 620px) {
  .controls { gap: 6px; padding: 0 10px 12px; }
  .choices { flex-wrap: wrap; align-content: start; gap: 8px; min-height: 116px; }
  :global(.choice) { min-height: 44px; padding-inline: 10px; }
}

/* The stage has this class while a game is looked back at. */
:global(.looking-back) .controls { gap: 4px; }
:global(.looking-back) .choices { min-height: 44px; }

@media (max-width: 620px) {
  :global(.looking-back) .choices { width: min(100%, var(--look-back-width)); }
}

/* In a low window the strip hangs from the bottom, so it's the yard that gives way. */
@media (max-height: 500px) and (min-width: 480px) {
  :global(.looking-back) .controls { gap: 2px; padding-bottom: 6px; }
  :global(.looking-back) .choices { width: auto; margin: 3px -10px 0; }
}
