fieldset { display: grid; gap: 8px; }

/* These stay side by side for as long as there's room for the longest name. */
.starters {
  --name-width: calc(96px + 9 * var(--growth));
  grid-template-columns: repeat(auto-fit, minmax(min(100%, var(--name-width)), 1fr));
}

label { display: flex; align-items: center; gap: 12px; margin: 0; padding: 9px 14px; border: 1px solid #5a281533; border-radius: var(--radius); cursor: pointer; }
label:has(:checked) { border-color: #8a5f10; background: #f9dc94; }
small { display: block; color: var(--faded-ink); }
