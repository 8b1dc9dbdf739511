.story { display: flex; flex: 1; flex-direction: column; gap: 8px; min-height: 150px; padding-top: 14px; border-top: 1px solid #5a281526; }
h2 { margin: 0; }
p { margin: 0; font: 1.02rem/1.45 var(--font-heading); }

.moves { flex: 1 1 0; min-height: 110px; overflow-y: auto; }
ol { margin: 0; padding: 0 0 0 2em; font-size: 0.88rem; }
li { margin: 0 0 5px; padding-left: 8px; border-left: 4px solid var(--ebony); line-height: 1.35; }
li.clay { border-color: var(--clay); }
li::marker { color: var(--faded-ink); font-size: 0.75rem; }
strong { color: #8a4a00; }

.try-start { display: flex; align-items: center; gap: 8px; margin: 2px 0 6px; color: var(--faded-ink); font-size: 0.9rem; font-style: italic; }
.try-start::before, .try-start::after { flex: 1; border-top: 1px dashed; content: ""; }

.entry-line { display: flex; align-items: center; justify-content: space-between; gap: 8px; }
.back { flex: none; min-height: 26px; padding: 0 8px; border-radius: 7px; background: #5a281514; font-size: 0.75rem; outline-offset: -2px; }
.back:hover { background: #5a281526; }

/* A finished game's entries are buttons, which take up the gaps between them. */
li:has(.entry) { margin-bottom: 1px; padding-left: 0; }
.entry { display: block; width: 100%; padding: 4px 8px; border-radius: 0 6px 6px 0; font: inherit; text-align: left; outline-offset: -2px; cursor: pointer; }
.entry:hover { background: #5a281514; }
.entry[aria-current] { background: #f9dc94; }

.mark { padding: 0 7px 1px; border-radius: 9px; background: #9c2a14; color: #fff; font-size: 0.8rem; font-style: normal; font-weight: 600; white-space: nowrap; }
.mark.slip { background: var(--faded-ink); }

/* Under the yard, the list scrolls with the page. */
@media (max-width: 960px) {
  .moves { flex: none; }
  .entry { padding-block: 9px; }
  .back { min-height: 36px; padding-inline: 10px; }
}
