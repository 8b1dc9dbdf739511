.panel {
  --side-padding: 20px;

  display: flex;
  flex-direction: column;
  gap: 16px;
  min-height: 0;
  padding: 16px var(--side-padding);
  overflow-y: auto;
  background: var(--paper);
  color: var(--ebony);
}

.panel :global(section > h2) { font: 700 1.2rem/1.3 var(--font-heading); }

/* The tools fill the panel's width. On the narrowest phones they need a little more to stay on one
   row, and borrow it from the padding on the right. Under a larger font they wrap instead. */
.tools {
  /* This is all of the padding at the usual font size, and none once the font is 1px larger. */
  --borrowed: max(0px, var(--side-padding) - 20 * var(--growth));

  display: flex;
  flex-wrap: wrap;
  gap: 6px;

  /* They take the width of one row, between the panel's own and that with what's borrowed. */
  width: max-content;
  min-width: 100%;
  max-width: calc(100% + var(--borrowed));

  /* This keeps what's borrowed from making the panel scroll sideways. */
  margin-right: calc(-1 * var(--side-padding));
}

.tools > button:not(.icon) { flex: 1; padding-inline: 8px; }
.tools > button:not(.primary) { background: #5a281514; }
.tools > button:not(.primary):hover { background: #5a281526; }

@media (max-width: 960px) {
  .panel { padding-inline: max(var(--side-padding), 50vw - 240px); }
}
