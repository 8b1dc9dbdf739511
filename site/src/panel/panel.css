.panel {
  display: flex;
  flex-direction: column;
  gap: 16px;
  min-height: 0;
  padding: 16px 20px;
  overflow-y: auto;
  background: var(--paper);
  color: var(--ebony);
}

.panel :global(section > h2) { font: 700 1.2rem/1.3 var(--font-heading); }

/* At the usual font size, the narrowest phones keep these on one row by using the panel's padding. */
.tools {
  display: flex;
  flex-wrap: wrap;
  gap: 6px;
  width: max-content;
  min-width: 100%;
  max-width: calc(100% + 20px - 20 * var(--growth));
  margin-right: -20px;
}

.tools > button:not(.icon) { flex: 1; padding-inline: 8px; }
.tools > button:not(.primary) { background: #5a281514; }
.tools > button:not(.primary):hover { background: #5a281526; }

@media (max-width: 960px) {
  .panel { padding-inline: max(20px, 50vw - 240px); }
}
