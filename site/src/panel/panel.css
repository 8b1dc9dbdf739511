.panel {
  display: flex;
  flex-direction: column;
  gap: 16px;
  min-height: 0;
  padding: 16px 20px;
  overflow-y: auto;
  background: var(--paper);
  color: var(--ebony);
}

.panel :global(h2) { font: 700 1.2rem/1.3 var(--font-heading); }
