.scale { display: grid; gap: 4px; }
h2 { margin: 0; }
svg { width: 100%; max-width: 280px; justify-self: center; }

.brass { fill: #d9a12e; stroke: #8a5f10; stroke-width: 1; stroke-linejoin: round; }
.cords { fill: none; stroke: #8a5f10; }
.pestle { fill: #b07a3c; stroke: #6e4318; }
.beam, .pan { transition: rotate 900ms cubic-bezier(0.3, 1.8, 0.5, 1); }
.load { transition: opacity 300ms; }
.missing { opacity: 0.15; }

/* However wide the panel is, each label stays under its pan. */
.pans { display: grid; grid-template-columns: 1fr 1fr; gap: 14px; width: 100%; max-width: 306px; margin: 0 auto 4px; }

.pans > div {
  display: flex;
  flex-wrap: wrap;
  align-content: start;
  align-items: baseline;
  justify-content: center;
  gap: 0 6px;
  min-height: 52px;
  padding-top: 3px;
  border-radius: var(--radius);
  transition: background 300ms;
}

.pans > .heavier { background: #f9dc94; }
dt { color: inherit; font: italic 1.05rem/1.4 var(--font-heading); }
dd { margin: 0; }
.plan { width: 100%; font-size: 0.85rem; text-align: center; }

.reasoning { min-height: 2.7em; margin: 0; font: italic 1.02rem/1.35 var(--font-heading); }
small { color: var(--faded-ink); font-size: 0.76rem; }
