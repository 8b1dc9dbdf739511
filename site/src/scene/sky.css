/* The sky overshoots a little, as cloth would after a knock. */
.sky, .scoring-line { transition: translate 700ms cubic-bezier(0.2, 1.9, 0.4, 1); pointer-events: none; }

.stamp { fill: var(--gold); opacity: 0.4; }
.stamp.faint { fill: #c9d3ff; opacity: 0.3; }
.moon { fill: #ffeebf; }
.cloud { fill: #3d51ad; }
.curl { fill: none; stroke: #8fa0e8; stroke-width: 2; stroke-linecap: round; }

text { text-anchor: middle; font-family: var(--font-heading); font-style: italic; }
.sky-label text { fill: #fff3d6; font-size: calc(22px * var(--label-scale)); }

.scoring-line path { stroke: #9a4d0b; stroke-width: 2; stroke-dasharray: 2 8; stroke-linecap: round; }
.scoring-line text { fill: #74340a; font-size: calc(17px * var(--label-scale)); }
