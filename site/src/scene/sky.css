/* The sky overshoots a little, as cloth would after a knock. */
.sky, .scoring-line { transition: translate 700ms cubic-bezier(0.2, 1.9, 0.4, 1); pointer-events: none; }

.stamp { fill: var(--gold); opacity: 0.4; }
.stamp.faint { fill: #c9d3ff; opacity: 0.3; }
.moon { fill: #ffeebf; }
.cloud { fill: #3d51ad; }
.curl { fill: none; stroke: #8fa0e8; stroke-width: 2; stroke-linecap: round; }

text { text-anchor: middle; font-family: var(--font-heading); font-style: italic; }
.sky-label { fill: #fff3d6; font-size: calc(22px * var(--label-scale)); }

.title { transition: opacity 600ms, visibility 600ms; }
.title.gone { opacity: 0; visibility: hidden; }
.name { fill: var(--gold); font-size: 64px; font-style: normal; font-weight: 700; }
.motto { fill: #dfe4ff; font-size: calc(21px * min(var(--label-scale), 1.3)); }

.scoring-line { fill: #c9830f; }
.dashes { stroke: #9a4d0b; stroke-width: 2; stroke-dasharray: 2 8; stroke-linecap: round; }
