text { text-anchor: middle; dominant-baseline: middle; font: 700 calc(18px * var(--label-scale)) var(--font-heading); }

.column { fill: transparent; outline: none; }
.column:focus-visible { stroke: #2c3f97; stroke-width: 3; }
.own .column { cursor: grab; }

.height { fill: #74340a; font-size: calc(16px * var(--label-scale)); font-weight: 400; }
.letter { fill: #f3cfa6; }
.badge-disc { fill: transparent; r: calc(16px * var(--label-scale)); transition: fill 200ms; }
.lit .badge-disc { fill: #f3cfa6; }
.lit .letter { fill: var(--earth); }
.lit:hover .badge-disc { fill: var(--gold); }

.beam { fill: #fff; fill-opacity: 0.5; stroke: #9a4d0b; stroke-width: 1.5; stroke-dasharray: 5 5; }
.scores .beam { fill: var(--gold); stroke-dasharray: none; }
.ghost-mortar { opacity: 0.4; }
.tag { fill: var(--paper); stroke: #74340a; stroke-width: 1.5; r: calc(15px * var(--label-scale)); }
.scores .tag { fill: var(--gold); }
.tag-text { fill: var(--ebony); }
