.clay { --wood: var(--clay); --trim: #ffe9c4; }
.ebony { --wood: var(--ebony); --trim: var(--gold); }

.body { fill: var(--wood); stroke: #2a120c; stroke-opacity: 0.55; stroke-width: 1.2; }
.shade { fill: #12060a; opacity: 0.22; }
.rim { stroke: #fff; stroke-opacity: 0.28; stroke-width: 3; stroke-linecap: round; }
.carving { fill: none; stroke: var(--trim); stroke-width: 2.6; stroke-linejoin: round; stroke-linecap: round; }
.stud { fill: var(--trim); }
