.pointers { fill: none; stroke-linecap: round; stroke-linejoin: round; }
.ring { stroke: #2c3f97; stroke-width: calc(4px * var(--label-scale)); }
.casing { stroke: #fff; stroke-width: calc(10px * var(--label-scale)); }
.core { stroke: #2c3f97; stroke-width: calc(5px * var(--label-scale)); }
