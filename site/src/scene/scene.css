.scene { display: block; width: 100%; height: 100%; overflow: visible; user-select: none; }
.letter { fill: #f3cfa6; font: 600 calc(18px * var(--label-scale)) var(--font-heading); text-anchor: middle; }
