.sun { fill: #ffd979; }
.birds { fill: none; stroke: #7d8fa6; stroke-width: 2; stroke-linecap: round; }
.far { fill: #f9d29c; }
.near { fill: #f0bd84; }
.earth { fill: var(--earth); }
.crust { fill: #8f4524; }
