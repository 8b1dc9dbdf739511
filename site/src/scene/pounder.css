.clay { --cloth: var(--clay); --trim: #ffe9c4; }
.ebony { --cloth: var(--ebony); --trim: var(--gold); }

.skin { fill: #6b3a22; }
.hair, .eye { fill: #1b1116; }
.cloth { fill: var(--cloth); }
.band { stroke: var(--gold); stroke-width: 5; }
.weave { fill: none; stroke: var(--trim); stroke-width: 2; stroke-linejoin: round; }
.earring { fill: none; stroke: var(--gold); stroke-width: 1.8; }

.arms {
  fill: none;
  stroke: #5d311c;
  stroke-width: 7;
  stroke-linecap: round;
  stroke-linejoin: round;
  transform-origin: 0 -127px;
  transition: rotate 280ms;
}

.pestle { fill: #b07a3c; stroke: #6e4318; transition: translate 450ms cubic-bezier(0.5, 0, 0.9, 0.6), fill 1s; }
.pestle.spent { fill: #dcc09a; stroke: #b99a72; }

.striking .arms { rotate: -42deg; }
.striking .pestle { transition: translate 280ms cubic-bezier(0.4, -0.15, 0.9, 0.7); }
