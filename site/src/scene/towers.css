/* A load always ends higher than it began, so rising before it slides across makes an arc. */
.mortar { transition: translate 380ms 90ms ease-in-out; }
.rise { transition: translate 220ms ease-out; }
.lifted { filter: drop-shadow(0 0 5px #fff) drop-shadow(0 6px 3px #5a281566); }
.dragged, .dragged .rise { transition: none; }

.spin { transform-origin: 0 -22px; }
.scored { filter: drop-shadow(0 0 9px #ffb300); animation: teeter 300ms 300ms 2 ease-in-out; }

.tumbling .mortar { transition: translate 650ms ease-out; }
.tumbling .rise { transition: translate 650ms cubic-bezier(0.5, -0.45, 0.8, 0.7); }
.tumbling .scored { filter: none; animation: roll 650ms ease-in-out; }

.wedge { animation: appear 300ms 400ms backwards; }
.wedge rect { fill: var(--paper); stroke: var(--earth); }
.wedge text { fill: var(--ebony); font: 700 16px var(--font-heading); text-anchor: middle; }

.star { fill: var(--gold); stroke: #8a5200; stroke-width: 0.5; scale: 2.4; animation: shine 600ms ease-out; }
.halo { fill: #fff; opacity: 0; animation: ripple 800ms ease-out; }

@keyframes appear { from { opacity: 0; } }
@keyframes teeter { 25% { rotate: -4deg; } 75% { rotate: 4deg; } }
@keyframes roll { to { rotate: 360deg; } }
@keyframes shine { from { scale: 0; rotate: -135deg; } 60% { scale: 3.4; } }
@keyframes ripple { from { opacity: 0.9; scale: 0.2; } to { scale: 4; } }
