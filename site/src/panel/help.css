.help { width: min(900px, 94vw); max-width: none; }
header { display: flex; align-items: center; justify-content: space-between; }
h2 { margin: 0; }

.lessons { display: grid; grid-template-columns: repeat(auto-fit, minmax(min(380px, 100%), 1fr)); gap: 18px 24px; }
.lesson { display: flex; flex-wrap: wrap; align-items: start; gap: 8px 14px; }
.lesson svg { width: 180px; }
.lesson div { flex: 1 1 190px; }
h3 { margin: 0; font: 700 1.15rem/1.2 var(--font-heading); }
.lesson p, .going-back p, .afterward p, .afterward ul { margin: 2px 0 0; font-size: 0.88rem; line-height: 1.4; }

.daylight { fill: #ffe2ae; }
.cloth { fill: #2c3f97; }
.hem { fill: var(--gold); }
.earth { fill: var(--earth); }
.line { stroke: #9a4d0b; stroke-width: 3; stroke-dasharray: 3 10; stroke-linecap: round; }
.star { fill: var(--gold); stroke: #8a5200; stroke-width: 0.8; }
.arrow { fill: none; stroke: var(--faded-ink); stroke-width: 6; stroke-linecap: round; stroke-linejoin: round; }
