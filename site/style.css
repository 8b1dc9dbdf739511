@import "stet/look";

@palette { color: #2c3f97; gray: warm }

:root {
  --font-heading: "Iowan Old Style", "Palatino Linotype", Palatino, Georgia, serif;
  --radius: 10px;

  --night: #141a48;
  --gold: #f2b632;
  --clay: #c9482a;
  --ebony: #2b2438;
  --earth: #5a2815;
  --paper: #fdf5e4;

  /* The picture shrinks on a phone, so its lettering is scaled up there. */
  --label-scale: 1;
}

body { margin: 0; background: var(--night); }

.page { display: grid; height: 100dvh; }
.stage { display: grid; min-height: 0; overflow: hidden; }
.picture { min-height: 0; }
