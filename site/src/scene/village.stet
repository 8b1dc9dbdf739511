// The daylight, the village and the ground. None of it moves, but more shows as the sky rises.
import ./geometry { ground, overhang, width }

pub view Village() {
  across = width + 2 * overhang

  <defs>
    <linearGradient id="daylight" gradientUnits="userSpaceOnUse" x1="0" y1="60" x2="0" y2={ground}>
      <stop offset="0" stop-color="#b9d8e6"/>
      <stop offset="0.42" stop-color="#fdf0d2"/>
      <stop offset="1" stop-color="#ffd596"/>
    </linearGradient>
  </defs>
  <rect x={-overhang} width={across} height={ground} fill="url(#daylight)"/>
  <g class="sun" transform="translate(640 250)">
    <circle r="84" opacity="0.25"/>
    <circle r="62" opacity="0.4"/>
    <circle r="42"/>
  </g>
  <path
    class="birds"
    d="M220 190q9-10 16 0q7-10 16 0M268 166q7-8 13 0q6-8 13 0M186 156q6-7 11 0q5-7 11 0"
  />
  for repeat in -2..=2 {
    <g transform="translate({repeat * 1000} {ground})">
      <path class="far" d="M-1 0V-96Q110-150 250-104T520-110T790-120T1001-96V0Z"/>
      <Palm x={180} scale={1.0}/>
      <Palm x={560} scale={0.8}/>
      <Palm x={905} scale={1.25}/>
      <House x={300} scale={1.0}/>
      <House x={395} scale={0.7}/>
      <House x={665} scale={0.9}/>
      <House x={950} scale={0.8}/>
    </g>
  }
  <rect class="earth" x={-overhang} y={ground} width={across} height={overhang}/>
  <rect class="crust" x={-overhang} y={ground} width={across} height="7"/>
}

view House(x: Int, scale: F64) {
  <g class="near" transform="translate({x} 0) scale({scale})">
    <path d="M-42 0V-48H-56L-30-104H30L56-48H42V0H10V-32H-10V0Z"/>
  </g>
}

view Palm(x: Int, scale: F64) {
  <g class="near" transform="translate({x} 0) scale({scale})">
    <path d="M-5 0Q-3-80 5-150H10Q4-80 5 0Z"/>
    for angle in [-200, -160, -120, -65, -25, 15] {
      <path d="M0 0Q28-16 60 6Q30-3 0 3Z" transform="translate(8 -150) rotate({angle})"/>
    }
  </g>
}
