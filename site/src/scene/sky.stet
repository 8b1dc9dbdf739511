// The sky is a length of stamped indigo cloth. Its woven hem is the ceiling of the yard.
import ../rules/yard { Sky }
import ./geometry { overhang, top_of, width, yard_left, yard_right }
import ./mortar { StarShape }

// Any higher, and the title would slide behind the scoreboard.
const last_sky_with_title = 6

pub view SkyCloth(sky: Sky, has_banner: Bool) {
  across = width + 2 * overhang

  <g class="sky" style.translate="0 {top_of(sky)}px">
    <SkyPatterns/>
    <rect x={-overhang} width={across} height="46" fill="url(#sky-shadow)"/>
    <rect x={-overhang} y={-overhang} width={across} height={overhang} fill="url(#sky-dye)"/>
    <rect
      x={-overhang}
      y={-overhang}
      width={across}
      height={overhang - 30}
      fill="url(#sky-stamps)"
    />
    <path class="moon" d="M790-222a46 46 0 1 0 44 66a38 38 0 0 1-44-66Z"/>
    <Cloud x={80} y={-96}/>
    <Cloud x={812} y={-104}/>
    <Cloud x={-190} y={-170}/>
    <Cloud x={1090} y={-190}/>
    <rect x={-overhang} y="-18" width={across} height="18" fill="url(#sky-hem)"/>
    <g class="title" class.gone={has_banner or sky > last_sky_with_title} aria-hidden="true">
      // This patch of plain cloth keeps the stamps away from the letters.
      <rect x="150" y="-255" width="560" height="125" fill="url(#sky-dye)"/>
      <text class="name" x={width / 2} y="-190">"The Sky Moves Up"</text>
      <text class="motto" x={width / 2} y="-144">
        "Top a tower one short of the sky, three times, to win."
      </text>
    </g>
    // In a window of any size, some skies would put this line partly behind the banner.
    if not has_banner {
      <text class="sky-label" x={width / 2} y="-34">
        "The sky stands at {sky}, so a tower of {sky - 1} scores"
      </text>
    }
  </g>
}

// This line is always one level under the hem, and rises with it.
pub view ScoringLine(sky: Sky) {
  <g class="scoring-line" style.translate="0 {top_of(sky - 1)}px">
    <path class="dashes" d="M{yard_left} 0H{yard_right}"/>
    for x in [yard_left, yard_right] { <g transform="translate({x} 0) scale(0.7)"><StarShape/></g> }
  </g>
}

view Cloud(x: Int, y: Int) {
  <g class="cloud" transform="translate({x} {y})">
    <path d="M-78 14a15 15 0 0 1 12-25a25 25 0 0 1 42-17a31 31 0 0 1 58 9a19 19 0 0 1 29 13a11 11 0 0 1 9 20Z"/>
    <path
      class="curl"
      d="M-24-28a22 22 0 0 1 3 24a9 9 0 0 1-16-5M34-19a17 17 0 0 0-9 17a7 7 0 0 0 13 0"
    />
  </g>
}

view SkyPatterns() {
  <defs>
    <linearGradient id="sky-dye" gradientUnits="userSpaceOnUse" x1="0" y1="-420" x2="0" y2="0">
      <stop offset="0" stop-color="#141a48"/>
      <stop offset="1" stop-color="#2c3f97"/>
    </linearGradient>
    <linearGradient id="sky-shadow" x1="0" y1="0" x2="0" y2="1">
      <stop offset="0" stop-color="#4a2560" stop-opacity="0.32"/>
      <stop offset="1" stop-color="#4a2560" stop-opacity="0"/>
    </linearGradient>
    <pattern id="sky-stamps" patternUnits="userSpaceOnUse" x="10" y="-34" width="140" height="110">
      <g class="stamp" transform="translate(35 28) scale(0.9)"><StarShape/></g>
      <g class="stamp faint" transform="translate(105 83) scale(0.6)"><StarShape/></g>
      <circle class="stamp faint" cx="105" cy="28" r="1.6"/>
      <circle class="stamp faint" cx="35" cy="83" r="1.6"/>
    </pattern>
    <pattern id="sky-hem" patternUnits="userSpaceOnUse" x="20" width="82" height="18">
      <rect width="82" height="18" fill="#f2b632"/>
      <rect y="3" width="41" height="12" fill="#1d7a5a"/>
      <path d="M0 15L10.25 3L20.5 15L30.75 3L41 15Z" fill="#f2b632"/>
      <path d="M41 3h41v12h-41Z" fill="#b93a22"/>
      <path d="M49 3v12M57.5 3v12M65.5 3v12M74 3v12" stroke="#1b1433" stroke-width="3.5"/>
    </pattern>
  </defs>
}
