// The striped booth, and the beach that it stands on.
import ./svg
import ../rules/stage

// The beach is drawn far past the picture's edges, so that it fills a window of any shape.
pub view Beach() {
  <defs>
    <linearGradient id="sky" gradientUnits="userSpaceOnUse" x1="0" y1="-200" x2="0" y2="480">
      <stop offset="0" stop-color="#5fb4dc"/>
      <stop offset="1" stop-color="#d5f0f2"/>
    </linearGradient>
    <pattern id="stripes" x="20" width="80" height="10" patternUnits="userSpaceOnUse">
      <rect width="80" height="10" fill="#fff4dc"/>
      <rect width="40" height="10" fill="#d3372f"/>
    </pattern>
  </defs>
  <rect x="-2000" y="-1500" width="5200" height="2000" fill="url(#sky)"/>
  <rect x="-2000" y="470" width="5200" height="200" fill="#3ba3b8"/>
  <path
    d="M -2000 610 {"q 50 26 100 0 ".repeat(52)} V 2400 H -2000 Z"
    fill="#f3d79c"
    stroke="#fff"
    stroke-width="10"
  />
  <ellipse cx="600" cy="742" rx="620" ry="26" fill="#dcb877"/>
}

// The player sees into the cellar through the booth's canvas, though nobody else does.
pub view Cellar() {
  <rect x="100" y="500" width="1000" height="130" fill="#2b1b26"/>
  <rect x="100" y="526" width="1000" height="104" fill="url(#stripes)" opacity="0.06"/>
  <text class="lettering" x="600" y="584" font-size="17" letter-spacing="5" fill="#8d7380">
    "UNDER THE STAGE · NOBODY SEES DOWN HERE"
  </text>
}

pub view Floor(trapdoors: [F64]) {
  gaps =
    trapdoors.map(x => "H {x - stage.trapdoor_half_width} M {x + stage.trapdoor_half_width} 513")
  boards = "M 100 513 {gaps.join(" ")} H 1100"

  <path d={boards} stroke="#33202a" stroke-width="29"/>
  <path d={boards} stroke="#b9773c" stroke-width="23"/>
  <path d={boards} stroke="#e3a95f" stroke-width="7" transform="translate(0 -8)"/>
  <path
    d={boards}
    stroke="#935826"
    stroke-width="2"
    stroke-dasharray="60 25 15 40"
    transform="translate(0 4)"
  />
}

pub view Trapdoor(x: F64, is_open: Bool) {
  <g class="trapdoor ink" class.open={is_open} transform="translate({x} 500)">
    for side in [-1, 1] {
      <g transform="scale({side} 1) translate({-stage.trapdoor_half_width} 0)">
        <g class="flap">
          <rect width={stage.trapdoor_half_width} height="13" rx="2" fill="#f4c145"/>
          <path d="M 18 4 l 7 5 l 7 -5" fill="none" stroke-width="2"/>
        </g>
        <circle cy="6" r="5" fill="#fff4dc"/>
      </g>
    }
  </g>
}

pub view Front() {
  <g class="ink">
    <path d="M 36 84 H 1164 V 740 H 36 Z M 100 120 V 630 H 1100 V 120 Z" fill="url(#stripes)"/>
    <rect x="36" y="630" width="1128" height="12" fill="#f4c145"/>
    <path d="M 100 110 V 122 {"a 25 15 0 0 0 50 0 ".repeat(20)} V 110 Z" fill="#b3232a"/>
    for x in [64, 1100] {
      <rect x={x} y="110" width="36" height="520" fill="#1f5f73"/>
      <path d="M {x + 18} 140 V 615" stroke="#f4c145" stroke-width="9" stroke-dasharray="0 26"/>
    }
    <Pediment/>
  </g>
}

view Pediment() {
  for side in [-1, 1] {
    <g transform="translate(600 0) scale({side} 1)">
      <path d="M 540 76 V 14" stroke-width="4"/>
      <path d="M 540 16 q -24 -2 -62 18 q 36 2 62 14 Z" fill="#d3372f"/>
      <circle cx="540" cy="12" r="6" fill="#f4c145"/>
    </g>
  }
  <path
    d="M 22 114 V 74 H 170 Q 205 74 222 42 Q 600 -22 978 42 Q 995 74 1030 74 H 1178 V 114 Z"
    fill="#1f5f73"
  />
  <path
    d="M 34 104 V 84 H 172 Q 212 84 229 51 Q 600 -11 971 51 Q 988 84 1028 84 H 1166 V 104 Z"
    fill="none"
    stroke="#f4c145"
  />
  for x in [262, 938] {
    <path d={svg.star(5, 15.0, 6.5)} transform="translate({x} 76)" fill="#f4c145" stroke="none"/>
  }
  <text class="lettering" x="600" y="85" font-size="50" textLength="600" fill="#ffdf7e">
    "The Sausages Go Missing"
  </text>
}
