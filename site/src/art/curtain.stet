// The curtains, and what happens in front of them at the end of an act.
import ./constable { BowingPoliceman }
import ./svg
import ./thief { CrocodilePuppet, Sausage }
import ../rules/crocodile { Crocodile }
import ../rules/finale { Finale }
import ../rules/vector { Vector }

// He stands with his back feet at the origin.
const standing_crocodile = Crocodile {
  at: Vector(22.0, -72.0),
  spine: [
    Vector(17.0, -54.0), Vector(9.0, -37.0), Vector(-7.0, -26.0), Vector(-26.0, -23.0),
    Vector(-44.0, -30.0),
  ],
}

pub view Curtains(are_closed: Bool) {
  <g clip-path="url(#inside)">
    for side in [-1, 1] {
      <g transform="translate(600 120) scale({side} 1) translate(-520 0)">
        <g class="curtain ink" class.closed={are_closed}>
          <path d="M 0 0 V 380 H 520 V 0 Z" fill="#9c1c2b"/>
          <path d="M 46 0 {"v 366 m 52 -366 ".repeat(9)}" stroke="#801626" stroke-width="14"/>
          <path d="M 22 0 {"v 360 m 52 -360 ".repeat(10)}" stroke="#b32a33" stroke-width="6"/>
          <path
            d="M 0 358 {"q 26 14 52 0 ".repeat(10)}"
            fill="none"
            stroke="#f4c145"
            stroke-width="5"
          />
        </g>
      </g>
    }
  </g>
}

pub view Bows(call: Finale, total: Int) {
  bow = (F64(call.ticks) / 22.0).sin()

  <g class="bows">
    <ellipse cx="600" cy="372" rx="170" ry="104" fill="#ffdf7e" opacity="0.22"/>
    <Garland counted={call.counted()} total={total}/>
    <g class="count lettering outlined">
      <text x="600" y="388" font-size="120" fill="#ffdf7e">"{call.counted()}"</text>
      <text x="600" y="434" font-size="32">"of {total} links stolen"</text>
    </g>
    <g transform="translate(262 497) rotate({(max(bow, 0.0) * 22.0).round_to(1)}) scale(1.7)">
      <CrocodilePuppet puppet={standing_crocodile}/>
    </g>
    <g transform="translate(920 498) scale(-1.15 1.15)">
      <BowingPoliceman depth={max(-bow, 0.0)}/>
    </g>
  </g>
}

// The whole string is hung across the curtain, with a gap for each link that wasn't stolen.
view Garland(counted: Int, total: Int) {
  for i in 0..total key i {
    across = (F64(i) + 0.5) / F64(total) * 2.0 - 1.0
    at = Vector(600.0 + across * 420.0, 226.0 - across * across * 76.0)
    <g class="garland ink" transform="{svg.place(at, -across * 20.0)} scale({27.5 / F64(total)})">
      if i < counted {
        <g class="popping"><Sausage at={Vector {}} degrees={0.0}/></g>
      } else {
        <rect
          x="-14"
          y="-6"
          width="28"
          height="12"
          rx="6"
          fill="#6d1220"
          stroke="#d98a7e"
          stroke-width="1"
          stroke-dasharray="2 3"
        />
      }
    </g>
  }
}

pub view ReplayBanner(title: Str, share_played: F64) {
  <g class="replay ink" transform="translate(600 66)">
    <rect x="-370" y="-46" width="740" height="92" rx="14" fill="#33202a" stroke="#f4c145"/>
    <text class="lettering" y="-17" font-size="18" letter-spacing="4" fill="#fff4dc">
      "REPLAY · THE LOUDEST MOMENT"
    </text>
    <text class="lettering" y="21" font-size="36" fill="#ffdf7e">{title}</text>
    <path d="M -350 36 h {(700.0 * share_played).round()}" stroke="#e4674e" stroke-width="4"/>
  </g>
}
