// The scenery. Each flat is cut to the shapes that the rules use, and then painted.
import ./svg
import ../rules/scenery { Flat, Prop, Shape }
import ../rules/sight { Seat }

// Every shape is traced clockwise, so that overlapping ones are filled as one.
fn traced(shape: Shape) -> Text {
  match shape {
    :disc(x, y, r) => "M {x - r} {y} a {r} {r} 0 1 1 {2.0 * r} 0 a {r} {r} 0 1 1 {-2.0 * r} 0 Z"
    :box(left, top, right, bottom) => "M {left} {top} H {right} V {bottom} H {left} Z"
    :gable(peak, base, half_width) => "M 0 {peak} L {half_width} {base} H {-half_width} Z"
  }
}

fn silhouette(prop: Prop) -> Text { prop.shapes().map(traced).join(" ") }

table base_color(prop: Prop) -> Literal {
  :shop       => "#f6e7c8"
  :hedge      => "#2f7562"
  :cloud      => "#ffffff"
  :hut        => "#fff4dc"
  :sandcastle => "#eab95f"
  :sun        => "#ffb938"
  :chimney    => "#b8573f"
  :clock      => "#cdb591"
  :moon       => "#fbf1c2"
}

// Each child's blind spot is drawn as a faint shadow, so the darker it is, the safer it is.
pub view BlindSpots(flats: [Flat]) {
  stretch = 1.0 / (1.0 - sight.scenery_depth)

  for seat in Seat.all {
    <g transform="translate({seat.x} 0) scale({stretch} 1) translate({-seat.x} 0)" fill="#1d103312">
      for i, flat in flats key i {
        <path d={silhouette(flat.prop)} transform={svg.move_to(flat.at)}/>
      }
    </g>
  }
}

pub view Flats(flats: [Flat]) {
  for i, flat in flats key i {
    <g class="ink" transform={svg.move_to(flat.at)}>
      <path d={silhouette(flat.prop)} stroke-width="7"/>
      <path d={silhouette(flat.prop)} stroke="none" fill={base_color(flat.prop)}/>
      match flat.prop {
        :shop => <Shop/>
        :hedge => <Hedge/>
        :cloud => <Face cheeks="#ffd3d0" features="#8aa3b8"/>
        :hut => <Hut/>
        :sandcastle => <Sandcastle/>
        :sun => <Sun/>
        :chimney => <Chimney/>
        :clock => <ClockTower/>
        :moon => <Moon/>
      }
    </g>
  }
}

pub view Cords(flats: [Flat]) {
  for i, flat in flats key i {
    if flat.prop.is_hung {
      <path class="ink" d="M {flat.at.x - 60.0} 120 V {flat.at.y} m 120 0 V 120"/>
    }
  }
}

view Shop() {
  <path d="M 0 -260 L 122 -190 H -122 Z" fill="#7a5468"/>
  <circle cy="-218" r="13" fill="#cfe8ee"/>
  <rect x="-110" y="-190" width="220" height="38" fill="#8f2430"/>
  <text class="lettering" y="-162" font-size="25" letter-spacing="3" fill="#ffdf7e">"BUTCHER"</text>
  <rect x="-94" y="-122" width="122" height="84" fill="#cfe8ee"/>
  <path d="M -68 -122 {"v 26 a 6 6 0 1 1 -12 2 m 50 -28 ".repeat(3)}" fill="none" stroke="#7d97a3"/>
  <rect x="44" y="-122" width="52" height="122" fill="#d9a066"/>
  <circle cx="55" cy="-58" r="3"/>
  <path d="M -110 -152 v 16 {"a 11 11 0 0 0 22 0 ".repeat(10)} v -16 Z" fill="#3d8fb0"/>
}

view Hedge() {
  for i in 0..11 {
    <g transform="translate({-84 + i * 67 % 170} {-34 - i * 41 % 92})">
      <path d="M -14 12 q 7 8 14 0 q 7 8 14 0" fill="none" stroke="#1f5648"/>
      if i % 2 == 0 {
        <circle r="5" fill="#ffdf7e" stroke="#f58fa3" stroke-width="6"/>
      }
    </g>
  }
  <path d="M -34 -146 q 22 -22 52 -12" fill="none" stroke="#5aa488" stroke-width="6"/>
  <rect x="-105" y="-20" width="210" height="20" fill="#c9693f"/>
}

view Hut() {
  <path
    d="M -90 -165 {"v 165 m 45 -165 ".repeat(5)}"
    stroke="#4a9fcb"
    stroke-width="23"
    stroke-linecap="butt"
  />
  <path d="M 0 -240 L 120 -165 H -120 Z" fill="#e2584b"/>
  <rect x="-34" y="-128" width="68" height="128" fill="#ffe7a3"/>
  <text class="lettering" y="-84" font-size="30" fill="#33202a">"7"</text>
  <circle cy="-195" r="14" fill="none" stroke="#fff4dc" stroke-width="8"/>
}

view Sandcastle() {
  <path d="M 0 -228 L 52 -180 H -52 Z" fill="#e2584b"/>
  <path d="M -105 -116 {"h 15 v 14 h 15 v -14 ".repeat(7)}" fill="none" stroke="#b98535"/>
  <path
    d="M -26 0 v -42 a 26 26 0 0 1 52 0 V 0 Z M -9 -140 v -16 a 9 9 0 0 1 18 0 v 16 Z"
    fill="#a8722c"
  />
  <path d={svg.star(5, 19.0, 8.0)} transform="translate(-66 -52) rotate(14)" fill="#f58f6b"/>
  <path d="M 66 -36 l -19 -20 a 22 22 0 0 1 38 0 Z v -30" fill="#ffe3e0"/>
}

view Chimney() {
  for row in 0..6 {
    <path
      d="M -103 {-row * 25 - 25} h 206 M {-84 + row % 2 * 24} {-row * 25 - 2} {"v -23 m 48 23 ".repeat(4)}"
      stroke="#8c3d30"
    />
  }
  <path
    d="M -78 -170 v -52 h 38 v 52 M -19 -170 v -66 h 38 v 66 M 40 -170 v -52 h 38 v 52"
    fill="#e08e57"
  />
  <path d="M -78 -210 h 38 M -19 -224 h 38 M 40 -210 h 38"/>
  <rect x="-105" y="-170" width="210" height="20" fill="#d9c7b2"/>
}

view ClockTower() {
  <path d="M 0 -300 L 102 -215 H -102 Z" fill="#3f8f86"/>
  <circle cy="-150" r="48" fill="#fff4dc"/>
  <circle cy="-150" r="38" fill="none" stroke-width="5" pathLength="12" stroke-dasharray="0 1"/>
  <path d="M 0 -174 V -150 l -15 -27" fill="none" stroke-width="4"/>
  <path
    d="M -52 -20 v -42 a 14 14 0 0 1 28 0 v 42 Z M 24 -20 v -42 a 14 14 0 0 1 28 0 v 42 Z"
    fill="#8c7a6b"
  />
}

view Sun() {
  <path d={svg.star(16, 90.0, 62.0)} fill="#f58a34" stroke="none"/>
  <circle r="62" fill="#ffdf6b" stroke="none"/>
  <g transform="translate(0 -14)"><Face cheeks="#ffab6b" features="#a85a1e"/></g>
}

view Moon() {
  <path d="M -40 -54 h 0 M 52 -40 h 0 M 18 68 h 0" stroke="#e8d99c" stroke-width="26"/>
  <g transform="translate(0 -12)"><Face cheeks="#f8cfae" features="#9a8857"/></g>
}

view Face(cheeks: Literal, features: Literal) {
  <path d="M -40 26 h 0 M 40 26 h 0" stroke={cheeks} stroke-width="22"/>
  <path
    d="M -34 6 q 10 10 20 0 M 14 6 q 10 10 20 0 M -14 30 q 14 14 28 0"
    fill="none"
    stroke={features}
  />
}
