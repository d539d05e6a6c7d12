// The front row, seen from behind, and what it's shouting.
import ./svg
import ../rules/audience { Audience, Shout }
import ../rules/sight { Seat }
import ../rules/vector { Vector }

const head_y = 768.0

pub table Mood | bounce: F64 {
  attentive    | 0.0
  laughing     | 9.0
  cheering     | 6.0
}

data Outfit { skin: Literal, hair: Literal, shirt: Literal }

table outfit_of(seat: Seat) -> Outfit {
  :mabel => Outfit { skin: "#ffd9bd", hair: "#d9682c", shirt: "#4a9fcb" }
  :kofi  => Outfit { skin: "#8a5636", hair: "#3d2a2c", shirt: "#ffc93d" }
  :priya => Outfit { skin: "#c68a5b", hair: "#40303f", shirt: "#d9558c" }
  :alfie => Outfit { skin: "#ffd2ad", hair: "#eac25c", shirt: "#58a65c" }
  :mei   => Outfit { skin: "#f5cfa4", hair: "#37354a", shirt: "#f58a34" }
  :otis  => Outfit { skin: "#b0744a", hair: "#5c3a26", shirt: "#8a6fd1" }
}

// The bouncing goes by `ticks`, so that it slows down in a replay and stops in a pause.
pub view Spectator(seat: Seat, mood: Mood, ticks: Int, pointing_at: Vector? = none) {
  outfit = outfit_of(seat)
  wave = (F64(ticks) / 3.5 + seat.x).sin()

  <g
    class="child ink"
    data-name={seat.child}
    transform={svg.place(
      Vector(seat.x, head_y - (wave + 1.0) * mood.bounce / 2.0),
      wave * mood.bounce / 3.0,
    )}
  >
    if mood == :cheering {
      for side in [-1, 1] {
        <Arm side={F64(side)} degrees={-90.0 + F64(side) * (22.0 + wave * 10.0)} outfit={outfit}/>
      }
    } else if pointing_at is some(at) {
      side = 1.0.copysign(at.x - seat.x)
      <g class="pointing">
        <Arm
          side={side}
          degrees={(at - Vector(seat.x + side * 42.0, head_y + 52.0)).degrees()}
          outfit={outfit}
        />
      </g>
    }
    <path d="M -52 128 Q -62 34 0 32 Q 62 34 52 128 Q 0 142 -52 128" fill={outfit.shirt}/>
    <path
      d="M -47 66 Q 0 76 47 66 M -51 92 Q 0 102 51 92"
      fill="none"
      stroke="#ffffff80"
      stroke-width="8"
      stroke-linecap="butt"
    />
    <ellipse cy="30" rx="15" ry="12" fill={outfit.skin}/>
    <rect x="-43" y="-4" width="86" height="18" rx="9" fill={outfit.skin}/>
    <circle r="35" fill={outfit.skin}/>
    <g fill={outfit.hair}><Hair seat={seat}/></g>
    if mood == :laughing {
      <text class="lettering outlined giggle" x="58" y={-38.0 - wave * 5.0} font-size="22">
        if Int(seat) % 2 == 0 { "ha ha!" } else { "hee!" }
      </text>
    }
  </g>
}

view Arm(side: F64, degrees: F64, outfit: Outfit) {
  <g transform={svg.place(Vector(side * 42.0, 58.0), degrees)}>
    <path
      d="M 0 -9 H 68 q 10 -6 18 1 h 14 a 4 4 0 0 1 0 8 h -10 q 0 16 -22 9 H 0 Z"
      fill={outfit.skin}
    />
    <rect x="-12" y="-13" width="46" height="26" rx="6" fill={outfit.shirt}/>
  </g>
}

view Hair(seat: Seat) {
  crop = "M -36 2 A 36 38 0 0 1 36 2 Q 30 26 0 27 Q -30 26 -36 2"

  match seat {
    :mabel => {
      <path d="M -30 -20 q -36 -16 -30 34 q 22 -4 30 -34 M 30 -20 q 36 -16 30 34 q -22 -4 -30 -34"/>
      <path d="{crop} M 0 -36 V 27"/>
      <path d="M -35 -20 h 0 M 35 -20 h 0" stroke="#4a9fcb" stroke-width="14"/>
    }
    :kofi => <path d="M -34 8 a 13 13 0 0 1 -4 -24 a 14 14 0 0 1 14 -20 a 16 16 0 0 1 24 -7 a 16 16 0 0 1 24 7 a 14 14 0 0 1 14 20 a 13 13 0 0 1 -4 24 Q 0 38 -34 8"/>
    :priya => {
      for y in [62, 46, 30] { <ellipse cy={y} rx="10" ry="11"/> }
      <path d={crop}/>
      <path
        d={svg.star(6, 13.0, 7.0)}
        transform="translate(24 -22)"
        fill="#fff4dc"
        stroke-width="2"
      />
    }
    :alfie => {
      <path d={crop}/>
      <path d="M -37 -4 A 37 38 0 0 1 37 -4 Q 0 24 -37 -4 Q 0 -16 37 -4" fill="#3d8fb0"/>
    }
    :mei => {
      <path d="M -40 26 C -50 -58 50 -58 40 26 Q 0 36 -40 26"/>
      <path d="M 0 -37 l -21 -12 v 22 l 42 -22 v 22 Z" fill="#ffdf7e"/>
    }
    :otis => {
      <path d={crop}/>
      <ellipse cy="-12" rx="54" ry="14" fill="#ffe7a3"/>
      <path d="M -31 -16 v -24 q 31 -12 62 0 v 24 q -31 12 -62 0" fill="#ffe7a3"/>
      <path d="M -31 -16 v -10 q 31 12 62 0 v 10 q -31 12 -62 0" fill="#1f5f73"/>
    }
  }
}

pub view FrontRow(audience: Audience, mood: Mood, ticks: Int) {
  for child in audience.children key child.seat {
    <Spectator seat={child.seat} mood={mood} ticks={ticks} pointing_at={child.watching?.at}/>
  }
  if audience.ringing() is some(shout) {
    <SightLine shout={shout} age={audience.ticks_since_shout}/>
    <Bubble key={audience.shout_count} shout={shout}/>
  }
}

// Joins a shout to the spot where the child saw something.
view SightLine(shout: Shout, age: Int) {
  mouth = Vector(shout.seat.x, 660.0)

  <g
    fill="none"
    stroke="#fff"
    stroke-width="4"
    stroke-linecap="round"
    opacity={max(1.0 - F64(age) / 70.0, 0.0).round_to(2)}
  >
    <path d={svg.line(mouth, mouth.leashed_to(shout.part.at, 28.0))} stroke-dasharray="1 12"/>
    <circle class="spotted" transform={svg.move_to(shout.part.at)} r="24"/>
  </g>
}

view Bubble(shout: Shout) {
  words = shout.words()
  text_width = F64(words.char_count()) * 15.5
  half = text_width / 2.0 + 22.0
  middle = shout.seat.x.clamp(half + 14.0, svg.width - half - 14.0) - shout.seat.x

  <g class="speech" transform="translate({shout.seat.x} 724)">
    <g class="bubble ink">
      <rect
        x={middle - half}
        y="-74"
        width={half * 2.0}
        height="54"
        rx="27"
        fill="#fff"
        stroke-width="4"
      />
      <path d="M -14 -22 L 0 0 L 16 -22" fill="#fff" stroke-width="4" stroke-linecap="butt"/>
      <text
        class="lettering"
        x={middle}
        y="-37"
        font-size="29"
        textLength={text_width}
        lengthAdjust="spacingAndGlyphs"
        fill="#33202a"
      >
        {words}
      </text>
    </g>
  </g>
}
