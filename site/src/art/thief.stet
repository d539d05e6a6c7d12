// The crocodile and his sausages.
import ./svg
import ../rules/crocodile { Crocodile }
import ../rules/sausages { Piece }
import ../rules/vector { Vector }

const felt = "#63c132"
const dark_felt = "#3c9222"
pub const bait_color = "#7fe3f0"

// How thick he is at each joint of his spine.
const girths = [38.0, 36.0, 27.0, 17.0, 9.0]

pub view CrocodilePuppet(puppet: Crocodile) {
  <g class="ink" opacity={if puppet.can_be_bonked() { 1.0 } else { 0.7 }}>
    <Body puppet={puppet}/>
    <g class="crocodile" transform={svg.move_to(puppet.at)}>
      <g class="turning" class.leftward={puppet.facing == :left}>
        <g transform="rotate({puppet.pitch().round()})"><Head is_dazed={puppet.is_dazed()}/></g>
      </g>
    </g>
  </g>
}

// All the outlines go down before any of the felt, so that the joints don't show.
view Body(puppet: Crocodile) {
  joints = [puppet.at] + puppet.spine

  for i, girth in girths key i {
    heading = (joints[i] - joints[i + 1]).degrees()
    <g transform="{svg.place(joints[i + 1], heading)} scale(1 {puppet.facing.sign})">
      <path d="M -6 {-girth / 2.0} l 7 -14 l 10 14 Z" fill="#ffd23f"/>
      if i is 0 | 2 {
        <path d="M -6 0 v {girth / 2.0 + 14.0} h 22 q 0 -8 -10 -8 V 0 Z" fill={dark_felt}/>
      }
    </g>
    <path d={svg.line(joints[i], joints[i + 1])} stroke-width={girth + 6.0}/>
  }
  for i, girth in girths key i {
    <path d={svg.line(joints[i], joints[i + 1])} stroke={felt} stroke-width={girth}/>
  }
  <polyline
    points={joints.map(svg.point).join(" ")}
    fill="none"
    stroke="#d3f29a"
    stroke-width="2"
    stroke-dasharray="5 7"
  />
}

view Head(is_dazed: Bool) {
  <g transform="rotate({if is_dazed { 28 } else { 5 }})">
    <path d="M 20 13 {"l 4 -7 l 4 7 ".repeat(4)}" fill="#fff" stroke-width="1.5"/>
    <path d="M -18 4 Q 0 14 52 12 q 6 9 -6 11 H 2 Q -14 23 -18 14" fill="#cdea7d"/>
  </g>
  <path d="M 8 3 {"l 4 8 l 4 -8 ".repeat(6)}" fill="#fff" stroke-width="1.5"/>
  <path
    d="M -20 -8 Q -14 -27 8 -22 Q 22 -12 42 -15 q 8 -11 16 0 q 6 18 -4 18 H 6 Q -10 8 -18 4"
    fill={felt}
  />
  <path d="M 50 -13 h 0" stroke-width="5"/>
  <path d="M 24 -11 v 4 m 8 -4 v 4" stroke={dark_felt} stroke-width="2"/>
  for x in [13, -3] {
    <g transform="translate({x} -25)">
      <circle r="10.5" fill="#fff"/>
      if is_dazed {
        <path d="M -4 -4 l 8 8 m 0 -8 l -8 8" stroke-width="2"/>
      } else {
        <circle cx="3" cy="2" r="2.5" fill="#33202a"/>
        <path d="M -10 -4 a 10.5 10.5 0 0 1 20 1 Z" fill={felt} stroke-width="2.5"/>
      }
    </g>
  }
}

pub view Strings(pieces: [Piece]) {
  for p, piece in pieces key p {
    <g class="piece ink" class.dropped={not piece.is_held()} class.bait={piece.is_bait()}>
      for i, middle in piece.middles() key i {
        degrees = (piece.knots[i].at - piece.knots[i + 1].at).degrees()
        <Sausage at={middle} degrees={degrees}/>
        if piece.is_bait() { <Ribbon at={middle} degrees={degrees}/> }
      }
    </g>
  }
}

// Bait is tied up in a bow, like a present.
view Ribbon(at: Vector, degrees: F64) {
  <g class="ribbon" transform={svg.place(at, degrees)} fill={bait_color} stroke-width="2">
    <path d="M -4 -8 h 8 v 16 h -8 Z M 0 -8 l -11 -9 v 12 Z M 0 -8 l 11 -9 v 12 Z"/>
  </g>
}

pub view Sausage(at: Vector, degrees: F64) {
  <g class="sausage" transform={svg.place(at, degrees)}>
    <rect x="-15.5" y="-7.5" width="31" height="15" rx="8" fill="#e4674e" stroke-width="2.5"/>
    <path d="M -8 -2.5 h 11" stroke="#ffbfa3" stroke-width="2.5"/>
  </g>
}
