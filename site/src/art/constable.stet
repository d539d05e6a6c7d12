// The policeman, who is drawn standing at the origin and facing right.
import ./svg
import ../rules/policeman { Duty, Policeman }
import ../rules/show { blow_radius }
import ../rules/sight { Stance }
import ../rules/stage
import ../rules/vector { Vector }

const serge = "#27407f"
const skin = "#ffd2ad"
const brass = "#f4c145"
const truncheon_length = 58.0

// The light from the lantern on his helmet, which has exactly the shape of what he can see.
pub view Beam(stance: Stance) {
  far_height = sight.beam_height + sight.beam_length * sight.beam_slope

  <linearGradient id="lamplight">
    <stop offset="0" stop-color="#ffe14d" stop-opacity="0.8"/>
    <stop offset="1" stop-color="#ffe96b" stop-opacity="0.3"/>
  </linearGradient>
  <path
    class="beam"
    transform="translate({stance.x.round_to(1)} {stage.floor}) scale({stance.facing.sign} 1)"
    d="M 0 0 V {-sight.beam_height} L {sight.beam_length} {-far_height.round()} V 0 Z"
    fill="url(#lamplight)"
  />
}

// Given the middle of an open trapdoor that's under him, he stands astride it.
pub view PolicemanPuppet(puppet: Policeman, hole: F64?) {
  if hole is some(middle) { <g><Legs x={puppet.stance.x} hole={middle}/></g> }
  <g
    class="policeman ink"
    class.guarding={puppet.duty == :guarding}
    transform={svg.move_to(Vector(puppet.stance.x, stage.floor))}
  >
    <g class="turning" class.leftward={puppet.stance.facing == :left}>
      <g transform="rotate({lean(puppet).round_to(1)})">
        <Tunic is_hitched_up={hole is not none}/>
        <Head is_alarmed={puppet.duty is :startled | :chasing | :winding_up}/>
        if puppet.is_on_guard() { <Squint/> }
        <g class="helmet" class.popped={puppet.duty == :startled}><Helmet/></g>
      </g>
      <Arm puppet={puppet}/>
    </g>
  </g>
  if puppet.lead is some(lead) { <Aim puppet={puppet} at={lead.at}/> }
}

pub fn above_helmet(stance: Stance) -> Vector { Vector(stance.x, stage.floor - 194.0) }

pub view Thought(puppet: Policeman) {
  // His words on guard are long enough to run into the wings.
  margin = if puppet.is_on_guard() { 170.0 } else { 0.0 }
  x = puppet.stance.x.clamp(stage.left + margin, stage.right - margin)

  <text
    class="lettering outlined thought"
    transform={svg.move_to(above_helmet(Stance { ..puppet.stance, x }))}
    font-size="36"
  >
    {thought(puppet.duty, puppet.heard is not none)}
  </text>
}

// `depth` goes from 0, when he's upright, to 1.
pub view BowingPoliceman(depth: F64) {
  hand = Vector(-36.0, -126.0 - depth * 18.0)

  <g class="ink" transform="skewX({(-depth * 16.0).round_to(1)})">
    <Tunic/>
    <Head is_alarmed={false}/>
    <g transform={svg.move_to(Vector(0.0, -depth * 18.0))}><Helmet/></g>
    <Sleeve from={Vector(-8.0, -78.0)} to={hand}/>
    <circle transform={svg.move_to(hand)} r="10" fill="#fff"/>
  </g>
}

table thought(duty: Duty, is_listening: Bool) -> Str {
  :startled or :chasing    | _    => "Oi!"
  :winding_up or :swinging | _    => ""
  :pocketing               | _    => "Evidence!"
  _                        | true => "Eh?"
  :investigating           | _    => "Aha!"
  :puzzled                 | _    => "Where?"
  :heading_off             | _    => "The other one!"
  :guarding                | _    => "I’ll be waiting…"
  :patrolling              | _    => ""
}

fn lean(puppet: Policeman) -> F64 {
  time = F64(puppet.duty_ticks)
  match puppet.duty {
    :patrolling | :investigating | :heading_off | :chasing =>
      puppet.duty.speed * 2.0 + (puppet.stance.x / 9.0).sin() * 3.5
    :puzzled => (time / 9.0).sin() * 6.0
    :guarding => min(time, 11.0)
    :startled => -9.0
    :winding_up => -time * 0.5
    :swinging | :pocketing => max(14.0 - time * 0.4, 0.0)
  }
}

// Shows where the next blow will land, or where he thinks that the crocodile is.
view Aim(puppet: Policeman, at: Vector) {
  <g class="aim" transform={svg.move_to(at)}>
    if puppet.duty == :winding_up {
      <circle r={blow_radius} fill="#ff3b3033" stroke="#e3261c" stroke-width="4"/>
      <circle
        r={blow_radius + F64(policeman.wind_up_ticks - puppet.duty_ticks) * 1.6}
        fill="none"
        stroke="#e3261c"
        stroke-width="2"
      />
    } else if puppet.duty == :swinging and puppet.duty_ticks < 10 {
      <path class="ink" d={svg.star(9, 42.0, 22.0)} fill="#fff3a1"/>
    } else if puppet.duty == :investigating {
      <circle r="20" fill="#ffffff99" stroke={serge} stroke-width="3" stroke-dasharray="6 6"/>
      <text class="lettering" y="9" font-size="26" fill={serge}>"?"</text>
    }
  </g>
}

// His sleeve stretches as far as it has to, as a puppet's can.
view Arm(puppet: Policeman) {
  shoulder = Vector(-4.0, -78.0)
  aim = puppet.lead?.at else Vector {}
  stroke = Vector(puppet.stance.ahead(aim), aim.y - stage.floor) - shoulder
  time = F64(puppet.duty_ticks)
  (hand, degrees) = match puppet.duty {
    :winding_up => (Vector(-34.0, -112.0 - time), -100.0 - time * 2.0)
    :swinging => (shoulder + stroke - stroke.with_length(truncheon_length - 8.0), stroke.degrees())
    :pocketing => (shoulder + stroke * min(0.3 + time / 30.0, 1.0), -110.0)
    :startled | :chasing => (Vector(44.0, -84.0), -75.0 + (time / 2.0).sin() * 18.0)
    :guarding => (Vector(62.0, -58.0), -14.0 - (time / 9.0).sin().abs() * 26.0)
    else => (Vector(34.0, -50.0), -58.0)
  }

  <Sleeve from={shoulder} to={hand}/>
  <g transform={svg.place(hand, degrees)}>
    <path d="M -14 -4 L {truncheon_length - 8.0} -8 a 8 8 0 0 1 0 16 L -14 4 Z" fill="#9a5a2b"/>
    <circle r="10" fill="#fff"/>
  </g>
}

view Sleeve(from: Vector, to: Vector) {
  <path d={svg.line(from, to)} stroke-width="22"/>
  <path d={svg.line(from, to)} stroke="#35539e" stroke-width="16"/>
}

view Legs(x: F64, hole: F64) {
  for side in [-1, 1] {
    sign = F64(side)
    boot = Vector(hole + sign * (stage.trapdoor_half_width + 14.0), stage.floor)
    leg = svg.line(Vector(x + sign * 12.0, stage.floor - 40.0), boot - Vector(0.0, 12.0))
    <g class="leg ink">
      <path d={leg} stroke-width="22"/>
      <path d={leg} stroke={serge} stroke-width="16"/>
      <path
        class="boot"
        transform="{svg.move_to(boot)} scale({side} 1)"
        d="M -11 -2 V -18 H 8 q 18 4 18 16 Z"
        fill="#33202a"
      />
    </g>
  }
}

view Tunic(is_hitched_up: Bool = false) {
  hem = if is_hitched_up { -26 } else { 2 }

  <path d="M -36 {hem} Q -36 -70 -20 -96 H 20 Q 40 -60 36 {hem} Z" fill={serge}/>
  <path d="M -33 -34 H 35" stroke-width="10" stroke-linecap="butt"/>
  <rect x="10" y="-41" width="15" height="14" fill={brass} stroke-width="2"/>
  <path d="M 13 -82 h 0 m 3 15 h 0 m 2 15 h 0" stroke={brass} stroke-width="7"/>
  if not is_hitched_up { <path d="M 18 -16 h 0" stroke={brass} stroke-width="7"/> }
}

view Head(is_alarmed: Bool) {
  <circle cy="-116" r="28" fill={skin}/>
  <circle cx="-5" cy="-108" r="8" fill="#f79a8c" stroke="none"/>
  if is_alarmed { <ellipse cx="16" cy="-98" rx="5" ry="6" fill="#8f2430"/> }
  for x in [21, 6] {
    <circle cx={x} cy="-125" r={if is_alarmed { 8 } else { 6 }} fill="#fff" stroke-width="2"/>
    <path d="M {x + 2} -124 h 0" stroke-width="5"/>
  }
  <path
    d="M 20 -110 q -12 -2 -24 10 q 16 4 24 -4 q 10 8 22 2 q -10 -10 -22 -8"
    fill="#7a4526"
    stroke-width="2"
  />
  <ellipse cx="26" cy="-114" rx="10" ry="7" fill="#ee6f5e" stroke-width="2.5"/>
}

// Heavy lids, which slant down toward the trapdoor.
view Squint() {
  for x in [21, 6] {
    <path class="lid" d="M {x - 7} -128 a 7 7 0 0 1 14 4 Z" fill={skin} stroke-width="2.5"/>
  }
}

view Helmet() {
  <circle cx="-1" cy="-177" r="4" fill={brass} stroke-width="2"/>
  <path d="M -27 -134 C -28 -190 26 -190 26 -136 l 10 3 Q 0 -138 -34 -127 Z" fill={serge}/>
  <path d={svg.star(8, 10.0, 6.0)} transform="translate(0 -154)" fill="#dfe6ee" stroke="none"/>
  <path d="M 18 -151 l 13 -5 v 19 l -13 -4 Z" fill="#fff3a1" stroke-width="2.5"/>
}
