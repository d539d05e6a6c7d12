// The things on stage that are there to tell the player something.
import ./svg
import ./thief { bait_color }
import ../rules/comedy { Laugh }
import ../rules/sausages { Piece }
import ../rules/show { Show, bonks_allowed }
import ../rules/snag { Snag }
import ../rules/stage
import ../rules/vanishing { Puff, puff_ticks }
import ../rules/vector { Vector }

pub view Signs(show: Show) {
  for i, piece in show.sausages.pieces key i {
    if piece.is_bait() {
      <BaitTag at={piece.middles()[0]}/>
    } else if not piece.is_held() {
      <DroppedTag piece={piece}/>
    }
  }
  if show.sausages.snagged() is some(caught) { <SnagWarning caught={caught}/> }
  if show.crocodile.is_dazed() {
    <Caption at={show.crocodile.at} words="Bonk! {show.bonks} of {bonks_allowed}"/>
  }
  if show.vanishing.puff is some(puff) { <Flourish puff={puff}/> }
  if show.comedy.ringing is some(laugh) { <GagCaption laugh={laugh}/> }
}

pub view StageDoor(laughs_wanted: Int) {
  <g class="door ink" transform="translate({stage.door.x} {stage.floor})">
    <path d="M -46 0 V -128 Q -46 -168 36 -168 V 0 Z" fill="#7a5468"/>
    <path
      d="M -36 0 V -124 Q -36 -158 36 -158 V 0 Z"
      fill={if laughs_wanted > 0 { "#4b3345" } else { "#fff3a1" }}
    />
    if laughs_wanted > 0 {
      <g class="lettering" fill="#ffdf7e" font-size="18">
        <text y="-88" font-size="40">"{laughs_wanted}"</text>
        <text y="-64">
          if laughs_wanted == 1 { "laugh" } else { "laughs" }
        </text>
        <text y="-44">"to open"</text>
      </g>
    } else {
      <text class="lettering" y="-104" font-size="24" fill="#b3232a">"EXIT"</text>
      <path
        class="beckoning"
        d="M -28 -76 h 24 v -14 l 28 24 l -28 24 v -14 h -24 Z"
        fill="#63c132"
      />
    }
  </g>
}

// A few words above a spot, kept clear of the booth's edges.
view Caption(at: Vector, words: Str) {
  spot =
    Vector(at.x.clamp(stage.left + 160.0, stage.right - 160.0), max(at.y - 56.0, stage.top + 46.0))

  <text class="caption lettering outlined" transform={svg.move_to(spot)} font-size="30">
    {words}
  </text>
}

view GagCaption(laugh: Laugh) {
  <Caption
    at={laugh.at - Vector(0.0, 50.0 + F64(laugh.age) * 0.6)}
    words="{laugh.gag.title}! +{laugh.size}"
  />
}

// A conjuror's ring of smoke and stars, which spreads out from where he vanished.
view Flourish(puff: Puff) {
  share = F64(puff.age) / F64(puff_ticks)
  radius = 44.0 + share.sqrt() * 52.0

  <g
    class="flourish ink"
    transform={svg.move_to(puff.at)}
    opacity={min(3.0 - share * 3.0, 1.0).round_to(2)}
  >
    for i in 0..14 key i {
      degrees = F64(i) * 360.0 / 14.0 + share * 50.0
      <g transform={svg.place(Vector.from_degrees(degrees) * radius, degrees)}>
        if i % 2 == 0 {
          <circle r={(17.0 - share * 9.0).round_to(1)} fill="#fff"/>
        } else {
          <path d={svg.star(5, 15.0, 7.0)} fill="#ffdf7e" stroke-width="2"/>
        }
      </g>
    }
  </g>

  // Near the roof the word goes under him, since a gag's caption would have no room above it.
  <Caption
    at={puff.at + Vector(0.0, if puff.at.y < 320.0 { 130.0 } else { 0.0 })}
    words="Vanished!"
  />
}

pub view Hook(at: Vector) {
  curve = "M 6 -30 V -16 A 14 14 0 1 1 -14 -4"

  <g class="hook ink" transform={svg.move_to(at)} fill="none">
    <path d="M 6 -34 V {stage.top - at.y}" stroke-width="2"/>
    <path d={curve} stroke-width="10"/>
    <path d={curve} stroke="#dfe6ee" stroke-width="5"/>
    <circle cx="6" cy="-33" r="6" fill="#f4c145" stroke-width="2.5"/>
  </g>
}

// The ring closes as the string nears breaking.
view SnagWarning(caught: Snag) {
  <g transform={svg.place(caught.hook, -90.0)} fill="none">
    <circle r="32" stroke="#fff" stroke-width="12" opacity="0.85"/>
    <circle
      class="strain"
      r="32"
      stroke="#e3261c"
      stroke-width="8"
      pathLength={snag.breaking_strain}
      stroke-dasharray="{caught.strain} 100"
    />
  </g>
  <Caption at={caught.hook + Vector(0.0, 128.0)} words="Snagged! Ease back!"/>
}

// Points out a dropped piece, which may be lying behind a flat or the policeman.
view DroppedTag(piece: Piece) {
  <g class="tag ink" transform={svg.move_to(piece.knots[piece.knots.size / 2].at)}>
    <path d="M 0 -12 l -12 -18 a 17 17 0 1 1 24 0 Z" fill="#ffdf7e"/>
    <text class="lettering" y="-35" font-size="21" fill="#33202a">"{piece.links()}"</text>
  </g>
}

view BaitTag(at: Vector) {
  <g class="tag ink" transform={svg.move_to(at)}>
    <path d="M 0 -20 l -8 -10 h -22 v -26 h 60 v 26 h -22 Z" fill={bait_color}/>
    <text class="lettering" y="-36" font-size="19" fill="#33202a">"BAIT"</text>
  </g>
}

// The sign hangs on the front of the booth, below the cellar, where it can never cover him.
pub view Prompt(at: Vector, has_begun: Bool) {
  <g transform={svg.move_to(at)}>
    <circle class="pulsing" r="94" fill="none" stroke="#ffdf7e" stroke-width="7"/>
  </g>
  <g class="prompt ink" transform="translate(600 {stage.cellar_bottom + 48.0})">
    <rect x="-310" y="-44" width="620" height="88" rx="16" fill="#fff4dc"/>
    <text class="lettering" y="-4" font-size="38" fill="#b3232a">
      if has_begun { "Paused" } else { "Pick up the crocodile" }
    </text>
    <text class="lettering" y="28" font-size="23" fill="#33202a">
      "Click him, touch him or press an arrow key. P pauses."
    </text>
  </g>
}
