// The whole picture of one moment of a show, from the back of the booth to the front.
import ./backdrops { Backdrop }
import ./booth
import ./children { FrontRow, Spectator }
import ./constable { Beam, PolicemanPuppet, Thought, above_helmet }
import ./curtain { Bows, Curtains }
import ./flats { BlindSpots, Cords, Flats }
import ./signs { Hook, Signs, StageDoor }
import ./thief { CrocodilePuppet, Strings }
import ../rules/finale { Finale }
import ../rules/show { Show }
import ../rules/sight { Seat }
import ../rules/stage
import ../rules/vector { Vector }

// Given a `call`, the curtains close and the cast comes out in front of them.
pub view Theater(show: Show, call: Finale?) {
  // The scenery is redrawn only when the act changes, and not on every tick.
  live act = show.act
  live set = @act.set()
  live parts = show.parts()
  live open_trapdoors = @set.trapdoors.filter(
    x => @parts.any(part => part.at.distance_to(Vector(x, stage.floor + 13.0)) < 66.0)
  )

  // The policeman's words go behind a crocodile who's passing. Otherwise they stay in front, where
  // the second coat of scenery can't dim them.
  live is_upstaged =
    @parts.any(part => part.at.distance_to(above_helmet(show.policeman.stance)) < 130.0)

  <booth.Beach/>
  <Backdrop act={@act}/>
  <booth.Cellar/>
  <clipPath id="inside"><rect x="100" y="120" width="1000" height="510"/></clipPath>
  <g clip-path="url(#inside)">
    <BlindSpots flats={@set.flats}/>
    <Beam stance={show.policeman.stance}/>
    <StageDoor laughs_wanted={show.act.laughs - show.comedy.laughs}/>
    <Cords flats={@set.flats}/>
    <Flats flats={@set.flats}/>
    if @is_upstaged { <Thought puppet={show.policeman}/> }
    <Strings pieces={show.sausages.pieces}/>
    for i, hook in @set.hooks key i { <Hook at={hook}/> }
    <CrocodilePuppet puppet={show.crocodile}/>

    // A second, thinner coat of scenery lets the player see what's hiding behind it.
    <g opacity="0.45"><Flats flats={@set.flats}/></g>
    <PolicemanPuppet
      puppet={show.policeman}
      hole={@open_trapdoors.first_where(x => (x - show.policeman.stance.x).abs() < 62.0)}
    />
    if not @is_upstaged { <Thought puppet={show.policeman}/> }
  </g>
  <booth.Floor trapdoors={@set.trapdoors}/>
  for i, x in @set.trapdoors key i {
    <booth.Trapdoor x={x} is_open={@open_trapdoors.has(x)}/>
  }
  <Curtains are_closed={call is not none}/>
  <booth.Front/>
  if call is some(finale) {
    <Bows call={finale} total={show.sausages.total}/>
    for seat in Seat.all {
      <Spectator seat={seat} mood={:cheering} ticks={finale.ticks}/>
    }
  } else {
    <Signs show={show}/>
    <FrontRow
      audience={show.audience}
      mood={if show.comedy.ringing is none { :attentive } else { :laughing }}
      ticks={show.ticks}
    />
  }
}
