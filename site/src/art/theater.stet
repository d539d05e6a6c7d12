// The whole picture of one moment of a show, from the back of the booth to the front.
import ./backdrops { Backdrop }
import ./booth
import ./flats { BlindSpots, Cords, Flats }
import ../rules/show { Show }
import ../rules/stage
import ../rules/vector { Vector }

pub view Theater(show: Show) {
  // The scenery is redrawn only when the act changes, and not on every tick.
  live act = show.act
  live set = @act.set()
  live parts = show.parts()

  <booth.Beach/>
  <Backdrop act={@act}/>
  <booth.Cellar/>
  <BlindSpots flats={@set.flats}/>
  <Cords flats={@set.flats}/>
  <Flats flats={@set.flats}/>
  <booth.Floor trapdoors={@set.trapdoors}/>
  for i, x in @set.trapdoors key i {
    <booth.Trapdoor
      x={x}
      is_open={@parts.any(part => part.at.distance_to(Vector(x, stage.floor + 13.0)) < 66.0)}
    />
  }
  <booth.Front/>
}
