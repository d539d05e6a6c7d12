// A stand-in puppeteer, who works the crocodile while the audience is reading the playbill.
import ./show { Show }
import ./stage
import ./vector { Vector }

const cruising_height = 268.0
const cellar_height = 585.0

// He skims the helmet, vanishes in the cellar and pops up again, until the door opens.
pub fn hand(play: Show) -> Vector {
  if play.sausages.snagged() is some(caught) { return ease_off(play, caught.hook) }
  if link_to_fetch(play) is some(link) { return over_the_helmet(play, link) }
  if play.crocodile.at.y > stage.floor { below_stage(play) } else { on_stage(play) }
}

// He gives the string slack by looping the loop round the hook.
fn ease_off(play: Show, hook: Vector) -> Vector {
  hook + Vector(0.0, -40.0) + Vector.from_degrees(F64(play.ticks) * 7.0) * 50.0
}

// He leaves what's at the policeman's feet, unless he has nothing else.
fn link_to_fetch(play: Show) -> Vector? {
  link = play.parts().first_where(
    part => part.kind == :dropped_sausage
      and (play.sausages.held() == 0
        or part.at.y > stage.floor
        or (part.at.x - play.policeman.stance.x).abs() > 90.0)
  )
  link?.at
}

fn on_stage(play: Show) -> Vector {
  (at, policeman_x) = (play.crocodile.at, play.policeman.stance.x)
  if can_leave(play) { return over_the_helmet(play, stage.door) }
  if can_swoop(play) {
    beyond = policeman_x + 200.0.copysign(policeman_x - at.x)
    return over_the_helmet(play, Vector(beyond, cruising_height))
  }

  // He takes the nearer trapdoor, unless the policeman is on top of it.
  way_down = play.act.set().trapdoors
      .min_by(x => ((x - policeman_x).abs() < 100.0, (x - at.x).abs()))
    else panic("every act has trapdoors")
  is_lined_up = (at.x - way_down).abs() < 40.0
  over_the_helmet(play, Vector(way_down, if is_lined_up { cellar_height } else { 440.0 }))
}

// He makes for the other trapdoor, but doubles back if that's being watched.
fn below_stage(play: Show) -> Vector {
  way_up = play.act.set().trapdoors.min_by(x => (is_watched(play, x), x == play.comedy.way_down))
    else panic("every act has trapdoors")
  is_time = (can_swoop(play) or can_leave(play))
    and not is_watched(play, way_up)
    and (play.crocodile.at.x - way_up).abs() < 30.0
  Vector(way_up, if is_time { 400.0 } else { cellar_height })
}

fn is_watched(play: Show, trapdoor: F64) -> Bool {
  -70.0 <= play.policeman.stance.ahead(Vector(trapdoor, stage.floor)) <= 200.0
}

fn can_leave(play: Show) -> Bool {
  play.is_door_open() and play.policeman.stance.x < stage.door.x - 120.0
}

// A swoop earns nothing if it's spent, or if there's scenery over the helmet.
fn can_swoop(play: Show) -> Bool {
  not play.comedy.is_spent(:swoop)
    and play.act.set().is_in_the_open(Vector(play.policeman.stance.x, cruising_height))
}

// If the policeman is in the way, he climbs before he crosses.
fn over_the_helmet(play: Show, goal: Vector) -> Vector {
  (at, policeman_x) = (play.crocodile.at, play.policeman.stance.x)
  is_in_the_way = min(at.x, goal.x) - 40.0 < policeman_x < max(at.x, goal.x) + 40.0
  if not is_in_the_way or at.y > stage.floor or (goal.x - policeman_x).abs() < 50.0 { return goal }

  must_climb = at.y > cruising_height + 45.0 and (at.x - policeman_x).abs() < 200.0
  Vector(if must_climb { at.x } else { goal.x }, cruising_height)
}
