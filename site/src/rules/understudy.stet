// A stand-in puppeteer, who works the crocodile while the audience is reading the playbill.
import ./show { Show }
import ./stage
import ./vector { Vector }

const cruising_height = 268.0

// Each scene of his routine lasts this many ticks.
const scene_ticks = 250

pub fn hand(play: Show) -> Vector? {
  if play.sausages.snagged() is not none { return none }
  goal = goal_of(play)
  at = play.crocodile.at
  policeman_x = play.policeman.stance.x
  is_blocked = min(at.x, goal.x) - 50.0 < policeman_x < max(at.x, goal.x) + 50.0
  if not is_blocked or at.distance_to(goal) < 50.0 or goal.y <= cruising_height { return goal }

  // He climbs before he crosses, so as to clear the helmet.
  Vector(if at.y > cruising_height + 45.0 { at.x } else { goal.x }, cruising_height - 20.0)
}

// He tours the hiding places until the door opens.
fn goal_of(play: Show) -> Vector {
  if play.parts().first_where(part => part.kind == :dropped_sausage) is some(link) {
    return link.at
  }

  if play.is_door_open() { return stage.door }

  flats = play.act.set().flats
  flat = flats[[2, 0, 2, 1, 0][play.ticks / scene_ticks % 5]]
  if flat.prop.is_hung { flat.at } else { flat.at - Vector(0.0, 75.0) }
}
