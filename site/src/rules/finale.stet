// The running order of the curtain call: count the stolen links, replay the loudest moment, bow.
import ./reel { Reel }

const curtain_ticks = 50
const ticks_per_link = 10
const applause_ticks = 110

// The replay runs at half speed for this many frames on each side of the loudest.
const slow_frames = 40

pub type Segment = counting | replaying | bowing

pub type Finale {
  pub readonly stolen: Size,
  pub readonly segment: Segment = :counting,
  pub readonly ticks: Int = 0,
  // How far the replay has got through the clip.
  pub readonly frame: Int = 0,
}

pub fn Finale.new(stolen: Size) -> Finale { Finale { stolen } }

// How many links have been counted out so far.
pub fn Finale.counted(self) -> Int {
  claim 0 <= result <= @stolen
  claim if @segment != :counting { result == @stolen }

  if @segment != :counting { return @stolen }
  ((@ticks - curtain_ticks) / ticks_per_link).clamp(0, @stolen)
}

pub fn Finale.replay(edit self) {
  @segment = :replaying
  @frame = 0
}

pub fn Finale.tick(edit self, film: Reel) {
  @ticks += 1
  match @segment {
    :counting => if @ticks >= curtain_ticks + @stolen * ticks_per_link + applause_ticks {
      @replay()
    }
    :replaying => {
      if (@frame - film.peak).abs() < slow_frames and @ticks % 2 == 1 { return }
      if @frame + 1 < film.clip.size { @frame += 1 } else { @segment = :bowing }
    }
    :bowing => return
  }
}
