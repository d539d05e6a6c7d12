// Films an act, and keeps only the few seconds around its loudest moment.
import ./show { Show }

const frames_before = 130
const frames_after = 80

pub type Reel {
  recent: List<Frozen<Show>>,
  pub readonly clip: List<Frozen<Show>>,
  // Where the loudest frame is in the clip.
  pub readonly peak: Int = 0,
}
  claim 0 <= @peak < @clip.size
  // A long act takes no more memory than a short one.
  claim @recent.size <= frames_before
    and @peak <= frames_before
    and @clip.size <= @peak + 1 + frames_after

pub fn Reel.new(opening: Show) -> Reel {
  claim identical(result.loudest(), opening)

  frame = Frozen.of(opening)
  Reel { recent: [frame], clip: [frame] }
}

pub fn Reel.loudest(self) -> read Show { @clip[@peak].value }

pub fn Reel.record(edit self, moment: Show) {
  // The clip is of the loudest moment so far, and of the first one if there's a tie.
  claim identical(
    @loudest(),
    if moment.noise > old @loudest().noise { moment } else { old @loudest() },
  )

  frame = Frozen.of(moment)
  if moment.noise > @loudest().noise {
    @clip = @recent + [frame]
    @peak = @recent.size
  } else if @clip.size <= @peak + frames_after {
    @clip.push(frame)
  }

  @recent.push(frame)
  if @recent.size > frames_before { _ = @recent.remove(0) }
}

// Names whatever raised the roof.
pub fn Reel.title(self) -> Text {
  match @loudest().cues.max_by(cue => cue.loudness()) {
    some(:laugh(gag, _)) => "{gag.title}!"
    some(:bonk) => "Bonk!"
    some(:snap) => "Snap!"
    else => @loudest().audience.latest.map(shout => shout.words()) else "Not a peep"
  }
}
