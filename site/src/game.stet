// The state of the page, and the clock that drives the show.
import storage
import ./controls
import ./rules/acts { Act }
import ./rules/finale { Finale }
import ./rules/reel { Reel }
import ./rules/reviews { Review, Scrapbook }
import ./rules/show { Show, ticks_per_second }
import ./rules/understudy
import ./score
import ./synth { Note }

const tick_ms = 1000.0 / F64(ticks_per_second)

// The show is `waiting` whenever nobody has hold of the crocodile, which is also how it pauses.
pub type Phase = playbill | waiting | playing | curtain_call

pub var phase = Phase.playbill
pub var current = Show(:high_street)
pub var film = Reel(Show(:high_street))
pub var call = Finale(0)

live saved_scrapbook = storage.slot("scrapbook", Scrapbook {})
pub live scrapbook = @saved_scrapbook.value

live saved_muting = storage.slot("muted", false)
pub live is_muted = @saved_muting.value

pub live is_replaying = @phase == :curtain_call and @call.segment == :replaying
pub live on_stage = if @is_replaying { @film.clip[@call.frame].value } else { @current }

var prefers_stillness = Window.matches_media("(prefers-reduced-motion: reduce)")

pub fn open(act: Act) {
  @current = Show(act)
  @film = Reel(@current)
  @phase = :waiting
  controls.let_go()
  synth.wake()
  show_booth()
}

// On a phone, the button that was pressed or has just taken the focus may be far below the booth.
fn show_booth() { Window.scroll_into_view("beach") }

pub fn show_playbill() {
  @current = Show(@current.act)
  @phase = :playbill
}

pub fn take_hold() {
  if @phase != :waiting { return }
  @phase = :playing
  show_booth()
}

fn pause() {
  if @phase == :playing { @phase = :waiting }
  controls.let_go()
}

pub fn toggle_pause() {
  // The pointer may have wandered during a pause, and he shouldn't dart after it.
  controls.let_go()
  if @phase == :playing { pause() } else { take_hold() }
}

pub live can_leave_bait = @phase == :playing and @current.can_leave_bait()

pub fn leave_bait() {
  if @phase == :playing { @current.leave_bait() }
}

pub fn replay() {
  @call.replay()
  show_booth()
}

pub fn set_muted(is_wanted: Bool) { @saved_muting.set(is_wanted) }

task keep_time {
  run while @phase != :waiting and not (@phase == :playbill and @prefers_stillness)

  var last_frame = await Window.next_frame()

  // Starting half a tick in keeps a 60 Hz screen's jitter from giving two ticks and then none.
  var owed_ms = tick_ms / 2.0
  loop {
    now = await Window.next_frame()
    owed_ms += min(now - last_frame, 100.0)
    last_frame = now
    while owed_ms >= tick_ms {
      owed_ms -= tick_ms
      tick()
    }
  }
}

fn tick() {
  match @phase {
    :playbill => rehearse()
    :playing => perform()
    :curtain_call => take_bows()
    :waiting => return
  }
}

fn rehearse() {
  @current.tick(understudy.hand(@current))
  if @current.progress is :over(_) or @current.ticks > 40 * ticks_per_second {
    @current = Show(@current.act.next() else :high_street)
  }
}

fn perform() {
  @current.tick(controls.hand(@current.crocodile.at))
  @film.record(@current)
  sound(score.for_tick(@current))
  if @current.progress is :over(_) { ring_down_curtain() }
}

fn ring_down_curtain() {
  (act, review) = (@current.act, Review.of(@current))
  @saved_scrapbook.change(book => book.paste_in(act, review))
  @call = Finale(review.stolen)
  @phase = :curtain_call
  show_booth()
}

fn take_bows() {
  before = copy @call
  @call.tick(@film)
  if @call.counted() > before.counted() { sound([score.for_link(@call.counted())]) }
  if @call.frame > before.frame { sound(score.for_tick(@on_stage)) }
}

fn sound(notes: [Note]) {
  if @is_muted { return }
  for note in notes { synth.play(note) }
}

task pause_when_away {
  loop {
    await Window.wait_for(["blur", "visibilitychange"])
    pause()
  }
}
