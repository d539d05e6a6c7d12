// The state of the page, and the clock that drives the show.
import ./controls
import ./rules/show { Show, ticks_per_second }

const tick_ms = 1000.0 / F64(ticks_per_second)

// The show is `waiting` whenever nobody has hold of the crocodile, which is also how it pauses.
pub type Phase = waiting | playing

pub var phase = Phase.waiting
pub var current = Show(:high_street)

pub fn take_hold() {
  if @phase == :waiting { @phase = :playing }
}

pub fn pause() {
  if @phase == :playing { @phase = :waiting }
  controls.let_go()
}

task keep_time {
  run while @phase != :waiting

  var last_frame = await Window.next_frame()

  // Starting half a tick in keeps a 60 Hz screen's jitter from giving two ticks and then none.
  var owed_ms = tick_ms / 2.0
  loop {
    now = await Window.next_frame()
    owed_ms += min(now - last_frame, 100.0)
    last_frame = now
    while owed_ms >= tick_ms {
      owed_ms -= tick_ms
      tick()
    }
  }
}

fn tick() { @current.tick(controls.hand(@current.crocodile.at)) }

task pause_when_away {
  loop {
    await Window.wait_for(["blur", "visibilitychange"])
    pause()
  }
}
