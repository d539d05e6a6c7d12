// Whether anyone can see the crocodile, and how long it's been since they could.
import ./sight { Part, Seat, Stance, child_sees, policeman_sees }
import ./stage { Stage }
import ./vector { Vector }

pub const ticks_to_vanish = 60
pub const puff_ticks = 50

// What's left hanging in the air where he vanished.
pub data Puff { at: Vector, age: Int = 0 }

pub type Vanishing {
  // This is none until he's first seen.
  pub readonly ticks_since_seen: Int? = none,
  pub readonly puff: Puff? = none,
}

pub fn Vanishing.new() -> Vanishing { Vanishing {} }

// Whether a child or the policeman can see him, or any link that he holds.
pub fn is_in_sight(parts: [Part], set: Stage, policeman: Stance) -> Bool {
  parts.any(
    part => part.kind != :dropped_sausage
      and (policeman_sees(policeman, part.at, set)
        or Seat.all.any(seat => child_sees(seat, part.at, set, policeman.x)))
  )
}

pub fn Vanishing.is_out_of_sight(self) -> Bool { @ticks_since_seen != 0 }

// Whether he has been seen since he last vanished, or since the act began.
pub fn Vanishing.is_possible(self) -> Bool {
  @ticks_since_seen is some(ticks) and ticks < ticks_to_vanish
}

// Counts one tick, and says whether he has just vanished.
pub fn Vanishing.count(edit self, is_seen: Bool, at: Vector) -> Bool {
  claim @ticks_since_seen == count_after(old @ticks_since_seen, is_seen)
  claim result == (@ticks_since_seen == ticks_to_vanish)

  if edit @puff is some(puff) { puff.age += 1 }
  if @puff?.age == puff_ticks { @puff = none }

  @ticks_since_seen = if is_seen { 0 } else { @ticks_since_seen.map(ticks => ticks + 1) }
  if @ticks_since_seen != ticks_to_vanish { return false }
  @puff = Puff { at }
  true
}

pub spec fn count_after(ticks_since_seen: Int?, is_seen: Bool) -> Int? {
  if is_seen { return 0 }
  (try ticks_since_seen) + 1
}

// `looks` says whether he was seen on each tick since the act began.
spec fn count_over(looks: [Bool]) -> Int? {
  if looks.is_empty() { return none }
  count_after(count_over(looks[..looks.size - 1]), looks[looks.size - 1])
}

// So when the count is at 60, nobody has seen him for 60 ticks, and somebody did just before them.
pub proof fn the_count_is_unbroken(looks: [Bool]) {
  claim if count_over(looks) is some(ticks) {
    0 <= ticks < looks.size
      and looks[looks.size - 1 - ticks]
      and every i in looks.size - ticks..looks.size { not looks[i] }
  } else {
    every is_seen in looks { not is_seen }
  }

  if not looks.is_empty() { the_count_is_unbroken(looks[..looks.size - 1]) }
}
