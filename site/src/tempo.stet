// How many ticks the world takes in each frame.
import ./world { ticks_per_second }

// A change takes about a trip's time to show, so the world then hurries through this many ticks.
const settling_ticks = 1200.0
const most_hurried_ticks_per_second = 240.0

// `unspent` is how much of the next tick has passed.
pub type Tempo { pub readonly unspent: F64 = 0, ticks_to_hurry: F64 = 0 }

pub fn Tempo.new() -> Tempo { Tempo {} }

pub fn Tempo.hurry(edit self) { @ticks_to_hurry = settling_ticks }

pub fn Tempo.is_hurrying(self) -> Bool { @ticks_to_hurry > 10 }

// Lets a frame's time pass, and returns how many ticks are then due. A `speed` of 1 is real time.
pub fn Tempo.pass(edit self, seconds: F64, speed: F64) -> Int {
  // Someone who has slowed the world down doesn't want it hurried. Otherwise that tails off gently.
  if speed < 1 or @ticks_to_hurry < 1 { @ticks_to_hurry = 0 }
  hurried = min(@ticks_to_hurry * 1.5, most_hurried_ticks_per_second) * seconds
  @ticks_to_hurry -= hurried

  @unspent += seconds * ticks_per_second * speed + hurried
  var due = 0
  while @unspent >= 1 {
    due += 1
    @unspent -= 1
  }

  due
}
