// What has been learned about one person. It's kept by target id and in fractions of a target's
// size, so it still applies after a layout is moved or scaled.

import ./geometry { Point }
import ./moments { Moments }

// Each of these is learned separately.
pub type Hand = left | right | unknown

// How many taps a target remembers at full strength. After that, older ones fade.
pub type Memory = Int where it >= 1

pub data Key { target: Text, hand: Hand }

// One tap, and the target that it was meant for. `miss` is where it landed, from the target's
// middle.
pub data Lesson { key: Key, miss: Point, is_correction: Bool }

// `taps` counts the corrections too.
pub data Evidence {
  taps: Int = 0,
  corrections: Int = 0,
  x: Moments = Moments {},
  y: Moments = Moments {},
}

pub type Profile { evidence: Map<Key, Evidence> }

pub fn Profile.new() -> Profile { Profile { evidence: Map() } }

pub fn Profile.evidence_for(self, key: Key) -> Evidence { @evidence.get(key) else Evidence {} }

pub fn Profile.learn(edit self, lesson: Lesson, memory: Memory) {
  before = @evidence_for(lesson.key)
  kept = F64(memory - 1)
  @evidence[lesson.key] = Evidence {
    taps: before.taps + 1,
    corrections: before.corrections + if lesson.is_correction { 1 } else { 0 },
    x: before.x.capped(kept).merged(Moments.of_one(lesson.miss.x)),
    y: before.y.capped(kept).merged(Moments.of_one(lesson.miss.y)),
  }
}
