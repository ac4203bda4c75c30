// What has been learned about one person. It's kept by target id and in fractions of a target's
// size, so it still applies after a layout is moved or scaled. It's also kept by zone, in fractions
// of the screen's shorter side, so that it applies to targets that are new.

part profile_rules

import json { Json }
import ./geometry { Axis, PerAxis, Point }
import ./moments { Moments }
import ./screen { Zone }

// Each of these is learned separately.
pub type Hand = left | right | unknown

// How many taps a target remembers at full strength. After that, older ones fade.
pub type Memory = Int where it >= 1

pub data Key { target: Text, hand: Hand }
pub data ZoneKey { zone: Zone, hand: Hand }

// One tap, and the target that it was meant for. `miss` is where it landed, from the target's
// middle. A one-off target has no key.
pub data Lesson { key: Key?, miss: Point, is_correction: Bool, for_zone: ZoneLesson? = none }

// The same miss, in a zone's units. It's none in a direction that the tap says nothing about.
pub data ZoneLesson { key: ZoneKey, miss: PerAxis<F64?> }

// `taps` counts the corrections too.
pub data Evidence {
  taps: Int = 0,
  corrections: Int = 0,
  x: Moments = Moments {},
  y: Moments = Moments {},
}

pub fn Evidence.on(self, axis: Axis) -> Moments {
  if axis is :across { @x } else { @y }
}

pub type Profile { evidence: Map<Key, Evidence>, zones: Map<ZoneKey, Evidence> = Map() }

// A profile with no zones is written as it was before there were any, so an older build can load
// it.
Profile is Json {
  is_saved = true
  omits_defaults = true
}

pub fn Profile.new() -> Profile { Profile { evidence: Map() } }

pub fn Profile.evidence_for(self, key: Key) -> Evidence { @evidence.get(key) else Evidence {} }

pub fn Profile.zone_evidence(self, key: ZoneKey) -> Evidence { @zones.get(key) else Evidence {} }

// Whether any tap of this hand has taught a target or a zone. It's nearly the opposite of the
// claims' `knows_nothing_of`, and profile_rules.stet says how they differ.
pub fn Profile.has_learned_of(self, hand: Hand) -> Bool {
  claim if @knows_nothing_of(hand) { not result }
  claim result
    == ((any key: Key { key.hand == hand and @evidence_for(key).has_taps() })
      or any key: ZoneKey { key.hand == hand and @zone_evidence(key).has_taps() })

  @evidence.any((key, evidence) => key.hand == hand and evidence.has_taps())
    or @zones.any((key, evidence) => key.hand == hand and evidence.has_taps())
}

fn Evidence.has_taps(self) -> Bool { @taps != 0 or @x.weight != 0.0 or @y.weight != 0.0 }

pub fn Profile.learn(edit self, lessons: [Lesson], memory: Memory) {
  claim every key: Key {
    @has_gained(old self, key, lessons.count(lesson => lesson.key == key))
  }

  claim @has_averaged_in(old self, lessons, memory)
  claim @has_taught_zones(old self, lessons, memory)

  for at, next in lessons {
    invariant @has_averaged_in(old self, lessons[..at], memory)
    invariant @has_taught_zones(old self, lessons[..at], memory)
    invariant every key: Key {
      @has_gained(old self, key, lessons[..at].count(lesson => lesson.key == key))
    }

    @learn_one(next, memory)
  }
}

fn Profile.learn_one(edit self, lesson: Lesson, memory: Memory) {
  Lesson { miss, is_correction, for_zone, .. } = lesson
  if lesson.key is some(key) {
    on_both_axes = PerAxis(axis => some(miss.on(axis)))
    @evidence[key] = @evidence_for(key).with_tap(on_both_axes, is_correction, memory)
  }

  if for_zone is some(zone) {
    @zones[zone.key] = @zone_evidence(zone.key).with_tap(zone.miss, is_correction, memory)
  }
}

fn Evidence.with_tap(self, miss: PerAxis<F64?>, is_correction: Bool, memory: Memory) -> Evidence {
  Evidence {
    taps: @taps + 1,
    corrections: @corrections + if is_correction { 1 } else { 0 },
    x: with_miss(@x, miss.across, memory),
    y: with_miss(@y, miss.down, memory),
  }
}

fn with_miss(moments: Moments, miss: F64?, memory: Memory) -> Moments {
  distance = miss else return moments
  moments.capped(F64(memory - 1)).merged(Moments.of_one(distance))
}

pub data BadProfile { reason: Text }

BadProfile is Shown {
  fn text(self) -> Text { "the saved profile can't be used: {@reason}" }
}

pub fn Profile.to_json(self) -> Text { json.encode(self) }

pub fn Profile.from_json(text: Str) -> Profile {
  profile = json.decode_strict<Profile>(text) catch e { fail BadProfile { reason: "{e}" } }
  for key, evidence in profile.evidence {
    if not evidence.is_possible(max_saved_miss) {
      fail BadProfile { reason: "no taps could have given the numbers for {key.target}" }
    }
  }

  if profile.zones.any((_, evidence) => not evidence.is_possible(max_saved_zone_miss)) {
    fail BadProfile { reason: "no taps could have given the numbers for one of the zones" }
  }

  profile
}

// A larger count wouldn't survive other programs' JSON, and would leave no room to add to it.
const max_saved_taps = 1 << 53

// The largest reach allows a miss of 4.5 targets, and this leaves room for rounding.
const max_saved_miss = 10.0

// A side that teaches a zone is at most a quarter of the zone's unit.
const max_saved_zone_miss = max_saved_miss / 4.0

// Impossible numbers could overflow, and then spoil every choice near their target.
fn Evidence.is_possible(self, max_miss: F64) -> Bool {
  0 <= @corrections <= @taps <= max_saved_taps and Axis.all.all(axis => {
    Moments { weight, mean, variance } = @on(axis)
    0.0 <= weight <= F64(@taps) and variance >= 0.0 and (mean * mean + variance).sqrt() <= max_miss
  })
}
