// The terms for the claims about what's learned. None of this is compiled, and it repeats the rules
// on purpose, so that a slip in profile.stet can't change both.

part of profile

// Whether a hand's evidence is all blank, as a new learner's is. The claim that taps go by the
// drawing starts from this, and not from `has_learned_of`, which is the code's own test and could
// make that claim empty by always being true. This is the stricter of the two: a loaded profile may
// have a mean with no taps or weight behind it, and then both are false.
pub spec fn Profile.knows_nothing_of(self, hand: Hand) -> Bool {
  (every key: Key {
    if key.hand == hand { identical(@evidence_for(key), Evidence {}) }
  })
    and every key: ZoneKey {
      if key.hand == hand { identical(@zone_evidence(key), Evidence {}) }
    }
}

// A key that gains no taps keeps its numbers, and isn't added if it had none.
pub spec fn Profile.has_gained(self, before: Profile, key: Key, taps: Int) -> Bool {
  @evidence_for(key).taps == before.evidence_for(key).taps + taps
    and (taps > 0 or identical(@evidence.get(key), before.evidence.get(key)))
}

// Each target's numbers are its old ones with its own lessons averaged in, and no others.
pub spec fn Profile.has_averaged_in(
  self,
  before: Profile,
  lessons: [Lesson],
  memory: Memory,
) -> Bool {
  every key: Key {
    identical(
      (@evidence_for(key).x, @evidence_for(key).y),
      averaged(before.evidence_for(key), key, lessons, memory),
    )
  }
}

// The older taps fade just enough to leave room in the memory for each new one.
spec fn averaged(
  start: Evidence,
  key: Key,
  lessons: [Lesson],
  memory: Memory,
) -> (Moments, Moments) {
  last = lessons.last() else return (start.x, start.y)
  (x, y) = averaged(start, key, lessons[..lessons.size - 1], memory)
  if last.key != key { return (x, y) }
  room = F64(memory - 1)
  (
    x.capped(room).merged(Moments.of_one(last.miss.x)),
    y.capped(room).merged(Moments.of_one(last.miss.y)),
  )
}

// Each zone has counted each of its own lessons once, and averaged in those and no others.
pub spec fn Profile.has_taught_zones(
  self,
  before: Profile,
  lessons: [Lesson],
  memory: Memory,
) -> Bool {
  every key: ZoneKey {
    was = before.zone_evidence(key)
    now = @zone_evidence(key)
    now.taps == was.taps + lessons.count(lesson => lesson.for_zone?.key == key)
      and identical((now.x, now.y), averaged_for_zone(was, key, lessons, memory))
  }
}

// A direction that a lesson says nothing about stays as it was.
spec fn averaged_for_zone(
  start: Evidence,
  key: ZoneKey,
  lessons: [Lesson],
  memory: Memory,
) -> (Moments, Moments) {
  last = lessons.last() else return (start.x, start.y)
  (x, y) = averaged_for_zone(start, key, lessons[..lessons.size - 1], memory)
  taught = last.for_zone else return (x, y)
  if taught.key != key { return (x, y) }
  room = F64(memory - 1)
  (
    if taught.miss.across is some(miss) { x.capped(room).merged(Moments.of_one(miss)) } else { x },
    if taught.miss.down is some(miss) { y.capped(room).merged(Moments.of_one(miss)) } else { y },
  )
}
