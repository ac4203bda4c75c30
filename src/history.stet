// Holds each tap back until it's known what it should teach, and works out which undone taps were
// misses that the person then corrected.

part history_rules

import ./geometry { PerAxis, Point, Rect }
import ./layout { Place, Target }
import ./profile { Hand, Key, Lesson, ZoneKey, ZoneLesson }
import ./screen { Screen }

// An id only means something to the learner that gave it out.
pub type TapId = distinct Int

pub type Window = Duration where it >= 0s

// A tap that selected `place`. `in_reach` has all the places that had it in their reach. They and
// the screen are kept as they were at the time, since they may change before the tap is judged.
pub data Touch {
  id: TapId,
  point: Point,
  hand: Hand,
  at: Duration,
  place: Place,
  in_reach: List<Place>,
  screen: Screen?,
}

fn Touch.lesson_for(self, target: Target) -> Lesson {
  Lesson {
    key: if target.is_one_off { none } else { Key { target: target.id, hand: @hand } },
    miss: target.bounds.relative(@point),
    is_correction: target.id != @place.target.id,
    for_zone: @zone_lesson_for(target.bounds),
  }
}

fn Touch.zone_lesson_for(self, bounds: Rect) -> ZoneLesson? {
  screen = try @screen
  middle = bounds.midpoint()
  miss = PerAxis<F64?>(axis => {
    if screen.is_too_long(bounds, axis) { return none }
    (@point.on(axis) - middle.on(axis)) / screen.unit()
  })

  if miss.across is none and miss.down is none { return none }
  ZoneLesson { key: ZoneKey { zone: screen.zone_at(middle), hand: @hand }, miss }
}

// If this tap, which was undone, was a miss at the target that the redo selected, returns that
// target as it was then. Otherwise the person changed their mind, as they did if this one was
// squarely on its own target, or the other was nowhere near it.
fn Touch.missed_target(self, redo: Touch) -> Target? {
  if redo.place.target.id == @place.target.id or @place.center.contains(@point) { return none }
  @in_reach.first_where(place => place.target.id == redo.place.target.id)?.target
}

// `missed` is the redo's target, as it was at the time of the miss.
type Fate = standing | undone(at: Duration) | corrected(redo: Touch, missed: Target)

data Pending { touch: Touch, fate: Fate }

// Whether nothing more can happen to a tap. A correction waits for its redo, which may turn out to
// be a miss too.
fn Pending.is_final(self, windows: Windows, now: Duration) -> Bool {
  match @fate {
    :standing => now > @touch.at + windows.undo
    :undone(at) => now > at + windows.redo
    :corrected(redo, _) => now > max(@touch.at, redo.at) + windows.undo
  }
}

fn Pending.lesson(self) -> Lesson? {
  match @fate {
    :standing => @touch.lesson_for(@touch.place.target)
    :undone(_) => none
    :corrected(_, missed) => @touch.lesson_for(missed)
  }
}

pub data Windows { undo: Window, redo: Window }

// `pending` is in the order that the taps were reported. Callers settle it before each event, so
// that whatever is left in it is still inside its window.
pub type History {
  pub readonly windows: Windows,
  next_id: Int = 0,
  pending: List<Pending> = [],
  // When a tap that wasn't held was last undone, unless a redo has come since.
  pairing_ended_at: Duration? = none,
}
  claim every each in @pending { Int(each.touch.id) < @next_id }
  claim every i, a in @pending {
    every j, b in @pending { i == j or a.touch.id != b.touch.id }
  }

  claim every each in @pending { are_in_reach(each.touch.in_reach, each.touch.point) }
  claim every each in @pending {
    if each.fate is :corrected(redo, missed) {
      each.touch.could_be_meant_for(redo, missed) and Int(redo.id) < @next_id
    }
  }

  claim every pub method { @follows(old self) }

pub fn History.new(windows: Windows) -> History { History { windows } }

// Gives a tap its id, and holds it if it selected something.
pub fn History.record(
  edit self,
  point: Point,
  hand: Hand,
  now: Duration,
  selected: Place?,
  take in_reach: List<Place>,
  screen: Screen?,
) -> TapId {
  proved require are_in_reach(in_reach, point)

  claim @has_issued_just(result, old self)
  claim every was in old @pending {
    if was.fate is :standing { @holds(was.touch) }
  }

  claim if selected is some(place) {
    @holds(Touch { id: result, point, hand, at: now, place, in_reach, screen })
  } else {
    @has_no_trace_of(result)
  }

  id = TapId(@next_id)
  @next_id += 1
  place = selected else return id
  touch = Touch { id, point, hand, at: now, place, in_reach, screen }
  if not place.target.is_undo_key {
    @pairing_ended_at = none
    @redo(touch)
  }

  @pending.push(Pending { touch, fate: :standing })
  id
}

// Pairs a new tap with the one that was undone last. So if someone deletes back to a mistake and
// types on from there, each new letter meets the one that it replaces.
fn History.redo(edit self, redo: Touch) {
  proved require not redo.place.target.is_undo_key and @has_issued(redo.id)
  proved require every each in @pending { Int(each.touch.id) < Int(redo.id) }

  claim every was in old @pending {
    if was.fate is :standing { @holds(was.touch) }
  }

  at = last_undone(@pending) else return
  undone = @pending[at].touch
  if undone.missed_target(redo) is some(missed) {
    @pending[at].fate = :corrected(redo, missed)
  } else if undone.place.target.id == redo.place.target.id {
    // It was only in the way. The redo will teach its target, and once is enough.
    _ = @pending.remove(at)
  } else {
    // They're doing something else now, so the other undone taps won't line up with what follows.
    @forget_undone()
  }
}

// Of taps that were undone at one time, as by deleting a word, the earliest is redone first.
fn last_undone(pending: [Pending]) -> Size? {
  claim if result is some(index) { index < pending.size and pending[index].fate is :undone(_) }
  claim (result is none) == pending.all(each => each.fate is not :undone(_))

  var found: Size? = none, latest = 0s
  for index, each in pending {
    if each.fate is :undone(at) and (found is none or at > latest) {
      found = index
      latest = at
    }
  }

  found
}

fn History.forget_undone(edit self) { @pending.retain(each => each.fate is not :undone(_)) }

// Returns false unless the tap was standing.
pub fn History.undo(edit self, id: TapId, now: Duration) -> Bool {
  claim result == (old self).is_standing(id)
  claim not @is_standing(id)
  claim if result { @has_no_correction_by(id) }

  at = @pending.find_where(each => each.touch.id == id) else {
    // The next tap will replace one that's no longer held, and mustn't be paired with another.
    @forget_undone()
    @pairing_ended_at = now
    return false
  }

  if @pending[at].fate is not :standing { return false }
  @pending[at].fate = :undone(now)

  // If this tap was a redo, it no longer shows what the one before it was meant for.
  @pending.retain(each => not (each.fate is :corrected(redo, _) and redo.id == id))

  // Undos at one time are one deletion, whichever of them is reported first.
  if @pairing_ended_at == now { @forget_undone() }
  true
}

// Removes the taps that nothing more can happen to, and returns what they teach.
pub fn History.settle(edit self, now: Duration) -> List<Lesson> {
  claim every key: Key {
    result.count(lesson => lesson.key == key) == (old self).due_for(key, now)
  }

  claim identical(result, (old self).lessons_due(now))
  claim @has_dropped_what_was_due(old self, now)

  windows = @windows
  var lessons = List<Lesson>()
  for at, each in @pending {
    // Each tap so far that was due has given one lesson, to the one target that it was due to
    // teach.
    invariant every key: Key {
      lessons.count(lesson => lesson.key == key)
        == count_due(@pending[..at], key, windows.undo, now)
    }

    if each.is_final(windows, now) and each.lesson() is some(lesson) { lessons.push(lesson) }
  }

  @pending.retain(each => not each.is_final(windows, now))
  lessons
}
