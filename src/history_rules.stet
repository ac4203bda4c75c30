// The terms that the claims about teaching are written in. None of this is compiled, and it repeats
// the rules on purpose, so that a slip in history.stet can't change both.

part of history

spec fn History.has_issued(self, id: TapId) -> Bool { Int(id) < @next_id }

pub spec fn History.has_issued_just(self, id: TapId, before: History) -> Bool {
  Int(id) == before.next_id and @next_id == before.next_id + 1
}

// Whether just this tap is held, down to its point, hand, time, places and screen, and hasn't been
// undone.
pub spec fn History.holds(self, touch: Touch) -> Bool {
  any each in @pending { identical(each.touch, touch) and each.fate is :standing }
}

pub spec fn History.has_no_trace_of(self, id: TapId) -> Bool {
  (every each in @pending { each.touch.id != id }) and @has_no_correction_by(id)
}

pub spec fn History.has_no_correction_by(self, id: TapId) -> Bool {
  every each in @pending {
    if each.fate is :corrected(redo, _) { redo.id != id }
  }
}

// A tap that stood is never lost while it can still be undone, unless it's the one that's undone
// now.
pub spec fn History.keeps_standing(self, before: History, now: Duration, undone: TapId?) -> Bool {
  every was in before.pending {
    if was.fate is :standing
        and now <= was.touch.at + before.windows.undo
        and undone != was.touch.id {
      @holds(was.touch)
    }
  }
}

pub spec fn History.is_standing(self, id: TapId) -> Bool {
  any each in @pending { each.touch.id == id and each.fate is :standing }
}

pub spec fn History.can_undo(self, id: TapId, now: Duration) -> Bool {
  any each in @pending {
    each.touch.id == id and each.fate is :standing and now <= each.touch.at + @windows.undo
  }
}

// The one target that a held tap is due to teach, if any. Its own undo window has to have passed,
// and so has that of the redo that corrected it.
spec fn Pending.is_due_to_teach(self, target: Str, window: Duration, now: Duration) -> Bool {
  now > @touch.at + window and match @fate {
    :standing => target == @touch.place.target.id
    :undone(_) => false
    :corrected(redo, _) => target == redo.place.target.id and now > redo.at + window
  }
}

spec fn Pending.meant(self) -> Target {
  if @fate is :corrected(_, missed) { missed } else { @touch.place.target }
}

// A tap that's due teaches where it landed, from the middle of the target that it was meant for,
// as that was at the time of the tap.
spec fn Pending.lesson_due(self, window: Duration, now: Duration) -> Lesson? {
  meant = @meant()
  if not @is_due_to_teach(meant.id, window, now) { return none }
  Rect { x, y, width, height } = meant.bounds
  Lesson {
    key: if meant.is_one_off { none } else { Key { target: meant.id, hand: @touch.hand } },
    miss: Point { x: (@touch.point.x - x) / width - 0.5, y: (@touch.point.y - y) / height - 0.5 },
    is_correction: @fate is :corrected(_, _),
    for_zone: @touch.zone_lesson_due(meant.bounds),
  }
}

// It also teaches the zone that held that target's middle, on the screen of the time, in each
// direction where the target was no longer than a quarter of that screen's shorter side, and no
// longer than three of its other side.
spec fn Touch.zone_lesson_due(self, meant: Rect) -> ZoneLesson? {
  screen = @screen else return none
  unit = min(screen.bounds.width, screen.bounds.height)
  is_wide = meant.width > unit / 4.0 or meant.width > 3.0 * meant.height
  is_tall = meant.height > unit / 4.0 or meant.height > 3.0 * meant.width
  if is_wide and is_tall { return none }
  middle = Point { x: meant.x + meant.width / 2.0, y: meant.y + meant.height / 2.0 }
  ZoneLesson {
    key: ZoneKey { zone: screen.zone_at(middle), hand: @hand },
    miss: PerAxis {
      across: if is_wide { none } else { some((@point.x - middle.x) / unit) },
      down: if is_tall { none } else { some((@point.y - middle.y) / unit) },
    },
  }
}

pub spec fn History.lessons_due(self, now: Duration) -> [Lesson] {
  lessons_in(@pending, @windows.undo, now)
}

spec fn lessons_in(pending: [Pending], window: Duration, now: Duration) -> [Lesson] {
  pending.filter_map(each => each.lesson_due(window, now))
}

pub spec fn History.due_for(self, key: Key, now: Duration) -> Int {
  count_due(@pending, key, @windows.undo, now)
}

// A tap that was meant for a one-off target isn't due to any key.
spec fn count_due(pending: [Pending], key: Key, window: Duration, now: Duration) -> Int {
  pending.count(
    each => each.touch.hand == key.hand
      and not each.meant().is_one_off
      and each.is_due_to_teach(key.target, window, now)
  )
}

pub spec fn History.has_dropped_what_was_due(self, before: History, now: Duration) -> Bool {
  every was in before.pending {
    every target: Text {
      if was.is_due_to_teach(target, before.windows.undo, now) {
        every each in @pending { each.touch.id != was.touch.id }
      }
    }
  }
}

spec fn are_in_reach(places: [Place], point: Point) -> Bool {
  every place in places { place.reach.contains(point) }
}

// A tap can only be put down to another target if it was a near miss as the layout then stood, and
// a later tap selected that.
spec fn Touch.could_be_meant_for(self, redo: Touch, missed: Target) -> Bool {
  redo.place.target.id != @place.target.id
    and not redo.place.target.is_undo_key
    and missed.id == redo.place.target.id
    and (any place in @in_reach {
      identical(place.target, missed) and place.reach.contains(@point)
    })
    and not @place.center.contains(@point)
    and Int(redo.id) > Int(@id)
}

// Time only goes one way for a tap. Once it's dropped it never comes back to teach again, and once
// it's undone it never stands again. Nor do its places, time or window change.
pub spec fn History.follows(self, before: History) -> Bool {
  @windows == before.windows and @next_id >= before.next_id and every each in @pending {
    not before.has_issued(each.touch.id) or any was in before.pending {
      identical(was.touch, each.touch) and (was.fate is :standing or each.fate is not :standing)
    }
  }
}
