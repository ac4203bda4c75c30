// Holds each tap back until it's known what it should teach.

import ./geometry { Point }
import ./layout { Place, Target }
import ./profile { Hand, Key, Lesson }

// An id only means something to the learner that gave it out.
pub type TapId = distinct Int

pub type Window = Duration where it >= 0s

// A tap that selected `place`.
pub data Touch { id: TapId, point: Point, hand: Hand, at: Duration, place: Place }

fn Touch.lesson_for(self, target: Target) -> Lesson {
  Lesson {
    key: Key { target: target.id, hand: @hand },
    miss: target.bounds.relative(@point),
    is_correction: target.id != @place.target.id,
  }
}

pub type History { undo_window: Window, next_id: Int = 0, pending: List<Touch> = [] }

pub fn History.new(undo_window: Window) -> History { History { undo_window } }

pub fn History.new_id(edit self) -> TapId {
  @next_id += 1
  TapId(@next_id - 1)
}

pub fn History.record(edit self, take touch: Touch) { @pending.push(touch) }

// Returns false if the tap isn't pending.
pub fn History.undo(edit self, id: TapId) -> Bool {
  at = @pending.find_where(touch => touch.id == id) else return false
  _ = @pending.remove(at)
  true
}

// Removes the taps that can no longer be undone, and returns what they teach.
pub fn History.settle(edit self, now: Duration) -> List<Lesson> {
  window = @undo_window
  due = @pending.filter(touch => now > touch.at + window)
  @pending.retain(touch => now <= touch.at + window)
  due.map(touch => touch.lesson_for(touch.place.target))
}
