// Generated sessions, compared with a model that keeps every event and judges them in hindsight.

import aim { Hand, Learner, Settings, TapId, Target }
import random
import ./helpers { key, on_row, row }

const letters = ["a", "b", "c"]
const undo_ms = 3000
const redo_ms = 2000

// The letters cover 0 to 120, with the undo key after them.
type Spot = Int where -40 <= it <= 200

table Pause | ms: Int {
  instant   | 0
  short     | 1000
  long      | 2000
}

// `undo` counts back from the latest tap.
type Action = tap(Spot, Hand) | undo(u8) | toggle_b
data Step { pause: Pause, action: Action }

data ModelTap {
  id: TapId,
  x: Int,
  hand: Hand,
  at: Int,
  selected: Text?,
  undone_at: Int? = none,
  awaits_redo: Bool = false,
  redone_by: Size? = none,
}

fn middle_of(id: Str) -> Int {
  if id == "undo" { 140 } else { 20 + 40 * (Int(id[0]) - Int('a')) }
}

fn was_meant_for(tap: ModelTap, letter: Str) -> Bool {
  selected = tap.selected else return false
  selected != letter
    and (tap.x - middle_of(letter)).abs() <= 50
    and (tap.x - middle_of(selected)).abs() > 10
}

// `late_undos` has the times of the undos since the last letter that came too late to count.
type Model { taps: List<ModelTap> = [], late_undos: List<Int> = [] }

fn Model.stop_pairing(edit self) {
  for edit tap in @taps { tap.awaits_redo = false }
}

fn Model.tap(edit self, take tap: ModelTap) {
  if tap.selected is some(letter) and letter != "undo" { @pair(letter, tap.at) }
  @taps.push(tap)
}

fn Model.pair(edit self, letter: Str, now: Int) {
  @late_undos.clear()
  waiting = List.filled_by(@taps.size, at => at).filter(at => {
    @taps[at].awaits_redo and @taps[at].undone_at is some(then) and now - then <= redo_ms
  })

  last = waiting.max_by(at => (@taps[at].undone_at else 0, -at)) else return
  @taps[last].awaits_redo = false
  if was_meant_for(@taps[last], letter) {
    @taps[last].redone_by = @taps.size
  } else if @taps[last].selected != letter {
    @stop_pairing()
  }
}

fn Model.undo(edit self, at: Size, now: Int) -> Bool {
  if @taps[at].selected is none or now - @taps[at].at > undo_ms {
    @stop_pairing()
    @late_undos.push(now)
    return false
  }

  @taps[at].undone_at = now
  @taps[at].awaits_redo = not @late_undos.has(now)
  true
}

// The target that a tap has taught by now, if any.
fn Model.pupil(self, tap: ModelTap, now: Int) -> Text? {
  last = if tap.redone_by is some(redo) { @taps[redo] } else { tap }
  if last.undone_at is none and now - last.at > undo_ms { last.selected } else { none }
}

fn expect_same_lessons(learner: Learner, model: Model, now: Int) {
  for id in ["a", "b", "c", "undo"] {
    for hand in Hand.all {
      teachers = model.taps.filter(tap => tap.hand == hand and model.pupil(tap, now) == id)
      habit = learner.habit(id, hand)
      expect habit.taps == teachers.size
      expect habit.corrections == teachers.count(tap => tap.selected != id)
    }
  }
}

fn play(steps: [Step]) -> Learner {
  targets = row("abc") + [Target { ..key("undo", 120.0), is_undo_key: true }]
  settings = Settings { undo_window: 1ms * undo_ms, redo_window: 1ms * redo_ms }
  var learner = Learner(targets, settings), model = Model {}, now = 0, is_b_enabled = true
  for step in steps {
    now += step.pause.ms
    match step.action {
      :tap(x, hand) => {
        tap = learner.tap(on_row(F64(x)), 1ms * now, hand)
        selected = tap.choice.selected?.id
        for id in letters {
          if (x - middle_of(id)).abs() > 50 { expect selected != id }
          if id == "b" and not is_b_enabled {
            expect selected != id and tap.choice.runners_up.all(rival => rival.id != id)
          } else if (x - middle_of(id)).abs() <= 10 {
            expect selected == id
          }
        }

        model.tap(ModelTap { id: tap.id, x, hand, at: now, selected })
      }
      :undo(back) => {
        at = model.taps.size - 1 - Int(back % 3)
        if at < 0 or model.taps[at].undone_at is not none { continue }
        expect learner.undo(model.taps[at].id, 1ms * now) == model.undo(at, now)
      }
      :toggle_b => {
        is_b_enabled = not is_b_enabled
        learner.set_enabled("b", is_b_enabled)
        learner.settle(1ms * now)
      }
    }

    expect_same_lessons(learner, model, now)
  }

  learner
}

test "each tap teaches what the model says, when the model says" (steps: List<Step>) {
  _ = play(steps)
}

// Generated sessions are short, and seldom have a correction in them.
test "the same holds in a long session with many corrections" {
  var rng = random.new(each(0..5))
  steps = List.filled_by(400, _ => {
    pause = Pause.all[rng.weighted([4.0, 3.0, 1.0]) else panic("the weights are positive")]
    action: Action = match rng.below(20) {
      0 => :toggle_b
      1..=7 => :undo(if rng.chance(0.7) { 0 } else { u8(rng.below(3)) })
      else => :tap(rng.between(-10, 150), :right)
    }

    Step { pause, action }
  })

  learner = play(steps)
  expect letters.sum(id => learner.habit(id, :right).corrections) > 0
}
