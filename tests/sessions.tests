// Generated sessions, compared with a model that keeps every event and judges them in hindsight.

import aim { Hand, Learner, Point, Rect, Settings, TapId, Target }
import random { Rng }
import ./helpers { key, on_row }

const letters = ["a", "b", "c"]
const undo_ms = 3000
const redo_ms = 2000

// Each layout is a row of keys that are 40 high, and lies between 0 and 190.
type Layout = usual | scrolled | shuffled | wide_b | undo_only
data ModelKey { id: Text, middle: Int, width: Int = 40 }

fn keys_on(layout: Layout) -> List<ModelKey> {
  middles: List<(Text, Int)> = match layout {
    :usual => [("a", 20), ("b", 60), ("c", 100), ("undo", 140)]
    :scrolled => [("a", 50), ("b", 90), ("c", 130), ("undo", 170)]
    :shuffled => [("c", 20), ("a", 60), ("undo", 100), ("b", 140)]
    :wide_b => [("a", 20), ("b", 80), ("undo", 140)]
    :undo_only => [("undo", 20)]
  }

  middles.map(((id, middle)) => {
    ModelKey { id, middle, width: if layout is :wide_b and id == "b" { 80 } else { 40 } }
  })
}

fn targets_on(layout: Layout, one_off: Text? = none) -> List<Target> {
  keys_on(layout).map(drawn => {
    target = key(drawn.id, F64(drawn.middle - drawn.width / 2), width: F64(drawn.width))
    Target { ..target, is_undo_key: drawn.id == "undo", is_one_off: one_off == drawn.id }
  })
}

fn Layout.find(self, id: Str) -> ModelKey? { keys_on(self).first_where(drawn => drawn.id == id) }

fn Layout.reaches(self, id: Str, x: Int) -> Bool {
  @find(id) is some(drawn) and (x - drawn.middle).abs() <= drawn.width / 2 + 30
}

fn Layout.protects(self, id: Str, x: Int) -> Bool {
  @find(id) is some(drawn) and (x - drawn.middle).abs() <= drawn.width / 4
}

// What `set_screen` is given. Every key is too long to teach a zone on the watch, and the wide b is
// on all but the tablet.
table Screen | left: Int | top: Int | width: Int | height: Int {
  phone      | 0         | 0        | 180        | 360
  turned     | 30        | -100     | 360        | 180
  tablet     | -180      | -460     | 360        | 720
  watch      | 0         | 0        | 150        | 150
}

fn Screen.bounds(self) -> Rect {
  Rect { x: F64(@left), y: F64(@top), width: F64(@width), height: F64(@height) }
}

fn Screen.shorter_side(self) -> Int { min(@width, @height) }

// The zone that holds a point on the row, as whether it's on a wide screen and its place in reading
// order.
fn Screen.zone_at(self, x: Int) -> (Bool, Int) {
  across = (3 * (x - @left)).floor_div(@width).clamp(0, 2)
  down = (3 * (20 - @top)).floor_div(@height).clamp(0, 2)
  (@width > @height, 3 * down + across)
}

type Spot = Int where -40 <= it <= 230

table Pause | ms: Int {
  instant   | 0
  short     | 1000
  long      | 2000
}

// `undo` counts back from the latest tap. `mark` makes one key one-off, or none.
type Action = tap(Spot, Hand) | undo(u8) | toggle_b | show(Layout) | mark(u8) | resize(Screen)

// The low bits of `expected` say which keys are in a tap's hint. The model never sees a hint.
data Step { pause: Pause, action: Action, expected: u8 = 0 }

fn Step.hint(self) -> List<Text> {
  var hint = List<Text>()
  for bit, id in ["a", "b", "c", "undo"] {
    if ((@expected >> bit) & 1) == 1 { hint.push(id) }
  }

  hint
}

data ModelTap {
  id: TapId,
  x: Int,
  hand: Hand,
  at: Int,
  layout: Layout,
  screen: Screen?,
  one_off: Text?,
  selected: Text?,
  undone_at: Int? = none,
  awaits_redo: Bool = false,
  redone_by: Size? = none,
}

fn was_meant_for(tap: ModelTap, letter: Str) -> Bool {
  selected = tap.selected else return false
  selected != letter
    and tap.layout.reaches(letter, tap.x)
    and not tap.layout.protects(selected, tap.x)
}

// Where a tap landed from the middle of a key, as a fraction of the width that the key had then.
fn miss_from(tap: ModelTap, id: Str) -> F64 {
  drawn = tap.layout.find(id) else panic("a tap only teaches a key that was in its layout")
  F64(tap.x - drawn.middle) / F64(drawn.width)
}

// `late_undos` has the times of the undos since the last letter that came too late to count.
type Model { taps: List<ModelTap> = [], late_undos: List<Int> = [] }

fn Model.stop_pairing(edit self) {
  for edit tap in @taps { tap.awaits_redo = false }
}

fn Model.tap(edit self, take tap: ModelTap) {
  if tap.selected is some(letter) and letter != "undo" { @pair(letter, tap.at) }
  @taps.push(tap)
}

fn Model.pair(edit self, letter: Str, now: Int) {
  @late_undos.clear()
  waiting = List.filled_by(@taps.size, at => at).filter(at => {
    @taps[at].awaits_redo and @taps[at].undone_at is some(then) and now - then <= redo_ms
  })

  last = waiting.max_by(at => (@taps[at].undone_at else 0, -at)) else return
  @taps[last].awaits_redo = false
  if was_meant_for(@taps[last], letter) {
    @taps[last].redone_by = @taps.size
  } else if @taps[last].selected != letter {
    @stop_pairing()
  }
}

fn Model.undo(edit self, at: Size, now: Int) -> Bool {
  if @taps[at].selected is none or now - @taps[at].at > undo_ms {
    @stop_pairing()
    @late_undos.push(now)
    return false
  }

  @taps[at].undone_at = now
  @taps[at].awaits_redo = not @late_undos.has(now)
  true
}

// The target that a tap has taught by now, if any.
fn Model.pupil(self, tap: ModelTap, now: Int) -> Text? {
  last = if tap.redone_by is some(redo) { @taps[redo] } else { tap }
  if last.undone_at is none and now - last.at > undo_ms { last.selected } else { none }
}

fn expect_same_lessons(learner: Learner, model: Model, now: Int) {
  // This one has no screen, so it consults no zones.
  saved = learner.save()
  var alone = Learner([])
  alone.load(saved)
  for id in ["a", "b", "c", "undo"] {
    // With no neighbors, a key's offset is the mean of its own taps and of four true ones.
    alone.set_layout([key(id, 0.0)])
    var is_taught = false
    for hand in Hand.all {
      teachers = model.taps.filter(
        tap => tap.hand == hand and model.pupil(tap, now) == id and tap.one_off != id
      )

      is_taught = is_taught or not teachers.is_empty()
      habit = alone.habit(id, hand)
      expect habit.taps == teachers.size
      expect habit.corrections == teachers.count(tap => tap.selected != id)
      offset = 40.0 * teachers.sum(tap => miss_from(tap, id)) / F64(teachers.size + 4)
      expect (habit.offset.x - offset).abs() < 1e-9
    }

    expect saved.contains("\"{id}\"") == is_taught
  }

  expect_same_zones(edit alone, model, now)
}

// `miss` is how far across the tap landed, as a fraction of its screen's shorter side.
data ZoneTap { hand: Hand, zone: (Bool, Int), miss: F64? }

fn Model.zone_taps(self, now: Int) -> List<ZoneTap> {
  @taps.filter_map(tap => {
    screen = try tap.screen
    drawn = try tap.layout.find(try @pupil(tap, now))
    unit = screen.shorter_side()
    if 4 * min(drawn.width, 40) > unit { return none }
    miss = if 4 * drawn.width > unit { none } else { some(F64(tap.x - drawn.middle) / F64(unit)) }
    ZoneTap { hand: tap.hand, zone: screen.zone_at(drawn.middle), miss }
  })
}

fn expect_same_zones(edit learner: Learner, model: Model, now: Int) {
  taught = model.zone_taps(now)
  for (is_wide, width, height) in [(false, 3.0, 6.0), (true, 6.0, 3.0)] {
    learner.set_screen(Rect { x: 0.0, y: 0.0, width, height })
    for at in 0..9 {
      point = Point { x: width / 3.0 * F64(at % 3), y: height / 3.0 * F64(at / 3) }
      for hand in Hand.all {
        teachers = taught.filter(tap => tap.hand == hand and tap.zone == (is_wide, at))
        misses = teachers.filter_map(tap => tap.miss)
        offset = if misses.is_empty() { 0.0 } else { 3.0 * misses.sum() / F64(misses.size) }
        habit = learner.zone_habit(point, hand)
        expect habit.taps == teachers.size
        expect habit.offset.x.is_near(offset, 1e-9) and habit.offset.y == 0.0
      }
    }
  }
}

fn play(steps: [Step]) -> Learner {
  // Nothing fades in this model. The one in statistics.tests covers that.
  settings = Settings {
    undo_window: 1ms * undo_ms,
    redo_window: 1ms * redo_ms,
    memory: Int.max_value(),
  }

  var layout = Layout.usual, learner = Learner(targets_on(layout), settings)
  var model = Model {}, now = 0, is_b_enabled = true
  var screen: Screen? = none, one_off: Text? = none
  for step in steps {
    now += step.pause.ms
    match step.action {
      :tap(x, hand) => {
        tap = learner.tap(on_row(F64(x)), 1ms * now, hand, step.hint())
        selected = tap.choice.selected?.id
        expect model.taps.all(earlier => earlier.id != tap.id)
        for id in letters {
          if not layout.reaches(id, x) { expect selected != id }
          if id == "b" and not is_b_enabled {
            expect selected != id and tap.choice.runners_up.all(rival => rival.id != id)
          } else if layout.protects(id, x) {
            expect selected == id
          }
        }

        model.tap(ModelTap { id: tap.id, x, hand, at: now, layout, screen, one_off, selected })
      }
      :undo(back) => {
        at = model.taps.size - 1 - Int(back % 3)
        if at < 0 or model.taps[at].undone_at is not none { continue }
        expect learner.undo(model.taps[at].id, 1ms * now) == model.undo(at, now)
      }
      :toggle_b => {
        if layout.find("b") is none { continue }
        is_b_enabled = not is_b_enabled
        learner.set_enabled("b", is_b_enabled)
        learner.settle(1ms * now)
      }
      :show(next) => {
        saved = learner.save()
        layout = next
        is_b_enabled = true
        learner.set_layout(targets_on(layout, one_off))
        expect learner.save() == saved
        learner.settle(1ms * now)
      }
      :mark(which) => {
        one_off = ["a", "b", "c", "undo"].get(Int(which % 5)).map(id => "{id}")
        is_b_enabled = true
        learner.set_layout(targets_on(layout, one_off))
        learner.settle(1ms * now)
      }
      :resize(next) => {
        saved = learner.save()
        screen = next
        learner.set_screen(next.bounds())
        expect learner.save() == saved
        learner.settle(1ms * now)
      }
    }

    expect_same_lessons(learner, model, now)
  }

  learner
}

test "each tap teaches what the model says, when the model says" (steps: List<Step>) {
  _ = play(steps)
}

// Generated sessions are short, and seldom have a correction in them.
test "the same holds in a long session with many corrections" {
  set_time_limit(120s)
  var rng = random.new(each(0..10))
  (does_layout_change, has_hints) = each((false, false), (true, false), (true, true))
  steps = List.filled_by(1000, _ => {
    pause = Pause.all[rng.weighted([4.0, 3.0, 1.0]) else panic("the weights are positive")]
    if does_layout_change and rng.chance(0.2) {
      return Step { pause, action: :show(Layout.all[rng.below(Layout.all.size)]) }
    }

    action: Action = match rng.below(20) {
      0 => :toggle_b
      1..=7 => :undo(if rng.chance(0.7) { 0 } else { u8(rng.below(3)) })
      else => :tap(rng.between(-10, 150), :right)
    }

    Step { pause, action, expected: if has_hints { u8(rng.below(16)) } else { 0 } }
  })

  var learner = play(steps)
  learner.set_layout(targets_on(:usual))
  expect letters.sum(id => learner.habit(id, :right).corrections) > 0
}

test "the same holds when the screen and the marks change between a slip and its redo" {
  set_time_limit(120s)
  var rng = random.new(each(0..10)), steps = List<Step>()
  for _ in 0..100 {
    edge = 40 * rng.between(1, 2)
    side = if rng.chance(0.5) { 1 } else { -1 }
    slip = Spot.of(edge + side * rng.between(1, 9)) else panic("it's on the row")
    redo = Spot.of(edge - side * rng.between(10, 30)) else panic("it's on the row")
    for action in [Action.tap(slip, :right), Action.undo(0), Action.tap(redo, :right)] {
      steps.push(Step { pause: :short, action })
      if rng.chance(0.4) {
        steps.push(Step { pause: :instant, action: any_change(edit rng) })
      }
    }
  }

  var learner = play(steps)
  learner.set_layout(targets_on(:usual))
  expect letters.sum(id => learner.habit(id, :right).corrections) > 10
}

fn any_change(edit rng: Rng) -> Action {
  match rng.below(3) {
    0 => :resize(Screen.all[rng.below(Screen.all.size)])
    1 => :mark(u8(rng.below(5)))
    else => :show(if rng.chance(0.5) { :usual } else { Layout.all[rng.below(Layout.all.size)] })
  }
}
