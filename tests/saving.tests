import aim { BadProfile, Learner, NoScreen, Rect, Target }
import ./helpers {
  along_row, correct_a_slip, expect_zone, on_phone, on_row, phone, reply_and_delete, row,
  tap_by_turns, taught, zone_taps,
}

fn with_habits() -> Learner {
  var learner = Learner(row("ab"))
  tap_by_turns(edit learner, along_row([28.3, 31.7, 66.1]), 60)
  learner
}

test "a loaded learner chooses exactly as the saved one did" {
  original = with_habits()
  var restored = Learner(row("ab"))
  restored.load(original.save())
  for x in -30..110 {
    expect restored.choose(on_row(F64(x))) == original.choose(on_row(F64(x)))
  }
}

test "a profile follows its target to a new place and size, and keeps the targets that are gone" {
  original = with_habits()
  bounds = Rect { x: 500.0, y: 0.0, width: 80.0, height: 80.0 }
  var zoomed = Learner([Target { id: "a", bounds }])
  zoomed.load(original.save())
  expect zoomed.habit("a").offset.x.is_near(20.0 * 40.0 / 44.0, 1e-9)
  expect zoomed.save() == original.save()
}

const sample = """
  \{"evidence":[[\{"target":"a","hand":"unknown"},\{"taps":4,"corrections":1,
  "x":\{"weight":4,"mean":0.25,"variance":0.5},"y":\{"weight":4,"mean":0,"variance":0}}]]}
  """

test "a profile in the first version's format loads" {
  var learner = Learner(row("ab"))
  learner.load(sample)
  expect learner.habit("a").offset.x == 5.0 and learner.habit("a").corrections == 1

  // Four widely scattered taps move the boundary only a little.
  expect learner.choose(on_row(40.5)).selected?.id == "a"
  expect learner.choose(on_row(44.0)).selected?.id == "b"
}

test "a number that's missing from a profile counts as 0" {
  var learner = Learner(row("ab"))
  learner.load(sample.replace(`"corrections":1,`, "").replace(`"mean":0.25,`, ""))
  habit = learner.habit("a")
  expect habit.taps == 4 and habit.corrections == 0 and habit.offset.x == 0.0
}

test "a damaged profile is refused, and changes nothing" {
  damaged = each(
    "",
    "\{}",
    sample[..sample.size - 1],
    sample.replace("unknown", "foot"),
    sample.replace("mean", "meen"),
    sample.replace("0.25", "1e200"),
    sample.replace("0.5", "-0.5"),
    sample.replace(`"weight":4`, `"weight":-4`),
    sample.replace(`"weight":4`, `"weight":5`),
    sample.replace(`"corrections":1`, `"corrections":5`),
    sample.replace(`"taps":4`, `"taps":9223372036854775807`),
  )

  var learner = with_habits()
  expect learner.load(damaged) fails BadProfile { .. }
  expect taught(learner, "ab") == [40, 20]
}

const plain_axis = `{"weight":4,"mean":0.25,"variance":0.5}`

// A profile of four taps, which has these numbers on either axis.
fn with_axis(weight: F64, mean: F64, variance: F64) -> Text {
  odd = "\{\"weight\":{weight},\"mean\":{mean},\"variance\":{variance}}"
  (x, y) = if each(true, false) { (odd[..], plain_axis) } else { (plain_axis, odd[..]) }
  evidence = "\{\"taps\":4,\"corrections\":1,\"x\":{x},\"y\":{y}}"
  "\{\"evidence\":[[\{\"target\":\"a\",\"hand\":\"unknown\"},{evidence}]]}"
}

// Each of these breaks one limit alone. A variance far below 0 would break two.
test "numbers that are just past a limit are refused, on either axis" {
  (weight, mean, variance) = each(
    (-0.01, 0.25, 0.5),
    (4.01, 0.25, 0.5),
    (4.0, 0.25, -0.01),
    (4.0, 10.01, 0.0),
    (4.0, -10.01, 0.0),
    (4.0, 0.0, 100.01),
    (4.0, 6.0, 64.01),
  )

  var learner = with_habits()
  expect learner.load(with_axis(weight, mean, variance)) fails BadProfile { .. }
  expect learner.save() == with_habits().save()
}

test "numbers that are just at a limit load, and give sound likelihoods" {
  (mean, variance) = each((0.0, 0.0), (10.0, 0.0), (-10.0, 0.0), (0.0, 100.0), (6.0, 64.0))
  var learner = Learner(row("ab"))
  learner.load(with_axis(each(0.0, 1e-300, 4.0), mean, variance))
  choice = learner.choose(on_row(40.0))
  selected = choice.selected else panic("the tap is within reach")
  expect (selected.likelihood + choice.runners_up[0].likelihood).is_near(1.0, 1e-12)
}

test "there can be as many corrections as taps, and no fewer than none" {
  var learner = Learner(row("ab"))
  expect learner.load(sample.replace(`"corrections":1`, `"corrections":4`)) succeeds
  expect learner.load(sample.replace(`"corrections":1`, `"corrections":-1`)) fails BadProfile { .. }
}

test "a load replaces what was learned, and taps that were still held teach afterward" {
  var learner = with_habits()
  _ = learner.tap(on_row(20.0), 1h)
  learner.load(sample)
  expect taught(learner, "ab") == [4, 0]

  learner.settle(2h)
  expect taught(learner, "ab") == [5, 0]
}

fn with_a_zone() -> Learner {
  var learner = on_phone(reply_and_delete)
  correct_a_slip(edit learner)
  learner.settle(10s)
  learner
}

test "zones are loaded and saved by a learner with no screen, and the screen isn't" {
  saved = with_a_zone().save()
  var learner = Learner([])
  learner.load(saved)
  expect learner.save() == saved
  expect learner.zone_habit(on_row(10.0), :right) fails NoScreen {}

  learner.set_screen(phone)
  expect_zone(learner, 10.0, 10.0, taps: 2, offset: (18.0, 0.0))
}

test "a profile from before there were zones leaves them empty, and is saved as it was" {
  var learner = with_a_zone()
  learner.load(sample)
  expect zone_taps(learner).sum() == 0
  expect learner.save() == sample.replace("\n", "")
}

const zone_sample = """
  \{"evidence":[],"zones":[[\{"zone":\{"is_landscape":false,"across":2,"down":1},"hand":"right"},
  \{"taps":4,"corrections":1,"x":\{"weight":3,"mean":0.25,"variance":0.5},
  "y":\{"weight":2,"mean":-0.125,"variance":0.75}}]]}
  """

test "a profile in the first format with zones loads" {
  var learner = on_phone([])
  learner.load(zone_sample)
  expect_zone(learner, 300.0, 360.0, taps: 4, offset: (90.0, -45.0))
}

test "a zone's offset is 0 in a direction that has no weight" {
  var learner = on_phone([])
  (weight, offset) = each((`"weight":3`, (0.0, -45.0)), (`"weight":2`, (90.0, 0.0)))
  learner.load(zone_sample.replace(weight, `"weight":0`))
  expect_zone(learner, 300.0, 360.0, taps: 4, offset: offset)
}

test "impossible numbers for a zone are refused, and change nothing" {
  (sound, impossible) = each(
    (`"across":2`, `"across":3`),
    (`"down":1`, `"down":-1`),
    (`"taps":4`, `"taps":9223372036854775807`),
    (`"corrections":1`, `"corrections":5`),
    (`"corrections":1`, `"corrections":-1`),
    (`"weight":3`, `"weight":4.01`),
    (`"weight":2`, `"weight":-0.01`),
    (`"mean":0.25`, `"mean":2.4`),
    (`"mean":-0.125`, `"mean":-1e200`),
    (`"variance":0.5`, `"variance":-0.01`),
    (`"variance":0.75`, `"variance":6.24`),
  )

  var learner = with_a_zone()
  expect learner.load(zone_sample.replace(sound, impossible)) fails BadProfile { .. }
  expect learner.save() == with_a_zone().save()
}
