import aim { BadProfile, Learner, Rect, Target }
import ./helpers { on_row, practice, row, taught }

fn practiced() -> Learner {
  var learner = Learner(row("ab"))
  practice(edit learner, [28.3, 31.7, 66.1], 20)
  learner
}

test "a loaded learner chooses exactly as the saved one did" {
  original = practiced()
  var restored = Learner(row("ab"))
  restored.load(original.save())
  for x in -30..110 {
    expect restored.choose(on_row(F64(x))) == original.choose(on_row(F64(x)))
  }
}

test "a profile follows its target to a new place and size, and keeps the targets that are gone" {
  original = practiced()
  bounds = Rect { x: 500.0, y: 0.0, width: 80.0, height: 80.0 }
  var zoomed = Learner([Target { id: "a", bounds }])
  zoomed.load(original.save())
  expect zoomed.habit("a").offset.x.is_near(20.0 * 40.0 / 44.0, 1e-9)
  expect zoomed.save() == original.save()
}

const sample = """
  \{"evidence":[[\{"target":"a","hand":"unknown"},\{"taps":4,"corrections":1,
  "x":\{"weight":4,"mean":0.25,"variance":0.5},"y":\{"weight":4,"mean":0,"variance":0}}]]}
  """

test "a profile in the first version's format loads" {
  var learner = Learner(row("ab"))
  learner.load(sample)
  expect learner.habit("a").offset.x == 5.0 and learner.habit("a").corrections == 1

  // Four widely scattered taps move the boundary only a little.
  expect learner.choose(on_row(40.5)).selected?.id == "a"
  expect learner.choose(on_row(44.0)).selected?.id == "b"
}

test "a damaged profile is refused, and changes nothing" {
  damaged = each(
    "",
    "\{}",
    sample[..sample.size - 1],
    sample.replace("unknown", "foot"),
    sample.replace("mean", "meen"),
    sample.replace("0.25", "1e200"),
    sample.replace("0.5", "-0.5"),
    sample.replace(`"weight":4`, `"weight":-4`),
    sample.replace(`"weight":4`, `"weight":5`),
    sample.replace(`"corrections":1`, `"corrections":5`),
    sample.replace(`"taps":4`, `"taps":9223372036854775807`),
  )

  var learner = practiced()
  expect learner.load(damaged) fails BadProfile { .. }
  expect taught(learner, "ab") == [40, 20]
}
