import ./geometry { Rect }
import ./profile { Lesson }

fn button(id: Str, x: F64, width: F64 = 40.0) -> Target {
  Target { id, bounds: Rect { x, y: 0.0, width, height: 40.0 } }
}

fn Profile.teach(edit self, target: Str, times: Int, x: F64, y: F64 = 0.0) {
  lesson = Lesson { key: Key { target, hand: :right }, miss: Point { x, y }, is_correction: false }
  for _ in 0..times { @learn(lesson, 100) }
}

fn estimate_of_a(profile: Profile, hand: Hand = :right) -> Estimate {
  estimate(profile, button("a", 0.0), hand)
}

const untaught = Estimate {
  offset: Point { x: 0.0, y: 0.0 },
  spread: Point { x: 0.25, y: 0.25 },
  trust: 0.0,
}

expect estimate_of_a(Profile()) == untaught

test "one tap moves the offset a little, and many move it nearly all the way" {
  var profile = Profile()
  profile.teach("a", 1, 0.4, -0.2)
  expect estimate_of_a(profile).offset.x.is_near(0.08, 1e-12)

  profile.teach("a", 95, 0.4, -0.2)
  expect estimate_of_a(profile).offset.x.is_near(0.384, 1e-12)
  expect estimate_of_a(profile).offset.y.is_near(-0.192, 1e-12)
  expect estimate_of_a(profile).trust.is_near(0.96, 1e-12)
}

test "each axis has its own spread, which has a floor" {
  var profile = Profile()
  for _ in 0..48 {
    profile.teach("a", 1, 0.4)
    profile.teach("a", 1, -0.4)
  }

  expect estimate_of_a(profile).spread.x.is_near(0.395, 0.001)
  expect estimate_of_a(profile).spread.y == 0.125
}

test "one hand's taps say nothing about another's" {
  var profile = Profile()
  profile.teach("a", 50, 0.4)
  expect estimate_of_a(profile, each(Hand.left, Hand.unknown)) == untaught
}

test "an old habit fades, however long it lasted" {
  var profile = Profile()
  profile.teach("a", 5000, 0.4)
  profile.teach("a", 300, -0.4)
  expect estimate_of_a(profile).offset.x < -0.34
}
