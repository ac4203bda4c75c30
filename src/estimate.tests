import ./geometry { Rect }
import ./profile { Lesson }

fn button(id: Str, x: F64, width: F64 = 40.0) -> Target {
  Target { id, bounds: Rect { x, y: 0.0, width, height: 40.0 } }
}

fn Profile.teach(edit self, target: Str, times: Size, x: F64, y: F64 = 0.0) {
  lesson = Lesson { key: Key { target, hand: :right }, miss: Point { x, y }, is_correction: false }
  @learn(List.filled(times, lesson), 100)
}

fn estimate_of(id: Str, profile: Profile, hand: Hand = :right) -> Estimate {
  bar = button("bar", -200.0, 200.0)
  keys = [bar, button("a", 0.0), button("b", 40.0), button("c", 80.0), button("far", 240.0)]
  target = keys.first_where(key => key.id == id) else panic("no such key")
  estimate(profile, Layout(keys, 0.5, 0.75), none, target, hand)
}

const untaught = Estimate {
  offset: PerAxis { across: 0.0, down: 0.0 },
  spread: PerAxis { across: 0.25, down: 0.25 },
  trust: 0.0,
}

expect estimate_of("a", Profile()) == untaught

test "one tap moves the offset a little, and many move it nearly all the way" {
  var profile = Profile()
  profile.teach("a", 1, 0.4, -0.2)
  expect estimate_of("a", profile).offset.across.is_near(0.08, 1e-12)

  profile.teach("a", 95, 0.4, -0.2)
  expect estimate_of("a", profile).offset.across.is_near(0.384, 1e-12)
  expect estimate_of("a", profile).offset.down.is_near(-0.192, 1e-12)
  expect estimate_of("a", profile).trust.is_near(0.96, 1e-12)
}

test "each axis has its own spread, which has a floor" {
  var profile = Profile()
  for _ in 0..48 {
    profile.teach("a", 1, 0.4)
    profile.teach("a", 1, -0.4)
  }

  expect estimate_of("a", profile).spread.across.is_near(0.395, 0.001)
  expect estimate_of("a", profile).spread.down == 0.125
}

test "one hand's taps say nothing about another's" {
  var profile = Profile()
  profile.teach("a", 50, 0.4)
  expect estimate_of("a", profile, each(Hand.left, Hand.unknown)) == untaught
}

test "an old habit fades, however long it lasted" {
  var profile = Profile()
  profile.teach("a", 5000, 0.4)
  profile.teach("a", 300, -0.4)
  expect estimate_of("a", profile).offset.across < -0.34
}

test "a target borrows more from a nearer neighbor, and nothing from a far one" {
  var profile = Profile()
  profile.teach("a", 8, 0.4)
  expect estimate_of("b", profile).offset.across.is_near(0.2, 1e-12)
  expect estimate_of("c", profile).offset.across.is_near(0.123, 0.001)
  expect estimate_of("far", profile) == untaught
  expect estimate_of("b", profile, :left) == untaught
}

test "a target's own taps outweigh its neighbors' in the end" {
  var profile = Profile()
  for neighbor in ["a", "c"] { profile.teach(neighbor, 1000, 0.4) }
  profile.teach("b", 100, -0.4)
  expect estimate_of("b", profile).offset.across.is_near(-0.28, 1e-12)
}

test "a wide bar lends its offset only on the axis where it's a key's size" {
  var profile = Profile()
  profile.teach("bar", 8, 0.4, 0.4)
  expect estimate_of("a", profile).offset.across == 0.0
  expect estimate_of("a", profile).offset.down.is_near(0.2, 1e-12)
}

test "a wide bar borrows a key's miss as the same distance" {
  var profile = Profile()
  profile.teach("a", 8, 0.4)
  on_bar = estimate_of("bar", profile).offset.across * 200.0
  expect on_bar.is_near(estimate_of("b", profile).offset.across * 40.0, 1e-12)
}
