import ./geometry { Point, Rect }
import ./profile { Lesson }

const blank = Tally { remembered_taps: 0.0, corrections: 0, zone_corrections: 0, is_one_off: false }

fn tally_of(id: Str, profile: Profile, hand: Hand = :right) -> Tally {
  bounds = Rect { x: 0.0, y: 0.0, width: 40.0, height: 40.0 }
  Tally(profile, none, Target { id, bounds }, hand)
}

expect tally_of("a", Profile()) == blank

test "a tally counts just its own target's taps, for one hand" {
  var profile = Profile()
  key = Key { target: "a", hand: :right }
  lesson = Lesson { key, miss: Point { x: 0.6, y: 0.0 }, is_correction: true }
  profile.learn(List.filled(3, lesson), 100)
  expect tally_of("a", profile) == Tally { ..blank, remembered_taps: 3.0, corrections: 3 }
  expect tally_of("a", profile, each(Hand.left, Hand.unknown)) == blank
  expect tally_of("b", profile) == blank
}

test "only a one-off target counts its zone's corrections, and only against a rival with taps" {
  (is_one_off, rival_taps, share) = each((true, 10.0, 0.25), (true, 0.0, 0.0), (false, 10.0, 0.0))
  ours = Tally { ..blank, zone_corrections: 5, is_one_off }
  expect ours.won_back_from(Tally { ..blank, remembered_taps: rival_taps }) == share
}
