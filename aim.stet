// Shifts the invisible boundaries between on-screen targets to suit one person's aim.

pub module

import ./src/choice
import ./src/geometry
import ./src/layout { Layout }
import ./src/scoring

pub type Point = geometry.Point
pub type Rect = geometry.Rect
pub type Target = layout.Target
pub type LayoutError = layout.LayoutError
pub type UnknownTarget = layout.UnknownTarget
pub type Choice = choice.Choice
pub type Candidate = choice.Candidate

pub type Fraction = F64 where 0.0 < it < 1.0
pub type Reach = F64 where 0.0 <= it <= 4.0

pub data Settings {
  // How much of a target's width and height its protected center covers.
  protected_fraction: Fraction = 0.5,
  // How far past its edges a target can be selected, as a multiple of its shorter side.
  reach: Reach = 0.75,
  // A call is close if a runner-up is at least this fraction as likely as the winner.
  close_ratio: Fraction = 0.4,
}

// One person's aim at one layout.
pub type Learner { layout: Layout, settings: Settings }

// Where targets overlap or tie, the earlier one wins, so list the topmost first.
pub fn Learner.new(targets: [Target], settings: Settings = Settings {}) -> Learner
    fails LayoutError {
  Learner { layout: Layout(targets, settings.protected_fraction, settings.reach), settings }
}

pub fn Learner.set_enabled(edit self, id: Str, is_enabled: Bool) fails UnknownTarget {
  @layout.set_enabled(id, is_enabled)
}

// Says what a tap here would select, without learning from it.
pub fn Learner.choose(self, point: Point) -> Choice {
  nearby = @layout.near(point)
  choice.decide(nearby, scoring.costs(nearby, point), point, @settings.close_ratio)
}
