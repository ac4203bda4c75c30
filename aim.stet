// Shifts the invisible boundaries between on-screen targets to suit one person's aim.

pub module

part aim_rules

import ./src/choice {
  decide, favors_lowest_cost, free_places_win, goes_by_drawing, is_safe, names_nothing_far,
}
import ./src/estimate { estimate, zone_offset }
import ./src/geometry
import ./src/history { History, Touch, Windows }
import ./src/layout { Layout, drawn_places_contend, is_usable }
import ./src/profile { Evidence, Key, Profile, ZoneKey }
import ./src/scoring
import ./src/screen { Screen, can_be_screen }

pub type Point = geometry.Point
pub type Rect = geometry.Rect
pub type Target = layout.Target
pub type Fraction = layout.Fraction
pub type Reach = layout.Reach
pub type LayoutError = layout.LayoutError
pub type UnknownTarget = layout.UnknownTarget
pub type BadScreen = screen.BadScreen
pub type NoScreen = screen.NoScreen
pub type Choice = choice.Choice
pub type Candidate = choice.Candidate
pub type Hand = profile.Hand
pub type Memory = profile.Memory
pub type BadProfile = profile.BadProfile
pub type TapId = history.TapId
pub type Window = history.Window

pub data Settings {
  // How much of a target's width and height its protected center covers.
  protected_fraction: Fraction = 0.5,
  // How far past its edges a target can be selected, as a multiple of its shorter side.
  reach: Reach = 0.75,
  // A call is close if a runner-up is at least this fraction as likely as the winner.
  close_ratio: Fraction = 0.4,
  // How long after a tap it can be undone. It teaches nothing until this has passed.
  undo_window: Window = 3s,
  // How long after an undo the next tap can count as its correction.
  redo_window: Window = 3s,
  // How many taps each target and zone remembers at full strength, for each hand.
  memory: Memory = 100,
}

// Keep the id for as long as the tap may be undone.
pub data Tap { id: TapId, choice: Choice }

// What's known of one hand's aim at one target, in the layout's units.
pub data Habit {
  // Where taps land on average, from the target's middle.
  offset: Point,
  // Their standard deviation on each axis.
  spread: Point,
  // How many taps have taught this target itself.
  taps: Int,
  // How many of those had selected another target, and were corrected.
  corrections: Int,
}

// What's known of one hand's aim in one zone of the screen.
pub data ZoneHabit {
  // Where taps land on average, from their targets' middles, in the layout's units. It's 0 in a
  // direction that no tap has taught.
  offset: Point,
  // How many taps have taught this zone, in either direction.
  taps: Int,
}

// One person's aim at a layout, which may change. Each `now` that it's given is the time since any
// fixed moment, such as an input event's timestamp.
pub type Learner {
  layout: Layout,
  screen: Screen? = none,
  settings: Settings,
  history: History,
  profile: Profile,
}
  // Nothing that's learned or loaded can move a protected center, or enable a target.
  claim every pub method except [set_layout, set_enabled] { identical(@layout, old @layout) }
  claim every pub method except [set_screen] { identical(@screen, old @screen) }
  claim every pub method except [tap, undo, settle, load] { identical(@profile, old @profile) }
  claim every pub method except [tap, undo, settle] { identical(@history, old @history) }
  claim every pub method { @history.follows(old @history) }
  claim every pub method { identical(@settings, old @settings) }
  claim @history.windows.undo == @settings.undo_window
  claim @history.windows.redo == @settings.redo_window

// Where targets overlap, list the topmost first.
pub fn Learner.new(targets: [Target], settings: Settings = Settings {}) -> Learner
    fails LayoutError {
  claim succeeds == is_usable(targets, settings.protected_fraction)
  claim if succeeds { identical(result.settings, settings) }
  claim if succeeds {
    every hand: Hand { result.profile.knows_nothing_of(hand) }
  }

  claim if succeeds {
    result.layout.is_made_of(targets, settings.protected_fraction, settings.reach)
  }

  layout = Layout(targets, settings.protected_fraction, settings.reach)
  history = History(Windows { undo: settings.undo_window, redo: settings.redo_window })
  Learner { layout, settings, history, profile: Profile() }
}

// Replaces the targets, as when the screen scrolls or another one opens. Targets are the same if
// their ids are. All that has been learned stays, and so do the taps that can still be undone.
pub fn Learner.set_layout(edit self, targets: [Target]) fails LayoutError {
  claim succeeds == is_usable(targets, @settings.protected_fraction)
  claim if succeeds {
    @layout.is_made_of(targets, @settings.protected_fraction, @settings.reach)
  }

  claim if fails { identical(self, old self) }

  @layout = Layout(targets, @settings.protected_fraction, @settings.reach)
}

// Gives the screen's bounds, in the layout's units. Call it again when the screen turns or changes
// size.
pub fn Learner.set_screen(edit self, bounds: Rect) fails BadScreen {
  claim succeeds == can_be_screen(bounds)
  claim if succeeds { @screen is some(now) and identical(now.bounds, bounds) }
  claim if fails { identical(self, old self) }

  @screen = Screen(bounds)
}

pub fn Learner.set_enabled(edit self, id: Str, is_enabled: Bool) fails UnknownTarget {
  claim @layout.differs_only_in_enabling(old @layout, id, is_enabled)

  @layout.set_enabled(id, is_enabled)
}

// Says what a tap here would select, without learning from it. Each target whose id is in `hint` is
// expected, and counts as five times as likely for this call.
pub fn Learner.choose(self, point: Point, hand: Hand = :unknown, hint: [Text] = []) -> Choice {
  claim is_safe(result, @layout, point)
  claim names_nothing_far(result, @layout, point)
  claim is_likeliest(result, @profile, @layout, @screen, point, hand, hint)
  claim if @profile.knows_nothing_of(hand) { goes_by_drawing(result, @layout.places, point) }

  contenders = @layout.contenders(point)
  proof drawn_places_contend(@layout, point)
  plain = scoring.costs(@profile, @layout, @screen, contenders, point, hand)
  costs = scoring.with_hint(plain, contenders, hint)

  // Until a hand has taught something, its tap selects the target that it's drawn on. The plain
  // costs see to that, but a hint could outweigh them.
  needs_pin = not hint.is_empty() and not @profile.has_learned_of(hand)
  pinned = if needs_pin { scoring.topmost(contenders, point) } else { none }
  decided = decide(contenders, costs, pinned, point, @settings.close_ratio)
  prove if @profile.knows_nothing_of(hand) { goes_by_drawing(decided, @layout.places, point) } by {
    free_places_win(decided, @layout, costs, pinned, point)
  }

  decided
}

// Reports a tap, and says what it selects. `hint` has the ids of the targets that are expected, as
// for `choose`.
pub fn Learner.tap(
  edit self,
  point: Point,
  now: Duration,
  hand: Hand = :unknown,
  hint: [Text] = [],
) -> Tap {
  claim identical(result.choice, @choose(point, hand, hint))
  claim is_safe(result.choice, @layout, point)
  claim names_nothing_far(result.choice, @layout, point)
  claim is_likeliest(result.choice, @profile, @layout, @screen, point, hand, hint)
  claim if @profile.knows_nothing_of(hand) { goes_by_drawing(result.choice, @layout.places, point) }
  claim if result.choice.selected is some(selected) {
    any place in @layout.places {
      place.target.id == selected.id and @history.holds(Touch {
        id: result.id,
        point,
        hand,
        at: now,
        place,
        in_reach: @layout.in_reach(point),
        screen: @screen,
      })
    }
  } else {
    @history.has_no_trace_of(result.id)
  }

  claim @history.keeps_standing(old @history, now, none)
  claim @history.has_issued_just(result.id, old @history)
  claim @learned_just_what_was_due(old self, now)

  @settle(now)
  choice = @choose(point, hand, hint)
  place = choice.selected.map(selected => {
    @layout.place(selected.id) else panic("a selected target is in the layout")
  })

  // A miss can be corrected to any target that had it within reach, even one that didn't contend.
  Tap { id: @history.record(point, hand, now, place, @layout.in_reach(point), @screen), choice }
}

// Reports that a tap was undone. Returns false if that's too late to affect what's learned, or if
// the tap selected nothing or was already undone.
pub fn Learner.undo(edit self, id: TapId, now: Duration) -> Bool {
  claim result == (old @history).can_undo(id, now)
  claim not @history.is_standing(id)
  claim if result { @history.has_no_correction_by(id) }
  claim @history.keeps_standing(old @history, now, id)
  claim @learned_just_what_was_due(old self, now)

  @settle(now)
  @history.undo(id, now)
}

// Learns from the taps that can no longer be undone. `tap` and `undo` do this by themselves, so
// it's only needed to catch up after a pause.
pub fn Learner.settle(edit self, now: Duration) {
  claim @history.keeps_standing(old @history, now, none)
  claim @learned_just_what_was_due(old self, now)

  @profile.learn(@history.settle(now), @settings.memory)
}

pub fn Learner.habit(self, id: Str, hand: Hand = :unknown) -> Habit fails UnknownTarget {
  target = @layout.place(id)?.target else fail UnknownTarget { id }
  (offset, spread) = estimate(@profile, @layout, @screen, target, hand).scaled_to(target.bounds)
  evidence = @profile.evidence_for(Key { target: id, hand })
  Habit { offset, spread, taps: evidence.taps, corrections: evidence.corrections }
}

// Reports on the zone that holds a point, or that's nearest to it.
pub fn Learner.zone_habit(self, point: Point, hand: Hand = :unknown) -> ZoneHabit fails NoScreen {
  claim fails == (@screen is none)

  current = @screen else fail NoScreen {}
  evidence = if point.x.is_nan() or point.y.is_nan() {
    Evidence {}
  } else {
    @profile.zone_evidence(ZoneKey { zone: current.zone_at(point), hand })
  }

  ZoneHabit { offset: zone_offset(evidence, current), taps: evidence.taps }
}

// Returns what has been learned, as JSON. Taps that haven't been settled yet aren't in it.
pub fn Learner.save(self) -> Text { @profile.to_json() }

// Replaces what has been learned with what `save` returned. That may come from another layout:
// targets are matched by id, and those that this one lacks are kept for the next save. The
// zones are replaced too, but not the screen.
pub fn Learner.load(edit self, saved: Str) fails BadProfile {
  claim if fails { identical(@profile, old @profile) }

  @profile = Profile.from_json(saved)
}
