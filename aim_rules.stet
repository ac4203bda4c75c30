// The terms for the learner's claims, and the proofs that compare two of its calls. None of this is
// compiled.

part of aim

spec fn is_likeliest(
  choice: Choice,
  profile: Profile,
  layout: Layout,
  screen: Screen?,
  point: Point,
  hand: Hand,
  hint: [Text],
) -> Bool {
  contenders = layout.contenders(point)
  plain = scoring.costs(profile, layout, screen, contenders, point, hand)
  if hint.is_empty() {
    return favors_lowest_cost(choice, contenders, plain, none, point)
  }

  pinned = if profile.has_learned_of(hand) { none } else { scoring.topmost(contenders, point) }
  favors_lowest_cost(choice, contenders, scoring.with_hint(plain, contenders, hint), pinned, point)
}

// Each target and zone has learned from each held tap that was due to teach it, once, and those are
// no longer held. A target with none due is exactly as it was.
spec fn Learner.learned_just_what_was_due(self, before: Learner, now: Duration) -> Bool {
  lessons = before.history.lessons_due(now)
  @profile.has_averaged_in(before.profile, lessons, @settings.memory)
    and @profile.has_taught_zones(before.profile, lessons, @settings.memory)
    and @history.has_dropped_what_was_due(before.history, now)
    and every key: Key {
      @profile.has_gained(before.profile, key, before.history.due_for(key, now))
    }
}

// With no hint, the whole answer comes from the plain costs.
pub proof fn empty_hint_changes_nothing(learner: Learner, point: Point, hand: Hand) {
  spec contenders = learner.layout.contenders(point)
  spec plain =
    scoring.costs(learner.profile, learner.layout, learner.screen, contenders, point, hand)

  claim identical(
    learner.choose(point, hand, []),
    decide(contenders, plain, none, point, learner.settings.close_ratio),
  )
}

// If a tap would select a target, it still does once that target's id is added to the hint.
pub proof fn expecting_keeps_tap(
  learner: Learner,
  point: Point,
  hand: Hand,
  hint: [Text],
  wider: [Text],
  id: Text,
) {
  require wider.has(id) and every other in hint { wider.has(other) }
  require every other in wider { other == id or hint.has(other) }

  claim if learner.choose(point, hand, hint).selected?.id == id {
    learner.choose(point, hand, wider).selected?.id == id
  }

  contenders = learner.layout.contenders(point)
  plain = scoring.costs(learner.profile, learner.layout, learner.screen, contenders, point, hand)
  before = scoring.with_hint(plain, contenders, hint)
  after = scoring.with_hint(plain, contenders, wider)
  pinned = if learner.profile.has_learned_of(hand) {
    none
  } else {
    scoring.topmost(contenders, point)
  }

  first = learner.choose(point, hand, hint)
  second = learner.choose(point, hand, wider)
  prove if hint.is_empty() and pinned is some(top) { choice.is_first_lowest(plain, top) }
  if choice.cheapest(before) is some(at) and contenders[at].target.id == id {
    scoring.expecting_favors(plain, contenders, hint, wider, at)

    // So the target still costs least.
    choice.lowest_stays_lowest(before, after, at)
  }

  choice.winner_stays(first, second, learner.layout, before, after, pinned, point, id)
}
