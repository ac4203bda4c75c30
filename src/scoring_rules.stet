// The terms and lemmas for the claims about hints. None of this is compiled.

part of scoring

spec fn is_favored(contenders: [Place], hint: [Text], at: Int) -> Bool {
  0 <= at < contenders.size
    and hint.has(contenders[at].target.id)
    and any other in contenders { not hint.has(other.target.id) }
}

// Adding a place's id to a hint never raises its cost, and never lowers another's.
pub proof fn expecting_favors(
  plain: List<F64>,
  contenders: [Place],
  hint: [Text],
  wider: [Text],
  at: Size,
) {
  require plain.size == contenders.size and at < contenders.size and are_distinct(contenders)
  require wider.has(contenders[at].target.id) and every other in hint { wider.has(other) }
  require every other in wider { other == contenders[at].target.id or hint.has(other) }

  spec before = with_hint(plain, contenders, hint)
  spec after = with_hint(plain, contenders, wider)

  claim every other, cost in before {
    (cost.is_nan() and after[other].is_nan())
      or if other == at { after[other] <= cost } else { after[other] >= cost }
  }

  prove every other, place in contenders {
    if other != at { hint.has(place.target.id) == wider.has(place.target.id) }
  }

  prove if is_favored(contenders, hint, at) { is_favored(contenders, wider, at) }
  prove every other in 0..contenders.size {
    if other != at and is_favored(contenders, wider, other) { is_favored(contenders, hint, other) }
  }

  prove every cost in plain {
    if cost.is_nan() { (cost - (5.0).ln()).is_nan() } else { cost - (5.0).ln() <= cost }
  }
}
