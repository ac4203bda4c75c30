// Says how much of an edge a target has won back by its corrections. A rival's taps may all be
// misses that weren't undone. A correction can't unteach it those, so it outvotes them here.

import ./layout { Target }
import ./profile { Hand, Key, Profile, ZoneKey }
import ./screen { Screen }

// Every target gets some corrections, and a busy one gets more. So each of a rival's cancels this
// many, or a busy key would take back what a rare one needs from someone who misses steadily.
const rival_correction = 5.0

// It takes this many corrections to win a whole edge back, plus one for each of the rival's taps.
const corrections_to_win_back = 10.0

// The counts of one hand's taps that bear on a target. None of them comes from its neighbors.
pub type Tally {
  // How many of the target's own taps are remembered.
  pub readonly remembered_taps: F64,
  // How many taps have ever been corrected to it.
  corrections: Int,
  // The same for the zone that holds its middle, or 0 if there's no screen.
  zone_corrections: Int,
  is_one_off: Bool,
}

pub fn Tally.new(profile: Profile, screen: Screen?, target: Target, hand: Hand) -> Tally {
  own = profile.evidence_for(Key { target: target.id, hand })
  zone_corrections = screen.map(current => {
    zone = current.zone_at(target.bounds.midpoint())
    profile.zone_evidence(ZoneKey { zone, hand }).corrections
  })

  Tally {
    remembered_taps: min(own.x.weight, own.y.weight),
    corrections: own.corrections,
    zone_corrections: zone_corrections else 0,
    is_one_off: target.is_one_off,
  }
}

// How far its corrections have put its boundary with a rival back where it's drawn, from 0 to 1.
pub fn Tally.won_back_from(self, rival: Tally) -> F64 {
  votes = F64(@corrections_against(rival)) - rival_correction * F64(rival.corrections)
  (votes / (corrections_to_win_back + rival.remembered_taps)).clamp(0.0, 1.0)
}

// A one-off target's corrections are only stored in its zone, so it counts all of the zone's. But
// those can't take sides between two rows of a feed, so the rival has to have taps of its own.
fn Tally.corrections_against(self, rival: Tally) -> Int {
  counts_zone = @is_one_off and rival.remembered_taps > 0.0
  @corrections + if counts_zone { @zone_corrections } else { 0 }
}
