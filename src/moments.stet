// A summary of some weighted numbers, which can be merged with another without keeping the numbers.

pub data Moments { weight: F64 = 0.0, mean: F64 = 0.0, variance: F64 = 0.0 }

pub fn Moments.of_one(value: F64) -> Moments { Moments { weight: 1.0, mean: value } }

pub fn Moments.merged(self, other: Moments) -> Moments {
  weight = @weight + other.weight
  if weight == 0.0 { return Moments {} }

  ours = @weight / weight
  theirs = other.weight / weight
  apart = other.mean - @mean
  Moments {
    weight,
    mean: @mean + theirs * apart,
    variance: ours * @variance + theirs * other.variance + ours * theirs * apart * apart,
  }
}

// The same numbers, counting for no more than this in a merge.
pub fn Moments.capped(self, max_weight: F64) -> Moments {
  Moments { ..self, weight: min(@weight, max_weight) }
}
