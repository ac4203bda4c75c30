fn summary(values: [F64]) -> Moments {
  var moments = Moments {}
  for value in values { moments = moments.merged(Moments.of_one(value)) }
  moments
}

test "merging two summaries gives the mean and variance of all the numbers" (a: [i8], b: [i8]) {
  values = a.map(n => F64(n)) + b.map(n => F64(n))
  merged = summary(values[..a.size]).merged(summary(values[a.size..]))
  expect merged.weight == F64(values.size)
  if values.is_empty() { return }

  mean = values.sum() / F64(values.size)
  variance = values.sum(value => (value - mean).powi(2)) / F64(values.size)
  expect merged.mean.is_near(mean, 1e-9) and merged.variance.is_near(variance, 1e-7)
}
