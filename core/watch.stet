// Watches a harmonic's error for signs that it keeps getting worse.

// To count as a change, the error has to move by this many times the noise, and by this part of
// its size.
const noise_margin = 3.0
const relative_margin = 0.02

pub type Watch {
  // The size of the error when it last clearly changed. Comparing with that, and not with the
  // latest size, catches an error that creeps up.
  level: F64 = 0.0,
  // How many times it has worsened since it last improved.
  pub readonly strikes: Size = 0,
  // Whether one of those came after a step that should clearly have helped.
  has_backfired: Bool = false,
}

pub fn Watch.new(level: F64) -> Watch { Watch { level } }

// `expected` is the change in size that the latest step should have made. An error that's no larger
// than `harmless` never counts as worsening.
pub fn Watch.observe(edit self, size: F64, noise: F64, expected: F64, harmless: F64) {
  // A harmonic that gave up some of the limit to another is meant to get worse.
  if expected > 0.0 { @level += expected }

  margin = noise_margin * noise + relative_margin * @level
  if size <= harmless or size < @level - margin {
    self = Watch.new(size)
  } else if size > @level + margin {
    @level = size
    @strikes += 1
    if expected < -margin { @has_backfired = true }
  } else if @has_backfired {
    // A runaway stops growing when it reaches the limit, and mustn't be left there.
    @strikes += 1
  }
}
