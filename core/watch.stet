// Watches a harmonic's error for signs that it keeps getting worse.

// To count as a change, the error has to move by this many times the noise, and by this part of
// its size.
const noise_margin = 3.0
const relative_margin = 0.02

pub type Watch {
  // The size of the error when it last clearly changed. Comparing with that, and not with the
  // latest size, catches an error that creeps up.
  level: F64 = 0.0,
  // How many times it has worsened since it last recovered.
  pub readonly strikes: Size = 0,
  // Whether the last clear change was a rise.
  has_risen: Bool = false,
  // The level before the first of those strikes to follow a step that should clearly have helped.
  backfired_from: F64? = none,
}

pub fn Watch.new(level: F64) -> Watch { Watch { level } }

// `expected` is the change in size that the latest step should have made. An error that's no larger
// than `harmless` never counts as worsening.
pub fn Watch.observe(edit self, size: F64, noise: F64, expected: F64, harmless: F64) {
  // A harmonic that gave up some of the limit to another is meant to get worse.
  if expected > 0.0 { @level += expected }

  margin = noise_margin * noise + relative_margin * @level
  if size <= harmless {
    self = Watch.new(size)
  } else if size < @level - margin {
    @fall_to(size, margin)
  } else if size > @level + margin {
    if expected < -noise_margin * noise and @backfired_from is none { @backfired_from = @level }
    @level = size
    @has_risen = true
    @strikes += 1
  } else if @has_risen and @backfired_from is not none {
    // A runaway stops growing when it reaches the limit, and mustn't be left there.
    @strikes += 1
  }
}

// An error that swings up and down against the limit falls every other time. So after a step has
// backfired, the error has only recovered once it's better than before that step.
fn Watch.fall_to(edit self, size: F64, margin: F64) {
  if @backfired_from is some(before) and size >= before - margin {
    @level = size
    @has_risen = false
  } else {
    self = Watch.new(size)
  }
}
