// Counts the times that a harmonic's error has clearly risen. worsening.stet says what's excused.

import json { Json }

// To count as a change, the error has to move by this many times the noise, and by this part of
// its size.
pub const noise_margin = 3.0
const relative_margin = 0.02

// Steps that have promised a fall of this many times that margin should have shown one.
const overdue_ratio = 4.0

// An error that was measured after a step.
pub data Reading {
  size: F64,
  noise: F64,
  // The change in size that the step should have made, and the step as a part of the correction.
  expected: F64,
  stride: F64,
}

// How much of a change in the error isn't held against the step.
pub data Allowance {
  // A rise that the step was meant to make, if it's above 0. It's allowed until it shows.
  meant: F64,
  // A rise that something else may have made. Only this error is allowed it.
  possible: F64,
  // A runaway's error falls with the limit, where it should rise, and that's no recovery.
  is_fall_suspect: Bool,
}

pub type Watch {
  latest: F64 = 0.0,
  // The size of the error when it last clearly changed. Comparing with that, and not with the
  // latest size, catches an error that creeps up.
  level: F64 = 0.0,
  // How many times it has worsened since it last recovered.
  pub readonly strikes: Size = 0,
  // Whether the last clear change was a rise.
  has_risen: Bool = false,
  // The level before the first of those strikes that a step was to blame for.
  backfired_from: F64? = none,
  // The fall that steps have clearly promised since the last clear change.
  overdue: F64 = 0.0,
  // Whether a large cut has shrunk the correction since the latest error.
  pub readonly had_large_cut: Bool = false,
}
  claim @strikes > 0 or @backfired_from is none

// Saves keep the name that they were first written with.
pub Watch is Json { had_large_cut as "is_cut" }

pub fn Watch.new(level: F64) -> Watch { Watch { latest: level, level } }

// A clear rise is a strike, and a smaller one doesn't raise the level that the next is judged from.
pub spec fn Watch.excuses_nothing(self, before: Watch, size: F64, noise: F64) -> Bool {
  is_clear_rise = size > before.level + (3.0 * noise + 0.02 * before.level)
  if noise >= 0.0 and before.level >= 0.0 {
    @strikes == before.strikes + 1 or (not is_clear_rise and @level <= before.level)
  }
}

pub fn Watch.observe(edit self, reading: Reading, allowance: Allowance) {
  spec allowed = old @level + allowance.possible
  spec is_clear_rise = reading.size > allowed + (3.0 * reading.noise + 0.02 * allowed)
  spec is_sane = reading.noise >= 0.0 and old @level >= 0.0 and allowance.possible >= 0.0

  // A clear rise that no step meant is always a strike, and nothing is ever more than one.
  claim if is_sane and allowance.meant <= 0.0 and is_clear_rise { @strikes == old @strikes + 1 }
  claim @strikes <= old @strikes + 1
  claim if allowance.possible == 0.0 and allowance.meant <= 0.0 and not allowance.is_fall_suspect {
    @excuses_nothing(old self, reading.size, reading.noise)
  }

  // An error that's lost in the noise says nothing against the correction.
  claim if is_sane and reading.size <= 3.0 * reading.noise { @strikes <= old @strikes }

  // The first strike takes a rise.
  claim if is_sane and old @strikes == 0 and reading.size <= allowed { @strikes == 0 }

  @had_large_cut = false
  @allow_for(reading, allowance)
  @count(reading)
}

// Moves the level that the reading is about to be judged from.
fn Watch.allow_for(edit self, reading: Reading, allowance: Allowance) {
  Reading { size, noise, .. } = reading
  explained = min(size, @level + allowance.possible)
  if allowance.meant > 0.0 { @level += allowance.meant }
  if explained > @level { @level = explained }

  is_still_high = @backfired_from is some(before) and size >= before and size > noise_margin * noise
  if allowance.is_fall_suspect and is_still_high { @level = min(@level, size) }
}

fn Watch.count(edit self, reading: Reading) {
  Reading { size, noise, expected, stride } = reading

  // If the response has grown, a step can promise next to nothing and still do harm. So after one
  // strike, any sizable step that was meant to help can be to blame.
  was_promised = expected < -noise_margin * noise
  is_suspect = @strikes > 0 and expected < 0.0 and stride > relative_margin
  has_backfired = size > @latest and (was_promised or is_suspect)
  @latest = size

  margin = @margin(noise)
  if size < @level - margin {
    @fall_to(size, margin)
  } else if size > @level + margin {
    @strikes += 1
    if has_backfired and @backfired_from is none { @backfired_from = @level }
    @move_to(size, has_risen: true)
  } else if @backfired_from is not none and size > noise_margin * noise {
    // A runaway stops growing when it reaches the limit, and mustn't be left there. Nor must one
    // that drops back a little, and then circles at that height.
    if @has_risen or @overdue > overdue_ratio * margin { @strikes += 1 }
    if was_promised { @overdue -= expected }
  }
}

pub fn Watch.note_large_cut(edit self) { @had_large_cut = true }

// Takes an error that a large cut was expected to raise, as the level that later ones are judged
// from. If it didn't rise, less correction did no harm, so a runaway is still at its height.
pub fn Watch.observe_after_large_cut(edit self, size: F64, noise: F64) {
  claim @strikes == old @strikes and not @had_large_cut

  @move_to(size, has_risen: @has_risen and size <= @level + @margin(noise))
  @latest = size
  @had_large_cut = false
}

fn Watch.margin(self, noise: F64) -> F64 { noise_margin * noise + relative_margin * @level }

// An error that swings up and down against the limit falls every other time. So after a step has
// backfired, the error has only recovered once it's better than before that step.
fn Watch.fall_to(edit self, size: F64, margin: F64) {
  if @backfired_from is some(before) and size >= before - margin {
    @move_to(size, has_risen: false)
  } else {
    self = Watch.new(size)
  }
}

fn Watch.move_to(edit self, size: F64, has_risen: Bool) {
  @level = size
  @has_risen = has_risen
  @overdue = 0.0
}
