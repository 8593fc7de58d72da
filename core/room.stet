// Terms for claims about how harmonics take their parts of the limit. They're served in groups, and
// one after another within a group.

import ./harmonic { Harmonic }

// Each entry of `sizes` is what a harmonic takes, or none if it isn't in the group.
pub spec fn room_after(room: F64, sizes: [F64?]) -> F64 {
  claim if not (room < 0.0) { not (result < 0.0) }

  last = sizes.last() else return room
  left = room_after(room, sizes[..sizes.size - 1])
  if last is some(size) { max(0.0, left - size) } else { left }
}

pub spec fn size_if(is_in_group: Bool, harmonic: Harmonic) -> F64? {
  if is_in_group { harmonic.correction.size() } else { none }
}

pub spec fn frozen_sizes(harmonics: [Harmonic]) -> [F64?] {
  harmonics.map(harmonic => size_if(harmonic.stage is :frozen, harmonic))
}

pub spec fn freezing_sizes(before: [Harmonic], after: [Harmonic]) -> [F64?] {
  range_list(0, min(before.size, after.size))
    .map(i => size_if(freezes(before[i], after[i]), after[i]))
}

pub spec fn freezes(before: Harmonic, after: Harmonic) -> Bool {
  before.stage is not :frozen and after.stage is :frozen
}

// Each harmonic that freezes gets its best correction. That's only cut if it doesn't fit what's
// left of the room by those that freeze ahead of it.
pub spec fn freeze_at_best(before: [Harmonic], after: [Harmonic], room: F64) -> Bool {
  sizes = freezing_sizes(before, after)
  after.size == before.size and every i, harmonic in after {
    if freezes(before[i], harmonic) { harmonic.is_at_best(room_after(room, sizes[..i])) }
  }
}

pub spec fn trial_sizes(harmonics: [Harmonic]) -> [F64?] {
  harmonics.map(harmonic => size_if(harmonic.stage is :in_trial(_), harmonic))
}

pub spec fn cancelling_sizes(harmonics: [Harmonic]) -> [F64?] {
  harmonics.map(harmonic => size_if(harmonic.stage is :cancelling, harmonic))
}

// No harmonic takes more than those ahead of it have left.
pub spec fn each_fits(room: F64, sizes: [F64?]) -> Bool {
  every i in 0..sizes.size {
    if sizes[i] is some(size) { not (size > room_after(room, sizes[..i])) }
  }
}

// Those that were frozen already keep what they had. Then come those that freeze, then trials, and
// then those that are cancelling.
pub spec fn fit_limit(before: [Harmonic], after: [Harmonic], limit: F64) -> Bool {
  for_freezing = room_after(limit, frozen_sizes(before))
  for_trials = room_after(for_freezing, freezing_sizes(before, after))
  for_cancelling = room_after(for_trials, trial_sizes(after))
  each_fits(for_freezing, freezing_sizes(before, after))
    and each_fits(for_trials, trial_sizes(after))
    and each_fits(for_cancelling, cancelling_sizes(after))
}

// Frozen harmonics come first, then trials, and then those that are cancelling.
pub spec fn fit_lower_limit(harmonics: [Harmonic], limit: F64) -> Bool {
  for_trials = room_after(limit, frozen_sizes(harmonics))
  for_cancelling = room_after(for_trials, trial_sizes(harmonics))
  each_fits(limit, frozen_sizes(harmonics))
    and each_fits(for_trials, trial_sizes(harmonics))
    and each_fits(for_cancelling, cancelling_sizes(harmonics))
}
