// Terms for claims about how harmonics take their parts of the limit. They're served in groups, and
// one after another within a group.

import ./harmonic { Harmonic }

// Each entry of `sizes` is what a harmonic takes, or none if it isn't in the group.
pub spec fn room_after(room: F64, sizes: [F64?]) -> F64 {
  claim if not (room < 0.0) { not (result < 0.0) }

  last = sizes.last() else return room
  left = room_after(room, sizes[..sizes.size - 1])
  if last is some(size) { max(0.0, left - size) } else { left }
}

pub spec fn size_if(is_in_group: Bool, harmonic: Harmonic) -> F64? {
  if is_in_group { harmonic.correction.size() } else { none }
}

pub spec fn frozen_sizes(harmonics: [Harmonic]) -> [F64?] {
  harmonics.map(harmonic => size_if(harmonic.stage is :frozen, harmonic))
}

pub spec fn frozen_gains(before: [Harmonic], after: [Harmonic]) -> [F64?] {
  range_list(0, min(before.size, after.size)).map(i => frozen_gain(before[i], after[i]))
}

// How much more a harmonic holds, if it's frozen, than it did as a frozen one before.
pub spec fn frozen_gain(before: Harmonic, after: Harmonic) -> F64? {
  held = if before.stage is :frozen { before.correction.size() } else { 0.0 }
  if after.stage is :frozen { after.correction.size() - held } else { none }
}

// Each frozen harmonic gets its best correction. That's only cut if it doesn't fit what's left of
// the room by those ahead of it.
pub spec fn are_frozen_served(
  before: [Harmonic],
  after: [Harmonic],
  room: F64,
  limit: F64,
) -> Bool {
  gains = frozen_gains(before, after)
  after.size == before.size and every i, harmonic in after {
    if harmonic.stage is :frozen {
      harmonic.is_served(before[i], room_after(room, gains[..i]), limit)
    }
  }
}

pub spec fn trial_sizes(harmonics: [Harmonic]) -> [F64?] {
  harmonics.map(harmonic => size_if(harmonic.stage is :in_trial(_), harmonic))
}

pub spec fn cancelling_sizes(harmonics: [Harmonic]) -> [F64?] {
  harmonics.map(harmonic => size_if(harmonic.stage is :cancelling, harmonic))
}

// No harmonic takes more than those ahead of it have left.
pub spec fn each_fits(room: F64, sizes: [F64?]) -> Bool {
  every i in 0..sizes.size {
    if sizes[i] is some(size) { not (size > room_after(room, sizes[..i])) }
  }
}

// Trials come after what frozen harmonics held and have gained, and then those that are cancelling.
pub spec fn are_within_limit_after_step(before: [Harmonic], after: [Harmonic], limit: F64) -> Bool {
  for_frozen = room_after(limit, frozen_sizes(before))
  for_trials = room_after(for_frozen, frozen_gains(before, after))
  for_cancelling = room_after(for_trials, trial_sizes(after))
  each_fits(for_trials, trial_sizes(after)) and each_fits(for_cancelling, cancelling_sizes(after))
}

// Frozen harmonics come first, then trials, and then those that are cancelling.
pub spec fn are_within_limit_after_cut(harmonics: [Harmonic], limit: F64) -> Bool {
  for_trials = room_after(limit, frozen_sizes(harmonics))
  for_cancelling = room_after(for_trials, trial_sizes(harmonics))
  each_fits(limit, frozen_sizes(harmonics))
    and each_fits(for_trials, trial_sizes(harmonics))
    and each_fits(for_cancelling, cancelling_sizes(harmonics))
}
