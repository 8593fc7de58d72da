// Terms for claims about how harmonics take their parts of the limit. They're served in groups, and
// one after another within a group.

import ./harmonic { Harmonic }

// Each entry of `sizes` is what a harmonic takes, or none if it isn't in the group.
pub spec fn room_after(room: F64, sizes: [F64?]) -> F64 {
  last = sizes.last() else return room
  left = room_after(room, sizes[..sizes.size - 1])
  if last is some(size) { max(0.0, left - size) } else { left }
}

pub spec fn size_if(is_in_group: Bool, harmonic: Harmonic) -> F64? {
  if is_in_group { harmonic.correction.size() } else { none }
}

pub spec fn frozen_sizes(harmonics: [Harmonic]) -> [F64?] {
  harmonics.map(harmonic => size_if(harmonic.stage is :frozen, harmonic))
}

pub spec fn freezing_sizes(before: [Harmonic], after: [Harmonic]) -> [F64?] {
  range_list(0, min(before.size, after.size))
    .map(i => size_if(freezes(before[i], after[i]), after[i]))
}

pub spec fn freezes(before: Harmonic, after: Harmonic) -> Bool {
  before.stage is not :frozen and after.stage is :frozen
}

// Each harmonic that freezes gets its best correction. That's only cut if it doesn't fit what's
// left of the room by those that freeze ahead of it.
pub spec fn freeze_at_best(before: [Harmonic], after: [Harmonic], room: F64) -> Bool {
  sizes = freezing_sizes(before, after)
  after.size == before.size and every i, harmonic in after {
    if freezes(before[i], harmonic) { harmonic.is_at_best(room_after(room, sizes[..i])) }
  }
}
