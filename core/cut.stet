// Cuts a band's corrections when they don't fit the limit. Every cut shrinks them in the same way,
// but what follows depends on whether it's small or large.
//
// A cut is small if it leaves at least 95% of what the sizes added up to as the measurement began.
// The measurement then goes on, and is taken to be of the mean correction.
//
// Any other cut is large, and so is that of a band that's restored or comes into use. The
// measurement then starts again, and the next error may be excused.

part of band

// Corrections that were too large for the limit now fit it, and any others are as they were.
pub spec fn Band.is_fitting_of(self, before: [Harmonic], limit: F64) -> Bool {
  @harmonics.size == before.size
    and if exceed(before, limit) {
      fit_lower_limit(@harmonics, limit) and @keeps_learning_of(before)
    } else {
      identical(@harmonics, before)
    }
}

spec fn Band.keeps_learning_of(self, before: [Harmonic]) -> Bool {
  @harmonics.size == before.size
    and every i, harmonic in @harmonics { keeps_learning(before[i], harmonic) }
}

pub spec fn exceed(harmonics: [Harmonic], limit: F64) -> Bool {
  total_size(harmonics) > limit * (1.0 + 1e-12)
}

pub fn Band.exceeds(self, limit: F64) -> Bool {
  claim result == exceed(@harmonics, limit)

  total_size(@harmonics) > limit * (1.0 + rounding)
}

pub fn total_size(harmonics: [Harmonic]) -> F64 {
  harmonics.sum(harmonic => harmonic.correction.size())
}

// Makes a large cut if the corrections don't fit the limit.
pub fn Band.fit(edit self, settings: Settings) {
  proved require settings.limit > 0.0
  claim @is_fitting_of(old @harmonics, settings.limit)

  if @exceeds(settings.limit) { @make_large_cut(settings) }
}

pub fn Band.make_large_cut(edit self, settings: Settings) {
  proved require settings.limit > 0.0
  claim @keeps_learning_of(old @harmonics) and fit_lower_limit(@harmonics, settings.limit)

  has_given_way = @shrink_to(settings.limit, settings.trial)
  if has_given_way {
    for edit harmonic in @harmonics { harmonic.note_large_cut() }
  }
}

pub fn Band.make_small_cut(edit self, settings: Settings) {
  proved require settings.limit > 0.0
  claim @keeps_learning_of(old @harmonics) and fit_lower_limit(@harmonics, settings.limit)

  _ = @shrink_to(settings.limit, settings.trial)
  for edit harmonic in @harmonics { harmonic.note_small_cut() }
}

// Frozen harmonics are served first, in order, and then trials. Those that are cancelling are
// scaled down together, and this returns whether they had to be.
fn Band.shrink_to(edit self, limit: F64, trial: F64) -> Bool {
  proved require limit > 0.0
  claim @keeps_learning_of(old @harmonics) and fit_lower_limit(@harmonics, limit)

  var room = @cut_frozen(limit)
  spec served = self
  room = @inject_trials(trial, room)
  total = @harmonics.sum(harmonic => {
    if harmonic.stage is :cancelling { harmonic.correction.size() } else { 0.0 }
  })

  @give_way(if total > room { room / total } else { 1.0 }, room)
  prove identical(frozen_sizes(@harmonics), frozen_sizes(served.harmonics))
  total > room
}

// Returns the room that the frozen harmonics leave.
fn Band.cut_frozen(edit self, limit: F64) -> F64 {
  proved require limit > 0.0
  claim @keeps_learning_of(old @harmonics) and each_fits(limit, frozen_sizes(@harmonics))
  claim identical(result, room_after(limit, frozen_sizes(@harmonics)))

  var left = limit
  spec var sizes: [F64?] = []
  for i, edit harmonic in @harmonics {
    invariant sizes.size == i
      and identical(left, room_after(limit, sizes))
      and each_fits(limit, sizes)

    if harmonic.stage is :frozen {
      harmonic.cut_frozen(left)
      left = room_beside(harmonic, left)
    }

    spec sizes = sizes + [size_if(harmonic.stage is :frozen, harmonic)]
  }

  prove identical(sizes, frozen_sizes(@harmonics))
  left
}
