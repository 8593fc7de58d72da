// Cuts a band's corrections when they don't fit the limit. Every cut shrinks them in the same way,
// but what follows depends on whether it's small or large.
//
// A cut is small if it leaves at least 95% of what the sizes added up to as the measurement began.
// The measurement then goes on, and is taken to be of the mean correction.
//
// Any other cut is large, and so is that of a band that's restored or comes into use. The
// measurement then starts again, and the next error may be excused.

part of band

const least_left_by_small_cuts = 0.95

// The small cuts that the measurement under way has gone on through.
pub type SmallCuts {
  // What the corrections' sizes added up to before the first of them.
  pub readonly size_before: F64? = none,
  // The part of the measurement that was made before the latest, and what each harmonic's
  // corrections until then add to its mean.
  pub readonly part_made: F64 = 0.0,
  pub readonly earlier_corrections: List<Phasor>,
}

pub fn SmallCuts.new(harmonic_count: Size) -> SmallCuts {
  SmallCuts { earlier_corrections: List.filled(harmonic_count, zero) }
}

pub fn SmallCuts.clear(edit self) {
  @size_before = none
  @part_made = 0.0
  for edit correction in @earlier_corrections { correction = zero }
}

// Whether a cut to this limit would be one more small one.
pub fn SmallCuts.has_room_for(self, band: Band, limit: F64) -> Bool {
  limit >= least_left_by_small_cuts * @size_before_any(band)
}

pub fn SmallCuts.size_before_any(self, band: Band) -> F64 {
  @size_before else total_size(band.harmonics)
}

// Takes the band just before a small cut, with this part of the measurement made.
pub fn SmallCuts.record(edit self, band: Band, part_made: F64) {
  proved require band.harmonics.size == @earlier_corrections.size

  @size_before = @size_before_any(band)

  // A turn that was skipped is made again, so the part can go back.
  if part_made <= @part_made { return }

  for i, edit earlier in @earlier_corrections {
    earlier = earlier.plus(band.harmonics[i].correction.scaled(part_made - @part_made))
  }

  @part_made = part_made
}

// The correction that the band's harmonic at this place was in effect measured with.
fn SmallCuts.mean_correction(self, index: Size, harmonic: Harmonic) -> Phasor {
  proved require index < @earlier_corrections.size

  if not harmonic.had_small_cut { return harmonic.correction }

  @earlier_corrections[index].plus(harmonic.correction.scaled(1.0 - @part_made))
}

// Corrections that were too large for the limit now fit it, and any others are as they were.
pub spec fn Band.is_fitting_of(self, before: [Harmonic], limit: F64) -> Bool {
  @harmonics.size == before.size
    and if are_over_limit(before, limit) {
      are_within_limit_after_cut(@harmonics, limit) and @keeps_learning_of(before)
    } else {
      identical(@harmonics, before)
    }
}

spec fn Band.keeps_learning_of(self, before: [Harmonic]) -> Bool {
  @harmonics.size == before.size
    and every i, harmonic in @harmonics { keeps_learning(before[i], harmonic) }
}

pub spec fn are_over_limit(harmonics: [Harmonic], limit: F64) -> Bool {
  total_size(harmonics) > limit * (1.0 + 1e-12)
}

pub fn Band.exceeds(self, limit: F64) -> Bool {
  claim result == are_over_limit(@harmonics, limit)

  total_size(@harmonics) > limit * (1.0 + limit_tolerance)
}

fn total_size(harmonics: [Harmonic]) -> F64 {
  harmonics.sum(harmonic => harmonic.correction.size())
}

// Makes a large cut if the corrections don't fit the limit.
pub fn Band.fit(edit self, settings: Settings) {
  proved require settings.limit > 0.0
  claim @is_fitting_of(old @harmonics, settings.limit)

  if @exceeds(settings.limit) { @make_large_cut(settings) }
}

pub fn Band.make_large_cut(edit self, settings: Settings) {
  proved require settings.limit > 0.0
  claim @keeps_learning_of(old @harmonics)
    and are_within_limit_after_cut(@harmonics, settings.limit)

  has_given_way = @shrink_to(settings.limit, settings.trial)
  if has_given_way {
    for edit harmonic in @harmonics { harmonic.note_large_cut() }
  }
}

pub fn Band.make_small_cut(edit self, settings: Settings) {
  proved require settings.limit > 0.0
  claim @keeps_learning_of(old @harmonics)
    and are_within_limit_after_cut(@harmonics, settings.limit)

  _ = @shrink_to(settings.limit, settings.trial)
  for edit harmonic in @harmonics { harmonic.note_small_cut() }
}

// Frozen harmonics are served first, in order, and then trials. Those that are cancelling are
// scaled down together, and this returns whether they had to be.
fn Band.shrink_to(edit self, limit: F64, trial: F64) -> Bool {
  proved require limit > 0.0
  claim @keeps_learning_of(old @harmonics) and are_within_limit_after_cut(@harmonics, limit)

  var room = @cut_frozen(limit)
  spec served = self
  room = @inject_trials(trial, room)
  total = @harmonics.sum(harmonic => {
    if harmonic.stage is :cancelling { harmonic.correction.size() } else { 0.0 }
  })

  @give_way(if total > room { room / total } else { 1.0 }, room)
  prove identical(frozen_sizes(@harmonics), frozen_sizes(served.harmonics))
  total > room
}

// Returns the room that the frozen harmonics leave.
fn Band.cut_frozen(edit self, limit: F64) -> F64 {
  proved require limit > 0.0
  claim @keeps_learning_of(old @harmonics) and each_fits(limit, frozen_sizes(@harmonics))
  claim identical(result, room_after(limit, frozen_sizes(@harmonics)))

  var left = limit
  spec var sizes: [F64?] = []
  for i, edit harmonic in @harmonics {
    invariant sizes.size == i
      and identical(left, room_after(limit, sizes))
      and each_fits(limit, sizes)

    if harmonic.stage is :frozen {
      harmonic.cut_frozen(left)
      left = room_beside(harmonic, left)
    }

    spec sizes = sizes + [size_if(harmonic.stage is :frozen, harmonic)]
  }

  prove identical(sizes, frozen_sizes(@harmonics))
  left
}
