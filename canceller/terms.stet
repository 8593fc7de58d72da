// The terms that the canceller's claims are written in. None of this is built.

part of onceperturn

internal spec fn Canceller.is_unused(self, chosen: Settings) -> Bool {
  identical(@settings, chosen)
    and @counter is none
    and @speed is none
    and @has_averaged(0)
    and @lap.entered is none
    and @lap.samples == 0
}

spec fn Canceller.correction_for(self, angle: F64) -> F64 {
  if @is_waiting { return 0.0 }

  sum = sum_of_waves(@bands[@current].harmonics, @settings.harmonics, angle.floor_mod(tau))
  sum.clamp(-@settings.limit, @settings.limit)
}

// How many counts the shaft is from the start of the turn that it was first read in.
internal spec fn Canceller.position(self) -> Int { @counter?.position() else 0 }

internal spec fn angle_of(position: Int, counts_per_turn: Counts) -> F64 {
  tau * F64(position.floor_mod(counts_per_turn)) / F64(counts_per_turn)
}

spec fn are_frozen_kept(bands: [Band], before: [Band]) -> Bool {
  bands.size == before.size and every i, band in bands { band.keeps_frozen(before[i]) }
}

// Whether the sample since `before` ended a turn that the shaft went right through, with enough
// samples.
internal spec fn Canceller.has_completed_turn(self, before: Canceller) -> Bool {
  before.counter is some(counter)
    and before.lap.is_completed_by(counter.offset, @position() - before.position())
}

// The band in use can only learn at the end of a complete turn, and only if it stays in use. A band
// that's left drops its trials and runs of steps, and one that comes into use is fitted to the
// limit. Every other band stays exactly as it was.
spec fn Canceller.changes_only_band_in_use(self, before: Canceller, is_complete: Bool) -> Bool {
  @bands.size == before.bands.size and every i, band in @bands {
    if i == @current and @has_entered_band(before) {
      band.is_fitting_of(before.bands[i].harmonics, @settings.limit)
    } else if i != before.current {
      identical(band, before.bands[i])
    } else if i != @current {
      band.is_interruption_of(before.bands[i])
    } else {
      is_complete or identical(band, before.bands[i])
    }
  }
}

// No band is in use while a restored canceller waits.
spec fn Canceller.has_entered_band(self, before: Canceller) -> Bool {
  not @is_waiting and (before.is_waiting or @current != before.current)
}

// A turn is only averaged if it's complete and the wait was over, and the band in use only learns
// from the turn that makes up a whole measurement.
spec fn Canceller.measures_only(self, before: Canceller, is_complete: Bool) -> Bool {
  is_usable = is_complete and before.settling.is_over
  if @has_learned_since(before) {
    is_usable
      and before.has_averaged(@settings.turns_per_measurement - 1)
      and @has_averaged(0)
      and @bands[@current].has_learned_from(before.bands[@current], @settings)
  } else {
    @has_averaged(0)
      or identical(@averages, before.averages)
      or (is_usable and @has_averaged(before.turns_averaged() + 1))
  }
}

// Only a whole turn first shows the speed. The wait ends exactly when the shaft passes angle zero
// with the speed known and no mark awaited, and nothing is averaged or learned until it has.
spec fn Canceller.waits_rightly(self, before: Canceller, is_whole: Bool, has_passed: Bool) -> Bool {
  is_ready = has_passed and @speed is not none and @index_mark is not :awaited(_)
  (@speed is not none) == (before.speed is not none or is_whole)
    and @is_waiting == (before.is_waiting and not is_ready)
    and if before.is_waiting {
      not @has_learned_since(before) and @turns_averaged() <= before.turns_averaged()
    }
}

internal spec fn Canceller.has_learned_since(self, before: Canceller) -> Bool {
  @current == before.current
    and not @has_entered_band(before)
    and not identical(@bands[@current], before.bands[@current])
}

// Whether the same band is in use, and gives the same correction at every angle.
internal spec fn Canceller.has_correction_of(self, before: Canceller) -> Bool {
  @current == before.current
    and @is_waiting == before.is_waiting
    and (@is_waiting or @bands[@current].has_corrections_of(before.bands[@current]))
}

spec fn Canceller.goes_on_from(self, before: Canceller) -> Bool {
  @has_correction_of(before) and identical(@small_cuts, before.small_cuts)
}

internal spec fn Canceller.turns_averaged(self) -> Int { @averages[0].count }

spec fn Canceller.has_restarted(self) -> Bool {
  @has_averaged(0) and @settling.is_fresh(@settings) and @small_cuts.size_before is none
}

spec fn Canceller.has_averaged(self, turns: Int) -> Bool {
  every average in @averages { average.count == turns }
}

internal spec fn Canceller.size_as_measurement_began(self) -> F64 {
  @small_cuts.size_before_any(@bands[@current])
}
