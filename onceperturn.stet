// Cancels disturbances that repeat with a shaft's angle. Make a Canceller, pass each sample to
// `update`, and add the correction that it returns to the machine's drive. This file has the
// public calls, and canceller/ has their workings.

pub module

part canceller/measuring, canceller/reports, canceller/terms, canceller/turns

// A panic would stop a control loop, so a release has to prove each index, sum and conversion.
must only panic explicitly

import math { tau }
import ./core/average { Average }
import ./core/band { Band, SmallCuts, are_over_limit, sum_of_waves }
import ./core/counter { Counter, Counts, Move }
import ./core/harmonic { Harmonic }
import ./core/lap { Lap, Turn }
import ./core/mark { Mark }
import ./core/phasor
import ./core/save { Save, SavedBand, SavedHarmonic }
import ./core/settings
import ./core/settling { Settling }
import ./core/spectrum { Spectrum }
import ./core/speeds

pub type Settings = settings.Settings
pub type InvalidSetting = settings.InvalidSetting
pub type Phasor = phasor.Phasor
pub type Flaw = lap.Flaw
pub type Zero = save.Zero
pub type InvalidSave = save.InvalidSave

// What became of a turn.
pub type TurnUse =
  | measured
  | settling  // The machine was still settling after a change of correction or of band.
  | skipped(Flaw)
  | bad_error         // An error was NaN or infinite, or a harmonic was too large to square.
  | waiting_for_mark  // A restored canceller can't place its corrections until `mark` is called.

// The time since the last sample was negative or not finite.
pub data InvalidTime { seconds: F64 }

InvalidTime is Shown {
  fn text(self) -> Text { "the time between two samples can't be {@seconds} seconds" }
}

// The mark was given before any sample, so there was no reading to place it by.
pub data NoSample {}

NoSample is Shown {
  fn text(self) -> Text { "the mark can't be given before the first sample" }
}

pub type Status =
  | learning  // Its response isn't known yet.
  | cancelling
  | limited  // It's being cancelled, but the limit has no room for all the correction it needs.
  | frozen  // It kept worsening or it stalled, so it's held at its best earlier correction.
  | unresponsive  // Its trials made no difference that showed above the noise, so it's left alone.

// How one harmonic is doing in one speed band.
pub data Report {
  harmonic: Int,
  status: Status,
  // The error that was left at the latest measurement, or none before the first.
  remaining: Phasor?,
  correction: Phasor,
  // The change in the error for each unit of correction, once a trial has shown it.
  response: Phasor?,
}

pub type Canceller {
  internal readonly settings: Settings,
  // This is none until the first sample.
  internal readonly counter: Counter? = none,
  internal readonly lap: Lap,
  spectrum: Spectrum,
  internal readonly settling: Settling,
  averages: List<Average>,
  small_cuts: SmallCuts,
  internal readonly bands: List<Band>,
  current: Size = 0,
  internal readonly index_mark: Mark = :unknown,
  // A restored canceller gives no correction, and learns nothing, until it knows what to apply.
  internal readonly is_waiting: Bool = false,
  // The mean speed of the latest whole turn, in turns per second. It's negative going backward.
  // It doesn't follow changes that are too small for the counter and the samples to show.
  pub readonly speed: F64? = none,
  // What became of the latest turn. If nothing is being learned, this says why.
  pub readonly last_turn: TurnUse? = none,
}
  claim @settings.is_valid()

  // Each part works to the settings, and only the limit ever changes.
  claim if @counter is some(counter) {
    counter.size == @settings.counter_size and counter.counts_per_turn == @settings.counts_per_turn
  }

  claim @current < @bands.size == speeds.band_count(@settings.band_edges)
  claim 0 < @averages.size == @settings.harmonics.size
  claim @small_cuts.earlier_corrections.size == @settings.harmonics.size
  claim every average in @averages { average.count == @averages[0].count }
  claim every band in @bands { band.harmonics.size == @settings.harmonics.size }
  claim @spectrum.has_orders(@settings.harmonics)
  claim @lap.counts_per_turn == @spectrum.counts_per_turn == @settings.counts_per_turn
  claim every order in @settings.harmonics {
    @lap.min_samples >= order * @settings.samples_per_cycle
  }

  claim every method except [set_limit] { identical(@settings, old @settings) }

  // No correction is given while the mark is awaited, and only `mark` changes what's known of it.
  claim if @index_mark is :awaited(_) { @is_waiting }
  claim every method except [mark] { identical(@index_mark, old @index_mark) }

  // Only a sample shows the speed or ends the wait.
  claim every pub method except [update] {
    @is_waiting == old @is_waiting and identical(@speed, old @speed)
  }

  // The band in use is one for the speed of the latest whole turn.
  claim if @speed is some(speed) { speeds.reaches(@settings.band_edges, @current, speed) }

  // A measurement never mixes two bands, or two corrections that differ by more than small cuts.
  // After any other change, the turns so far are dropped, and the wait starts again.
  claim every pub method except [set_limit] { @goes_on_from(old self) or @has_restarted() }

  // No limit costs a frozen harmonic its best correction.
  claim every pub method except [thaw, mark] { are_frozen_kept(@bands, old @bands) }

  // Only a sample moves the shaft.
  claim every method except [update] { identical(@counter, old @counter) }
  claim every method except [update, take_sample] { identical(@lap, old @lap) }

pub fn Canceller.new(take chosen: Settings) -> Canceller fails InvalidSetting {
  claim never panics
  claim succeeds == (old chosen).is_valid()
  claim if succeeds { result.is_unused(old chosen) and not result.is_waiting }

  chosen.check()
  Canceller {
    lap: Lap.new(chosen.counts_per_turn, settings.min_samples(chosen)),
    spectrum: Spectrum.new(chosen.counts_per_turn, chosen.harmonics.map(order => order)),
    settling: Settling.new(chosen),
    averages: List.filled(chosen.harmonics.size, Average.new()),
    small_cuts: SmallCuts.new(chosen.harmonics.size),
    bands: List.filled(speeds.band_count(chosen.band_edges), Band.new(chosen.harmonics.size)),
    settings: chosen,
  }
}

// Makes a canceller that carries on from a text that `save` returned, with these settings. It gives
// no correction until a whole turn has shown the speed and, if the zero is marked, until the mark
// is given.
pub fn Canceller.restore(take chosen: Settings, text: Str, zero: Zero) -> Canceller
    fails InvalidSetting | InvalidSave {
  claim never panics
  claim if not (old chosen).is_valid() { fails InvalidSetting }
  claim if succeeds { result.is_unused(old chosen) and result.is_waiting }
  claim if succeeds and zero is :marked { result.index_mark is :awaited(_) }

  var canceller = Canceller.new(chosen)
  saved = Save.read(text)
  for i, edit band in canceller.bands {
    span = speeds.span_of(canceller.settings.band_edges, i)
    harmonics = saved.recall(span, canceller.settings.harmonics, zero)
    band = Band.restore(harmonics, canceller.settings)
  }

  canceller.index_mark = saved.mark_for(zero)
  canceller.is_waiting = true
  canceller
}

// Takes a sample: the counter's reading, the error, and the time since the sample before. The
// counter must have moved by less than half its size in that time. Returns the correction for the
// shaft's angle, which has to be applied, since what's learned depends on it.
pub fn Canceller.update(edit self, count: Int, error: F64, seconds: F64) -> F64 fails InvalidTime {
  claim fails == not (0.0 <= seconds < F64.infinity())
  claim if fails {
    identical(self, old self)
  } else {
    -@settings.limit <= result <= @settings.limit and identical(result, @correction_for(@angle()))
  }

  claim if succeeds {
    @counter is some(now) and now.reading == count.floor_mod(now.size)
  }

  claim if succeeds and old @counter is some(before) {
    @counter is some(now) and now.follows(before)
  }

  claim if succeeds and old @counter is none {
    @position() == count.floor_mod(@settings.counts_per_turn)
  }

  claim if succeeds {
    to = @position() - (old self).turns() * @settings.counts_per_turn
    @lap.follows(old @lap, to)
      and @waits_rightly(old self, (old @lap).is_crossed_by(to), @turns() != (old self).turns())
  }

  claim @changes_only_band_in_use(old self, @has_completed_turn(old self))
  claim @measures_only(old self, @has_completed_turn(old self))

  // The correction only changes, and the wait only ends, as the shaft passes angle zero.
  claim if @turns() == (old self).turns() {
    @has_correction_of(old self) and @settling.is_over == (old @settling).is_over
  }

  claim never allocates

  if not (seconds >= 0.0 and seconds.is_finite()) { fail InvalidTime { seconds } }

  if @counter is none {
    @counter = Counter.new(@settings.counter_size, @settings.counts_per_turn, count)
  }

  edit counter = @counter else panic("the counter was just made")
  move = counter.advance(count)
  @take_sample(move, error, seconds)
  @correction_at(@angle())
}

// Takes the counter's reading that was latched at the index mark. It must be less than half the
// counter's size from the latest sample. Only the first mark counts.
pub fn Canceller.mark(edit self, count: Int) fails NoSample {
  claim fails == (@counter is none)
  claim if fails or old @index_mark is :given(_) { identical(self, old self) }
  claim if @counter is some(counter) and old @index_mark is not :given(_) {
    offset = (counter.offset + counter.short_way_to(count)).floor_mod(counter.counts_per_turn)
    @index_mark is :given(place) and identical(place, F64(offset) / F64(counter.counts_per_turn))
  }

  // All that it changes besides is the timings that were waiting for it.
  claim identical(self, Canceller { ..old self, index_mark: @index_mark, bands: @bands })
  claim if old @index_mark is :awaited(saved) and @index_mark is :given(place) {
    every i, band in @bands {
      band.is_retiming_of((old @bands)[i], place - saved, @settings.harmonics)
    }
  } else {
    identical(@bands, old @bands)
  }

  claim never allocates

  counter = @counter else fail NoSample {}
  if @index_mark is :given(_) { return }

  place = F64(counter.offset_of(count)) / F64(counter.counts_per_turn)
  if @index_mark is :awaited(saved) {
    for edit band in @bands { band.retime(place - saved, @settings.harmonics) }
  }

  @index_mark = :given(place)
}

// Sets the limit for every speed. The band in use is cut at once if it doesn't fit, and any other
// as it comes into use. Extra room is taken up from the next step. The limit is refused just as it
// would be in the settings.
pub fn Canceller.set_limit(edit self, limit: F64) fails InvalidSetting {
  spec chosen = Settings { ..old @settings, limit }
  spec in_use = (old @bands)[old @current].harmonics
  claim succeeds == chosen.is_valid()
  claim if fails { identical(self, old self) } else { identical(@settings, chosen) }
  claim @current == old @current and @bands.size == old @bands.size
  claim if succeeds and not @is_waiting { @bands[@current].is_fitting_of(in_use, limit) }

  // A band that isn't in use loses nothing.
  claim every i, band in @bands {
    if i != @current or @is_waiting { identical(band, (old @bands)[i]) }
  }

  // Only a large cut interrupts the measurement, and then for the rest of this turn. Small ones add
  // up.
  spec is_cut = not (old @is_waiting) and are_over_limit(in_use, limit)
  spec uncut_size = (old self).size_as_measurement_began()
  claim if succeeds and is_cut and not (limit >= 0.95 * uncut_size) {
    @has_restarted() and not @settling.is_over
  } else if succeeds and is_cut {
    @has_averaged((old self).turns_averaged())
      and identical(@settling, old @settling)
      and identical(@small_cuts.size_before, uncut_size)
  } else {
    identical(self, Canceller { ..old self, settings: @settings, bands: @bands })
  }

  claim never allocates

  @settings.check_limit(limit)
  @settings.limit = limit
  if not @is_waiting and @bands[@current].exceeds(limit) { @cut_band_in_use() }
}

// The limit that's in force.
pub fn Canceller.limit(self) -> F64 { @settings.limit }

// The correction for any angle, in radians, in the present speed band.
pub fn Canceller.correction_at(self, angle: F64) -> F64 {
  require angle.is_finite()
  claim -@settings.limit <= result <= @settings.limit
  claim identical(result, @correction_for(angle))
  claim never allocates

  if @is_waiting { return 0.0 }

  total = @bands[@current].correction_at(angle.floor_mod(tau), @settings.harmonics)
  if total.is_nan() { panic("every correction is finite") }

  // The harmonics' sizes already fit the limit, so this only takes off rounding error.
  total.clamp(-@settings.limit, @settings.limit)
}

// The shaft's angle at the latest sample, in radians from 0 up to 2 pi.
pub fn Canceller.angle(self) -> F64 {
  claim identical(result, angle_of(@position(), @settings.counts_per_turn))
  claim result.is_finite()

  tau * F64(@counter?.offset else 0) / F64(@settings.counts_per_turn)
}

// How many times the shaft has passed angle zero going forward, less the times going backward.
pub fn Canceller.turns(self) -> Int {
  claim result == @position().floor_div(@settings.counts_per_turn)

  @counter?.turns else 0
}

// One report for each harmonic, in the order of the settings, for the present speed band.
pub fn Canceller.reports(self) -> List<Report> { @reports_of(@bands[@current]) }

// The same, for the band that holds a speed.
pub fn Canceller.reports_at(self, speed: F64) -> List<Report> {
  require not speed.is_nan()

  @reports_of(@bands[speeds.band_of(@settings.band_edges, speed)])
}

// Learns each frozen or unresponsive harmonic again, in every band, starting from no correction.
pub fn Canceller.thaw(edit self) {
  claim @current == old @current and @bands.size == old @bands.size
  claim every i, band in @bands { band.is_thaw_of((old @bands)[i]) }

  // Unless the band in use is left alone, the rest of this turn isn't measured either.
  claim (@has_averaged(0) and not @settling.is_over)
    or (@has_correction_of(old self)
      and identical(@averages, old @averages)
      and identical(@small_cuts, old @small_cuts)
      and identical(@settling, old @settling))

  var is_disturbed = false
  for i, edit band in @bands {
    invariant is_disturbed
      or identical(@bands[@current].harmonics, (old @bands)[@current].harmonics)

    if band.thaw() and i == @current { is_disturbed = true }
  }

  if is_disturbed { @restart_measurement(Settling.mid_turn(@settings)) }
}

// One line of plain text, which holds what every band has learned, and where the mark is.
pub fn Canceller.save(self) -> Text { @learned().line() }
