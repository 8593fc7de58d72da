// Cancels disturbances that repeat with a shaft's angle. Make a Canceller, pass each sample to
// `update`, and add the correction that it returns to the machine's drive.

pub module

import ./core/average { Average }
import ./core/counter { Counter }
import ./core/lap { Lap, Turn }
import ./core/phasor
import ./core/settings
import ./core/spectrum { Spectrum }

pub type Settings = settings.Settings
pub type InvalidSetting = settings.InvalidSetting
pub type Phasor = phasor.Phasor
pub type Flaw = lap.Flaw

// What became of a turn.
pub type TurnUse =
  | measured
  | skipped(Flaw)
  | bad_error  // One of its errors was NaN, infinite or too large to square.

// The time since the last sample was negative or not finite.
pub data InvalidTime { seconds: F64 }

InvalidTime is Shown {
  fn text(self) -> Text { "the time between two samples can't be {@seconds} seconds" }
}

// How one harmonic is doing.
pub data Report {
  harmonic: Int,
  // The error that was left at the latest measurement, or none before the first.
  remaining: Phasor?,
}

pub type Canceller {
  settings: Settings,
  // This is none until the first sample.
  counter: Counter? = none,
  lap: Lap,
  spectrum: Spectrum,
  averages: List<Average>,
  remaining: List<Phasor?>,
  // What became of the latest turn. If nothing is being learned, this says why.
  pub readonly last_turn: TurnUse? = none,
}

pub fn Canceller.new(take chosen: Settings) -> Canceller fails InvalidSetting {
  chosen.check()
  Canceller {
    lap: Lap.new(chosen.counts_per_turn, settings.min_samples(chosen)),
    spectrum: Spectrum.new(chosen.counts_per_turn, chosen.harmonics.map(order => order)),
    averages: List.filled(chosen.harmonics.size, Average.new()),
    remaining: chosen.harmonics.map(_ => none),
    settings: chosen,
  }
}

// Takes a sample: the counter's reading, the error, and the time since the sample before. The
// counter must have moved by less than half its size in that time.
pub fn Canceller.update(edit self, count: Int, error: F64, seconds: F64) fails InvalidTime {
  if not (seconds >= 0.0 and seconds.is_finite()) { fail InvalidTime { seconds } }

  if @counter is none {
    @counter = Counter.new(@settings.counter_size, @settings.counts_per_turn, count)
  }

  edit counter = @counter else panic("the counter was just made")
  move = counter.advance(count)
  @spectrum.advance(move, error)
  if @lap.advance(move, seconds) is some(turn) { @last_turn = @use_turn(turn) }
}

// How many times the shaft has passed angle zero going forward, less the times going backward.
pub fn Canceller.turns(self) -> Int { @counter?.turns else 0 }

// One report for each harmonic, in the order of the settings.
pub fn Canceller.reports(self) -> List<Report> {
  List.filled_by(@remaining.size, i => Report {
    harmonic: @settings.harmonics[i],
    remaining: @remaining[i],
  })
}

fn Canceller.use_turn(edit self, turn: Turn) -> TurnUse {
  if turn.flaw is some(flaw) { return :skipped(flaw) }
  if not @spectrum.is_finite() { return :bad_error }

  for i, edit average in @averages { average.add(@spectrum.wave(i)) }
  if @averages[0].count == @settings.turns_per_measurement {
    for i, edit average in @averages {
      @remaining[i] = average.measurement().wave
      average = Average.new()
    }
  }

  :measured
}
