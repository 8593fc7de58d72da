// A simulated machine that takes 100 samples in a turn, and responds to the correction that the
// sample before returned.

import math { tau }
import onceperturn { Canceller, Phasor, Report, Settings }
import random

pub const roomy = Settings {
  harmonics: [1],
  counts_per_turn: 1000,
  counter_size: 1000,
  band_edges: [],
  limit: 20.0,
  trial: 0.2,
}

pub data Rig {
  canceller: Canceller,
  disturbance: Phasor = Phasor { re: 1.2, im: 0.0 },
  gain: F64 = 1.0,
  noise: F64 = 0.0,
  rng: random.Rng = random.new(1),
  drive: F64 = 0.0,
  peak_correction: F64 = 0.0,
}

// A rig that has already run for some turns.
pub fn Rig.new(settings: Settings = roomy, turns: Int = 100, noise: F64 = 0.0) -> Rig {
  var rig = Rig { canceller: Canceller.new(settings), noise }
  _ = rig.run(turns)
  rig
}

// Returns the largest error in those turns, apart from noise.
pub fn Rig.run(edit self, turns: Int) -> F64 {
  var peak = 0.0
  for sample in 0..100 * turns {
    count = sample % 100 * 10
    wave = @disturbance.times(Phasor.polar(1.0, tau * F64(count) / 1000.0))
    error = wave.re + @gain * @drive
    peak = max(peak, error.abs())
    @drive = @canceller.update(count, error + @noise * @rng.normal(), 0.001)
    if count == 0 {
      @peak_correction = max(@peak_correction, @report().correction.size())
    }
  }

  peak
}

pub fn Rig.report(self) -> Report { @canceller.reports()[0] }

// The size of the error at the latest measurement.
pub fn Rig.left(self) -> F64 {
  @report().remaining?.size() else panic("it has been measured")
}
