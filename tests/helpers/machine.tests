// A simulated machine with a lag and noise, which is sampled by the clock. It shares no code with
// the package.

import math { tau }
import onceperturn { Canceller }
import random

pub data Wave { order: Int, size: F64, phase: F64 }

// The error is the disturbance, plus the correction times `gain` after a first-order lag.
pub data Machine {
  waves: List<Wave> = [
    Wave { order: 1, size: 2.0, phase: 0.5 },
    Wave { order: 3, size: 0.7, phase: -2.0 },
  ],
  speed: F64 = 10.0,  // In turns per second.
  counts_per_turn: Int = 10_000,
  counter_size: Int = 65_536,
  gain: F64 = 1.0,
  lag: F64 = 0.005,
  noise: F64 = 0.0,
  rng: random.Rng = random.new(1),
  position: F64 = 0.3,  // In turns.
  drive: F64 = 0.0,
  effect: F64 = 0.0,
  peak_drive: F64 = 0.0,
}

const period = 0.00097

// Runs for some turns, and returns the largest error in the last of them, apart from noise.
pub fn Machine.run(edit self, edit canceller: Canceller, turns: Int) -> F64 {
  start = @position
  follow = 1.0 - (-period / @lag).exp()
  var peak = 0.0
  while (@position - start).abs() < F64(turns) {
    @position += @speed * period
    @effect += (@gain * @drive - @effect) * follow
    error = @effect
      + @waves.sum(wave => wave.size * (tau * F64(wave.order) * @position + wave.phase).cos())
    if (@position - start).abs() > F64(turns - 1) { peak = max(peak, error.abs()) }

    count =
      (@position * F64(@counts_per_turn)).floor().to_int() else panic("the position is finite")
    @drive =
      canceller.update(count.floor_mod(@counter_size), 5.0 + error + @noise * @rng.normal(), period)
    @peak_drive = max(@peak_drive, @drive.abs())
  }

  peak
}

// The largest that the correction could be, if all its harmonics peaked together.
pub fn total_size(canceller: Canceller) -> F64 {
  canceller.reports().sum(report => report.correction.size())
}
