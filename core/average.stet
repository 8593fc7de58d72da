// Averages a harmonic over several turns, and judges from their scatter how far to trust the
// result.

import ./phasor { Phasor, zero }
import ./speeds { speed_change }

// The noise is the standard error of the wave, and the speed is the mean of the turns' speeds. The
// wobble is the largest change of speed from one turn to the next, less what their blur explains.
// The blur is the part of the mean speed by which whole counts and samples could put it out.
pub data Measurement { wave: Phasor, noise: F64, speed: F64, wobble: F64, blur: F64 = 0.0 }

// The error that comes of sampling and of whole counts can change too slowly to show as scatter, so
// no measurement is trusted further than this.
const least_relative_noise = 1e-3

// The machine changed partway through a measurement whose noise is this many times the last one's,
// and more than this part of its size.
pub const upset_ratio = 4.0
const upset_part = 0.01

pub fn Measurement.is_upset_beside(self, other: Measurement) -> Bool {
  @noise > max(upset_ratio * other.noise, upset_part * @wave.size())
}

// This is Welford's method, which stays accurate when the scatter is tiny beside the mean.
pub type Average {
  pub readonly count: Size = 0,
  mean: Phasor = zero,
  squares: F64 = 0.0,
  total_speed: F64 = 0.0,
  last_speed: F64 = 0.0,
  wobble: F64 = 0.0,
  blur: F64 = 0.0,
  grain: F64 = 0.0,
}
  // An average of no turns holds nothing from earlier ones.
  claim if @count == 0 {
    @mean == zero
      and @squares == 0.0
      and @total_speed == 0.0
      and @wobble == 0.0
      and @blur == 0.0
      and @grain == 0.0
  }

pub fn Average.new() -> Average { Average {} }

pub fn Average.add(edit self, wave: Phasor, speed: F64, blur: F64, grain: F64) {
  if @count > 0 {
    @wobble = max(@wobble, speed_change(@last_speed, speed) - 2.0 * blur)
  }

  @count += 1
  @blur = max(@blur, blur)
  @grain = max(@grain, grain)
  @last_speed = speed
  @total_speed += speed
  surprise = wave.minus(@mean)
  @mean = @mean.plus(surprise.scaled(1.0 / F64(@count)))
  @squares += surprise.dot(surprise) * F64(@count - 1) / F64(@count)
}

pub fn Average.measurement(self) -> Measurement {
  require @count >= 2

  scatter = (@squares / F64(@count - 1) / F64(@count)).sqrt()
  Measurement {
    wave: @mean,
    noise: max(scatter, max(@grain, least_relative_noise * @mean.size())),
    speed: @total_speed / F64(@count),
    wobble: @wobble,
    // Each turn starts where the last one ended, so only the two outer ends are in doubt.
    blur: @blur / F64(@count),
  }
}
