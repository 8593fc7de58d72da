// Works out the machine's response from a trial correction.

import ./average { Measurement, upset_ratio }
import ./outcome { Outcome }
import ./phasor { Phasor }
import ./speeds { speed_change, speed_sensitivity }

// A trial's effect has to be this many times the noise. Noise alone seldom does that.
const sure_ratio = 4.0

// A trial that frozen harmonics have cut to this part of its size is too small to show anything, so
// what does show is the disturbance's doing.
const least_trial_part = 0.01

// A speed that changes by no more than this part from turn to turn is steady.
const steady_wobble = 0.01

// The error is measured before, during and after a trial, so that a disturbance that happens to
// change meanwhile isn't taken for the machine's response.
pub data Trial { before: Measurement, during: Outcome }

pub type Verdict =
  | response(Phasor)
  | unsteady  // A change in the disturbance or the speed spoiled it, so it uses up no attempt.
  | silent    // It didn't show above the noise.

pub fn Trial.verdict(self, after: Measurement, full_size: F64) -> Verdict {
  drift = after.wave.minus(@before.wave).size()
  drift_noise = after.noise.hypot(@before.noise)
  effect = @during.measured.wave.minus(@before.wave.plus(after.wave).scaled(0.5))
  effect_noise = @during.measured.noise.hypot(drift_noise / 2.0)
  response = effect.over(@during.correction)

  // A steady rise in speed cancels out as any drift does, but a peak during the trial doesn't.
  speed_peak = speed_change((@before.speed + after.speed) / 2.0, @during.measured.speed)
  doubt = max(drift, speed_sensitivity * speed_peak * after.wave.size())

  is_clear = effect.size() > max(sure_ratio * effect_noise, 2.0 * doubt)
  had_room = @during.correction.size() > least_trial_part * full_size
  if is_clear and had_room and response.size() > 0.0 and response.size().is_finite() {
    return :response(response)
  }

  // Only a trial in steady conditions shows that the machine doesn't respond. A change partway
  // through a measurement shows only as noise that the others don't have.
  noisiest = max(@before.noise, max(@during.measured.noise, after.noise))
  quietest = min(@before.noise, min(@during.measured.noise, after.noise))
  if noisiest > upset_ratio * quietest { return :unsteady }

  wobble = max(@before.wobble, max(@during.measured.wobble, after.wobble))
  if doubt > sure_ratio * drift_noise or wobble > steady_wobble { :unsteady } else { :silent }
}
