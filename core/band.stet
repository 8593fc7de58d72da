// All the harmonics in one speed band, and the correction that they add up to.

import ./average { Average }
import ./harmonic { Harmonic }
import ./phasor { Phasor }
import ./settings { Settings }

pub type Band { pub readonly harmonics: List<Harmonic> }

pub fn Band.new(harmonic_count: Size) -> Band {
  Band { harmonics: List.filled(harmonic_count, Harmonic.new()) }
}

// Takes a measurement of each harmonic, and chooses the next corrections.
pub fn Band.learn(edit self, averages: [Average], settings: Settings) {
  for i, edit harmonic in @harmonics {
    harmonic.observe(averages[i].measurement(), settings)
    harmonic.inject_trial(settings.trial)
  }
}

pub fn Band.correction_at(self, angle: F64, orders: [Int]) -> F64 {
  shaft = Phasor.polar(1.0, angle)
  var total = 0.0
  for i, harmonic in @harmonics {
    total += harmonic.correction.times(shaft.power(orders[i])).re
  }

  total
}
