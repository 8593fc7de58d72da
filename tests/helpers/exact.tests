// A simulated machine with no lag or noise, whose disturbances and responses a test sets each turn.

import math { tau }
import onceperturn { Canceller, Phasor }

// Makes one turn, in which each harmonic's error is its disturbance plus its response times its
// correction. `pace` multiplies the speed, and `spike` is added to one sample.
pub fn turn(
  edit canceller: Canceller,
  disturbances: [Phasor],
  responses: [Phasor],
  pace: F64 = 1.0,
  spike: F64 = 0.0,
) {
  reports = canceller.reports()
  start = canceller.turns() * 24
  for count in start + 1..=start + 24 {
    var error = if count == start + 7 { spike } else { 0.0 }
    for i, report in reports {
      angle = tau * F64(report.harmonic * count) / 24.0
      error += disturbances[i].size() * (angle + disturbances[i].phase()).cos()
      error += responses[i].size() * report.correction.size()
        * (angle + responses[i].phase() + report.correction.phase()).cos()
    }

    _ = canceller.update(count % 64, error, 0.001 / pace)
  }
}

pub fn real(sizes: [F64]) -> List<Phasor> { sizes.map(re => Phasor { re, im: 0.0 }) }
