// What is and isn't taken for a harmonic that keeps worsening.

import onceperturn { Canceller, Phasor, Settings }
import ./exact { real, small, turn }

const single = Settings { ..small, harmonics: [1], limit: 100.0, trial: 0.05 }

test "an unbalance is still cancelled after the speed doubles within a band" {
  limit = each(100.0, 0.7)
  var canceller = Canceller.new(Settings { ..single, limit })
  for _ in 0..100 { turn(edit canceller, real([1.0]), real([1.0])) }
  for i in 0..200 {
    pace = min(2.0, 1.0 + F64(i) / 100.0)
    turn(edit canceller, real([pace * pace]), real([1.0]), pace)
  }

  report = canceller.reports()[0]
  expect report.status is :cancelling | :limited
  expect report.remaining is some(wave) and wave.size().is_near(max(0.0, 4.0 - limit), 0.01)
}
