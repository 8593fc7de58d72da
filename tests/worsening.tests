// What is and isn't taken for a harmonic that keeps worsening.

import math { tau }
import onceperturn { Canceller, Phasor, Settings }
import random
import ./helpers/exact { real, turn }
import ./helpers/presets { coarse }

const single = Settings { ..coarse, harmonics: [1], limit: 100.0, trial: 0.05 }

test "an unbalance is still cancelled after the speed doubles within a band" {
  limit = each(100.0, 0.7)
  var canceller = Canceller.new(Settings { ..single, limit })
  for _ in 0..100 { turn(edit canceller, real([1.0]), real([1.0])) }
  for i in 0..200 {
    pace = min(2.0, 1.0 + F64(i) / 100.0)
    turn(edit canceller, real([pace * pace]), real([1.0]), pace)
  }

  report = canceller.reports()[0]
  expect report.status is :cancelling | :limited
  expect report.remaining is some(wave) and wave.size().is_near(max(0.0, 4.0 - limit), 0.01)
}

test "however the speed drifts in a band, a healthy harmonic is cancelled once it's steady" (
  seed: u32,
) {
  var rng = random.new(seed)
  settings = Settings {
    ..single,
    limit: 0.5 * (60.0).pow(rng.float()),
    step: 0.3 + 0.7 * rng.float(),
  }

  var canceller = Canceller.new(settings)
  for _ in 0..100 + rng.below(5) { turn(edit canceller, real([1.0]), real([1.0])) }

  // The disturbance grows with up to the square of the speed, and its timing shifts too.
  power = min(2.0, 3.0 * rng.float())
  twist = 0.5 * rng.float()
  var pace = 1.0, disturbance = Phasor { re: 1.0, im: 0.0 }
  for _ in 0..4 {
    rate = settings.step * (0.03 * rng.float() - 0.01)
    for _ in 0..rng.below(100) {
      pace = (pace * (1.0 + rate)).clamp(1.0, 4.0)
      disturbance = Phasor.polar(pace.pow(power), -twist * pace.ln())
      turn(edit canceller, [disturbance], real([1.0]), pace)
    }
  }

  for _ in 0..100 { turn(edit canceller, [disturbance], real([1.0]), pace) }
  report = canceller.reports()[0]
  expect report.status is :cancelling | :limited
  expect report.remaining is some(wave)
    and wave.size().is_near(max(0.0, disturbance.size() - settings.limit), 0.02)
}

test "a runaway is frozen even while the speed rises, whether or not the disturbance does" {
  response = Phasor.polar(each(0.5, 1.0, 5.0), each(100.0, 180.0, 240.0).to_radians())
  power = each(0.0, 2.0)
  var canceller = Canceller.new(Settings { ..single, limit: each(10.0, 100.0) })
  for _ in 0..100 { turn(edit canceller, real([1.0]), real([1.0])) }

  turns_to_double = each(20.0, 150.0)
  for i in 0..200 {
    pace = min(2.0, 1.0 + F64(i) / turns_to_double)
    turn(edit canceller, real([pace.pow(power)]), [response], pace)
  }

  expect canceller.reports()[0].status == :frozen
}

test "one jump in the disturbance and two wild samples don't add up to a freeze" {
  var canceller = Canceller.new(single)
  for _ in 0..26 { turn(edit canceller, real([1.0]), real([1.0])) }
  for i in 0..100 {
    turn(edit canceller, real([3.0]), real([1.0]), spike: if i is 7 | 12 { 9999.0 } else { 0.0 })
  }

  report = canceller.reports()[0]
  expect report.status == :cancelling and report.remaining is some(wave) and wave.size() < 0.01
}

test "a runaway is frozen even if the sensor glitches every ten turns" {
  var canceller = Canceller.new(single)
  for _ in 0..60 { turn(edit canceller, real([1.0]), real([1.0])) }
  for i in 0..200 {
    turn(edit canceller, real([1.0]), real([-1.0]), spike: if i % 10 == 3 { 9999.0 } else { 0.0 })
  }

  report = canceller.reports()[0]
  expect report.status == :frozen and report.correction.re.is_near(-1.0, 0.01)
}

test "wherever a wild sample falls in a runaway, the harmonic ends at its best correction" {
  (gain, degrees, limit, step) =
    each((1.0, 180.0, 1.5, 1.0), (3.0, 175.0, 1.2, 0.5), (10.0, 120.0, 3.0, 0.8))
  response = Phasor.polar(gain, degrees.to_radians())
  var canceller = Canceller.new(Settings { ..single, limit, step })
  for _ in 0..each(100..105) { turn(edit canceller, real([1.0]), real([1.0])) }

  // It comes once, or again in every second or third measurement.
  first = each(0..20)
  period = each(10, 15, 1000)
  for i in 0..100 {
    is_wild = i >= first and (i - first) % period == 0
    turn(edit canceller, real([1.0]), [response], spike: if is_wild { 1e5 } else { 0.0 })
  }

  report = canceller.reports()[0]
  expect report.status == :frozen and report.correction.re.is_near(-1.0, 1e-4)
}

test "however the response changes, a harmonic isn't left worse than its best correction leaves it" {
  response = Phasor.polar(each(0.3, 1.0, 3.0, 6.0, 30.0), F64(each(0..24)) * tau / 24.0)
  var canceller = Canceller.new(Settings {
    ..coarse,
    harmonics: [1],
    limit: each(1.2, 1.5, 3.0, 100.0),
    trial: 0.05,
    step: each(0.5, 1.0),
  })

  for _ in 0..100 { turn(edit canceller, real([1.0]), real([1.0])) }
  for _ in 0..500 { turn(edit canceller, real([1.0]), [response]) }

  // The best correction was -1.
  at_best = (1.0 - response.re).hypot(response.im)
  expect canceller.reports()[0].remaining is some(wave) and wave.size() <= 1.03 * at_best + 0.05
}

test "an error that grows is frozen just the same in any units" {
  gain = each(1e-6, 1.0, 1e6)
  var canceller = Canceller.new(Settings { ..coarse, harmonics: [1], limit: 100.0 })
  for _ in 0..100 { turn(edit canceller, real([gain]), real([gain])) }

  // Each step now makes the error half as large again, but it's harmless until it passes 0.2.
  for _ in 0..25 { turn(edit canceller, real([-0.99 * gain]), real([-gain])) }
  expect canceller.reports()[0].status == :cancelling
  for _ in 0..40 { turn(edit canceller, real([-0.99 * gain]), real([-gain])) }
  expect canceller.reports()[0].status == :frozen
}
