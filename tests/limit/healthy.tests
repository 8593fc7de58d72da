// The limit doesn't get a healthy harmonic frozen, whether it's tight, cut or falling.

import math { tau }
import onceperturn { Canceller, Phasor, Settings, Zero }
import random
import ../helpers/bench { Bench }
import ../helpers/exact { real, turn }
import ../helpers/limits { derate }
import ../helpers/machine { total_size }
import ../helpers/presets { absolute, coarse, usual }

test "the error that cuts add isn't worsening, even if it's far more than the response predicts" {
  // The gain has risen since the trial, and a single worsening would freeze it.
  settings = Settings { ..usual, step: 0.2, trial: 0.05 }
  var before = Bench.oval(Settings { ..settings, patience: 99 }, turns: 100)
  before.gain = each(1.0, 3.0, 6.0)
  _ = before.run(200)

  var bench = before.restored(Settings { ..settings, patience: 1 })
  _ = bench.run(10)
  samples_between = each(1, 130, 650, 1230)
  for part in [0.9, 0.7, 0.69, 0.5, 0.3] {
    bench.canceller.set_limit(part * 1.2 / bench.gain)
    _ = bench.sample(samples_between)
  }

  _ = bench.run(100)
  expect bench.all_are(:limited)
}

test "nor is the error that's added by restoring under a lower limit" {
  // The gain has risen since the trial, and a single worsening would freeze it.
  settings = Settings { ..usual, step: 0.2 }
  var before = Bench.oval(Settings { ..settings, patience: 9 }, turns: 100)
  before.gain = each(1.0, 3.0, 6.0)
  _ = before.run(200)
  expect before.all_are(:cancelling)

  touchy = Settings { ..settings, limit: 0.4 / before.gain, patience: 1, trial: 0.05 }
  var bench = before.restored(touchy)

  // A save that's made before the next measurement remembers the cut.
  if each(false, true) { bench = bench.restored(touchy) }
  _ = bench.run(100)
  expect bench.all_are(:limited)
}

test "a limited harmonic isn't taken for stalled if its disturbance fades as the limit falls" {
  var bench = Bench.new(absolute, turns: 100)
  bench.canceller.set_limit(0.8)
  _ = bench.run(50)

  // The error stays at 0.4, though the cuts add up to more than that.
  cuts = each(1, 10)
  turns_between = each(7, 20)
  for cut in 1..=cuts {
    limit = 0.8 - 0.5 * F64(cut) / F64(cuts)
    bench.canceller.set_limit(limit)
    bench.sizes[0] = limit + 0.4
    _ = bench.run(turns_between)
  }

  _ = bench.run(50)
  expect bench.report().status == :limited
}

test "however a limit falls by up to 0.5% a turn, a healthy machine is measured, and not frozen" (
  seed: u32,
) {
  var rng = random.new(seed)
  settings = Settings {
    ..usual,
    harmonics: [1, 2],
    trial: 0.05,
    step: 0.2 + 0.3 * rng.float(),
    patience: 1 + rng.below(3),
  }

  sizes = List.filled_by(2, _ => 0.5 + rng.float())
  var bench = Bench { ..Bench.new(settings), sizes }
  _ = bench.run(16)

  // The gain has changed since the trial. The limit starts on either side of what's needed.
  bench.gain = 0.5 * (5.0).pow(rng.float())
  _ = bench.run(150)
  bench.canceller.set_limit(sizes.sum() / bench.gain * (0.8 + 0.4 * rng.float()))
  _ = bench.run(10)
  expect derate(edit bench, edit rng, turns: 100) >= 79
  for i, report in bench.canceller.reports() {
    expect report.status is :cancelling | :limited
    error = sizes[i] - bench.gain * report.correction.size()
    expect report.remaining is some(left) and left.size().is_near(error.abs(), 0.2)
  }
}

// The faster speed shifts the response by 22 degrees with a delay of 15, and by 40 with 28.
fn shifted(delay: Int) -> Bench {
  var bench = Bench { ..Bench.new(), delay }
  _ = bench.run(100)
  bench.stride = 140
  bench.speed = 14.0
  _ = bench.run(100)
  bench
}

fn Bench.expect_to_recover(edit self) {
  _ = @run(100)
  expect @report().status == :limited
  @canceller.set_limit(20.0)
  _ = @run(100)
  expect @report().status == :cancelling and @run(1).error < 0.01
}

test "a healthy harmonic is limited under a lower limit, and then cancels the error again" {
  var bench = shifted(each(15, 28))
  bench.canceller.set_limit(each(0.85, 1.0, 0.5))
  bench.expect_to_recover()
}

test "so is one that's restored under it" {
  settings = Settings { ..usual, limit: each(0.85, 1.0, 0.5) }
  var bench = shifted(each(15, 28)).restored(settings, each(Zero.kept, Zero.lost))
  bench.expect_to_recover()
}

test "no spells of low limits freeze a steady machine whose response is up to 45 degrees off" (
  seed: u32,
) {
  var rng = random.new(seed)
  settings = Settings {
    ..coarse,
    limit: 10.0,
    trial: 0.01 + 0.08 * rng.float(),
    step: 0.2 + 0.7 * rng.float(),
    patience: 1 + rng.below(3),
  }

  needs = List.filled_by(3, _ => Phasor.polar(0.1 + rng.float(), tau * rng.float()))
  learned = List.filled_by(3, _ => Phasor.polar(0.1 + 9.0 * rng.float(), tau * rng.float()))
  disturbances = List.filled_by(3, i => needs[i].times(learned[i]))
  responses = learned.map(response => {
    response.times(Phasor.polar(0.7 + 0.6 * rng.float(), (rng.float() - 0.5) * tau / 4.0))
  })

  // The response shifts as the trial ends, and the first spell may come before it's all cancelled.
  var canceller = Canceller.new(settings)
  for _ in 0..16 { turn(edit canceller, disturbances, learned) }
  for _ in 0..4 {
    for _ in 0..rng.below(100) { turn(edit canceller, disturbances, responses) }

    limit = 0.3 + 3.0 * rng.float()
    if rng.below(2) == 0 {
      canceller.set_limit(limit)
    } else {
      zero = [Zero.kept, Zero.lost][rng.below(2)]
      canceller = Canceller.restore(Settings { ..settings, limit }, canceller.save(), zero)
    }
  }

  canceller.set_limit(10.0)
  for _ in 0..500 { turn(edit canceller, disturbances, responses) }
  for i, report in canceller.reports() {
    expect report.status == :cancelling
    expect report.remaining is some(left) and left.size() < 0.001 * disturbances[i].size()
  }
}

test "a harmonic that's merely limited hasn't stalled" {
  bench = Bench.new(Settings { ..absolute, limit: 0.5 }, turns: 600)
  expect bench.report().status == :limited and bench.left().is_near(0.7, 0.005)
}

test "one jump in a cancelled disturbance freezes nothing, even if the limit has no room for it" {
  disturbance = Phasor.polar(each(2.0, 5.0, 30.0), F64(each(0..4)) * tau / 6.0)
  limit = each(0.5, 1.02, 1.5, 100.0)
  var canceller =
    Canceller.new(Settings { ..coarse, harmonics: [1], limit, trial: 0.05, step: each(0.5, 1.0) })

  for _ in 0..each(100..105) { turn(edit canceller, real([1.0]), real([1.0])) }
  for _ in 0..100 { turn(edit canceller, [disturbance], real([1.0])) }

  report = canceller.reports()[0]
  expect report.status is :cancelling | :limited
  expect report.remaining is some(wave)
    and wave.size().is_near(max(0.0, disturbance.size() - limit), 0.01)
}

test "a harmonic that gives way to another isn't frozen for it" {
  var canceller = Canceller.new(Settings { ..coarse, limit: 3.0, step: each(0.2, 0.5) })
  for _ in 0..200 {
    turn(edit canceller, real([3.0, 0.0, 0.0]), real([1.0, 1.0, 1.0]))
  }

  for _ in 0..200 {
    turn(edit canceller, real([3.0, 3.0, 0.0]), real([1.0, 1.0, 1.0]))
  }

  for report in canceller.reports()[..2] {
    expect report.status == :limited and report.correction.size().is_near(1.5, 0.01)
  }
}

test "a harmonic that gives way isn't frozen when its response is a fifth larger than was learned" {
  var canceller = Canceller.new(Settings { ..coarse, harmonics: [1, 2], limit: 3.0, trial: 0.05 })
  for _ in 0..20 { turn(edit canceller, real([2.0, 0.0]), real([1.0, 1.0])) }
  for _ in 0..100 { turn(edit canceller, real([2.0, 0.0]), real([1.2, 1.0])) }
  for _ in 0..100 { turn(edit canceller, real([2.0, 3.0]), real([1.2, 1.0])) }
  expect canceller.reports().all(report => report.status == :limited)
}

test "on any machine near the one that was learned, harmonics that share the limit aren't frozen" (
  seed: u32,
) {
  var rng = random.new(seed)
  settings = Settings {
    ..coarse,
    limit: 1.0 + rng.float(),
    trial: 0.05,
    step: 0.2 + 0.8 * rng.float(),
  }

  var canceller = Canceller.new(settings)
  for _ in 0..16 {
    turn(edit canceller, real([1.0, 0.0, 0.0]), real([1.0, 1.0, 1.0]))
  }

  responses = List.filled_by(3, _ => {
    Phasor.polar(0.7 + 0.7 * rng.float(), (30.0 * rng.float() - 15.0).to_radians())
  })

  // The first has the limit to itself, and then the others want some, one after the other.
  var disturbances = real([1.0, 0.0, 0.0])
  for i in 1..3 {
    for _ in 0..150 + rng.below(5) { turn(edit canceller, disturbances, responses) }
    disturbances[i] = Phasor.polar(0.5 + 2.0 * rng.float(), tau * rng.float())
  }

  for _ in 0..150 { turn(edit canceller, disturbances, responses) }
  expect canceller.reports().all(report => report.status is :cancelling | :limited)
}

test "a limited harmonic isn't frozen when a climb in speed all but stops" {
  var canceller =
    Canceller.new(Settings { ..coarse, harmonics: [1], limit: 6.7, trial: 0.05, step: 0.65 })
  for _ in 0..each(100..105) { turn(edit canceller, real([1.0]), real([1.0])) }

  // The correction is still catching up with the shift in timing when the climb eases.
  var pace = 1.0
  for i in 0..150 {
    pace *= if i < 92 { 1.0128 } else { 1.0002 }
    turn(edit canceller, [Phasor.polar(pace * pace, -0.5 * pace.ln())], real([1.0]), pace)
  }

  expect canceller.reports()[0].status == :limited
}

test "however the limit has moved, nothing on a steady machine freezes or fails to die away" (
  seed: u32,
) {
  var rng = random.new(seed)
  needs = List.filled_by(3, _ => Phasor.polar(0.1 + rng.float(), tau * rng.float()))
  responses = List.filled_by(3, _ => Phasor.polar(0.1 + 9.0 * rng.float(), tau * rng.float()))
  disturbances = List.filled_by(3, i => needs[i].times(responses[i]))
  var canceller = Canceller.new(Settings {
    ..coarse,
    trial: 0.01 + 0.08 * rng.float(),
    step: 0.2 + 0.8 * rng.float(),
    patience: 1 + rng.below(3),
    settle_turns: 1 + rng.below(2),
    turns_per_measurement: 2 + rng.below(3),
  })

  longest_wait = 1 + rng.below(20)
  for _ in 0..20 {
    limit = 0.3 + 3.0 * rng.float()
    canceller.set_limit(limit)
    for _ in 0..rng.below(longest_wait + 1) {
      expect total_size(canceller) <= limit * (1.0 + 1e-12)
      turn(edit canceller, disturbances, responses)
    }
  }

  canceller.set_limit(5.0)
  for _ in 0..200 { turn(edit canceller, disturbances, responses) }
  for i, report in canceller.reports() {
    expect report.status == :cancelling and report.correction.plus(needs[i]).size() < 0.001
  }
}
