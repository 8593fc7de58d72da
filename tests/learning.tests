// Trials, and the responses that they show.

import math { tau }
import onceperturn { Canceller, Settings }
import ./helpers/exact { real, turn }
import ./helpers/machine { Machine }
import ./helpers/presets { coarse, fine }

test "the response that's learned is the machine's gain and lag" {
  var canceller = Canceller.new(fine), machine = Machine { gain: -1.5 }
  _ = machine.run(edit canceller, 17)

  for report in canceller.reports() {
    expect report.status == :cancelling
    response = report.response else panic("it has been learned")

    // Holding each correction until the next sample delays it by half a period.
    radians_per_second = tau * 10.0 * F64(report.harmonic)
    phase = tau / 2.0 - (radians_per_second * 0.005).atan() - radians_per_second * 0.00097 / 2.0
    expect response.size().is_near(1.5 / (radians_per_second * 0.005).hypot(1.0), 0.01)
    expect response.phase().is_near(phase, 0.01)
  }
}

test "a machine that doesn't respond gets a few small trials, and then nothing" {
  var canceller = Canceller.new(fine), machine = Machine { gain: 0.0, noise: each(0.0, 0.1) }
  _ = machine.run(edit canceller, 60)

  expect canceller.reports().all(report => report.status == :unresponsive)
  expect 0.39 < machine.peak_drive <= 0.4
  expect canceller.correction_at(1.0) == 0.0
}

test "no turn is measured until both the settling turns and the settling time have passed" {
  (settle_turns, settle_seconds, expected) = each((0, 0.0, 0), (2, 0.05, 2), (1, 0.25, 3))
  var canceller = Canceller.new(Settings { ..fine, settle_turns, settle_seconds })
  var machine = Machine {}
  while canceller.correction_at(0.0) == 0.0 { _ = machine.run(edit canceller, 1) }

  for _ in 0..expected {
    _ = machine.run(edit canceller, 1)
    expect canceller.last_turn == :settling
  }

  _ = machine.run(edit canceller, 1)
  expect canceller.last_turn == :measured
}

test "an angle can be any number of turns from zero" {
  var canceller = Canceller.new(fine), machine = Machine {}
  _ = machine.run(edit canceller, 8)

  expect canceller.correction_at(1.0).is_near(0.2 * (1.0).cos() + 0.2 * (3.0).cos(), 1e-12)
  expect canceller.correction_at(1.0 - 1000.0 * tau).is_near(canceller.correction_at(1.0), 1e-9)
  expect canceller.correction_at(F64.max_value()).abs() <= 0.4
}

test "one jump in the disturbance doesn't use up two trials" {
  var canceller = Canceller.new(Settings { ..coarse, harmonics: [1], trial_attempts: 2 })
  for i in 0..100 {
    turn(edit canceller, real([if i < 14 { 1.0 } else { 2.0 }]), real([1.0]))
  }

  expect canceller.reports()[0].status == :cancelling
}

test "whenever a jump or a wild sample spoils a trial, it's repeated and uses up no attempt" {
  var canceller = Canceller.new(Settings {
    ..coarse,
    harmonics: [1],
    trial_attempts: 1,
    turns_per_measurement: each(2, 4),
  })

  (jump, spike) = each((0.3, 0.0), (-0.5, 0.0), (2.0, 0.0), (0.0, 10.0), (0.0, 1e6))
  gain = each(1.0, 0.0)
  at = each(0..17)
  for i in 0..100 {
    disturbance = if i < at { 1.0 } else { 1.0 + jump }
    turn(
      edit canceller,
      real([disturbance]),
      real([gain]),
      spike: if i == at { spike } else { 0.0 },
    )
  }

  expect canceller.reports()[0].status == if gain == 0.0 { :unresponsive } else { :cancelling }
}

test "the trials end on a machine that doesn't respond, with a 60-tooth wheel for an encoder" {
  var canceller = Canceller.new(Settings { ..fine, counts_per_turn: 60 })
  var machine = Machine { counts_per_turn: 60, speed: 14.65, gain: 0.0 }
  _ = machine.run(edit canceller, 200)
  expect canceller.reports().all(report => report.status == :unresponsive)
}
