// Which correction a frozen harmonic goes back to, and thawing it.

import math { tau }
import onceperturn { Canceller, Phasor, Settings }
import random
import ./helpers/bench { Bench }
import ./helpers/exact { turn }
import ./helpers/machine { Machine, total_size }
import ./helpers/presets { absolute, coarse, fine }

test "when the machine's response reverses, each harmonic returns to its best correction and stays" {
  settings = Settings { ..fine, limit: each(3.3, 50.0), step: each(0.5, 1.0) }
  var canceller = Canceller.new(settings), machine = Machine { noise: each(0.0, 0.05) }

  // A measurement is of the correction that was in force before it.
  var least = [F64.infinity(); 2], best = [Phasor { re: 0.0, im: 0.0 }; 2]
  for turn in 0..150 {
    if turn == 60 { machine.gain = -1.0 }
    before = canceller.reports()
    _ = machine.run(edit canceller, 1)
    expect total_size(canceller) <= settings.limit + 1e-12
    for i, report in canceller.reports() {
      is_measured = report.remaining != before[i].remaining
      if before[i].status != :frozen and is_measured and report.remaining is some(wave) {
        has_changed = wave.size() < (before[i].response?.size() else 0.0) * settings.trial
          and before[i].correction.minus(best[i]).size() > settings.trial
        if wave.size() < least[i] or has_changed {
          least[i] = wave.size()
          best[i] = before[i].correction
        }
      }

      if before[i].status == :frozen { expect report.status == :frozen }
      if report.status == :frozen { expect report.correction == best[i] }
    }
  }

  expect canceller.reports().all(report => report.status == :frozen)
}

test "one harmonic freezes while another carries on, until it's thawed" {
  var canceller = Canceller.new(fine), machine = Machine {}
  _ = machine.run(edit canceller, 60)
  for _ in 0..25 {
    machine.waves[0].size += 0.08
    _ = machine.run(edit canceller, 1)
  }

  machine.waves[1].size = 0.4
  _ = machine.run(edit canceller, 60)
  [first, third] = canceller.reports() else panic("two reports")
  expect first.status == :frozen
    and first.remaining is some(wave)
    and wave.size().is_near(2.0, 0.05)
  expect third.status == :cancelling and third.remaining is some(wave) and wave.size() < 0.005

  canceller.thaw()
  expect canceller.reports().map(report => report.status) == [:learning, :cancelling]
  expect machine.run(edit canceller, 80) < 0.01
}

test "after a long drift, a harmonic is frozen at a correction that suits the machine now" {
  var bench = Bench.new(absolute, turns: 100)
  for _ in 0..1800 {
    bench.phase += (0.1).to_radians()
    _ = bench.run(1)
  }

  for _ in 0..20 {
    bench.sizes[0] *= 1.05
    _ = bench.run(1)
  }

  _ = bench.run(100)
  expect bench.report().status == :frozen and bench.left() < 2.2
}

test "wherever a disturbance has wandered, a freeze goes back to a correction that suits it" (
  seed: u32,
) {
  var rng = random.new(seed)
  settings = Settings {
    ..coarse,
    harmonics: [1],
    limit: 50.0,
    trial: 0.1,
    step: 0.3 + 0.7 * rng.float(),
  }

  var canceller = Canceller.new(settings)
  var need = Phasor.polar(1.0, tau * rng.float())
  response = Phasor.polar((10.0).powi(rng.between(-9, 9)), tau * rng.float())
  for _ in 0..100 { turn(edit canceller, [need.times(response)], [response]) }

  // It changes in size and timing, slowly enough to leave under half of the trial's effect.
  fastest = 0.01 * settings.step
  for _ in 0..3 {
    drift = Phasor.polar(fastest * rng.float(), tau * rng.float())
    for _ in 0..rng.below(300) {
      if need.plus(drift).size() > 0.5 { need = need.plus(drift) }
      turn(edit canceller, [need.times(response)], [response])
    }
  }

  // Then the drive goes off, or is reversed.
  gain = -F64(rng.below(2))
  for _ in 0..100 {
    turn(edit canceller, [need.times(response)], [response.scaled(gain)])
  }

  // The best is within `trial` of the last correction that was measured. That left under the
  // trial's effect, and the disturbance has drifted for up to 6 turns since.
  furthest = 2.0 * settings.trial + 6.0 * fastest
  report = canceller.reports()[0]
  expect report.status == :frozen and report.correction.plus(need).size() < furthest
}

test "the turn in which a harmonic is thawed isn't measured" {
  var canceller = Canceller.new(Settings { ..fine, settle_turns: 0 })
  var machine = Machine { gain: 0.0 }
  _ = machine.run(edit canceller, 60)
  canceller.thaw()
  _ = machine.run(edit canceller, 1)
  expect canceller.last_turn == :settling
  _ = machine.run(edit canceller, 1)
  expect canceller.last_turn == :measured
}

test "the settling turns after a thaw are whole ones" {
  var canceller = Canceller.new(Settings { ..fine, settle_turns: 2 })
  var machine = Machine { gain: 0.0 }
  _ = machine.run(edit canceller, 60)
  canceller.thaw()
  _ = machine.run(edit canceller, 3)
  expect canceller.last_turn == :settling
  _ = machine.run(edit canceller, 1)
  expect canceller.last_turn == :measured
}

test "the first measurement after a thaw has none of the turns with the frozen correction" {
  var canceller = Canceller.new(fine), machine = Machine {}
  _ = machine.run(edit canceller, 60)
  machine.gain = -1.0
  _ = machine.run(edit canceller, each(60..65))
  expect canceller.reports()[0].status == :frozen

  canceller.thaw()
  while canceller.reports()[0].remaining is none { _ = machine.run(edit canceller, 1) }
  expect canceller.reports()[0].remaining is some(wave) and wave.size().is_near(2.0, 0.01)
}

test "noise alone freezes nothing in a long run" {
  var canceller = Canceller.new(Settings { ..fine, limit: each(2.0, 5.0) })
  var machine = Machine { noise: 0.2, speed: 20.0, lag: 0.001, rng: random.new(each(1, 2)) }
  _ = machine.run(edit canceller, 5000)
  expect canceller.reports().all(report => report.status is :cancelling | :limited)
}
