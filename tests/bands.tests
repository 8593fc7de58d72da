// Speed bands, and speeds that change.

import math { tau }
import onceperturn { Canceller, Settings }
import random
import ./helpers/bench { Bench }
import ./helpers/machine { Machine, Wave }
import ./helpers/presets { fine }

const banded = Settings { ..fine, band_edges: [5.0, 15.0] }

test "each band learns its own response, and has its correction ready when the speed returns" {
  var canceller = Canceller.new(banded), machine = Machine {}
  runs = [(3.0, 1.0), (10.0, -2.0), (-10.0, 1.5)]
  for (speed, gain) in runs {
    machine = Machine { ..machine, speed, gain }
    expect machine.run(edit canceller, 80) < 0.01
    expect canceller.speed is some(measured) and measured.is_near(speed, 0.01)
  }

  for (speed, gain) in runs {
    machine = Machine { ..machine, speed, gain }
    expect machine.run(edit canceller, 4) < 0.01
  }

  expect canceller.reports_at(20.0).all(report => report.remaining is none)
}

test "what happens in one band leaves another as it was" {
  var canceller = Canceller.new(banded), machine = Machine {}
  _ = machine.run(edit canceller, 60)
  machine.speed = 3.0
  _ = machine.run(edit canceller, 2)
  learned = canceller.reports_at(10.0)

  _ = machine.run(edit canceller, 60)
  machine.gain = -1.0
  _ = machine.run(edit canceller, 60)
  expect canceller.reports().all(report => report.status == :frozen)
  expect canceller.reports_at(10.0) == learned

  machine.speed = 10.0
  _ = machine.run(edit canceller, 2)
  canceller.thaw()
  expect canceller.reports() == learned
  expect canceller.reports_at(3.0).all(report => report.status == :learning)
}

test "a band's first measurement has none of the turns that were made in the last one" {
  var canceller = Canceller.new(Settings { ..banded, settle_turns: each(0, 1) })
  var machine = Machine {}
  _ = machine.run(edit canceller, each(60..65))
  machine.speed = each(3.0, -10.0)
  while canceller.reports_at(machine.speed)[0].remaining is none {
    _ = machine.run(edit canceller, 1)
  }

  // The old band's turns had almost no error, and this band has no correction yet.
  expect canceller.reports()[0].remaining is some(wave) and wave.size().is_near(2.0, 0.05)
}

test "a speed that wanders across an edge is still cancelled" {
  var canceller = Canceller.new(banded), machine = Machine {}
  for i in 0..40 {
    machine.speed = if i % 2 == 0 { 4.95 } else { 5.05 }
    _ = machine.run(edit canceller, 2)
  }

  expect machine.run(edit canceller, 1) < 0.02
}

test "the overlap only keeps a band that's in use, and doesn't apply to the first, or to reports" {
  var canceller = Canceller.new(banded), machine = Machine { speed: 5.05 }
  _ = machine.run(edit canceller, 8)
  expect canceller.reports_at(5.0)[0].remaining is not none
  expect canceller.reports_at(4.99)[0].remaining is none
}

test "thawing another band doesn't interrupt the one in use" {
  var canceller = Canceller.new(banded), machine = Machine { speed: 3.0, gain: 0.0 }
  _ = machine.run(edit canceller, 60)
  machine = Machine { ..machine, speed: 10.0, gain: 1.0 }
  _ = machine.run(edit canceller, each(25..30))

  var thawed = copy canceller, twin = copy machine
  thawed.thaw()
  _ = machine.run(edit canceller, 10)
  _ = twin.run(edit thawed, 10)
  expect thawed.reports() == canceller.reports()
  expect thawed.reports_at(3.0) != canceller.reports_at(3.0)
}

test "a trial that's interrupted by another band starts again" {
  var canceller = Canceller.new(banded), machine = Machine {}
  _ = machine.run(edit canceller, 9)
  expect canceller.correction_at(0.0) == 0.4

  machine.speed = 3.0
  _ = machine.run(edit canceller, 2)
  expect canceller.reports_at(10.0).all(report => report.correction.size() == 0.0)
  machine.speed = 10.0
  expect machine.run(edit canceller, 80) < 0.01
}

test "a speed that's too high to measure still drops the slower band's correction" {
  var canceller = Canceller.new(banded), machine = Machine {}
  _ = machine.run(edit canceller, 60)
  machine.speed = 200.0
  _ = machine.run(edit canceller, 50)
  expect canceller.last_turn == :skipped(:too_few_samples)
  expect canceller.correction_at(1.0) == 0.0
  expect canceller.reports().all(report => report.remaining is none)
}

// Sweeps from 8 to 16 turns a second and back, three times.
fn sweep(edit machine: Machine, edit canceller: Canceller, turns_each_way: Int) {
  for i in 0..6 * turns_each_way {
    part = F64((i % (2 * turns_each_way) - turns_each_way).abs()) / F64(turns_each_way)
    machine.speed = 16.0 - 8.0 * part
    _ = machine.run(edit canceller, 1)
  }
}

test "sweeping the speed freezes nothing" {
  var canceller = Canceller.new(Settings {
    ..fine,
    band_edges: each(List<F64>(), [11.3]),
    trial: 0.05,
    limit: 10.0,
  })

  var machine = Machine { lag: 0.01 }
  for speed in [14.0, 9.0] {
    machine.speed = speed
    _ = machine.run(edit canceller, 60)
  }

  sweep(edit machine, edit canceller, each(10, 20, 40, 80, 300))
  for speed in [14.0, 9.0] {
    machine.speed = speed
    expect machine.run(edit canceller, 80) < 0.02
  }
}

test "a runaway is frozen even while the speed sweeps" {
  var canceller = Canceller.new(Settings { ..fine, limit: 10.0 }), machine = Machine {}
  _ = machine.run(edit canceller, 60)
  machine.gain = -1.0
  sweep(edit machine, edit canceller, each(20, 40, 80))
  expect canceller.reports().all(report => report.status == :frozen)
}

test "trials made while the speed sweeps don't stop it from cancelling later" {
  var canceller = Canceller.new(Settings { ..fine, trial: each(0.05, 0.2), limit: 10.0 })
  var machine = Machine { lag: 0.01, speed: 8.0 }

  // An unbalance grows with the square of the speed.
  turns_each_way = each(3..25)
  for i in 0..150 {
    part = F64((i % (2 * turns_each_way) - turns_each_way).abs()) / F64(turns_each_way)
    machine.speed = 12.0 - 4.0 * part
    machine.waves[0].size = 0.02 * machine.speed * machine.speed
    _ = machine.run(edit canceller, 1)
  }

  expect machine.run(edit canceller, 150) < 0.02
}

test "a steady speed on a band's edge is cancelled with a coarse encoder" {
  var canceller =
    Canceller.new(Settings { ..fine, harmonics: [1], counts_per_turn: 16, band_edges: [50.3] })
  var machine = Machine { counts_per_turn: 16, speed: 50.3, lag: 0.001 }
  _ = machine.waves.pop()
  _ = machine.run(edit canceller, 200)
  expect canceller.reports()[0].remaining is some(wave) and wave.size() < 0.05
}

test "with any encoder, a steady speed stays in one band, and its trials reach a verdict" (
  seed: u32,
) {
  var rng = random.new(seed)
  counts_per_turn = 12 + rng.below(100)
  speed = (if rng.below(2) == 0 { 1.0 } else { -1.0 }) * (10.0 + 70.0 * rng.float())
  edge = speed.abs() * (0.98 + 0.04 * rng.float())
  gain = F64(rng.below(2))
  var canceller = Canceller.new(Settings {
    ..fine,
    harmonics: [1],
    counts_per_turn,
    band_edges: [edge],
    samples_per_cycle: 4,
    trial: 1.0,
  })

  // Where samples beat slowly against counts, a disturbance seems to drift, and that rightly spoils
  // trials. So the machine that doesn't respond has none.
  waves: List<Wave> = [Wave { order: 1, size: 2.0 * gain, phase: 0.5 }]
  var machine = Machine { waves, counts_per_turn, speed, gain, lag: 0.001, noise: 0.05 }
  _ = machine.run(edit canceller, 150)
  for _ in 0..10 {
    _ = machine.run(edit canceller, 1)
    expect canceller.reports()[0].status != :learning
    expect canceller.speed is some(measured)
      and (measured / speed).is_near(1.0, 2.0 / F64(counts_per_turn))
  }

  // Whole counts blur the correction as well.
  needed = 2.0 * (tau * speed * machine.lag).hypot(1.0)
  if gain > 0.0 {
    expect canceller.reports()[0].correction
      .size()
      .is_near(needed, 0.1 + 3.0 / F64(counts_per_turn))
  }
}

test "a shaft that stands still keeps its correction, and the time counts toward that turn's speed" {
  var bench = Bench.new(turns: 100)
  _ = bench.sample(50)

  // The shaft is half a turn around, where the disturbance is -1.2.
  var drives = List<F64>()
  for _ in 0..2000 {
    drives.push(
      bench.canceller.update(bench.reading, (drives.last() else bench.drive) - 1.2, 0.001)
    )
    expect drives.last() == drives[0] and bench.shows(:cancelling, [1.2])
  }

  for (samples, speed) in [(51, 0.476), (100, 10.0)] {
    for _ in 0..samples {
      _ = bench.sample(1)
      expect bench.shows(:cancelling, [1.2])
    }

    expect bench.canceller.speed is some(measured) and measured.is_near(speed, 0.0005)
  }
}
