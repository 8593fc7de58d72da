// Things that must never happen, tried on machines and inputs that are as awkward as possible.

import math { tau }
import onceperturn { Canceller, InvalidSave, Phasor, Settings, Zero }
import random
import ./helpers/exact { real, turn }
import ./helpers/machine { total_size }
import ./helpers/presets { coarse }

test "however the response changes, a harmonic isn't left worse than its best correction leaves it" {
  response = Phasor.polar(each(0.3, 1.0, 3.0, 6.0, 30.0), F64(each(0..24)) * tau / 24.0)
  var canceller = Canceller.new(Settings {
    ..coarse,
    harmonics: [1],
    limit: each(1.2, 1.5, 3.0, 100.0),
    trial: 0.05,
    step: each(0.5, 1.0),
  })

  for _ in 0..100 { turn(edit canceller, real([1.0]), real([1.0])) }
  for _ in 0..500 { turn(edit canceller, real([1.0]), [response]) }

  // The best correction was -1.
  at_best = (1.0 - response.re).hypot(response.im)
  expect canceller.reports()[0].remaining is some(wave) and wave.size() <= 1.03 * at_best + 0.05
}

// Each of these used to end `limited`, with up to 70 times the error that its best correction
// leaves.
test "a harmonic that's stuck above its best is frozen, whichever turn the response changed in" {
  (gain, degrees, limit, step) = each(
    (1.0, 180.0, 1.5, 1.0),  // It reaches the limit in one step, and stays there.
    (3.0, 175.0, 1.2, 1.0),
    (30.0, 180.0, 1.1, 1.0),  // Its steps promise less than the noise.
    (30.0, 155.0, 1.1, 0.5),
    (30.0, 40.0, 3.0, 0.8),  // It drops back a little, and then circles at that height.
    (30.0, 40.0, 3.0, 0.5),
    (30.0, 35.0, 100.0, 0.8),
  )

  var canceller = Canceller.new(Settings { ..coarse, harmonics: [1], limit, trial: 0.05, step })
  for _ in 0..each(100..105) { turn(edit canceller, real([1.0]), real([1.0])) }
  for _ in 0..100 {
    turn(edit canceller, real([1.0]), [Phasor.polar(gain, degrees.to_radians())])
  }

  report = canceller.reports()[0]
  expect report.status == :frozen and report.correction.re.is_near(-1.0, 1e-4)
}

test "one jump in a cancelled disturbance freezes nothing, even if the limit has no room for it" {
  disturbance = Phasor.polar(each(2.0, 5.0, 30.0), F64(each(0..4)) * tau / 6.0)
  limit = each(0.5, 1.02, 1.5, 100.0)
  var canceller =
    Canceller.new(Settings { ..coarse, harmonics: [1], limit, trial: 0.05, step: each(0.5, 1.0) })

  for _ in 0..each(100..105) { turn(edit canceller, real([1.0]), real([1.0])) }
  for _ in 0..100 { turn(edit canceller, [disturbance], real([1.0])) }

  report = canceller.reports()[0]
  expect report.status is :cancelling | :limited
  expect report.remaining is some(wave)
    and wave.size().is_near(max(0.0, disturbance.size() - limit), 0.01)
}

test "a harmonic that gives way to another isn't frozen for it" {
  var canceller = Canceller.new(Settings { ..coarse, limit: 3.0, step: each(0.2, 0.5) })
  for _ in 0..200 {
    turn(edit canceller, real([3.0, 0.0, 0.0]), real([1.0, 1.0, 1.0]))
  }

  for _ in 0..200 {
    turn(edit canceller, real([3.0, 3.0, 0.0]), real([1.0, 1.0, 1.0]))
  }

  for report in canceller.reports()[..2] {
    expect report.status == :limited and report.correction.size().is_near(1.5, 0.01)
  }
}

test "on any steady machine that responds, each harmonic dies away at the chosen rate" (seed: u32) {
  var rng = random.new(seed)

  // Errors and corrections can be in any units, and each harmonic has its own gain and timing.
  unit = (10.0).powi(rng.between(-30, 30))
  gain = (10.0).powi(rng.between(-30, 30))
  needs = List.filled_by(3, _ => Phasor.polar(unit * (0.1 + rng.float()), tau * rng.float()))
  responses =
    List.filled_by(3, _ => Phasor.polar(gain * (0.1 + 9.0 * rng.float()), tau * rng.float()))
  disturbances = List.filled_by(3, i => needs[i].times(responses[i]))
  settings = Settings {
    ..coarse,
    limit: 1.001 * needs.sum(need => need.size()),
    trial: unit * (0.01 + 0.08 * rng.float()),
    step: 0.1 + 0.9 * rng.float(),
    patience: 1 + rng.below(3),
    settle_turns: 1 + rng.below(2),
    turns_per_measurement: 2 + rng.below(4),
  }

  // The first turn is partial, and the trial takes three measurements.
  var canceller = Canceller.new(settings)
  turns_per_step = settings.settle_turns + settings.turns_per_measurement
  for _ in 0..1 + 3 * turns_per_step { turn(edit canceller, disturbances, responses) }

  for steps in 1..=20 {
    for _ in 0..turns_per_step { turn(edit canceller, disturbances, responses) }
    for i, report in canceller.reports() {
      left = report.remaining else panic("it has been measured")
      expect report.status == :cancelling
      expect (left.size() / disturbances[i].size()).is_near((1.0 - settings.step).powi(steps), 1e-6)
    }
  }
}

test "however the limit has moved, nothing on a steady machine freezes or fails to die away" (
  seed: u32,
) {
  var rng = random.new(seed)
  needs = List.filled_by(3, _ => Phasor.polar(0.1 + rng.float(), tau * rng.float()))
  responses = List.filled_by(3, _ => Phasor.polar(0.1 + 9.0 * rng.float(), tau * rng.float()))
  disturbances = List.filled_by(3, i => needs[i].times(responses[i]))
  var canceller = Canceller.new(Settings {
    ..coarse,
    trial: 0.01 + 0.08 * rng.float(),
    step: 0.2 + 0.8 * rng.float(),
    patience: 1 + rng.below(3),
    settle_turns: 1 + rng.below(2),
    turns_per_measurement: 2 + rng.below(3),
  })

  longest_wait = 1 + rng.below(20)
  for _ in 0..20 {
    limit = 0.3 + 3.0 * rng.float()
    canceller.set_limit(limit)
    for _ in 0..rng.below(longest_wait + 1) {
      expect total_size(canceller) <= limit * (1.0 + 1e-12)
      turn(edit canceller, disturbances, responses)
    }
  }

  canceller.set_limit(5.0)
  for _ in 0..200 { turn(edit canceller, disturbances, responses) }
  for i, report in canceller.reports() {
    expect report.status == :cancelling and report.correction.plus(needs[i]).size() < 0.001
  }
}

test "a tight limit is shared so as to leave the least squared error" {
  var canceller = Canceller.new(Settings { ..coarse, limit: 3.0 })
  for _ in 0..200 {
    turn(edit canceller, real([2.0, 4.0, 0.0]), real([1.0, 2.0, 1.0]))
  }

  // Each needs 2. The second removes twice the error, so it gives up a quarter as much.
  sizes = canceller.reports().map(report => report.correction.size())
  expect sizes[0].is_near(1.2, 1e-3) and sizes[1].is_near(1.8, 1e-3)
}

test "an error that grows is frozen just the same in any units" {
  gain = each(1e-6, 1.0, 1e6)
  var canceller = Canceller.new(Settings { ..coarse, harmonics: [1], limit: 100.0 })
  for _ in 0..100 { turn(edit canceller, real([gain]), real([gain])) }

  // Each step now makes the error half as large again, but it's harmless until it passes 0.2.
  for _ in 0..25 { turn(edit canceller, real([-0.99 * gain]), real([-gain])) }
  expect canceller.reports()[0].status == :cancelling
  for _ in 0..40 { turn(edit canceller, real([-0.99 * gain]), real([-gain])) }
  expect canceller.reports()[0].status == :frozen
}

type Event =
  | sample(Int, F64, F64)
  | turns(u8, u16)  // How many turns to run, and the seed of the machine to run them on.
  | thaw
  | mark(Int)
  | power_up(Zero)
  | set_limit(u8)  // The limit becomes 1 to 256 times the least that it can be.

test "no input passes the limit, or makes a number that isn't finite" (
  events: List<Event>,
  scale: i8,
) {
  var limit = (10.0).powi(Int(scale))
  var highest_limit = limit
  settings = Settings {
    ..coarse,
    limit,
    trial: limit / 3.0,
    patience: 1,
    band_edges: [50.0],
    turns_per_measurement: 2,
  }

  var canceller = Canceller.new(settings)
  for event in events {
    match event {
      :sample(count, error, seconds) => {
        drive = canceller.update(count, error, seconds) catch _ { continue }
        expect drive.abs() <= limit
      }
      :turns(count, seed) => {
        var rng = random.new(seed)
        size = limit * (10.0).powi(rng.between(-3, 20))
        gain = size / limit * (10.0).powi(rng.between(-2, 2))
        disturbances = List.filled_by(3, _ => Phasor.polar(size * rng.float(), tau * rng.float()))
        responses = List.filled_by(3, _ => Phasor.polar(gain * rng.float(), tau * rng.float()))
        for _ in 0..count {
          turn(edit canceller, disturbances, responses)
          expect total_size(canceller) <= limit * (1.0 + 1e-12)
        }
      }
      :thaw => canceller.thaw()
      :mark(count) => canceller.mark(count) catch _ {}
      :power_up(zero) => {
        // Whatever it has been through, its own save is never called damaged.
        canceller = Canceller.restore(
          settings,
          canceller.save(),
          zero,
        ) catch InvalidSave(:no_mark) {
          continue
        }

        limit = settings.limit
        highest_limit = limit
      }
      :set_limit(extra) => {
        limit = settings.limit * (1.0 + F64(extra))
        highest_limit = max(highest_limit, limit)
        canceller.set_limit(limit)
      }
    }

    expect canceller.limit() == limit and total_size(canceller) <= limit * (1.0 + 1e-12)

    // A band that isn't in use keeps what it had under an earlier limit.
    for speed in [1.0, 99.0, -1.0, -99.0] {
      expect canceller.reports_at(speed).sum(report => report.correction.size())
        <= highest_limit * (1.0 + 1e-12)
    }

    expect canceller.reports().all(report => (report.remaining?.size() else 0.0).is_finite())
  }
}
