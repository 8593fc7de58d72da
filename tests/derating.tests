// A limit that falls smoothly.

import onceperturn { Settings, TurnUse }
import random
import ./helpers/bench { Bench }
import ./helpers/presets { usual }

// Lowers the limit steadily, setting it before every sample.
fn Bench.lower_to(edit self, last: F64, turns: Int) {
  first = @canceller.limit()
  for sample in 1..=100 * turns {
    @canceller.set_limit(first + (last - first) * F64(sample) / F64(100 * turns))
    _ = @sample(1)
  }
}

test "a disturbance is still measured and followed while the limit falls" {
  var bench = Bench { ..Bench.new(Settings { ..usual, limit: 3.0 }), sizes: [4.0] }
  _ = bench.run(100)
  bench.sizes = [each(-4.0, 4.0)]
  bench.lower_to(2.0, turns: 300)
  expect bench.report().status == :limited and bench.run(1).error.is_near(2.0, 0.1)
  expect bench.report().remaining is some(left) and left.size().is_near(2.0, 0.1)
}

test "a runaway or a stall is still frozen while the limit falls" {
  (gain, first, last) = each((-1.0, 2.0, 1.8), (-1.0, 2.0, 2.0), (0.0, 3.0, 2.7))
  var bench = Bench { ..Bench.new(Settings { ..usual, step: 1.0 }, turns: 100), gain }
  bench.canceller.set_limit(first)
  bench.lower_to(last, turns: 100)
  expect bench.shows(:frozen, [1.2])
}

test "small cuts only restart a measurement once they add up to over 5%" {
  var bench = Bench.new(turns: 102)
  _ = bench.sample(1)
  (parts, last_turn) = each(([0.98, 0.951], TurnUse.measured), ([0.98, 0.949], TurnUse.settling))
  for part in parts {
    bench.canceller.set_limit(part * 1.2)
    expect bench.report().correction.size().is_near(part * 1.2, 1e-9)
    _ = bench.run(1)
  }

  expect bench.canceller.last_turn == last_turn
}

test "the fastest fall that README.md gives is followed, even straight after a large cut" {
  var bench = Bench.new(turns: 100)
  _ = bench.sample(1)
  bench.canceller.set_limit(1.0)
  for _ in 0..3000 {
    bench.canceller.set_limit(bench.canceller.limit() * (0.992).pow(0.01))
    _ = bench.sample(1)
  }

  // Measurements end after 6 turns and then every 5, so the latest is centered on the 24th.
  expect bench.report().remaining is some(left)
    and left.size().is_near(1.2 - (0.992).powi(24), 0.001)
}

test "a trial that small cuts shrink still shows the true response, in either direction" {
  var before = Bench { ..Bench.new(), speed: each(10.0, -10.0) }
  _ = before.run(100)
  before.gain = 0.0
  _ = before.run(50)

  // 1x is frozen at 1.2, so each cut comes off the trial of 2x.
  var bench = before.restored(Settings { ..usual, harmonics: [1, 2], limit: 1.4 })
  bench.gain = 1.0
  cut_at = each(850, 950, 1099, 1198)
  for sample in 0..1800 {
    if sample == cut_at { bench.canceller.set_limit(1.35) }
    _ = bench.sample(1)
  }

  expect bench.canceller.reports()[1].response is some(response)
    and response.size().is_near(1.0, 0.015)
}

// Lowers the limit by up to 0.5% a turn, in cuts that come anything from a sample to 8 turns apart.
// Returns how many turns were measured.
fn Bench.derate(edit self, edit rng: random.Rng, turns: Int) -> Int {
  per_turn = 1.0 - min(0.005, 0.007 * rng.float())
  samples_between = (800.0).pow(rng.float()).to_int_clamped(1, 800)
  first = rng.below(samples_between)
  var measured = 0
  for sample in 0..100 * turns {
    if sample % samples_between == first {
      @canceller.set_limit(@canceller.limit() * per_turn.pow(F64(samples_between) / 100.0))
    }

    _ = @sample(1)
    if sample % 100 == 0 and @canceller.last_turn == :measured { measured += 1 }
  }

  measured
}

test "however a limit falls by up to 0.5% a turn, a healthy machine is measured, and not frozen" (
  seed: u32,
) {
  var rng = random.new(seed)
  settings = Settings {
    ..usual,
    harmonics: [1, 2],
    trial: 0.05,
    step: 0.2 + 0.3 * rng.float(),
    patience: 1 + rng.below(3),
  }

  sizes = List.filled_by(2, _ => 0.5 + rng.float())
  var bench = Bench { ..Bench.new(settings), sizes }
  _ = bench.run(16)

  // The gain has changed since the trial. The limit starts on either side of what's needed.
  bench.gain = 0.5 * (5.0).pow(rng.float())
  _ = bench.run(150)
  bench.canceller.set_limit(sizes.sum() / bench.gain * (0.8 + 0.4 * rng.float()))
  _ = bench.run(10)
  expect bench.derate(edit rng, turns: 100) >= 79
  for i, report in bench.canceller.reports() {
    expect report.status is :cancelling | :limited
    error = sizes[i] - bench.gain * report.correction.size()
    expect report.remaining is some(left) and left.size().is_near(error.abs(), 0.2)
  }
}

test "however a limit falls by up to 0.5% a turn, a runaway or a stall is frozen at its best" (
  seed: u32,
) {
  var rng = random.new(seed)
  settings = Settings { ..usual, step: 0.5 + 0.5 * rng.float(), patience: 2 + rng.below(5) }
  var bench = Bench.new(settings, turns: 100 + rng.below(5))
  bench.gain = [0.0, -0.5, -1.0, -5.0, -30.0][rng.below(5)]
  bench.canceller.set_limit(3.0 + rng.float())
  _ = bench.derate(edit rng, turns: 60)
  expect bench.shows(:frozen, [1.2])
}
