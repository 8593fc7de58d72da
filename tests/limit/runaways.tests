// The limit doesn't hide a runaway or a stall, whether it's tight, cut or falling.

import onceperturn { Canceller, Phasor, Settings, Status }
import random
import ../helpers/bench { Bench, have_sizes }
import ../helpers/exact { real, turn }
import ../helpers/limits { derate, lower_to }
import ../helpers/presets { absolute, coarse, usual }

test "a runaway that's cut short is still frozen, at as much of its best as now fits" {
  var bench = Bench.oval(Settings { ..usual, limit: 100.0, patience: 7 }, turns: 100)
  bench.gain = -1.0
  _ = bench.run(each(17, 22, 27))
  expect bench.all_are(:cancelling)

  limit = each(1.0, 1.5, 4.0)
  bench.canceller.set_limit(limit)
  _ = bench.run(100)
  expect bench.all_are(:frozen) and have_sizes(bench.canceller.reports(), [min(limit, 1.2)])
}

test "a runaway that's restored under a lower limit is still frozen at its best" {
  settings = Settings { ..usual, limit: 100.0, patience: 7 }
  var before = Bench.oval(settings, turns: 100)
  before.gain = -1.0
  _ = before.run(each(17, 22, 27))
  expect before.all_are(:cancelling)

  var bench = before.restored(Settings { ..settings, limit: each(1.5, 2.0, 4.0) })
  _ = bench.run(100)
  expect bench.all_are(:frozen) and have_sizes(bench.canceller.reports(), [1.2])
}

test "a runaway under a low limit isn't left worse than its best correction leaves it" {
  response = Phasor.polar(each(1.0, 3.0), each(100.0, 135.0, -160.0).to_radians())
  var canceller = Canceller.new(Settings { ..coarse, harmonics: [1], step: each(0.5, 1.0) })
  need = Phasor { re: 1.2, im: 0.0 }
  limit = each(0.85, 1.0, 1.5)
  cut_at = each(100, 150, 160)
  for i in 0..250 {
    if i == cut_at { canceller.set_limit(limit) }
    turn(edit canceller, [need], [if i < 150 { Phasor { re: 1.0, im: 0.0 } } else { response }])
  }

  at_best = need.minus(response.scaled(min(limit, 1.2))).size()
  expect canceller.reports()[0].remaining is some(left) and left.size() <= 1.03 * at_best
}

test "a limit that keeps going up and down doesn't hide a runaway or a stall" {
  var bench = Bench.oval(usual, turns: 100)
  bench.gain = each(-1.0, 0.0)
  low = each(2.6, 3.0)
  samples_between = each(1, 70, 330, 650)
  for _ in 0..10_000 / samples_between {
    for limit in [low, 20.0] {
      bench.canceller.set_limit(limit)
      _ = bench.sample(samples_between)
    }
  }

  expect bench.all_are(:frozen) and have_sizes(bench.canceller.reports(), [1.2])
}

test "a runaway or a stall is still frozen while the limit falls" {
  (gain, first, last) = each((-1.0, 2.0, 1.8), (-1.0, 2.0, 2.0), (0.0, 3.0, 2.7))
  var bench = Bench { ..Bench.new(Settings { ..usual, step: 1.0 }, turns: 100), gain }
  bench.canceller.set_limit(first)
  lower_to(edit bench, last, turns: 100)
  expect bench.shows(:frozen, [1.2])
}

test "however a limit falls by up to 0.5% a turn, a runaway or a stall is frozen at its best" (
  seed: u32,
) {
  var rng = random.new(seed)
  settings = Settings { ..usual, step: 0.5 + 0.5 * rng.float(), patience: 2 + rng.below(5) }
  var bench = Bench.new(settings, turns: 100 + rng.below(5))
  bench.gain = [0.0, -0.5, -1.0, -5.0, -30.0][rng.below(5)]
  bench.canceller.set_limit(3.0 + rng.float())
  _ = derate(edit bench, edit rng, turns: 60)
  expect bench.shows(:frozen, [1.2])
}

// Each of these used to end `limited`, with up to 70 times the error that its best correction
// leaves.
test "a harmonic that's stuck above its best is frozen, whichever turn the response changed in" {
  (gain, degrees, limit, step) = each(
    (1.0, 180.0, 1.5, 1.0),  // It reaches the limit in one step, and stays there.
    (3.0, 175.0, 1.2, 1.0),
    (30.0, 180.0, 1.1, 1.0),  // Its steps promise less than the noise.
    (30.0, 155.0, 1.1, 0.5),
    (30.0, 40.0, 3.0, 0.8),  // It drops back a little, and then circles at that height.
    (30.0, 40.0, 3.0, 0.5),
    (30.0, 35.0, 100.0, 0.8),
  )

  var canceller = Canceller.new(Settings { ..coarse, harmonics: [1], limit, trial: 0.05, step })
  for _ in 0..each(100..105) { turn(edit canceller, real([1.0]), real([1.0])) }
  for _ in 0..100 {
    turn(edit canceller, real([1.0]), [Phasor.polar(gain, degrees.to_radians())])
  }

  report = canceller.reports()[0]
  expect report.status == :frozen and report.correction.re.is_near(-1.0, 1e-4)
}

test "steps count toward a stall as far as the limit let them go" {
  (limit, status) = each((2.3, Status.limited), (2.5, Status.frozen))
  var bench = Bench.new(
    Settings { ..absolute, limit, step: each(0.5, 1.0), patience: each(3, 8) },
    turns: 100,
  )
  bench.gain = 0.0
  _ = bench.run(100)
  expect bench.report().status == status
}
