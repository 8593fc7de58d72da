// Carrying on from a save, with a lower limit.

import onceperturn { Settings }
import ./helpers/bench { Bench, have_sizes }
import ./helpers/presets { pair, usual }

test "corrections that don't fit are scaled down together, and then share the limit as usual" {
  var bench = Bench.marked().restored(Settings { ..pair, limit: 0.85, patience: each(3, 1) })
  expect bench.run(2).drive == 0.0
  expect bench.sample(1).drive > 0.0 and have_sizes(bench.canceller.reports(), [0.6, 0.25])
  expect bench.run(198).drive <= 0.85
  expect bench.all_are(:limited) and have_sizes(bench.canceller.reports(), [0.775, 0.075], 0.005)
}

test "frozen harmonics are served in the order of the new settings" {
  (harmonics, sizes) = each(([1, 2], [1.2, 0.3]), ([2, 1], [0.5, 1.0]))
  var bench =
    Bench.frozen().restored(Settings { ..pair, limit: 1.5, harmonics: copy harmonics[..] })
  _ = bench.run(100)
  expect bench.all_are(:frozen) and have_sizes(bench.canceller.reports(), sizes)
}

test "a frozen harmonic is served before one that's cancelling and comes first" {
  // Only 2x is carried over frozen, and 1x is then learned again.
  var both = Bench.frozen().restored(Settings { ..pair, harmonics: [2] }).restored(pair)
  _ = both.run(100)

  (limit, sizes) = each((1.0, [0.5, 0.5]), (0.4, [0.0, 0.4]))
  var bench = both.restored(Settings { ..pair, limit })
  expect have_sizes(bench.canceller.reports(), sizes)
  _ = bench.run(100)
  expect bench.canceller.reports().map(report => report.status) == [:limited, :frozen]
}

test "a harmonic that's dropped takes none of the limit" {
  bench = Bench.marked().restored(Settings { ..usual, limit: 1.3 })
  expect have_sizes(bench.canceller.reports(), [1.2])
}

test "every band is fitted to the limit, and not just the one that was in use" {
  var before = Bench { ..Bench.oval(), speed: -20.0 }
  _ = before.run(100)
  before.speed = 10.0
  _ = before.run(2)
  bench = before.restored(Settings { ..pair, limit: 0.85 })
  expect have_sizes(bench.canceller.reports_at(-20.0), [0.6, 0.25])
}

test "corrections that use all of the same limit are restored exactly" {
  settings = Settings { ..pair, limit: 0.4 + 0.013 * F64(each(0..40)), step: each(0.5, 1.0) }
  var before = Bench.oval(settings, turns: 15)
  for _ in 0..8 {
    _ = before.run(5)
    expect before.restored(settings).canceller.reports() == before.canceller.reports()
  }
}

test "the error that a cut adds isn't worsening, even if it's far more than the response predicts" {
  // The gain has risen since the trial, and a single worsening would freeze it.
  settings = Settings { ..usual, step: 0.2 }
  var before = Bench.oval(Settings { ..settings, patience: 9 }, turns: 100)
  before.gain = each(1.0, 3.0, 6.0)
  _ = before.run(200)
  expect before.all_are(:cancelling)

  touchy = Settings { ..settings, limit: 0.4 / before.gain, patience: 1, trial: 0.05 }
  var bench = before.restored(touchy)

  // A save that's made before the next measurement remembers the cut.
  if each(false, true) { bench = bench.restored(touchy) }
  _ = bench.run(100)
  expect bench.all_are(:limited)
}

test "a runaway that a lower limit cuts short is still frozen at its best" {
  settings = Settings { ..usual, limit: 100.0, patience: 7 }
  var before = Bench.oval(settings, turns: 100)
  before.gain = -1.0
  _ = before.run(each(17, 22, 27))
  expect before.all_are(:cancelling)

  var bench = before.restored(Settings { ..settings, limit: each(1.5, 2.0, 4.0) })
  _ = bench.run(100)
  expect bench.all_are(:frozen) and have_sizes(bench.canceller.reports(), [1.2])
}
