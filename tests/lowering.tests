// Carrying on from a save, with a lower limit.

import onceperturn { Canceller, Settings }
import ./shaft { Shaft, have_sizes, saved_after, saved_frozen, usual }

fn limited_to(limit: F64, text: Str, settings: Settings = usual) -> Shaft {
  Shaft { canceller: Canceller.restore(Settings { ..settings, limit }, text, :kept) }
}

test "corrections that don't fit are scaled down together, and then share the limit as usual" {
  var shaft = limited_to(0.85, saved_after(), Settings { ..usual, patience: each(3, 1) })
  expect shaft.run(2).drive == 0.0
  expect shaft.sample(1).drive > 0.0 and have_sizes(shaft.canceller.reports(), [0.6, 0.25])
  expect shaft.run(198).drive <= 0.85
  expect shaft.all_are(:limited) and have_sizes(shaft.canceller.reports(), [0.775, 0.075], 0.005)
}

test "frozen harmonics are served in the order of the new settings" {
  (harmonics, sizes) = each(([1, 2], [1.2, 0.3]), ([2, 1], [0.5, 1.0]))
  var shaft = limited_to(1.5, saved_frozen(), Settings { ..usual, harmonics: copy harmonics[..] })
  _ = shaft.run(100)
  expect shaft.all_are(:frozen) and have_sizes(shaft.canceller.reports(), sizes)
}

test "a frozen harmonic is served before one that's cancelling and comes first" {
  // Only 2x is carried over frozen, and 1x is then learned again.
  second = limited_to(20.0, saved_frozen(), Settings { ..usual, harmonics: [2] })
  var both = limited_to(20.0, second.canceller.save())
  _ = both.run(100)

  (limit, sizes) = each((1.0, [0.5, 0.5]), (0.4, [0.0, 0.4]))
  var shaft = limited_to(limit, both.canceller.save())
  expect have_sizes(shaft.canceller.reports(), sizes)
  _ = shaft.run(100)
  expect shaft.canceller.reports().map(report => report.status) == [:limited, :frozen]
}

test "a harmonic that's dropped takes none of the limit" {
  shaft = limited_to(1.3, saved_after(), Settings { ..usual, harmonics: [1] })
  expect have_sizes(shaft.canceller.reports(), [1.2])
}

test "every band is fitted to the limit, and not just the one that was in use" {
  var before = Shaft { canceller: Canceller.new(usual), speed: -20.0 }
  _ = before.run(100)
  before.speed = 10.0
  _ = before.run(2)
  expect have_sizes(limited_to(0.85, before.canceller.save()).canceller.reports_at(-20.0), [
    0.6, 0.25,
  ])
}

test "corrections that use all of the same limit are restored exactly" {
  settings = Settings { ..usual, limit: 0.4 + 0.013 * F64(each(0..40)), step: each(0.5, 1.0) }
  var before = Shaft { canceller: Canceller.new(settings) }
  _ = before.run(15)
  for _ in 0..8 {
    _ = before.run(5)
    expect Canceller.restore(settings, before.canceller.save(), :kept).reports()
      == before.canceller.reports()
  }
}

test "the error that a cut adds isn't worsening, even if it's far more than the response predicts" {
  // The gain has risen since the trial, and a single worsening would freeze it.
  settings = Settings { ..usual, harmonics: [1], step: 0.2 }
  var before = Shaft { canceller: Canceller.new(Settings { ..settings, patience: 9 }) }
  _ = before.run(100)
  before.gain = each(1.0, 3.0, 6.0)
  _ = before.run(200)
  expect before.all_are(:cancelling)

  limit = 0.4 / before.gain
  touchy = Settings { ..settings, patience: 1, trial: 0.05 }
  var shaft = limited_to(limit, before.canceller.save(), touchy)

  // A save that's made before the next measurement remembers the cut.
  if each(false, true) { shaft = limited_to(limit, shaft.canceller.save(), touchy) }
  shaft.gain = before.gain
  _ = shaft.run(100)
  expect shaft.all_are(:limited)
}

test "a runaway that a lower limit cuts short is still frozen at its best" {
  settings = Settings { ..usual, harmonics: [1], limit: 100.0, patience: 7 }
  var before = Shaft { canceller: Canceller.new(settings) }
  _ = before.run(100)
  before.gain = -1.0
  _ = before.run(each(17, 22, 27))
  expect before.all_are(:cancelling)

  var shaft = Shaft {
    ..limited_to(each(1.5, 2.0, 4.0), before.canceller.save(), settings),
    gain: -1.0,
  }

  _ = shaft.run(100)
  expect shaft.all_are(:frozen) and have_sizes(shaft.canceller.reports(), [1.2])
}
