// How much of the limit each harmonic gets, as it falls and rises. Frozen harmonics come first,
// then trials, and then the rest.

import math { tau }
import onceperturn { Canceller, Settings, Zero }
import ../helpers/bench { Bench, have_sizes }
import ../helpers/exact { real, turn }
import ../helpers/limits { long_limited }
import ../helpers/machine { Machine, total_size }
import ../helpers/presets { coarse, fine, pair, usual }

test "corrections that don't fit are scaled down at once, and then share the limit as usual" {
  var bench = Bench.oval(Settings { ..pair, patience: each(3, 1) })
  _ = bench.sample(10_050)
  expect have_sizes(bench.canceller.reports(), [1.2, 0.5], 0.005)
    and bench.canceller.limit() == 20.0

  before = bench.canceller
  bench.canceller.set_limit(0.85)
  expect have_sizes(bench.canceller.reports(), [0.6, 0.25], 0.005)
    and bench.canceller.limit() == 0.85
  for count in 0..1000 {
    angle = tau * F64(count) / 1000.0
    expect bench.canceller.correction_at(angle).is_near(before.correction_at(angle) / 2.0, 0.001)
  }

  expect bench.run(200).drive <= 0.85
  expect bench.shows(:limited, [0.775, 0.075])
}

test "so are corrections that are restored under a lower limit" {
  var bench = Bench.marked().restored(Settings { ..pair, limit: 0.85, patience: each(3, 1) })
  expect bench.run(2).drive == 0.0
  expect bench.sample(1).drive > 0.0 and have_sizes(bench.canceller.reports(), [0.6, 0.25])
  expect bench.run(198).drive <= 0.85
  expect bench.all_are(:limited) and have_sizes(bench.canceller.reports(), [0.775, 0.075], 0.005)
}

test "extra room is taken up from the next step" {
  var bench = long_limited()
  bench.canceller.set_limit(20.0)
  expect have_sizes(bench.canceller.reports(), [0.775, 0.075], 0.005)
  _ = bench.run(5)
  expect have_sizes(bench.canceller.reports(), [0.9875, 0.2875], 0.005)
  _ = bench.run(55)
  expect bench.all_are(:cancelling) and bench.run(20).error < 0.01
}

test "a harmonic that's dropped takes none of the limit" {
  bench = Bench.marked().restored(Settings { ..usual, limit: 1.3 })
  expect have_sizes(bench.canceller.reports(), [1.2])
}

test "a trial is served after frozen harmonics and before the rest, and still shows the response" {
  // 1x is carried over, frozen or cancelling, and 2x is new.
  (is_frozen, limit, sizes) =
    each((false, 0.85, [0.65, 0.2]), (false, 0.4, [0.2, 0.2]), (true, 1.3, [1.2, 0.1]))

  before = if is_frozen { Bench.frozen() } else { Bench.oval(turns: 100) }
  var bench = before.restored(usual).restored(pair)
  _ = bench.sample(1050)
  expect have_sizes(bench.canceller.reports(), [1.2, 0.2])

  bench.canceller.set_limit(limit)
  expect have_sizes(bench.canceller.reports(), sizes)
  expect bench.run(11).drive <= limit
  expect bench.canceller.reports()[1].response is some(response)
    and response.size().is_near(1.0, 0.005)
}

test "frozen harmonics are served in order, and grow back without a thaw" {
  var bench = Bench.frozen().restored(pair)
  _ = bench.run(10)
  bench.canceller.set_limit(1.5)
  expect have_sizes(bench.canceller.reports(), [1.2, 0.3])

  bench.canceller.set_limit(20.0)
  _ = bench.run(50)
  expect bench.all_are(:frozen) and have_sizes(bench.canceller.reports(), [1.2, 0.5])
  bench.canceller.thaw()
  _ = bench.run(80)
  expect bench.run(1).error < 0.01
}

test "frozen harmonics are served in the order of the new settings" {
  (harmonics, sizes) = each(([1, 2], [1.2, 0.3]), ([2, 1], [0.5, 1.0]))
  var bench =
    Bench.frozen().restored(Settings { ..pair, limit: 1.5, harmonics: copy harmonics[..] })
  _ = bench.run(100)
  expect bench.all_are(:frozen) and have_sizes(bench.canceller.reports(), sizes)
}

test "a frozen harmonic is served before one that's cancelling and comes first" {
  // Only 2x is carried over frozen, and 1x is then learned again.
  var both = Bench.frozen().restored(Settings { ..pair, harmonics: [2] }).restored(pair)
  _ = both.run(100)

  (limit, sizes) = each((1.0, [0.5, 0.5]), (0.4, [0.0, 0.4]))
  var bench = both.restored(Settings { ..pair, limit })
  expect have_sizes(bench.canceller.reports(), sizes)
  _ = bench.run(100)
  expect bench.canceller.reports().map(report => report.status) == [:limited, :frozen]
}

test "frozen corrections that were cut go back to their best, as far as there's room" {
  var bench = Bench.oval(turns: 100)
  bench.gain = 0.0
  _ = bench.run(50)
  expect bench.shows(:frozen, [1.2, 0.5])

  bench.gain = 1.0
  bench.canceller.set_limit(0.4)
  _ = bench.run(50)
  expect bench.shows(:frozen, [0.4, 0.0])

  (zero, sizes) = each((Zero.kept, [1.2, 0.5]), (Zero.lost, [0.0, 0.0]))
  var restored = bench.restored(pair, zero)
  _ = restored.run(15)
  expect restored.shows(:frozen, sizes)

  bench.canceller.set_limit(1.4)
  _ = bench.run(10)
  expect bench.shows(:frozen, [1.2, 0.2])
  bench.canceller.set_limit(20.0)
  _ = bench.run(10)
  expect bench.shows(:frozen, [1.2, 0.5]) and bench.run(1).error < 0.01
}

test "a frozen correction gets new room before a harmonic that's cancelling" {
  var before = Bench { ..Bench.new(turns: 100), gain: 0.0 }
  _ = before.run(50)

  // 2x comes first in the settings, and needs 0.5.
  settings = Settings { ..usual, harmonics: [2, 1], patience: 1 }
  var bench = Bench { ..before.restored(settings), gain: 1.0, sizes: [1.2, 0.5] }
  _ = bench.run(100)
  bench.canceller.set_limit(0.4)
  _ = bench.run(50)
  bench.canceller.set_limit(1.5)
  _ = bench.run(100)
  expect bench.canceller.reports().map(report => report.status) == [:limited, :frozen]
  expect have_sizes(bench.canceller.reports(), [0.3, 1.2])
}

test "a tight limit is used in full, and never passed" {
  var canceller = Canceller.new(Settings { ..fine, limit: 2.0 }), machine = Machine { lag: 1e-6 }
  for _ in 0..100 {
    _ = machine.run(edit canceller, 1)
    expect total_size(canceller) <= 2.0 + 1e-12
  }

  // They need 2.7 between them, and the least squared error comes of sharing the shortfall evenly.
  expect machine.peak_drive <= 2.0
  for report in canceller.reports() {
    expect report.status == :limited
    expect report.remaining is some(wave) and wave.size().is_near(0.35, 0.01)
  }

  machine.waves[0].size = 1.0
  expect machine.run(edit canceller, 80) < 0.01
}

test "a tight limit is shared so as to leave the least squared error" {
  var canceller = Canceller.new(Settings { ..coarse, limit: 3.0 })
  for _ in 0..200 {
    turn(edit canceller, real([2.0, 4.0, 0.0]), real([1.0, 2.0, 1.0]))
  }

  // Each needs 2. The second removes twice the error, so it gives up a quarter as much.
  sizes = canceller.reports().map(report => report.correction.size())
  expect sizes[0].is_near(1.2, 1e-3) and sizes[1].is_near(1.8, 1e-3)
}
