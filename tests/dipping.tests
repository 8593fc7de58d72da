// What's left after the limit has dipped and come back.

import math { tau }
import onceperturn { Phasor, Settings, Zero }
import random
import ./helpers/bench { Bench, have_sizes }
import ./helpers/presets { pair, usual }

fn Bench.go_fast(edit self) {
  @speed = 20.0
  @sizes = [3.0, 1.0]
}

// It has run for 100 fast turns, and then for 100 slow ones with a tenth of the disturbance.
fn fast_then_slow() -> Bench {
  var bench = Bench.new(pair)
  bench.go_fast()
  _ = bench.run(100)
  bench.speed = 10.0
  bench.sizes = [0.3, 0.1]
  _ = bench.run(100)
  bench
}

test "a dip at low speed takes nothing from the fast band, or from its save" {
  var bench = fast_then_slow()
  bench.canceller.set_limit(0.85)
  _ = bench.run(50)
  expect have_sizes(bench.canceller.reports_at(20.0), [3.0, 1.0])
  expect have_sizes(bench.restored(pair).canceller.reports_at(20.0), [3.0, 1.0])

  bench.canceller.set_limit(20.0)
  bench.go_fast()
  _ = bench.run(3)
  expect bench.run(20).error < 0.01
}

test "a band is cut as it comes into use, and nothing is clipped" {
  var bench = fast_then_slow()
  bench.canceller.set_limit(0.85)
  bench.go_fast()
  for sample in 0..10_300 {
    if sample == 300 {
      expect have_sizes(bench.canceller.reports(), [0.6375, 0.2125])
    }

    _ = bench.sample(1)
    sum = bench.canceller.reports().sum(report => {
      report.correction.times(Phasor.polar(1.0, tau * F64(report.harmonic * sample) / 100.0)).re
    })

    expect bench.drive.is_near(sum, 1e-9)
  }

  expect bench.shows(:limited, [0.85, 0.0])
}

test "a dip while a restored canceller waits takes nothing from any band" {
  var bench = fast_then_slow().restored(pair)
  text = bench.canceller.save()
  bench.go_fast()
  bench.canceller.set_limit(0.4)
  _ = bench.run(each(0, 2))
  bench.canceller.set_limit(20.0)
  expect bench.canceller.save() == text
}

test "frozen corrections that were cut go back to their best, as far as there's room" {
  var bench = Bench.oval(turns: 100)
  bench.gain = 0.0
  _ = bench.run(50)
  expect bench.shows(:frozen, [1.2, 0.5])

  bench.gain = 1.0
  bench.canceller.set_limit(0.4)
  _ = bench.run(50)
  expect bench.shows(:frozen, [0.4, 0.0])

  (zero, sizes) = each((Zero.kept, [1.2, 0.5]), (Zero.lost, [0.0, 0.0]))
  var restored = bench.restored(pair, zero)
  _ = restored.run(15)
  expect restored.shows(:frozen, sizes)

  bench.canceller.set_limit(1.4)
  _ = bench.run(10)
  expect bench.shows(:frozen, [1.2, 0.2])
  bench.canceller.set_limit(20.0)
  _ = bench.run(10)
  expect bench.shows(:frozen, [1.2, 0.5]) and bench.run(1).error < 0.01
}

test "whatever happens under low limits, unused bands and frozen corrections are as they were" (
  seed: u32,
) {
  var rng = random.new(seed)
  settings = Settings { ..pair, band_edges: [7.0, 15.0] }
  speeds = [5.0, 10.0, 20.0]
  var bench = Bench { ..Bench.new(settings), stride: 400 }

  // Each band learns for a while, and the slower two are then frozen by a reversed drive.
  for speed in speeds {
    bench.speed = speed
    bench.sizes = List.filled_by(2, _ => 0.5 + 2.0 * rng.float())
    bench.gain = 1.0
    _ = bench.run(30 + rng.below(30))
    bench.gain = -1.0
    if speed < 15.0 { _ = bench.run(40) }
  }

  bench.speed = speeds[0]
  _ = bench.run(3)
  before = bench.canceller
  for _ in 0..10 {
    if rng.below(4) == 0 { bench = bench.restored(settings) }
    bench.canceller.set_limit(0.4 + 4.0 * rng.float())
    bench.speed = speeds[rng.below(2)]
    bench.sizes = List.filled_by(2, _ => F64(rng.below(2)) * rng.float())
    bench.gain = F64(rng.between(-1, 1))
    _ = bench.run(rng.below(15))
    expect bench.canceller.reports_at(20.0) == before.reports_at(20.0)
  }

  bench.canceller.set_limit(20.0)
  for speed in speeds[..2] {
    bench.speed = speed
    _ = bench.run(10)
    for i, report in bench.canceller.reports() {
      expect report.status == :frozen
        and report.correction == before.reports_at(speed)[i].correction
    }
  }
}

test "a frozen correction gets new room before a harmonic that's cancelling" {
  var before = Bench { ..Bench.new(turns: 100), gain: 0.0 }
  _ = before.run(50)

  // 2x comes first in the settings, and needs 0.5.
  settings = Settings { ..usual, harmonics: [2, 1], patience: 1 }
  var bench = Bench { ..before.restored(settings), gain: 1.0, sizes: [1.2, 0.5] }
  _ = bench.run(100)
  bench.canceller.set_limit(0.4)
  _ = bench.run(50)
  bench.canceller.set_limit(1.5)
  _ = bench.run(100)
  expect bench.canceller.reports().map(report => report.status) == [:limited, :frozen]
  expect have_sizes(bench.canceller.reports(), [0.3, 1.2])
}
