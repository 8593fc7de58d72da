// What a lower limit does to a band that isn't in use. None is while a restored canceller waits.

import math { tau }
import onceperturn { Phasor, Settings }
import random
import ../helpers/bench { Bench, have_sizes }
import ../helpers/presets { pair }

fn Bench.go_fast(edit self) {
  @speed = 20.0
  @sizes = [3.0, 1.0]
}

// It has run for 100 fast turns, and then for 100 slow ones with a tenth of the disturbance.
fn fast_then_slow() -> Bench {
  var bench = Bench.new(pair)
  bench.go_fast()
  _ = bench.run(100)
  bench.speed = 10.0
  bench.sizes = [0.3, 0.1]
  _ = bench.run(100)
  bench
}

test "another band is only cut as it comes into use, and interrupts nothing" {
  speed = each(20.0, -10.0)
  var bench = Bench { ..Bench.oval(), speed }
  _ = bench.run(100)

  // It needs a quarter as much at this speed.
  bench = Bench { ..bench, speed: 10.0, gain: 4.0 }
  _ = bench.sample(2850)
  var untouched = copy bench
  bench.canceller.set_limit(0.85)
  expect have_sizes(bench.canceller.reports_at(speed), [1.2, 0.5])
  for _ in 0..2000 {
    _ = bench.sample(1)
    _ = untouched.sample(1)
    expect bench.drive == untouched.drive
  }

  bench = Bench { ..bench, speed, gain: 1.0 }
  expect bench.run(2).drive <= 0.85 and have_sizes(bench.canceller.reports(), [0.6, 0.25])
  expect bench.run(198).drive <= 0.85
  expect bench.all_are(:limited) and have_sizes(bench.canceller.reports(), [0.775, 0.075], 0.005)
}

test "a dip at low speed takes nothing from the fast band, or from its save" {
  var bench = fast_then_slow()
  bench.canceller.set_limit(0.85)
  _ = bench.run(50)
  expect have_sizes(bench.canceller.reports_at(20.0), [3.0, 1.0])
  expect have_sizes(bench.restored(pair).canceller.reports_at(20.0), [3.0, 1.0])

  bench.canceller.set_limit(20.0)
  bench.go_fast()
  _ = bench.run(3)
  expect bench.run(20).error < 0.01
}

test "a band is cut as it comes into use, and nothing is clipped" {
  var bench = fast_then_slow()
  bench.canceller.set_limit(0.85)
  bench.go_fast()
  for sample in 0..10_300 {
    if sample == 300 {
      expect have_sizes(bench.canceller.reports(), [0.6375, 0.2125])
    }

    _ = bench.sample(1)
    sum = bench.canceller.reports().sum(report => {
      report.correction.times(Phasor.polar(1.0, tau * F64(report.harmonic * sample) / 100.0)).re
    })

    expect bench.drive.is_near(sum, 1e-9)
  }

  expect bench.shows(:limited, [0.85, 0.0])
}

test "whatever happens under low limits, unused bands and frozen corrections are as they were" (
  seed: u32,
) {
  var rng = random.new(seed)
  settings = Settings { ..pair, band_edges: [7.0, 15.0] }
  speeds = [5.0, 10.0, 20.0]
  var bench = Bench { ..Bench.new(settings), stride: 400 }

  // Each band learns for a while, and the slower two are then frozen by a reversed drive.
  for speed in speeds {
    bench.speed = speed
    bench.sizes = List.filled_by(2, _ => 0.5 + 2.0 * rng.float())
    bench.gain = 1.0
    _ = bench.run(30 + rng.below(30))
    bench.gain = -1.0
    if speed < 15.0 { _ = bench.run(40) }
  }

  bench.speed = speeds[0]
  _ = bench.run(3)
  before = bench.canceller
  for _ in 0..10 {
    if rng.below(4) == 0 { bench = bench.restored(settings) }
    bench.canceller.set_limit(0.4 + 4.0 * rng.float())
    bench.speed = speeds[rng.below(2)]
    bench.sizes = List.filled_by(2, _ => F64(rng.below(2)) * rng.float())
    bench.gain = F64(rng.between(-1, 1))
    _ = bench.run(rng.below(15))
    expect bench.canceller.reports_at(20.0) == before.reports_at(20.0)
  }

  bench.canceller.set_limit(20.0)
  for speed in speeds[..2] {
    bench.speed = speed
    _ = bench.run(10)
    for i, report in bench.canceller.reports() {
      expect report.status == :frozen
        and report.correction == before.reports_at(speed)[i].correction
    }
  }
}

test "every band is fitted to the limit, and not just the one that was in use" {
  var before = Bench { ..Bench.oval(), speed: -20.0 }
  _ = before.run(100)
  before.speed = 10.0
  _ = before.run(2)
  bench = before.restored(Settings { ..pair, limit: 0.85 })
  expect have_sizes(bench.canceller.reports_at(-20.0), [0.6, 0.25])
}

test "a restored canceller takes a limit while it waits, and goes on waiting" {
  var bench = Bench.marked().restored(pair)
  bench.canceller.set_limit(0.85)
  expect bench.run(2).drive == 0.0
  expect bench.sample(1).drive > 0.0 and have_sizes(bench.canceller.reports(), [0.6, 0.25], 0.005)
}

test "at any time in the wait, that's just like restoring under the lower limit" {
  before = if each(false, true) { Bench.frozen() } else { Bench.marked() }
  lower = Settings { ..pair, limit: 0.85 }
  var bench = before.restored(pair, :marked).moved(gives_mark: true)
  var other = before.restored(lower, :marked).moved(gives_mark: true)

  // The mark is given after 77 samples, and the wait ends at the 123rd.
  set_at = each(0, 50, 100, 122)
  for sample in 0..3000 {
    if sample == set_at { bench.canceller.set_limit(0.85) }
    _ = bench.sample(1)
    _ = other.sample(1)
    expect bench.drive.is_near(other.drive, 1e-9)
  }
}

test "a dip while a restored canceller waits takes nothing from any band" {
  var bench = fast_then_slow().restored(pair)
  text = bench.canceller.save()
  bench.go_fast()
  bench.canceller.set_limit(0.4)
  _ = bench.run(each(0, 2))
  bench.canceller.set_limit(20.0)
  expect bench.canceller.save() == text
}

test "a frozen band is only cut as it comes into use, and then grows back" {
  var bench = Bench { ..Bench.oval(), speed: 20.0 }
  _ = bench.run(100)
  bench.gain = 0.0
  _ = bench.run(50)
  bench = Bench { ..bench, gain: 1.0, speed: 10.0 }
  _ = bench.run(3)
  bench.canceller.set_limit(0.4)
  fast = bench.canceller.reports_at(20.0)
  expect fast.all(report => report.status == :frozen) and have_sizes(fast, [1.2, 0.5], 0.005)

  bench.speed = 20.0
  _ = bench.run(3)
  expect bench.shows(:frozen, [0.4, 0.0])
  bench.canceller.set_limit(20.0)
  _ = bench.run(10)
  expect bench.shows(:frozen, [1.2, 0.5])
}

test "a band that's restored under a lower limit stays cut until it's used, even if that's raised" {
  var before = Bench { ..Bench.oval(), speed: 20.0 }
  _ = before.run(100)
  var bench = Bench { ..before.restored(Settings { ..pair, limit: 0.85 }), speed: 10.0 }
  bench.canceller.set_limit(20.0)
  _ = bench.run(50)
  expect have_sizes(bench.canceller.reports_at(20.0), [0.6, 0.25], 0.005)

  bench.speed = 20.0
  _ = bench.run(63)
  expect bench.shows(:cancelling, [1.2, 0.5])
}
