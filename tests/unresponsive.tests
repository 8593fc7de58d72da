// Trials that make no difference to the error.

import onceperturn { Settings }
import random
import ./helpers/bench { Bench }
import ./helpers/presets { one_band, one_band_pair }

// It's sampled each millisecond at any speed, so its samples needn't divide a turn evenly.
fn uneven(settings: Settings, stride: Int) -> Bench {
  Bench { ..Bench.new(settings), stride, speed: F64(stride) / 10.0 }
}

test "a stuck sensor teaches nothing, and a thaw recovers once it works" {
  var bench = Bench { ..uneven(one_band, stride: 103), offset: 2048.0, sensitivity: 0.0 }
  for turns in [100, 2900] {
    expect bench.run(turns).drive <= 0.2
    expect bench.report().status == :unresponsive and bench.report().response is none
  }

  bench.sensitivity = 1.0
  bench.canceller.thaw()
  _ = bench.run(100)
  expect bench.shows(:cancelling, [1.2])
}

test "nor does one that's stuck at a reading so small that it has lost digits" {
  offset = each(1e-310, 3e-318)
  var bench = Bench { ..uneven(one_band, stride: each(70..140)), offset, sensitivity: 0.0 }
  _ = bench.run(60)
  expect bench.report().status == :unresponsive
}

test "a faint response on a large offset is still learned" {
  sensitivity = each(1e-6, 1e-9)
  var bench = Bench { ..uneven(one_band, stride: 103), offset: 2048.0, sensitivity }
  _ = bench.run(100)
  expect bench.shows(:cancelling, [1.2])
}

test "with the drive off, what uneven samples leak from one harmonic to another teaches nothing" {
  var bench = Bench { ..uneven(one_band_pair, stride: each(90, 130, 270)), gain: 0.0 }
  _ = bench.run(100)
  expect bench.shows(:unresponsive, [0.0, 0.0])
}

test "a trial that frozen harmonics left next to no room teaches nothing" {
  var before = Bench.new(one_band, turns: 100)
  before.gain = 0.0
  _ = before.run(50)
  expect before.shows(:frozen, [1.2])

  // The disturbance happens to change for just as long as the trial.
  var bench = Bench { ..before.restored(one_band_pair), gain: 1.0 }
  bench.canceller.set_limit(each(0.85, before.report().correction.size() + 1e-5))
  for (size, turns) in [(0.5, 7), (0.52, 5), (0.5, 88)] {
    bench.sizes = [1.2, size]
    _ = bench.run(turns)
    expect bench.canceller.reports()[1].response is none
  }

  bench.canceller.set_limit(20.0)
  bench.canceller.thaw()
  _ = bench.run(100)
  expect bench.shows(:cancelling, [1.2, 0.5])
}

test "whatever a steady sensor reads, at any speed, only a drive that works has a response" (
  seed: u32,
) {
  var rng = random.new(seed)
  offset = (2.0 * rng.float() - 1.0) * (10.0).powi(rng.between(-140, 140))
  sizes = List.filled_by(2, _ => F64(rng.below(2)) * rng.float())
  var bench = Bench { ..uneven(one_band_pair, stride: 30 + rng.below(370)), sizes, offset }
  (bench.gain, bench.sensitivity) = match rng.below(3) {
    0 => (1.0, 0.0)
    1 => (0.0, offset * (0.1).powi(rng.below(16)))
    else => (1.0, offset * (0.1).powi(rng.below(12)))
  }

  _ = bench.run(60)
  responds = bench.gain != 0.0 and bench.sensitivity != 0.0
  for report in bench.canceller.reports() {
    expect (report.response is not none) == responds
    if bench.sensitivity == 0.0 { expect report.status == :unresponsive }
  }
}
