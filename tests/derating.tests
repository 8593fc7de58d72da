// A limit that falls smoothly.

import onceperturn { Settings }
import ./bench { Bench, usual }

// Lowers the limit steadily, setting it before every sample.
fn Bench.lower_to(edit self, last: F64, turns: Int) {
  first = @canceller.limit()
  for sample in 1..=100 * turns {
    @canceller.set_limit(first + (last - first) * F64(sample) / F64(100 * turns))
    _ = @sample()
  }
}

test "a disturbance is still measured and followed while the limit falls" {
  var bench = Bench { ..Bench.new(Settings { ..usual, limit: 3.0 }), sizes: [4.0] }
  _ = bench.run(100)
  bench.sizes = [each(-4.0, 4.0)]
  bench.lower_to(2.0, turns: 300)
  expect bench.report().status == :limited and bench.run(1).is_near(2.0, 0.1)
  expect bench.report().remaining is some(left) and left.size().is_near(2.0, 0.1)
}

test "a runaway or a stall is still frozen while the limit falls" {
  (gain, first, last) = each((-1.0, 2.0, 1.8), (-1.0, 2.0, 2.0), (0.0, 3.0, 2.7))
  var bench = Bench { ..Bench.new(Settings { ..usual, step: 1.0 }, turns: 100), gain }
  bench.canceller.set_limit(first)
  bench.lower_to(last, turns: 100)
  expect bench.shows(:frozen, [1.2])
}
