// A spell under a lower limit, on a machine whose response isn't the one that was learned.

import onceperturn { Settings, Zero }
import ./bench { Bench, usual }

// The faster speed shifts the response by 22 degrees with a delay of 15, and by 40 with 28.
fn shifted(delay: Int) -> Bench {
  var bench = Bench { ..Bench.new(), delay }
  _ = bench.run(100)
  bench.stride = 140
  _ = bench.run(100)
  bench
}

fn Bench.expect_to_recover(edit self) {
  _ = @run(100)
  expect @report().status == :limited
  @canceller.set_limit(20.0)
  _ = @run(100)
  expect @report().status == :cancelling and @run(1) < 0.01
}

test "a healthy harmonic is limited under a lower limit, and then cancels the error again" {
  var bench = shifted(each(15, 28))
  bench.canceller.set_limit(each(0.85, 1.0, 0.5))
  bench.expect_to_recover()
}

test "so is one that's restored under it" {
  settings = Settings { ..usual, limit: each(0.85, 1.0, 0.5) }
  var bench = shifted(each(15, 28)).restored(settings, each(Zero.kept, Zero.lost))
  bench.expect_to_recover()
}
