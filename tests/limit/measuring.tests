// A large cut starts the measurement again, and small ones let it go on.

import onceperturn { Settings, TurnUse }
import ../helpers/bench { Bench }
import ../helpers/limits { lower_to }
import ../helpers/presets { pair, usual }

test "a cut drops the turns so far, and waits out this turn and the usual settling" {
  settle_turns = each(0, 1, 3)
  var bench = Bench.oval(Settings { ..pair, settle_turns }, turns: 100)
  _ = bench.sample(each(50, 150, 250, 350, 450))
  bench.canceller.set_limit(0.85)
  for _ in 0..=settle_turns {
    _ = bench.run(1)
    expect bench.canceller.last_turn == :settling
  }

  _ = bench.run(3)
  expect bench.canceller.reports()[0].remaining is some(before) and before.size() < 0.01
  _ = bench.run(1)
  expect bench.canceller.reports()[0].remaining is some(after) and after.size().is_near(0.6, 0.005)
}

test "small cuts only restart a measurement once they add up to over 5%" {
  var bench = Bench.new(turns: 102)
  _ = bench.sample(1)
  (parts, last_turn) = each(([0.98, 0.951], TurnUse.measured), ([0.98, 0.949], TurnUse.settling))
  for part in parts {
    bench.canceller.set_limit(part * 1.2)
    expect bench.report().correction.size().is_near(part * 1.2, 1e-9)
    _ = bench.run(1)
  }

  expect bench.canceller.last_turn == last_turn
}

test "a disturbance is still measured and followed while the limit falls" {
  var bench = Bench { ..Bench.new(Settings { ..usual, limit: 3.0 }), sizes: [4.0] }
  _ = bench.run(100)
  bench.sizes = [each(-4.0, 4.0)]
  lower_to(edit bench, 2.0, turns: 300)
  expect bench.report().status == :limited and bench.run(1).error.is_near(2.0, 0.1)
  expect bench.report().remaining is some(left) and left.size().is_near(2.0, 0.1)
}

test "the fastest fall that README.md gives is followed, even straight after a large cut" {
  var bench = Bench.new(turns: 100)
  _ = bench.sample(1)
  bench.canceller.set_limit(1.0)
  for _ in 0..3000 {
    bench.canceller.set_limit(bench.canceller.limit() * (0.992).pow(0.01))
    _ = bench.sample(1)
  }

  // Measurements end after 6 turns and then every 5, so the latest is centered on the 24th.
  expect bench.report().remaining is some(left)
    and left.size().is_near(1.2 - (0.992).powi(24), 0.001)
}

test "a trial that small cuts shrink still shows the true response, in either direction" {
  var before = Bench { ..Bench.new(), speed: each(10.0, -10.0) }
  _ = before.run(100)
  before.gain = 0.0
  _ = before.run(50)

  // 1x is frozen at 1.2, so each cut comes off the trial of 2x.
  var bench = before.restored(Settings { ..usual, harmonics: [1, 2], limit: 1.4 })
  bench.gain = 1.0
  cut_at = each(850, 950, 1099, 1198)
  for sample in 0..1800 {
    if sample == cut_at { bench.canceller.set_limit(1.35) }
    _ = bench.sample(1)
  }

  expect bench.canceller.reports()[1].response is some(response)
    and response.size().is_near(1.0, 0.015)
}
