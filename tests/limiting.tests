// Setting the limit while it runs.

import math { tau }
import onceperturn { Canceller, InvalidSetting, Settings }
import ./helpers/bench { Bench, have_sizes }
import ./helpers/presets { pair }

// It ran for 100 turns and a half, and then for 200 more with a limit of 0.85.
fn long_limited() -> Bench {
  var bench = Bench.oval()
  _ = bench.sample(10_050)
  bench.canceller.set_limit(0.85)
  _ = bench.run(200)
  bench
}

fn expect_alike(take one: Bench, take other: Bench, turns: Int) {
  for _ in 0..100 * turns {
    _ = one.sample(1)
    _ = other.sample(1)
    expect one.drive == other.drive and one.canceller.last_turn == other.canceller.last_turn
  }
}

test "corrections that don't fit are scaled down at once, and then share the limit as usual" {
  var bench = Bench.oval(Settings { ..pair, patience: each(3, 1) })
  _ = bench.sample(10_050)
  expect have_sizes(bench.canceller.reports(), [1.2, 0.5], 0.005)
    and bench.canceller.limit() == 20.0

  before = bench.canceller
  bench.canceller.set_limit(0.85)
  expect have_sizes(bench.canceller.reports(), [0.6, 0.25], 0.005)
    and bench.canceller.limit() == 0.85
  for count in 0..1000 {
    angle = tau * F64(count) / 1000.0
    expect bench.canceller.correction_at(angle).is_near(before.correction_at(angle) / 2.0, 0.001)
  }

  expect bench.run(200).drive <= 0.85
  expect bench.shows(:limited, [0.775, 0.075])
}

test "extra room is taken up from the next step" {
  var bench = long_limited()
  bench.canceller.set_limit(20.0)
  expect have_sizes(bench.canceller.reports(), [0.775, 0.075], 0.005)
  _ = bench.run(5)
  expect have_sizes(bench.canceller.reports(), [0.9875, 0.2875], 0.005)
  _ = bench.run(55)
  expect bench.all_are(:cancelling) and bench.run(20).error < 0.01
}

test "a limit that the corrections fit changes nothing, however often it's set" {
  var bench = Bench.oval(), untouched = Bench.oval()
  for sample in 0..10_000 {
    bench.canceller.set_limit(if sample % 2 == 0 { 10.0 } else { 20.0 })
    _ = bench.sample(1)
    _ = untouched.sample(1)
    expect bench.drive == untouched.drive
  }
}

test "nor does setting the same limit again, when all of it is in use" {
  limit = 0.4 + 0.031 * F64(each(0..20))
  var bench = Bench.oval(Settings { ..pair, step: each(0.5, 1.0) })
  _ = bench.sample(4050)
  bench.canceller.set_limit(limit)
  var untouched = copy bench
  for _ in 0..4000 {
    bench.canceller.set_limit(limit)
    _ = bench.sample(1)
    _ = untouched.sample(1)
    expect bench.drive == untouched.drive
  }
}

test "a limit that the settings would refuse is refused for the same reason, and nothing changes" {
  untouched = Bench.oval(turns: 100)
  var bench = copy untouched
  for limit in [0.0, -1.0, F64.nan(), F64.infinity(), 1e151, 0.39] {
    var reasons = List<InvalidSetting>()
    bench.canceller.set_limit(limit) catch e { reasons.push(e) }
    _ = Canceller.new(Settings { ..pair, limit }) catch e { reasons.push(e) }
    expect reasons.size == 2 and reasons[0] == reasons[1]
    expect reasons[0].name == if limit == 0.39 { "trial" } else { "limit" }
    expect bench.canceller.limit() == 20.0
  }

  expect_alike(bench, untouched, 20)
  bench.canceller.set_limit(0.4)
  expect bench.canceller.limit() == 0.4
}

test "a limit that's set before the first sample is just like one in the settings" {
  settings = Settings { ..pair, settle_turns: each(1, 0) }
  var bench = Bench.oval(settings)
  bench.canceller.set_limit(0.85)
  expect_alike(bench, Bench.oval(Settings { ..settings, limit: 0.85 }), 200)
}

test "a restored canceller takes a limit while it waits, and goes on waiting" {
  var bench = Bench.marked().restored(pair)
  bench.canceller.set_limit(0.85)
  expect bench.run(2).drive == 0.0
  expect bench.sample(1).drive > 0.0 and have_sizes(bench.canceller.reports(), [0.6, 0.25], 0.005)
}

test "at any time in the wait, that's just like restoring under the lower limit" {
  before = if each(false, true) { Bench.frozen() } else { Bench.marked() }
  lower = Settings { ..pair, limit: 0.85 }
  var bench = before.restored(pair, :marked).moved(gives_mark: true)
  var other = before.restored(lower, :marked).moved(gives_mark: true)

  // The mark is given after 77 samples, and the wait ends at the 123rd.
  set_at = each(0, 50, 100, 122)
  for sample in 0..3000 {
    if sample == set_at { bench.canceller.set_limit(0.85) }
    _ = bench.sample(1)
    _ = other.sample(1)
    expect bench.drive.is_near(other.drive, 1e-9)
  }
}

test "the limit isn't saved" {
  var bench = long_limited().restored(pair)
  expect bench.canceller.limit() == 20.0 and bench.run(2).drive == 0.0
  expect bench.sample(1).drive > 0.0
    and have_sizes(bench.canceller.reports(), [0.775, 0.075], 0.005)
  _ = bench.sample(5799)
  expect bench.run(20).error < 0.01
}
