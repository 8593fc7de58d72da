// Which limits are accepted, and that one which the corrections fit changes nothing.

import onceperturn { Canceller, InvalidSetting, Settings }
import ../helpers/bench { Bench, have_sizes }
import ../helpers/limits { long_limited }
import ../helpers/presets { pair }

fn expect_alike(take one: Bench, take other: Bench, turns: Int) {
  for _ in 0..100 * turns {
    _ = one.sample(1)
    _ = other.sample(1)
    expect one.drive == other.drive and one.canceller.last_turn == other.canceller.last_turn
  }
}

test "a limit that the settings would refuse is refused for the same reason, and nothing changes" {
  untouched = Bench.oval(turns: 100)
  var bench = copy untouched
  for limit in [0.0, -1.0, F64.nan(), F64.infinity(), 1e151, 0.39] {
    var reasons = List<InvalidSetting>()
    bench.canceller.set_limit(limit) catch e { reasons.push(e) }
    _ = Canceller.new(Settings { ..pair, limit }) catch e { reasons.push(e) }
    expect reasons.size == 2 and reasons[0] == reasons[1]
    expect reasons[0].name == if limit == 0.39 { "trial" } else { "limit" }
    expect bench.canceller.limit() == 20.0
  }

  expect_alike(bench, untouched, 20)
  bench.canceller.set_limit(0.4)
  expect bench.canceller.limit() == 0.4
}

test "a limit that the corrections fit changes nothing, however often it's set" {
  var bench = Bench.oval(), untouched = Bench.oval()
  for sample in 0..10_000 {
    bench.canceller.set_limit(if sample % 2 == 0 { 10.0 } else { 20.0 })
    _ = bench.sample(1)
    _ = untouched.sample(1)
    expect bench.drive == untouched.drive
  }
}

test "nor does setting the same limit again, when all of it is in use" {
  limit = 0.4 + 0.031 * F64(each(0..20))
  var bench = Bench.oval(Settings { ..pair, step: each(0.5, 1.0) })
  _ = bench.sample(4050)
  bench.canceller.set_limit(limit)
  var untouched = copy bench
  for _ in 0..4000 {
    bench.canceller.set_limit(limit)
    _ = bench.sample(1)
    _ = untouched.sample(1)
    expect bench.drive == untouched.drive
  }
}

test "a limit that's set before the first sample is just like one in the settings" {
  settings = Settings { ..pair, settle_turns: each(1, 0) }
  var bench = Bench.oval(settings)
  bench.canceller.set_limit(0.85)
  expect_alike(bench, Bench.oval(Settings { ..settings, limit: 0.85 }), 200)
}

test "corrections that use all of the same limit are restored exactly" {
  settings = Settings { ..pair, limit: 0.4 + 0.013 * F64(each(0..40)), step: each(0.5, 1.0) }
  var before = Bench.oval(settings, turns: 15)
  for _ in 0..8 {
    _ = before.run(5)
    expect before.restored(settings).canceller.reports() == before.canceller.reports()
  }
}

test "the limit isn't saved" {
  var bench = long_limited().restored(pair)
  expect bench.canceller.limit() == 20.0 and bench.run(2).drive == 0.0
  expect bench.sample(1).drive > 0.0
    and have_sizes(bench.canceller.reports(), [0.775, 0.075], 0.005)
  _ = bench.sample(5799)
  expect bench.run(20).error < 0.01
}

test "a thaw starts a harmonic afresh, and leaves the limit as it was set" {
  var bench = Bench { ..Bench.new(turns: 100), gain: 0.0 }
  _ = bench.run(50)
  bench.gain = 1.0
  bench.canceller.set_limit(0.85)
  expect bench.shows(:frozen, [0.85])

  bench.canceller.thaw()
  expect bench.report().correction.size() == 0.0 and bench.report().response is none
  expect bench.all_are(:learning) and bench.canceller.limit() == 0.85
  _ = bench.run(100)
  expect bench.shows(:limited, [0.85]) and bench.left().is_near(0.35, 0.005)
}
