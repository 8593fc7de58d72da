// Setting the limit while it runs.

import math { tau }
import onceperturn { Canceller, InvalidSetting, Settings }
import ./shaft { Shaft, have_sizes, saved_after, saved_frozen, usual }

fn after_samples(samples: Int, settings: Settings = usual) -> Shaft {
  var shaft = Shaft { canceller: Canceller.new(settings) }
  _ = shaft.sample(samples)
  shaft
}

fn restored(text: Str, settings: Settings = usual) -> Shaft {
  Shaft { canceller: Canceller.restore(settings, text, :kept) }
}

// It ran for 100 turns and a half, and then for 200 more with a limit of 0.85.
fn long_limited() -> Shaft {
  var shaft = after_samples(10_050)
  shaft.canceller.set_limit(0.85)
  _ = shaft.run(200)
  shaft
}

fn Shaft.has_sizes(self, sizes: [F64]) -> Bool { have_sizes(@canceller.reports(), sizes, 0.005) }

fn expect_alike(take one: Shaft, take other: Shaft, turns: Int) {
  for _ in 0..100 * turns {
    _ = one.sample(1)
    _ = other.sample(1)
    expect one.drive == other.drive and one.canceller.last_turn == other.canceller.last_turn
  }
}

test "corrections that don't fit are scaled down at once, and then share the limit as usual" {
  var shaft = after_samples(10_050, Settings { ..usual, patience: each(3, 1) })
  expect shaft.has_sizes([1.2, 0.5]) and shaft.canceller.limit() == 20.0

  before = shaft.canceller
  shaft.canceller.set_limit(0.85)
  expect shaft.has_sizes([0.6, 0.25]) and shaft.canceller.limit() == 0.85
  for count in 0..1000 {
    angle = tau * F64(count) / 1000.0
    expect shaft.canceller.correction_at(angle).is_near(before.correction_at(angle) / 2.0, 0.001)
  }

  expect shaft.run(200).drive <= 0.85
  expect shaft.all_are(:limited) and shaft.has_sizes([0.775, 0.075])
}

test "extra room is taken up from the next step" {
  var shaft = long_limited()
  shaft.canceller.set_limit(20.0)
  expect shaft.has_sizes([0.775, 0.075])
  _ = shaft.run(5)
  expect shaft.has_sizes([0.9875, 0.2875])
  _ = shaft.run(55)
  expect shaft.all_are(:cancelling) and shaft.run(20).error < 0.01
}

test "a limit that the corrections fit changes nothing, however often it's set" {
  var shaft = after_samples(0), untouched = after_samples(0)
  for sample in 0..10_000 {
    shaft.canceller.set_limit(if sample % 2 == 0 { 10.0 } else { 20.0 })
    _ = shaft.sample(1)
    _ = untouched.sample(1)
    expect shaft.drive == untouched.drive
  }
}

test "nor does setting the same limit again, when all of it is in use" {
  limit = 0.4 + 0.031 * F64(each(0..20))
  var shaft = after_samples(4050, Settings { ..usual, step: each(0.5, 1.0) })
  shaft.canceller.set_limit(limit)
  var untouched = copy shaft
  for _ in 0..4000 {
    shaft.canceller.set_limit(limit)
    _ = shaft.sample(1)
    _ = untouched.sample(1)
    expect shaft.drive == untouched.drive
  }
}

test "a limit that the settings would refuse is refused for the same reason, and nothing changes" {
  untouched = after_samples(10_000)
  var shaft = copy untouched
  for limit in [0.0, -1.0, F64.nan(), F64.infinity(), 1e151, 0.39] {
    var reasons = List<InvalidSetting>()
    shaft.canceller.set_limit(limit) catch e { reasons.push(e) }
    _ = Canceller.new(Settings { ..usual, limit }) catch e { reasons.push(e) }
    expect reasons.size == 2 and reasons[0] == reasons[1]
    expect reasons[0].name == if limit == 0.39 { "trial" } else { "limit" }
    expect shaft.canceller.limit() == 20.0
  }

  expect_alike(shaft, untouched, 20)
  shaft.canceller.set_limit(0.4)
  expect shaft.canceller.limit() == 0.4
}

test "a limit that's set before the first sample is just like one in the settings" {
  settings = Settings { ..usual, settle_turns: each(1, 0) }
  var shaft = after_samples(0, settings)
  shaft.canceller.set_limit(0.85)
  expect_alike(shaft, after_samples(0, Settings { ..settings, limit: 0.85 }), 200)
}

test "a restored canceller takes a limit while it waits, and goes on waiting" {
  var shaft = restored(saved_after())
  shaft.canceller.set_limit(0.85)
  expect shaft.run(2).drive == 0.0
  expect shaft.sample(1).drive > 0.0 and shaft.has_sizes([0.6, 0.25])
}

test "at any time in the wait, that's just like restoring under the lower limit" {
  text = if each(false, true) { saved_frozen() } else { saved_after() }
  lower = Settings { ..usual, limit: 0.85 }
  var shaft = Shaft.moved(Canceller.restore(usual, text, :marked), gives_mark: true)
  var other = Shaft.moved(Canceller.restore(lower, text, :marked), gives_mark: true)

  // The mark is given after 77 samples, and the wait ends at the 123rd.
  set_at = each(0, 50, 100, 122)
  for sample in 0..3000 {
    if sample == set_at { shaft.canceller.set_limit(0.85) }
    _ = shaft.sample(1)
    _ = other.sample(1)
    expect shaft.drive.is_near(other.drive, 1e-9)
  }
}

test "the limit isn't saved" {
  var shaft = restored(long_limited().canceller.save())
  expect shaft.canceller.limit() == 20.0 and shaft.run(2).drive == 0.0
  expect shaft.sample(1).drive > 0.0 and shaft.has_sizes([0.775, 0.075])
  _ = shaft.sample(5799)
  expect shaft.run(20).error < 0.01
}
