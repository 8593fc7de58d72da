// What a cut does to other bands, to trials, and to harmonics that are frozen or going wrong.

import onceperturn { Settings }
import ./helpers/bench { Bench, have_sizes }
import ./helpers/presets { absolute, pair, usual }

test "a cut drops the turns so far, and waits out this turn and the usual settling" {
  settle_turns = each(0, 1, 3)
  var bench = Bench.oval(Settings { ..pair, settle_turns }, turns: 100)
  _ = bench.sample(each(50, 150, 250, 350, 450))
  bench.canceller.set_limit(0.85)
  for _ in 0..=settle_turns {
    _ = bench.run(1)
    expect bench.canceller.last_turn == :settling
  }

  _ = bench.run(3)
  expect bench.canceller.reports()[0].remaining is some(before) and before.size() < 0.01
  _ = bench.run(1)
  expect bench.canceller.reports()[0].remaining is some(after) and after.size().is_near(0.6, 0.005)
}

test "another band is only cut as it comes into use, and interrupts nothing" {
  speed = each(20.0, -10.0)
  var bench = Bench { ..Bench.oval(), speed }
  _ = bench.run(100)

  // It needs a quarter as much at this speed.
  bench = Bench { ..bench, speed: 10.0, gain: 4.0 }
  _ = bench.sample(2850)
  var untouched = copy bench
  bench.canceller.set_limit(0.85)
  expect have_sizes(bench.canceller.reports_at(speed), [1.2, 0.5])
  for _ in 0..2000 {
    _ = bench.sample(1)
    _ = untouched.sample(1)
    expect bench.drive == untouched.drive
  }

  bench = Bench { ..bench, speed, gain: 1.0 }
  expect bench.run(2).drive <= 0.85 and have_sizes(bench.canceller.reports(), [0.6, 0.25])
  expect bench.run(198).drive <= 0.85
  expect bench.all_are(:limited) and have_sizes(bench.canceller.reports(), [0.775, 0.075], 0.005)
}

test "a trial is served after frozen harmonics and before the rest, and still shows the response" {
  // 1x is carried over, frozen or cancelling, and 2x is new.
  (is_frozen, limit, sizes) =
    each((false, 0.85, [0.65, 0.2]), (false, 0.4, [0.2, 0.2]), (true, 1.3, [1.2, 0.1]))

  before = if is_frozen { Bench.frozen() } else { Bench.oval(turns: 100) }
  var bench = before.restored(usual).restored(pair)
  _ = bench.sample(1050)
  expect have_sizes(bench.canceller.reports(), [1.2, 0.2])

  bench.canceller.set_limit(limit)
  expect have_sizes(bench.canceller.reports(), sizes)
  expect bench.run(11).drive <= limit
  expect bench.canceller.reports()[1].response is some(response)
    and response.size().is_near(1.0, 0.005)
}

test "frozen harmonics are served in order, and grow back without a thaw" {
  var bench = Bench.frozen().restored(pair)
  _ = bench.run(10)
  bench.canceller.set_limit(1.5)
  expect have_sizes(bench.canceller.reports(), [1.2, 0.3])

  bench.canceller.set_limit(20.0)
  _ = bench.run(50)
  expect bench.all_are(:frozen) and have_sizes(bench.canceller.reports(), [1.2, 0.5])
  bench.canceller.thaw()
  _ = bench.run(80)
  expect bench.run(1).error < 0.01
}

test "the error that cuts add isn't worsening, even if it's far more than the response predicts" {
  // The gain has risen since the trial, and a single worsening would freeze it.
  settings = Settings { ..usual, step: 0.2, trial: 0.05 }
  var before = Bench.oval(Settings { ..settings, patience: 99 }, turns: 100)
  before.gain = each(1.0, 3.0, 6.0)
  _ = before.run(200)

  var bench = before.restored(Settings { ..settings, patience: 1 })
  _ = bench.run(10)
  samples_between = each(1, 130, 650, 1230)
  for part in [0.9, 0.7, 0.69, 0.5, 0.3] {
    bench.canceller.set_limit(part * 1.2 / bench.gain)
    _ = bench.sample(samples_between)
  }

  _ = bench.run(100)
  expect bench.all_are(:limited)
}

test "a runaway that's cut short is still frozen, at as much of its best as now fits" {
  var bench = Bench.oval(Settings { ..usual, limit: 100.0, patience: 7 }, turns: 100)
  bench.gain = -1.0
  _ = bench.run(each(17, 22, 27))
  expect bench.all_are(:cancelling)

  limit = each(1.0, 1.5, 4.0)
  bench.canceller.set_limit(limit)
  _ = bench.run(100)
  expect bench.all_are(:frozen) and have_sizes(bench.canceller.reports(), [min(limit, 1.2)])
}

test "a limit that keeps going up and down doesn't hide a runaway or a stall" {
  var bench = Bench.oval(usual, turns: 100)
  bench.gain = each(-1.0, 0.0)
  low = each(2.6, 3.0)
  samples_between = each(1, 70, 330, 650)
  for _ in 0..10_000 / samples_between {
    for limit in [low, 20.0] {
      bench.canceller.set_limit(limit)
      _ = bench.sample(samples_between)
    }
  }

  expect bench.all_are(:frozen) and have_sizes(bench.canceller.reports(), [1.2])
}

test "a limited harmonic isn't taken for stalled if its disturbance fades as the limit falls" {
  var bench = Bench.new(absolute, turns: 100)
  bench.canceller.set_limit(0.8)
  _ = bench.run(50)

  // The error stays at 0.4, though the cuts add up to more than that.
  cuts = each(1, 10)
  turns_between = each(7, 20)
  for cut in 1..=cuts {
    limit = 0.8 - 0.5 * F64(cut) / F64(cuts)
    bench.canceller.set_limit(limit)
    bench.sizes[0] = limit + 0.4
    _ = bench.run(turns_between)
  }

  _ = bench.run(50)
  expect bench.report().status == :limited
}
