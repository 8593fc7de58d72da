// What a cut does to other bands, to trials, and to harmonics that are frozen or going wrong.

import onceperturn { Canceller, Settings }
import ./bench { Bench, roomy }
import ./shaft { Shaft, have_sizes, saved_frozen, usual }

const single = Settings { ..usual, harmonics: [1] }

fn after_turns(turns: Int, settings: Settings = usual) -> Shaft {
  var shaft = Shaft { canceller: Canceller.new(settings) }
  _ = shaft.run(turns)
  shaft
}

fn restored(text: Str, settings: Settings = usual) -> Shaft {
  Shaft { canceller: Canceller.restore(settings, text, :kept) }
}

test "a cut drops the turns so far, and waits out this turn and the usual settling" {
  settle_turns = each(0, 1, 3)
  var shaft = after_turns(100, Settings { ..usual, settle_turns })
  _ = shaft.sample(each(50, 150, 250, 350, 450))
  shaft.canceller.set_limit(0.85)
  for _ in 0..=settle_turns {
    _ = shaft.run(1)
    expect shaft.canceller.last_turn == :settling
  }

  _ = shaft.run(3)
  expect shaft.canceller.reports()[0].remaining is some(before) and before.size() < 0.01
  _ = shaft.run(1)
  expect shaft.canceller.reports()[0].remaining is some(after) and after.size().is_near(0.6, 0.005)
}

test "another band is only cut as it comes into use, and interrupts nothing" {
  speed = each(20.0, -10.0)
  var shaft = Shaft { canceller: Canceller.new(usual), speed }
  _ = shaft.run(100)

  // It needs a quarter as much at this speed.
  shaft = Shaft { ..shaft, speed: 10.0, gain: 4.0 }
  _ = shaft.sample(2850)
  var untouched = copy shaft
  shaft.canceller.set_limit(0.85)
  expect have_sizes(shaft.canceller.reports_at(speed), [1.2, 0.5])
  for _ in 0..2000 {
    _ = shaft.sample(1)
    _ = untouched.sample(1)
    expect shaft.drive == untouched.drive
  }

  shaft = Shaft { ..shaft, speed, gain: 1.0 }
  expect shaft.run(2).drive <= 0.85 and have_sizes(shaft.canceller.reports(), [0.6, 0.25])
  expect shaft.run(198).drive <= 0.85
  expect shaft.all_are(:limited) and have_sizes(shaft.canceller.reports(), [0.775, 0.075], 0.005)
}

test "a trial is served after frozen harmonics and before the rest, and still shows the response" {
  // 1x is carried over, frozen or cancelling, and 2x is new.
  (is_frozen, limit, sizes) =
    each((false, 0.85, [0.65, 0.2]), (false, 0.4, [0.2, 0.2]), (true, 1.3, [1.2, 0.1]))

  text = if is_frozen { saved_frozen() } else { after_turns(100).canceller.save() }
  var shaft = restored(restored(text, single).canceller.save())
  _ = shaft.sample(1050)
  expect have_sizes(shaft.canceller.reports(), [1.2, 0.2])

  shaft.canceller.set_limit(limit)
  expect have_sizes(shaft.canceller.reports(), sizes)
  expect shaft.run(11).drive <= limit
  expect shaft.canceller.reports()[1].response is some(response)
    and response.size().is_near(1.0, 0.005)
}

test "frozen harmonics are served in order, and grow back without a thaw" {
  var shaft = restored(saved_frozen())
  _ = shaft.run(10)
  shaft.canceller.set_limit(1.5)
  expect have_sizes(shaft.canceller.reports(), [1.2, 0.3])

  shaft.canceller.set_limit(20.0)
  _ = shaft.run(50)
  expect shaft.all_are(:frozen) and have_sizes(shaft.canceller.reports(), [1.2, 0.5])
  shaft.canceller.thaw()
  _ = shaft.run(80)
  expect shaft.run(1).error < 0.01
}

test "the error that cuts add isn't worsening, even if it's far more than the response predicts" {
  // The gain has risen since the trial, and a single worsening would freeze it.
  settings = Settings { ..single, step: 0.2, trial: 0.05 }
  var before = after_turns(100, Settings { ..settings, patience: 99 })
  before.gain = each(1.0, 3.0, 6.0)
  _ = before.run(200)

  var shaft = restored(before.canceller.save(), Settings { ..settings, patience: 1 })
  shaft.gain = before.gain
  _ = shaft.run(10)
  samples_between = each(1, 130, 650, 1230)
  for part in [0.9, 0.7, 0.69, 0.5, 0.3] {
    shaft.canceller.set_limit(part * 1.2 / shaft.gain)
    _ = shaft.sample(samples_between)
  }

  _ = shaft.run(100)
  expect shaft.all_are(:limited)
}

test "a runaway that's cut short is still frozen, at as much of its best as now fits" {
  var shaft = after_turns(100, Settings { ..single, limit: 100.0, patience: 7 })
  shaft.gain = -1.0
  _ = shaft.run(each(17, 22, 27))
  expect shaft.all_are(:cancelling)

  limit = each(1.0, 1.5, 4.0)
  shaft.canceller.set_limit(limit)
  _ = shaft.run(100)
  expect shaft.all_are(:frozen) and have_sizes(shaft.canceller.reports(), [min(limit, 1.2)])
}

test "a limit that keeps going up and down doesn't hide a runaway or a stall" {
  var shaft = after_turns(100, single)
  shaft.gain = each(-1.0, 0.0)
  low = each(2.6, 3.0)
  samples_between = each(1, 70, 330, 650)
  for _ in 0..10_000 / samples_between {
    for limit in [low, 20.0] {
      shaft.canceller.set_limit(limit)
      _ = shaft.sample(samples_between)
    }
  }

  expect shaft.all_are(:frozen) and have_sizes(shaft.canceller.reports(), [1.2])
}

test "a limited harmonic isn't taken for stalled if its disturbance fades as the limit falls" {
  var bench = Bench.new(roomy, turns: 100)
  bench.canceller.set_limit(0.8)
  _ = bench.run(50)

  // The error stays at 0.4, though the cuts add up to more than that.
  cuts = each(1, 10)
  turns_between = each(7, 20)
  for cut in 1..=cuts {
    limit = 0.8 - 0.5 * F64(cut) / F64(cuts)
    bench.canceller.set_limit(limit)
    bench.sizes[0] = limit + 0.4
    _ = bench.run(turns_between)
  }

  _ = bench.run(50)
  expect bench.report().status == :limited
}
