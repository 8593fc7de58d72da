// Carrying on from a save, with the zero kept.

import onceperturn { Canceller, InvalidSetting, Settings }
import ./helpers/bench { Bench, have_sizes }
import ./helpers/presets { pair }

test "with the zero kept, the error is cancelled as soon as a whole turn has shown the speed" {
  var bench = Bench.marked().restored(pair)
  expect bench.run(2).drive == 0.0 and bench.canceller.correction_at(1.0) == 0.0
  expect bench.run(1).drive > 1.0
  for _ in 4..=100 {
    expect bench.run(1).error < 0.01 and bench.all_are(:cancelling)
  }
}

test "the correction is followed by the usual settling" {
  settle_turns = each(0, 1, 3)
  var bench = Bench.marked().restored(Settings { ..pair, settle_turns })
  _ = bench.sample(101)
  expect bench.canceller.last_turn == :skipped(:partial)

  // The turn that shows the speed had no correction, so it isn't measured either.
  for _ in 0..=settle_turns {
    _ = bench.run(1)
    expect bench.canceller.last_turn == :settling
  }

  _ = bench.run(1)
  expect bench.canceller.last_turn == :measured
}

test "time spent waiting doesn't count as settling" {
  var bench = Bench.marked().restored(Settings { ..pair, settle_seconds: 0.25 })
  _ = bench.sample(501)
  expect bench.canceller.last_turn == :settling
  _ = bench.run(1)
  expect bench.canceller.last_turn == :measured
}

test "a shaft that only rocks across angle zero gets no correction, and loses nothing" {
  before = Bench.marked()
  var bench = before.restored(pair)
  for _ in 0..20 {
    bench.speed = -bench.speed
    expect bench.sample(70).drive == 0.0
  }

  expect bench.canceller.save() == before.canceller.save()
}

test "a band's correction isn't applied at another band's speed" {
  var bench = Bench { ..Bench.marked().restored(pair), speed: each(20.0, -10.0) }
  expect bench.run(6).drive == 0.0
}

test "a restored harmonic carries on just as if the shaft had left its band and come back" {
  var stayed = Bench.oval()
  _ = stayed.run(each(3, 9, 14, 22, 60))
  stayed.gain = each(1.0, 0.0, -1.0)
  _ = stayed.run(each(0, 7, 12, 40))

  // The save is made in another band. Both then have one whole turn back in the first.
  stayed.speed = 20.0
  _ = stayed.run(2)
  stayed.speed = 10.0
  var resumed = Bench {
    ..stayed,
    canceller: Canceller.restore(pair, stayed.canceller.save(), :kept),
  }

  resumed.reading = 0
  expect resumed.canceller.reports_at(10.0) == stayed.canceller.reports_at(10.0)
  _ = stayed.run(1)
  _ = resumed.run(2)
  for _ in 0..60 {
    _ = stayed.run(1)
    _ = resumed.run(1)
    expect resumed.canceller.reports() == stayed.canceller.reports()
  }
}

test "an unfinished trial is dropped" {
  var bench = Bench.marked(turns: each(9, 14)).restored(pair)
  expect bench.all_are(:learning) and have_sizes(bench.canceller.reports(), [0.0, 0.0], 0.0)
  expect bench.run(7).drive == 0.0
  _ = bench.run(80)
  expect bench.run(1).error < 0.01
}

test "worsenings add up across power-ups, and a frozen harmonic stays frozen until it's thawed" {
  var bench = Bench.frozen().restored(pair)
  _ = bench.run(each(0, 100))
  expect bench.all_are(:frozen) and have_sizes(bench.canceller.reports(), [1.2, 0.5])
  bench.canceller.thaw()
  expect bench.all_are(:learning)
  _ = bench.run(80)
  expect bench.run(1).error < 0.01
}

test "harmonics are matched by number and bands by their edges, with another encoder" {
  var before = Bench.oval()
  for speed in [10.0, 20.0, -10.0] {
    before.speed = speed
    _ = before.run(100)
  }

  settings = Settings { ..pair, harmonics: [3, 1], band_edges: [15.0, 30.0], counts_per_turn: 2000 }

  var bench = Bench { ..before.restored(settings), speed: 10.0 }
  for speed in [10.0, -10.0] {
    reports = bench.canceller.reports_at(speed)
    expect reports.map(report => (report.harmonic, report.status))
      == [(3, :learning), (1, :cancelling)]
    expect have_sizes(reports, [0.0, 1.2])
    expect reports[1] == before.canceller.reports_at(speed)[0]
  }

  for speed in [20.0, 40.0] {
    expect bench.canceller.reports_at(speed) == Canceller.new(settings).reports()
  }

  for _ in 0..100 {
    _ = bench.run(1)
    expect bench.canceller.reports()[1].correction.size() <= 1.25
  }

  expect bench.canceller.reports()[1].remaining is some(wave) and wave.size() < 0.01
}

test "a band is found by its edges, wherever it now comes in the list" {
  before = Bench.marked(Settings { ..pair, band_edges: [5.0, 15.0] })
  bench = before.restored(Settings { ..pair, band_edges: [2.0, 5.0, 15.0] })
  expect have_sizes(bench.canceller.reports_at(10.0), [1.2, 0.5])
  expect have_sizes(before.restored(pair).canceller.reports_at(10.0), [0.0, 0.0])
}

test "bad settings are refused, whatever the text" {
  text = each(Bench.marked(turns: 1).canceller.save(), "junk")
  expect Canceller.restore(Settings { ..pair, limit: 0.0 }, text, :kept) fails InvalidSetting.limit
}
