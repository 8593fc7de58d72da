// Carrying on from a save, with nothing to show where the zero was.

import onceperturn { Canceller, InvalidSave, Settings }
import ./helpers/bench { Bench, have_sizes }
import ./helpers/presets { pair }

fn lost(before: Bench, settings: Settings = pair) -> Bench {
  before.restored(settings, :lost).moved(gives_mark: false)
}

test "with the zero lost, a harmonic with a response starts from no correction, with no trial" {
  // The first error is far larger than the last one saved, but that isn't worsening.
  var bench = lost(Bench.marked(), Settings { ..pair, patience: each(3, 1) })
  expect bench.canceller.reports().all(report => report.remaining is none)

  var samples = 0
  while bench.drive == 0.0 and samples < 800 {
    expect bench.all_are(:cancelling) and have_sizes(bench.canceller.reports(), [0.0, 0.0], 0.0)
    _ = bench.sample(1)
    samples += 1
  }

  expect have_sizes(bench.canceller.reports(), [0.6, 0.25])
  for sample in samples..10_000 {
    error = bench.sample(1).error
    expect bench.all_are(:cancelling) and (sample < 5500 or error < 0.01)
  }
}

test "with the zero lost, a frozen harmonic has no correction until it's thawed" {
  var bench = lost(Bench.frozen())
  expect bench.run(100).drive == 0.0 and bench.all_are(:frozen)
  bench.canceller.thaw()
  _ = bench.run(80)
  expect bench.run(1).error < 0.01
}

test "with the zero lost, a runaway goes back to no correction, and not to the old best" {
  var bench = Bench { ..lost(Bench.marked()), gain: -1.0 }
  _ = bench.run(30)
  expect bench.all_are(:frozen) and bench.run(1).drive == 0.0
}

test "every status and response is kept, whatever became of the zero" {
  (gain, limit, turns) = each((1.0, 20.0, 9), (0.0, 20.0, 60), (1.0, 1.0, 60))
  settings = Settings { ..pair, limit }
  var before = Bench { ..Bench.oval(settings), gain, gives_mark: true }
  _ = before.run(turns)

  after = Canceller.restore(settings, before.canceller.save(), each(:kept, :marked, :lost))
  expect after.reports().map(report => (report.status, report.response))
    == before.canceller.reports().map(report => (report.status, report.response))
}

test "with the zero lost, the old mark is neither kept nor waited for" {
  awaiting = Bench.marked().restored(pair, :marked)
  var bench = lost(each(Bench.marked(), awaiting))
  _ = bench.run(each(0, 60))
  expect Canceller.restore(pair, bench.canceller.save(), :marked) fails InvalidSave.no_mark

  // Its own timings are sound, even if it hasn't any yet.
  bench = bench.restored(pair).moved(gives_mark: false)
  _ = bench.run(55)
  expect bench.run(1).error < 0.01
}
