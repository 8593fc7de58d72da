// Carrying on from a save, with nothing to show where the zero was.

import onceperturn { Canceller, InvalidSave, Settings }
import ./shaft { Shaft, have_sizes, saved_after, saved_frozen, usual }

fn lost(text: Str, settings: Settings = usual) -> Shaft {
  Shaft.moved(Canceller.restore(settings, text, :lost), gives_mark: false)
}

test "with the zero lost, a harmonic with a response starts from no correction, with no trial" {
  // The first error is far larger than the last one saved, but that isn't worsening.
  var shaft = lost(saved_after(), Settings { ..usual, patience: each(3, 1) })
  expect shaft.canceller.reports().all(report => report.remaining is none)

  var samples = 0
  while shaft.drive == 0.0 and samples < 800 {
    expect shaft.all_are(:cancelling) and have_sizes(shaft.canceller.reports(), [0.0, 0.0], 0.0)
    _ = shaft.sample(1)
    samples += 1
  }

  expect have_sizes(shaft.canceller.reports(), [0.6, 0.25])
  for sample in samples..10_000 {
    error = shaft.sample(1).error
    expect shaft.all_are(:cancelling) and (sample < 5500 or error < 0.01)
  }
}

test "with the zero lost, a frozen harmonic has no correction until it's thawed" {
  var shaft = lost(saved_frozen())
  expect shaft.run(100).drive == 0.0 and shaft.all_are(:frozen)
  shaft.canceller.thaw()
  _ = shaft.run(80)
  expect shaft.run(1).error < 0.01
}

test "with the zero lost, a runaway goes back to no correction, and not to the old best" {
  var shaft = Shaft { ..lost(saved_after()), gain: -1.0 }
  _ = shaft.run(30)
  expect shaft.all_are(:frozen) and shaft.run(1).drive == 0.0
}

test "every status and response is kept, whatever became of the zero" {
  (gain, limit, turns) = each((1.0, 20.0, 9), (0.0, 20.0, 60), (1.0, 1.0, 60))
  settings = Settings { ..usual, limit }
  var before = Shaft { canceller: Canceller.new(settings), gain, gives_mark: true }
  _ = before.run(turns)

  after = Canceller.restore(settings, before.canceller.save(), each(:kept, :marked, :lost))
  expect after.reports().map(report => (report.status, report.response))
    == before.canceller.reports().map(report => (report.status, report.response))
}

test "with the zero lost, the old mark is neither kept nor waited for" {
  awaiting = Canceller.restore(usual, saved_after(), :marked).save()
  var shaft = lost(each(saved_after(), awaiting))
  _ = shaft.run(each(0, 60))
  expect Canceller.restore(usual, shaft.canceller.save(), :marked) fails InvalidSave.no_mark

  // Its own timings are sound, even if it hasn't any yet.
  shaft.canceller = Canceller.restore(usual, shaft.canceller.save(), :kept)
  shaft = Shaft.moved(shaft.canceller, gives_mark: false)
  _ = shaft.run(55)
  expect shaft.run(1).error < 0.01
}
