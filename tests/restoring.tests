// Carrying on from a save, with the zero kept.

import onceperturn { Canceller, InvalidSave, InvalidSetting, Settings }
import ./exact { real, small, turn }
import ./shaft { Shaft, have_sizes, saved_after, saved_frozen, usual }

fn restored(text: Str, settings: Settings = usual) -> Shaft {
  Shaft { canceller: Canceller.restore(settings, text, :kept) }
}

test "with the zero kept, the error is cancelled as soon as a whole turn has shown the speed" {
  var shaft = restored(saved_after())
  expect shaft.run(2).drive == 0.0 and shaft.canceller.correction_at(1.0) == 0.0
  expect shaft.run(1).drive > 1.0
  for _ in 4..=100 {
    expect shaft.run(1).error < 0.01 and shaft.all_are(:cancelling)
  }
}

test "the correction is followed by the usual settling" {
  settle_turns = each(0, 1, 3)
  var shaft = restored(saved_after(), Settings { ..usual, settle_turns })
  _ = shaft.sample(101)
  expect shaft.canceller.last_turn == :skipped(:partial)

  // The turn that shows the speed had no correction, so it isn't measured either.
  for _ in 0..=settle_turns {
    _ = shaft.run(1)
    expect shaft.canceller.last_turn == :settling
  }

  _ = shaft.run(1)
  expect shaft.canceller.last_turn == :measured
}

test "time spent waiting doesn't count as settling" {
  var shaft = restored(saved_after(), Settings { ..usual, settle_seconds: 0.25 })
  _ = shaft.sample(501)
  expect shaft.canceller.last_turn == :settling
  _ = shaft.run(1)
  expect shaft.canceller.last_turn == :measured
}

test "a shaft that only rocks across angle zero gets no correction, and loses nothing" {
  text = saved_after()
  var shaft = restored(text)
  for _ in 0..20 {
    shaft.speed = -shaft.speed
    expect shaft.sample(70).drive == 0.0
  }

  expect shaft.canceller.save() == text
}

test "a band's correction isn't applied at another band's speed" {
  var shaft = Shaft { ..restored(saved_after()), speed: each(20.0, -10.0) }
  expect shaft.run(6).drive == 0.0
}

test "a restored harmonic carries on just as if the shaft had left its band and come back" {
  var stayed = Shaft { canceller: Canceller.new(usual) }
  _ = stayed.run(each(3, 9, 14, 22, 60))
  stayed.gain = each(1.0, 0.0, -1.0)
  _ = stayed.run(each(0, 7, 12, 40))

  // The save is made in another band. Both then have one whole turn back in the first.
  stayed.speed = 20.0
  _ = stayed.run(2)
  stayed.speed = 10.0
  var resumed = Shaft {
    ..stayed,
    canceller: Canceller.restore(usual, stayed.canceller.save(), :kept),
  }

  resumed.reading = 0
  expect resumed.canceller.reports_at(10.0) == stayed.canceller.reports_at(10.0)
  _ = stayed.run(1)
  _ = resumed.run(2)
  for _ in 0..60 {
    _ = stayed.run(1)
    _ = resumed.run(1)
    expect resumed.canceller.reports() == stayed.canceller.reports()
  }
}

test "an unfinished trial is dropped" {
  var shaft = restored(saved_after(each(9, 14)))
  expect shaft.all_are(:learning) and have_sizes(shaft.canceller.reports(), [0.0, 0.0], 0.0)
  expect shaft.run(7).drive == 0.0
  _ = shaft.run(80)
  expect shaft.run(1).error < 0.01
}

test "worsenings add up across power-ups, and a frozen harmonic stays frozen until it's thawed" {
  var shaft = restored(saved_frozen())
  _ = shaft.run(each(0, 100))
  expect shaft.all_are(:frozen) and have_sizes(shaft.canceller.reports(), [1.2, 0.5])
  shaft.canceller.thaw()
  expect shaft.all_are(:learning)
  _ = shaft.run(80)
  expect shaft.run(1).error < 0.01
}

test "harmonics are matched by number and bands by their edges, with another encoder" {
  var before = Shaft { canceller: Canceller.new(usual) }
  for speed in [10.0, 20.0, -10.0] {
    before.speed = speed
    _ = before.run(100)
  }

  settings = Settings {
    ..usual,
    harmonics: [3, 1],
    band_edges: [15.0, 30.0],
    counts_per_turn: 2000,
  }

  var shaft = Shaft { ..restored(before.canceller.save(), settings), counts_per_sample: 20 }
  for speed in [10.0, -10.0] {
    reports = shaft.canceller.reports_at(speed)
    expect reports.map(report => (report.harmonic, report.status))
      == [(3, :learning), (1, :cancelling)]
    expect have_sizes(reports, [0.0, 1.2])
    expect reports[1] == before.canceller.reports_at(speed)[0]
  }

  for speed in [20.0, 40.0] {
    expect shaft.canceller.reports_at(speed) == Canceller.new(settings).reports()
  }

  for _ in 0..100 {
    _ = shaft.run(1)
    expect shaft.canceller.reports()[1].correction.size() <= 1.25
  }

  expect shaft.canceller.reports()[1].remaining is some(wave) and wave.size() < 0.01
}

test "a band is found by its edges, wherever it now comes in the list" {
  text = saved_after(settings: Settings { ..usual, band_edges: [5.0, 15.0] })
  shaft = restored(text, Settings { ..usual, band_edges: [2.0, 5.0, 15.0] })
  expect have_sizes(shaft.canceller.reports_at(10.0), [1.2, 0.5])
  expect have_sizes(restored(text).canceller.reports_at(10.0), [0.0, 0.0])
}

test "a text that's cut short is refused" {
  text = saved_after()
  for size in 0..text.size {
    expect Canceller.restore(usual, text[..size], :kept) fails InvalidSave.damaged
  }
}

test "a text with any one character changed is refused" {
  text = saved_after()
  for at, byte in text.bytes {
    neighbors = [Char(byte ^ 1), Char(byte ^ 32)]
    for other in [neighbors[0], neighbors[1], '0', '7', ' ', '\n', '+', 'é'] {
      if other == Char(byte) { continue }

      changed = "{text[..at]}{other}{text[at + 1..]}"
      if at == "onceperturn ".size and other.is_digit() {
        expect Canceller.restore(usual, changed, :kept) fails InvalidSave.unknown_version(_)
      } else {
        expect Canceller.restore(usual, changed, :kept) fails InvalidSave.damaged
      }
    }
  }
}

test "bad settings are refused, whatever the text" {
  expect restored(each(saved_after(1), "junk"), Settings {
    ..usual,
    limit: 0.0,
  }) fails InvalidSetting.limit
}

test "a save is accepted however large its errors were, and even if its samples took no time" {
  (limit, size) = each((1e150, 1e153), (1e150, 1e149), (1e-150, 1e-140))
  settings = Settings { ..small, limit, trial: limit / 3.0 }
  var canceller = Canceller.new(settings)
  pace = each(1.0, F64.infinity())
  for i in 0..60 {
    sign = if i > 30 and i % 2 == 0 { -1.0 } else { 1.0 }
    turn(edit canceller, real([sign * size; 3]), real([size / limit / 2.0; 3]), pace)
    text = canceller.save()
    expect Canceller.restore(settings, text, :kept).save() == text
  }
}
