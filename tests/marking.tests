// Carrying on from a save, after the zero has moved.

import math { tau }
import onceperturn { Canceller, InvalidSave, Settings, Zero }
import random
import ./shaft { Shaft, saved_after, usual }

fn moved(text: Str, gives_mark: Bool = true, zero: Zero = :marked) -> Shaft {
  Shaft.moved(Canceller.restore(usual, text, zero), gives_mark)
}

// The mark is given after 77 samples, and the first whole turn ends at the 123rd.
fn expect_cancelled_from_the_third_turn(take shaft: Shaft) {
  var fresh = Shaft.moved(Canceller.new(usual), gives_mark: false)
  for sample in 0..10_000 {
    peaks = shaft.sample(1)
    if sample <= 122 { expect (peaks.drive == 0.0) == (sample < 122) }
    if sample >= 200 { expect peaks.error < 0.01 }

    _ = fresh.sample(1)
    expect shaft.canceller.angle() == fresh.canceller.angle()
    expect shaft.canceller.turns() == fresh.canceller.turns()
  }
}

test "the mark puts each correction back where it was on the shaft" {
  expect_cancelled_from_the_third_turn(moved(saved_after()))
}

test "it waits for the mark, says so, and can be saved meanwhile" {
  var shaft = moved(saved_after(), gives_mark: false)
  before = shaft.canceller.reports()
  expect shaft.run(50).drive == 0.0 and shaft.canceller.correction_at(1.0) == 0.0
  expect shaft.canceller.turns() == 50 and shaft.canceller.last_turn == :waiting_for_mark
  expect shaft.canceller.reports() == before
  expect_cancelled_from_the_third_turn(moved(shaft.canceller.save()))
}

test "a turn that's skipped still says that the mark is awaited" {
  var shaft = moved(saved_after(), gives_mark: false)
  _ = shaft.sample(23)
  expect shaft.canceller.last_turn == :waiting_for_mark
}

test "after a late mark, the correction starts as the shaft passes angle zero" {
  var shaft = moved(saved_after(), gives_mark: false)
  _ = shaft.run(5)
  shaft.gives_mark = true
  expect shaft.sample(122).drive == 0.0
  expect shaft.sample(1).drive > 0.0 and shaft.canceller.last_turn == :settling
  expect shaft.run(20).error < 0.01
}

test "a save that was made while the mark was awaited still needs it, even with the zero kept" {
  text = moved(saved_after()).canceller.save()
  var shaft = moved(text, gives_mark: false, zero: :kept)
  expect shaft.run(5).drive == 0.0 and shaft.canceller.last_turn == :waiting_for_mark
  expect_cancelled_from_the_third_turn(moved(text, zero: :kept))
}

test "a save that was made after the mark has its timings from the new zero" {
  var shaft = moved(saved_after())
  _ = shaft.sample(each(80, 2000))
  text = shaft.canceller.save()
  expect_cancelled_from_the_third_turn(moved(text, gives_mark: false, zero: :kept))

  var back = Shaft { canceller: Canceller.restore(usual, text, :marked), gives_mark: true }
  _ = back.run(3)
  expect back.run(20).error < 0.01
}

test "a save with no mark is refused as marked, and accepted as kept" {
  var shaft = Shaft { canceller: Canceller.new(usual) }
  _ = shaft.run(each(0, 100))
  expect Canceller.restore(usual, shaft.canceller.save(), :marked) fails InvalidSave.no_mark
  expect Canceller.restore(usual, shaft.canceller.save(), :kept) succeeds
}

test "with the zero kept, the saved mark is carried on until another is given" {
  var shaft = Shaft { canceller: Canceller.restore(usual, saved_after(), :kept) }
  _ = shaft.run(10)
  expect_cancelled_from_the_third_turn(moved(shaft.canceller.save()))

  before = shaft.canceller.reports()
  shaft.canceller.mark(10_301)
  expect shaft.canceller.reports() == before and shaft.canceller.save().contains(`"mark":0.301,`)
}

test "wherever the zero has moved, and with any encoder, it carries on as with the zero kept" (
  seed: u32,
) {
  var rng = random.new(seed)
  var before = Shaft { canceller: Canceller.new(usual), gives_mark: true }
  speeds = [10.0, 20.0, -10.0, -20.0]
  for speed in speeds {
    before = Shaft { ..before, speed, gain: 1.0 }
    _ = before.run(20 + rng.below(20))

    // Some are saved partway to being frozen, and some after.
    before.gain = -1.0
    _ = before.run(rng.below(25))
  }

  text = before.canceller.save()
  speed = speeds[rng.below(4)]
  gain = [-1.0, 0.0, 0.01, 1.0][rng.below(4)]
  var kept = Shaft { canceller: Canceller.restore(usual, text, :kept), speed, gain }

  // The new zero is `shift` hundredths of a turn further around.
  shift = rng.below(100)
  counts_per_sample = 1 + rng.below(600)
  settings = Settings { ..usual, counts_per_turn: 100 * counts_per_sample }
  var marked = Shaft {
    canceller: Canceller.restore(settings, text, :marked),
    position: shift,
    counts_per_sample,
    speed,
    gain,
    gives_mark: true,
  }

  for turn in 0..40 {
    _ = kept.run(1)
    _ = marked.run(1)
    if turn < 2 { continue }

    expect marked.canceller.reports().map(report => report.status)
      == kept.canceller.reports().map(report => report.status)

    // With the drive right off, every correction leaves the same error, so rounding picks the best.
    if gain == 0.0 and kept.canceller.reports().any(report => report.status == :frozen) { continue }

    angle = tau * rng.float()
    here = marked.canceller.correction_at(angle - tau * F64(shift) / 100.0)
    expect here.is_near(kept.canceller.correction_at(angle), 1e-6)
  }
}
