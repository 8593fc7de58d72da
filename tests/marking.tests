// Giving the index mark, and carrying on from a save after the zero has moved.

import math { tau }
import onceperturn { Canceller, InvalidSave, NoSample, Settings, Zero }
import random
import ./helpers/bench { Bench }
import ./helpers/presets { pair }

fn moved(before: Bench, gives_mark: Bool = true, zero: Zero = :marked) -> Bench {
  before.restored(pair, zero).moved(gives_mark)
}

// The mark is given after 77 samples, and the first whole turn ends at the 123rd.
fn expect_cancelled_from_the_third_turn(take bench: Bench) {
  var fresh = Bench.oval().moved(gives_mark: false)
  for sample in 0..10_000 {
    peaks = bench.sample(1)
    if sample <= 122 { expect (peaks.drive == 0.0) == (sample < 122) }
    if sample >= 200 { expect peaks.error < 0.01 }

    _ = fresh.sample(1)
    expect bench.canceller.angle() == fresh.canceller.angle()
    expect bench.canceller.turns() == fresh.canceller.turns()
  }
}

test "the mark puts each correction back where it was on the shaft" {
  expect_cancelled_from_the_third_turn(moved(Bench.marked()))
}

test "it waits for the mark, says so, and can be saved meanwhile" {
  var bench = moved(Bench.marked(), gives_mark: false)
  before = bench.canceller.reports()
  expect bench.run(50).drive == 0.0 and bench.canceller.correction_at(1.0) == 0.0
  expect bench.canceller.turns() == 50 and bench.canceller.last_turn == :waiting_for_mark
  expect bench.canceller.reports() == before
  expect_cancelled_from_the_third_turn(moved(bench))
}

test "a turn that's skipped still says that the mark is awaited" {
  var bench = moved(Bench.marked(), gives_mark: false)
  _ = bench.sample(23)
  expect bench.canceller.last_turn == :waiting_for_mark
}

test "after a late mark, the correction starts as the shaft passes angle zero" {
  var bench = moved(Bench.marked(), gives_mark: false)
  _ = bench.run(5)
  bench.gives_mark = true
  expect bench.sample(122).drive == 0.0
  expect bench.sample(1).drive > 0.0 and bench.canceller.last_turn == :settling
  expect bench.run(20).error < 0.01
}

test "a save that was made while the mark was awaited still needs it, even with the zero kept" {
  awaiting = moved(Bench.marked())
  var bench = moved(awaiting, gives_mark: false, zero: :kept)
  expect bench.run(5).drive == 0.0 and bench.canceller.last_turn == :waiting_for_mark
  expect_cancelled_from_the_third_turn(moved(awaiting, zero: :kept))
}

test "a save that was made after the mark has its timings from the new zero" {
  var bench = moved(Bench.marked())
  _ = bench.sample(each(80, 2000))
  expect_cancelled_from_the_third_turn(moved(bench, gives_mark: false, zero: :kept))

  var back = Bench { ..bench.restored(pair, :marked), gives_mark: true }
  _ = back.run(3)
  expect back.run(20).error < 0.01
}

test "a save with no mark is refused as marked, and accepted as kept" {
  var bench = Bench.oval()
  _ = bench.run(each(0, 100))
  expect Canceller.restore(pair, bench.canceller.save(), :marked) fails InvalidSave.no_mark
  expect Canceller.restore(pair, bench.canceller.save(), :kept) succeeds
}

test "with the zero kept, the saved mark is carried on until another is given" {
  var bench = Bench.marked().restored(pair)
  _ = bench.run(10)
  expect_cancelled_from_the_third_turn(moved(bench))

  before = bench.canceller.reports()
  bench.canceller.mark(10_301)
  expect bench.canceller.reports() == before and bench.canceller.save().contains(`"mark":0.301,`)
}

test "wherever the zero has moved, and with any encoder, it carries on as with the zero kept" (
  seed: u32,
) {
  var rng = random.new(seed)
  var before = Bench { ..Bench.oval(), gives_mark: true }
  speeds = [10.0, 20.0, -10.0, -20.0]
  for speed in speeds {
    before = Bench { ..before, speed, gain: 1.0 }
    _ = before.run(20 + rng.below(20))

    // Some are saved partway to being frozen, and some after.
    before.gain = -1.0
    _ = before.run(rng.below(25))
  }

  speed = speeds[rng.below(4)]
  gain = [-1.0, 0.0, 0.01, 1.0][rng.below(4)]
  var kept = Bench { ..before.restored(pair), speed, gain }

  // The new zero is `shift` hundredths of a turn further around.
  shift = rng.below(100)
  counts_per_sample = 1 + rng.below(600)
  settings = Settings { ..pair, counts_per_turn: 100 * counts_per_sample }
  var marked = Bench {
    ..before.restored(settings, :marked),
    position: 100 * shift,
    speed,
    gain,
    gives_mark: true,
  }

  for turn in 0..40 {
    _ = kept.run(1)
    _ = marked.run(1)
    if turn < 2 { continue }

    expect marked.canceller.reports().map(report => report.status)
      == kept.canceller.reports().map(report => report.status)

    // With the drive right off, every correction leaves the same error, so rounding picks the best.
    if gain == 0.0 and kept.canceller.reports().any(report => report.status == :frozen) { continue }

    angle = tau * rng.float()
    here = marked.canceller.correction_at(angle - tau * F64(shift) / 100.0)
    expect here.is_near(kept.canceller.correction_at(angle), 1e-6)
  }
}

test "a mark is refused before any sample" {
  var canceller = Canceller.new(pair)
  expect canceller.mark(300) fails NoSample {}
  _ = canceller.update(0, 0.0, 0.0)
  expect canceller.mark(300) succeeds
}

test "a mark changes neither the angle, the count of turns nor the correction" {
  var marked = Bench.oval().moved(gives_mark: true)
  var plain = Bench.oval().moved(gives_mark: false)
  for _ in 0..3000 {
    expect marked.sample(1) == plain.sample(1)
    expect marked.canceller.angle() == plain.canceller.angle()
    expect marked.canceller.turns() == plain.canceller.turns()
  }
}

test "only the first mark counts" {
  var canceller = Canceller.new(pair)
  _ = canceller.update(65_530, 0.0, 0.0)
  canceller.mark(4)
  canceller.mark(100)
  expect canceller.save().contains(`"mark":0.54,`)
}
