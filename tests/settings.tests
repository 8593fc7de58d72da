// Which settings are refused, and why.

import onceperturn { Canceller, Settings }
import ./helpers/presets { unsorted }

// The name of the setting that's refused.
fn refused(settings: Settings) -> Text? {
  _ = Canceller.new(settings) catch e { return e.name }
  none
}

test "harmonics must be positive, different, and few enough for the encoder" {
  expect refused(Settings { ..unsorted, harmonics: [] }) == "harmonics"
  expect refused(Settings { ..unsorted, harmonics: [1, 0] }) == "harmonics"
  expect refused(Settings { ..unsorted, harmonics: [2, 1, 2] }) == "harmonics"
  expect refused(Settings { ..unsorted, harmonics: [125] }) is none
  expect refused(Settings { ..unsorted, harmonics: [126] }) == "counts_per_turn"
  expect refused(Settings { ..unsorted, harmonics: [Int.max_value()] }) == "counts_per_turn"
}

test "the counter and the measurements must be usable" {
  expect refused(Settings { ..unsorted, counts_per_turn: each(0, (1 << 32) + 1) })
    == "counts_per_turn"
  expect refused(Settings { ..unsorted, counter_size: each(2, (1 << 32) + 1) }) == "counter_size"
  expect refused(Settings { ..unsorted, samples_per_cycle: 3 }) == "samples_per_cycle"
  expect refused(Settings { ..unsorted, turns_per_measurement: 1 }) == "turns_per_measurement"
}

test "the limit must have room for every trial at once" {
  expect refused(Settings { ..unsorted, limit: each(0.0, F64.nan(), F64.infinity()) }) == "limit"
  expect refused(Settings { ..unsorted, trial: each(0.0, F64.nan(), 0.51) }) == "trial"
  expect refused(Settings { ..unsorted, trial: 0.5 }) is none
  expect refused(Settings { ..unsorted, trial_attempts: 0 }) == "trial_attempts"
}

test "a step is some part of the way, and patience is at least 1" {
  expect refused(Settings { ..unsorted, patience: 0 }) == "patience"
  expect refused(Settings { ..unsorted, step: each(0.0, 1.01, F64.nan()) }) == "step"
  expect refused(Settings { ..unsorted, step: 1.0 }) is none
}

test "band edges must be positive and rising" {
  for band_edges in [[0.0, 1.0], [2.0, 1.0], [1.0, 1.0], [1.0, F64.nan()]] {
    expect refused(Settings { ..unsorted, band_edges: copy band_edges[..] }) == "band_edges"
  }
}

test "settling can't take less than no time, or forever" {
  expect refused(Settings { ..unsorted, settle_turns: -1 }) == "settle_turns"
  expect refused(Settings { ..unsorted, settle_seconds: each(-1.0, F64.infinity()) })
    == "settle_seconds"
}

test "no settings cause a panic" (settings: Settings) { expect refused(settings) != "" }
