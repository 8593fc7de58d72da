import onceperturn { Canceller, Settings }

const usual = Settings {
  harmonics: [3, 1],
  counts_per_turn: 1000,
  counter_size: 4096,
  band_edges: [],
  limit: 1.0,
  trial: 0.1,
}

// The name of the setting that's refused.
fn refused(settings: Settings) -> Text? {
  _ = Canceller.new(settings) catch e { return e.name }
  none
}

test "harmonics must be positive, different, and few enough for the encoder" {
  expect refused(Settings { ..usual, harmonics: [] }) == "harmonics"
  expect refused(Settings { ..usual, harmonics: [1, 0] }) == "harmonics"
  expect refused(Settings { ..usual, harmonics: [2, 1, 2] }) == "harmonics"
  expect refused(Settings { ..usual, harmonics: [125] }) is none
  expect refused(Settings { ..usual, harmonics: [126] }) == "counts_per_turn"
  expect refused(Settings { ..usual, harmonics: [Int.max_value()] }) == "counts_per_turn"
}

test "the counter and the measurements must be usable" {
  expect refused(Settings { ..usual, counts_per_turn: each(0, (1 << 32) + 1) }) == "counts_per_turn"
  expect refused(Settings { ..usual, counter_size: each(2, (1 << 32) + 1) }) == "counter_size"
  expect refused(Settings { ..usual, samples_per_cycle: 3 }) == "samples_per_cycle"
  expect refused(Settings { ..usual, turns_per_measurement: 1 }) == "turns_per_measurement"
}

test "the limit must have room for every trial at once" {
  expect refused(Settings { ..usual, limit: each(0.0, F64.nan(), F64.infinity()) }) == "limit"
  expect refused(Settings { ..usual, trial: each(0.0, F64.nan(), 0.51) }) == "trial"
  expect refused(Settings { ..usual, trial: 0.5 }) is none
  expect refused(Settings { ..usual, trial_attempts: 0 }) == "trial_attempts"
}

test "a step is some part of the way, and patience is at least 1" {
  expect refused(Settings { ..usual, patience: 0 }) == "patience"
  expect refused(Settings { ..usual, step: each(0.0, 1.01, F64.nan()) }) == "step"
  expect refused(Settings { ..usual, step: 1.0 }) is none
}

test "band edges must be positive and rising" {
  for band_edges in [[0.0, 1.0], [2.0, 1.0], [1.0, 1.0], [1.0, F64.nan()]] {
    expect refused(Settings { ..usual, band_edges: copy band_edges[..] }) == "band_edges"
  }
}

test "settling can't take less than no time, or forever" {
  expect refused(Settings { ..usual, settle_turns: -1 }) == "settle_turns"
  expect refused(Settings { ..usual, settle_seconds: each(-1.0, F64.infinity()) })
    == "settle_seconds"
}

test "no settings cause a panic" (settings: Settings) { expect refused(settings) != "" }

test "a refusal says what's wrong" {
  var message = ""
  _ = Canceller.new(Settings { ..usual, patience: 0 }) catch e { message = "{e}" }
  expect message == "patience must be at least 1"
}
