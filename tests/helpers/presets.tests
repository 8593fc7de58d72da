// The settings that the tests start from.

import onceperturn { Settings }

// The counter wraps at a different angle each time.
pub const usual = Settings {
  harmonics: [1],
  counts_per_turn: 1000,
  counter_size: 65_536,
  band_edges: [15.0],
  limit: 20.0,
  trial: 0.2,
}

pub const pair = Settings { ..usual, harmonics: [1, 2] }
pub const one_band = Settings { ..usual, band_edges: [] }
pub const one_band_pair = Settings { ..pair, band_edges: [] }

// The counter starts again each turn.
pub const absolute = Settings { ..one_band, counter_size: 1000 }

// The harmonics aren't in rising order.
pub const unsorted = Settings {
  ..one_band,
  harmonics: [3, 1],
  counter_size: 4096,
  limit: 1.0,
  trial: 0.1,
}

// These suit the fine encoder in machine.tests, and the coarse one in exact.tests.
pub const fine = Settings { ..one_band, harmonics: [1, 3], counts_per_turn: 10_000, limit: 5.0 }
pub const coarse = Settings { ..fine, harmonics: [1, 2, 3], counts_per_turn: 24, counter_size: 64 }
