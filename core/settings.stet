// What the user chooses, and the check that those choices make sense together.

import ./counter { max_counts }
import ./speeds { is_rising }

// This leaves floats room to add corrections up without overflowing.
const max_limit = 1e150

pub data Settings {
  // The multiples of the turning rate to cancel, such as [1, 2, 4].
  harmonics: List<Int>,
  counts_per_turn: Int,
  // How many values the counter has before it wraps, such as 65_536 for 16 bits. For an encoder
  // that starts again each turn, it's counts_per_turn. For a counter wider than 32 bits, it's 1
  // << 32.
  counter_size: Int,
  // The speeds at which one band ends and the next begins, in turns per second and in rising order.
  // The machine's response should shift by no more than about 45 degrees across a band. A machine
  // with one speed needs no edges.
  band_edges: List<F64>,
  // The correction is never further from zero than this.
  limit: F64,
  // The size of each harmonic's trial correction. It should be harmless, but show above the noise.
  trial: F64,
  // The part of the remaining error that each step tries to remove, above 0 and at most 1.
  step: F64 = 0.5,
  // How many trials may be lost in the noise before a harmonic is left alone.
  trial_attempts: Int = 3,
  // How many times a harmonic may worsen, without recovering in between, before it's frozen. It's
  // also the fewest steps that make a stall.
  patience: Int = 3,
  // After a correction changes, nothing is measured until both of these have passed.
  settle_turns: Int = 1,
  settle_seconds: F64 = 0.0,
  // A turn needs this many samples for each cycle of the highest harmonic.
  samples_per_cycle: Int = 8,
  // How many turns are averaged into a measurement. Their scatter shows how noisy it is.
  turns_per_measurement: Int = 4,
}

// Which setting is wrong, and why. It holds no text of its own, so that a control loop can be
// refused a limit without an allocation.
pub table InvalidSetting | name: Str               | problem: Str {
  no_harmonics           | "harmonics"             | "can't be empty"
  low_harmonic           | "harmonics"             | "must each be at least 1"
  repeated_harmonic      | "harmonics"             | "must all be different"
  counts_per_turn        | "counts_per_turn"       | "must be from 1 to 2^32"
  coarse_encoder         | "counts_per_turn"       | "must be at least samples_per_cycle times the highest harmonic"
  counter_size           | "counter_size"          | "must be from 3 to 2^32"
  samples_per_cycle      | "samples_per_cycle"     | "must be at least 4"
  turns_per_measurement  | "turns_per_measurement" | "must be at least 2"
  band_edge              | "band_edges"            | "must each be finite, and above 0"
  unsorted_edges         | "band_edges"            | "must be in rising order"
  limit                  | "limit"                 | "must be above 0, and at most 1e150"
  trial                  | "trial"                 | "must be above 0, and at most the limit divided by the number of harmonics"
  step                   | "step"                  | "must be above 0, and at most 1"
  trial_attempts         | "trial_attempts"        | "must be at least 1"
  patience               | "patience"              | "must be at least 1"
  settle_turns           | "settle_turns"          | "can't be negative"
  settle_seconds         | "settle_seconds"        | "must be finite, and at least 0"
}

InvalidSetting is Shown {
  fn text(self) -> Text { "{@name} {@problem}" }
}

pub spec fn Settings.is_valid(self) -> Bool {
  count = @harmonics.size
  count >= 1
    and @harmonics.all_distinct(order => order)
    and @samples_per_cycle >= 4
    and every order in @harmonics {
      1 <= order and order * @samples_per_cycle <= @counts_per_turn
    }
    and @counts_per_turn <= 1 << 32
    and 3 <= @counter_size <= 1 << 32
    and is_rising(@band_edges)
    and every edge in @band_edges { 0.0 < edge < F64.infinity() }
    and 0.0 < @limit <= 1e150
    and 0.0 < @trial <= @limit / F64(count)
    and 0.0 < @step <= 1.0
    and @turns_per_measurement >= 2
    and @trial_attempts >= 1
    and @patience >= 1
    and @settle_turns >= 0
    and 0.0 <= @settle_seconds < F64.infinity()
}

pub fn Settings.check(self) fails InvalidSetting {
  claim succeeds == @is_valid()

  demand(not @harmonics.is_empty(), :no_harmonics)
  demand(@harmonics.all(order => order >= 1), :low_harmonic)
  demand(Set.of(@harmonics).size == @harmonics.size, :repeated_harmonic)
  demand(1 <= @counts_per_turn <= max_counts, :counts_per_turn)
  demand(3 <= @counter_size <= max_counts, :counter_size)
  demand(@samples_per_cycle >= 4, :samples_per_cycle)
  demand(@harmonics.all(order => order <= @counts_per_turn / @samples_per_cycle), :coarse_encoder)
  demand(@turns_per_measurement >= 2, :turns_per_measurement)
  demand(@band_edges.all(edge => 0.0 < edge < F64.infinity()), :band_edge)
  for i in 1..@band_edges.size { demand(@band_edges[i - 1] < @band_edges[i], :unsorted_edges) }

  @check_limit(@limit)
  demand(0.0 < @step <= 1.0, :step)
  demand(@trial_attempts >= 1, :trial_attempts)
  demand(@patience >= 1, :patience)
  demand(@settle_turns >= 0, :settle_turns)
  demand(0.0 <= @settle_seconds < F64.infinity(), :settle_seconds)
}

// Whether this limit would do, beside the other settings.
pub fn Settings.check_limit(self, limit: F64) fails InvalidSetting {
  claim never allocates

  demand(0.0 < limit <= max_limit, :limit)
  demand(0.0 < @trial <= limit / F64(@harmonics.size), :trial)
}

fn demand(is_met: Bool, otherwise: InvalidSetting) fails InvalidSetting {
  if not is_met { fail otherwise }
}

// The fewest samples that a turn can be measured from.
pub fn min_samples(settings: Settings) -> Int {
  proved require settings.is_valid()

  settings.samples_per_cycle
    * (settings.harmonics.max() else panic("checked settings have a harmonic"))
}
