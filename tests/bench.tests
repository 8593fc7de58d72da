// A simulated machine whose samples needn't divide a turn evenly, and whose sensor and drive can
// each be changed.

import math { tau }
import onceperturn { Canceller, Report, Settings, Status, Zero }
import ./shaft { have_sizes }

pub const usual = Settings {
  harmonics: [1],
  counts_per_turn: 1000,
  counter_size: 65_536,
  band_edges: [15.0],
  limit: 20.0,
  trial: 0.2,
}

// The sensor reads `offset` plus `sensitivity` times the error.
pub data Bench {
  canceller: Canceller,
  // The disturbance's size at 1x, 2x and so on.
  sizes: List<F64> = [1.2],
  gain: F64 = 1.0,
  offset: F64 = 0.0,
  sensitivity: F64 = 1.0,
  // The shaft's position and its step between samples are in tenths of a count.
  position: Int = 0,
  stride: Int = 100,
  seconds: F64 = 0.001,
  // How many samples a correction takes to reach the error, and those that are on their way.
  delay: Int = 1,
  pending: Deque<F64> = Deque(),
  drive: F64 = 0.0,
  peak_drive: F64 = 0.0,
}

// A bench that has already run for some turns.
pub fn Bench.new(settings: Settings = usual, turns: Int = 0) -> Bench {
  var bench = Bench { canceller: Canceller.new(settings) }
  _ = bench.run(turns)
  bench
}

// Returns the largest error in those turns.
pub fn Bench.run(edit self, turns: Int) -> F64 {
  end = @position + 10_000 * turns
  var peak = 0.0
  while @position < end { peak = max(peak, @sample().abs()) }
  peak
}

// Returns the error.
pub fn Bench.sample(edit self) -> F64 {
  count = @position / 10
  var error = 0.0
  if @pending.size == @delay and @pending.pop_front() is some(drive) { error = @gain * drive }
  for i, size in @sizes { error += size * (tau * F64((i + 1) * count) / 1000.0).cos() }

  @drive = @canceller.update(count.floor_mod(65_536), @offset + @sensitivity * error, @seconds)
  expect @drive.abs() <= @canceller.limit()
  @pending.push_back(@drive)
  @peak_drive = max(@peak_drive, @drive.abs())
  @position += @stride
  error
}

// The same machine after a power-up, starting again from angle zero.
pub fn Bench.restored(self, settings: Settings, zero: Zero = :kept) -> Bench {
  canceller = Canceller.restore(settings, @canceller.save(), zero)
  Bench { ..self, canceller, position: 0, pending: Deque(), drive: 0.0 }
}

pub fn Bench.report(self) -> Report { @canceller.reports()[0] }

// Whether every harmonic has this status, and the corrections have these sizes.
pub fn Bench.shows(self, status: Status, sizes: [F64]) -> Bool {
  reports = @canceller.reports()
  reports.all(report => report.status == status) and have_sizes(reports, sizes, 0.005)
}
