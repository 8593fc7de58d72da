// A simulated machine for the tests, which responds to a correction a whole number of samples
// later. Its speed, its sensor and its drive can each be changed while it runs.

import math { tau }
import onceperturn { Canceller, Report, Settings, Status, Zero }
import random
import ./shaft { have_sizes }

pub const usual = Settings {
  harmonics: [1],
  counts_per_turn: 1000,
  counter_size: 65_536,
  band_edges: [15.0],
  limit: 20.0,
  trial: 0.2,
}

// It has one band, and a counter that starts again each turn.
pub const roomy = Settings { ..usual, counter_size: 1000, band_edges: [] }

// The shaft's position is in these parts of a turn, so samples can fall between counts.
const whole_turn = 10_000

pub data Bench {
  canceller: Canceller,
  // The disturbance's size at 1x, 2x and so on, and the phase that they all have.
  sizes: List<F64> = [1.2],
  phase: F64 = 0.0,
  // The shaft moves by `stride` between samples. Its speed is in turns per second, and is negative
  // going backward.
  position: Int = 0,
  stride: Int = 100,
  speed: F64 = 10.0,
  counts_per_turn: Int,
  counter_size: Int,
  reading: Int = 0,
  // The sensor reads `offset` plus `sensitivity` times the error, plus noise.
  offset: F64 = 0.0,
  sensitivity: F64 = 1.0,
  noise: F64 = 0.0,
  rng: random.Rng = random.new(1),
  // A correction reaches the error `delay` samples later, times `gain`. `drive` is the latest one.
  gain: F64 = 1.0,
  delay: Int = 1,
  pending: Deque<F64> = Deque(),
  drive: F64 = 0.0,
  // The largest correction that the first harmonic has had at angle zero.
  peak_correction: F64 = 0.0,
}

// The largest sizes over some samples. The error is without the sensor's noise.
pub data Peaks { error: F64 = 0.0, drive: F64 = 0.0 }

// A bench with a disturbance at 1x, which has already run for some turns.
pub fn Bench.new(settings: Settings = usual, turns: Int = 0) -> Bench {
  var bench = Bench {
    canceller: Canceller.new(settings),
    counts_per_turn: settings.counts_per_turn,
    counter_size: settings.counter_size,
  }

  _ = bench.run(turns)
  bench
}

// The same machine after a power-up with its canceller's save, starting again from angle zero.
pub fn Bench.restored(self, settings: Settings, zero: Zero = :kept) -> Bench {
  Bench {
    ..self,
    canceller: Canceller.restore(settings, @canceller.save(), zero),
    counts_per_turn: settings.counts_per_turn,
    position: 0,
    reading: 0,
    pending: Deque(),
    drive: 0.0,
  }
}

pub fn Bench.run(edit self, turns: Int) -> Peaks { @sample((whole_turn * turns).ceil_div(@stride)) }

pub fn Bench.sample(edit self, samples: Int) -> Peaks {
  var peaks = Peaks {}
  for _ in 0..samples {
    error = @next_error()
    sensed = @offset
      + @sensitivity * error
      + if @noise > 0.0 { @noise * @rng.normal() } else { 0.0 }
    @drive = @canceller.update(@reading, sensed, F64(@stride) / F64(whole_turn) / @speed.abs())
    expect @drive.abs() <= @canceller.limit()
    @pending.push_back(@drive)

    peaks = Peaks { error: max(peaks.error, error.abs()), drive: max(peaks.drive, @drive.abs()) }
    if @position == 0 {
      @peak_correction = max(@peak_correction, @report().correction.size())
    }

    @advance()
  }

  peaks
}

fn Bench.next_error(edit self) -> F64 {
  var error = 0.0
  if @pending.size == @delay and @pending.pop_front() is some(drive) { error = @gain * drive }

  angle = tau * F64(@count_at(@position)) / F64(@counts_per_turn)
  for i, size in @sizes { error += size * (F64(i + 1) * angle + @phase).cos() }
  error
}

fn Bench.advance(edit self) {
  next = if @speed < 0.0 { @position - @stride } else { @position + @stride }
  @reading = (@reading + @count_at(next) - @count_at(@position)).floor_mod(@counter_size)
  @position = next.floor_mod(whole_turn)
}

fn Bench.count_at(self, position: Int) -> Int {
  (position * @counts_per_turn).floor_div(whole_turn)
}

pub fn Bench.report(self) -> Report { @canceller.reports()[0] }

// The size of the first harmonic's error at the latest measurement.
pub fn Bench.left(self) -> F64 {
  @report().remaining?.size() else panic("it has been measured")
}

// Whether every harmonic has this status, and the corrections have these sizes.
pub fn Bench.shows(self, status: Status, sizes: [F64]) -> Bool {
  reports = @canceller.reports()
  reports.all(report => report.status == status) and have_sizes(reports, sizes, 0.005)
}
