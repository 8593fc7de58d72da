// A simulated machine for the tests, which responds to a correction a whole number of samples
// later. Its speed, its sensor and its drive can each be changed while it runs.

import math { tau }
import onceperturn { Canceller, Report, Settings, Status, Zero }
import random
import ./presets { pair, usual }

// The shaft's position is in these parts of a turn, so samples can fall between counts.
const whole_turn = 10_000
const mark_position = 3000

pub data Bench {
  canceller: Canceller,
  // The disturbance's size at 1x, 2x and so on, and the phase that they all have.
  sizes: List<F64> = [1.2],
  phase: F64 = 0.0,
  // The shaft moves by `stride` between samples. Its speed is in turns per second, and is negative
  // going backward.
  position: Int = 0,
  stride: Int = 100,
  speed: F64 = 10.0,
  counts_per_turn: Int,
  counter_size: Int,
  reading: Int = 0,
  // Whether each index mark is given to the canceller, after the sample that follows it.
  gives_mark: Bool = false,
  latched: Int? = none,
  // The sensor reads `offset` plus `sensitivity` times the error, plus noise.
  offset: F64 = 0.0,
  sensitivity: F64 = 1.0,
  noise: F64 = 0.0,
  rng: random.Rng = random.new(1),
  // A correction reaches the error `delay` samples later, times `gain`. `drive` is the latest one.
  gain: F64 = 1.0,
  delay: Int = 1,
  pending: Deque<F64> = Deque(),
  drive: F64 = 0.0,
  // The largest correction that the first harmonic has had at angle zero.
  peak_correction: F64 = 0.0,
}

// The largest sizes over some samples. The error is without the sensor's noise.
pub data Peaks { error: F64 = 0.0, drive: F64 = 0.0 }

// A bench with a disturbance at 1x, which has already run for some turns.
pub fn Bench.new(settings: Settings = usual, turns: Int = 0) -> Bench {
  var bench = Bench {
    canceller: Canceller.new(settings),
    counts_per_turn: settings.counts_per_turn,
    counter_size: settings.counter_size,
  }

  _ = bench.run(turns)
  bench
}

// One with a disturbance at 2x as well, whichever harmonics the settings choose.
pub fn Bench.oval(settings: Settings = pair, turns: Int = 0) -> Bench {
  var bench = Bench { ..Bench.new(settings), sizes: [1.2, 0.5] }
  _ = bench.run(turns)
  bench
}

// An oval one that has been given the mark, so that its save can be restored with any zero.
pub fn Bench.marked(settings: Settings = pair, turns: Int = 100) -> Bench {
  var bench = Bench { ..Bench.oval(settings), gives_mark: true }
  _ = bench.run(turns)
  bench
}

// A marked one with both harmonics frozen. Its drive was reversed for four runs, each long enough
// for just one measurement, and has been mended since.
pub fn Bench.frozen() -> Bench {
  var bench = Bench { ..Bench.marked(), gain: -1.0 }
  for _ in 0..4 {
    bench = bench.restored(pair)
    _ = bench.run(9)
  }

  Bench { ..bench, gain: 1.0 }
}

// The same machine after a power-up with its canceller's save, starting again from angle zero.
pub fn Bench.restored(self, settings: Settings, zero: Zero = :kept) -> Bench {
  Bench {
    ..self,
    canceller: Canceller.restore(settings, @canceller.save(), zero),
    counts_per_turn: settings.counts_per_turn,
    position: 0,
    reading: 0,
    gives_mark: false,
    latched: none,
    pending: Deque(),
    drive: 0.0,
  }
}

// Starts at 0.55 of a turn, with a reading that wraps just after the mark.
pub fn Bench.moved(self, gives_mark: Bool) -> Bench {
  Bench { ..self, position: 5500, reading: 64_780, gives_mark }
}

pub fn Bench.run(edit self, turns: Int) -> Peaks { @sample((whole_turn * turns).ceil_div(@stride)) }

pub fn Bench.sample(edit self, samples: Int) -> Peaks {
  var peaks = Peaks {}
  for _ in 0..samples {
    error = @next_error()
    sensed = @offset
      + @sensitivity * error
      + if @noise > 0.0 { @noise * @rng.normal() } else { 0.0 }
    @drive = @canceller.update(@reading, sensed, F64(@stride) / F64(whole_turn) / @speed.abs())
    expect @drive.abs() <= @canceller.limit()
    @pending.push_back(@drive)

    peaks = Peaks { error: max(peaks.error, error.abs()), drive: max(peaks.drive, @drive.abs()) }
    if @position == 0 {
      @peak_correction = max(@peak_correction, @report().correction.size())
    }

    @advance()
  }

  peaks
}

fn Bench.next_error(edit self) -> F64 {
  var error = 0.0
  if @pending.size == @delay and @pending.pop_front() is some(drive) { error = @gain * drive }

  angle = tau * F64(@count_at(@position)) / F64(@counts_per_turn)
  for i, size in @sizes { error += size * (F64(i + 1) * angle + @phase).cos() }
  error
}

fn Bench.advance(edit self) {
  if @latched.take() is some(count) and @gives_mark { @canceller.mark(count) }
  if @position == mark_position { @latched = @reading }

  next = if @speed < 0.0 { @position - @stride } else { @position + @stride }
  @reading = (@reading + @count_at(next) - @count_at(@position)).floor_mod(@counter_size)
  @position = next.floor_mod(whole_turn)
}

fn Bench.count_at(self, position: Int) -> Int {
  (position * @counts_per_turn).floor_div(whole_turn)
}

pub fn Bench.report(self) -> Report { @canceller.reports()[0] }

// The size of the first harmonic's error at the latest measurement.
pub fn Bench.left(self) -> F64 {
  @report().remaining?.size() else panic("it has been measured")
}

pub fn Bench.all_are(self, status: Status) -> Bool {
  @canceller.reports().all(report => report.status == status)
}

// Whether every harmonic has this status, and the corrections have these sizes.
pub fn Bench.shows(self, status: Status, sizes: [F64]) -> Bool {
  @all_are(status) and have_sizes(@canceller.reports(), sizes, 0.005)
}

pub fn have_sizes(reports: [Report], sizes: [F64], tolerance: F64 = 1e-3) -> Bool {
  for i, report in reports {
    if not report.correction.size().is_near(sizes[i], tolerance) { return false }
  }

  true
}
