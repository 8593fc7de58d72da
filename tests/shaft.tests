// A simulated machine whose encoder's zero can be anywhere on the shaft, and which has an index
// mark.

import math { tau }
import onceperturn { Canceller, Report, Settings, Status }

pub const usual = Settings {
  harmonics: [1, 2],
  counts_per_turn: 1000,
  counter_size: 65_536,
  band_edges: [15.0],
  limit: 20.0,
  trial: 0.2,
}

// It's sampled every hundredth of a turn, and positions are in those. The mark is at 30.
pub data Shaft {
  canceller: Canceller,
  position: Int = 0,
  reading: Int = 0,
  counts_per_sample: Int = 10,
  speed: F64 = 10.0,  // In turns per second.
  gain: F64 = 1.0,
  drive: F64 = 0.0,
  // Whether each mark is given, after the sample that follows it.
  gives_mark: Bool = false,
  latched: Int? = none,
}

// The largest sizes over some samples.
pub data Peaks { error: F64 = 0.0, drive: F64 = 0.0 }

// Starts at 0.55 of a turn, with a reading that wraps just after the mark.
pub fn Shaft.moved(take canceller: Canceller, gives_mark: Bool) -> Shaft {
  Shaft { canceller, position: 55, reading: 64_780, gives_mark }
}

pub fn Shaft.run(edit self, turns: Int) -> Peaks { @sample(100 * turns) }

pub fn Shaft.sample(edit self, samples: Int) -> Peaks {
  var peaks = Peaks {}
  for _ in 0..samples {
    angle = tau * F64(@position) / 100.0
    error = 1.2 * angle.cos() + 0.5 * (2.0 * angle).cos() + @gain * @drive
    @drive = @canceller.update(@reading, error, 0.01 / @speed.abs())
    peaks = Peaks { error: max(peaks.error, error.abs()), drive: max(peaks.drive, @drive.abs()) }

    if @latched.take() is some(count) and @gives_mark { @canceller.mark(count) }
    if @position == 30 { @latched = @reading }

    step = if @speed < 0.0 { -1 } else { 1 }
    @position = (@position + step).floor_mod(100)
    @reading = (@reading + step * @counts_per_sample).floor_mod(65_536)
  }

  peaks
}

// What a new canceller that's given the mark has learned after some turns.
pub fn saved_after(turns: Int = 100, settings: Settings = usual) -> Text {
  var shaft = Shaft { canceller: Canceller.new(settings), gives_mark: true }
  _ = shaft.run(turns)
  shaft.canceller.save()
}

pub fn Shaft.all_are(self, status: Status) -> Bool {
  @canceller.reports().all(report => report.status == status)
}

pub fn have_sizes(reports: [Report], sizes: [F64], tolerance: F64 = 1e-3) -> Bool {
  for i, report in reports {
    if not report.correction.size().is_near(sizes[i], tolerance) { return false }
  }

  true
}

// The same after four more runs with the drive reversed, each long enough for just one measurement.
pub fn saved_frozen() -> Text {
  var text = saved_after()
  for _ in 0..4 {
    var shaft = Shaft { canceller: Canceller.restore(usual, text, :kept), gain: -1.0 }
    _ = shaft.run(9)
    text = shaft.canceller.save()
  }

  text
}
