// The correction never passes the limit. The Bench also checks that at every sample.

import math { tau }
import onceperturn { Canceller, InvalidSave, Phasor, Settings, Zero }
import random
import ../helpers/exact { turn }
import ../helpers/machine { total_size }
import ../helpers/presets { coarse }

type Event =
  | sample(Int, F64, F64)
  | turns(u8, u16)  // How many turns to run, and the seed of the machine to run them on.
  | thaw
  | mark(Int)
  | power_up(Zero)
  | set_limit(u8)  // The limit becomes 1 to 256 times the least that it can be.

test "no input passes the limit, or makes a number that isn't finite" (
  events: List<Event>,
  scale: i8,
) {
  var limit = (10.0).powi(Int(scale))
  var highest_limit = limit
  settings = Settings {
    ..coarse,
    limit,
    trial: limit / 3.0,
    patience: 1,
    band_edges: [50.0],
    turns_per_measurement: 2,
  }

  var canceller = Canceller.new(settings)
  for event in events {
    match event {
      :sample(count, error, seconds) => {
        drive = canceller.update(count, error, seconds) catch _ { continue }
        expect drive.abs() <= limit
      }
      :turns(count, seed) => {
        var rng = random.new(seed)
        size = limit * (10.0).powi(rng.between(-3, 20))
        gain = size / limit * (10.0).powi(rng.between(-2, 2))
        disturbances = List.filled_by(3, _ => Phasor.polar(size * rng.float(), tau * rng.float()))
        responses = List.filled_by(3, _ => Phasor.polar(gain * rng.float(), tau * rng.float()))
        for _ in 0..count {
          turn(edit canceller, disturbances, responses)
          expect total_size(canceller) <= limit * (1.0 + 1e-12)
        }
      }
      :thaw => canceller.thaw()
      :mark(count) => canceller.mark(count) catch _ {}
      :power_up(zero) => {
        // Whatever it has been through, its own save is never called damaged.
        canceller = Canceller.restore(
          settings,
          canceller.save(),
          zero,
        ) catch InvalidSave(:no_mark) {
          continue
        }

        limit = settings.limit
        highest_limit = limit
      }
      :set_limit(extra) => {
        limit = settings.limit * (1.0 + F64(extra))
        highest_limit = max(highest_limit, limit)
        canceller.set_limit(limit)
      }
    }

    expect canceller.limit() == limit and total_size(canceller) <= limit * (1.0 + 1e-12)

    // A band that isn't in use keeps what it had under an earlier limit.
    for speed in [1.0, 99.0, -1.0, -99.0] {
      expect canceller.reports_at(speed).sum(report => report.correction.size())
        <= highest_limit * (1.0 + 1e-12)
    }

    expect canceller.reports().all(report => (report.remaining?.size() else 0.0).is_finite())
  }
}
