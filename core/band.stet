// All the harmonics in one speed band, and the correction that they add up to.

import ./average { Average }
import ./harmonic { Harmonic }
import ./phasor { Phasor }
import ./settings { Settings }
import ./sharing { Bid, share }

pub type Band {
  pub readonly harmonics: List<Harmonic>,
  // Working space for `learn`, so that a control loop never waits for an allocation.
  bids: List<Bid>,
}

pub fn Band.new(harmonic_count: Size) -> Band {
  Band {
    harmonics: List.filled(harmonic_count, Harmonic.new()),
    bids: List.filled(harmonic_count, Bid { size: 0.0, response: 0.0 }),
  }
}

// Takes a measurement of each harmonic, and chooses the next corrections. Their sizes add up to no
// more than the limit, so their sum never has to be clipped, which would make new harmonics.
pub fn Band.learn(edit self, averages: [Average], settings: Settings) {
  for i, edit harmonic in @harmonics {
    harmonic.observe(averages[i].measurement(), settings)
    harmonic.inject_trial(settings.trial)
  }

  trials = @harmonics.sum(harmonic => if harmonic.stage is :cancelling {
    0.0
  } else {
    harmonic.correction.size()
  })

  @step(settings.step, max(0.0, settings.limit - trials))
}

// Steps each harmonic that's cancelling, within the room that the others leave.
fn Band.step(edit self, part: F64, room: F64) {
  for i, harmonic in @harmonics { @bids[i] = harmonic.bid() }
  share(edit @bids, room)

  var total = 0.0
  for i, edit harmonic in @harmonics {
    harmonic.step(part, @bids[i].size)
    if harmonic.stage is :cancelling { total += harmonic.correction.size() }
  }

  // A step only goes part of the way, which isn't far enough if the room has just shrunk.
  if total > room {
    for edit harmonic in @harmonics { harmonic.give_way(room / total) }
  }
}

pub fn Band.correction_at(self, angle: F64, orders: [Int]) -> F64 {
  shaft = Phasor.polar(1.0, angle)
  var total = 0.0
  for i, harmonic in @harmonics {
    total += harmonic.correction.times(shaft.power(orders[i])).re
  }

  total
}
