// All the harmonics in one speed band, and the correction that they add up to.

import ./average { Average }
import ./harmonic { Harmonic, only_drops_trial, stays_frozen }
import ./phasor { Phasor }
import ./settings { Settings }
import ./sharing { Bid, share }

pub type Band {
  pub readonly harmonics: List<Harmonic>,
  // Working space for `learn`, so that a control loop never waits for an allocation.
  bids: List<Bid>,
}

pub spec fn Band.only_drops_trials_of(self, before: Band) -> Bool {
  @harmonics.size == before.harmonics.size
    and every i, harmonic in @harmonics { only_drops_trial(before.harmonics[i], harmonic) }
}

pub spec fn Band.has_corrections_of(self, before: Band) -> Bool {
  @harmonics.size == before.harmonics.size and every i, harmonic in @harmonics {
    identical(harmonic.correction, before.harmonics[i].correction)
  }
}

pub spec fn Band.keeps_frozen(self, before: Band) -> Bool {
  @harmonics.size == before.harmonics.size
    and every i, harmonic in @harmonics { stays_frozen(before.harmonics[i], harmonic) }
}

pub spec fn Band.is_thaw_of(self, before: Band) -> Bool {
  @harmonics.size == before.harmonics.size and every i, harmonic in before.harmonics {
    is_given_up = harmonic.stage is :frozen | :unresponsive
    identical(@harmonics[i], if is_given_up { Harmonic.new() } else { harmonic })
  }
}

pub fn Band.new(harmonic_count: Size) -> Band {
  Band {
    harmonics: List.filled(harmonic_count, Harmonic.new()),
    bids: List.filled(harmonic_count, Bid { size: 0.0, response: 0.0 }),
  }
}

// Takes a measurement of each harmonic, and chooses the next corrections. Their sizes add up to no
// more than the limit, so their sum never has to be clipped, which would make new harmonics.
pub fn Band.learn(edit self, averages: [Average], settings: Settings) {
  claim @keeps_frozen(old self)

  // A harmonic that freezes ends up with its best correction, cut to fit if need be.
  claim every i, harmonic in @harmonics {
    if harmonic.stage is :frozen and (old @harmonics)[i].stage is not :frozen {
      harmonic.best is some(best)
        and any room: F64 { identical(harmonic.correction, best.correction.capped(room)) }
    }
  }

  // Frozen harmonics have the first call on the limit, then trials, and then the rest.
  var room = settings.limit
  for harmonic in @harmonics {
    if harmonic.stage is :frozen { room = room_beside(harmonic, room) }
  }

  for i, edit harmonic in @harmonics {
    was_frozen = harmonic.stage is :frozen
    harmonic.observe(averages[i].measurement(), settings, room)
    if harmonic.stage is :frozen and not was_frozen { room = room_beside(harmonic, room) }
  }

  for edit harmonic in @harmonics {
    if harmonic.stage is :in_trial(_) {
      harmonic.inject_trial(min(settings.trial, room))
      room = room_beside(harmonic, room)
    }
  }

  @step(settings.step, room)
}

// Only rounding could take this below zero.
fn room_beside(harmonic: Harmonic, room: F64) -> F64 { max(0.0, room - harmonic.correction.size()) }

// A trial's three measurements have to be made in a row, since the shaft may come back to the band
// at another speed.
pub fn Band.leave(edit self) {
  claim @only_drops_trials_of(old self) and @keeps_frozen(old self)

  for edit harmonic in @harmonics { harmonic.abandon_trial() }
}

// Starts afresh with each harmonic that has been given up on, and returns whether there were any.
pub fn Band.thaw(edit self) -> Bool {
  claim @is_thaw_of(old self)
  claim result or identical(@harmonics, old @harmonics)

  var has_thawed = false
  for edit harmonic in @harmonics {
    if harmonic.stage is :frozen | :unresponsive {
      harmonic = Harmonic.new()
      has_thawed = true
    }
  }

  has_thawed
}

// Steps each harmonic that's cancelling, within the room that the others leave.
fn Band.step(edit self, part: F64, room: F64) {
  claim @keeps_frozen(old self)

  for i, harmonic in @harmonics { @bids[i] = harmonic.bid() }
  share(edit @bids, room)

  var total = 0.0
  for i, edit harmonic in @harmonics {
    harmonic.step(part, @bids[i].size)
    if harmonic.stage is :cancelling { total += harmonic.correction.size() }
  }

  // A step only goes part of the way, which isn't far enough if the room has just shrunk.
  if total > room {
    for edit harmonic in @harmonics { harmonic.give_way(room / total) }
  }
}

pub fn Band.correction_at(self, angle: F64, orders: [Int]) -> F64 {
  shaft = Phasor.polar(1.0, angle)
  var total = 0.0
  for i, harmonic in @harmonics {
    total += harmonic.correction.times(shaft.power(orders[i])).re
  }

  total
}
