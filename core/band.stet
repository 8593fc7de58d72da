// All the harmonics in one speed band, and the correction that they add up to.

part cut

import math { tau }
import ./average { Average }
import ./harmonic { Harmonic, is_interrupted, is_retimed, keeps_learning, only_moves, stays_frozen }
import ./outcome { Outcome }
import ./phasor { Phasor, zero }
import ./room {
  cancelling_sizes, each_fits, are_within_limit_after_step, are_within_limit_after_cut, trial_sizes,
  frozen_gain, frozen_gains, are_frozen_served, frozen_sizes, room_after, size_if,
}
import ./settings { Settings }
import ./sharing { Bid, limit_tolerance, share }

pub type Band {
  pub readonly harmonics: List<Harmonic>,
  // Working space for `learn`, so that a control loop never waits for an allocation.
  bids: List<Bid>,
} where bids.size == harmonics.size

pub spec fn Band.is_interruption_of(self, before: Band) -> Bool {
  @harmonics.size == before.harmonics.size
    and every i, harmonic in @harmonics { is_interrupted(before.harmonics[i], harmonic) }
}

pub spec fn Band.has_corrections_of(self, before: Band) -> Bool {
  @harmonics.size == before.harmonics.size and every i, harmonic in @harmonics {
    identical(harmonic.correction, before.harmonics[i].correction)
  }
}

pub spec fn Band.keeps_frozen(self, before: Band) -> Bool {
  @harmonics.size == before.harmonics.size
    and every i, harmonic in @harmonics { stays_frozen(before.harmonics[i], harmonic) }
}

pub spec fn Band.is_thaw_of(self, before: Band) -> Bool {
  @harmonics.size == before.harmonics.size and every i, harmonic in before.harmonics {
    is_given_up = harmonic.stage is :frozen | :unresponsive
    identical(@harmonics[i], if is_given_up { Harmonic.new() } else { harmonic })
  }
}

pub spec fn Band.is_retiming_of(self, before: Band, shift: F64, orders: [Int]) -> Bool {
  @harmonics.size == before.harmonics.size == orders.size and every i, harmonic in @harmonics {
    is_retimed(before.harmonics[i], harmonic, turn_for(orders[i], shift))
  }
}

// All that `learn` promises.
pub spec fn Band.has_learned_from(self, before: Band, settings: Settings) -> Bool {
  room = room_after(settings.limit, frozen_sizes(before.harmonics))
  @has_observed(before, settings)
    and are_frozen_served(before.harmonics, @harmonics, room, settings.limit)
    and are_within_limit_after_step(before.harmonics, @harmonics, settings.limit)
}

spec fn Band.has_observed(self, before: Band, settings: Settings) -> Bool {
  @harmonics.size == before.harmonics.size
    and every i, harmonic in @harmonics { harmonic.has_observed(before.harmonics[i], settings) }
}

spec fn Band.only_moves(self, before: Band) -> Bool {
  @harmonics.size == before.harmonics.size
    and every i, harmonic in @harmonics { only_moves(before.harmonics[i], harmonic) }
}

// Adds up each harmonic's correction, turned through its own multiple of the angle.
pub spec fn sum_of_waves(harmonics: [Harmonic], orders: [Int], angle: F64) -> F64 {
  last = harmonics.last() else return 0.0
  order = (orders.get(harmonics.size - 1) else 0).clamp(0, Int.max_value())
  wave = last.correction.times(Phasor.polar(1.0, angle).power(order))
  sum_of_waves(harmonics[..harmonics.size - 1], orders, angle) + wave.re
}

pub fn Band.new(harmonic_count: Size) -> Band {
  Band {
    harmonics: List.filled(harmonic_count, Harmonic.new()),
    bids: List.filled(harmonic_count, Bid { size: 0.0, response: 0.0 }),
  }
}

// Corrections that fit the limit are left exactly as they were saved.
pub fn Band.restore(take harmonics: List<Harmonic>, settings: Settings) -> Band {
  proved require settings.limit > 0.0
  claim result.is_fitting_of(old harmonics, settings.limit)

  var band = Band { ..Band.new(harmonics.size), harmonics }
  band.fit(settings)
  band
}

// Keeps a restored band's waves where they were on the shaft, now that each place there has an
// angle that's larger by `shift` of a turn.
pub fn Band.retime(edit self, shift: F64, orders: [Int]) {
  proved require orders.size == @harmonics.size
  claim @is_retiming_of(old self, shift, orders)

  for i, edit harmonic in @harmonics {
    invariant every j in 0..i {
      is_retimed((old @harmonics)[j], @harmonics[j], turn_for(orders[j], shift))
    }

    harmonic.retime(turn_for(orders[i], shift))
  }
}

fn turn_for(order: Int, shift: F64) -> Phasor { Phasor.polar(1.0, -tau * F64(order) * shift) }

// Takes a measurement of each harmonic, and chooses the next corrections. Their sizes add up to no
// more than the limit, so their sum never has to be clipped, which would make new harmonics.
pub fn Band.learn(edit self, averages: [Average], small_cuts: SmallCuts, settings: Settings) {
  proved require averages.size == @harmonics.size and averages.all(average => average.count >= 2)
  proved require small_cuts.earlier_corrections.size == @harmonics.size
  proved require settings.limit > 0.0
  claim @keeps_frozen(old self)
  claim @has_learned_from(old self, settings)

  // Frozen harmonics have the first call on the limit, then trials, and then the rest.
  var room = @room_beside_frozen(settings.limit)
  room = @observe(averages, small_cuts, settings, room)
  spec observed = self
  room = @inject_trials(settings.trial, room)
  spec injected = self
  @step(settings.step, room)
  prove identical(trial_sizes(@harmonics), trial_sizes(injected.harmonics))
  prove identical(
    frozen_gains(old @harmonics, @harmonics),
    frozen_gains(old @harmonics, observed.harmonics),
  )
}

fn Band.room_beside_frozen(self, limit: F64) -> F64 {
  claim identical(result, room_after(limit, frozen_sizes(@harmonics)))

  var room = limit
  for harmonic in @harmonics {
    if harmonic.stage is :frozen { room = room_beside(harmonic, room) }
  }

  room
}

// Returns the room that's left by any harmonics that freeze, or that take back what they lost to a
// cut.
fn Band.observe(
  edit self,
  averages: [Average],
  small_cuts: SmallCuts,
  settings: Settings,
  room: F64,
) -> F64 {
  proved require averages.size == @harmonics.size and averages.all(average => average.count >= 2)
  proved require small_cuts.earlier_corrections.size == @harmonics.size
  claim @keeps_frozen(old self)
  claim @has_observed(old self, settings)
    and are_frozen_served(old @harmonics, @harmonics, room, settings.limit)
  claim identical(result, room_after(room, frozen_gains(old @harmonics, @harmonics)))

  var left = room
  spec var sizes: [F64?] = []
  for i, edit harmonic in @harmonics {
    invariant sizes.size == i and identical(left, room_after(room, sizes))
    invariant every j in 0..i {
      before = (old @harmonics)[j]
      after = @harmonics[j]
      identical(sizes[j], frozen_gain(before, after))
        and stays_frozen(before, after)
        and after.has_observed(before, settings)
        and if after.stage is :frozen {
          after.is_served(before, room_after(room, sizes[..j]), settings.limit)
        }
    }

    held = if harmonic.stage is :frozen { harmonic.correction.size() } else { 0.0 }
    correction = small_cuts.mean_correction(i, harmonic)
    harmonic.observe(Outcome { correction, measured: averages[i].measurement() }, settings, left)
    spec sizes = sizes + [frozen_gain((old @harmonics)[i], harmonic)]
    if harmonic.stage is :frozen { left = max(0.0, left - (harmonic.correction.size() - held)) }
  }

  prove identical(sizes, frozen_gains(old @harmonics, @harmonics))
  left
}

// Returns the room that the trials leave.
fn Band.inject_trials(edit self, size: F64, room: F64) -> F64 {
  proved require not (room < 0.0)
  claim @only_moves(old self)
  claim every i, harmonic in @harmonics {
    harmonic.stage is :in_trial(_) or identical(harmonic, (old @harmonics)[i])
  }

  claim each_fits(room, trial_sizes(@harmonics))
  claim identical(result, room_after(room, trial_sizes(@harmonics)))

  var left = room
  spec var sizes: [F64?] = []
  for i, edit harmonic in @harmonics {
    invariant sizes.size == i
      and identical(left, room_after(room, sizes))
      and each_fits(room, sizes)
    invariant every j in 0..i {
      identical(sizes[j], size_if(@harmonics[j].stage is :in_trial(_), @harmonics[j]))
    }

    if harmonic.stage is :in_trial(_) {
      harmonic.inject_trial(size, left)
      left = room_beside(harmonic, left)
    }

    spec sizes = sizes + [size_if(harmonic.stage is :in_trial(_), harmonic)]
  }

  prove identical(sizes, trial_sizes(@harmonics))
  left
}

// Only rounding could take this below zero.
fn room_beside(harmonic: Harmonic, room: F64) -> F64 { max(0.0, room - harmonic.correction.size()) }

// A trial's three measurements have to be made in a row, since the shaft may come back to the band
// at another speed. So do the steps that make a stall.
pub fn Band.leave(edit self) {
  claim @is_interruption_of(old self) and @keeps_frozen(old self)

  for edit harmonic in @harmonics { harmonic.interrupt() }
}

// Starts afresh with each harmonic that has been given up on, and returns whether there were any.
pub fn Band.thaw(edit self) -> Bool {
  claim @is_thaw_of(old self)
  claim result or identical(@harmonics, old @harmonics)

  var has_thawed = false
  for edit harmonic in @harmonics {
    if harmonic.stage is :frozen | :unresponsive {
      harmonic = Harmonic.new()
      has_thawed = true
    }
  }

  has_thawed
}

// Steps each harmonic that's cancelling, within the room that the others leave.
fn Band.step(edit self, part: F64, room: F64) {
  proved require not (room < 0.0)
  claim @only_moves(old self)
  claim every i, harmonic in @harmonics {
    harmonic.stage is :cancelling or identical(harmonic, (old @harmonics)[i])
  }

  claim each_fits(room, cancelling_sizes(@harmonics))

  for i, harmonic in @harmonics { @bids[i] = harmonic.bid() }
  share(edit @bids, room)

  var total = 0.0
  for i, edit harmonic in @harmonics {
    harmonic.step(part, @bids[i].size)
    if harmonic.stage is :cancelling { total += harmonic.correction.size() }
  }

  // A step only goes part of the way, which isn't far enough if the room has just shrunk.
  @give_way(if total > room { room / total } else { 1.0 }, room)
}

// Scales down the harmonics that are cancelling. What rounding leaves over comes off the last ones.
fn Band.give_way(edit self, factor: F64, room: F64) {
  proved require not (room < 0.0)
  claim @only_moves(old self)
  claim every i, harmonic in @harmonics {
    harmonic.stage is :cancelling or identical(harmonic, (old @harmonics)[i])
  }

  claim each_fits(room, cancelling_sizes(@harmonics))

  var left = room
  spec var sizes: [F64?] = []
  for i, edit harmonic in @harmonics {
    invariant sizes.size == i
      and identical(left, room_after(room, sizes))
      and each_fits(room, sizes)
    invariant every j in 0..i {
      identical(sizes[j], size_if(@harmonics[j].stage is :cancelling, @harmonics[j]))
    }

    if harmonic.stage is :cancelling {
      harmonic.give_way(factor, left)
      left = room_beside(harmonic, left)
    }

    spec sizes = sizes + [size_if(harmonic.stage is :cancelling, harmonic)]
  }

  prove identical(sizes, cancelling_sizes(@harmonics))
}

pub fn Band.correction_at(self, angle: F64, orders: [Int]) -> F64 {
  proved require orders.size == @harmonics.size and orders.all(order => order >= 0)
  claim identical(result, sum_of_waves(@harmonics, orders, angle))

  shaft = Phasor.polar(1.0, angle)
  var total = 0.0
  for i, harmonic in @harmonics {
    total += harmonic.correction.times(shaft.power(orders[i])).re
  }

  total
}
