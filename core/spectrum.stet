// Measures the chosen harmonics over each turn. It integrates over angle and not time, by the
// trapezoid rule, so the speed can vary and the samples needn't be evenly spaced.

import math { tau }
import ./counter { Counts, Move }
import ./phasor { Phasor, zero }

pub type Order = Int where it >= 1

// A wave is taken to leak into a harmonic this many times as much as a constant of its size would.
const leak_ratio = 4.0

type Bin {
  order: Order,
  sum: Phasor = zero,
  // What the sum would be for a constant error of 1. That's only zero for even samples, so without
  // it a sensor's offset would look like a harmonic.
  leak: Phasor = zero,
  wave: Phasor = zero,
  grain: F64 = 0.0,
}

pub type Spectrum {
  pub readonly counts_per_turn: Counts,
  bins: List<Bin>,
  mean: F64 = 0.0,
  // How many errors are in the sums, and their range.
  terms: F64 = 0.0,
  lowest: F64 = F64.infinity(),
  highest: F64 = -F64.infinity(),
  // The latest sample isn't in the sums yet, since the rest of its weight depends on the next.
  latest_error: F64 = 0.0,
  latest_weight: F64 = 0.0,
}

pub spec fn Spectrum.has_orders(self, orders: [Int]) -> Bool {
  @bins.size == orders.size and every i, bin in @bins { bin.order == orders[i] }
}

pub fn Spectrum.new(counts_per_turn: Counts, orders: [Order]) -> Spectrum {
  Spectrum { counts_per_turn, bins: orders.map(order => Bin { order }) }
}

// Takes the error that was measured at the end of a move.
pub fn Spectrum.advance(edit self, move: Move, error: F64) {
  to = move.from + move.step

  // The width has a sign, so a step back takes away what going over that arc again will add.
  width = F64(move.step) / F64(@counts_per_turn)
  if 0 <= to < @counts_per_turn {
    @add(move.from, @latest_error, @latest_weight + width / 2.0)
    @latest_weight = width / 2.0
  } else {
    // The trapezoid is cut at angle zero, and each turn gets its own part.
    before = F64(if to < 0 { -move.from } else { @counts_per_turn - move.from }) / F64(move.step)
    after = 1.0 - before
    @add(move.from, @latest_error, @latest_weight + width * (1.0 - after * after) / 2.0)
    @add(to, error, width * before * before / 2.0)
    @end_turn(width.sign())
    @add(move.from, @latest_error, width * after * after / 2.0)
    @latest_weight = width * (1.0 - before * before) / 2.0
  }

  @latest_error = error
}

// A harmonic of the turn that ended last, by its place in `orders`. It only means something if that
// turn had no flaw.
pub fn Spectrum.wave(self, index: Size) -> Phasor {
  require index < @bins.size

  @bins[index].wave
}

// About how much of that wave may just be rounding, or the rest of the error leaking in through
// uneven samples. Neither is random, so the scatter between turns can't be trusted to show it.
pub fn Spectrum.grain(self, index: Size) -> F64 {
  require index < @bins.size

  @bins[index].grain
}

// Whether every harmonic of the turn that ended last can be squared. An error that's NaN or
// infinite rules that out, but one huge sample may not, since it's only a small part of the turn.
pub fn Spectrum.is_finite(self) -> Bool { @bins.all(bin => bin.wave.dot(bin.wave).is_finite()) }

fn Spectrum.add(edit self, offset: Int, error: F64, weight: F64) {
  unwound = Phasor.polar(1.0, -tau * F64(offset) / F64(@counts_per_turn))
  @mean += error * weight
  @terms += 1.0
  @lowest = min(@lowest, error)
  @highest = max(@highest, error)
  for edit bin in @bins {
    part = unwound.power(bin.order).scaled(weight)
    bin.sum = bin.sum.plus(part.scaled(error))
    bin.leak = bin.leak.plus(part)
  }
}

// A whole turn's weights add up to `direction`, which is 1 or -1.
fn Spectrum.end_turn(edit self, direction: F64) {
  var curvature = 0.0
  for edit bin in @bins {
    bin.wave = bin.sum.scaled(direction).minus(bin.leak.scaled(@mean)).scaled(2.0)
    curvature += bin.wave.size() * F64(bin.order).powi(2)
  }

  rounding_error = @rounding_error()
  swing = @highest / 2.0 - @lowest / 2.0
  for edit bin in @bins {
    // A higher harmonic leaks more, by the square of how much higher it is.
    leaked = leak_ratio * bin.leak.size() * max(swing, curvature / F64(bin.order).powi(2))
    bin = Bin { order: bin.order, wave: bin.wave, grain: rounding_error + leaked }
  }

  @mean = 0.0
  @terms = 0.0
  @lowest = F64.infinity()
  @highest = -F64.infinity()
}

// About how far rounding has put this turn's sums out. No sum is much larger than the largest
// error, so adding a term rounds it by up to half of that error's last digit. Those go either way,
// so they grow as the square root of their number. A tiny error has lost digits, which sets a
// floor.
fn Spectrum.rounding_error(self) -> F64 {
  last_digit = max(F64.epsilon() * max(-@lowest, @highest), F64.smallest_normal())
  0.5 * last_digit * @terms.sqrt()
}
