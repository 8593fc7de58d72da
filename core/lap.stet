// Decides whether a turn is fit to be measured. A turn runs between two passes of angle zero, and a
// lap is the time that the shaft spends between those two marks, whichever one it leaves by.

import ./counter { Counts, Move, Offset, max_counts }

pub type Direction = forward | backward

// Why a turn wasn't measured.
pub type Flaw =
  | partial  // The shaft didn't go all the way around.
  | too_few_samples
  | gap          // Two samples in a row were too far apart.
  | backtracked  // The shaft went the other way for a while.

// With four samples, the widest gap that's allowed is still less than half a turn.
pub type MinSamples = Int where 4 <= it

// A lap that has ended. Its speed is in turns per second, and is negative going backward. Only a
// partial lap has no speed. Its ends are only known to a count, or to a sample if those are closer,
// and `blur` is the part of the speed by which that could put it out.
pub data Turn { flaw: Flaw?, speed: F64?, blur: F64 = 0.0 }

pub type Lap {
  pub readonly counts_per_turn: Counts,
  pub readonly min_samples: MinSamples,
  // The way that the shaft came in, which isn't known for the first lap.
  pub readonly entered: Direction? = none,
  // Only a sample that's further around than all before it counts, so a shaft that stands still or
  // trembles gains none.
  pub readonly samples: Size = 0,
  pub readonly furthest: Offset = 0,
  pub readonly flaw: Flaw? = none,
  first_offset: Offset = 0,
  // The time between the two samples on either side of the way in.
  first_wait: F64 = 0.0,
  seconds: F64 = 0.0,
} where min_samples <= counts_per_turn

pub fn Lap.new(counts_per_turn: Counts, min_samples: MinSamples) -> Lap {
  require min_samples <= counts_per_turn

  Lap { counts_per_turn, min_samples }
}

// Returns the lap that the move ended, if it passed angle zero.
pub fn Lap.advance(edit self, move: Move, seconds: F64) -> Turn? {
  require move.from < @counts_per_turn
  claim (result is none) == (0 <= move.from + move.step < @counts_per_turn)
  claim if result is some(turn) {
    (turn.flaw is none) == (old self).is_completed_by(move.from, move.step)
      and (turn.speed is not none) == (old self).is_crossed_by(move.from + move.step)
  }

  claim @follows(old self, move.from + move.step)

  to = move.from + move.step
  is_gap = @is_too_far(move.step.abs())
  if is_gap { @flaw = :gap }
  @seconds += seconds
  if 0 <= to < @counts_per_turn {
    @reach(to)
    return none
  }

  direction: Direction = if to < 0 { :backward } else { :forward }
  turn = @finish(direction, to, seconds)
  offset = to.floor_mod(@counts_per_turn)
  self = Lap {
    counts_per_turn: @counts_per_turn,
    min_samples: @min_samples,
    entered: direction,
    samples: 1,
    furthest: offset,
    flaw: if is_gap { :gap } else { none },
    first_offset: offset,
    first_wait: seconds,
  }

  turn
}

// The part of a turn that the shaft has got around.
pub fn Lap.progress(self) -> F64 {
  part = F64(@furthest) / F64(@counts_per_turn)
  if @entered == :backward { 1.0 - part } else { part }
}

// A sample at `to` counts at most once, and begins a new lap if it's past angle zero.
pub spec fn Lap.follows(self, before: Lap, to: Int) -> Bool {
  if 0 <= to < before.counts_per_turn {
    @entered == before.entered and @samples <= before.samples + 1
  } else {
    direction: Direction = if to < 0 { :backward } else { :forward }
    @entered == direction and @samples == 1
  }
}

// Whether a sample at `to` leaves by the other end from the one that the shaft came in at.
pub spec fn Lap.is_crossed_by(self, to: Int) -> Bool {
  match @entered {
    some(:forward) => to >= @counts_per_turn
    some(:backward) => to < 0
    none => false
  }
}

// Whether a step from that offset ends a whole turn that's fit to be measured.
pub spec fn Lap.is_completed_by(self, from: Int, step: Int) -> Bool {
  @is_crossed_by(from + step)
    and @samples >= @min_samples
    and @flaw is none
    and step.abs() * @min_samples < 2 * @counts_per_turn
}

// Twice the even spacing is too far, since enough samples are no use if they're bunched together.
fn Lap.is_too_far(self, counts: Int) -> Bool { i128(counts) * @min_samples >= 2 * @counts_per_turn }

fn Lap.reach(edit self, offset: Offset) {
  direction = @entered else return
  gained = if direction is :forward { offset - @furthest } else { @furthest - offset }
  if gained > 0 {
    @furthest = offset
    @samples += 1
  } else if @is_too_far(-gained) {
    @flaw = :backtracked
  }
}

fn Lap.finish(self, direction: Direction, to: Int, last_wait: F64) -> Turn {
  require -max_counts <= to < 2 * max_counts

  if @entered != direction { return Turn { flaw: :partial, speed: none } }

  one_count = 1.0 / F64(@counts_per_turn)
  wait = max(@first_wait, last_wait)
  Turn {
    flaw: if @samples < @min_samples { :too_few_samples } else { @flaw },
    speed: F64(to - @first_offset) / F64(@counts_per_turn) / @seconds,
    blur: if wait < one_count * @seconds { wait / @seconds } else { one_count },
  }
}
