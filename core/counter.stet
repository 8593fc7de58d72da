// Follows a shaft by a counter that wraps around. The counter's size needn't be a multiple of the
// counts in a turn, so the angle comes from adding up steps, and not from the latest reading.

pub const max_counts = 1 << 32

pub type Counts = Int where 1 <= it <= max_counts
pub type Offset = Int where 0 <= it < max_counts
pub type Step = Int where -max_counts <= it <= max_counts

// How the shaft moved between two readings: `step` counts, from `from` counts into a turn.
pub data Move { from: Offset, step: Step }

pub type Counter {
  pub readonly size: Counts,
  pub readonly counts_per_turn: Counts,
  pub readonly reading: Offset,
  pub readonly turns: Int,
  pub readonly offset: Offset,
} where reading < size and offset < counts_per_turn

// How many counts the shaft is from the start of the turn that it was first read in.
pub spec fn Counter.position(self) -> Int { @turns * @counts_per_turn + @offset }

// Whether the position has moved just as the reading has, the shorter way around.
pub spec fn Counter.follows(self, before: Counter) -> Bool {
  step = @position() - before.position()
  @size == before.size
    and @counts_per_turn == before.counts_per_turn
    and -@size < 2 * step <= @size
    and (before.reading + step).floor_mod(@size) == @reading
}

// The step to a reading that's under half the counter backward, or up to half of it forward.
pub spec fn Counter.short_way_to(self, reading: Int) -> Int {
  furthest_back = (@size - 1) / 2
  (reading - @reading + furthest_back).floor_mod(@size) - furthest_back
}

pub fn Counter.new(size: Counts, counts_per_turn: Counts, reading: Int) -> Counter {
  claim result.position() == reading.floor_mod(counts_per_turn)

  Counter {
    size,
    counts_per_turn,
    reading: reading.floor_mod(size),
    turns: 0,
    offset: reading.floor_mod(counts_per_turn),
  }
}

// Takes the shaft to have gone the shorter way around the counter. A reading can be signed or
// unsigned, since only its remainder matters.
pub fn Counter.advance(edit self, reading: Int) -> Move {
  claim @position() == (old self).position() + result.step
  claim result.from == old @offset
  claim @reading == reading.floor_mod(@size)
  claim @follows(old self)

  wrapped = reading.floor_mod(@size)
  move = Move { from: @offset, step: @step_to(wrapped) }

  to = move.from + move.step
  @reading = wrapped
  @turns =
    @turns.checked_add(to.floor_div(@counts_per_turn)) else panic("under 2^63 turns are made")
  @offset = to.floor_mod(@counts_per_turn)
  move
}

// How far into its turn a reading is, if it lies the shorter way around the counter.
pub fn Counter.offset_of(self, reading: Int) -> Offset {
  claim result == (@offset + @short_way_to(reading)).floor_mod(@counts_per_turn)

  (@offset + @step_to(reading.floor_mod(@size))).floor_mod(@counts_per_turn)
}

fn Counter.step_to(self, wrapped: Offset) -> Step {
  proved require wrapped < @size

  ahead = if wrapped >= @reading { wrapped - @reading } else { wrapped - @reading + @size }
  if 2 * ahead <= @size { ahead } else { ahead - @size }
}
