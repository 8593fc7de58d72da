// Laws about several calls. Each is a function that makes those calls, and is only here to be
// proved.

import ./core/counter { Counter, Counts }
import ./core/harmonic { is_recalled }
import ./core/lap { Lap, MinSamples }
import ./core/speeds { span_of }
import ./onceperturn { Canceller, Settings, Zero }

// Wherever the shaft really goes, a counter that's read before it has moved by half its size knows
// exactly how far it went.
pub fn follow_shaft(size: Counts, counts_per_turn: Counts, path: [Int]) -> Counter {
  require not path.is_empty()
  require every i in 1..path.size { -size < 2 * (path[i] - path[i - 1]) < size }
  claim result.position() == path[0].floor_mod(counts_per_turn) + path[path.size - 1] - path[0]

  var counter = Counter.new(size, counts_per_turn, path[0])
  for i in 1..path.size {
    invariant counter.size == size and counter.reading == path[i - 1].floor_mod(size)
    invariant counter.position() == path[0].floor_mod(counts_per_turn) + path[i - 1] - path[0]

    _ = counter.advance(path[i].floor_mod(size))
  }

  counter
}

// A canceller is either new, or restored from any text.
pub type Origin = fresh | restored(Text, Zero)

fn start(settings: Settings, origin: Origin) -> Canceller {
  match origin {
    :fresh => Canceller.new(settings)
    :restored(text, zero) => Canceller.restore(settings, text, zero)
  }
}

spec fn differ_only_in_limit(now: Settings, before: Settings) -> Bool {
  identical(now, Settings { ..before, limit: now.limit })
}

// Where the shaft really is, the sample that's taken there, and the calls that are made after it.
pub data Visit { position: Int, error: F64, seconds: F64, thaws: Bool, mark: Int?, limit: F64? }

// The same through the public calls, which see only the wrapped counter. Returns `turns()`.
pub fn count_turns(settings: Settings, origin: Origin, path: [Visit]) -> Int {
  require not path.is_empty()
  require every i in 1..path.size {
    -settings.counter_size < 2 * (path[i].position - path[i - 1].position) < settings.counter_size
  }

  // The first reading sets the angle.
  spec shift = path[0].position - start_of(path[0].position, settings)
  claim if succeeds {
    result == (path[path.size - 1].position - shift).floor_div(settings.counts_per_turn)
  }

  var canceller = start(settings, origin)
  for i, visit in path {
    invariant differ_only_in_limit(canceller.settings, settings)
    invariant (canceller.counter is none) == (i == 0)
    invariant if canceller.counter is some(counter) {
      counter.position() == path[i - 1].position - shift
        and counter.reading == path[i - 1].position.floor_mod(counter.size)
    }

    spec before = canceller.position()
    count = visit.position.floor_mod(settings.counter_size)
    _ = canceller.update(count, visit.error, visit.seconds)
    spec step = canceller.position() - before
    prove if i > 0 { step == visit.position - path[i - 1].position } by {
      one_short_way(settings.counter_size, path[i - 1].position, visit.position, step)
    }

    if visit.thaws { canceller.thaw() }
    if visit.mark is some(latched) { canceller.mark(latched) }
    if visit.limit is some(limit) { canceller.set_limit(limit) }
  }

  canceller.turns()
}

spec fn start_of(position: Int, settings: Settings) -> Int {
  position.floor_mod(max(1, settings.counter_size)).floor_mod(max(1, settings.counts_per_turn))
}

// Only one step of less than half the counter leads from one reading to another.
proof fn one_short_way(size: Int, from: Int, to: Int, step: Int) {
  require -size < 2 * (to - from) < size, -size < 2 * step <= size
  require (from.floor_mod(size) + step).floor_mod(size) == to.floor_mod(size)
  claim step == to - from
}

// Whatever a counter reads, each turn that's accepted was entered at one end and left at the other,
// and had enough samples of its own in between. Returns false if one wasn't so.
pub fn accepts_only_whole_turns(
  edit counter: Counter,
  min_samples: MinSamples,
  readings: [Int],
) -> Bool {
  require min_samples <= counter.counts_per_turn
  claim result

  var lap = Lap.new(counter.counts_per_turn, min_samples)
  var came_from = counter.turns, samples_here = 0
  for reading in readings {
    invariant lap.counts_per_turn == counter.counts_per_turn and lap.min_samples == min_samples
    invariant lap.samples <= samples_here
    invariant if lap.entered == :forward { came_from < counter.turns }
    invariant if lap.entered == :backward { came_from > counter.turns }

    here = counter.turns
    move = counter.advance(reading)
    if lap.advance(move, 1.0) is some(turn) and turn.flaw is none {
      went_through = came_from < here < counter.turns or came_from > here > counter.turns
      if not went_through or samples_here < min_samples { return false }
    }

    if counter.turns != here {
      came_from = here
      samples_here = 0
    }

    samples_here += 1
  }

  true
}

pub data Sample { count: Int, error: F64, seconds: F64 }
pub type Call = update(Sample) | thaw | mark(Int) | set_limit(F64)

// Whatever calls are made, the limit in force is the latest that was accepted, and no correction is
// beyond it, from an update or at an angle. Returns false if that wasn't so.
pub fn keeps_to_latest_limit(
  settings: Settings,
  origin: Origin,
  calls: [Call],
  angle: F64,
) -> Bool {
  require angle.is_finite()
  claim if succeeds { result }

  var canceller = start(settings, origin)
  var latest = settings.limit
  for call in calls {
    invariant identical(canceller.settings.limit, latest)

    var drive = 0.0
    match call {
      :update(sample) => drive = canceller.update(sample.count, sample.error, sample.seconds)
      :thaw => canceller.thaw()
      :mark(count) => canceller.mark(count)
      :set_limit(limit) => {
        canceller.set_limit(limit) catch _ { continue }
        latest = limit
      }
    }

    is_within = -latest <= drive <= latest and -latest <= canceller.correction_at(angle) <= latest
    if not (is_within and canceller.limit() == latest) { return false }
  }

  true
}

// Whatever calls are made, a band only learns once the shaft has made a measurement's worth of
// complete turns, each from start to finish in that band, and with the correction that it has now,
// apart from small cuts.
pub fn learns_only_from_fresh_turns(
  settings: Settings,
  origin: Origin,
  calls: [Call],
) -> ProofOnly<Bool> {
  claim if succeeds { result }

  var canceller = start(settings, origin)
  spec var has_held = true
  spec var fresh_turns = 0
  spec var is_this_turn_fresh = true
  for call in calls {
    invariant canceller.turns_averaged() <= fresh_turns
    invariant is_this_turn_fresh or not canceller.settling.is_over

    spec before = canceller
    match call {
      :update(sample) => _ = canceller.update(sample.count, sample.error, sample.seconds)
      :thaw => canceller.thaw()
      :mark(count) => canceller.mark(count)
      :set_limit(limit) => canceller.set_limit(limit)
    }

    spec is_fresh =
      call is :update(_) and is_this_turn_fresh and canceller.has_completed_turn(before)
    spec fresh_turns += if is_fresh { 1 } else { 0 }
    spec has_learned = call is :update(_) and canceller.has_learned_since(before)
    spec has_held = has_held and (not has_learned or fresh_turns >= settings.turns_per_measurement)

    spec is_small_cut =
      call is :set_limit(limit) and limit >= 0.95 * before.size_as_measurement_began()
    spec has_changed = not is_small_cut and not canceller.has_correction_of(before)
    spec fresh_turns = if has_changed { 0 } else { fresh_turns }
    spec is_this_turn_fresh =
      canceller.turns() != before.turns() or (is_this_turn_fresh and not has_changed)
  }

  proof_only(has_held)
}

// Whatever calls are made, a turn is only averaged or learned from if the shaft came in at one end
// and left at the other, and was sampled `samples_per_cycle` times for each cycle of every
// harmonic.
pub fn learns_only_from_whole_turns(
  settings: Settings,
  origin: Origin,
  calls: [Call],
) -> ProofOnly<Bool> {
  claim if succeeds { result }

  var canceller = start(settings, origin)
  var came_from = 0, samples_here = 0
  spec var has_held = true
  for call in calls {
    invariant has_held and differ_only_in_limit(canceller.settings, settings)
    invariant canceller.lap.samples <= samples_here
    invariant if canceller.lap.entered == :forward { came_from < canceller.turns() }
    invariant if canceller.lap.entered == :backward { came_from > canceller.turns() }

    :update(sample) = call else {
      if call is :thaw { canceller.thaw() }
      if call is :mark(count) { canceller.mark(count) }
      if call is :set_limit(limit) { canceller.set_limit(limit) }
      continue
    }

    spec before = canceller
    here = canceller.turns()
    _ = canceller.update(sample.count, sample.error, sample.seconds)

    spec went_through = came_from < here < canceller.turns() or came_from > here > canceller.turns()
    spec had_enough = every order in settings.harmonics {
      samples_here >= order * settings.samples_per_cycle
    }

    spec has_added = canceller.turns_averaged() > before.turns_averaged()
    spec is_used = has_added or canceller.has_learned_since(before)
    spec has_held = has_held and (not is_used or (went_through and had_enough))

    if canceller.turns() != here {
      came_from = here
      samples_here = 0
    }

    samples_here += 1
  }

  proof_only(has_held)
}

// Whatever the text and the calls, a restored canceller gives no correction at an angle until the
// shaft has gone right through a turn and, if the zero is marked, the mark has been given. Returns
// false if it did.
pub fn waits_for_speed_and_mark(
  settings: Settings,
  text: Str,
  zero: Zero,
  calls: [Call],
  angle: F64,
) -> Bool {
  require angle.is_finite()
  claim if succeeds { result }

  var canceller = Canceller.restore(settings, text, zero)
  var came_from = 0, has_gone_through = false, is_placed = zero is not :marked
  for call in calls {
    invariant if canceller.lap.entered == :forward { came_from < canceller.turns() }
    invariant if canceller.lap.entered == :backward { came_from > canceller.turns() }
    invariant has_gone_through or (canceller.is_waiting and canceller.speed is none)
    invariant is_placed or canceller.index_mark is :awaited(_)

    here = canceller.turns()
    var drive = 0.0
    match call {
      :update(sample) => drive = canceller.update(sample.count, sample.error, sample.seconds)
      :thaw => canceller.thaw()
      :mark(count) => {
        canceller.mark(count)
        is_placed = true
      }
      :set_limit(limit) => canceller.set_limit(limit)
    }

    now = canceller.turns()
    if came_from < here < now or came_from > here > now { has_gone_through = true }
    if now != here { came_from = here }

    is_silent = drive == 0.0 and canceller.correction_at(angle) == 0.0
    if not (is_silent or (has_gone_through and is_placed)) { return false }
  }

  true
}

// With the same settings, each harmonic of each band gets back its own state from a save, less only
// an unfinished trial and its steps toward a stall.
pub fn recalls_what_was_saved(
  canceller: Canceller,
  zero: Zero,
  band: Size,
  i: Size,
) -> ProofOnly<Bool> {
  require zero is not :lost
  require band < canceller.bands.size and i < canceller.settings.harmonics.size
  claim result

  settings = canceller.settings
  saved = canceller.learned()
  span = span_of(settings.band_edges, band)
  prove every other in 0..saved.bands.size {
    (saved.bands[other].speeds == span) == (other == band)
  }

  recalled = saved.recall(span, settings.harmonics, zero)
  proof_only(is_recalled(canceller.bands[band].harmonics[i], recalled[i]))
}
