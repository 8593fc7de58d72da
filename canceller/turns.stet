// What the canceller does with each sample, and with each turn that ends.

part of onceperturn

fn Canceller.take_sample(edit self, move: Move, error: F64, seconds: F64) {
  require move.from < @lap.counts_per_turn

  spec is_complete = (old @lap).is_completed_by(move.from, move.step)
  claim @changes_only_band_in_use(old self, is_complete)
  claim @measures_only(old self, is_complete)
  spec to = move.from + move.step
  spec has_passed = not (0 <= to < (old @settings).counts_per_turn)
  claim @lap.follows(old @lap, to)
  claim @waits_rightly(old self, (old @lap).is_crossed_by(to), has_passed)
  claim @goes_on_from(old self) or @has_restarted()
  claim if not has_passed {
    @has_correction_of(old self) and @settling.is_over == (old @settling).is_over
  }

  claim keep_frozen(@bands, old @bands)

  @spectrum.advance(move, error)
  @settling.pass_time(seconds)
  if @lap.advance(move, seconds) is some(turn) { @last_turn = @use_turn(turn) }
}

fn Canceller.use_turn(edit self, turn: Turn) -> TurnUse {
  claim @changes_only_band_in_use(old self, turn.flaw is none)
  claim @measures_only(old self, turn.flaw is none)
  claim @waits_rightly(old self, turn.speed is not none, true)
  claim (result is :waiting_for_mark) == (@index is :awaited(_))
  claim @goes_on_from(old self) or @has_restarted()
  claim keep_frozen(@bands, old @bands)

  // A turn that can't be measured still shows the speed, and the correction has to follow that.
  has_switched = turn.speed is some(speed)
    and @follow_speed(speeds.steadied(@speed else speed, speed, turn.blur))

  if @index is :awaited(_) { return :waiting_for_mark }

  was_waiting = @is_waiting
  if was_waiting and @speed is not none {
    @is_waiting = false
    @enter_band()
  }

  if turn.flaw is some(flaw) { return :skipped(flaw) }
  if not @spectrum.is_finite() { return :bad_error }

  // This turn was made with the other band's correction, or with none.
  if has_switched or was_waiting { return :settling }
  if not @settling.is_over {
    @settling.pass_turn()
    return :settling
  }

  speed = turn.speed else panic("a turn with no flaw has a speed")
  @average_turn(speed, turn.blur)
  if @averages[0].count == @settings.turns_per_measurement {
    @bands[@current].learn(@averages, @small_cuts, @settings)
    @restart_measurement(Settling.new(@settings))
  }

  :measured
}

fn Canceller.average_turn(edit self, speed: F64, blur: F64) {
  claim @has_averaged((old self).turns_averaged() + 1)
  claim identical(self, Canceller { ..old self, averages: @averages })

  for i, edit average in @averages {
    average.add(@spectrum.wave(i), speed, blur, @spectrum.grain(i))
  }
}

// Returns whether the band changed.
fn Canceller.follow_speed(edit self, speed: F64) -> Bool {
  claim identical(@speed, speed) and result == (@current != old @current)
  claim @is_waiting == old @is_waiting
  claim @changes_only_band_in_use(old self, false) and keep_frozen(@bands, old @bands)
  claim if result {
    @has_restarted()
  } else {
    identical(self, Canceller { ..old self, speed: @speed })
  }

  edges = @settings.band_edges
  next = if @speed is none {
    speeds.band_of(edges, speed)
  } else {
    speeds.next_band(edges, @current, speed)
  }

  @speed = speed
  if next == @current { return false }

  @bands[@current].leave()
  @current = next
  @enter_band()
  true
}

// The limit may have fallen since the band was last in use.
fn Canceller.enter_band(edit self) {
  if not @is_waiting { @bands[@current].fit(@settings) }
  @restart_measurement(Settling.new(@settings))
}

fn Canceller.restart_measurement(edit self, settling: Settling) {
  for edit average in @averages { average = Average.new() }
  @settling = settling
  @small_cuts.clear()
}

// How much of the measurement under way has been made, from 0 to 1.
fn Canceller.part_measured(self) -> F64 {
  if not @settling.is_over { return 0.0 }

  (F64(@averages[0].count) + @lap.progress()) / F64(@settings.turns_per_measurement)
}
