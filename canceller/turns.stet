// Takes each sample, and decides at the end of a turn which band is in use and whether to measure.

part of onceperturn

fn Canceller.take_sample(edit self, move: Move, error: F64, seconds: F64) {
  require move.from < @lap.counts_per_turn

  spec is_complete = (old @lap).is_completed_by(move.from, move.step)
  claim @changes_only_band_in_use(old self, is_complete)
  claim @measures_only(old self, is_complete)
  spec to = move.from + move.step
  spec has_passed = not (0 <= to < (old @settings).counts_per_turn)
  claim @lap.follows(old @lap, to)
  claim @waits_rightly(old self, (old @lap).is_crossed_by(to), has_passed)
  claim @goes_on_from(old self) or @has_restarted()
  claim if not has_passed {
    @has_correction_of(old self) and @settling.is_over == (old @settling).is_over
  }

  claim are_frozen_kept(@bands, old @bands)

  @spectrum.advance(move, error)
  @settling.pass_time(seconds)
  if @lap.advance(move, seconds) is some(turn) { @last_turn = @use_turn(turn) }
}

fn Canceller.use_turn(edit self, turn: Turn) -> TurnUse {
  claim @changes_only_band_in_use(old self, turn.flaw is none)
  claim @measures_only(old self, turn.flaw is none)
  claim @waits_rightly(old self, turn.speed is not none, true)
  claim (result is :waiting_for_mark) == (@index_mark is :awaited(_))
  claim @goes_on_from(old self) or @has_restarted()
  claim are_frozen_kept(@bands, old @bands)

  // A turn that can't be measured still shows the speed, and the correction has to follow that.
  was_band_in_use = @choose_band(turn)

  if @index_mark is :awaited(_) { return :waiting_for_mark }
  if turn.flaw is some(flaw) { return :skipped(flaw) }
  if not @spectrum.is_finite() { return :bad_error }
  if was_band_in_use { @measure_turn(turn) } else { :settling }
}

// Returns whether the turn was made with the chosen band's correction, and not another's or none.
fn Canceller.choose_band(edit self, turn: Turn) -> Bool {
  has_switched = turn.speed is some(speed)
    and @follow_speed(speeds.steadied(@speed else speed, speed, turn.blur))

  if not @is_waiting { return not has_switched }

  if @speed is not none and @index_mark is not :awaited(_) { @end_wait() }
  false
}

// Returns whether the band changed.
fn Canceller.follow_speed(edit self, speed: F64) -> Bool {
  claim identical(@speed, speed) and result == (@current != old @current)
  claim @is_waiting == old @is_waiting
  claim @changes_only_band_in_use(old self, false) and are_frozen_kept(@bands, old @bands)
  claim if result {
    @has_restarted()
  } else {
    identical(self, Canceller { ..old self, speed: @speed })
  }

  edges = @settings.band_edges
  next = if @speed is none {
    speeds.band_of(edges, speed)
  } else {
    speeds.next_band(edges, @current, speed)
  }

  @speed = speed
  if next == @current { return false }

  @bands[@current].leave()
  @current = next
  @restart_measurement(Settling.new(@settings))
  if not @is_waiting { @fit_band_in_use() }
  true
}

// Brings a restored canceller's first band into use.
fn Canceller.end_wait(edit self) {
  proved require @index_mark is not :awaited(_)

  @is_waiting = false
  @restart_measurement(Settling.new(@settings))
  @fit_band_in_use()
}

// The limit may have fallen since the band was last in use.
fn Canceller.fit_band_in_use(edit self) {
  proved require not @is_waiting

  @bands[@current].fit(@settings)
}
