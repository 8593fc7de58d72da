// The measurement under way: its settling, the turns in it, and the cuts that it goes on through.

part of onceperturn

// Takes a sound turn that was made with the band in use. The band learns from each measurement
// that's complete.
fn Canceller.measure_turn(edit self, turn: Turn) -> TurnUse {
  if not @settling.is_over {
    @settling.pass_turn()
    return :settling
  }

  speed = turn.speed else panic("a turn with no flaw has a speed")
  @average_turn(speed, turn.blur)
  if @averages[0].count == @settings.turns_per_measurement {
    @bands[@current].learn(@averages, @small_cuts, @settings)
    @restart_measurement(Settling.new(@settings))
  }

  :measured
}

fn Canceller.average_turn(edit self, speed: F64, blur: F64) {
  claim @has_averaged((old self).turns_averaged() + 1)
  claim identical(self, Canceller { ..old self, averages: @averages })

  for i, edit average in @averages {
    average.add(@spectrum.wave(i), speed, blur, @spectrum.grain(i))
  }
}

// The measurement goes on through a small cut, and starts again after a large one.
fn Canceller.cut_band_in_use(edit self) {
  if @small_cuts.has_room_for(@bands[@current], @settings.limit) {
    @small_cuts.record(@bands[@current], @part_measured())
    @bands[@current].make_small_cut(@settings)
  } else {
    @restart_measurement(Settling.mid_turn(@settings))
    @bands[@current].make_large_cut(@settings)
  }
}

fn Canceller.restart_measurement(edit self, settling: Settling) {
  for edit average in @averages { average = Average.new() }
  @settling = settling
  @small_cuts.clear()
}

// How much of the measurement under way has been made, from 0 to 1.
fn Canceller.part_measured(self) -> F64 {
  if not @settling.is_over { return 0.0 }

  (F64(@averages[0].count) + @lap.progress()) / F64(@settings.turns_per_measurement)
}
