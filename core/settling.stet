// Waits for the machine to settle after a correction changes, so that its transient isn't measured.

import ./settings { Settings }

pub type Settling {
  turns_left: Int,
  seconds_left: F64,
  is_mid_turn: Bool = false,
  pub readonly is_over: Bool,
}

// Starts the wait, at the start of a turn.
pub fn Settling.new(settings: Settings) -> Settling {
  Settling {
    turns_left: settings.settle_turns,
    seconds_left: settings.settle_seconds,
    is_over: settings.settle_turns == 0 and settings.settle_seconds == 0.0,
  }
}

// Whether all of the wait is still to come.
pub spec fn Settling.is_fresh(self, settings: Settings) -> Bool {
  @turns_left == settings.settle_turns
    and identical(@seconds_left, settings.settle_seconds)
    and if @is_over { @turns_left == 0 and @seconds_left == 0.0 }
}

pub fn Settling.pass_time(edit self, seconds: F64) { @seconds_left -= seconds }

// The wait only ends between turns, so a turn is either all inside it or all after it.
pub fn Settling.pass_turn(edit self) {
  if @turns_left > 0 and not @is_mid_turn { @turns_left -= 1 }
  @is_mid_turn = false
  @is_over = @turns_left == 0 and @seconds_left <= 0.0
}

// Starts the wait partway through a turn. The rest of that turn is waited for as well.
pub fn Settling.mid_turn(settings: Settings) -> Settling {
  Settling { ..Settling.new(settings), is_over: false, is_mid_turn: true }
}
