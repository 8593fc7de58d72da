// What each refusal says.

import onceperturn { Canceller, Settings, Zero }
import ./helpers/presets { unsorted, usual }

fn refusal_to_restore(text: Str, zero: Zero) -> Text? {
  _ = Canceller.restore(usual, text, zero) catch e { return "{e}" }
  none
}

test "a mark before any sample says so" {
  var canceller = Canceller.new(usual), message = ""
  canceller.mark(0) catch e { message = "{e}" }
  expect message == "the mark can't be given before the first sample"
}

test "an impossible time is quoted" {
  var canceller = Canceller.new(usual), message = ""
  _ = canceller.update(0, 0.0, -0.5) catch e { message = "{e}" }
  expect message == "the time between two samples can't be -0.5 seconds"
}

test "a text that can't be restored says why" {
  text = Canceller.new(usual).save()
  expect refusal_to_restore("junk", :kept) == "the saved text is cut short or damaged"
  expect refusal_to_restore(text.replace("onceperturn 1 ", "onceperturn 2 "), :kept)
    == "the saved text has version 2, and only 1 is known"
  expect refusal_to_restore(text, :marked) == "the saved text has no mark to place its timings by"
}

test "of several bad settings, just the first is reported" {
  var message = ""
  _ = Canceller.new(Settings { ..usual, limit: 0.0, step: 0.0, patience: 0 }) catch e {
    message = "{e}"
  }

  expect message == "limit must be above 0, and at most 1e150"
}

test "a refusal says what's wrong" {
  var message = ""
  _ = Canceller.new(Settings { ..unsorted, patience: 0 }) catch e { message = "{e}" }
  expect message == "patience must be at least 1"
}
