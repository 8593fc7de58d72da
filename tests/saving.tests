// The text of a save, and that a damaged one is refused.

import onceperturn { Canceller, InvalidSave, Settings }
import ./helpers/bench { Bench, have_sizes }
import ./helpers/exact { real, turn }
import ./helpers/presets { coarse, pair, usual }

test "a save is one line of plain text, with a version" {
  text = Bench.marked(turns: each(0, 9, 100)).canceller.save()
  expect text.starts_with("onceperturn 1 ") and text.bytes.all(byte => byte is ' '..='~')
}

test "a canceller that's saved after every turn returns the same corrections as one that never is" {
  var saved = Bench.oval(), never_saved = copy saved
  for sample in 0..10_000 {
    if sample % 100 == 0 { _ = saved.canceller.save() }
    _ = saved.sample(1)
    _ = never_saved.sample(1)
    expect saved.drive == never_saved.drive
  }
}

test "a text that's cut short is refused" {
  text = Bench.marked().canceller.save()
  for size in 0..text.size {
    expect Canceller.restore(pair, text[..size], :kept) fails InvalidSave.damaged
  }
}

test "a text with any one character changed is refused" {
  text = Bench.marked().canceller.save()
  version_at = "onceperturn ".size

  // If the checksum has no letters, a digit in place of the space before it makes one long version.
  is_checksum_decimal = text.bytes[version_at + 2..version_at + 10].all(byte => byte.is_digit())
  for at, byte in text.bytes {
    is_version = at == version_at or (at == version_at + 1 and is_checksum_decimal)
    neighbors = [Char(byte ^ 1), Char(byte ^ 32)]
    for other in [neighbors[0], neighbors[1], '0', '7', ' ', '\n', '+', 'é'] {
      if other == Char(byte) { continue }

      changed = "{text[..at]}{other}{text[at + 1..]}"
      if is_version and other.is_digit() {
        expect Canceller.restore(pair, changed, :kept) fails InvalidSave.unknown_version(_)
      } else {
        expect Canceller.restore(pair, changed, :kept) fails InvalidSave.damaged
      }
    }
  }
}

test "a save is accepted however large its errors were, and even if its samples took no time" {
  (limit, size) = each((1e150, 1e153), (1e150, 1e149), (1e-150, 1e-140))
  settings = Settings { ..coarse, limit, trial: limit / 3.0 }
  var canceller = Canceller.new(settings)
  pace = each(1.0, F64.infinity())
  for i in 0..60 {
    sign = if i > 30 and i % 2 == 0 { -1.0 } else { 1.0 }
    turn(edit canceller, real([sign * size; 3]), real([size / limit / 2.0; 3]), pace)
    text = canceller.save()
    expect Canceller.restore(settings, text, :kept).save() == text
  }
}

test "a save records whether the latest cut was small or large" {
  (limit, field) = each((1.18, `"is_trimmed":true`), (0.85, `"is_cut":true`))
  var before = Bench.new(turns: 103)
  before.canceller.set_limit(limit)
  text = before.canceller.save()
  expect text.contains(field)

  bench = before.restored(usual)
  expect have_sizes(bench.canceller.reports(), [limit]) and bench.canceller.save() == text
}
