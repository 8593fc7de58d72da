// Texts that no canceller wrote, but whose checksums are right.

import crc
import onceperturn { Canceller, InvalidSave, Settings, Zero }
import ./helpers/bench { Bench }
import ./helpers/presets { one_band_pair }

fn sealed(body: Str) -> Text { "onceperturn 1 {crc.crc32(0, body).hex(8)} {body}" }

// The JSON of a save that has every field, since its last measurement was upset by a reversed
// drive.
fn full_body() -> Text {
  var bench = Bench.marked(one_band_pair, turns: 48)
  bench.gain = -1.0
  _ = bench.run(4)
  text = bench.canceller.save()
  expect text.contains("before_upset")
  text[sealed("").size..]
}

// The body with one value replaced, for each of its numbers in turn.
fn with_each_number(body: Str, value: Str) -> List<Text> {
  var bodies = List<Text>()
  for at in 1..body.size {
    if body[at - 1] == ':' and body[at] is '0'..='9' | '-' {
      end = body.bytes.skip(at, ascii_set("0123456789.e+-"))
      bodies.push("{body[..at]}{value}{body[end..]}")
    }
  }

  bodies
}

// The drive reverses during the first measurement, so that the saved goal is used as well.
fn expect_no_harm(body: Str, zero: Zero, limit: F64) {
  settings = Settings {
    ..one_band_pair,
    limit,
    patience: 2,
    turns_per_measurement: 2,
    settle_turns: 0,
  }

  canceller = Canceller.restore(settings, sealed(body), zero) catch InvalidSave(_) { return }
  var bench = Bench { ..Bench.oval(), canceller }.moved(gives_mark: true)
  for turn in 0..8 {
    bench.gain = if turn < 2 { 1.0 } else { -1.0 }
    expect bench.run(1).drive <= limit
    expect bench.canceller.reports().sum(report => report.correction.size())
      <= limit * (1.0 + 1e-11)
  }
}

test "no number in a text causes a panic, or takes the correction past the limit" {
  value = each(`"NaN"`, `"Infinity"`, "-1.7e308", "1e155", "5e-324", "0", "72057594037927936")
  (zero, limit) = each((Zero.kept, 20.0), (Zero.marked, 0.85), (Zero.lost, 20.0))
  for body in with_each_number(full_body(), value) { expect_no_harm(body, zero, limit) }
}

test "nor does a field that's missing" {
  body = full_body()
  name = each("latest", "best", "response", "before_upset")
  start = body.find_bytes(`"` + name + `":{`) else panic("the body has every field")
  var end = start + name.size + 4, depth = 1
  while depth > 0 {
    if body[end] == '{' { depth += 1 } else if body[end] == '}' { depth -= 1 }
    end += 1
  }

  expect_no_harm("{body[..start - 1]}{body[end..]}", each(Zero.all), 20.0)
}

test "a save from before small cuts were recorded is restored as it was" {
  body = full_body()
  older = body.replace(`,"is_trimmed":false`, "")
  expect older != body
    and Canceller.restore(one_band_pair, sealed(older), :kept).save() == sealed(body)
}

test "what no canceller could have learned is refused" {
  body = full_body()
  expect Canceller.restore(one_band_pair, sealed(body), :kept) succeeds

  (from, to) = each(
    (`"strikes":1`, `"strikes":72057594037927936`),
    (`"silent_trials":0`, `"silent_trials":72057594037927936`),
    (`"standing":"learning"`, `"standing":{"cancelling":{"re":0,"im":0}}`),
  )

  expect body.contains(from)
  expect Canceller.restore(
    one_band_pair,
    sealed(body.replace(from, to)),
    :kept,
  ) fails InvalidSave.damaged
}
