import onceperturn { Canceller, NoSample }
import ./helpers/bench { Bench }
import ./helpers/presets { pair }

test "a mark is refused before any sample" {
  var canceller = Canceller.new(pair)
  expect canceller.mark(300) fails NoSample {}
  _ = canceller.update(0, 0.0, 0.0)
  expect canceller.mark(300) succeeds
}

test "a mark changes neither the angle, the count of turns nor the correction" {
  var marked = Bench.oval().moved(gives_mark: true)
  var plain = Bench.oval().moved(gives_mark: false)
  for _ in 0..3000 {
    expect marked.sample(1) == plain.sample(1)
    expect marked.canceller.angle() == plain.canceller.angle()
    expect marked.canceller.turns() == plain.canceller.turns()
  }
}

test "only the first mark counts" {
  var canceller = Canceller.new(pair)
  _ = canceller.update(65_530, 0.0, 0.0)
  canceller.mark(4)
  canceller.mark(100)
  expect canceller.save().contains(`"mark":0.54,`)
}

test "a save is one line of plain text, with a version" {
  text = Bench.marked(turns: each(0, 9, 100)).canceller.save()
  expect text.starts_with("onceperturn 1 ") and text.bytes.all(byte => byte is ' '..='~')
}

test "a canceller that's saved after every turn returns the same corrections as one that never is" {
  var saved = Bench.oval(), never_saved = copy saved
  for sample in 0..10_000 {
    if sample % 100 == 0 { _ = saved.canceller.save() }
    _ = saved.sample(1)
    _ = never_saved.sample(1)
    expect saved.drive == never_saved.drive
  }
}
