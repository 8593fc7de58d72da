import onceperturn { Canceller, NoSample }
import ./shaft { Shaft, usual }

test "a mark is refused before any sample" {
  var canceller = Canceller.new(usual)
  expect canceller.mark(300) fails NoSample {}
  _ = canceller.update(0, 0.0, 0.0)
  expect canceller.mark(300) succeeds
}

test "a mark changes neither the angle, the count of turns nor the correction" {
  var marked = Shaft.moved(Canceller.new(usual), gives_mark: true)
  var plain = Shaft.moved(Canceller.new(usual), gives_mark: false)
  for _ in 0..3000 {
    expect marked.sample(1) == plain.sample(1)
    expect marked.canceller.angle() == plain.canceller.angle()
    expect marked.canceller.turns() == plain.canceller.turns()
  }
}
