// A spell under a lower limit, on a machine whose response isn't the one that was learned.

import math { tau }
import onceperturn { Canceller, Phasor, Settings, Zero }
import random
import ./helpers/bench { Bench }
import ./helpers/exact { turn }
import ./helpers/presets { coarse, usual }

// The faster speed shifts the response by 22 degrees with a delay of 15, and by 40 with 28.
fn shifted(delay: Int) -> Bench {
  var bench = Bench { ..Bench.new(), delay }
  _ = bench.run(100)
  bench.stride = 140
  bench.speed = 14.0
  _ = bench.run(100)
  bench
}

fn Bench.expect_to_recover(edit self) {
  _ = @run(100)
  expect @report().status == :limited
  @canceller.set_limit(20.0)
  _ = @run(100)
  expect @report().status == :cancelling and @run(1).error < 0.01
}

test "a healthy harmonic is limited under a lower limit, and then cancels the error again" {
  var bench = shifted(each(15, 28))
  bench.canceller.set_limit(each(0.85, 1.0, 0.5))
  bench.expect_to_recover()
}

test "so is one that's restored under it" {
  settings = Settings { ..usual, limit: each(0.85, 1.0, 0.5) }
  var bench = shifted(each(15, 28)).restored(settings, each(Zero.kept, Zero.lost))
  bench.expect_to_recover()
}

test "no spells of low limits freeze a steady machine whose response is up to 45 degrees off" (
  seed: u32,
) {
  var rng = random.new(seed)
  settings = Settings {
    ..coarse,
    limit: 10.0,
    trial: 0.01 + 0.08 * rng.float(),
    step: 0.2 + 0.7 * rng.float(),
    patience: 1 + rng.below(3),
  }

  needs = List.filled_by(3, _ => Phasor.polar(0.1 + rng.float(), tau * rng.float()))
  learned = List.filled_by(3, _ => Phasor.polar(0.1 + 9.0 * rng.float(), tau * rng.float()))
  disturbances = List.filled_by(3, i => needs[i].times(learned[i]))
  responses = learned.map(response => {
    response.times(Phasor.polar(0.7 + 0.6 * rng.float(), (rng.float() - 0.5) * tau / 4.0))
  })

  // The response shifts as the trial ends, and the first spell may come before it's all cancelled.
  var canceller = Canceller.new(settings)
  for _ in 0..16 { turn(edit canceller, disturbances, learned) }
  for _ in 0..4 {
    for _ in 0..rng.below(100) { turn(edit canceller, disturbances, responses) }

    limit = 0.3 + 3.0 * rng.float()
    if rng.below(2) == 0 {
      canceller.set_limit(limit)
    } else {
      zero = [Zero.kept, Zero.lost][rng.below(2)]
      canceller = Canceller.restore(Settings { ..settings, limit }, canceller.save(), zero)
    }
  }

  canceller.set_limit(10.0)
  for _ in 0..500 { turn(edit canceller, disturbances, responses) }
  for i, report in canceller.reports() {
    expect report.status == :cancelling
    expect report.remaining is some(left) and left.size() < 0.001 * disturbances[i].size()
  }
}

test "a runaway under a low limit isn't left worse than its best correction leaves it" {
  response = Phasor.polar(each(1.0, 3.0), each(100.0, 135.0, -160.0).to_radians())
  var canceller = Canceller.new(Settings { ..coarse, harmonics: [1], step: each(0.5, 1.0) })
  need = Phasor { re: 1.2, im: 0.0 }
  limit = each(0.85, 1.0, 1.5)
  cut_at = each(100, 150, 160)
  for i in 0..250 {
    if i == cut_at { canceller.set_limit(limit) }
    turn(edit canceller, [need], [if i < 150 { Phasor { re: 1.0, im: 0.0 } } else { response }])
  }

  at_best = need.minus(response.scaled(min(limit, 1.2))).size()
  expect canceller.reports()[0].remaining is some(left) and left.size() <= 1.03 * at_best
}
