// Ways to move the limit that several tests share.

import random
import ./bench { Bench }

// A bench that ran for 100 turns and a half, and then for 200 more with a limit of 0.85.
pub fn long_limited() -> Bench {
  var bench = Bench.oval()
  _ = bench.sample(10_050)
  bench.canceller.set_limit(0.85)
  _ = bench.run(200)
  bench
}

// Lowers the limit steadily, setting it before every sample.
pub fn lower_to(edit bench: Bench, last: F64, turns: Int) {
  first = bench.canceller.limit()
  for sample in 1..=100 * turns {
    bench.canceller.set_limit(first + (last - first) * F64(sample) / F64(100 * turns))
    _ = bench.sample(1)
  }
}

// Lowers the limit by up to 0.5% a turn, in cuts that come anything from a sample to 8 turns apart.
// Returns how many turns were measured.
pub fn derate(edit bench: Bench, edit rng: random.Rng, turns: Int) -> Int {
  per_turn = 1.0 - min(0.005, 0.007 * rng.float())
  samples_between = (800.0).pow(rng.float()).to_int_clamped(1, 800)
  first = rng.below(samples_between)
  var measured = 0
  for sample in 0..100 * turns {
    if sample % samples_between == first {
      bench.canceller.set_limit(
        bench.canceller.limit() * per_turn.pow(F64(samples_between) / 100.0)
      )
    }

    _ = bench.sample(1)
    if sample % 100 == 0 and bench.canceller.last_turn == :measured { measured += 1 }
  }

  measured
}
