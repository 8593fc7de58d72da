// A roller that's off center and a little oval, so the film that it carries runs unevenly. Its
// motor takes a correction, and responds after a lag. To use a real machine, replace `Roller`.

import math { tau }
import onceperturn { Canceller, Settings }
import random

const period = 0.0005  // Seconds between samples.

type Roller {
  speed: F64 = 0.0,     // In turns per second.
  position: F64 = 0.0,  // In turns.
  gain: F64 = 1.0,
  effect: F64 = 0.0,
  rng: random.Rng = random.new(7),
}

// The encoder has 4000 counts in a turn, and a 16-bit counter.
fn Roller.count(self) -> Int {
  ((@position * 4000.0).floor().to_int() else panic("the position is finite")).floor_mod(65_536)
}

fn Roller.error(edit self) -> F64 {
  angle = tau * @position
  1.2 * (angle + 0.8).cos() + 0.5 * (2.0 * angle - 2.0).cos() + @effect + 0.05 * @rng.normal()
}

fn Roller.drive(edit self, correction: F64) {
  @effect += (@gain * correction - @effect) * period / 0.01
  @position += @speed * period
}

// This is the control loop.
fn run(edit roller: Roller, edit canceller: Canceller, turns: Int) {
  end = canceller.turns() + turns
  while canceller.turns() < end {
    correction = canceller.update(roller.count(), roller.error(), period)
    roller.drive(correction)
  }
}

fn show(title: Str, edit roller: Roller, edit canceller: Canceller, rows: Int) {
  Console.print(title)
  for _ in 0..rows {
    run(edit roller, edit canceller, 10)
    var line = "  turn {"{canceller.turns()}".pad_start(3)}"
    for report in canceller.reports() {
      left = report.remaining.map(wave => wave.size().to_fixed(3)) else "    ?"
      line.add("   {report.harmonic}x {left} {report.status.name.pad_end(10)}")
    }

    Console.print(line.trim_end())
  }
}

fn main() {
  var canceller = Canceller.new(Settings {
    harmonics: [1, 2],
    counts_per_turn: 4000,
    counter_size: 65_536,
    band_edges: [4.0, 8.0, 16.0],
    limit: 4.0,
    trial: 0.2,
  })

  var roller = Roller { speed: 5.0 }
  show("At 5 turns a second, it makes a trial and then cancels:", edit roller, edit canceller, 6)
  roller.speed = 12.0
  show("At 12, it's in another band, and learns again:", edit roller, edit canceller, 6)
  roller.speed = 5.0
  show("Back at 5, the correction is ready:", edit roller, edit canceller, 1)
  roller.gain = -1.0
  show("The motor is rewired backward, so each step does harm:", edit roller, edit canceller, 5)
  canceller.thaw()
  show("Thawed, it learns the new response:", edit roller, edit canceller, 6)
}
