# onceperturn

A Stet package that cancels errors that repeat with a shaft's angle, as on a roller, a turntable or a pump. You pass in the angle and the measured error, and choose the harmonics (multiples of the turning rate) to cancel. It needs no model of your machine: in each speed band it measures each harmonic over whole turns, learns the response from a small trial correction, and steps toward cancellation.

## Using it
Add it with `stet add PATH/TO/THIS/FOLDER local/onceperturn`.

```stet
import local/onceperturn { Canceller, Settings }
import math { tau }

fn main() {
  var canceller = Canceller.new(Settings {
    harmonics: [1, 2],
    counts_per_turn: 1000,
    counter_size: 65_536,  // A 16-bit counter.
    band_edges: [5.0, 20.0],  // In turns per second.
    limit: 2.0,
    trial: 0.1,
  })

  var correction = 0.0
  for tick in 0..10_000 {
    // These two lines stand in for your encoder and your sensor.
    count = tick * 10 % 65_536
    error = (tau * F64(tick) / 100.0).sin() + 0.8 * correction

    // Add the correction to your drive. The samples here are 0.001 seconds apart.
    correction = canceller.update(count, error, 0.001)
  }

  for report in canceller.reports() {
    if report.remaining is some(left) {
      Console.print("{report.harmonic}x: {report.status}, {left.size().to_fixed(3)} left")
    }
  }
}
```

This prints `1x: cancelling, 0.000 left`, and the same for `2x`. [demo/main.stet](demo/main.stet) runs a noisy roller through a change of speed and a fault.

| Call | What it does |
|-|-|
| `Canceller.new(settings)` | Fails with `InvalidSetting`, which names the setting, if one is out of range. |
| `update(count, error, seconds)` | Takes a sample and the time since the last, and returns the correction to apply. Fails with `InvalidTime` if that time is negative or not finite. |
| `correction_at(angle)` | The correction for any finite angle, in radians. |
| `reports()`, `reports_at(speed)` | Each harmonic's `status`, `remaining` error, `correction` and `response`, in the present band or another. |
| `thaw()` | Learns every frozen or unresponsive harmonic again. |
| `angle()`, `turns()`, `speed` | Where the shaft is, and how fast it's turning. |
| `last_turn` | Whether the latest turn was measured, and if not, why. Look here if nothing is being learned. |

A status is `learning`, `cancelling`, `limited`, `frozen` or `unresponsive`. An error or a correction is a `Phasor`, which for harmonic k stands for `size() * cos(k * angle + phase())`.

- **Read the counter before it moves by half its size.** It can be signed or unsigned, and can wrap at any angle. If your angle is in radians, scale it to counts, say 65,536 to a turn, and use that for `counter_size` too.
- **Make the trial harmless, but large enough to show.** A tenth of the correction that you expect is a good start.
- **Set the bands** so that the machine's response shifts by no more than about 45° across one. Use narrow ones near a resonance. With the defaults, a band learns in 15 turns, and then halves the error every 5.

The other settings have defaults:

| Setting | Default | Meaning |
|-|-|-|
| `step` | 0.5 | The part of the remaining error that each step tries to remove. |
| `turns_per_measurement` | 4 | Turns that are averaged. Raise it for a noisy sensor. |
| `settle_turns`, `settle_seconds` | 1, 0 | The wait after each change. Make it longer than the machine rings. |
| `samples_per_cycle` | 8 | A turn needs this many samples for each cycle of the highest harmonic. At least 4. |
| `patience` | 3 | Times that a harmonic may worsen before it's frozen. |
| `trial_attempts` | 3 | Trials lost in the noise before a harmonic is called unresponsive. |

A sample took about 90 ns with 3 harmonics, and 210 ns with 16. [NOTES.md](NOTES.md) has the finer rules.

## What's proved
- No correction that's returned is beyond the limit. That rests on a final clamp, and a check on every call that it's a number.
- A counter that's read before it moves by half its size gives the shaft's exact position, through any number of wraps in either direction.
- A sample changes an estimate only at the end of a turn that the shaft went right through, with enough samples, and only in the band that's in use.
- A harmonic's best correction is replaced exactly when a smaller error is measured. When it freezes it's given that correction, if it fits the room that's left, and no later sample changes it.
- `update` and `correction_at` never allocate memory, and a refused sample changes nothing.

## What's only tested
On simulated machines, with no real hardware:
- The accuracy of measurements and responses, that the error dies away, and that the right band is chosen.
- Recognizing that a harmonic keeps worsening, and that noise or a changing speed isn't mistaken for it.
- Sharing the limit, and working out the room that's left, so that the final clamp only ever takes off rounding error.
- That no input causes a panic, apart from an angle that isn't finite, or a NaN given to `reports_at`.
