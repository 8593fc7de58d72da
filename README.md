# onceperturn

Rollers, turntables and pumps make errors that repeat with every turn of a shaft. This Stet package cancels them. You give it the shaft's angle and the measured error, and it returns a correction to add to your drive.

You choose which harmonics to cancel, where harmonic 2 repeats twice in each turn. The package needs no model of your machine. It measures each harmonic over whole turns, makes a small trial correction to learn how the machine responds, and then steps toward cancellation. It learns each range of speeds, or *band*, separately.

## Cancelling an error
Add the package to your project with `stet add PATH/TO/THIS/FOLDER local/onceperturn`. It needs no trust and no permissions. Then save this as main.stet, and run it with `stet run main.stet`.

```stet
import local/onceperturn { Canceller, Settings }
import math { tau }

fn main() {
  var canceller = Canceller.new(Settings {
    harmonics: [1, 2],
    counts_per_turn: 1000,
    counter_size: 65_536,  // A 16-bit counter.
    band_edges: [5.0, 20.0],  // In turns per second.
    limit: 2.0,
    trial: 0.1,
  })

  var correction = 0.0
  for tick in 0..10_000 {
    // These two lines stand in for your encoder and your sensor.
    count = tick * 10 % 65_536
    error = (tau * F64(tick) / 100.0).sin() + 0.8 * correction

    // Add the correction to your drive. The samples here are 0.001 seconds apart.
    correction = canceller.update(count, error, 0.001)
  }

  for report in canceller.reports() {
    if report.remaining is some(left) {
      Console.print("{report.harmonic}x: {report.status}, {left.size().to_fixed(3)} left")
    }
  }
}
```

This prints `1x: cancelling, 0.000 left`, and the same for `2x`. With the defaults, a band learns in 15 turns, and then halves the error every 5. For a longer example, [demo/main.stet](demo/main.stet) runs a noisy roller through a change of speed and a fault.

Call `update` for each sample, with the counter's reading, the error and the seconds since the last sample. Always apply the correction that it returns, since what's learned depends on it. `band_edges` are the speeds at which one band ends and the next begins.

Make `trial` harmless, but large enough to show. A tenth of the correction that you expect is a good start. The correction never goes beyond `limit`. The counter can be signed or unsigned, and can wrap at any angle. If your angle is in radians, scale it to 65,536 counts a turn, and use that for `counter_size` too.

Each report gives a harmonic's `remaining` error, its `correction` and the machine's `response`. An error or a correction is a `Phasor`, which for harmonic k stands for `size() * cos(k * angle + phase())`. The report also gives a status:

| Status | What it means |
|-|-|
| `learning` | Its response isn't known yet. |
| `cancelling` | It's stepping toward cancellation. |
| `limited` | The limit has no room for all the correction that it needs. |
| `frozen` | Its error kept worsening, or its steps made no difference, which is called a *stall*. It's held at its best earlier correction. |
| `unresponsive` | Its trials didn't show above the noise, as when the sensor is stuck or the drive is off. |

These are the other calls that you may need:

| Call | What it does |
|-|-|
| `correction_at(angle)` | Gives the correction for any angle, in radians. |
| `reports_at(speed)` | Gives the reports for another band. |
| `thaw()` | Learns each frozen or unresponsive harmonic again. Call it once a fault is mended. |
| `angle()`, `turns()`, `speed` | Say where the shaft is, and how fast it's turning. |
| `last_turn` | Says whether the latest turn was measured, and if not, why. Look here if nothing is being learned. |

The other settings have defaults. If any setting is out of range, `Canceller.new` fails with an `InvalidSetting`, whose `name` and `problem` say which and why.

| Setting | Default | What it sets |
|-|-|-|
| `step` | 0.5 | The part of the remaining error that each step tries to remove. |
| `turns_per_measurement` | 4 | How many turns are averaged. Raise it for a noisy sensor. |
| `settle_turns`, `settle_seconds` | 1, 0 | The wait after each change. Make it longer than the machine rings. |
| `samples_per_cycle` | 8 | How many samples a turn needs for each cycle of the highest harmonic. It's at least 4. |
| `patience` | 3 | How often a harmonic may worsen before it's frozen, and the fewest steps that make a stall. |
| `trial_attempts` | 3 | How many trials may be lost in the noise before a harmonic is unresponsive. |

A sample took about 90 ns with 3 harmonics, and about 230 ns with 16. [NOTES.md](NOTES.md) has the finer rules.

## Changing the limit
You can call `set_limit` at any time, even before every sample. Corrections that don't fit are cut at once, and grow back from the next step when there's room.

```stet
import local/onceperturn { Canceller, Settings }
import math { tau }

fn main() {
  var canceller = Canceller.new(Settings {
    harmonics: [1],
    counts_per_turn: 1000,
    counter_size: 65_536,
    band_edges: [],
    limit: 2.0,
    trial: 0.1,
  })

  var correction = 0.0
  for tick in 0..30_000 {
    is_hot = 10_000 <= tick < 20_000  // This stands in for your drive's thermostat.
    canceller.set_limit(if is_hot { 0.5 } else { 2.0 })

    error = (tau * F64(tick) / 100.0).sin() + 0.8 * correction
    correction = canceller.update(tick * 10 % 65_536, error, 0.001)
    if tick % 10_000 == 9999 {
      size = canceller.reports()[0].correction.size()
      Console.print("{size.to_fixed(2)} of {canceller.limit()}")
    }
  }
}
```

This prints `1.25 of 2`, `0.50 of 0.5` and `1.25 of 2`. A limit that the settings would refuse fails with `InvalidSetting`, and changes nothing.

## Carrying on after a power-up
`save` returns what every band has learned, as one line of text. It allocates memory, so call it outside a tight loop. In this example the encoder's zero moves before the next run, so the corrections are placed by its index mark.

```stet
import local/onceperturn { Canceller, Settings }
import math { tau }

const settings = Settings {
  harmonics: [1],
  counts_per_turn: 1000,
  counter_size: 65_536,
  band_edges: [],
  limit: 2.0,
  trial: 0.1,
}

// Stands in for your machine. The counter starts from 0, when the shaft is `start` counts around.
fn run(edit canceller: Canceller, start: Int, turns: Int) {
  var correction = 0.0, error = 0.0
  for tick in 0..100 * turns {
    count = tick * 10 % 65_536
    place = (start + tick * 10) % 1000
    error = (tau * F64(place) / 1000.0).cos() + 0.8 * correction
    correction = canceller.update(count, error, 0.001)

    // Whenever your encoder has latched a reading at its index mark, pass that on.
    if place == 300 { canceller.mark(count) }
  }

  Console.print("{error.abs().to_fixed(3)} left after {turns} turns")
}

fn main() {
  var today = Canceller.new(settings)
  run(edit today, start: 0, turns: 100)
  text = today.save()  // Keep this in a file, or in flash.

  var tomorrow = Canceller.restore(settings, text, :marked)
  run(edit tomorrow, start: 550, turns: 3)
}
```

This prints `0.000 left after 100 turns`, and then `0.000 left after 3 turns`. The last argument of `restore` says what has become of the encoder's zero:

| Zero | What's restored |
|-|-|
| `:kept`, as with an absolute encoder | Everything comes back but unfinished trials and steps toward a stall. |
| `:marked` | The same comes back, turned to the same places on the shaft. |
| `:lost` | Only statuses and responses come back, so each harmonic starts from no correction. |

A restored canceller gives no correction until a whole turn has shown the speed and, if the zero is marked, you've given the mark. `restore` fails with an `InvalidSave` if the text is `damaged`, has an `unknown_version`, or has `no_mark` when one is needed. You can still restore that last one as `:lost`.

## Limits, and what to do about them
The figures here are from one-off runs on simulated machines, and some are from earlier versions, so take them as a guide. They use the default settings unless they say otherwise.

### Sampling and learning
- **A counter that moves by half its size between samples loses turns.** Read it more often. If `update` refuses a sample with `InvalidTime`, because its time is negative or not finite, pass it again with a time of 0.
- **Sparse, uneven samples need a larger trial,** because they blur each measurement. With `samples_per_cycle` at 4, and about 10 samples a turn whose spacing varied by half, a trial of a tenth of the disturbance never showed, and one of a quarter did. Raise `trial`, or sample more often.
- **Chance can pass for a response,** since it's learned from one trial. With the drive off, noise did so in 3 of 2,000 runs, and an encoder's whole counts in 12 of 2,000 that had no noise. Only let it learn with the drive on, and check that each `response` is plausible.
- **Bands must allow for a change of gain, as well as of timing.** Going from 14 to 6 turns a second gives an inertia 5.4 times the gain, which froze a harmonic with over four times its uncorrected error. Keep the gain within about a factor of 2 across a band, and the timing within 45°. Use narrow bands near a resonance.
- **A second roller near a harmonic can keep it `learning` for good,** because it spoils every trial. One that was a twentieth as large, at 0.95 of the speed, was enough. Raise `trial` or `turns_per_measurement`.
- **A harmonic whose trials had no room stays `unresponsive` until `thaw`.** That happens when frozen harmonics hold all of the limit. Thaw it once there's room.
- **With 2 turns per measurement, a wild sample exactly at angle zero is believed,** and noise can freeze a limited harmonic. Keep the default of 4.
- **An error that ramps steadily is measured as harmonics.** Take out any trend first. A constant offset does no harm.

### Harmonics that freeze when they shouldn't
A frozen harmonic stays frozen, so watch for that status, and `thaw` once the machine is steady. A higher `patience` makes most of these cases rarer, but lets a real runaway go further.
- **A disturbance that fades over 15 to 50 turns can freeze the whole correction, which then shakes the machine.** That happened in 59 of 100 runs. One that keeps growing, jumps, or shifts in timing can freeze it too. Thawing drops the correction at once.
- **A gain that sags under a tight limit can freeze it,** as may happen with a hot drive. A fall of 5% over 200 turns was enough. Thaw it when you raise the limit again.
- **An unbalance that speeds up quickly within a band can freeze it.** When the speed rose by up to 4 times in 10 to 300 turns, that happened in 6% to 21% of runs. It never did when the rise was under 2% of `step` each turn, so speed up gently.
- **A machine that responds can look stalled,** if it has lost about nine tenths of its gain, or if a disturbance grows steadily from nothing or passes through it. With a trial of 0.2 and a gain of 1, growth of 0.021 a turn does that. A larger trial allows faster growth.
- **A frozen harmonic's best correction can be out of date,** if the error never got under the trial's effect, as under a tight limit. Check its `remaining` error, and thaw it if that's high.

### Faults that go unnoticed
- **Coasting with the drive off takes the correction to the limit,** since a stall is only seen at a steady speed. All of it is applied when the drive comes back. Save before you turn the drive off, and afterward restore that text as you would after a power-up.
- **A drive that's off can be missed at a steady speed too,** if the error stays within the trial's effect or a third of the correction's. The remedy is the same.
- **A runaway is occasionally missed.** After a sudden change of response, 1 in 100,000 stayed unfrozen, and under 0.6% did if the speed changed or the sensor glitched too. One that's already at the limit may have no step to be judged by, and stays `limited`. Choose a limit that your machine can bear, and watch `remaining`.

### The limit
- **Rounding can refuse a limit that the trials exactly fit,** such as 0.6 for three of 0.2. Leave a little to spare.
- **While the limit falls by more than 0.8% a turn, nothing may be learned or frozen,** because cuts that add up to over 5% start the measurement again. Lower it in one go, or by under 5% over a measurement, its settling and one more turn.
- **Under a tight limit, a response that's 45° off leaves up to 1.4 times the least possible error.** Use narrower bands.

### Restoring
- **A zero that's wrongly called kept can't be detected, and can double the error.** A counter that survives a restart only keeps the zero if its size is a multiple of `counts_per_turn`. If in doubt, use `:marked` or `:lost`.
- **An encoder that slips after the mark can't be detected,** since only the first mark counts. If it may have slipped, restore the next save as `:lost`.
- **The checksum only catches accidents.** It doesn't catch a text from another machine or a forged one, so keep each machine's save apart.

## What's proved
These hold for any settings, for a canceller that's new or restored from any text, and for any order of calls. [proved.stet](proved.stet) has the laws that span many calls.

- **No correction is beyond the latest limit, at any angle.** No step, trial or cut gives a harmonic more of the limit than the others have left. That each gets its fair share is only tested.
- **The counter's wrapping never loses or adds a turn,** so long as it moves by less than half its size between samples.
- **Only whole turns with enough samples are learned from.** A measurement takes `turns_per_measurement` of them, all in one band and with one correction, apart from cuts that add up to 5% or less. The arithmetic on those turns is only tested.
- **No sample or new limit changes a band that isn't in use.** A band that's left only drops its unfinished trials and its steps toward a stall. The band in use holds `speed`, to within 2%. Measuring that speed is only tested.
- **A limit that the corrections fit changes none of them, and interrupts nothing.** A cut keeps each harmonic's response, its best correction and its count of worsenings.
- **A cancelling harmonic freezes exactly when that count reaches `patience` or a stall is found.** It gets as much of its best correction as fits, and no sample or limit unfreezes it or replaces that best. A larger error only becomes the best if it's under the trial's effect.
- **A clear rise in the error adds to the count** if the error isn't harmless, the speed didn't rise, the limit didn't hold the step back, and the step wasn't expected to raise it. Working out the noise and those excuses is only tested, so it isn't proved that a healthy harmonic never freezes.
- **A run of steps isn't a stall** if it has fewer than `patience` steps, is too small to cover the error, or has at least a fifth of the effect that it should. Choosing the runs, and finding a real stall, are only tested.
- **A restored canceller gives no correction, and learns nothing, until it has the speed and any mark that it needs.** With the same settings, and the zero kept or marked, what's saved holds each harmonic's state as the table above says. Writing and reading the text, restoring it to every band, and turning it by the right amount for the mark are only tested.
- **`Canceller.new` and `set_limit` refuse exactly the settings that are out of range.** `update` refuses exactly the impossible times, and `mark` only fails, with `NoSample`, before the first sample. A refused call changes nothing.
- **`Canceller.new` and `Canceller.restore` never panic.** In the other calls, no index, sum or conversion goes out of range, apart from counts that would take billions of samples to overflow. `update`, `correction_at`, `mark` and `set_limit` never allocate memory.

Some things are checked on every call instead. A call panics if `correction_at` is given an angle that isn't finite, if `reports_at` is given a NaN, or if the turns pass 2^63. A few more checks guard against a bug in the package, such as a correction that's NaN. That no input trips those is only tested.

## What's only tested
The proofs rule out harm, and a canceller that never learned would satisfy them. That it works is tested on simulated machines, and has never been tried on real hardware. The tests check that:
- The error dies away at the rate that `step` sets, and measurements, responses and reports are accurate.
- A stuck sensor, a drive that's off or a trial with no room teaches no response, and a faint response is still learned.
- A gap, backtracking, or an error that's NaN or infinite spoils a turn, and settling lasts as long as the settings say.
- A tight limit is used in full and shared so as to leave the least error, and extra room is taken up.
- A runaway or a stall is frozen, and noise, a wild sample, a moving limit or a gentle change isn't mistaken for one.
- A damaged text is refused, a forged one does no harm, and a canceller's own save is accepted, even with other settings or the zero lost.
- The examples above print what they say, in a new project that grants the package nothing.

To run all the checks, use `stet prove --thorough` and then `stet test --thorough --scripts`.
