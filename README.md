# onceperturn

A Stet package that cancels errors that repeat with a shaft's angle, as on a roller, a turntable or a pump. You pass in the angle and the measured error, and choose the harmonics (multiples of the turning rate) to cancel. It needs no model of your machine: in each speed band it measures each harmonic over whole turns, learns the response from a small trial correction, and steps toward cancellation.

## Using it
Add it with `stet add PATH/TO/THIS/FOLDER local/onceperturn`. It needs no trust and no permissions.

```stet
import local/onceperturn { Canceller, Settings }
import math { tau }

fn main() {
  var canceller = Canceller.new(Settings {
    harmonics: [1, 2],
    counts_per_turn: 1000,
    counter_size: 65_536,  // A 16-bit counter.
    band_edges: [5.0, 20.0],  // In turns per second.
    limit: 2.0,
    trial: 0.1,
  })

  var correction = 0.0
  for tick in 0..10_000 {
    // These two lines stand in for your encoder and your sensor.
    count = tick * 10 % 65_536
    error = (tau * F64(tick) / 100.0).sin() + 0.8 * correction

    // Add the correction to your drive. The samples here are 0.001 seconds apart.
    correction = canceller.update(count, error, 0.001)
  }

  for report in canceller.reports() {
    if report.remaining is some(left) {
      Console.print("{report.harmonic}x: {report.status}, {left.size().to_fixed(3)} left")
    }
  }
}
```

This prints `1x: cancelling, 0.000 left`, and the same for `2x`. [demo/main.stet](demo/main.stet) runs a noisy roller through a change of speed and a fault.

| Call | What it does |
|-|-|
| `Canceller.new(settings)` | Fails with `InvalidSetting` if one is out of range. Its `name` says which, and its `problem` says why. |
| `update(count, error, seconds)` | Takes a sample and the time since the last, and returns the correction to apply. Fails with `InvalidTime` if that time is negative or not finite. |
| `correction_at(angle)` | The correction for any finite angle, in radians. |
| `reports()`, `reports_at(speed)` | Each harmonic's `status`, `remaining` error, `correction` and `response`, in the present band or another. |
| `thaw()` | Learns every frozen or unresponsive harmonic again. |
| `set_limit(limit)`, `limit()` | Sets a new limit, as [below](#changing-the-limit), and reads the one in force. Fails with `InvalidSetting` if the settings would refuse it, and then changes nothing. |
| `mark(count)` | Takes the reading that was latched at the index mark. Only the first counts. Fails with `NoSample` before any sample. |
| `save()` | One line of plain text, with what every band has learned and where the mark is. It allocates memory, so call it outside a tight loop. |
| `Canceller.restore(settings, text, zero)` | Carries on from a save, as [below](#across-a-power-up). Fails with `InvalidSetting` or `InvalidSave`. |
| `angle()`, `turns()`, `speed` | Where the shaft is, and how fast it's turning. |
| `last_turn` | Whether the latest turn was measured, and if not, why. Look here if nothing is being learned. It's `waiting_for_mark` if a restored canceller needs the mark. |

A status is `learning`, `cancelling`, `limited`, `frozen` or `unresponsive`. An error or a correction is a `Phasor`, which for harmonic k stands for `size() * cos(k * angle + phase())`.

- **Read the counter before it moves by half its size.** A sample that's refused doesn't count, so pass it again with a time of 0. The counter can be signed or unsigned, and can wrap at any angle. If your angle is in radians, scale it to counts, say 65,536 to a turn, and use that for `counter_size` too.
- **Make the trial harmless, but large enough to show.** A tenth of the correction that you expect is a good start. A stuck sensor or a drive that's off leaves a harmonic `unresponsive`, so `thaw` once it's mended. But a change in the error that comes and goes with the trial looks just like a response, and chance occasionally makes one. With the drive off, noise did in 3 of 2,000 runs, and an encoder's whole counts in 12 of 2,000 that had no noise.
- **Set the bands** so that the machine's response shifts by no more than about 45° across one. Use narrow ones near a resonance. With the defaults, a band learns in 15 turns, and then halves the error every 5.

A harmonic goes back to its best earlier correction and is `frozen` if it keeps worsening, or if it stalls: its steps make no difference, as when the drive is off. The best correction is the one that left the least error, until a different one leaves less than the trial's effect, which shows that the machine has changed. Both rules have limits:
- **A drive that's off while the speed changes can go unnoticed.** So can one that leaves no more error than the trial's effect, or a third of the correction's, as with a disturbance of 0.15 and a trial of 0.2, or a gain that had first fallen to 0.3. The correction then climbs to the limit, and is all applied when the drive comes back. Under the trial's effect, the best correction climbs with it.
- **A machine that responds can look stalled,** if it has lost about nine tenths of its gain, or if a disturbance grows steadily from near nothing, or passes through it, and leaves more than the trial's effect. With the default `step`, a trial of 0.2 and a gain of 1, that takes 0.021 a turn.
- **A best correction can still go out of date** if the error never gets under the trial's effect, as under a tight limit.

The other settings have defaults:

| Setting | Default | Meaning |
|-|-|-|
| `step` | 0.5 | The part of the remaining error that each step tries to remove. |
| `turns_per_measurement` | 4 | Turns that are averaged. Raise it for a noisy sensor. |
| `settle_turns`, `settle_seconds` | 1, 0 | The wait after each change. Make it longer than the machine rings. |
| `samples_per_cycle` | 8 | A turn needs this many samples for each cycle of the highest harmonic. At least 4. |
| `patience` | 3 | Times that a harmonic may worsen before it's frozen, and the fewest steps that make a stall. |
| `trial_attempts` | 3 | Trials lost in the noise before a harmonic is called unresponsive. |

A sample took about 90 ns with 3 harmonics, and 210 ns with 16. [NOTES.md](NOTES.md) has the finer rules.

## Changing the limit
You can set a new limit at any time, and it never allocates memory. It holds at once, at every speed, until you set another.

```stet
import local/onceperturn { Canceller, Settings }
import math { tau }

fn main() {
  var canceller = Canceller.new(Settings {
    harmonics: [1],
    counts_per_turn: 1000,
    counter_size: 65_536,
    band_edges: [],
    limit: 2.0,
    trial: 0.1,
  })

  var correction = 0.0
  for tick in 0..30_000 {
    is_hot = 10_000 <= tick < 20_000  // This stands in for your drive's thermostat.
    canceller.set_limit(if is_hot { 0.5 } else { 2.0 })

    error = (tau * F64(tick) / 100.0).sin() + 0.8 * correction
    correction = canceller.update(tick * 10 % 65_536, error, 0.001)
    if tick % 10_000 == 9999 {
      size = canceller.reports()[0].correction.size()
      Console.print("{size.to_fixed(2)} of {canceller.limit()}")
    }
  }
}
```

This prints `1.25 of 2`, `0.50 of 0.5` and `1.25 of 2`.

If the corrections of the band in use don't fit, they're cut at once. Any other band is left as it was, in reports and saves too, and is cut to the limit then in force as it comes into use. No band is in use while a restored canceller waits. Frozen harmonics are served first, in order, and then trials, and the rest are scaled down together. The error that this adds isn't worsening. Where they do fit, no correction changes and no measurement is interrupted, so you can make the call before every sample. Extra room is taken up from the next step, first by frozen corrections that were cut. Those go back to their best, in order, and stay `frozen`. The limit isn't saved, and a restored canceller takes it from its settings.

Under a tight limit, a response that's 45° off leaves up to 1.4 times the least error that the limit allows. A limited harmonic's rising error isn't worsening if it followed the correction as it does on a machine where a step with room would lower it. With the learned gain, that's a response up to 75° off with the default `step`, and 60° with a step of 1.

- **A limit that falls by up to 0.8% a turn is followed,** with the default turns for measuring and settling, however often you set it. In general it may fall by 5% over a measurement, its settling and one more turn. Cuts that add up to more start the measurement again, so while it falls faster, nothing may be learned or frozen. If a large cut comes before every measurement, a runaway that stays at the limit may not be frozen until they stop.
- **A runaway at the limit is only told from a healthy harmonic by its steps.** Each is judged by itself, so one that's lost in the noise, or that the disturbance moves with, can be judged either way. A harmonic that's already at the limit when the drive reverses or goes off may have no step to take, and then stays `limited` until there's room.
- **The call only looks at the band in use.** It took about 0.04 µs with 3 harmonics, or 0.3 µs if it had to cut them, and 4 µs with 1,000 that fit.

## Across a power-up
Save what's been learned, and start from it the next time. Here the encoder's zero moves in between, so the timings are placed by its index mark.

```stet
import local/onceperturn { Canceller, Settings }
import math { tau }

const settings = Settings {
  harmonics: [1],
  counts_per_turn: 1000,
  counter_size: 65_536,
  band_edges: [],
  limit: 2.0,
  trial: 0.1,
}

// Stands in for your machine. The counter starts from 0, when the shaft is `start` counts around.
fn run(edit canceller: Canceller, start: Int, turns: Int) {
  var correction = 0.0, error = 0.0
  for tick in 0..100 * turns {
    count = tick * 10 % 65_536
    place = (start + tick * 10) % 1000
    error = (tau * F64(place) / 1000.0).cos() + 0.8 * correction
    correction = canceller.update(count, error, 0.001)

    // Whenever your encoder has latched a reading at its index mark, pass that on.
    if place == 300 { canceller.mark(count) }
  }

  Console.print("{error.abs().to_fixed(3)} left after {turns} turns")
}

fn main() {
  var today = Canceller.new(settings)
  run(edit today, start: 0, turns: 100)
  text = today.save()  // Keep this in a file, or in flash.

  var tomorrow = Canceller.restore(settings, text, :marked)
  run(edit tomorrow, start: 550, turns: 3)
}
```

This prints `0.000 left after 100 turns`, and then `0.000 left after 3 turns`.

| Your zero is | What's restored |
|-|-|
| `:kept`, as with an absolute encoder | Everything but unfinished trials and steps toward a stall. |
| `:marked` | The same, with the timings turned to the same places on the shaft. |
| `:lost` | Only statuses and responses. Each harmonic starts from no correction, and needs no trial if it has a response. A frozen one has no correction until `thaw`. |

A restored canceller gives no correction and learns nothing until a whole turn has shown the speed and, if marked, you've given the mark. The correction then starts as the shaft passes angle zero. You can save while it waits. If it was still waiting for the mark, that text needs the mark even when it's restored as `:kept`.

The new settings apply. Harmonics are matched by number, and bands by their direction and both edges. Any others start afresh. Under a lower limit, every band is cut at once. Frozen harmonics are served first, in order, and the rest are scaled down together.

A text is refused whole with an `InvalidSave`: `damaged` if it's cut short or changed, `unknown_version`, or `no_mark` if the zero is marked and the save has none. That last one can still be restored as `:lost`.

Restoring has limits:
- **A zero that's wrongly called kept can't be detected.** The corrections then fall on the wrong places, and can double the error. The zero is only kept if each place on the shaft has the same `angle()` as before. The first reading sets that, so a counter that survives a restart isn't enough unless its size is a multiple of `counts_per_turn`.
- **An encoder that slips after the mark can't be detected,** since later marks are ignored. The next save then has its mark in the wrong place.
- **The checksum catches accidents,** and not a text from another machine or one that was made to pass it.

## What's proved
These hold for any settings, for a new canceller or one restored from any text, and for any order of calls to `update`, `thaw`, `mark` and `set_limit`. [proved.stet](proved.stet) has the laws that span many calls.

**The limit**
- No correction that's returned is beyond the limit in force, at any angle. That's the latest limit that `set_limit` accepted, or else the one in the settings.
- `update` returns the corrections of the band in use, added up at the shaft's angle and clamped to the limit, or 0 while a restored canceller waits. That the sum is a number is checked on every call.
- Before that clamp, no step or trial gives a harmonic more of the limit than the others have left. Only harmonics that are frozen, in a trial or cancelling have a correction.
- `set_limit` changes nothing in a band that isn't in use, or in any band while a restored canceller waits. If the sizes in the band in use add up to no more than the limit, give or take a part in 10^12, its corrections and its measurement go on untouched.
- If the band in use doesn't fit, or one that comes into use, it's cut until it does. Each harmonic keeps its response, its best correction and its count of worsenings. A frozen one stays frozen, and a trial goes on, though it may be cut to nothing.
- That proves that no harmonic gets too much, but not that it gets enough. It's only tested that frozen harmonics and trials get their full share first, that a cut is even, keeps each timing and is no deeper than needed, and that the clamp only takes off rounding error.

**The counter**
- If it moves by less than half its size between samples that are accepted, `turns()` and `angle()` give the shaft's exact position, through any number of wraps in either direction.

**Whole turns**
- A turn is only averaged or learned from if the shaft came in at one end and left at the other, and had `samples_per_cycle` samples for each cycle of every harmonic.
- A change of band or of correction, even by `thaw`, drops the turns so far and starts the wait again. A cut does so exactly when the limit is under 95% of what the sizes added up to before that measurement's first cut. A band only learns after `turns_per_measurement` whole turns with that band in use, and with its present correction, apart from smaller cuts.
- Those are claims about which turns are counted. That each harmonic's measurement holds just those turns' errors, and is put down to their mean correction, is only tested.

**Bands**
- A sample leaves every band but the one in use exactly as it was, corrections included. A band that's left only drops its unfinished trials, and the steps that it had counted toward a stall. One that comes into use is only fitted to the limit. `thaw` resets just the frozen and unresponsive harmonics.
- The band in use holds `speed`, or would if that were 2% different. Measuring the speed is only tested.

**Freezing**
- Until a harmonic is frozen, its best correction is replaced exactly when a smaller error is measured, or when it's cancelling and measures an error under the trial's effect with a correction that's more than `trial` from the best.
- It freezes exactly when it's cancelling and either its count of worsenings reaches `patience` or it's found to have stalled. It's then given its best correction, which is cut if it doesn't fit the limit beside other frozen ones. It then stays frozen, with the same best, through any samples and limits. At each step it's given as much of that best as fits what it holds and what other frozen harmonics leave, unless they leave under a part in 10^12 of the limit.
- A rise of over 3 times the noise plus 2% adds to that count, and a smaller one doesn't raise the level that the next is judged from. That's proved unless the speed rose, the step or a cut was expected to raise the error, a limited or cut step showed that steps would converge, the error is small enough to be harmless, or it's the first measurement since the zero was lost.
- The rule that keeps the count never adds to it for an error under 3 times the noise, and clears it for a harmless one. That this is applied at every measurement is only tested.
- It's only tested that the noise, the expected change, what's harmless and what a rise in speed, a cut or a limited step excuses are worked out rightly, and that a wild sample is passed over. So it isn't proved that a healthy harmonic never freezes, and [REVIEWS.md](REVIEWS.md) has cases where one does.
- A run of steps isn't a stall if it has fewer than `patience` steps, if it should have changed the error by less than the error's size, or if it made at least a fifth of the change that it should. Nor is it one if the error is within the trial's effect, or a third of the earlier correction's. Which runs are followed, and that a harmonic is called stalled just when one of them is a stall, are only tested.

**Saving and restoring**
- A restored canceller gives no correction, at any angle, until the shaft has gone right through a turn and, if the zero is marked, the mark has been given. It learns nothing meanwhile. The wait ends at the first pass of angle zero when the speed is known and no mark is awaited.
- With the same settings, and the zero kept or marked, what's saved gives each harmonic of each band its own state back, less only an unfinished trial and its steps toward a stall. A band is fitted to the limit by the same rule as in `set_limit`. Writing the text, reading it again, and that `restore` does all this for every band are only tested.
- The mark is placed the shorter way around the counter, and only the first counts. If it was awaited, it turns every timing of a harmonic by the same amount, in every band. It changes nothing else. That this amount puts a correction on the same place on the shaft is only tested.

**Calls**
- `Canceller.new` fails exactly when a setting is out of range, and never panics. `Canceller.restore` refuses the same settings, and never panics on any text. `set_limit` fails exactly when the settings would be out of range with that limit, and then changes nothing. That it gives the same reason is only tested. `mark` fails exactly when there has been no sample. `update` fails exactly when its time is negative or not finite, and then changes nothing.
- No index, sum or conversion can go out of range, apart from counts that would take billions of samples to overflow. That a text with such a count is refused is only tested.
- `update`, `correction_at`, `mark` and `set_limit` never allocate memory, even when they fail.

## What's checked at run time
A call panics if `correction_at` is given an angle that isn't finite, if `reports_at` is given a NaN, or if the turns pass 2^63. A few more checks guard against a bug in the package, such as a correction that's NaN. That no input trips those, even after restoring a forged text, is only tested.

## What's only tested
The proofs rule out harm, and a canceller that never learned would satisfy them. The rest is tested on simulated machines, with no real hardware:
- That the error dies away at the rate that `step` sets, on generated machines in any units.
- The accuracy of measurements and responses, the trigonometry behind a `Phasor`, and that reports show what's in use.
- That a stuck sensor, a drive that's off or a trial with no room teaches no response, and that a faint one is still learned.
- That gaps, backtracking and bad errors spoil a turn, and that the wait lasts as long as the settings say.
- That a tight limit is used in full, and shared so as to leave the least error.
- That a text which is cut short or changed is refused, and that a canceller's own save never is.
- Matching harmonics and bands to other settings, starting again with the zero lost, and that a lower limit's cut isn't taken for worsening or a stall.
- That extra room is taken up, and that a limit which goes up and down, or falls smoothly, doesn't hide a runaway or a stall.
- That the package needs no trust or permissions, by adding it to a new project and running the examples above.
- Recognizing that a harmonic keeps worsening, and that noise, a wild sample, giving way, a tight limit or a changing speed isn't mistaken for it.
- Recognizing a stall through noise and wild samples, and that a limit, small steps or a gentle drift isn't mistaken for one.

Those last two are judgments, and can go wrong both ways. These figures are from one-off sweeps of random machines. All but the last three rows were taken with the rule for worsening alone, and with a best correction that only a smaller error replaced.

| What happened | How often it was misjudged |
|-|-|
| The response changed suddenly | 1 in 100,000 stayed unfrozen, with up to 1.1 times the error that the best correction leaves |
| The same, while the speed changed or the sensor glitched | Under 0.6% did, with up to 8.5 times that error |
| The disturbance jumped | Under 0.5% of healthy harmonics froze, nearly all of them under a tight limit |
| An unbalance sped up within a band, by up to 4 times in 10 to 300 turns | 6% to 21% froze. None did if the speed rose by under 2% of `step` each turn |
| The drive went off at a steady speed, with noise on each turn of up to about 40% of the error | 1 in 10,000 stayed unfrozen |
| A harmonic gave way, with its response up to 45° off | None of 10,000 froze |
| The limit was lowered, at once or smoothly, with the response up to 45° off | None of 40,000 froze |
