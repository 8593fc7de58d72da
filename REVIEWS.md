# Reviews

## 2027-01-09, of 71d732e

I read all the code, and called the package from programs that aren't committed. I tried README.md's examples, known answers with 1 to 6 harmonics in both directions, tied harmonics, marked restores, moving limits with and without noise, 6,000 runaways with a cut, 3,000 runs of odd errors and times with saves in between, and a save of 1,000 harmonics in 202 bands (0.4 s there and back). I saw no panic, no correction past the limit, and no canceller's own save refused. I found three bugs, and the one below is still open.

The inputs use the settings and the machine of the ticket "Let me change the limit while it runs", unless they say otherwise: 1,000 counts a turn, a counter of 65,536, a band edge at 15, limit 20, trial 0.2, and samples 10 counts and 0.001 s apart.

### Bugs
**1. A limit that the trials exactly fit can be refused.**
- **Input:** Harmonics [1, 2, 3], trial 0.2, and `set_limit(0.6)`. Likewise trial 0.1 and 0.3, or trial 0.7 and `3.0 * 0.7`.
- **Right answer:** Accepted, as 0.4 is for two trials of 0.2. NOTES.md says that the trials together must fit the limit, and that fitting allows a part in 10^12 for rounding.
- **What it did:** It failed with "trial must be above 0, and at most the limit divided by the number of harmonics", and the limit stayed at 20.

### Known gaps that could hurt, for the owner to decide
README.md or NOTES.md names each of these. I saw each, with 1x at 1.2 unless it says otherwise.
- **A drive that loses gain while it's limited gets frozen.** That's likely of a hot drive. Under a limit of 0.85, the gain fell by 5% over 200 turns. With the gain and the limit back, it stayed `frozen`, at its best correction.
- **A hot spell can leave a healthy harmonic `unresponsive`.** With 1x frozen at 1.2 and a limit of 0.85, 2x used up its attempts on trials that had no room, and wasn't tried again until `thaw`.
- **With the drive off, a small disturbance takes the correction to the limit.** With 0.15, it reached 20, and the error was 19.85 when the drive came back.
- **A disturbance that grows from nothing by 0.021 a turn is frozen** with no correction. The error had reached 6.2 after 300 turns.
- **A wrong zero or mark goes unnoticed.** Restoring as `:kept` with the same counter still running, after it had wrapped once, gave an error of 2.4 until it was learned again. A slip of a quarter turn after the mark gave 1.7 on the next marked restore.

## 2027-01-09, second review, of 0d00905

I read all the code, and looked where that review didn't, from a separate project that isn't committed. I tried adding the package as README.md says, a stuck sensor, a wild sample at each place in a trial and a measurement, disturbances that fade or shift, a second disturbance that isn't tied to the shaft, and runs of 300,000 noisy turns. These gave no trouble: 240 runs of starts and stops through five bands, 100 runs of 300 random changes of speed and direction, 500 slow-downs of an unbalance, 400 runs near the fewest samples allowed, speed ripple within a turn, and a jittery encoder. I saw no panic. I found four bugs, and the two below are still open.

Unless an input says otherwise: harmonics [1], 1,000 counts a turn, a counter of 65,536, no band edges, limit 20, trial 0.2, and samples 10 counts and 0.001 s apart, from count 0. The error is 1.2 × cos(a) plus the correction last returned. Samples are numbered from 0.

### Bugs
**1. With `turns_per_measurement: 2`, one wild sample at angle zero is believed.**
- **Input:** With that setting, add 65,535 to the error of sample 600 alone, which falls in the trial. Run 1,000 turns, with a `thaw` halfway.
- **Right answer:** The trial is repeated, and the error dies away (rule 6 in NOTES.md). That's what happens if the wild sample is 599 or 601, or with 4 turns per measurement.
- **What it did:** It learned a response of 3,278, where the real one is 1. It ended `cancelling`, with 1.14 of the 1.2 still there.
- **Later on:** The same wild sample at 10,200, when the error has been cancelled, took the correction from 1.2 to 10.6 before it recovered. At 10,201 it moved nothing.
- **How often:** It took a sample exactly at angle zero, between a measurement's two turns, which is 1 sample in 300 here. Sampling that's triggered by the encoder has such samples. I didn't see it with 3 or 4 turns per measurement, or at 10.3 turns a second.

**2. A turn with an error that's too large to square can still be measured.** This one is minor.
- **Input:** Samples 0 to 500, with an error of 1e155 at sample 450, and 0 at the rest.
- **Right answer:** `last_turn` is `bad_error`. NOTES.md says that such a turn is skipped, and the square of 1e155 is infinite.
- **What it did:** `last_turn` was `measured`.

### Gaps that could hurt, for the owner to decide
The rules allow each of these, and the review above doesn't list them.
- **A disturbance that fades away can freeze the whole correction, which then shakes a machine that has no disturbance.** From turn 102, I took the 1.2 steadily down to 0 over 40 turns. It ended `frozen` at 1.2, with an error of 1.2 that was all its own. Fades of 15 to 50 turns froze in 59 of 100 runs, and those of up to 10 or of 60 and more in none. A disturbance of 2.0 whose timing moved by 90° over 100 turns froze too, and left 2.8. The error does rise three times, so rule 4 applies. But NOTES.md's list of what may freeze has neither case, and it says that the rule for stalls "lets a disturbance fade to nothing".
- **Coasting with the drive off takes the correction to the limit.** After 100 turns I turned the drive off, and slowed from 10 to 5 turns a second over 200 turns. The correction reached 20, and the error was 18.8 when the drive came back. README.md names this gap, but any shutdown that goes on calling `update` could meet it.
- **README.md's advice on bands leaves out the gain.** An inertia's response goes as one over the speed squared, with no shift in timing. With edges at 5 and 20, I learned at 14 turns a second, and then ran at 6 with 5.4 times the gain. It ended `frozen` with an error of 5.3, where no correction leaves 1.2.
- **A small disturbance near a harmonic can stop all learning, as a second roller would.** With 2.0 at 1x and 0.1 at 0.95x, it was still `learning` after 3,000 turns, and still making trials. With the 0.1 at random from 0.8x to 1.2x, 152 of 300 runs didn't end `cancelling`. NOTES.md says that spoiled trials are repeated without end.
- **With 2 turns per measurement, noise alone freezes a limited harmonic in time.** With a limit of 0.85 and normal noise of 0.3 on each sample, 55 of 100 runs froze within 20,000 turns. With 4 turns, none did.
