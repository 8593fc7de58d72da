# Reviews

## 2027-01-09, of 71d732e

I read all the code, and called the package from programs that aren't committed. I tried README.md's examples, known answers with 1 to 6 harmonics in both directions, tied harmonics, marked restores, moving limits with and without noise, 6,000 runaways with a cut, 3,000 runs of odd errors and times with saves in between, and a save of 1,000 harmonics in 202 bands (0.4 s there and back). I saw no panic, no correction past the limit, and no canceller's own save refused. I found three bugs.

The inputs use the settings and the machine of the ticket "Let me change the limit while it runs", unless they say otherwise: 1,000 counts a turn, a counter of 65,536, a band edge at 15, limit 20, trial 0.2, and samples 10 counts and 0.001 s apart.

### Bugs
**1. One spell under a lower limit freezes a healthy harmonic, and its error never goes away again.**
- **Input:** Harmonics [1]. The error is 1.2 × cos(a) plus the correction that was returned 15 samples earlier. Run 100 turns, and then stay at 14 counts a sample, which is in the same band and shifts the response by 22°. After 100 more turns the error is 0.00001. Set the limit to 0.85, run 100 turns, set it to 20, and run 1,000.
- **Right answer:** `limited` under the low limit, and then `cancelling` with the error near 0. The machine is steady and responds, and the limit has room (rule 6 in NOTES.md). README.md allows a shift of 45° across a band, and says that extra room is taken up.
- **What it did:** It froze 25 turns after the cut, and ended `frozen` at 0.85 with an error of 0.35. Without the cut it ends with no error.
- **How often:** With the response shifted by 20° either way, each of the limits 1.0, 0.9, 0.85 and 0.8 froze it. At 30°, each that I tried from 1.0 to 0.3 did. At 10°, none did. Restoring under the lower limit does the same. At 20° and 0.85, the measured error only went from 0.350 to 0.364 before the freeze. The finer rules in NOTES.md may count that as worsening, but README.md's nearest figure is that 0.05% freeze at up to 20°, and 5% at up to 45°.

**2. A trial that has no room can teach a response of 10^13. The harmonic is then never cancelled, is reported as `cancelling`, and `thaw` doesn't help.**
- **Input:** With harmonics [1] and an error of 1.2 × cos(a) plus the correction, run 100 turns, and then 50 with the drive off, so that 1x is frozen at 1.2. Save. Restore with harmonics [1, 2] and the zero kept, starting at a = 0, with the drive on and 0.5 × cos(2a) added. Set the limit to 0.85 before the first sample. Run 7 turns, then 5 in which that 0.5 is 0.52, and then 88. Set the limit to 20, run 1,000 turns, `thaw`, and run 1,000 more.
- **Right answer:** 2x learns nothing from a trial that was in effect never applied, and is cancelled by the end (rule 6). Without the 5 turns at 0.52, it is.
- **What it did:** 2x ended `cancelling`, with a response of 2.6e13 (it's really 1), a correction of 4e-12 and all 0.5 of its error. Saving and restoring with the zero lost keeps it that way.
- **How often:** Noise alone does it too. With a steady disturbance and normal noise of 0.05 on each sample, it happened in 2 of 3,000 runs, and in 37 with `turns_per_measurement: 2`. With the limit left at 20, it happened in none.

**3. A limit that the trials exactly fit can be refused.**
- **Input:** Harmonics [1, 2, 3], trial 0.2, and `set_limit(0.6)`. Likewise trial 0.1 and 0.3, or trial 0.7 and `3.0 * 0.7`.
- **Right answer:** Accepted, as 0.4 is for two trials of 0.2. NOTES.md says that the trials together must fit the limit, and that fitting allows a part in 10^12 for rounding.
- **What it did:** It failed with "trial must be above 0, and at most the limit divided by the number of harmonics", and the limit stayed at 20.

### Known gaps that could hurt, for the owner to decide
README.md or NOTES.md names each of these. I saw each, with 1x at 1.2 unless it says otherwise.
- **A limit that falls smoothly stops all learning and freezing.** A limit that's worked out from a temperature would do that. I lowered it by 0.0001 a turn for 1,000 turns. A runaway stayed `cancelling` with an error of 3.4, where a steady limit freezes it at 2.4. When the disturbance went away instead, the correction stayed, and made an error of 0.9 while the report said 0.197.
- **A drive that loses gain while it's limited gets frozen, and stays cut.** That's likely of a hot drive. Under a limit of 0.85, the gain fell by 5% over 200 turns. With the gain and the limit back, it stayed `frozen` with an error of 0.35.
- **A dip in the limit cuts frozen corrections for good, in every band.** I set 0.2 and then 20, with no sample in between, while in another band. A frozen 1.2 became 0.2, and left an error of 1.0. This is both open questions in NOTES.md.
- **A hot spell can leave a healthy harmonic `unresponsive`.** In bug 2 without the 5 odd turns, 2x used up its attempts on trials that had no room, and wasn't tried again until `thaw`.
- **With the drive off, a small disturbance takes the correction to the limit.** With 0.15, it reached 20, and the error was 19.85 when the drive came back.
- **A disturbance that grows from nothing by 0.021 a turn is frozen** with no correction. The error had reached 6.2 after 300 turns.
- **A wrong zero or mark goes unnoticed.** Restoring as `:kept` with the same counter still running, after it had wrapped once, gave an error of 2.4 until it was learned again. A slip of a quarter turn after the mark gave 1.7 on the next marked restore.

## 2027-01-09, second review, of 0d00905

The code hasn't changed since the review above, so its three bugs stand. I read all the code, and looked where that review didn't, from a separate project that isn't committed. I tried adding the package as README.md says, a stuck sensor, a wild sample at each place in a trial and a measurement, disturbances that fade or shift, a second disturbance that isn't tied to the shaft, and runs of 300,000 noisy turns. These gave no trouble: 240 runs of starts and stops through five bands, 100 runs of 300 random changes of speed and direction, 500 slow-downs of an unbalance, 400 runs near the fewest samples allowed, speed ripple within a turn, and a jittery encoder. I saw no panic. I found four bugs.

Unless an input says otherwise: harmonics [1], 1,000 counts a turn, a counter of 65,536, no band edges, limit 20, trial 0.2, and samples 10 counts and 0.001 s apart, from count 0. The error is 1.2 × cos(a) plus the correction last returned. Samples are numbered from 0.

### Bugs
**1. A program that adds the package as README.md says doesn't compile.**
- **Input:** In a new project, run `stet add PATH/TO/THIS/FOLDER local/onceperturn`. Put README.md's first example in main.stet, and run `stet run main.stet`.
- **Right answer:** It prints `1x: cancelling, 0.000 left`, and the same for `2x`. SPEC.md asks for a package that other programs import, and README.md gives no other step.
- **What it did:** `stet add` exited with 3, and said "NOT TRUSTED: `local/onceperturn` works only if it's trusted". The example then failed with `package-declares`: "A package can't create, return, store or capture a `Literal`". It only runs once the user marks the package `trusted`, which gives it all of their program's rights.
- **Since when:** The same steps work at the commit before 2643a50, with no rights granted, and fail from 2643a50 on. So an existing user's build breaks on updating. The gate passes all the same.

**2. A sensor that's stuck at a constant reading can teach a response of 10^-17, and the correction then climbs toward the limit.**
- **Input:** The error is exactly 2048 at every sample, as from an unplugged or saturated converter. Sample n has the count n × 103 / 10, rounded down, which is 10.3 turns a second. Run 3,000 turns. Then let the sensor work, still with its offset of 2048, and run 500 more.
- **Right answer:** `unresponsive` after three trials, with no correction ever above 0.2. NOTES.md says that a constant offset is ignored, and the trials made no difference at all. A reading of 0 gives that answer, and so does 2048 at 10 turns a second.
- **What it did:** It reported `cancelling`, with a response of 8e-18 and no error left, while the correction climbed to 3.3. In 10,000 turns it climbed to 11.0. Once the sensor worked, the correction went up to 15.8, and then froze at 3.2. That left an error of 4.4, where no correction leaves 1.2. At 7.76 turns a second it never froze, and ended `limited` with an error of 5.5.
- **How often:** It learned a response in 27 of 2,000 runs, at random speeds from 3 to 14 with readings of -1, 1, 3.3, 5, 2048 or 4095. Three of those took the correction past 16 within 1,000 turns. A sensor that stuck after the response had been learned did no harm in 300 runs.

**3. With `turns_per_measurement: 2`, one wild sample at angle zero is believed.**
- **Input:** With that setting, add 65,535 to the error of sample 600 alone, which falls in the trial. Run 1,000 turns, with a `thaw` halfway.
- **Right answer:** The trial is repeated, and the error dies away (rule 6 in NOTES.md). That's what happens if the wild sample is 599 or 601, or with 4 turns per measurement.
- **What it did:** It learned a response of 3,278, where the real one is 1. It ended `cancelling`, with 1.14 of the 1.2 still there.
- **Later on:** The same wild sample at 10,200, when the error has been cancelled, took the correction from 1.2 to 10.6 before it recovered. At 10,201 it moved nothing.
- **How often:** It took a sample exactly at angle zero, between a measurement's two turns, which is 1 sample in 300 here. Sampling that's triggered by the encoder has such samples. I didn't see it with 3 or 4 turns per measurement, or at 10.3 turns a second.

**4. A turn with an error that's too large to square can still be measured.** This one is minor.
- **Input:** Samples 0 to 500, with an error of 1e155 at sample 450, and 0 at the rest.
- **Right answer:** `last_turn` is `bad_error`. NOTES.md says that such a turn is skipped, and the square of 1e155 is infinite.
- **What it did:** `last_turn` was `measured`.

### Gaps that could hurt, for the owner to decide
The rules allow each of these, and the review above doesn't list them.
- **A disturbance that fades away can freeze the whole correction, which then shakes a machine that has no disturbance.** From turn 102, I took the 1.2 steadily down to 0 over 40 turns. It ended `frozen` at 1.2, with an error of 1.2 that was all its own. Fades of 15 to 50 turns froze in 59 of 100 runs, and those of up to 10 or of 60 and more in none. A disturbance of 2.0 whose timing moved by 90° over 100 turns froze too, and left 2.8. The error does rise three times, so rule 4 applies. But NOTES.md's list of what may freeze has neither case, and it says that the rule for stalls "lets a disturbance fade to nothing".
- **Coasting with the drive off takes the correction to the limit.** After 100 turns I turned the drive off, and slowed from 10 to 5 turns a second over 200 turns. The correction reached 20, and the error was 18.8 when the drive came back. README.md names this gap, but any shutdown that goes on calling `update` could meet it.
- **README.md's advice on bands leaves out the gain.** An inertia's response goes as one over the speed squared, with no shift in timing. With edges at 5 and 20, I learned at 14 turns a second, and then ran at 6 with 5.4 times the gain. It ended `frozen` with an error of 5.3, where no correction leaves 1.2.
- **A small disturbance near a harmonic can stop all learning, as a second roller would.** With 2.0 at 1x and 0.1 at 0.95x, it was still `learning` after 3,000 turns, and still making trials. With the 0.1 at random from 0.8x to 1.2x, 152 of 300 runs didn't end `cancelling`. NOTES.md says that spoiled trials are repeated without end.
- **With 2 turns per measurement, noise alone freezes a limited harmonic in time.** With a limit of 0.85 and normal noise of 0.3 on each sample, 55 of 100 runs froze within 20,000 turns. With 4 turns, none did.
