# Reviews

## 2027-01-09, of 71d732e

I read all the code, and called the package from programs that aren't committed. I tried README.md's examples, known answers with 1 to 6 harmonics in both directions, tied harmonics, marked restores, moving limits with and without noise, 6,000 runaways with a cut, 3,000 runs of odd errors and times with saves in between, and a save of 1,000 harmonics in 202 bands (0.4 s there and back). I saw no panic, no correction past the limit, and no canceller's own save refused. I found three bugs.

The inputs use the settings and the machine of the ticket "Let me change the limit while it runs", unless they say otherwise: 1,000 counts a turn, a counter of 65,536, a band edge at 15, limit 20, trial 0.2, and samples 10 counts and 0.001 s apart.

### Bugs
**1. One spell under a lower limit freezes a healthy harmonic, and its error never goes away again.**
- **Input:** Harmonics [1]. The error is 1.2 × cos(a) plus the correction that was returned 15 samples earlier. Run 100 turns, and then stay at 14 counts a sample, which is in the same band and shifts the response by 22°. After 100 more turns the error is 0.00001. Set the limit to 0.85, run 100 turns, set it to 20, and run 1,000.
- **Right answer:** `limited` under the low limit, and then `cancelling` with the error near 0. The machine is steady and responds, and the limit has room (rule 6 in NOTES.md). README.md allows a shift of 45° across a band, and says that extra room is taken up.
- **What it did:** It froze 25 turns after the cut, and ended `frozen` at 0.85 with an error of 0.35. Without the cut it ends with no error.
- **How often:** With the response shifted by 20° either way, each of the limits 1.0, 0.9, 0.85 and 0.8 froze it. At 30°, each that I tried from 1.0 to 0.3 did. At 10°, none did. Restoring under the lower limit does the same. At 20° and 0.85, the measured error only went from 0.350 to 0.364 before the freeze. The finer rules in NOTES.md may count that as worsening, but README.md's nearest figure is that 0.05% freeze at up to 20°, and 5% at up to 45°.

**2. A trial that has no room can teach a response of 10^13. The harmonic is then never cancelled, is reported as `cancelling`, and `thaw` doesn't help.**
- **Input:** With harmonics [1] and an error of 1.2 × cos(a) plus the correction, run 100 turns, and then 50 with the drive off, so that 1x is frozen at 1.2. Save. Restore with harmonics [1, 2] and the zero kept, starting at a = 0, with the drive on and 0.5 × cos(2a) added. Set the limit to 0.85 before the first sample. Run 7 turns, then 5 in which that 0.5 is 0.52, and then 88. Set the limit to 20, run 1,000 turns, `thaw`, and run 1,000 more.
- **Right answer:** 2x learns nothing from a trial that was in effect never applied, and is cancelled by the end (rule 6). Without the 5 turns at 0.52, it is.
- **What it did:** 2x ended `cancelling`, with a response of 2.6e13 (it's really 1), a correction of 4e-12 and all 0.5 of its error. Saving and restoring with the zero lost keeps it that way.
- **How often:** Noise alone does it too. With a steady disturbance and normal noise of 0.05 on each sample, it happened in 2 of 3,000 runs, and in 37 with `turns_per_measurement: 2`. With the limit left at 20, it happened in none.

**3. A limit that the trials exactly fit can be refused.**
- **Input:** Harmonics [1, 2, 3], trial 0.2, and `set_limit(0.6)`. Likewise trial 0.1 and 0.3, or trial 0.7 and `3.0 * 0.7`.
- **Right answer:** Accepted, as 0.4 is for two trials of 0.2. NOTES.md says that the trials together must fit the limit, and that fitting allows a part in 10^12 for rounding.
- **What it did:** It failed with "trial must be above 0, and at most the limit divided by the number of harmonics", and the limit stayed at 20.

### Known gaps that could hurt, for the owner to decide
README.md or NOTES.md names each of these. I saw each, with 1x at 1.2 unless it says otherwise.
- **A limit that falls smoothly stops all learning and freezing.** A limit that's worked out from a temperature would do that. I lowered it by 0.0001 a turn for 1,000 turns. A runaway stayed `cancelling` with an error of 3.4, where a steady limit freezes it at 2.4. When the disturbance went away instead, the correction stayed, and made an error of 0.9 while the report said 0.197.
- **A drive that loses gain while it's limited gets frozen, and stays cut.** That's likely of a hot drive. Under a limit of 0.85, the gain fell by 5% over 200 turns. With the gain and the limit back, it stayed `frozen` with an error of 0.35.
- **A dip in the limit cuts frozen corrections for good, in every band.** I set 0.2 and then 20, with no sample in between, while in another band. A frozen 1.2 became 0.2, and left an error of 1.0. This is both open questions in NOTES.md.
- **A hot spell can leave a healthy harmonic `unresponsive`.** In bug 2 without the 5 odd turns, 2x used up its attempts on trials that had no room, and wasn't tried again until `thaw`.
- **With the drive off, a small disturbance takes the correction to the limit.** With 0.15, it reached 20, and the error was 19.85 when the drive came back.
- **A disturbance that grows from nothing by 0.021 a turn is frozen** with no correction. The error had reached 6.2 after 300 turns.
- **A wrong zero or mark goes unnoticed.** Restoring as `:kept` with the same counter still running, after it had wrapped once, gave an error of 2.4 until it was learned again. A slip of a quarter turn after the mark gave 1.7 on the next marked restore.
