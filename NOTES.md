# Notes

## Rules that must always hold
1. The correction that I'm given is never beyond my limit, at any angle, in any band. A new limit holds from the moment that I set it. No saved text, however it was made, takes the correction past it or crashes my program.
2. My counter wrapping around never loses or adds a turn.
3. Nothing is learned from part of a turn, or from a turn with too few samples.
4. A harmonic that keeps getting worse, or has stalled, goes back to its best earlier correction and stays there, within my limit. A lower limit never costs it that best correction.
5. What happens in one speed band never spoils what was learned in another, and a lower limit that I set takes nothing from a band that wasn't used under it.
6. On a steady machine that responds, each harmonic that I chose dies away, if the limit has room. A spell under a lower limit doesn't change that, with the response up to 45° from the learned one.
7. A harmonic that's merely limited, taking small steps, or following a gentle drift is never taken for stalled. A drift is gentle if the error stays within the trial's effect or a third of the correction's, or if the correction is shrinking.
8. A correction that left a larger error only replaces my best one if that error was smaller than my trial's effect.
9. With the same settings, and my zero kept or marked, each restored correction is the one that I saved, at the same place on the shaft. None is applied before the speed and that place are known.
10. No response is learned from a trial that made no difference to the error. That's judged from one trial, so README.md says how often chance passes for a response.
11. Importing it takes no trust and no permissions.

## Other rules
These are the ones that neither SPEC.md nor README.md gives.

### Turns and speed
- The first reading, modulo the counts in a turn, sets the angle. A sample or a mark that's exactly half the counter from the latest sample is taken as ahead of it.
- A turn runs from angle zero to angle zero. Only samples that get further around count toward its minimum.
- A turn is also skipped if two samples are twice as far apart as the minimum would be if evenly spaced, if the shaft goes back that far, if an error is NaN or infinite, or if a harmonic's size over the turn is too large to square, which is above about 1.3e154. One sample of 1e155 among 100 is therefore measured. A skipped turn is still counted.
- Each direction has its own bands, and each band starts from no correction. The slowest reaches down to zero, and the fastest has no top.
- The band is chosen from each whole turn's mean speed, and is kept until that's 2% past an edge. So after a change of speed or direction, the old correction stays for up to two turns, and a stopped shaft keeps it.
- A turn's speed is only known to a count, or to a sample if those are closer. A change within that doesn't move `speed` or spoil a trial.

### Trials and steps
- Corrections change in one jump, as the shaft passes angle zero, or at once on `thaw` or a cut. Any change but a small cut drops the measurement that's under way. The rest of that turn is waited for, and then the usual settling.
- A trial must move its harmonic by 4 times the noise, and at least about 0.5% of its size.
- A trial that's spoiled is repeated, without end, and uses up no attempt. It's spoiled by a changing disturbance or speed, by leaving the band, or if it doesn't show and one of its three measurements has 4 times the noise of another. A coarse encoder can spoil it too, if its counts beat slowly against the samples.
- The noise is never taken to be less than what rounding could add to a harmonic, or uneven samples could leak into it from the rest of the error. With 100 samples a turn, a trial has to move a steady reading by about a part in 10^14.
- An error under twice the noise isn't chased. Nor is a change that comes partway through a measurement, until the next one. That shows as noise that's 4 times what it was, and over 1% of the error.
- `remaining` is from the latest measurement in the band, so it's from before the latest step, and includes a trial while one is being made.

### The limit and cuts
- The limit is at most 1e150, and all the trials together must fit inside it. Corrections fit it if their sizes add up to no more than it, give or take a part in 10^12.
- Frozen harmonics have first call on the limit, in the order of the settings, and then trials. At a step, the rest share it so as to leave the least squared error. At a cut, they're scaled down together.
- A frozen correction is scaled down if other frozen ones leave no room for its best, but that best is remembered whole. At each step it grows back into room that no frozen harmonic holds, so a step never makes it smaller.
- `set_limit` only cuts the band in use, and none is in use while a restored canceller waits. Any other band stays as it was, in reports and saves too, and is cut to the limit then in force as it comes into use.
- A cut is small if the limit is at least 95% of what the band's sizes added up to as the measurement's settling began. The measurement then goes on, and is taken to be of the mean correction over its turns. The cut of a band that's restored, or that comes into use, always counts as large.
- A trial goes on through a cut, and is only made smaller if frozen harmonics leave it too little room. If it then doesn't show, it uses up an attempt as usual. One that's left a hundredth of its size or less never shows.
- A `limited` or `cancelling` status stays as it was until the next step, whatever limit is set or restored with.

### Worsening and the best correction
- Worsening is a rise of more than 3 times the noise plus 2%, and a fall that large clears the count. A smaller rise doesn't raise the level that the next is judged from.
- Once a step has made the error worse, staying at that height counts too, even if the error falls with a cut. So does staying at a lower one while further steps promise a fall. Only a fall to below where it was before then clears the count.
- An error that's no larger than the trial's effect is harmless, and clears the count. So is one that a changing speed explains, if it's no worse than with no correction. An error under 3 times the noise never adds to the count.
- A disturbance is allowed to grow with the square of the speed, as an unbalance does. That's believed while the error is under half the correction's effect, or when a limited harmonic's error rises by more than its step should change it.
- A rise isn't worsening if it comes of giving up some of the limit, and is at most twice what the response predicts.
- Nor is it if the step was limited or cut, and the error followed the correction as it does on a machine where a step with room would lower it. With the learned gain, that's a response up to 75° off with the default `step`, and 60° with a step of 1. It's judged from each measurement and the one before, so noise or a moving disturbance can sway it either way.
- If a large cut should raise the error, the next measurement is neither a rise nor a fall, however large, and later ones are judged from it. The same goes for the first measurement after the zero was lost.
- Noise that comes partway through a measurement and goes away again, and was over a third of the change across it, is taken for a wild sample. Worsening is then judged from the measurement before it.
- A smaller error replaces the best correction. So does a measurement, made while cancelling, whose error is smaller than the trial's effect and whose correction differs from the best by more than `trial`, in size and timing together. Later errors are compared with the new best, so with the drive off and an error that small, the best climbs with the correction.

### Stalls
- A harmonic has stalled when all of these hold for a run of steps in a row, at a steady speed in one band. Steps count as far as the limit let them go.
  - There are at least `patience` steps, and by the learned response they should together have changed the error by at least its whole size.
  - The error has changed over them, in size and timing together, by under a fifth of its size.
  - The error is more than the trial's effect, more than 3 times the noise at either end of the run, and more than a third of the expected effect of the correction that it had before those steps.
- A run's speed is steady while it stays within 2% of where it began, beyond what the encoder blurs. The run also ends if a measurement along the way breaks the second or third condition by 3 times its noise, so a wild sample doesn't end it.
- A run can start at any measurement, but only the oldest 8 that haven't ended are followed.
- A stall isn't acted on at a step that shrinks the correction, but at the next one that doesn't. Small cuts don't put it off.
- A cut isn't a step toward a stall. It ends each run that began with a larger correction than it leaves. In any other, it only takes back part of the steps.

### Saves and the mark
- The new settings apply to a restored canceller, and the limit isn't saved. Harmonics are matched by number, and bands by their direction and both edges. Any others start afresh. Under a lower limit, every band is cut at once.
- With the zero lost, a harmonic that has a response needs no trial, and a frozen one has no correction until `thaw`.
- A mark is placed the shorter way around the counter. With the zero kept, the saved mark is carried on to the next save, until I give one. With the zero lost, it's dropped.
- Any whole turn shows a restored canceller the speed, even one that's skipped. Once it has that and any mark that it needs, the correction starts at the next pass of angle zero, either way.
- While it waits, reports show the restored corrections, though none is applied. Their timings are turned when I give the mark. `thaw` and `save` work as usual.
- While the mark is awaited, each turn is reported as `waiting_for_mark`, whatever else was wrong with it. A save that's made then goes on waiting for it, even with the zero kept, since its timings are still from the zero before.
- Bad settings are reported before a bad text, and that before a missing mark. A text is refused whole. It may end with a line break or spaces.
- A text with a right checksum is still `damaged` if it holds a correction, a response, an error or a count that no canceller could have. Damage that leaves another number as its version is reported as `unknown_version`.
