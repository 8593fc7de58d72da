# Notes

## Open questions
- The spec has the user pass the angle and the error, but speed bands need time too. So each sample also says how long it has been since the last one.
- What if the limit has no room for a harmonic's best earlier correction? The limit wins.

## Rules that must always hold
1. The correction that I'm given is never beyond my limit, at any angle.
2. My counter wrapping around never loses or adds a turn.
3. Nothing is learned from part of a turn, or from a turn with too few samples.
4. A harmonic that keeps getting worse goes back to its best earlier correction, and stays there.
5. What's learned at one speed is never used or spoiled in another speed band.
6. On a steady machine that responds, each harmonic that I chose dies away, if the limit has room.
