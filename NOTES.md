# Notes

## Open questions about the spec
- **What does the digitizer deliver?** The spec doesn't say. We take signed 16-bit samples at a steady rate, from a preamplifier whose voltage ramps one way and is reset the other way. A preamplifier whose steps decay needs a correction that isn't here.
- **What is usable time?** We count a sample as usable if an X-ray that was due to be measured on it would have been. That's the definition that makes counts per usable second independent of the count rate.
- **How slow may a reset be?** In rules 4 and 5, a reset is a fall that the fast filter sees drop by `reset_threshold`, which takes 25 counts a sample with README.md's settings. It may have begun on any sample that the filter was then looking at. A slower fall is taken for part of the ramp, and an X-ray on top of one that only just qualifies can hide it for some samples. We leave it to the caller to set the threshold well below what a reset does.
- **How quickly must the baseline follow a change in the ramp's slope?** Rule 5 is exact on a steady slope, but a baseline that averages out noise can't also follow a change at once. We keep measuring while it catches up, at the pace that README.md gives, and the caller chooses between the two with `baseline_readings`. Rejecting those pulses instead would need a setting for how far a reading may stray.
- **How closely must runs at different rates agree?** Rule 6 holds to about 1% for lines from 0.5 to 8 keV at up to a million X-rays a second on the simulated detector, unless a false peak lands on them. README.md gives three things that we don't correct, and removing each takes a new setting or filter. Large X-rays are lost to the resets that they set off, which counting the top of the ramp as unusable would stop. Close pairs make false peaks, which a test of each pulse's shape would reduce. And a line near the threshold depends on the ramp, which taking the baseline off the fast filter would stop.
- **Should a bad `polarity` abort the program?** It does, as any bad enum from C does, unless the call is inside `xray_TRY`. Taking it as a plain number would let it be refused like the other settings, but would lose its type in the header.
- **Where does a pulse go if a drain comes while it's being measured?** Into the next drain, both as detected and as a bin or a rejection, so that each drain adds up by itself.

## Rules that must always hold
1. Every detected pulse enters exactly one histogram bin or one rejection count.
2. Two detected pulses too close to measure are both rejected.
3. Usable and unusable time add up exactly to the number of samples received.
4. A pulse that a reset or a clipped sample could have spoiled never enters the histogram.
5. An X-ray's energy doesn't depend on the ramp beneath it, before or after a reset. When the ramp's slope changes, the baseline catches up with it at the pace that README.md gives.
6. The same specimen gives the same counts per usable second, however many pulses are rejected.
7. It makes no difference how the samples are cut into pushes, or when the counts are drained.

## Other rules
- A pulse with several reasons for rejection is counted under the first of these: the latest reset, clipped sample or start of a stream before it, a pulse before it, whatever comes first while it waits, and an unknown baseline.
- Ringing after a reset that crosses the threshold is detected as pulses, and rejected under `reset`, or under `clipped` if the voltage has clipped since.
- A sample that's both part of a reset and clipped counts as a reset.
- A stream begins as if a reset had just ended, so its first `recovery_time` is unusable. Nothing is detected until the fast filter has filled.
- A new counter rejects every pulse until its baseline is known. The baseline is kept through drains and from one stream to the next.
- The thresholds apply to the fast filter as it is, with no baseline taken off. A ramp lowers the pulse threshold by its slope times `fast_length + rise_time - 1`.
- Time is judged when a pulse would be measured, which is one minimum spacing and `fast_length` after it arrives. A reset, a clipped sample or the end of the stream rejects it until then. So a pulse's unusable time may be split between two drains.
