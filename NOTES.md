# Notes

## Rules that must always hold
1. Every detected pulse enters exactly one histogram bin or one rejection count.
2. Two detected pulses too close to measure are both rejected.
3. Usable and unusable time add up exactly to the number of samples received.
4. A pulse that a reset or a clipped sample could have spoiled never enters the histogram.
5. An X-ray's energy doesn't depend on the ramp beneath it, before or after a reset. When the ramp's slope changes, the baseline catches up with it at the pace that README.md gives.
6. The same specimen gives the same counts per usable second, however many pulses are rejected.
7. It makes no difference to the counts or to a line's figures how the samples are cut into pushes, when the counts are drained, or in what order the drains are added or the lines listed.
8. A line is never found if a straight background and pairs account for its counts, whatever the bin width.
9. No pulse counts toward two lines' gross, or toward both a gross and a background.
10. No drained or added counts abort an addition or a report, short of running out of memory.
11. No pulse that's past the start limit enters the histogram, and every other pulse is counted just where it would be with no limit.

In rules 4 and 5, a reset is a fall that the fast filter sees drop by `reset_threshold`, which takes 25 counts a sample with README.md's settings. A slower fall is part of the ramp.

Rule 6 is to about 1%, for lines from 0.5 to 8 keV at up to a million X-rays a second on the simulated detector, unless a false peak lands on them, a strong line is near the threshold, or the drain is too noisy for a report. Counts aren't corrected for the large X-rays that are lost to resets, for pairs that pass for one pulse, or for the ramp's effect on a line near the threshold.

Rule 8 is for the pairs that a report allows for. README.md says where a detector makes more, under Pairs.

## Other rules
These are the ones that neither SPEC.md nor README.md gives.

### Counting
- Steps that decay aren't corrected for.
- The thresholds apply to the fast filter as it is, with no baseline taken off. A ramp lowers the pulse threshold by its slope times `fast_length + rise_time - 1`.
- A stream begins as if a reset had just ended, so its first `recovery_time` is unusable. Nothing is detected until the fast filter has filled.
- A new counter rejects every pulse until its baseline is known. A larger `baseline_readings` makes the baseline less noisy, and slower to catch up.
- A pulse with several reasons for rejection is counted under the first of these: the latest reset, clipped sample or start of a stream before it, a pulse before it, whatever comes first while it waits, an unknown baseline, and the start limit.
- Ringing after a reset that crosses the threshold is detected as pulses, and rejected under `reset`, or under `clipped` if the voltage has clipped since.
- A sample that's both part of a reset and clipped counts as a reset.
- Time is judged when a pulse would be measured, which is one minimum spacing and `fast_length` after it arrives. A reset, a clipped sample or the end of the stream rejects it until then. So a pulse's unusable time may be split between two drains.
- The start limit may be any signed 16-bit value.

### Adding and reporting
- In a drain that the caller filled in, the counts needn't add up, and a negative threshold energy or pile-up time means that there's none.
- A drain can be added to itself.
- An addition is refused for the first of these: the bin widths differ, the bin counts differ, the pair times differ, or any one total would pass 2^62.
- The sample rate needn't be whole, and a line may have any two whole energies, even outside the histogram.
- If the histogram begins within the threshold energy below a window, the allowance for X-rays under the threshold takes the bins that there are.
- A report is refused for the first of these: a number out of range, no usable time, noise, the first line whose window is empty or shares a bin with an earlier one, and the first line without two full flanks.
- The numbers are checked in this order: the sample rate, the flank size, the number of lines, and the drain's bin width, bin count and pair time. The bin width and the bin count have the ranges of their settings, and the pair time has to be at least 1.
