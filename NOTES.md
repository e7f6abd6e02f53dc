# Notes

## Rules that must always hold
1. Every detected pulse enters exactly one histogram bin or one rejection count.
2. Two detected pulses too close to measure are both rejected.
3. Usable and unusable time add up exactly to the number of samples received.
4. A pulse that a reset or a clipped sample could have spoiled never enters the histogram.
5. An X-ray's energy doesn't depend on the ramp beneath it, before or after a reset. When the ramp's slope changes, the baseline catches up with it at the pace that README.md gives.
6. The same specimen gives the same counts per usable second, however many pulses are rejected.
7. It makes no difference to the counts or to a line's figures how the samples are cut into pushes, when the counts are drained, or in what order the drains are added or the lines listed.
8. A line is never found if a straight background and pairs account for its counts, whatever the bin width.
9. No pulse counts toward two lines' gross, or toward both a gross and a background.
10. No drained or added counts abort an addition or a report, short of running out of memory.
11. No pulse that's past the start limit enters the histogram, and every other pulse is counted just where it would be with no limit.

## Other rules
### Counting
- Samples are signed 16-bit, at a steady rate, from a preamplifier whose voltage ramps one way and is reset the other way. Steps that decay aren't corrected for.
- A sample is usable if an X-ray that was due to be measured on it would have been. So it's unusable if that X-ray would have been past the start limit, which keeps rule 6 true.
- In rules 4 and 5, a reset is a fall that the fast filter sees drop by `reset_threshold`, which takes 25 counts a sample with README.md's settings. It may have begun on any sample that the filter was then looking at. A slower fall is part of the ramp, so it's the caller's job to set the threshold well below what a reset does.
- Pulses are still measured while the baseline catches up with a new slope. The caller chooses between that pace and noise with `baseline_readings`.
- Rule 6 is to about 1%, for lines from 0.5 to 8 keV at up to a million X-rays a second on the simulated detector, unless a false peak lands on them, or a strong line is near the threshold. Counts aren't corrected for the large X-rays that are lost to resets, which a start limit can avoid, for pairs that pass for one pulse, or for the ramp's effect on a line near the threshold.
- A bad `polarity` aborts the program, as any bad enum from C does, unless the call is inside `xray_TRY`.
- A pulse that's being measured when a drain comes goes into the next drain, both as detected and as a bin or a rejection, so that each drain adds up by itself.
- A pulse with several reasons for rejection is counted under the first of these: the latest reset, clipped sample or start of a stream before it, a pulse before it, whatever comes first while it waits, an unknown baseline, and the start limit.
- Ringing after a reset that crosses the threshold is detected as pulses, and rejected under `reset`, or under `clipped` if the voltage has clipped since.
- A sample that's both part of a reset and clipped counts as a reset.
- A stream begins as if a reset had just ended, so its first `recovery_time` is unusable. Nothing is detected until the fast filter has filled.
- A new counter rejects every pulse until its baseline is known. The baseline is kept through drains and from one stream to the next.
- The thresholds apply to the fast filter as it is, with no baseline taken off. A ramp lowers the pulse threshold by its slope times `fast_length + rise_time - 1`.
- Time is judged when a pulse would be measured, which is one minimum spacing and `fast_length` after it arrives. A reset, a clipped sample or the end of the stream rejects it until then. So a pulse's unusable time may be split between two drains.

### The start limit
- It's optional, and may be any signed 16-bit value. A caller that leaves it out has no limit.
- A pulse's starting voltage is the one sample `fast_length + rise_time - 1` before the one on which it's detected. The pulse is past the limit if that's above the limit, or below it with falling polarity. An equal one isn't, and where the step ends makes no difference.
- Such a pulse is counted as `past_limit` if it would otherwise have entered a bin, or been below or above range. It still piles up with its neighbors.
- The baseline is still read while the voltage is past the limit, as rule 11 needs.

### Adding drains
- A drain carries its pair time, which is `2 * (fast_length + rise_time) - 3` samples.
- It also carries its threshold energy, which is `pulse_threshold * micro_ev_per_count` millionths of an eV, and its pile-up time, which is `slow_length - fast_length` samples. In a drain that the caller filled in, 0 or less for either means that there's none.
- Adding two drains sums every count, samples included, into a new drain. Neither is changed, so a drain can be added to itself. Their start limits may differ. So may their threshold energies, and the sum has the higher, and their pile-up times, and it has the shorter. If only one has either, the sum has that one's.
- It's refused for the first of these: their bin widths differ, their bin counts differ, their pair times differ, or any one total would pass 2^62.

### Reporting lines
- A report takes a drain, a sample rate from 1 to 10^10 a second, which needn't be whole, a flank size from 1 to 1,024 bins, and 1 to 128 lines. It changes nothing, and answers in the order given.
- A line's window is the bins that start at or above its first energy, and below its second. Any two whole energies may be given, even outside the histogram. Its flanks are the nearest bins on each side, a flank size of each, that are in no listed line's window.
- The background is the straight line through each flank's mean bin number and mean count, summed over the window.
- A pair from bins i and j may land in bin i + j or the next. A line's pairs are all those that may land in its window, less a level background of those that must land in its emptier flank, or 0 if that's negative. An allowance for X-rays under the threshold is then added. Pairs isn't taken off the net or the rate.
- The allowance for X-rays under the threshold takes the bins just below the window that span the threshold energy, rounded up to whole bins, whether or not they're in another window. It's their counts, times the histogram's total, times the pair time, over the busy samples. If the histogram begins sooner, it takes the bins that there are.
- The pair spectrum is also times the pair time, over the busy samples. They're the usable samples, or if it's less, 2WM / ln(1 + P / (M + L)), rounded down, and at least 1. W is the pile-up time, M counts the pulses in a bin or below or above range, P those that piled up, and L those past the limit. With no pile-ups or no pile-up time, they're the usable samples.
- Rule 8 is for the pairs that those allow for. README.md says where a detector makes more, under Pairs.
- A line is found if its net less pairs is more than three errors, else doubtful if its net is, else not found. That's decided before any rounding, but for that of the busy samples. A figure may be off by a billionth of the largest term in it.
- A report is refused for the first of these: a number out of range, no usable time, noise, the first line whose window is empty or shares a bin with an earlier one, and the first line without two full flanks. Lines are numbered from 0, as in C.
- It's refused for noise if the count below range, times the pair time, times 500, is more than the usable samples. Such a drain can still be drained and added, and isn't held to rule 6.
- The numbers are checked in this order: the sample rate, the flank size, the number of lines, and the drain's bin width, bin count and pair time. The bin width and the bin count have the ranges of their settings, and the pair time has to be at least 1.
- In a drain that the caller filled in, the counts needn't add up. But one that's negative or over 2^62 aborts either call, as a bad `polarity` does.
