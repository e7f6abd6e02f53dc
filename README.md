# X-ray Pulse Counter

This library tells you which elements are in a specimen, from the X-rays that it gives off. Your C program passes it the raw samples of an X-ray detector, and it counts them into an energy spectrum. A report then says which of the elements' lines that you list are really there. It's written in Stet, and builds as a C archive with a header.

Each X-ray appears as a small step in the detector's voltage, which ramps one way until it's reset. A fast filter finds each step, which is then called a *pulse*. A slow filter measures it against a baseline that carries on through resets. Pulses that overlap are rejected, and the time that was lost is counted, so runs at different count rates can be compared.

The bookkeeping is [proved](#whats-proved): every detected pulse is counted exactly once, pulses that are too close are rejected, usable and unusable time add up, and each verdict follows from its line's exact figures. That rates are true, and that a found line is real, is [only tested](#whats-only-tested), and only on a simulated detector. Read [the limits](#limits) before you rely on a verdict.

## A first run
You need `stet` and a C compiler, but no detector, since the example simulates one. It counts an aluminium pad that has a trace of chlorine and no silver, and reports on those three elements. Run these commands in this folder.

```sh
stet release xray.stet --lib c -o out
cc -O2 -iquote out hosts/c/example.c hosts/c/detector.c out/libxray.a -lm -o out/example
out/example
```

The first command checks the proofs and builds the library. The last prints this:

```text
180082 pulses, of which 33287 piled up, and 1.589 usable seconds
Al: 79463 +- 224 a second, with a net of 126265 and pairs of 0: found
Cl: 516 +- 18 a second, with a net of 820 and pairs of 4: found
Ag: 637 +- 20 a second, with a net of 1013 and pairs of 4746: doubtful
```

A line's *net* is its counts above the background. Its *pairs* is how much of that could be two X-rays that arrived together and passed for one. The peak at silver's energy is larger than the chlorine, but it's only pairs of aluminium X-rays, so the report calls it doubtful.

Here is the whole of hosts/c/example.c.

```c
// Counts two seconds of an aluminium pad, and asks whether it has chlorine or silver on it.
#include <stdio.h>

#include "detector.h"
#include "xray.h"

int main(void) {
  // The simulated detector stands in for your digitizer. Each line is in eV and X-rays a second.
  const Line pad[] = {{"O", 525, 10000}, {"Al", 1487, 80000}, {"Cl", 2622, 500}};
  Detector detector = {.lines = pad, .line_count = 3, .beam = 1, .leakage = 0.1};
  const double sample_rate = 40e6;

  // Make a counter.
  xray_Settings settings = {
    .polarity = xray_Polarity_rising,
    .rise_time = 5, .fast_length = 4, .slow_length = 40, .recovery_time = 80,  // Samples
    .pulse_threshold = 50, .reset_threshold = 200,                             // Counts
    .clip_low = INT16_MIN, .clip_high = INT16_MAX,
    .baseline_readings = 256,
    .micro_ev_per_count = 5000000, .ev_per_bin = 10, .bin_count = 2048,
  };
  xray_CounterOrBadSetting made = xray_Counter_new(&settings);
  if (made.kind == xray_CounterOrBadSetting_failed) {
    xray_Str message = xray_BadSetting_message(made.failed);
    fprintf(stderr, "%.*s\n", (int)message.size, message.data);
    return 1;
  }

  // Push the samples, end the stream, and drain the counts.
  int16_t samples[4000];
  for (int pushed = 0; pushed < 2 * sample_rate; pushed += 4000) {
    detector_read(&detector, samples, 4000);
    xray_Counter_push(&made.ok, (xray_I16Slice){samples, 4000});
  }
  xray_Counter_end_stream(&made.ok);
  xray_Spectrum drain = xray_Counter_drain(&made.ok);
  xray_drop_Counter(&made.ok);
  printf("%lld pulses, of which %lld piled up, and %.3f usable seconds\n", (long long)drain.detected,
         (long long)drain.rejected.pile_up, drain.usable_samples / sample_rate);

  // Report on three lines, each with its background from 8 bins on either side.
  const char *names[] = {"Al", "Cl", "Ag"}, *verdicts[] = {"not found", "doubtful", "found"};
  const xray_Line lines[] = {{1377, 1597}, {2512, 2732}, {2874, 3094}};  // eV
  xray_FindingListOrRefusal report = xray_report(&drain, sample_rate, 8, (xray_LineSlice){lines, 3});
  xray_drop_Spectrum(&drain);
  if (report.kind == xray_FindingListOrRefusal_failed) {
    xray_Text message = xray_Refusal_message(&report.failed);
    fprintf(stderr, "%.*s\n", (int)message.size, message.data);
    xray_drop_Text(&message);
    return 1;
  }

  for (size_t i = 0; i < report.ok.size; i++) {
    xray_Finding line = report.ok.data[i];
    printf("%s: %.0f +- %.0f a second, with a net of %.0f and pairs of %.0f: %s\n", names[i],
           line.rate, line.rate_error, line.net, line.pairs, verdicts[line.verdict]);
  }
  xray_drop_FindingList(&report.ok);
}
```

For a longer example, build hosts/c/demo.c in the same way. It has the same settings, counts a steel part with a weak beam and a strong one, and draws both spectra.

## Count your own detector
Replace `detector_read` with your digitizer, and leave hosts/c/detector.c out of the build. The samples have to be signed 16-bit, at a steady rate. out/xray.h describes each setting and each reason for rejection.

- **Push** any number of samples at a time. Use each counter from one thread at a time.
- **Drain** whenever you like. A *drain* holds what has been counted since the last one, and drains can be added up. `drain.bins.data[i]` counts the pulses from `i * ev_per_bin` eV up to the next bin.
- **End the stream** at the end of a run, and whenever the digitizer drops samples. Otherwise the jump could pass for an X-ray.
- **Compare runs** by their counts per usable second. A drain's usable seconds are its `usable_samples` over your sample rate.

The *minimum spacing* is `slow_length + fast_length + 2 * rise_time - 3` samples, and two pulses are *too close* if they're detected less than that apart. So a longer slow filter gives sharper peaks and more pile-up. Be generous with `rise_time`, since a large step that takes longer can be rejected as two.

One core of a recent Xeon counts 500 to 1,000 million samples a second, at up to a million X-rays a second. A start limit takes about a tenth off that. hosts/c/speed.c measures both, and is built as the example is.

### Give up the top of the ramp
An X-ray that sets off a reset is lost, and a large one is likelier to, so a specimen's make-up reads wrong. The *start limit* gives up the top of the ramp, where only small X-rays survive. There's no limit if your initializer leaves it out.

```c
settings.start_limit = (xray_I16OrNone){.is_some = true, .value = 26000};
```

**Choose a limit that's short of where the reset begins, by more than the step of the largest X-ray that you want to compare.** The simulated detector resets at 30,000 counts, and molybdenum's 17,480 eV is a step of 3,496, so 26,000 will do. Molybdenum then reads level with aluminium, where it was 5% low, and that costs 7% of the usable time.

Leave more room if the digitizer clips before the reset, or if the ramp climbs far while a pulse is being measured. With 26,000, molybdenum is still 4% low if `clip_high` is 27,000, and 3% low with a `slow_length` of 1,000 on a ramp of 2 counts a sample. Limits of 23,000 and 22,000 cure those.

- A pulse's *starting voltage* is the one sample `fast_length + rise_time - 1` before the one on which it's detected. The pulse is *past the limit* if that's above the limit, or below it with falling polarity. Where the step ends makes no difference.
- Such a pulse is counted in `rejected.past_limit`, unless it would have been rejected without being measured, and then it keeps that reason.
- Time is unusable when a pulse would have been past the limit. So counts per usable second are still rates, and runs with different limits can be compared and added.

## Add drains
`xray_Spectrum_plus(&first, &second)` makes a new drain with the sum of each count, and leaves the two as they were. So to keep a running total, drop the old total and keep the new one. The result has a `kind`, and then an `ok` or a `failed`, as those in the example do. It's refused if their bin widths, bin counts or pair times differ, or a total would pass 2^62, and `xray_BadSum_message` says which.

A drain carries three things besides its counts and its bin width:

| Field | What it is | In a sum |
|-|-|-|
| `pair_time` | The *pair time*, which is `2 * (fast_length + rise_time) - 3` samples | The same in both |
| `threshold_micro_ev` | The *threshold energy*, which is `pulse_threshold * micro_ev_per_count` millionths of an eV | The higher |
| `pile_up_time` | The *pile-up time*, which is `slow_length - fast_length` samples | The shorter |

If you fill in a drain yourself, you may leave either of the last two at 0. It then goes without the rule that needs it, under [Pairs](#pairs), and a sum takes the other drain's.

## Report on lines
`xray_report` takes a drain, a sample rate from 1 to 10^10 a second, a `flank_size` from 1 to 1,024 bins, and 1 to 128 lines in any order. It answers in the order given. A line's *window* is the bins that start at or above its first energy, and below its second. Its two *flanks* are the nearest `flank_size` bins on each side that are in no listed window.

| Figure | What it is |
|-|-|
| `gross` | The window's counts |
| `background` | The straight line through each flank's mean bin number and mean count, summed over the window. That's aA + bB, where A and B are the flanks' counts |
| `net` | The gross less the background, which may be negative |
| `error` | The square root of gross + a²A + b²B |
| `rate`, `rate_error` | The net and the error per usable second |
| `pairs` | How much of the net could be two X-rays that passed for one, as [below](#pairs). It's only an allowance, so it isn't taken off the net or the rate |
| `verdict` | *Found* if the net less the pairs is more than three errors, else *doubtful* if the net is, else *not found* |

**A weaker beam settles a doubtful line.** With half the beam for twice the usable time, a real line has the same net, and pairs make half as much. Report on the weak run by itself, since a sum still has the strong run's pairs.

A report is refused if a number is out of range, there's no usable time, there's too much noise, a window is empty or shares a bin, or a line lacks two full flanks. The refusal gives the reason, and the line's position from 0. The slowest report, of 128 lines in 2^20 bins, takes about 3 seconds.

## Limits

### Backgrounds and neighbors
- A curved background biases the net, and **that can make an absent line found.** A weaker beam doesn't cure it, since the background keeps its shape. Nearer flanks lessen it, so keep `flank_size` small where the background curves. For example, if bin k of 400 holds 200,000 - 5(k - 200)², that's a smooth hump with no line on it. In bins of 10 eV, the line from 1,700 to 2,310 eV is found there, with a net of 723,917.5 if the flanks have 40 bins, and 227,987.5 if they have 4.
- An unlisted peak in a flank biases the net too. So list the neighbors of a line that you care about, and make each window wide enough for its peak's tails. An unlisted neighbor can hide a real line: 300 X-rays a second of phosphorus beside 80,000 of silicon is not found, with a net far below zero. It's doubtful once silicon is listed too.
- Overlapping lines aren't separated. Whatever is in a window counts toward its line.

### Pairs
Bin k of the *pair spectrum* is the sum of bin i's count times bin j's, over every ordered i and j with i + j = k. A line's `pairs` is the sum of two parts, times the pair time, over the *busy samples*. The figures here are from the simulated detector, with the example's settings unless they say otherwise.

**The first part is for two X-rays that the histogram shows.** An energy may be anywhere in its bin, so a pair may land in its bin of the pair spectrum or the next. Take all the pairs that may land in the window, less a level background of those that must land in the emptier flank, or 0 if that's negative. That background is the flank's pairs, times the window's bins, over `flank_size`.
- That holds for any bin width, but wide bins and narrow flanks allow more, so a real line beside a peak of pairs may need narrower bins.
- It takes a pair to have the sum of its two energies. Some read lower, and nothing is added for any that land well below their peak.

**The second part is for X-rays under the threshold,** which can lift a pulse into the window. Take the bins just below the window that span the threshold energy, rounded up to whole bins, whether or not they're in another window. Multiply their counts by the histogram's total.
- So a real trace just above a strong line may need a weaker beam.
- It takes those X-rays to be no more than the histogram's total, and the counts can't show if they're more. Then **an absent element can still be found,** however weak the beam. With a `pulse_threshold` of 60, which most of carbon's X-rays are under, oxygen is found on pure carbon. With 100, silicon is found on 5,000 a second of aluminium and 20,000 of carbon. So keep the threshold below any strong line.
- A long slow filter takes in more of them than the pair time allows for. On pure carbon, oxygen is doubtful with a `slow_length` of 200, and found with 400.

**The busy samples keep a weak run from hiding a strong one's pairs.** A weak run adds usable time, but hardly any pile-ups. So the busy samples are how long the measured pulses would take to come at the rate that the pile-ups show, or the usable samples if that's less. That time is 2WM / ln(1 + P / (M + L)), rounded down, and at least 1. W is the pile-up time, M counts the pulses in a bin or below or above range, P those that piled up, and L those past the limit. With no pile-ups or no pile-up time, the busy samples are the usable samples. Rates always go by the usable samples.
- It's for runs on one specimen. A long weak run on another still hides pairs: silver is found on the example's pad, once 60 seconds of iron at 5,000 a second is added to its 2. A weak run with a lower start limit than the strong one's also takes something off the allowance.
- It errs on the high side, even for a steady beam. That adds about 30% to the pad's pairs. It adds more if the slow filter is barely longer than the fast one (160% with a `slow_length` of 10), or if a sum's runs had very different slow filters.

### Noise
Noise that reaches the threshold sets off pulses, and makes rates read high. Many of those pulses are below range. So a report is refused if the count below range, times the pair time, times 500, is more than the usable samples. Raise `pulse_threshold`, and count again. A steep ramp brings the noise closer to the threshold, so the example's 50 is too low for 3 counts a sample.
- Such a drain can still be drained and added, but its counts per usable second aren't true rates.
- A report that's only just accepted may read about 1% high.
- The check goes by the drain's totals. So a long quiet run can hide a noisy one that's added to it, and anything else that puts pulses below range counts as noise.

### What it can't see
- Two X-rays that begin fewer than `2 * (fast_length + rise_time) - 3` samples apart (15 in the example) may be detected as one, with up to the sum of their energies. With a million X-rays a second in one line, that makes a false peak at twice its energy, which is 4% of its size for iron and 18% for oxygen. The hidden X-ray can also make the next pulse read high.
- An X-ray below `pulse_threshold` counts as part of the ramp, and a steeper ramp lifts more of them over it. So keep the threshold well below any line that you compare. With the example's 250 eV, carbon at 277 eV loses 10% of its counts at 0.1 counts a sample, and under 1% at 2.
- A strong line near the threshold makes other lines read low at high rates. With as much carbon as silicon, the silicon is right at 30,000 X-rays a second, 4% low at 300,000 and 11% low at a million.
- A fall of less than `reset_threshold` in `fast_length + rise_time - 1` samples isn't seen as a reset, and a small X-ray can hide one that only just qualifies. Either can make a pulse read low, and a fall that enters the baseline makes later ones read high until it has caught up. So set the threshold well below what a reset does.
- When the ramp's slope changes, energies are off until the baseline has caught up, even across the end of a stream. Pulses are still binned meanwhile, with no warning. The error starts at the change in slope times the minimum spacing, and at least halves with every `baseline_readings` minimum spacings of usable time. With the example's settings, a change of 1 count a sample starts at 255 eV, is under 10 eV after 52,000 usable samples, and is gone after 110,000. A new counter starts a new baseline.
- An X-ray that sets off a reset is rejected, and a large one is likelier to. So a line reads low by its step's share of the ramp, which is 2% for iron in the demo. That grows with the count rate, as more of the ramp goes by during the recovery. A line at 17.5 keV loses 5.5% at 100,000 X-rays a second, 6.3% at a million and 8% at two million. A start limit avoids that loss.
- Counts per usable second are only a rate if X-rays arrive at random. A test pulser's steps never pile up, so their rate reads high, and they may be binned with no usable time at all.

### When a call aborts
The process is aborted if `polarity` is neither of its two values, if a counter is pushed more than 2^62 samples in all, if a drain that you filled in yourself has a count that's negative or over 2^62, or if there's no memory for a new counter, a drain, a sum or a report. To carry on instead, make the call inside `xray_TRY`, which out/xray_rt.h describes.

## What's proved
The proofs are about the pulses that the fast filter detects, which aren't always the X-rays that arrived. They take your `rise_time` and `recovery_time` on trust. That rates are true, and that a found line is real, [is only tested](#whats-only-tested).

**Counting,** for all settings and samples, however the calls are ordered. src/recording.stet and src/waveform.stet say what ought to be counted, and proved.stet states the rules.
- Settings are accepted exactly when they're in the ranges that out/xray.h gives, and are used as given.
- Pulses, resets and clipped samples are found exactly where the fast filter and your settings put them.
- Every detected pulse enters exactly one histogram bin or one rejection count, and each drain's counts add up to its `detected`. A pulse that's still being measured is carried into the next drain.
- Two detected pulses that are too close are both rejected.
- A pulse is only rejected for a reason that's true of it.
- The samples that measure a binned pulse are all from one stream. None is clipped or in a recovery time. None is one on which another detected pulse may have been rising, or one that the fast filter was looking at when it found a reset.
- A pulse is measured if all of these hold. It then enters the bin for its reading less the baseline, if there is such a bin.
  - The baseline is known, and the pulse isn't past the start limit.
  - It's at least a minimum spacing from every other pulse, and from the end of the last recovery time.
  - No reset, clipped sample or end of the stream comes within a minimum spacing plus `fast_length` after it.
- No pulse that's past the start limit enters the histogram. It's counted as past limit if it would otherwise have entered a bin, or been below or above range. Every other pulse is counted just where it would be with no limit.
- Each drain's usable and unusable time add up to exactly the samples pushed since the last one. A sample is usable exactly when no pulse was due to be measured on it, but one could have been by the rules above.
- The baseline is known after exactly `baseline_readings` minimum spacings of quiet time, however that's broken up. *Quiet* time is what would be usable with a baseline and no start limit.
- The drains add up to the same counts, however the samples are cut into pushes and whenever you drain.
- No call overflows or reads out of range, and a push always ends and never allocates.

**Steps and energies,** for an ideal signal only. It has no noise, and no step or fall that's too small to detect. Its ramp is a whole number of counts a sample, and its steps may have any shape that settles within `rise_time`. These are in src/steps.stet and src/baseline.stet.
- A lone step that reaches the threshold is detected just once, unless the ramp alone would reach it. Two such steps are told apart if they begin at least a pair time apart.
- A fall with no X-ray on it is a reset if it reaches `reset_threshold` in the fast filter.
- If the ramp's slope hasn't changed since the counter was made, a lone step that's measured enters the bin that holds its exact energy, if there is one. That holds whatever the slope, the voltage and the resets before it.
- After a change of slope, each `baseline_readings` minimum spacings of usable time at least halve the baseline's error, apart from rounding.

**Adding and reporting,** for any drains and lines. src/regions.stet, src/figures.stet and src/explanation.stet say what a report ought to be, and proved.stet states the rules.
- Adding sums every count, and keeps the higher threshold energy and the shorter pile-up time. The order makes no difference. If both drains' pulses and samples add up, so do the sum's.
- Each call is refused in the cases listed under "Add drains" and "Report on lines", and in no others.
- Each line has the window and flanks that are described above, and the verdict that its exact figures give, with no rounding. That takes the busy samples as given. They're proved to be from 1 to the usable samples, and all of those if there are no pile-ups or no pile-up time. Their formula is only tested.
- A line that a straight background and pairs account for is at most doubtful. That's proved for the pairs that the report works out from the histogram. They may be any one share of the pair spectrum, up to the pair time over the busy samples, and each may land in its bin or the next, so the bin width makes no difference. X-rays under the threshold may lift as many pulses into the window as the second part allows. With the straight line, those have to come to at least the window's counts, and at most each flank's. A detector can make more pairs than that, as [Pairs](#pairs) says.
- No bin is in two windows, or in both a window and a flank.
- A line's figures are the same to the last bit, in whatever order the lines are listed.
- Neither call overflows or reads out of range.

## What's only tested
When several reasons other than the start limit are true of a pulse, which one it's counted under is only tested. That's compared exactly with a plain model, as all the other counts are, on random streams and with filters of up to 2,100 samples.

All that depends on noise or chance is only tested, including that counts per usable second don't depend on the count rate. hosts/c/tests.c, which test/hosts.sh runs, counts a simulated detector at 30,000 to 1,000,000 X-rays a second. Each peak has to stay within 2 eV of its true energy, and its counts per usable second within counting error of the true rate, less the loss to resets above. Its two lines are well above the threshold, and its noise is well below. With start limits from 26,000 down to -20,000, aluminium and molybdenum have to be within counting error of their true rates, with no allowance for resets. The measurements under Pairs, Noise and "What it can't see", and those for choosing a start limit and for an unlisted neighbor, were made on that detector, and no test keeps them. The library hasn't been tried on a real detector.

A report's last step, from exact sums to the floating-point figures and rates, is only tested. So is which reason and line a refusal gives. Reports are compared with a slow model on random spectra, to a billionth of each figure's largest term.

That the allowance covers a detector's real pairs is only tested too, and so is that a report that isn't refused for noise has true rates. hosts/c/verdicts.c counts carbon, aluminium and the pad on the simulated detector. It also draws specimens near the threshold, bin widths, flanks, slow filters and sums of strong and weak runs, and no window above the strong line may be found. It draws ramps and thresholds, and each report has to be refused, or have its rates within 1% and four errors of the true ones. test/verdicts.sh runs the quicker of those. slow/verdicts.sh takes a few minutes to run them all with three seeds, with the cases in which a real trace has to be found.

To run the proofs, use `stet prove`. To run the tests, with those in C, use `stet test --scripts`.
