# X-ray Pulse Counter

A library, called from C, that turns an X-ray detector's raw samples into an energy spectrum. A fast filter finds each step in the voltage, and a slow one measures it against a baseline that carries on through resets. Pulses that overlap are rejected, and the time that was lost is counted, so runs at different count rates can be compared.

## Try it
The demo counts a simulated detector with a weak beam and a strong one, and draws both spectra.

```sh
stet release xray.stet --lib c -o out
cc -O2 -iquote out hosts/c/demo.c hosts/c/detector.c out/libxray.a -lm -o out/demo
out/demo
```

## Call it
This counts signed 16-bit samples from standard input. Build it with `cc -O2 -iquote out count.c out/libxray.a -o count`.

```c
#include <stdio.h>
#include "xray.h"

int main(void) {
  const double sample_rate = 40e6;
  xray_Settings settings = {
    .polarity = xray_Polarity_rising,
    .rise_time = 5, .fast_length = 4, .slow_length = 40, .recovery_time = 80,  // Samples
    .pulse_threshold = 50, .reset_threshold = 200,                             // Counts
    .clip_low = INT16_MIN, .clip_high = INT16_MAX,
    .baseline_readings = 256,
    .micro_ev_per_count = 5000000, .ev_per_bin = 10, .bin_count = 2048,
  };
  xray_CounterOrBadSetting made = xray_Counter_new(&settings);
  if (made.kind == xray_CounterOrBadSetting_failed) {
    xray_Str message = xray_BadSetting_message(made.failed);
    fprintf(stderr, "%.*s\n", (int)message.size, message.data);
    return 1;
  }

  int16_t samples[4096];
  for (size_t size; (size = fread(samples, sizeof *samples, 4096, stdin)) > 0;) {
    xray_Counter_push(&made.ok, (xray_I16Slice){samples, size});
  }

  xray_Counter_end_stream(&made.ok);
  xray_Spectrum spectrum = xray_Counter_drain(&made.ok);
  double usable_seconds = spectrum.usable_samples / sample_rate;
  for (size_t bin = 0; bin < spectrum.bins.size; bin++) {
    if (spectrum.bins.data[bin] == 0) continue;
    printf("%g eV: %g/s\n", (double)bin * spectrum.ev_per_bin, spectrum.bins.data[bin] / usable_seconds);
  }

  xray_drop_Spectrum(&spectrum);
  xray_drop_Counter(&made.ok);
}
```

- **Push** any number of samples at a time. Use each counter from one thread at a time.
- **Drain** whenever you like. You get what has been counted since the last drain, so drains can be added up.
- **End the stream** at the end of a run, and whenever the digitizer drops samples. Otherwise the jump could pass for an X-ray.
- **Compare runs** by their counts per usable second.

out/xray.h describes each setting and each reason for rejection. Two pulses are *too close* if they're detected fewer than `slow_length + fast_length + 2 * rise_time - 3` samples apart, so a longer slow filter gives sharper peaks and more pile-up. Be generous with `rise_time`, since a large step that takes longer can be rejected as two.

One core of a recent Xeon counts 500 to 1,000 million samples a second, at up to a million X-rays a second. hosts/c/speed.c measures that, and is built as the demo is.

## What it can't see
- Two X-rays that begin fewer than `2 * (fast_length + rise_time) - 3` samples apart (15 above) may be detected as one, with up to the sum of their energies.
- When the ramp's slope changes, energies are off until the baseline has caught up, even across the end of a stream. The error starts at the change in slope times the minimum spacing, and at least halves with every `baseline_readings` readings, which come one to each minimum spacing of usable time. With the settings above, a change of 1 count a sample starts at 255 eV, is under 10 eV after 52,000 usable samples, and is gone after 110,000. A new counter starts a new baseline.
- An X-ray that sets off a reset is rejected, and a large one is likelier to. So a line reads low by its step's share of the ramp, which is 2% for iron in the demo. That's the same at every count rate.

## What's proved
For all settings and samples, however the calls are ordered:
- Every detected pulse enters exactly one histogram bin or one rejection count, and each drain's counts add up to its `detected`. A pulse that's still being measured is carried into the next drain.
- No pulse in the histogram is too close to another detected pulse, so two that are too close are both rejected. Nor is it that close to a detected reset or clipped sample, or to the recovery time after one. Before one, the margin is `fast_length` wider.
- Each drain's usable and unusable time add up to exactly the samples pushed since the last one.
- No call overflows or reads out of range, and a push always ends and never allocates.

## What's only tested
Finding pulses, resets and clipped samples is only tested. So is that a lone pulse does get measured, which bin or rejection count it enters, which samples are usable, and that it doesn't matter how the samples are cut into pushes. These are compared exactly with a plain model, on random streams.

hosts/c/tests.c, which test/hosts.sh runs, also counts a simulated detector at 30,000 to 1,000,000 X-rays a second. Each peak has to stay within 2 eV of its true energy, and its counts per usable second within counting error of the true rate, less the loss to resets above. The library hasn't been tried on a real detector.

At run time, the process is aborted if `polarity` is neither of its two values, if a counter is pushed more than 2^62 samples in all, or if there's no memory for a new counter or a drain.
