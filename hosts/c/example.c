// Counts two seconds of an aluminium pad, and asks whether it has chlorine or silver on it.
#include <stdio.h>

#include "detector.h"
#include "xray.h"

int main(void) {
  // The simulated detector stands in for your digitizer. Each line is in eV and X-rays a second.
  const Line pad[] = {{"O", 525, 10000}, {"Al", 1487, 80000}, {"Cl", 2622, 500}};
  Detector detector = {.lines = pad, .line_count = 3, .beam = 1, .leakage = 0.1};
  const double sample_rate = 40e6;

  // Make a counter.
  xray_Settings settings = {
    .polarity = xray_Polarity_rising,
    .rise_time = 5, .fast_length = 4, .slow_length = 40, .recovery_time = 80,  // Samples
    .pulse_threshold = 50, .reset_threshold = 200,                             // Counts
    .clip_low = INT16_MIN, .clip_high = INT16_MAX,
    .baseline_readings = 256,
    .micro_ev_per_count = 5000000, .ev_per_bin = 10, .bin_count = 2048,
  };
  xray_CounterOrBadSetting made = xray_Counter_new(&settings);
  if (made.kind == xray_CounterOrBadSetting_failed) {
    xray_Str message = xray_BadSetting_message(made.failed);
    fprintf(stderr, "%.*s\n", (int)message.size, message.data);
    return 1;
  }

  // Push the samples, end the stream, and drain the counts.
  int16_t samples[4000];
  for (int pushed = 0; pushed < 2 * sample_rate; pushed += 4000) {
    detector_read(&detector, samples, 4000);
    xray_Counter_push(&made.ok, (xray_I16Slice){samples, 4000});
  }
  xray_Counter_end_stream(&made.ok);
  xray_Spectrum drain = xray_Counter_drain(&made.ok);
  xray_drop_Counter(&made.ok);
  printf("%lld pulses, of which %lld piled up, and %.3f usable seconds\n", (long long)drain.detected,
         (long long)drain.rejected.pile_up, drain.usable_samples / sample_rate);

  // Report on three lines, each with its background from 8 bins on either side.
  const char *names[] = {"Al", "Cl", "Ag"}, *verdicts[] = {"not found", "doubtful", "found"};
  const xray_Line lines[] = {{1377, 1597}, {2512, 2732}, {2874, 3094}};  // eV
  xray_FindingListOrRefusal report = xray_report(&drain, sample_rate, 8, (xray_LineSlice){lines, 3});
  xray_drop_Spectrum(&drain);
  if (report.kind == xray_FindingListOrRefusal_failed) {
    xray_Text message = xray_Refusal_message(&report.failed);
    fprintf(stderr, "%.*s\n", (int)message.size, message.data);
    xray_drop_Text(&message);
    return 1;
  }

  for (size_t i = 0; i < report.ok.size; i++) {
    xray_Finding line = report.ok.data[i];
    printf("%s: %.0f +- %.0f a second, with a net of %.0f and pairs of %.0f: %s\n", names[i],
           line.rate, line.rate_error, line.net, line.pairs, verdicts[line.verdict]);
  }
  xray_drop_FindingList(&report.ok);
}
