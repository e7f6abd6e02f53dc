// What the tests in C have in common.
#ifndef HARNESS_H
#define HARNESS_H
#include <stdio.h>
#include <stdlib.h>

#include "detector.h"

#define EXPECT(condition) expect(condition, #condition, __FILE__, __LINE__)

static void expect(bool is_true, const char *condition, const char *file, int line) {
  if (is_true) return;
  fprintf(stderr, "%s:%d: failed: %s\n", file, line, condition);
  exit(1);
}

enum { BLOCK = 40000 };

static xray_Counter new_counter(const xray_Settings *settings) {
  xray_CounterOrBadSetting made = xray_Counter_new(settings);
  EXPECT(made.kind == xray_CounterOrBadSetting_ok);
  return made.ok;
}

static void feed(xray_Counter *counter, Detector *detector, int blocks) {
  static int16_t samples[BLOCK];
  for (int block = 0; block < blocks; block++) {
    detector_read(detector, samples, BLOCK);
    xray_Counter_push(counter, (xray_I16Slice){samples, BLOCK});
  }
}

// Drains the counter, and checks that every pulse and every sample is accounted for.
static xray_Spectrum drain(xray_Counter *counter, int64_t samples_pushed) {
  xray_Spectrum s = xray_Counter_drain(counter);
  xray_Rejected r = s.rejected;
  int64_t pulses = r.pile_up + r.reset + r.clipped + r.warm_up + r.cut_off;
  pulses += r.below_range + r.above_range + r.past_limit;
  for (size_t bin = 0; bin < s.bins.size; bin++) pulses += s.bins.data[bin];

  EXPECT(pulses == s.detected);
  EXPECT(s.samples == samples_pushed && s.usable_samples + s.unusable_samples == samples_pushed);
  return s;
}

// Adds a drain to a running total.
static void add(xray_Spectrum *total, const xray_Spectrum *more) {
  xray_SpectrumOrBadSum sum = xray_Spectrum_plus(total, more);
  EXPECT(sum.kind == xray_SpectrumOrBadSum_ok);
  xray_drop_Spectrum(total);
  *total = sum.ok;
}

#endif
