// What the tests in C have in common.
#ifndef HARNESS_H
#define HARNESS_H
#include <math.h>
#include <stdio.h>
#include <stdlib.h>

#include "detector.h"

#define EXPECT(condition) expect(condition, #condition, __FILE__, __LINE__)

static void expect(bool is_true, const char *condition, const char *file, int line) {
  if (is_true) return;
  fprintf(stderr, "%s:%d: failed: %s\n", file, line, condition);
  exit(1);
}

enum { BLOCK = 40000 };

static xray_Counter new_counter(const xray_Settings *settings) {
  xray_CounterOrBadSetting made = xray_Counter_new(settings);
  EXPECT(made.kind == xray_CounterOrBadSetting_ok);
  return made.ok;
}

static void feed(xray_Counter *counter, Detector *detector, int blocks) {
  static int16_t samples[BLOCK];
  for (int block = 0; block < blocks; block++) {
    detector_read(detector, samples, BLOCK);
    xray_Counter_push(counter, (xray_I16Slice){samples, BLOCK});
  }
}

// Drains the counter, and checks that every pulse and every sample is accounted for.
static xray_Spectrum drain(xray_Counter *counter, int64_t samples_pushed) {
  xray_Spectrum s = xray_Counter_drain(counter);
  xray_Rejected r = s.rejected;
  int64_t pulses = r.pile_up + r.reset + r.clipped + r.warm_up + r.cut_off;
  pulses += r.below_range + r.above_range + r.past_limit;
  for (size_t bin = 0; bin < s.bins.size; bin++) pulses += s.bins.data[bin];

  EXPECT(pulses == s.detected);
  EXPECT(s.samples == samples_pushed && s.usable_samples + s.unusable_samples == samples_pushed);
  return s;
}

// Adds a drain to a running total.
static void add(xray_Spectrum *total, const xray_Spectrum *more) {
  xray_SpectrumOrBadSum sum = xray_Spectrum_plus(total, more);
  EXPECT(sum.kind == xray_SpectrumOrBadSum_ok);
  xray_drop_Spectrum(total);
  *total = sum.ok;
}

// The lines that are left out have no X-rays.
enum { MAX_LINES = 4 };
typedef struct {
  Line lines[MAX_LINES];
} Specimen;

// An aluminium pad, with its oxide and a trace of chlorine.
static const Specimen pad = {{{"O", 525, 10000}, {"Al", 1487, 80000}, {"Cl", 2622, 500}}};

typedef struct {
  Specimen specimen;
  double seconds, beam, leakage;
  xray_Settings settings;
} Run;

static Run run_of(Specimen specimen, double seconds) {
  return (Run){specimen, seconds, .beam = 1, .leakage = 0.1, .settings = detector_settings};
}

// Each run's detector starts from this.
static uint64_t seed;

// The run has to outlive its detector.
static Detector detector_of(const Run *run) {
  return (Detector){
    .lines = run->specimen.lines, .line_count = MAX_LINES,
    .beam = run->beam, .leakage = run->leakage, .seed = seed,
  };
}

// Counts a whole run as one stream, in one drain.
static xray_Spectrum count(Run run) {
  Detector detector = detector_of(&run);
  int blocks = (int)lrint(run.seconds * SAMPLE_RATE / BLOCK);
  xray_Counter counter = new_counter(&run.settings);
  feed(&counter, &detector, blocks);
  xray_Counter_end_stream(&counter);
  xray_Spectrum s = drain(&counter, (int64_t)blocks * BLOCK);
  xray_drop_Counter(&counter);
  return s;
}

#endif
