// A simulated silicon drift detector and digitizer, in place of the lab's hardware.
#ifndef DETECTOR_H
#define DETECTOR_H
#include "xray.h"

#define SAMPLE_RATE 40e6
#define EV_PER_COUNT 5.0

// The preamplifier ramps up to +RAMP_LIMIT counts, and is then reset to -RAMP_LIMIT.
#define RAMP_LIMIT 30000.0

// X-rays of one energy, which arrive at random.
typedef struct {
  const char *name;
  double ev;
  double per_second;
} Line;

enum { RISE_SAMPLES = 5 };

typedef struct {
  const Line *lines;
  size_t line_count;
  double beam;     // Multiplies every line's rate.
  double leakage;  // In counts per sample.
  uint64_t seed;

  // The rest starts at zero.
  int64_t resets;
  double voltage, until_next_xray, ringing;
  double rising[RISE_SAMPLES];  // What the next few samples will gain.
  bool is_resetting;
} Detector;

// Settings that suit this detector.
extern const xray_Settings detector_settings;

void detector_read(Detector *detector, int16_t *samples, size_t size);

// Adds up the bins within `reach` eV of a line.
int64_t counts_within(const xray_Spectrum *spectrum, double ev, double reach);

// The same within 250 eV.
int64_t counts_near(const xray_Spectrum *spectrum, double ev);

#endif
