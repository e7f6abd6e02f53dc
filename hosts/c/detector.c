#include "detector.h"

#include <math.h>

const xray_Settings detector_settings = {
  .polarity = xray_Polarity_rising,
  .rise_time = RISE_SAMPLES,
  .fast_length = 4,
  .slow_length = 40,
  .pulse_threshold = 50,
  .reset_threshold = 200,
  .recovery_time = 80,
  .clip_low = INT16_MIN,
  .clip_high = INT16_MAX,
  .baseline_readings = 256,
  .micro_ev_per_count = (int64_t)(EV_PER_COUNT * 1e6),
  .ev_per_bin = 10,
  .bin_count = 2048,
};

// SplitMix64.
static uint64_t random_bits(Detector *d) {
  uint64_t z = d->seed += 0x9e3779b97f4a7c15;
  z = (z ^ z >> 30) * 0xbf58476d1ce4e5b9;
  z = (z ^ z >> 27) * 0x94d049bb133111eb;
  return z ^ z >> 31;
}

static double uniform(Detector *d) { return ((double)(random_bits(d) >> 12) + 0.5) * 0x1p-52; }

// The sum of four uniform numbers, which is close enough to normal, and much cheaper.
static double normal(Detector *d) {
  uint64_t z = random_bits(d);
  int sum = (int)((z & 0xffff) + (z >> 16 & 0xffff) + (z >> 32 & 0xffff) + (z >> 48));
  return (sum - 2 * 65535) * (sqrt(3) / 65536);
}

static double total_rate(const Detector *d) {
  double total = 0;
  for (size_t i = 0; i < d->line_count; i++) total += d->lines[i].per_second;
  return total;
}

static void absorb_xray(Detector *d) {
  const Line *line = d->lines;
  double pick = uniform(d) * total_rate(d);
  while (line + 1 < d->lines + d->line_count && pick >= line->per_second) pick -= line++->per_second;

  // In silicon, the charge's variance is 0.115 * 3.64 eV times the energy.
  double height = (line->ev + normal(d) * sqrt(0.42 * line->ev)) / EV_PER_COUNT;

  // The step rises evenly for 100 ns, starting anywhere between two samples.
  double slope = height / (RISE_SAMPLES - 1), phase = uniform(d);
  d->rising[0] += slope * phase;
  for (int i = 1; i < RISE_SAMPLES - 1; i++) d->rising[i] += slope;
  d->rising[RISE_SAMPLES - 1] += slope * (1 - phase);
}

void detector_read(Detector *d, int16_t *samples, size_t size) {
  double xrays_per_sample = total_rate(d) * d->beam / SAMPLE_RATE;
  for (size_t at = 0; at < size; at++) {
    for (d->until_next_xray -= xrays_per_sample; d->until_next_xray < 0;) {
      absorb_xray(d);
      d->until_next_xray -= log(uniform(d));
    }

    d->voltage += d->leakage + d->rising[0];
    for (int i = 1; i < RISE_SAMPLES; i++) d->rising[i - 1] = d->rising[i];
    d->rising[RISE_SAMPLES - 1] = 0;

    // A reset takes half a microsecond, and then rings for about two.
    if (d->voltage >= RAMP_LIMIT) d->is_resetting = true;
    if (d->is_resetting && (d->voltage -= RAMP_LIMIT / 10) <= -RAMP_LIMIT) {
      d->voltage = -RAMP_LIMIT;
      d->is_resetting = false;
      d->ringing = 60;
      d->resets++;
    }

    double ring = 0;
    if (d->ringing > 0) {
      ring = 0.04 * d->ringing * d->ringing * sin(d->ringing / 3);
      d->ringing--;
    }

    double sample = d->voltage + ring + 12 * normal(d);
    samples[at] = sample >= INT16_MAX ? INT16_MAX : (int16_t)lrint(sample);
  }
}

int64_t counts_within(const xray_Spectrum *spectrum, double ev, double reach) {
  int64_t counts = 0;
  for (size_t bin = 0; bin < spectrum->bins.size; bin++) {
    if (fabs((bin + 0.5) * spectrum->ev_per_bin - ev) < reach) counts += spectrum->bins.data[bin];
  }
  return counts;
}

int64_t counts_near(const xray_Spectrum *spectrum, double ev) {
  return counts_within(spectrum, ev, 250);
}
