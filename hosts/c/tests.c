// Tests the built library on seconds of a simulated detector, whose true rates and energies are known.
#include <math.h>
#include <stdio.h>
#include <stdlib.h>
#include <string.h>

#include "detector.h"

#define EXPECT(condition) expect(condition, #condition, __LINE__)

static void expect(bool is_true, const char *condition, int line) {
  if (is_true) return;
  fprintf(stderr, "tests.c:%d: failed: %s\n", line, condition);
  exit(1);
}

static const Line lines[] = {{"Al", 1487, 0.5}, {"Fe", 6404, 0.5}};
enum { LINES = 2, BLOCK = 40000 };

static xray_Counter new_counter(const xray_Settings *settings) {
  xray_CounterOrBadSetting made = xray_Counter_new(settings);
  EXPECT(made.kind == xray_CounterOrBadSetting_ok);
  return made.ok;
}

static void feed(xray_Counter *counter, Detector *detector, int blocks) {
  static int16_t samples[BLOCK];
  for (int block = 0; block < blocks; block++) {
    detector_read(detector, samples, BLOCK);
    xray_Counter_push(counter, (xray_I16Slice){samples, BLOCK});
  }
}

// Drains the counter, and checks that every pulse and every sample is accounted for.
static xray_Spectrum drain(xray_Counter *counter, int64_t samples_pushed) {
  xray_Spectrum s = xray_Counter_drain(counter);
  xray_Rejected r = s.rejected;
  int64_t pulses = r.pile_up + r.reset + r.clipped + r.warm_up + r.cut_off;
  pulses += r.below_range + r.above_range;
  for (size_t bin = 0; bin < s.bins.size; bin++) pulses += s.bins.data[bin];

  EXPECT(pulses == s.detected);
  EXPECT(s.samples == samples_pushed && s.usable_samples + s.unusable_samples == samples_pushed);
  return s;
}

static double mean_energy_near(const xray_Spectrum *s, double ev) {
  double total = 0;
  for (size_t bin = 0; bin < s->bins.size; bin++) {
    double middle = (bin + 0.5) * s->ev_per_bin;
    if (fabs(middle - ev) < 250) total += middle * s->bins.data[bin];
  }
  return total / counts_near(s, ev);
}

// Each line has its true energy to 2 eV, and its true rate to four standard deviations.
static void check_lines(const xray_Spectrum *s, double per_second) {
  printf("%8.0f/s, %4.1f%% usable:", per_second, 100.0 * s->usable_samples / s->samples);
  for (const Line *line = lines; line < lines + LINES; line++) {
    // An X-ray that takes the ramp over its limit sets off the reset that spoils it.
    double survivors = 1 - line->ev / EV_PER_COUNT / (2 * RAMP_LIMIT);
    double expected = per_second * line->per_second * survivors * s->usable_samples / SAMPLE_RATE;
    double counts = counts_near(s, line->ev), energy = mean_energy_near(s, line->ev);
    printf("  %s at %.1f eV, with %.3f of its counts.", line->name, energy, counts / expected);

    EXPECT(expected > 10000 && fabs(counts - expected) < 4 * sqrt(expected));
    EXPECT(fabs(energy - line->ev) < 2);
  }
  putchar('\n');
}

static void test_rates_and_energies_hold_at_any_count_rate(void) {
  const double rates[] = {3e4, 1e5, 3e5, 1e6};
  for (int i = 0; i < 4; i++) {
    Detector detector = {.lines = lines, .line_count = LINES, .beam = rates[i], .leakage = 0.1};
    xray_Counter counter = new_counter(&detector_settings);
    feed(&counter, &detector, 2000);

    xray_Spectrum s = drain(&counter, 2000 * BLOCK);
    EXPECT(detector.resets > 100);
    check_lines(&s, rates[i]);
    xray_drop_Spectrum(&s);
    xray_drop_Counter(&counter);
  }
}

// Without the baseline, the steepest of these ramps would add 255 eV to every pulse.
static void test_the_baseline_follows_a_changing_leakage(void) {
  Detector detector = {.lines = lines, .line_count = LINES, .beam = 1e5};
  xray_Counter counter = new_counter(&detector_settings);
  const double leakages[] = {0, 1, 0.3};
  for (int i = 0; i < 3; i++) {
    detector.leakage = leakages[i];
    feed(&counter, &detector, 1000);

    xray_Spectrum s = drain(&counter, 1000 * BLOCK);
    check_lines(&s, 1e5);
    xray_drop_Spectrum(&s);
  }
  xray_drop_Counter(&counter);
}

static void test_a_bad_setting_is_reported(void) {
  xray_Settings settings = detector_settings;
  settings.slow_length = settings.fast_length;
  xray_CounterOrBadSetting made = xray_Counter_new(&settings);
  EXPECT(made.kind == xray_CounterOrBadSetting_failed && made.failed == xray_BadSetting_slow_length);
  EXPECT(strncmp(xray_BadSetting_message(made.failed).data, "slow_length", 11) == 0);
}

// A step of 60,000 counts, in one push, with every length and scale at its limit.
static void test_the_largest_settings(void) {
  xray_Settings settings = {
    .polarity = xray_Polarity_falling,
    .rise_time = 16384, .fast_length = 16383, .slow_length = 16384,
    .pulse_threshold = 60000, .reset_threshold = 65535, .recovery_time = 0,
    .clip_low = INT16_MIN, .clip_high = INT16_MAX, .baseline_readings = 2,
    .micro_ev_per_count = 1000000000, .ev_per_bin = 1000000, .bin_count = 1 << 20,
  };
  static int16_t samples[1000000];
  for (int at = 0; at < 1000000; at++) samples[at] = at < 600000 ? 30000 : -30000;

  xray_Counter counter = new_counter(&settings);
  xray_Counter_push(&counter, (xray_I16Slice){NULL, 0});
  xray_Counter_push(&counter, (xray_I16Slice){samples, 1000000});
  xray_Spectrum s = drain(&counter, 1000000);
  EXPECT(s.detected == 1 && s.bins.size == 1 << 20 && s.bins.data[60] == 1);
  xray_drop_Spectrum(&s);
  xray_drop_Counter(&counter);
}

// The longest recovery is 2^32 samples, so this also takes the counts past 32 bits.
static void test_a_long_run(void) {
  xray_Settings settings = detector_settings;
  settings.recovery_time = 1LL << 32;
  settings.baseline_readings = 65536;
  static int16_t samples[1 << 16];
  const int blocks = (1 << 16) + 100;

  xray_Counter counter = new_counter(&settings);
  for (int i = 0; i < blocks; i++) xray_Counter_push(&counter, (xray_I16Slice){samples, 1 << 16});
  for (int at = 1000; at < 1 << 16; at++) samples[at] = 1000;
  xray_Counter_push(&counter, (xray_I16Slice){samples, 1 << 16});

  xray_Spectrum s = drain(&counter, (blocks + 1LL) << 16);
  EXPECT(s.unusable_samples > 1LL << 32 && s.detected == 1 && s.bins.data[500] == 1);
  xray_drop_Spectrum(&s);
  xray_drop_Counter(&counter);
}

int main(void) {
  test_rates_and_energies_hold_at_any_count_rate();
  test_the_baseline_follows_a_changing_leakage();
  test_a_bad_setting_is_reported();
  test_the_largest_settings();
  test_a_long_run();
}
