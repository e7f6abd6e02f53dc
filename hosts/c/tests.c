// Tests the built library on seconds of a simulated detector, whose true rates and energies are known.
#include <math.h>
#include <stdio.h>
#include <string.h>
#include <time.h>

#include "harness.h"

static const Line lines[] = {{"Al", 1487, 0.5}, {"Fe", 6404, 0.5}};
enum { LINES = 2 };

static double mean_energy_near(const xray_Spectrum *s, double ev) {
  double total = 0;
  for (size_t bin = 0; bin < s->bins.size; bin++) {
    double middle = (bin + 0.5) * s->ev_per_bin;
    if (fabs(middle - ev) < 250) total += middle * s->bins.data[bin];
  }
  return total / counts_near(s, ev);
}

// The counts within `reach` eV of a line show this rate, to four standard deviations.
static void check_rate(const xray_Spectrum *s, const Line *line, double reach, double per_second) {
  double expected = per_second * s->usable_samples / SAMPLE_RATE;
  double counts = counts_within(s, line->ev, reach);
  printf("  %s has %.3f of its counts.", line->name, counts / expected);
  EXPECT(expected > 10000 && fabs(counts - expected) < 4 * sqrt(expected));
}

// Each line has its true rate less the loss to resets, and its true energy to 2 eV.
static void check_lines(const xray_Spectrum *s, double per_second) {
  printf("%8.0f/s, %4.1f%% usable:", per_second, 100.0 * s->usable_samples / s->samples);
  for (const Line *line = lines; line < lines + LINES; line++) {
    // An X-ray that takes the ramp over its limit sets off the reset that spoils it.
    double survivors = 1 - line->ev / EV_PER_COUNT / (2 * RAMP_LIMIT);
    check_rate(s, line, 250, per_second * line->per_second * survivors);

    double energy = mean_energy_near(s, line->ev);
    printf(" It's at %.1f eV.", energy);
    EXPECT(fabs(energy - line->ev) < 2);
  }
  putchar('\n');
}

static void test_rates_and_energies_hold_at_any_count_rate(void) {
  const double rates[] = {3e4, 1e5, 3e5, 1e6};
  for (int i = 0; i < 4; i++) {
    Detector detector = {.lines = lines, .line_count = LINES, .beam = rates[i], .leakage = 0.1};
    xray_Counter counter = new_counter(&detector_settings);
    feed(&counter, &detector, 2000);

    xray_Spectrum s = drain(&counter, 2000 * BLOCK);
    EXPECT(detector.resets > 100);
    check_lines(&s, rates[i]);
    xray_drop_Spectrum(&s);
    xray_drop_Counter(&counter);
  }
}

// Without the baseline, the steepest of these ramps would add 255 eV to every pulse.
static void test_the_baseline_follows_a_changing_leakage(void) {
  Detector detector = {.lines = lines, .line_count = LINES, .beam = 1e5};
  xray_Counter counter = new_counter(&detector_settings);
  const double leakages[] = {0, 1, 0.3};
  for (int i = 0; i < 3; i++) {
    detector.leakage = leakages[i];
    feed(&counter, &detector, 1000);

    xray_Spectrum s = drain(&counter, 1000 * BLOCK);
    check_lines(&s, 1e5);
    xray_drop_Spectrum(&s);
  }
  xray_drop_Counter(&counter);
}

static const Specimen alloy = {{{"Al", 1487, 0.5}, {"Mo", 17480, 0.5}}};

static Run alloy_run(double per_second, double seconds, xray_I16OrNone start_limit) {
  Run run = run_of(alloy, seconds);
  run.beam = per_second;
  run.settings.start_limit = start_limit;
  return run;
}

// Molybdenum's counts as a share of aluminium's, in five seconds.
static double molybdenum_share(xray_I16OrNone start_limit) {
  xray_Spectrum s = count(alloy_run(1e5, 5, start_limit));
  double share = (double)counts_within(&s, 17480, 400) / counts_within(&s, 1487, 400);
  EXPECT((s.rejected.past_limit > 0) == start_limit.is_some);
  xray_drop_Spectrum(&s);
  return share;
}

static void test_a_start_limit_keeps_large_xrays_from_reading_low(void) {
  double without = molybdenum_share(detector_settings.start_limit);
  double with = molybdenum_share((xray_I16OrNone){.is_some = true, .value = 26000});
  printf("Mo has %.3f of Al's counts, and %.3f with a start limit\n", without, with);
  EXPECT(0.93 <= without && without <= 0.96);
  EXPECT(0.985 <= with && with <= 1.015);
}

// Each line has its true rate, with no allowance for resets.
static void test_rates_hold_however_much_of_the_ramp_is_given_up(void) {
  const double rates[] = {1e5, 1e6};
  const int16_t limits[] = {26000, 0, -20000};
  for (int i = 0; i < 2; i++) {
    for (int j = 0; j < 3; j++) {
      xray_I16OrNone limit = {.is_some = true, .value = limits[j]};
      xray_Spectrum s = count(alloy_run(rates[i], 3, limit));
      printf("%8.0f/s, limit %6d:", rates[i], limits[j]);
      for (const Line *line = alloy.lines; line < alloy.lines + 2; line++) {
        check_rate(&s, line, 400, rates[i] * line->per_second);
      }
      putchar('\n');
      xray_drop_Spectrum(&s);
    }
  }
}

static void test_a_bad_setting_is_reported(void) {
  xray_Settings settings = detector_settings;
  settings.slow_length = settings.fast_length;
  xray_CounterOrBadSetting made = xray_Counter_new(&settings);
  EXPECT(made.kind == xray_CounterOrBadSetting_failed && made.failed == xray_BadSetting_slow_length);
  EXPECT(strncmp(xray_BadSetting_message(made.failed).data, "slow_length", 11) == 0);
}

// A step of 60,000 counts, in one push, with every length and scale at its limit.
static void check_the_largest_settings(xray_I16OrNone start_limit, bool is_past) {
  xray_Settings settings = {
    .polarity = xray_Polarity_falling,
    .rise_time = 16384, .fast_length = 16383, .slow_length = 16384,
    .pulse_threshold = 60000, .reset_threshold = 65535, .recovery_time = 0,
    .clip_low = INT16_MIN, .clip_high = INT16_MAX, .baseline_readings = 2,
    .micro_ev_per_count = 1000000000, .ev_per_bin = 1000000, .bin_count = 1 << 20,
    .start_limit = start_limit,
  };
  static int16_t samples[1000000];
  for (int at = 0; at < 1000000; at++) samples[at] = at < 600000 ? 30000 : -30000;

  xray_Counter counter = new_counter(&settings);
  xray_Counter_push(&counter, (xray_I16Slice){NULL, 0});
  xray_Counter_push(&counter, (xray_I16Slice){samples, 1000000});
  xray_Spectrum s = drain(&counter, 1000000);
  EXPECT(s.detected == 1 && s.bins.size == 1 << 20 && s.bins.data[60] == !is_past);
  EXPECT(s.rejected.past_limit == is_past && (s.usable_samples == 0) == is_past);
  xray_drop_Spectrum(&s);
  xray_drop_Counter(&counter);
}

static void test_the_largest_settings(void) {
  check_the_largest_settings((xray_I16OrNone){.is_some = false}, false);
  check_the_largest_settings((xray_I16OrNone){.is_some = true, .value = 30000}, false);
  check_the_largest_settings((xray_I16OrNone){.is_some = true, .value = 30001}, true);
}

// The longest recovery is 2^32 samples, so this also takes the counts past 32 bits.
static void test_a_long_run(void) {
  xray_Settings settings = detector_settings;
  settings.recovery_time = 1LL << 32;
  settings.baseline_readings = 65536;
  static int16_t samples[1 << 16];
  const int blocks = (1 << 16) + 100;

  xray_Counter counter = new_counter(&settings);
  for (int i = 0; i < blocks; i++) xray_Counter_push(&counter, (xray_I16Slice){samples, 1 << 16});
  for (int at = 1000; at < 1 << 16; at++) samples[at] = 1000;
  xray_Counter_push(&counter, (xray_I16Slice){samples, 1 << 16});

  xray_Spectrum s = drain(&counter, (blocks + 1LL) << 16);
  EXPECT(s.unusable_samples > 1LL << 32 && s.detected == 1 && s.bins.data[500] == 1);
  xray_drop_Spectrum(&s);
  xray_drop_Counter(&counter);
}

static void test_drains_are_added_and_left_as_they_were(void) {
  int64_t bins[] = {1, 2};
  xray_Spectrum half = {.bins = {bins, 2, 0}, .ev_per_bin = 10, .samples = 1LL << 61, .pair_time = 15};
  xray_SpectrumOrBadSum full = xray_Spectrum_plus(&half, &half);
  EXPECT(full.kind == xray_SpectrumOrBadSum_ok && full.ok.samples == 1LL << 62);

  xray_Spectrum one = half;
  one.samples = 1;
  xray_SpectrumOrBadSum over = xray_Spectrum_plus(&full.ok, &one);
  EXPECT(over.kind == xray_SpectrumOrBadSum_failed && over.failed == xray_BadSum_too_large);
  EXPECT(full.ok.samples == 1LL << 62 && full.ok.bins.data[1] == 4 && bins[1] == 2);
  xray_drop_Spectrum(&full.ok);
}

static void test_a_refused_report_says_why(void) {
  static int64_t bins[400];
  xray_Spectrum s = {.bins = {bins, 400, 0}, .usable_samples = 1};
  const xray_Line windows[] = {{30, 60}, {500, 500}};
  xray_LineSlice listed = {windows, 2};
  EXPECT(xray_report(&s, SAMPLE_RATE, 4, listed).failed.reason == xray_BadReport_ev_per_bin);
  s.ev_per_bin = 10;
  EXPECT(xray_report(&s, SAMPLE_RATE, 4, listed).failed.reason == xray_BadReport_pair_time);
  s.pair_time = 15;

  xray_FindingListOrRefusal report = xray_report(&s, SAMPLE_RATE, 4, listed);
  EXPECT(report.kind == xray_FindingListOrRefusal_failed);
  EXPECT(report.failed.reason == xray_BadReport_empty_window);
  EXPECT(report.failed.line.is_some && report.failed.line.value == 1);
  xray_Text message = xray_Refusal_message(&report.failed);
  EXPECT(message.size > 8 && memcmp(message.data, "lines[1]", 8) == 0);
  xray_drop_Text(&message);
}

// A program may have stored these numbers, or use them as indexes.
static void test_reasons_and_verdicts_keep_their_numbers(void) {
  const xray_BadReport reasons[] = {
    [0] = xray_BadReport_sample_rate,    [1] = xray_BadReport_flank_size,
    [2] = xray_BadReport_line_count,     [3] = xray_BadReport_ev_per_bin,
    [4] = xray_BadReport_bin_count,      [5] = xray_BadReport_pair_time,
    [6] = xray_BadReport_no_usable_time, [7] = xray_BadReport_empty_window,
    [8] = xray_BadReport_shared_bin,     [9] = xray_BadReport_short_flank,
    [10] = xray_BadReport_noise,
  };
  for (size_t number = 0; number < sizeof reasons / sizeof *reasons; number++) {
    EXPECT(reasons[number] == number);
  }
  EXPECT(xray_Verdict_not_found == 0 && xray_Verdict_doubtful == 1 && xray_Verdict_found == 2);
}

static void test_a_bad_polarity_stops_only_its_call_inside_a_try(void) {
  xray_Settings settings = detector_settings;
  settings.polarity = 2;
  EXPECT(xray_TRY(NULL, xray_Counter_new(&settings)) == xray_PANICKED);
}

// An addition and a report on a drain with this count in a bin both end with this status.
static void check_calls_with_a_bin_of(int64_t count, xray_TryStatus status) {
  int64_t bins[400] = {[101] = count};
  xray_Spectrum s = {.bins = {bins, 400, 0}, .ev_per_bin = 10, .usable_samples = 1, .pair_time = 15};
  xray_LineSlice listed = {&(xray_Line){1000, 1040}, 1};
  xray_Heap adding = {0}, reporting = {0};
  EXPECT(xray_TRY(&adding, xray_Spectrum_plus(&s, &s)) == status);
  EXPECT(xray_TRY(&reporting, xray_report(&s, SAMPLE_RATE, 4, listed)) == status);
  xray_free_heap(&adding);
  xray_free_heap(&reporting);
}

static void test_a_bad_count_stops_only_its_call_inside_a_try(void) {
  check_calls_with_a_bin_of(-1, xray_PANICKED);
  check_calls_with_a_bin_of((1LL << 62) + 1, xray_PANICKED);
  check_calls_with_a_bin_of(0, xray_RETURNED);
}

// Oxygen and aluminium pair up to look like phosphorus, and aluminium by itself like silver.
static const struct {
  const char *name;
  int64_t ev;
  xray_Verdict verdict;
} suspects[] = {
  {"O", 525, xray_Verdict_found},      {"Al", 1487, xray_Verdict_found},
  {"Cl", 2622, xray_Verdict_found},    {"P", 2013, xray_Verdict_doubtful},
  {"Ag", 2984, xray_Verdict_doubtful}, {"Fe", 6404, xray_Verdict_not_found},
};
enum { SUSPECTS = sizeof suspects / sizeof *suspects };

// Reports on a drain, and then drops it.
static xray_FindingList look_for_suspects(xray_Spectrum s) {
  xray_Line windows[SUSPECTS];
  for (int i = 0; i < SUSPECTS; i++) {
    windows[i] = (xray_Line){suspects[i].ev - 110, suspects[i].ev + 110};
  }

  xray_LineSlice listed = {windows, SUSPECTS};
  xray_FindingListOrRefusal report = xray_report(&s, SAMPLE_RATE, 8, listed);
  EXPECT(report.kind == xray_FindingListOrRefusal_ok && report.ok.size == SUSPECTS);
  xray_drop_Spectrum(&s);
  return report.ok;
}

static double true_rate(const Specimen *specimen, double ev) {
  for (const Line *line = specimen->lines; line < specimen->lines + MAX_LINES; line++) {
    if (line->ev == ev) return line->per_second;
  }
  return 0;
}

static void test_pairs_on_an_aluminium_pad_are_not_found(void) {
  xray_FindingList findings = look_for_suspects(count(run_of(pad, 2)));
  for (int i = 0; i < SUSPECTS; i++) {
    xray_Finding line = findings.data[i];
    double truth = true_rate(&pad, suspects[i].ev);
    printf("%-2s: %7.1f/s +- %5.1f, with a net of %.0f and pairs of %.0f\n", suspects[i].name,
           line.rate, line.rate_error, line.net, line.pairs);
    EXPECT(line.verdict == suspects[i].verdict);
    if (line.verdict == xray_Verdict_found) {
      EXPECT(truth > 0 && fabs(line.rate - truth) <= 0.01 * truth + 4 * line.rate_error);
    }
  }
  xray_drop_FindingList(&findings);
}

// Counts two seconds of the pad, drains after every 100,000 samples and at the end, and adds the
// drains up.
static xray_Spectrum count_pad_in_pieces(bool is_reversed) {
  enum { PIECE = 100000, PIECES = 800 };
  static int16_t samples[PIECE];
  static xray_Spectrum drains[PIECES + 1];
  Run run = run_of(pad, 2);
  Detector detector = detector_of(&run);
  xray_Counter counter = new_counter(&run.settings);
  for (int i = 0; i < PIECES; i++) {
    detector_read(&detector, samples, PIECE);
    xray_Counter_push(&counter, (xray_I16Slice){samples, PIECE});
    drains[i] = drain(&counter, PIECE);
  }
  xray_Counter_end_stream(&counter);
  drains[PIECES] = drain(&counter, 0);
  xray_drop_Counter(&counter);

  xray_Spectrum total = drains[is_reversed ? PIECES : 0];
  for (int i = 1; i <= PIECES; i++) {
    xray_Spectrum *next = &drains[is_reversed ? PIECES - i : i];
    add(&total, next);
    xray_drop_Spectrum(next);
  }
  return total;
}

static bool is_same_finding(xray_Finding a, xray_Finding b) {
  return a.gross == b.gross && a.background == b.background && a.net == b.net && a.error == b.error &&
         a.rate == b.rate && a.rate_error == b.rate_error && a.pairs == b.pairs &&
         a.verdict == b.verdict;
}

static void test_801_drains_give_the_same_report_as_one_in_either_order(void) {
  xray_FindingList single = look_for_suspects(count(run_of(pad, 2)));
  for (int is_reversed = 0; is_reversed < 2; is_reversed++) {
    xray_FindingList added = look_for_suspects(count_pad_in_pieces(is_reversed));
    for (int i = 0; i < SUSPECTS; i++) EXPECT(is_same_finding(added.data[i], single.data[i]));
    xray_drop_FindingList(&added);
  }
  xray_drop_FindingList(&single);
}

// Bin k of a flat histogram's pair spectrum is k + 1 times the count's square. This adds up those
// multiples for the pairs that must land in the flank that begins at `bin`.
static double flat_flank(int64_t bin, int direction, const bool *is_listed) {
  double sum = 0;
  for (int size = 0; size < 1024; bin += direction) {
    if (is_listed[bin]) continue;
    bool is_top = ++size == 1024 && direction > 0;
    if (!is_listed[bin + 1] && !is_top) sum += bin + 1;
  }
  return sum;
}

static double flat_pairs(const xray_Spectrum *s, xray_Line line, const bool *is_listed) {
  double window = 0, width = line.until_ev - line.from_ev, count = s->bins.data[0];
  for (int64_t bin = line.from_ev - 1; bin < line.until_ev; bin++) window += bin + 1;
  double level = fmin(flat_flank(line.from_ev, -1, is_listed), flat_flank(line.from_ev, 1, is_listed));
  double lifted = s->threshold_micro_ev == INT64_MAX ? (double)line.from_ev * s->bins.size : 0;
  return (window - level * width / 1024 + lifted) * count * count * s->pair_time / s->usable_samples;
}

// Reports on 128 evenly spaced lines in the largest histogram, which is flat. Its threshold is either
// unknown, or spans all of it.
static void check_flat_report(int64_t count, int64_t first_ev, int64_t spacing, int64_t width,
                              bool has_threshold) {
  static int64_t bins[1 << 20];
  for (int bin = 0; bin < 1 << 20; bin++) bins[bin] = count;
  xray_Spectrum s = {
    .bins = {bins, 1 << 20, 0}, .ev_per_bin = 1, .usable_samples = 1LL << 61, .pair_time = 15,
    .threshold_micro_ev = has_threshold ? INT64_MAX : 0, .rejected.pile_up = 1, .pile_up_time = 36,
  };
  xray_Line windows[128];
  static bool is_listed[1 << 20];
  memset(is_listed, false, sizeof is_listed);
  for (int n = 0; n < 128; n++) {
    windows[n] = (xray_Line){first_ev + spacing * n, first_ev + spacing * n + width};
    memset(is_listed + windows[n].from_ev, true, width);
  }

  clock_t start = clock();
  xray_FindingListOrRefusal report = xray_report(&s, SAMPLE_RATE, 1024, (xray_LineSlice){windows, 128});
  double seconds = (double)(clock() - start) / CLOCKS_PER_SEC;
  printf("128 lines of %d bins: %.2f s\n", (int)width, seconds);
  EXPECT(report.kind == xray_FindingListOrRefusal_ok && report.ok.size == 128 && seconds < 10);
  for (int n = 0; n < 128; n++) {
    xray_Finding line = report.ok.data[n];
    EXPECT(line.gross == (double)count * width && line.net == 0);
    EXPECT(fabs(line.pairs / flat_pairs(&s, windows[n], is_listed) - 1) < 1e-9);
    EXPECT(line.verdict == xray_Verdict_not_found);
  }
  xray_drop_FindingList(&report.ok);
}

static void test_the_largest_reports(void) {
  check_flat_report(1LL << 40, 2000, 8000, 7990, false);

  // This is the slowest kind. Every edge is near the top, and each flank has up to 127 gaps.
  check_flat_report(1LL << 62, (1 << 20) - 2000, 4, 1, false);
  check_flat_report(1LL << 62, (1 << 20) - 2000, 4, 1, true);
}

int main(void) {
  test_rates_and_energies_hold_at_any_count_rate();
  test_the_baseline_follows_a_changing_leakage();
  test_a_start_limit_keeps_large_xrays_from_reading_low();
  test_rates_hold_however_much_of_the_ramp_is_given_up();
  test_a_bad_setting_is_reported();
  test_the_largest_settings();
  test_a_long_run();
  test_drains_are_added_and_left_as_they_were();
  test_a_refused_report_says_why();
  test_reasons_and_verdicts_keep_their_numbers();
  test_a_bad_polarity_stops_only_its_call_inside_a_try();
  test_a_bad_count_stops_only_its_call_inside_a_try();
  test_pairs_on_an_aluminium_pad_are_not_found();
  test_801_drains_give_the_same_report_as_one_in_either_order();
  test_the_largest_reports();
}
