// Tests that reports tell the truth about specimens on the simulated detector.
//
// With no argument, it runs `gate_tests`. Given a seed, it runs those and `slow_tests` with that seed.
// Both lists are at the end.
#include <math.h>
#include <string.h>
#include <sys/wait.h>
#include <unistd.h>

#include "harness.h"

static int failures;

// Sets of verdicts.
enum {
  FOUND = 1 << xray_Verdict_found,
  DOUBTFUL = 1 << xray_Verdict_doubtful,
  ABSENT = DOUBTFUL | 1 << xray_Verdict_not_found,
};

// The lines to list, and the verdicts that are right for each.
typedef struct {
  int flank_size, size;
  xray_Line lines[MAX_LINES];
  int verdicts[MAX_LINES];
} Listing;

static void check_report(const char *name, const xray_Spectrum *s, Listing listing) {
  xray_LineSlice lines = {listing.lines, listing.size};
  xray_FindingListOrRefusal report = xray_report(s, SAMPLE_RATE, listing.flank_size, lines);
  EXPECT(report.kind == xray_FindingListOrRefusal_ok);
  for (int i = 0; i < listing.size; i++) {
    xray_Finding line = report.ok.data[i];
    if (listing.verdicts[i] & 1 << line.verdict) continue;

    const char *verdicts[] = {"not found", "doubtful", "found"};
    fprintf(stderr, "%s: %d to %d eV is %s, with a net of %.0f and pairs of %.0f\n", name,
            (int)listing.lines[i].from_ev, (int)listing.lines[i].until_ev, verdicts[line.verdict],
            line.net, line.pairs);
    failures++;
  }
  xray_drop_FindingList(&report.ok);
}

static void check_run(const char *name, Run run, Listing listing) {
  xray_Spectrum s = count(run);
  check_report(name, &s, listing);
  xray_drop_Spectrum(&s);
}

static const Specimen carbon = {{{"C", 277, 100000}}};

// Lists carbon and oxygen.
static Listing carbon_lines(int oxygen) {
  return (Listing){8, 2, {{167, 387}, {415, 635}}, {FOUND, oxygen}};
}

static void test_carbon_is_not_taken_for_oxygen(void) {
  check_run("carbon", run_of(carbon, 10), carbon_lines(DOUBTFUL));
}

static void test_carbon_is_not_taken_for_oxygen_in_a_weak_beam_or_a_compound(void) {
  Run weak = run_of(carbon, 60);
  weak.beam = 0.2;
  check_run("carbon in a weak beam", weak, carbon_lines(DOUBTFUL));
  Specimen carbide = {{{"C", 277, 50000}, {"Si", 1740, 50000}}};
  check_run("silicon carbide", run_of(carbide, 10), carbon_lines(DOUBTFUL));
}

static void test_real_oxygen_is_found_beside_carbon(void) {
  Specimen oxidized = {{{"C", 277, 90000}, {"O", 525, 10000}}};
  check_run("real oxygen", run_of(oxidized, 10), carbon_lines(FOUND));
}

// Lists aluminium and silicon.
static Listing aluminium_lines(int silicon) {
  return (Listing){8, 2, {{1377, 1597}, {1630, 1850}}, {FOUND, silicon}};
}

static void test_aluminium_and_carbon_are_not_taken_for_silicon(void) {
  Run sooty = run_of((Specimen){{{"Al", 1487, 50000}, {"C", 277, 5000}}}, 10);
  sooty.settings.pulse_threshold = 100;
  check_run("aluminium and carbon", sooty, aluminium_lines(DOUBTFUL));
}

static void test_aluminium_and_boron_are_not_taken_for_silicon(void) {
  Specimen boride = {{{"Al", 1487, 50000}, {"B", 183, 20000}}};
  check_run("aluminium and boron", run_of(boride, 10), aluminium_lines(DOUBTFUL));
}

static void test_real_silicon_is_found_beside_aluminium(void) {
  Specimen alloy = {{{"Al", 1487, 50000}, {"Si", 1740, 2500}}};
  Specimen trace = {{{"Al", 1487, 5000}, {"Si", 1740, 50}}};
  check_run("real silicon", run_of(alloy, 10), aluminium_lines(FOUND));
  check_run("a trace of silicon", run_of(trace, 20), aluminium_lines(FOUND));
}

// Lists aluminium, chlorine and silver.
static Listing pad_lines(int flank_size, int silver) {
  return (Listing){flank_size, 3, {{1377, 1597}, {2512, 2732}, {2874, 3094}}, {FOUND, FOUND, silver}};
}

static Run in_bins_of(int ev_per_bin, Run run) {
  run.settings.ev_per_bin = ev_per_bin;
  run.settings.bin_count = 20480 / ev_per_bin;
  return run;
}

static void test_the_pairs_of_the_pad_are_not_found_in_wide_bins(void) {
  check_run("the pad in wide bins", in_bins_of(100, run_of(pad, 2)), pad_lines(1, DOUBTFUL));
}

static void test_the_pairs_of_one_line_are_not_found_in_wide_bins(void) {
  const struct {
    int ev, ev_per_bin;
    xray_Line absent;
  } rows[] = {{1487, 20, {2954, 3314}}, {1254, 40, {2512, 2732}}, {1254, 100, {2442, 2802}}};
  for (int i = 0; i < 3; i++) {
    int ev = rows[i].ev;
    Run run = in_bins_of(rows[i].ev_per_bin, run_of((Specimen){{{"pure", ev, 100000}}}, 10));
    Listing listing = {8, 2, {{ev - 180, ev + 180}, rows[i].absent}, {FOUND, DOUBTFUL}};
    check_run("one line in wide bins", run, listing);
  }
}

static void test_pairs_are_not_found_in_a_window_that_cuts_their_peak(void) {
  Run run = run_of((Specimen){{{"pure", 808, 187667}}}, 2);
  run.settings.pulse_threshold = 92;
  run.settings.slow_length = 20;
  check_run("half a peak", run, (Listing){8, 2, {{668, 948}, {1398, 1618}}, {FOUND, ABSENT}});

  run = run_of((Specimen){{{"Al", 1487, 100000}}}, 6);
  run.settings.slow_length = 15;
  check_run("half a peak", run, (Listing){8, 2, {{1317, 1647}, {2630, 2990}}, {FOUND, ABSENT}});
}

// Adds 10 seconds of a weaker beam to a run.
static void check_sum(const char *name, Run run, double weak_beam, Listing listing) {
  xray_Spectrum total = count(run);
  run.beam = weak_beam;
  run.seconds = 10;
  xray_Spectrum weak = count(run);
  add(&total, &weak);
  check_report(name, &total, listing);
  xray_drop_Spectrum(&total);
  xray_drop_Spectrum(&weak);
}

static void test_a_weak_run_does_not_hide_the_pairs_of_a_strong_one(void) {
  check_sum("the pad's sum", run_of(pad, 2), 0.05, pad_lines(8, DOUBTFUL));
}

static void test_pairs_are_not_hidden_by_a_run_with_no_beam_or_by_a_start_limit(void) {
  check_sum("the pad and no beam", run_of(pad, 2), 0, pad_lines(8, DOUBTFUL));
  Run limited = run_of(pad, 2);
  limited.settings.start_limit = (xray_I16OrNone){.is_some = true, .value = 0};
  check_sum("the pad's sum with a start limit", limited, 0.05, pad_lines(8, DOUBTFUL));
}

static void test_real_silver_is_found_in_a_sum(void) {
  Run run = run_of(pad, 2);
  run.specimen.lines[3] = (Line){"Ag", 2984, 4000};
  check_sum("real silver", run, 0.05, pad_lines(8, FOUND));
}

static Run noisy_run(double per_second, double seconds, double leakage, int threshold) {
  Run run = run_of((Specimen){{{"Al", 1487, per_second}, {"Fe", 6404, per_second}}}, seconds);
  run.leakage = leakage;
  run.settings.pulse_threshold = threshold;
  return run;
}

// Returns whether the report was refused. That has to be for noise, unless the noise left no usable
// time. If it wasn't, aluminium and iron have to be within 1% and so many errors of these rates.
static bool is_refused_or_true(Run run, const double rates[2], double errors) {
  xray_Spectrum s = count(run);
  const xray_Line lines[] = {{1337, 1637}, {6254, 6554}};
  xray_FindingListOrRefusal report = xray_report(&s, SAMPLE_RATE, 8, (xray_LineSlice){lines, 2});
  const char *why = s.usable_samples > 0 ? "noise" : "the drain has no usable time";
  xray_drop_Spectrum(&s);
  if (report.kind == xray_FindingListOrRefusal_failed) {
    xray_Text message = xray_Refusal_message(&report.failed);
    EXPECT(message.size >= strlen(why) && memcmp(message.data, why, strlen(why)) == 0);
    xray_drop_Text(&message);
    return true;
  }

  for (int i = 0; i < 2; i++) {
    xray_Finding line = report.ok.data[i];
    if (fabs(line.rate - rates[i]) <= 0.01 * rates[i] + errors * line.rate_error) continue;

    fprintf(stderr, "leakage %g, threshold %d: %s reads %.0f +- %.0f, and not %.0f\n", run.leakage,
            (int)run.settings.pulse_threshold, run.specimen.lines[i].name, line.rate,
            line.rate_error, rates[i]);
    failures++;
  }
  xray_drop_FindingList(&report.ok);
  return false;
}

// If a long run with this ramp and threshold isn't refused, its rates have to be within 1% of those
// of a quiet one.
static bool is_long_run_refused(double leakage, int threshold) {
  return is_refused_or_true(noisy_run(15000, 10, leakage, threshold), (double[]){15018, 14655}, 0);
}

static void test_a_run_on_a_steep_ramp_is_refused(void) { EXPECT(is_long_run_refused(4, 50)); }

static void test_a_run_on_a_gentler_ramp_or_with_a_low_threshold_is_refused(void) {
  EXPECT(is_long_run_refused(3.5, 50));
  EXPECT(is_long_run_refused(0.1, 25));
  EXPECT(is_long_run_refused(0.1, 20));
}

static void test_a_run_whose_threshold_is_above_the_noise_has_true_rates(void) {
  EXPECT(!is_long_run_refused(2, 50));
  EXPECT(!is_long_run_refused(0.1, 30));
  EXPECT(!is_long_run_refused(4, 80));
}

static int between(int low, int high) { return low + (int)(lrand48() % (high - low + 1)); }

// Draws a strong line, which is often barely over the threshold. It may have a weaker one with it,
// which is partly or wholly under the threshold.
static Run draw_run_near_the_threshold(double seconds) {
  int threshold = between(50, 100), threshold_ev = threshold * EV_PER_COUNT;
  Line strong = {.name = "strong"}, light = {.name = "light"};
  strong.ev = threshold_ev + (between(0, 1) ? between(25, 45) : between(45, 2500));
  strong.per_second = between(50000, 300000);
  light.ev = between(threshold_ev / 2, threshold_ev);
  light.per_second = between(0, 2) ? between(0, strong.per_second / 3) : 0;

  Run run = run_of((Specimen){{strong, light}}, seconds);
  run.settings.pulse_threshold = threshold;
  return run;
}

// The strong line is found, and nothing is in any window from there to past twice its energy.
static void check_nothing_is_above(const char *name, const xray_Spectrum *s, int flank_size, int ev) {
  xray_Line strong = {ev - 130 - s->ev_per_bin, ev + 140};
  for (int64_t from = strong.until_ev; from < 2 * ev + 200; from += 10) {
    check_report(name, s, (Listing){flank_size, 2, {strong, {from, from + 220}}, {FOUND, ABSENT}});
  }
}

static void test_nothing_absent_is_found_whatever_is_near_the_threshold(void) {
  for (int draw = 0; draw < 24; draw++) {
    Run run = draw_run_near_the_threshold(0.5);
    xray_Spectrum s = count(run);
    check_nothing_is_above("near the threshold", &s, 8, run.specimen.lines[0].ev);
    xray_drop_Spectrum(&s);
  }
}

static void test_nothing_absent_is_found_whatever_the_bins_and_the_filter(void) {
  for (int draw = 0; draw < 48; draw++) {
    int ev_per_bin = between(1, draw % 2 ? 200 : 20), flank_size = between(1, draw % 2 ? 8 : 20);
    Line strong = {.name = "strong"};
    strong.ev = flank_size * ev_per_bin + between(600, 2000);
    strong.per_second = between(50000, 300000);

    Run run = in_bins_of(ev_per_bin, run_of((Specimen){{strong}}, 0.5));
    run.settings.slow_length = between(10, 60);
    xray_Spectrum s = count(run);
    check_nothing_is_above("any bins", &s, flank_size, strong.ev);
    xray_drop_Spectrum(&s);
  }
}

static void test_nothing_absent_is_found_whatever_weaker_run_is_added(void) {
  for (int draw = 0; draw < 24; draw++) {
    Run strong = draw_run_near_the_threshold(0.25);
    strong.settings.slow_length = between(10, 60);
    strong.settings.start_limit.is_some = between(0, 1);
    strong.settings.start_limit.value = between(-15000, 26000);

    Run weak = strong;
    weak.beam = between(0, 2) ? between(1, 20) / 100.0 : 0;
    weak.settings.slow_length = between(10, 60);

    // Adding one drain many times is quicker than counting for longer.
    xray_Spectrum total = count(strong), more = count(weak);
    for (int times = between(1, 40); times > 0; times--) add(&total, &more);
    check_nothing_is_above("any sum", &total, 8, strong.specimen.lines[0].ev);
    xray_drop_Spectrum(&total);
    xray_drop_Spectrum(&more);
  }
}

static void test_a_report_is_refused_or_true_whatever_the_noise(void) {
  int refused = 0;
  for (int draw = 0; draw < 32; draw++) {
    int per_second = between(10000, 50000), threshold = between(15, 60);
    Run run = noisy_run(per_second, 0.5, between(0, 40) / 10.0, threshold);

    // Iron loses 2.3% to resets and to the edges of its window.
    refused += is_refused_or_true(run, (double[]){per_second, 0.977 * per_second}, 4);
  }
  EXPECT(5 <= refused && refused <= 27);
}

typedef void Test(void);

static Test *const gate_tests[] = {
  test_carbon_is_not_taken_for_oxygen,
  test_aluminium_and_carbon_are_not_taken_for_silicon,
  test_the_pairs_of_the_pad_are_not_found_in_wide_bins,
  test_pairs_are_not_found_in_a_window_that_cuts_their_peak,
  test_a_weak_run_does_not_hide_the_pairs_of_a_strong_one,
  test_a_run_on_a_steep_ramp_is_refused,
  test_nothing_absent_is_found_whatever_is_near_the_threshold,
  test_nothing_absent_is_found_whatever_the_bins_and_the_filter,
  test_nothing_absent_is_found_whatever_weaker_run_is_added,
  test_a_report_is_refused_or_true_whatever_the_noise,
};

static Test *const slow_tests[] = {
  test_carbon_is_not_taken_for_oxygen_in_a_weak_beam_or_a_compound,
  test_real_oxygen_is_found_beside_carbon,
  test_aluminium_and_boron_are_not_taken_for_silicon,
  test_real_silicon_is_found_beside_aluminium,
  test_the_pairs_of_one_line_are_not_found_in_wide_bins,
  test_pairs_are_not_hidden_by_a_run_with_no_beam_or_by_a_start_limit,
  test_real_silver_is_found_in_a_sum,
  test_a_run_on_a_gentler_ramp_or_with_a_low_threshold_is_refused,
  test_a_run_whose_threshold_is_above_the_noise_has_true_rates,
};

// The detector is slow to simulate, so each test has a process of its own.
static void start(Test *const *tests, size_t size) {
  for (size_t i = 0; i < size; i++) {
    pid_t child = fork();
    EXPECT(child >= 0);
    if (child > 0) continue;

    srand48(seed);
    tests[i]();
    exit(failures > 0);
  }
}

int main(int argc, char **argv) {
  if (argc > 1) {
    seed = strtoull(argv[1], NULL, 10);
    start(slow_tests, sizeof slow_tests / sizeof *slow_tests);
  }
  start(gate_tests, sizeof gate_tests / sizeof *gate_tests);

  for (int status; wait(&status) > 0;) failures += status != 0;
  return failures > 0;
}
