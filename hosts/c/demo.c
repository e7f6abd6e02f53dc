// Looks at a cracked stainless steel part with a weak beam and then a strong one. The strong beam
// loses about half its X-rays to pile-up, and the usable time makes up for that. Each run ends with
// a report on which lines are really there.
#include <inttypes.h>
#include <stdio.h>
#include <stdlib.h>

#include "detector.h"

// The rates are for a beam of 1 nA. The chlorine and copper are contamination.
static const Line specimen[] = {
  {"O", 525, 3000},    {"Cl", 2622, 2000},     {"Cr", 5415, 6000},
  {"Fe", 6404, 16000}, {"Fe Kb", 7058, 2000}, {"Cu", 8048, 1000},
};
enum { LINES = sizeof specimen / sizeof *specimen, BLOCK = 40000 };

// What the lab looks for. There's no manganese or nickel, but an oxygen X-ray and a chromium one
// add up to about manganese's energy.
static const struct {
  const char *name;
  int64_t ev;
} suspects[] = {{"chlorine", 2622}, {"manganese", 5899}, {"nickel", 7478}, {"copper", 8048}};
enum { SUSPECTS = sizeof suspects / sizeof *suspects };

static xray_Spectrum acquire(double nanoamps, double seconds) {
  xray_CounterOrBadSetting made = xray_Counter_new(&detector_settings);
  if (made.kind == xray_CounterOrBadSetting_failed) {
    xray_Str message = xray_BadSetting_message(made.failed);
    fprintf(stderr, "%.*s\n", (int)message.size, message.data);
    exit(1);
  }

  Detector detector = {.lines = specimen, .line_count = LINES, .beam = nanoamps, .leakage = 0.1};
  static int16_t samples[BLOCK];
  for (int block = 0; block < seconds * SAMPLE_RATE / BLOCK; block++) {
    detector_read(&detector, samples, BLOCK);
    xray_Counter_push(&made.ok, (xray_I16Slice){samples, BLOCK});
  }

  xray_Counter_end_stream(&made.ok);
  xray_Spectrum spectrum = xray_Counter_drain(&made.ok);
  xray_drop_Counter(&made.ok);
  return spectrum;
}

// Draws the first 9 keV, in columns of 120 eV.
static void draw(const xray_Spectrum *spectrum) {
  enum { COLUMNS = 75, BINS_PER_COLUMN = 12, ROWS = 10 };
  int64_t columns[COLUMNS] = {0}, tallest = 0;
  for (int bin = 0; bin < COLUMNS * BINS_PER_COLUMN; bin++) {
    int64_t height = columns[bin / BINS_PER_COLUMN] += spectrum->bins.data[bin];
    if (height > tallest) tallest = height;
  }

  for (int row = ROWS; row > 0; row--) {
    for (int at = 0; at < COLUMNS; at++) {
      double fill = (double)columns[at] * ROWS / tallest - (row - 1);
      putchar(fill > 0.66 ? '#' : fill > 0.2 ? '.' : row == 1 ? '_' : ' ');
    }
    putchar('\n');
  }
  printf("%-25s%-25s%-25s\n", "0 keV", "3 keV", "6 keV");
}

static void print_findings(const xray_Spectrum *spectrum) {
  // A narrower window would leave copper's tails in its flanks, and make it read low.
  xray_Line lines[SUSPECTS];
  for (int i = 0; i < SUSPECTS; i++) {
    lines[i] = (xray_Line){suspects[i].ev - 180, suspects[i].ev + 180};
  }

  xray_LineSlice listed = {lines, SUSPECTS};
  xray_FindingListOrRefusal made = xray_report(spectrum, SAMPLE_RATE, 8, listed);
  if (made.kind == xray_FindingListOrRefusal_failed) {
    xray_Text message = xray_Refusal_message(&made.failed);
    fprintf(stderr, "%.*s\n", (int)message.size, message.data);
    exit(1);
  }

  const char *verdicts[] = {
    [xray_Verdict_not_found] = "not found",
    [xray_Verdict_doubtful] = "doubtful",
    [xray_Verdict_found] = "found",
  };
  printf("suspect    gross  background      net  error   pairs  per usable second  verdict\n");
  for (int i = 0; i < SUSPECTS; i++) {
    xray_Finding f = made.ok.data[i];
    printf("%-9s %6.0f %11.1f %8.1f %6.1f %7.1f %9.1f +- %5.1f  %s\n", suspects[i].name, f.gross,
           f.background, f.net, f.error, f.pairs, f.rate, f.rate_error, verdicts[f.verdict]);
  }
  putchar('\n');
  xray_drop_FindingList(&made.ok);
}

static void report(double nanoamps, double seconds) {
  xray_Spectrum s = acquire(nanoamps, seconds);
  double usable_seconds = s.usable_samples / SAMPLE_RATE;
  printf("%g nA for %g s, of which %.3f s was usable\n", nanoamps, seconds, usable_seconds);
  printf("%" PRId64 " pulses, with %" PRId64 " lost to pile-up and %" PRId64 " to resets\n",
         s.detected, s.rejected.pile_up, s.rejected.reset);
  draw(&s);

  printf("line    counts   per second per nA   per usable second per nA\n");
  for (const Line *line = specimen; line < specimen + LINES; line++) {
    int64_t counts = counts_near(&s, line->ev);
    printf("%-5s %8" PRId64 " %19.0f %26.0f\n", line->name, counts, counts / seconds / nanoamps,
           counts / usable_seconds / nanoamps);
  }
  putchar('\n');
  print_findings(&s);
  xray_drop_Spectrum(&s);
}

int main(void) {
  report(1, 2);
  report(10, 2);
}
