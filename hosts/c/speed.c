// Prints how many samples a second one core can count.
#include <stdio.h>
#include <stdlib.h>
#include <time.h>

#include "detector.h"

enum { SIZE = 4000000, PASSES = 20 };
static int16_t samples[SIZE];
static xray_Settings settings;

static void time_pushes(const char *what, size_t push_size) {
  xray_CounterOrBadSetting made = xray_Counter_new(&settings);
  if (made.kind != xray_CounterOrBadSetting_ok) abort();

  clock_t start = clock();
  for (int pass = 0; pass < PASSES; pass++) {
    for (size_t at = 0; at < SIZE; at += push_size) {
      xray_Counter_push(&made.ok, (xray_I16Slice){samples + at, push_size});
    }
  }

  double seconds = (double)(clock() - start) / CLOCKS_PER_SEC;
  double millions = PASSES * 1e-6 * SIZE;
  printf("%-26s %5zu a push: %5.0f million samples/s\n", what, push_size, millions / seconds);
  xray_drop_Counter(&made.ok);
}

static void record(double per_second) {
  const Line line = {"Fe", 6404, per_second};
  Detector detector = {.lines = &line, .line_count = 1, .beam = 1, .leakage = 0.1};
  detector_read(&detector, samples, SIZE);
}

int main(void) {
  settings = detector_settings;
  record(1e4);
  time_pushes("10,000 X-rays a second", 40000);
  record(1e5);
  time_pushes("100,000 X-rays a second", 40000);
  time_pushes("100,000 X-rays a second", 64);
  record(1e6);
  time_pushes("1,000,000 X-rays a second", 40000);

  // Two ways for a detector to go wrong.
  for (size_t at = 0; at < SIZE; at++) samples[at] = INT16_MAX;
  time_pushes("every sample clipped", 40000);
  for (size_t at = 0; at < SIZE; at++) samples[at] = (int16_t)(rand() % 60000 - 30000);
  time_pushes("full-scale noise", 40000);

  // A start limit is tested on every quiet sample.
  settings.start_limit = (xray_I16OrNone){.is_some = true, .value = 26000};
  record(1e4);
  time_pushes("10,000, with a limit", 40000);
  record(1e6);
  time_pushes("1,000,000, with a limit", 40000);
}
