// The settings that the tests start from.

import ./settings { Settings }

// Short filters, with a pair time of 7 samples and a minimum spacing of 13. A count is one eV and
// one bin, so a pulse's bin is its height.
pub const small = Settings {
  polarity: :rising,
  rise_time: 3,
  fast_length: 2,
  slow_length: 8,
  pulse_threshold: 20,
  reset_threshold: 100,
  recovery_time: 5,
  clip_low: -30_000,
  clip_high: 30_000,
  baseline_readings: 2,
  micro_ev_per_count: 1_000_000,
  ev_per_bin: 1,
  bin_count: 1000,
}

// README.md's settings, with a pair time of 15 samples and a minimum spacing of 51. A pulse's bin
// is half its height.
pub const typical = Settings {
  polarity: :rising,
  rise_time: 5,
  fast_length: 4,
  slow_length: 40,
  pulse_threshold: 50,
  reset_threshold: 200,
  recovery_time: 80,
  clip_low: -32_768,
  clip_high: 32_767,
  baseline_readings: 256,
  micro_ev_per_count: 5_000_000,
  ev_per_bin: 10,
  bin_count: 2048,
}

// README.md's settings, with a baseline that's known within 400 samples.
pub const quick_start = Settings { ..typical, baseline_readings: 4 }
