// The settings that the tests start from.

import ./settings { Settings }

// Short filters, with a pulse width of 7 samples and a minimum spacing of 13. A count is one eV and
// one bin, so a pulse's bin is its height.
pub const small = Settings {
  polarity: :rising,
  rise_time: 3,
  fast_length: 2,
  slow_length: 8,
  pulse_threshold: 20,
  reset_threshold: 100,
  recovery_time: 5,
  clip_low: -30_000,
  clip_high: 30_000,
  baseline_readings: 2,
  micro_ev_per_count: 1_000_000,
  ev_per_bin: 1,
  bin_count: 1000,
}
