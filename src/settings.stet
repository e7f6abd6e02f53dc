// What the caller chooses, and the timing that follows from it.

// Which way an X-ray moves the voltage. A reset moves it the other way.
pub type Polarity = rising | falling

// Times are in samples, and heights are in counts of the digitizer.
pub data Settings {
  polarity: Polarity,

  // How many samples a step takes to settle, from 1 (at once) to 16,384. Allow for the slowest.
  rise_time: Int,

  // How many samples the fast filter averages on each side of a step, from 1 to 16,384.
  fast_length: Int,

  // The same for the slow filter. It's more than fast_length, and at most 16,384.
  slow_length: Int,

  // The smallest step that's detected, from 1 to 65,535.
  pulse_threshold: Int,

  // The smallest step backward that's taken for a reset, from 1 to 65,535.
  reset_threshold: Int,

  // How many samples the voltage needs to settle after a reset or clipping, from 0 to 2^32.
  recovery_time: Int,

  // A sample at or below this is clipped.
  clip_low: i16,

  // A sample at or above this is clipped. There has to be a value between the two.
  clip_high: i16,

  // How many readings the baseline averages, from 1 to 65,536.
  baseline_readings: Int,

  // The energy of a step of one count, in millionths of an eV, from 1 to 10^9.
  micro_ev_per_count: Int,

  // The width of a bin in eV, from 1 to 10^6.
  ev_per_bin: Int,

  // How many bins the histogram has, from 1 to 2^20.
  bin_count: Int,

  // A pulse is rejected if it starts above this voltage, or below it with falling polarity. That's
  // judged by the sample fast_length + rise_time - 1 before its detection. Leave it out for no
  // limit.
  start_limit: i16? = none,
}

// The setting that was refused.
pub table BadSetting | rule: Str {
  rise_time          | "rise_time must be from 1 to 16384"
  fast_length        | "fast_length must be from 1 to 16384"
  slow_length        | "slow_length must be more than fast_length, and at most 16384"
  pulse_threshold    | "pulse_threshold must be from 1 to 65535"
  reset_threshold    | "reset_threshold must be from 1 to 65535"
  recovery_time      | "recovery_time must be from 0 to 4294967296"
  clip_range         | "clip_high must be at least 2 more than clip_low"
  baseline_readings  | "baseline_readings must be from 1 to 65536"
  micro_ev_per_count | "micro_ev_per_count must be from 1 to 1000000000"
  ev_per_bin         | "ev_per_bin must be from 1 to 1000000"
  bin_count          | "bin_count must be from 1 to 1048576"
}

// Says what the setting has to be.
export fn BadSetting.message(self) -> Str { @rule }

// These limits keep a filter's sums within 32 bits, and an energy's arithmetic within 64.
pub type Length = Int where 1 <= it <= 16_384
pub type Threshold = Int where 1 <= it <= 65_535
pub type Recovery = Int where 0 <= it <= 1 << 32
pub type ReadingCount = Int where 1 <= it <= 65_536
pub type Gain = Int where 1 <= it <= 1_000_000_000
pub type BinWidth = Int where 1 <= it <= 1_000_000
pub type BinCount = Int where 1 <= it <= 1 << 20

// Settings that have been checked.
pub data Plan {
  polarity: Polarity,
  rise_time: Length,
  fast_length: Length,
  slow_length: Length,
  pulse_threshold: Threshold,
  reset_threshold: Threshold,
  recovery_time: Recovery,
  clip_low: i16,
  clip_high: i16,
  baseline_readings: ReadingCount,
  micro_ev_per_count: Gain,
  ev_per_bin: BinWidth,
  bin_count: BinCount,
  start_limit: i16?,
} where fast_length < slow_length

// Every setting is in the range that its comment gives.
pub spec fn Settings.is_valid(self) -> Bool {
  1 <= @rise_time <= 16_384
    and 1 <= @fast_length < @slow_length <= 16_384
    and 1 <= @pulse_threshold <= 65_535
    and 1 <= @reset_threshold <= 65_535
    and 0 <= @recovery_time <= 1 << 32
    and @clip_low + 1 < @clip_high
    and 1 <= @baseline_readings <= 65_536
    and 1 <= @micro_ev_per_count <= 1_000_000_000
    and 1 <= @ev_per_bin <= 1_000_000
    and 1 <= @bin_count <= 1 << 20
}

// The settings that a plan holds. One that's added to Settings has to be added here too.
pub spec fn Plan.settings(self) -> Settings {
  Settings {
    polarity: @polarity,
    rise_time: @rise_time,
    fast_length: @fast_length,
    slow_length: @slow_length,
    pulse_threshold: @pulse_threshold,
    reset_threshold: @reset_threshold,
    recovery_time: @recovery_time,
    clip_low: @clip_low,
    clip_high: @clip_high,
    baseline_readings: @baseline_readings,
    micro_ev_per_count: @micro_ev_per_count,
    ev_per_bin: @ev_per_bin,
    bin_count: @bin_count,
    start_limit: @start_limit,
  }
}

pub fn Plan.new(settings: Settings) -> Plan fails BadSetting {
  claim succeeds == settings.is_valid()
  claim if succeeds { result.settings() == settings }

  rise_time = Length.of(settings.rise_time) else fail :rise_time
  fast_length = Length.of(settings.fast_length) else fail :fast_length
  slow_length = Length.of(settings.slow_length) else fail :slow_length
  if slow_length <= fast_length { fail :slow_length }
  if Int(settings.clip_high) - Int(settings.clip_low) < 2 { fail :clip_range }

  Plan {
    polarity: settings.polarity,
    rise_time,
    fast_length,
    slow_length,
    pulse_threshold: Threshold.of(settings.pulse_threshold) else fail :pulse_threshold,
    reset_threshold: Threshold.of(settings.reset_threshold) else fail :reset_threshold,
    recovery_time: Recovery.of(settings.recovery_time) else fail :recovery_time,
    clip_low: settings.clip_low,
    clip_high: settings.clip_high,
    baseline_readings: ReadingCount.of(settings.baseline_readings) else fail :baseline_readings,
    micro_ev_per_count: Gain.of(settings.micro_ev_per_count) else fail :micro_ev_per_count,
    ev_per_bin: BinWidth.of(settings.ev_per_bin) else fail :ev_per_bin,
    bin_count: BinCount.of(settings.bin_count) else fail :bin_count,
    start_limit: settings.start_limit,
  }
}

// Each filter is the sum of some samples, less the sum of as many earlier ones, with a gap between
// them for the step to rise in. The gaps are worked out here and aren't settings, since one that's
// too short would silently make small pulses read low.

// How many samples the fast filter looks at.
pub fn Plan.fast_span(self) -> Int { 2 * @fast_length + @rise_time - 1 }

// The longest that one step can keep the fast filter raised. If it's still raised after that, there
// has been another step. So two steps that begin closer than this may pass for one pulse.
pub fn Plan.pair_time(self) -> Int { @fast_span() + @rise_time - 2 }

// The longest that the fast filter can take to detect a step. A large one is detected on its first
// sample, but a small one only when the filter peaks.
pub fn Plan.detection_lag(self) -> Int { @fast_length + @rise_time - 2 }

// The slow filter's gap covers every sample on which a detected step may still have been rising.
pub fn Plan.slow_gap(self) -> Int { @detection_lag() + @rise_time - 1 }

// Pulses that are detected fewer than this many samples apart are too close to measure, since each
// may be in the other's slow filter.
pub fn Plan.min_spacing(self) -> Int { @slow_length + @slow_gap() }

// How long a pulse waits to be measured, counting the sample on which it's detected. A slow reset
// may not be detected until it fills the fast filter, which takes longer than finding a step does.
// So the wait lasts until the fast filter has moved past all that the slow one reads.
pub fn Plan.wait_time(self) -> Int { @min_spacing() + @fast_length }
