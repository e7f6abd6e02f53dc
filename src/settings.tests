import ./fixtures { small }

test "the timing follows from the lengths" {
  plan = Plan.new(small)
  expect plan.fast_span() == 6 and plan.pair_time() == 7
  expect plan.detection_lag() == 3 and plan.slow_gap() == 5 and plan.min_spacing() == 13
  expect plan.wait_time() == 15
}

// Otherwise two steps that the fast filter sees as one long pulse could be measured.
test "the pair time is less than the minimum spacing" (plan: Plan) {
  expect plan.pair_time() < plan.min_spacing()
}

test "a length or a clip range that's out of range is refused by name" {
  expect Plan.new(Settings { ..small, rise_time: each(0, 16_385) }) fails :rise_time
  expect Plan.new(Settings { ..small, fast_length: each(0, 16_385) }) fails :fast_length
  expect Plan.new(Settings { ..small, slow_length: each(2, 16_385) }) fails :slow_length
  expect Plan.new(Settings { ..small, clip_low: 4, clip_high: each(3, 5) }) fails :clip_range
}

test "a threshold or a recovery time that's out of range is refused by name" {
  expect Plan.new(Settings { ..small, pulse_threshold: each(0, 65_536) }) fails :pulse_threshold
  expect Plan.new(Settings { ..small, reset_threshold: each(0, 65_536) }) fails :reset_threshold
  expect Plan.new(Settings { ..small, recovery_time: each(-1, (1 << 32) + 1) }) fails :recovery_time
}

test "a setting of the baseline or the histogram that's out of range is refused by name" {
  readings = each(0, 65_537)
  gain = each(0, 1_000_000_001)
  expect Plan.new(Settings { ..small, baseline_readings: readings }) fails :baseline_readings
  expect Plan.new(Settings { ..small, micro_ev_per_count: gain }) fails :micro_ev_per_count
  expect Plan.new(Settings { ..small, ev_per_bin: each(0, 1_000_001) }) fails :ev_per_bin
  expect Plan.new(Settings { ..small, bin_count: each(0, (1 << 20) + 1) }) fails :bin_count
}

test "the narrowest settings are accepted" {
  narrow = Settings { ..small, rise_time: 1, fast_length: 1, slow_length: 2, clip_low: 29_998 }
  expect Plan.new(narrow).min_spacing() == 2
}
