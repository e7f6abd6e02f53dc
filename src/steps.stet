// What the filters make of a real ramp and a real step. This shows that the sums and the timing in
// waveform.stet and recording.stet are the right ones, and not just the ones that the code has.

import ./baseline { error_is_halved, steady_readings_give_their_level }
import ./recording { Recording }
import ./spectrum { fate_of }
import ./waveform { Waveform }

// The voltage rises by `slope` with each sample, from `from` up to `until`, at whatever level.
pub spec fn is_ramp(wave: Waveform, slope: Int, from: Int, until: Int) -> Bool {
  every time in from..until {
    wave.voltage(time) == wave.voltage(from) + slope * (time - from)
  }
}

// A step of any shape that begins on the sample `start`, and has settled `rise_time - 1` later.
pub spec data Step { start: Int, height: Int, slope: Int }

// The step is in the waveform, and there's nothing else but its ramp from `from` up to `until`.
pub spec fn Step.is_alone(self, wave: Waveform, from: Int, until: Int) -> Bool {
  (rise_time, settled) = (wave.plan.rise_time, @start + wave.plan.rise_time - 1)
  is_ramp(wave, @slope, from, @start)
    and is_ramp(wave, @slope, settled, until)
    and wave.voltage(settled) == wave.voltage(@start - 1) + @slope * rise_time + @height
}

// When the fast filter has the whole of a step that begins on `start`.
pub spec fn peak_time(wave: Waveform, start: Int) -> Int {
  start + wave.plan.fast_length + wave.plan.rise_time - 2
}

// What the fast filter makes of a ramp, as the height of a step.
pub spec fn ramp_height(wave: Waveform, slope: Int) -> Int {
  slope * (wave.plan.fast_length + wave.plan.rise_time - 1)
}

// The step reaches the threshold, and the fast filter sees nothing else as it peaks.
pub spec fn Step.is_visible(self, recording: Recording) -> Bool {
  (wave, peak) = (recording.wave, peak_time(recording.wave, @start))
  recording.is_watched(peak)
    and @is_alone(wave, wave.fast_from(peak), peak + 1)
    and @height + ramp_height(wave, @slope) >= wave.plan.pulse_threshold
}

// **A lone step is detected** between its start and its peak, if the ramp alone is too gentle to
// be.
pub proof fn lone_step_is_detected(recording: Recording, step: Step) {
  spec (wave, peak) = (recording.wave, peak_time(recording.wave, step.start))

  require step.is_visible(recording), ramp_height(wave, step.slope) < wave.plan.pulse_threshold
  require is_ramp(wave, step.slope, wave.fast_from(peak - wave.pair_time() + 1), step.start)

  claim any time in step.start..=peak { recording.is_pulse(time) }

  step_is_detected(recording, step)
  prove every time in peak - wave.pair_time() + 1..step.start { not wave.is_raised(time) } by {
    from = wave.fast_from(time)
    ramp_is_read(
      wave,
      step.slope,
      wave.fast_from(peak - wave.pair_time() + 1),
      step.start,
      from,
      time + 1,
      wave.plan.fast_length,
    )
  }
}

// **A lone step is never detected twice,** which would reject it as pile-up. So if it's visible,
// its only pulse is the one that `lone_step_is_detected` finds.
pub proof fn lone_step_is_one_pulse(recording: Recording, step: Step, first: Int, last: Int) {
  spec wave = recording.wave

  require first <= last, recording.is_pulse(first), recording.is_pulse(last)
  require step.is_alone(wave, wave.fast_from(first), last + 1)
  require ramp_height(wave, step.slope) < wave.plan.pulse_threshold

  claim first == last

  // The filter is only raised while it has some of the step, which is for one pair time.
  (from, until, settled) = (wave.fast_from(first), last + 1, step.start + wave.plan.rise_time - 1)
  length = wave.plan.fast_length
  if first < step.start {
    ramp_is_read(wave, step.slope, from, step.start, from, first + 1, length)
  }

  if settled <= wave.fast_from(last) {
    ramp_is_read(wave, step.slope, settled, until, wave.fast_from(last), until, length)
  }
}

// **Two steps that begin at least README.md's bound apart are two pulses.**
pub proof fn steps_are_told_apart(recording: Recording, first: Step, second: Step) {
  spec wave = recording.wave
  spec (first_peak, second_peak) = (peak_time(wave, first.start), peak_time(wave, second.start))

  require first.is_visible(recording), second.is_visible(recording)
  require second.start - first.start >= 2 * (wave.plan.fast_length + wave.plan.rise_time) - 3

  claim any time in first_peak - wave.pair_time() + 1..=first_peak { recording.is_pulse(time) }
  claim any time in first_peak + 1..=second_peak { recording.is_pulse(time) }

  // Each has a pulse within one pair time before its peak, and those two ranges don't overlap.
  step_is_detected(recording, first)
  step_is_detected(recording, second)  // The prover could find this one by itself.
}

// **A fall is a reset if it reaches the threshold in the fast filter,** whether it's a step
// backward, a steep ramp with a step of no height, or both.
pub proof fn fall_is_a_reset(wave: Waveform, fall: Step) {
  spec peak = peak_time(wave, fall.start)

  require fall.is_alone(wave, wave.fast_from(peak), peak + 1)

  claim wave.is_reset(peak)
    == (fall.height + ramp_height(wave, fall.slope) <= -wave.plan.reset_threshold)

  step_is_read(wave, fall, wave.fast_from(peak), peak + 1, wave.plan.fast_length)
}

// Wherever a reading of the baseline could be taken from `from` up to `until`, the ramp has this
// slope. Its level may be anything, and there may be any number of resets and pulses in between.
pub spec fn is_steady(recording: Recording, slope: Int, from: Int, until: Int) -> Bool {
  wave = recording.wave
  every time in from - wave.delay()..until - wave.delay() {
    if recording.is_quiet(time + wave.delay()) {
      is_ramp(wave, slope, wave.slow_from(time), wave.slow_until(time))
    }
  }
}

// **Rule 5.** On a steady slope, a lone step is measured at just its height, whatever the slope,
// the ramp's level and the step's shape.
pub proof fn energy_ignores_the_ramp(recording: Recording, step: Step, time: Int) {
  spec (wave, due) = (recording.wave, time + recording.wave.delay())

  require step.start <= time <= peak_time(wave, step.start), recording.is_measurable(time)
  require step.is_alone(wave, wave.slow_from(time), wave.slow_until(time))
  require is_steady(recording, step.slope, 0, due)

  claim recording.measurement(time) == fate_of(wave.plan, step.height * wave.plan.slow_length)

  reading = ramp_reading(wave, step.slope)
  step_is_read(wave, step, wave.slow_from(time), wave.slow_until(time), wave.plan.slow_length)
  prove wave.slow(time) == reading + step.height * wave.plan.slow_length
  baseline_follows_the_ramp(recording, step.slope, 0, due)
  steady_readings_give_their_level(
    wave.plan.baseline_readings,
    reading,
    readings(recording, 0, due),
  )
}

// What the slow filter reads on a ramp.
pub spec fn ramp_reading(wave: Waveform, slope: Int) -> Int {
  slope * wave.spacing() * wave.plan.slow_length
}

// How many readings of the baseline are taken from `from` up to `until`.
pub spec fn readings(recording: Recording, from: Int, until: Int) -> Int {
  range_list(from, until).count(time => recording.is_reading(time))
}

// The quiet time that a baseline's worth of readings should take.
pub spec fn baseline_time(wave: Waveform) -> Int { wave.plan.baseline_readings * wave.spacing() }

// **The baseline is known after just that much quiet time,** however it's broken up, and whatever
// the samples are.
pub proof fn baseline_is_known_in_time(recording: Recording, time: Int) {
  require time >= 0
  claim recording.baseline(time).is_known()
    == (recording.quiet_samples(time) >= baseline_time(recording.wave))

  baseline_counts_readings(recording, time)
  readings_keep_pace(recording, 0, time)
}

// **On a new slope, that much usable time at least halves the baseline's error,** however it's
// broken up.
pub proof fn baseline_catches_up(recording: Recording, slope: Int, from: Int, until: Int) {
  spec reading = ramp_reading(recording.wave, slope)

  require 0 <= from <= until, is_steady(recording, slope, from, until)
  require recording.baseline(from).is_known()
  require recording.usable_samples(until) - recording.usable_samples(from)
    >= baseline_time(recording.wave)

  claim 2 * recording.baseline(until).error(reading) <= recording.baseline(from).error(reading)

  baseline_counts_readings(recording, from)
  readings_keep_pace(recording, from, until)
  baseline_follows_the_ramp(recording, slope, from, until)
  error_is_halved(recording.baseline(from), reading, readings(recording, from, until))
}

proof fn readings_keep_pace(recording: Recording, from: Int, until: Int) {
  require 0 <= from <= until

  spec (before, after) = (recording.quiet_samples(from), recording.quiet_samples(until))
  spec spacing = recording.wave.spacing()
  claim readings(recording, from, until) * spacing
    == (after - after % spacing) - (before - before % spacing)
  claim recording.usable_samples(until) - recording.usable_samples(from) <= after - before

  decreases until - from

  if from < until { readings_keep_pace(recording, from, until - 1) }
}

proof fn baseline_counts_readings(recording: Recording, time: Int) {
  require time >= 0

  spec (mean, length) = (recording.baseline(time), recording.wave.plan.baseline_readings)
  claim mean.length == length and mean.count == min(readings(recording, 0, time), length)

  decreases time

  if time > 0 { baseline_counts_readings(recording, time - 1) }
}

// From when a slope sets in, every reading is that slope's.
proof fn baseline_follows_the_ramp(recording: Recording, slope: Int, from: Int, until: Int) {
  spec wave = recording.wave

  require 0 <= from <= until, is_steady(recording, slope, from, until)

  claim recording.baseline(until) == recording.baseline(from)
    .plus_many(ramp_reading(wave, slope), readings(recording, from, until))

  decreases until - from

  if from < until {
    baseline_follows_the_ramp(recording, slope, from, until - 1)
    time = until - 1 - wave.delay()
    (first, end) = (wave.slow_from(time), wave.slow_until(time))
    if recording.is_quiet(until - 1) {
      ramp_is_read(wave, slope, first, end, first, end, wave.plan.slow_length)
      prove wave.slow(time) == ramp_reading(wave, slope)
    }
  }
}

// At a step's peak the filter is raised, so there's a pulse then or not long before.
proof fn step_is_detected(recording: Recording, step: Step) {
  spec (wave, peak) = (recording.wave, peak_time(recording.wave, step.start))

  require step.is_visible(recording)

  claim any time in peak - wave.pair_time() + 1..=peak { recording.is_pulse(time) }

  step_is_read(wave, step, wave.fast_from(peak), peak + 1, wave.plan.fast_length)
  prove recording.is_pulse(peak)
    or any time in peak - wave.pair_time() + 1..peak { recording.is_pulse(time) }
}

// A filter whose two sums lie on each side of a step.
proof fn step_is_read(wave: Waveform, step: Step, from: Int, until: Int, length: Int) {
  spec settled = step.start + wave.plan.rise_time - 1

  require length >= 1,
    from + length <= step.start,
    settled <= until - length,
    step.is_alone(wave, from, until)

  claim wave.sum(until - length, until) - wave.sum(from, from + length)
    == length * (step.height + step.slope * (until - length - from))

  // Each sample of the later sum is this much above its partner in the earlier one.
  difference = step.height + step.slope * (until - length - from)
  sums_differ(wave, from, until - length, length, difference)
}

// A filter that lies within a ramp.
proof fn ramp_is_read(
  wave: Waveform,
  slope: Int,
  first: Int,
  end: Int,
  from: Int,
  until: Int,
  length: Int,
) {
  require length >= 1,
    first <= from <= until - length,
    until <= end,
    is_ramp(wave, slope, first, end)
  claim wave.sum(until - length, until) - wave.sum(from, from + length)
    == length * slope * (until - length - from)

  // As in `step_is_read`, with no step.
  difference = slope * (until - length - from)
  sums_differ(wave, from, until - length, length, difference)
}

proof fn sums_differ(wave: Waveform, a: Int, b: Int, length: Int, difference: Int) {
  require length >= 0,
    every k in 0..length { wave.voltage(b + k) == wave.voltage(a + k) + difference }
  claim wave.sum(b, b + length) - wave.sum(a, a + length) == length * difference
  decreases length

  if length > 0 { sums_differ(wave, a, b, length - 1, difference) }
}
