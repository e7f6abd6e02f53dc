// Compares the counter with a slow, plain model. The model sees a whole recording at once, adds up
// each filter afresh, and judges a pulse by looking both ways from it. It calls none of the
// library.

import random
import ../xray { Counter }
import ../src/fixtures { small }
import ../src/settings { Polarity, Settings }
import ../src/spectrum { Reason, Rejected, Spectrum }

// What the model knows about one sample.
data Point { voltage: Int, stream: Int, is_pulse: Bool, upset: Reason?, is_unsettled_by: Reason? }

type Model { settings: Settings, points: List<Point> = [] }

fn Model.spacing(self) -> Int {
  @settings.slow_length + @settings.fast_length + 2 * @settings.rise_time - 3
}

// A pulse is watched for this long, so that the fast filter has moved past what measures it.
fn Model.wait(self) -> Int { @spacing() + @settings.fast_length }

fn Model.sum(self, from: Int, size: Int) -> Int { @points[from..from + size].sum(p => p.voltage) }

// The slow filter, on each side of every sample on which a step detected at `time` may have risen.
fn Model.reading(self, time: Int) -> Int {
  length = @settings.slow_length
  earliest_rise = time - (@settings.fast_length + @settings.rise_time - 2)
  @sum(time + @settings.rise_time - 1, length) - @sum(earliest_rise - length, length)
}

fn Model.add_stream(edit self, samples: [i16], stream: Int) {
  s = @settings
  span = 2 * s.fast_length + s.rise_time - 1
  var cause = Reason.warm_up, unsettled_for = span - 1 + s.recovery_time
  for at, sample in samples {
    time = @points.size
    voltage = if s.polarity is :rising { Int(sample) } else { -Int(sample) }
    @points.push(Point { voltage, stream, is_pulse: false, upset: none, is_unsettled_by: none })

    if at >= span - 1 {
      fast = @sum(time + 1 - s.fast_length, s.fast_length) - @sum(time + 1 - span, s.fast_length)
      recent = @points[..time].last_items(span + s.rise_time - 3)
      @points[time].is_pulse =
        fast >= s.pulse_threshold * s.fast_length and not recent.any(point => point.is_pulse)

      if not s.clip_low < sample < s.clip_high { @points[time].upset = :clipped }
      if fast <= -s.reset_threshold * s.fast_length { @points[time].upset = :reset }
    }

    if @points[time].upset is some(upset) { (cause, unsettled_for) = (upset, 1 + s.recovery_time) }
    if unsettled_for + @spacing() > 0 { @points[time].is_unsettled_by = cause }
    unsettled_for -= 1
  }
}

// What would stop a pulse at `time` from being measured, apart from the baseline.
fn Model.obstacle(self, time: Int) -> Reason? {
  if time < 0 { return :warm_up }
  if @points[time].is_unsettled_by is some(cause) { return cause }
  if @points[..time].last_items(@spacing() - 1).any(point => point.is_pulse) { return :pile_up }

  for later in time + 1..time + @wait() {
    if later == @points.size or @points[later].stream != @points[time].stream { return :cut_off }
    if @points[later].upset is some(upset) { return upset }
    if @points[later].is_pulse and later < time + @spacing() { return :pile_up }
  }

  none
}

// Whether a pulse at `time` starts past the limit.
fn Model.is_past_limit(self, time: Int) -> Bool {
  limit = @settings.start_limit else return false
  voltage = @points[time - (@settings.fast_length + @settings.rise_time - 1)].voltage
  if @settings.polarity is :rising { voltage > limit } else { -voltage < limit }
}

// Goes through the recording, and tries on each sample the pulse that's due then, real or imagined.
fn Model.spectrum(self) -> Spectrum {
  s = @settings
  var out = Spectrum {
    bins: List.filled(s.bin_count, 0),
    ev_per_bin: s.ev_per_bin,
    pair_time: 2 * (s.fast_length + s.rise_time) - 3,
    threshold_micro_ev: s.pulse_threshold * s.micro_ev_per_count,
    pile_up_time: s.slow_length - s.fast_length,
  }

  var reasons = List<Reason>(), quiet = 0, readings = 0, total = 0

  for time in 1 - @wait()..@points.size {
    is_real = time >= 0 and @points[time].is_pulse
    is_ready = readings >= s.baseline_readings
    baseline = total.floor_div(s.baseline_readings)
    out.detected += Int(is_real)

    if @obstacle(time) is some(reason) {
      if is_real { reasons.push(reason) }
    } else if not is_real {
      out.usable_samples += Int(is_ready and not @is_past_limit(time))
      quiet += 1
      if quiet % @spacing() == 0 {
        total += @reading(time) - if is_ready { baseline } else { 0 }
        readings += 1
      }
    } else if not is_ready {
      reasons.push(:warm_up)
    } else if @is_past_limit(time) {
      reasons.push(:past_limit)
    } else {
      micro_ev = ((@reading(time) - baseline) * s.micro_ev_per_count).floor_div(s.slow_length)
      bin = micro_ev.floor_div(1_000_000).floor_div(s.ev_per_bin)
      if bin < 0 { reasons.push(:below_range) }
      if bin >= s.bin_count { reasons.push(:above_range) }
      if 0 <= bin < s.bin_count { out.bins[bin] += 1 }
    }
  }

  out.samples = @points.size
  out.unusable_samples = out.samples - out.usable_samples
  out.rejected = Rejected {
    pile_up: reasons.count(reason => reason is :pile_up),
    reset: reasons.count(reason => reason is :reset),
    clipped: reasons.count(reason => reason is :clipped),
    warm_up: reasons.count(reason => reason is :warm_up),
    cut_off: reasons.count(reason => reason is :cut_off),
    below_range: reasons.count(reason => reason is :below_range),
    above_range: reasons.count(reason => reason is :above_range),
    past_limit: reasons.count(reason => reason is :past_limit),
  }

  out
}

fn rejected_for(spectrum: Spectrum, reason: Reason) -> Int {
  match reason {
    :pile_up => spectrum.rejected.pile_up
    :reset => spectrum.rejected.reset
    :clipped => spectrum.rejected.clipped
    :warm_up => spectrum.rejected.warm_up
    :cut_off => spectrum.rejected.cut_off
    :below_range => spectrum.rejected.below_range
    :above_range => spectrum.rejected.above_range
    :past_limit => spectrum.rejected.past_limit
  }
}

// Drains the counter, and checks that every pulse and every sample is accounted for.
fn checked_drain(edit counter: Counter) -> Spectrum {
  drain = counter.drain()
  expect drain.detected == drain.bins.sum() + Reason.all.sum(reason => rejected_for(drain, reason))
  expect drain.samples == drain.usable_samples + drain.unusable_samples
  drain
}

// Pushes the streams in random pieces, with random drains, and returns the counts. The library adds
// its own drains, and the sum has to equal the model's one drain in every field.
fn compare(settings: Settings, streams: [List<i16>], edit rng: random.Rng) -> Spectrum {
  var model = Model { settings }, counter = Counter.new(settings)
  var total = checked_drain(edit counter)
  for stream, samples in streams {
    model.add_stream(samples, stream)

    var at = 0
    while at < samples.size {
      end = min(at + rng.below(if rng.chance(0.02) { 5000 } else { 30 }), samples.size)
      counter.push(samples[at..end])
      if rng.chance(0.2) { total = total.plus(checked_drain(edit counter)) }
      at = end
    }

    counter.end_stream()
  }

  expected = model.spectrum()
  expect total.plus(checked_drain(edit counter)) == expected
  expected
}

// A noisy ramp with steps of all sizes, glitches and resets.
fn recording(size: Size, polarity: Polarity, edit rng: random.Rng) -> List<i16> {
  var samples = List<i16>(), voltage = rng.between(-2000, 2000), slope = rng.between(-1, 3)
  for _ in 0..size {
    voltage += slope
    if rng.chance(0.02) { voltage += rng.between(-90, 400) }
    if rng.chance(0.005) { voltage += rng.between(10, 30) }
    if rng.chance(0.002) { slope = rng.between(-1, 3) }
    if voltage > 3100 or voltage < -3100 or rng.chance(0.001) { voltage = rng.between(-3050, 0) }

    noisy = voltage + rng.between(-3, 3)
    samples.push(i16(if polarity is :rising { noisy } else { -noisy }))
  }

  samples
}

const narrow = Settings {
  ..small,
  clip_low: -3000,
  clip_high: 3000,
  micro_ev_per_count: 2_345_678,
  ev_per_bin: 7,
  bin_count: 100,
}

type Few = Int where 1 <= it <= 4

test "the counter agrees with the model, whatever the settings" (
  polarity: Polarity,
  lengths: [Few; 5],
  seed: u32,
) {
  settings = Settings {
    ..narrow,
    polarity,
    rise_time: lengths[0],
    fast_length: lengths[1],
    slow_length: lengths[1] + lengths[2] * lengths[2],
    recovery_time: (lengths[3] - 1) * 3,
    baseline_readings: lengths[4],
  }

  var rng = random.new(seed), streams = List<List<i16>>()
  for size in [rng.below(600), rng.below(12), rng.below(300)] {
    streams.push(recording(size, polarity, edit rng))
  }

  _ = compare(settings, streams, edit rng)

  // The limit is one of the samples, so that some equal it.
  _ = compare(Settings { ..settings, start_limit: rng.choice(streams[0]) }, streams, edit rng)
}

test "the counter agrees with the model on samples that no detector would give" (
  streams: List<List<i16>>,
  start_limit: i16,
  seed: u32,
) {
  var rng = random.new(seed)
  shortest = Settings { ..narrow, rise_time: 1, fast_length: 1, slow_length: 2, recovery_time: 0 }
  _ = compare(shortest, streams, edit rng)
  _ = compare(Settings { ..shortest, start_limit }, streams, edit rng)
}

// Holds each sample of a recording for `factor` samples, with fresh noise.
fn stretched(samples: [i16], factor: Int, edit rng: random.Rng) -> List<i16> {
  List.filled_by(samples.size * factor, at => i16(samples[at / factor] + rng.between(-3, 3)))
}

test "the counter agrees with the model when its filters are longer than a group or a block" {
  set_time_limit(120s)
  (rise_time, fast_length, slow_length) =
    each((9, 33, 65), (70, 130, 300), (3, 2, 2100), (40, 1100, 1101))
  settings = Settings { ..narrow, rise_time, fast_length, slow_length, recovery_time: 70 }
  factor = (slow_length + fast_length + 2 * rise_time) / 16

  var rng = random.new(3), streams = List<List<i16>>()
  for size in [1500, 3, 100] {
    streams.push(stretched(recording(size, :rising, edit rng), factor, edit rng))
  }

  spectrum = compare(settings, streams, edit rng)
  expect spectrum.bins.sum() > 0 and spectrum.rejected.pile_up > 0 and spectrum.rejected.reset > 0

  limited = compare(Settings { ..settings, start_limit: 0 }, streams, edit rng)
  expect limited.bins.sum() > 0 and limited.rejected.past_limit > 0
}

test "the counter agrees with the model on a long recording that meets every outcome" {
  var rng = random.new(7), streams = List<List<i16>>()
  streams.push(recording(30_000, :rising, edit rng))
  for _ in 0..30 { streams.push(recording(300, :rising, edit rng)) }

  limits: List<i16?> = [none, 2000]
  for start_limit in limits {
    spectrum = compare(Settings { ..narrow, start_limit }, streams, edit rng)
    expect spectrum.bins.sum() > 100
      and spectrum.usable_samples > 0
      and spectrum.unusable_samples > 0
    for reason in Reason.all {
      expect rejected_for(spectrum, reason) > 0 or (reason is :past_limit and start_limit is none)
    }
  }
}
