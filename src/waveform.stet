// What the filters ought to read, as plain sums of the samples. Only the proofs use this.
//
// Every length is spelled out from the settings, so that a slip in the Plan's timing breaks a
// proof.

import ./settings { Plan }

// All the samples that a counter has been pushed. A time is a position in them.
pub spec data Waveform { plan: Plan, samples: List<i16> }

// A sample, turned so that X-rays step upward. It's 0 where there's no sample.
pub spec fn Waveform.voltage(self, time: Int) -> Int {
  claim -32_768 <= result <= 32_768

  if not 0 <= time < @samples.size { return 0 }
  if @plan.polarity is :rising { Int(@samples[time]) } else { -Int(@samples[time]) }
}

// Adds up the voltage from `from` up to, but not including, `until`.
pub spec fn Waveform.sum(self, from: Int, until: Int) -> Int {
  decreases until - from

  if until <= from { 0 } else { @sum(from, until - 1) + @voltage(until - 1) }
}

// The first sample that the fast filter looks at when `time` is its last.
pub spec fn Waveform.fast_from(self, time: Int) -> Int {
  time + 2 - 2 * @plan.fast_length - @plan.rise_time
}

pub spec fn Waveform.fast(self, time: Int) -> Int {
  length = @plan.fast_length
  @sum(time + 1 - length, time + 1) - @sum(@fast_from(time), @fast_from(time) + length)
}

pub spec fn Waveform.is_raised(self, time: Int) -> Bool {
  @fast(time) >= @plan.pulse_threshold * @plan.fast_length
}

pub spec fn Waveform.is_reset(self, time: Int) -> Bool {
  @fast(time) <= -@plan.reset_threshold * @plan.fast_length
}

pub spec fn Waveform.is_clipped(self, time: Int) -> Bool {
  0 <= time < @samples.size and not @plan.clip_low < @samples[time] < @plan.clip_high
}

// A step that's detected at `time` may have been rising from `rise_from` up to `rise_until`.
pub spec fn Waveform.rise_from(self, time: Int) -> Int {
  time + 2 - @plan.fast_length - @plan.rise_time
}

pub spec fn Waveform.rise_until(self, time: Int) -> Int { time + @plan.rise_time - 1 }

// Its starting voltage is past the start limit.
pub spec fn Waveform.is_past_limit(self, time: Int) -> Bool {
  limit = @plan.start_limit else return false
  start = time - (@plan.fast_length + @plan.rise_time - 1)
  sample = @samples.get(start) else 0
  if @plan.polarity is :rising { sample > limit } else { sample < limit }
}

// It's measured on each side of that, from `slow_from` up to `slow_until`.
pub spec fn Waveform.slow_from(self, time: Int) -> Int { @rise_from(time) - @plan.slow_length }
pub spec fn Waveform.slow_until(self, time: Int) -> Int { @rise_until(time) + @plan.slow_length }

// The slow filter's reading for a pulse that's detected at `time`.
pub spec fn Waveform.slow(self, time: Int) -> Int {
  (from, until, length) = (@slow_from(time), @slow_until(time), @plan.slow_length)
  @sum(until - length, until) - @sum(from, from + length)
}

// README.md's pair time, which is the least distance at which two steps are sure to be told apart.
pub spec fn Waveform.pair_time(self) -> Int { 2 * (@plan.fast_length + @plan.rise_time) - 3 }

// README.md's minimum spacing.
pub spec fn Waveform.spacing(self) -> Int {
  @plan.slow_length + @plan.fast_length + 2 * @plan.rise_time - 3
}

// How many samples after its detection a pulse is measured.
pub spec fn Waveform.delay(self) -> Int { @spacing() + @plan.fast_length - 1 }

// On how many of these samples a pulse that was due would have started past the limit.
pub spec fn Waveform.due_past_limit(self, from: Int, until: Int) -> Int {
  range_list(from, until).count(due => @is_past_limit(due - @delay()))
}

pub spec fn Waveform.followed_by(self, samples: [i16]) -> Waveform {
  Waveform { plan: @plan, samples: @samples + samples }
}
