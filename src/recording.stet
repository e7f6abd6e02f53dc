// What a counter ought to make of a recording. This is the specification that the proofs hold the
// code to, and it says nothing of pushes or drains.

import ./baseline { Mean }
import ./settings { Plan }
import ./spectrum { Fate, Reason, fate_of }
import ./waveform { Waveform }

// The samples, and how many of them there were at each end of a stream.
pub spec data Recording { wave: Waveform, ends: List<Int> }

pub spec fn Recording.followed_by(self, samples: [i16]) -> Recording {
  Recording { ..self, wave: @wave.followed_by(samples) }
}

pub spec fn Recording.ended(self) -> Recording {
  Recording { ..self, ends: @ends + [@wave.samples.size] }
}

// All that the fast filter looks at is from one stream.
pub spec fn Recording.is_watched(self, time: Int) -> Bool {
  0 <= @wave.fast_from(time) and every end in @ends { end <= @wave.fast_from(time) or time < end }
}

// A pulse is detected where the fast filter is raised, unless the pulse before can explain that.
pub spec fn Recording.is_pulse(self, time: Int) -> Bool {
  decreases time

  if time < 0 { return false }
  @is_watched(time)
    and @wave.is_raised(time)
    and every before in time - @wave.pair_time() + 1..time { not @is_pulse(before) }
}

pub spec fn Recording.is_calm(self, time: Int) -> Bool {
  @is_watched(time) and not @wave.is_reset(time) and not @wave.is_clipped(time)
}

// Nothing would spoil a pulse that was detected at this time.
pub spec fn Recording.is_clear(self, time: Int) -> Bool {
  spacing = @wave.spacing()
  (every other in time - spacing + 1..time + spacing { other == time or not @is_pulse(other) })
    and every near in time - spacing - @wave.plan.recovery_time..=time + @wave.delay() {
      @is_calm(near)
    }
}

// A pulse that was due to be measured on this sample would be clear, but there's none.
pub spec fn Recording.is_quiet(self, time: Int) -> Bool {
  @is_clear(time - @wave.delay()) and not @is_pulse(time - @wave.delay())
}

pub spec fn Recording.quiet_samples(self, until: Int) -> Int {
  range_list(0, until).count(time => @is_quiet(time))
}

// The baseline is read once for each minimum spacing of quiet time.
pub spec fn Recording.is_reading(self, time: Int) -> Bool {
  @is_quiet(time) and @quiet_samples(time + 1) % @wave.spacing() == 0
}

// The mean of the slow filter on the readings before `time`.
pub spec fn Recording.baseline(self, time: Int) -> Mean {
  decreases time

  if time <= 0 { return Mean { length: @wave.plan.baseline_readings } }
  last = time - 1
  if not @is_reading(last) { return @baseline(last) }
  @baseline(last).plus(@wave.slow(last - @wave.delay()))
}

// A pulse that's detected at this time is measured.
pub spec fn Recording.is_measurable(self, time: Int) -> Bool {
  @is_clear(time) and @baseline(time + @wave.delay()).is_known() and not @wave.is_past_limit(time)
}

// Where it's counted then.
pub spec fn Recording.measurement(self, time: Int) -> Fate {
  fate_of(@wave.plan, @wave.slow(time) - @baseline(time + @wave.delay()).level())
}

// Time is held to the same test as a pulse.
pub spec fn Recording.is_usable(self, time: Int) -> Bool {
  @is_measurable(time - @wave.delay()) and not @is_pulse(time - @wave.delay())
}

// This sample isn't calm, for this reason.
pub spec fn Recording.is_upset(self, time: Int, reason: Reason) -> Bool {
  if not @is_watched(time) { return reason is :warm_up }
  if @wave.is_reset(time) { return reason is :reset }
  @wave.is_clipped(time) and reason is :clipped
}

// This reason is true of a pulse that's detected at `time`. Several may be.
pub spec fn Recording.is_spoiled(self, time: Int, reason: Reason) -> Bool {
  spacing = @wave.spacing()
  (first, due) = (time - spacing - @wave.plan.recovery_time, time + @wave.delay())
  match reason {
    :pile_up => any other in time - spacing + 1..time + spacing {
      other != time and @is_pulse(other)
    }
    :reset | :clipped => any near in first..=due { @is_upset(near, reason) }
    :warm_up => not @baseline(due).is_known()
      or any near in first..=time { @is_upset(near, reason) }
    :cut_off => any end in @ends { time < end <= due }
    :past_limit => @wave.is_past_limit(time) and @is_clear(time) and @baseline(due).is_known()
    :below_range | :above_range => false
  }
}

// A pulse that has been counted: when it was detected, and where it went.
pub spec data Entry { time: Int, fate: Fate }

// It was a pulse, and it went by its measurement if it could be measured, and else was rejected
// for a true reason.
pub spec fn Recording.is_right(self, entry: Entry) -> Bool {
  @is_pulse(entry.time)
    and if @is_measurable(entry.time) {
      entry.fate == @measurement(entry.time)
    } else {
      entry.fate is :rejected(reason) and @is_spoiled(entry.time, reason)
    }
}

pub spec fn Recording.without_limit(self) -> Recording {
  Recording { ..self, wave: Waveform { ..@wave, plan: Plan { ..@wave.plan, start_limit: none } } }
}

// What the start limit makes of a pulse, given where it would have gone with none.
pub spec fn Recording.limited(self, entry: Entry) -> Entry {
  was_measured = entry.fate is :binned(_) | :rejected(:below_range) | :rejected(:above_range)
  if not (was_measured and @wave.is_past_limit(entry.time)) { return entry }
  Entry { time: entry.time, fate: :rejected(:past_limit) }
}

// When each pulse before `until` was detected, in order.
pub spec fn Recording.pulses(self, until: Int) -> List<Int> {
  range_list(0, until).filter(time => @is_pulse(time))
}

pub spec fn Recording.usable_samples(self, until: Int) -> Int {
  range_list(0, until).count(time => @is_usable(time))
}
