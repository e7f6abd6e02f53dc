// An inspector that takes one sample at a time. The real one is proved to be in the same state as
// this one, and this one to follow src/recording.stet, so a reader needn't trust anything here.

import ../baseline { Mean }
import ../recording { Entry, Recording }
import ../spectrum { Reason, fate_of }
import ../waveform { Waveform }

pub spec data Slot { time: Int, is_waiting: Bool = false }

pub spec data State {
  now: Int = 0,
  earlier: Slot,
  latest: Slot,
  watch_from: Int,
  settled_at: Int,
  upset: Reason = :warm_up,
  mean: Mean,
  quiet_samples: Int = 0,

  // What has been counted, whether or not it has been drained.
  entries: List<Entry> = [],
  usable: Int = 0,
}

pub spec fn State.first(wave: Waveform) -> State {
  watch_from = -wave.fast_from(0)
  State {
    earlier: Slot { time: -2 * wave.spacing() },
    latest: Slot { time: -wave.spacing() },
    watch_from,
    settled_at: watch_from + wave.plan.recovery_time,
    mean: Mean { length: wave.plan.baseline_readings },
  }
}

// The times of the pulses that are waiting, in order.
pub spec fn State.waiting(self) -> List<Int> {
  (if @earlier.is_waiting { [@earlier.time] } else { [] })
    + if @latest.is_waiting { [@latest.time] } else { [] }
}

pub spec fn State.reject_earlier(self, reason: Reason) -> State {
  if not @earlier.is_waiting { return self }
  entry = Entry { time: @earlier.time, fate: :rejected(reason) }
  State { ..self, earlier: Slot { time: @earlier.time }, entries: @entries + [entry] }
}

pub spec fn State.reject_latest(self, reason: Reason) -> State {
  if not @latest.is_waiting { return self }
  entry = Entry { time: @latest.time, fate: :rejected(reason) }
  State { ..self, latest: Slot { time: @latest.time }, entries: @entries + [entry] }
}

pub spec fn State.note_upset(self, wave: Waveform, upset: Reason, length: Int) -> State {
  settled_at = max(@settled_at, @now + length + wave.plan.recovery_time)
  State { ..@reject_earlier(upset).reject_latest(upset), settled_at, upset }
}

pub spec fn State.note_pulse(self, wave: Waveform) -> State {
  is_piled_up = @now - @latest.time < wave.spacing()
  before = if is_piled_up { @reject_latest(:pile_up) } else { self }
  after = State { ..before, earlier: before.latest, latest: Slot { time: @now, is_waiting: true } }
  if @now - @settled_at < wave.spacing() { return after.reject_latest(@upset) }
  if is_piled_up { after.reject_latest(:pile_up) } else { after }
}

pub spec fn State.end_stream(self, wave: Waveform) -> State {
  watch_from = @now - wave.fast_from(0)
  settled_at = max(@settled_at, watch_from + wave.plan.recovery_time)
  State {
    ..@reject_earlier(:cut_off).reject_latest(:cut_off),
    watch_from,
    settled_at,
    upset: :warm_up,
  }
}

// Takes note of whatever is marked on the sample `now`.
pub spec fn State.note(self, wave: Waveform) -> State {
  if @now < @watch_from { return self }
  var state = self
  if wave.is_reset(@now) or wave.is_clipped(@now) {
    state = @note_upset(wave, if wave.is_reset(@now) { :reset } else { :clipped }, 1)
  }

  is_pulse = wave.is_raised(@now) and @now >= @latest.time + wave.pair_time()
  if is_pulse { state.note_pulse(wave) } else { state }
}

// The entry for a waiting pulse that's due.
pub spec fn State.measure(self, wave: Waveform, time: Int) -> Entry {
  if not @mean.is_known() { return Entry { time, fate: :rejected(:warm_up) } }
  if wave.is_past_limit(time) { return Entry { time, fate: :rejected(:past_limit) } }
  Entry { time, fate: fate_of(wave.plan, wave.slow(time) - @mean.level()) }
}

pub spec fn State.is_quiet(self, wave: Waveform, at: Int) -> Bool {
  (time, spacing) = (at - wave.delay(), wave.spacing())
  time >= @settled_at + spacing
    and (time >= @latest.time + spacing
      or @earlier.time + spacing <= time <= @latest.time - spacing)
}

// Accounts for the sample `now`.
pub spec fn State.tick(self, wave: Waveform) -> State {
  time = @now - wave.delay()
  var next = State { ..self, now: @now + 1 }
  if @earlier.is_waiting and @earlier.time == time {
    next.earlier.is_waiting = false
    next.entries = @entries + [@measure(wave, time)]
  } else if @latest.is_waiting and @latest.time == time {
    next.latest.is_waiting = false
    next.entries = @entries + [@measure(wave, time)]
  } else if @is_quiet(wave, @now) {
    next.usable += Int(@mean.is_known() and not wave.is_past_limit(time))
    next.quiet_samples += 1
    if next.quiet_samples % wave.spacing() == 0 { next.mean = @mean.plus(wave.slow(time)) }
  }

  next
}

// The state after the first `size` samples of a recording, and any end of a stream there.
pub spec fn replay(recording: Recording, size: Int) -> State {
  decreases size
  claim result.now == max(size, 0)

  wave = recording.wave
  state = if size <= 0 {
    State.first(wave)
  } else {
    replay(recording, size - 1).note(wave).tick(wave)
  }

  if recording.ends.has(max(size, 0)) { state.end_stream(wave) } else { state }
}

// Accounts for the samples up to `until`, as if none of them were marked.
pub spec fn State.wait(self, wave: Waveform, until: Int) -> State {
  decreases until - @now
  claim result.now == max(@now, until)
  claim result.earlier.time == @earlier.time and result.latest.time == @latest.time
  claim result.watch_from == @watch_from and result.settled_at == @settled_at

  if until <= @now { self } else { @wait(wave, until - 1).tick(wave) }
}

// Goes through the samples up to `until`.
pub spec fn State.run(self, wave: Waveform, until: Int) -> State {
  decreases until - @now
  claim result.now == max(@now, until)

  if until <= @now { self } else { @run(wave, until - 1).note(wave).tick(wave) }
}
