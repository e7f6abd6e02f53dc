// Why a replay counts what src/recording.stet says that it should.

import ../recording { Recording }
import ../spectrum { Reason }
import ./replay { Slot, State, replay }

pub proof fn replay_is_right(recording: Recording, size: Int) {
  require size >= 0

  spec state = replay(recording, size)
  claim every entry in state.entries { recording.is_right(entry) }
  claim state.entries.map(entry => entry.time) + state.waiting() == recording.pulses(size)
  claim every time in state.waiting() { size <= time + recording.wave.delay() }
  claim state.usable == recording.usable_samples(size)

  replay_follows(recording, size)
}

// The state knows of the marks before `noted`, and the ends of streams up to `ended`.
spec fn follows(recording: Recording, state: State, noted: Int, ended: Int) -> Bool {
  knows_pulses(recording, state, noted)
    and knows_stream(recording, state, ended)
    and knows_upsets(recording, state, noted)
    and knows_waiting(recording, state, state.earlier)
    and knows_waiting(recording, state, state.latest)
    and has_counted(recording, state, noted)
}

spec fn knows_pulses(recording: Recording, state: State, noted: Int) -> Bool {
  (earlier, latest, wave) = (state.earlier.time, state.latest.time, recording.wave)
  earlier + wave.pair_time() <= latest < noted
    and (recording.is_pulse(earlier) or earlier <= -wave.spacing())
    and (recording.is_pulse(latest) or latest <= -wave.spacing())
    and every time in earlier + 1..noted { time == latest or not recording.is_pulse(time) }
}

spec fn knows_stream(recording: Recording, state: State, ended: Int) -> Bool {
  start = recording.wave.fast_from(state.watch_from)
  (start == 0 or (0 <= start <= ended and recording.ends.has(start)))
    and every end in recording.ends { end <= start or end > ended }
}

spec fn knows_upsets(recording: Recording, state: State, noted: Int) -> Bool {
  last = state.settled_at - recording.wave.plan.recovery_time - 1
  state.watch_from - 1 <= last < max(noted, state.watch_from)
    and recording.is_upset(last, state.upset)
    and every time in last + 1..noted { recording.is_calm(time) }
}

spec fn is_first_for_a_while(recording: Recording, time: Int) -> Bool {
  every before in time - recording.wave.spacing() + 1..time { not recording.is_pulse(before) }
}

spec fn knows_waiting(recording: Recording, state: State, slot: Slot) -> Bool {
  (spacing, later) = (recording.wave.spacing(), state.latest.time - slot.time)
  slot.is_waiting
    == (state.now <= slot.time + recording.wave.delay()
      and slot.time >= state.settled_at + spacing
      and (later == 0 or later >= spacing)
      and is_first_for_a_while(recording, slot.time))
}

spec fn has_counted(recording: Recording, state: State, noted: Int) -> Bool {
  (every entry in state.entries { recording.is_right(entry) })
    and state.entries.map(entry => entry.time) + state.waiting() == recording.pulses(noted)
    and state.quiet_samples == recording.quiet_samples(state.now)
    and state.mean == recording.baseline(state.now)
    and state.usable == recording.usable_samples(state.now)
}

proof fn replay_follows(recording: Recording, size: Int) {
  require size >= 0
  claim follows(recording, replay(recording, size), size, size)
  decreases size

  wave = recording.wave
  if size > 0 {
    before = replay(recording, size - 1)
    replay_follows(recording, size - 1)
    note_follows(recording, before)
    tick_follows(recording, before.note(wave))

    // A stream may end after any sample.
    end_follows(recording, before.note(wave).tick(wave))
  }
}

proof fn end_follows(recording: Recording, state: State) {
  require state.now >= 0, follows(recording, state, state.now, state.now - 1)

  spec after = if recording.ends.has(state.now) { state.end_stream(recording.wave) } else { state }
  claim follows(recording, after, state.now, state.now)

  if recording.ends.has(state.now) { prove not recording.is_calm(state.now) }
}

// A sample that isn't calm spoils every pulse that's waiting.
proof fn rejections_are_right(recording: Recording, state: State, reason: Reason) {
  require has_counted(recording, state, state.now), not recording.is_calm(state.now)
  require if reason is :cut_off {
    recording.ends.has(state.now)
  } else {
    recording.is_watched(state.now) and recording.is_upset(state.now, reason)
  }

  require knows_pulses(recording, state, state.now), state.settled_at >= 0
  require knows_waiting(recording, state, state.earlier),
    knows_waiting(recording, state, state.latest)
  claim has_counted(recording, state.reject_earlier(reason).reject_latest(reason), state.now)
}

proof fn note_follows(recording: Recording, state: State) {
  require state.now >= 0, follows(recording, state, state.now, state.now)
  claim follows(recording, state.note(recording.wave), state.now + 1, state.now)

  (now, wave) = (state.now, recording.wave)
  prove recording.is_watched(now) == (now >= state.watch_from)
  prove recording.is_pulse(now)
    == (now >= state.watch_from
      and wave.is_raised(now)
      and now >= state.latest.time + wave.pair_time())

  reason: Reason = if wave.is_reset(now) { :reset } else { :clipped }
  is_upset = recording.is_watched(now) and not recording.is_calm(now)
  middle = if is_upset { state.note_upset(wave, reason, 1) } else { state }
  if is_upset { rejections_are_right(recording, state, reason) }
  if recording.is_pulse(now) { pulse_follows(recording, middle) }
}

proof fn pulse_follows(recording: Recording, state: State) {
  spec (now, after) = (state.now, state.note_pulse(recording.wave))

  require recording.is_pulse(now),
    now >= state.latest.time + recording.wave.pair_time(),
    now >= state.watch_from >= 0
  require knows_pulses(recording, state, now), knows_upsets(recording, state, now + 1)
  require knows_waiting(recording, state, state.earlier),
    knows_waiting(recording, state, state.latest)
  require has_counted(recording, state, now)

  claim knows_pulses(recording, after, now + 1)
  claim knows_waiting(recording, after, after.earlier)
    and knows_waiting(recording, after, after.latest)
  claim has_counted(recording, after, now + 1)

  prove recording.pulses(now + 1) == recording.pulses(now) + [now]
}

proof fn tick_follows(recording: Recording, state: State) {
  require state.now >= 0, follows(recording, state, state.now + 1, state.now)
  claim follows(recording, state.tick(recording.wave), state.now + 1, state.now)

  (now, wave) = (state.now, recording.wave)
  time = now - wave.delay()
  quiet_is_known(recording, state)
  prove if state.earlier.is_waiting and state.earlier.time == time {
    recording.is_clear(time) and recording.is_pulse(time)
  }

  prove recording.usable_samples(now + 1)
    == recording.usable_samples(now) + Int(recording.is_usable(now))
}

proof fn quiet_is_known(recording: Recording, state: State) {
  require state.now >= 0, follows(recording, state, state.now + 1, state.now)
  claim state.is_quiet(recording.wave, state.now) == recording.is_quiet(state.now)

  prove recording.is_watched(state.now) == (state.now >= state.watch_from)
}
