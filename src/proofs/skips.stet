// Why the inspector may pass over many samples at once.

import ../baseline { Mean }
import ../spectrum { Reason }
import ../waveform { Waveform }
import ./replay { Slot, State }

pub proof fn waits_add_up(wave: Waveform, state: State, middle: Int, until: Int) {
  require middle <= until
  claim state.wait(wave, middle).wait(wave, until) == state.wait(wave, until)
  decreases until - middle

  if middle < until { waits_add_up(wave, state, middle, until - 1) }
}

pub proof fn runs_add_up(wave: Waveform, state: State, middle: Int, until: Int) {
  require middle <= until
  claim state.run(wave, middle).run(wave, until) == state.run(wave, until)
  decreases until - middle

  if middle < until { runs_add_up(wave, state, middle, until - 1) }
}

// There's nothing to take note of on this sample.
spec fn is_unmarked(wave: Waveform, state: State, time: Int) -> Bool {
  is_pulse = wave.is_raised(time) and time >= state.latest.time + wave.pair_time()
  time < state.watch_from or not (is_pulse or wave.is_reset(time) or wave.is_clipped(time))
}

// A state that would catch up with a run from `first` still would after some unmarked samples.
pub proof fn unmarked(wave: Waveform, first: State, state: State, from: Int, until: Int) {
  require first.now <= state.now <= from <= until, state.wait(wave, from) == first.run(wave, from)
  require every time in from..until { is_unmarked(wave, state, time) }
  claim state.wait(wave, until) == first.run(wave, until)
  decreases until - from

  if from < until { unmarked(wave, first, state, from, until - 1) }
}

// A run of samples that are all reset, or all clipped, can be noted on the first of them.
pub proof fn upset_run(wave: Waveform, state: State, upset: Reason, length: Int) {
  require length >= 1, state.now >= state.watch_from
  require every time in state.now..state.now + length {
    not wave.is_raised(time)
      and (wave.is_reset(time) or wave.is_clipped(time))
      and upset == if wave.is_reset(time) { Reason.reset } else { Reason.clipped }
  }

  spec (noted, until) = (state.note_upset(wave, upset, length), state.now + length)
  claim state.run(wave, until) == State { ..noted, now: until }
  claim noted.wait(wave, until) == State { ..noted, now: until }

  decreases length

  if length > 1 { upset_run(wave, state, upset, length - 1) }
  unsettled(wave, noted, until)
}

proof fn unsettled(wave: Waveform, state: State, until: Int) {
  require state.now <= until <= state.settled_at,
    not state.earlier.is_waiting,
    not state.latest.is_waiting
  claim state.wait(wave, until) == State { ..state, now: until }
  decreases until - state.now

  if state.now < until { unsettled(wave, state, until - 1) }
}

// The mean after a stretch of quiet samples, and how many of them were usable.
pub spec data Stretch { mean: Mean, usable: Int }

pub spec fn quiet_stretch(
  wave: Waveform,
  first: Mean,
  quiet_before: Int,
  from: Int,
  until: Int,
) -> Stretch {
  decreases until - from

  if until <= from { return Stretch { mean: first, usable: 0 } }
  last = until - 1
  var stretch = quiet_stretch(wave, first, quiet_before, from, last)
  stretch.usable += Int(stretch.mean.is_known() and not wave.is_past_limit(last - wave.delay()))
  if (quiet_before + until - from) % wave.spacing() == 0 {
    stretch.mean = stretch.mean.plus(wave.slow(last - wave.delay()))
  }

  stretch
}

pub proof fn past_limit_adds_up(wave: Waveform, from: Int, middle: Int, until: Int) {
  require from <= middle <= until
  claim wave.due_past_limit(from, middle) + wave.due_past_limit(middle, until)
    == wave.due_past_limit(from, until)
}

// The mean stays as it is from `middle` until the next reading.
pub proof fn no_reading(
  wave: Waveform,
  first: Mean,
  quiet_before: Int,
  from: Int,
  middle: Int,
  next: Int,
  until: Int,
) {
  require quiet_before >= 0,
    from <= middle <= until,
    middle <= next < middle + wave.spacing(),
    (quiet_before + next + 1 - from) % wave.spacing() == 0

  spec (before, end) = (quiet_stretch(wave, first, quiet_before, from, middle), min(next, until))
  spec within_limit = end - middle - wave.due_past_limit(middle, end)
  spec usable = before.usable + if before.mean.is_known() { within_limit } else { 0 }
  claim quiet_stretch(wave, first, quiet_before, from, end) == Stretch { mean: before.mean, usable }

  decreases until - middle

  if middle < end {
    no_reading(wave, first, quiet_before, from, middle, next, end - 1)
  }
}

// The samples up to `until` are decided by the earlier pulse alone, or else by the latest one
// alone.
pub spec fn depends_on_one(wave: Waveform, state: State, is_earlier: Bool, until: Int) -> Bool {
  handover = state.latest.time + wave.plan.fast_length
  has_room = state.latest.time - state.earlier.time >= 2 * wave.spacing()
  if is_earlier {
    until <= handover
  } else {
    state.now == until or not (state.earlier.is_waiting or (has_room and state.now < handover))
  }
}

// Then that pulse is measured if it's due, and all from some time after that is quiet.
pub proof fn wait_at_once(wave: Waveform, state: State, is_earlier: Bool, until: Int) {
  spec slot = if is_earlier { state.earlier } else { state.latest }

  require state.now <= until, depends_on_one(wave, state, is_earlier, until)
  require if slot.is_waiting { state.now <= slot.time + wave.delay() }

  spec is_due = slot.is_waiting and slot.time + wave.delay() < until
  spec quiet_from = max(state.now, max(slot.time, state.settled_at) + wave.spacing() + wave.delay())
  spec stretch = quiet_stretch(wave, state.mean, state.quiet_samples, quiet_from, until)
  claim state.wait(wave, until) == State {
    ..state,
    now: until,
    earlier: if is_due and is_earlier { Slot { time: slot.time } } else { state.earlier },
    latest: if is_due and not is_earlier { Slot { time: slot.time } } else { state.latest },
    entries: if is_due { state.entries + [state.measure(wave, slot.time)] } else { state.entries },
    mean: stretch.mean,
    quiet_samples: state.quiet_samples + max(until - quiet_from, 0),
    usable: state.usable + stretch.usable,
  }

  decreases until - state.now

  if state.now < until { wait_at_once(wave, state, is_earlier, until - 1) }
}
