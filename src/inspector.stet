// Decides which pulses can be measured, and which samples are usable time.
//
// A pulse waits until `wait_time - 1` more samples have gone by, and is measured on the last of
// them unless something has spoiled it. A sample is usable if a pulse that was due to be measured
// on it would have been. So pulses and time are held to one test, and their ratio is the true rate.

import ./baseline { Baseline }
import ./filters { Filters, max_block }
import ./proofs/replay { Slot, State }
import ./proofs/skips
import ./recording { Entry }
import ./settings { Plan }
import ./spectrum { Count, Fate, Reason, Spectrum, fate_of, max_count }

// Some pulses that have been counted, the samples that went with them, and how many were usable.
pub spec data Tally { entries: List<Entry> = [], samples: Int = 0, usable: Int = 0 }

// A number of samples since the inspector was made, with room for a recovery on either side.
type Time = Int where -(1 << 33) <= it <= max_count + (1 << 33)

// When a pulse was detected, and whether it's waiting to be measured.
data Pulse { time: Time, is_waiting: Bool = false }
type Which = earlier | latest

pub type Inspector {
  pub readonly plan: Plan,
  baseline: Baseline,

  // How many samples so far have been quiet. The baseline is only read on those.
  quiet_samples: Count = 0,

  // The counts since the last drain. Its `detected` includes the pulses that are still waiting.
  pub readonly counts: Spectrum,

  // The first sample that hasn't been counted as usable or unusable.
  pub readonly now: Count = 0,

  // The last two pulses. The wait is longer than the minimum spacing, so both may be waiting.
  earlier: Pulse,
  latest: Pulse,

  // The first sample on which the fast filter sees only this stream.
  watch_from: Time,

  // The first sample that can be trusted after the latest upset, and what that was. An upset is a
  // reset, a clipped sample or the start of a stream.
  settled_at: Time,
  upset: Reason = :warm_up,

  // The pulses in `counts`, and all that earlier drains have returned. Only the proofs use these,
  // so they're never stored.
  pub readonly entries: ProofOnly<List<Entry>> = proof_only([]),
  pub readonly drained: ProofOnly<Tally> = proof_only(Tally {}),
}
  // **Every pulse is counted once,** unless it's waiting.
  claim @counts.detected == @counts.entered() + Int(@earlier.is_waiting) + Int(@latest.is_waiting)
  claim @counts.entered() == @entries.size
  claim every fate: Fate {
    @counts.count(fate) == @entries.count(entry => entry.fate == fate)
  }
  // **Every sample is counted once.**
  claim @counts.samples == @counts.usable_samples + @counts.unusable_samples
  claim @drained.samples + @counts.samples == @now
  claim @counts.bins.size == @plan.bin_count and @counts.ev_per_bin == @plan.ev_per_bin
  claim @counts.pair_time == @plan.pair_time()
  claim @counts.threshold_micro_ev == @plan.pulse_threshold * @plan.micro_ev_per_count
  claim @counts.pile_up_time == @plan.min_spacing() - @plan.pair_time()
  claim every method { @plan == old @plan }
  // No pulse waits past its time, or is still the earlier one when a third comes.
  claim if @earlier.is_waiting {
    0 <= @earlier.time <= @latest.time - @plan.min_spacing()
      and @now < @earlier.time + @plan.wait_time()
  }
  claim if @latest.is_waiting {
    0 <= @latest.time and @now < @latest.time + @plan.wait_time()
  }
  claim @latest.time <= @now
  claim @watch_from < @now + @plan.fast_span()
  // No count can overflow before the time does.
  claim @counts.samples <= @now and @counts.detected <= max(@latest.time + 1, 0)
  claim @quiet_samples <= @now

// How many pulses are waiting to be measured.
fn Inspector.waiting(self) -> Int { Int(@earlier.is_waiting) + Int(@latest.is_waiting) }

// The same state, as the inspector that takes one sample at a time would keep it.
pub spec fn Inspector.state(self) -> State {
  State {
    now: @now,
    earlier: Slot { time: @earlier.time, is_waiting: @earlier.is_waiting },
    latest: Slot { time: @latest.time, is_waiting: @latest.is_waiting },
    watch_from: @watch_from,
    settled_at: @settled_at,
    upset: @upset,
    mean: @baseline.mean(),
    quiet_samples: @quiet_samples,
    entries: @drained.entries + @entries,
    usable: @drained.usable + @counts.usable_samples,
  }
}

pub fn Inspector.new(plan: Plan) -> Inspector {
  watch_from = plan.fast_span() - 1
  Inspector {
    plan,
    baseline: Baseline.new(plan.baseline_readings),
    counts: Spectrum.empty(plan),
    earlier: Pulse { time: -2 * plan.min_spacing() },
    latest: Pulse { time: -plan.min_spacing() },
    watch_from,
    settled_at: watch_from + plan.recovery_time,
  }
}

// Goes through the block that the filters have just loaded.
pub fn Inspector.scan(edit self, filters: Filters) {
  require @now + filters.block_size <= max_count
  proved require filters.plan == @plan and filters.block_start() == @now
  claim @now == old @now + filters.block_size
  claim @state() == (old self).state().run(filters.wave, @now)
  claim @counts.samples == old @counts.samples + filters.block_size

  block_start = @now
  var from = max(@watch_from - block_start, 0)
  spec (wave, first, end) = (filters.wave, @state(), block_start + filters.block_size)
  proof skips.unmarked(wave, first, first, block_start, min(block_start + from, end))
  while filters.next_marked(from, max(@next_pulse_from() - block_start, 0)) is some(at) {
    decreases max_block - from
    invariant block_start <= @now <= block_start + min(from, filters.block_size)
    invariant block_start + from >= @watch_from
    invariant @state().wait(wave, min(block_start + from, end))
      == first.run(wave, min(block_start + from, end))

    time = block_start + at
    spec before = @state().wait(wave, time)
    proof skips.unmarked(wave, first, @state(), block_start + from, time)
    mark = filters.mark(at)

    // A digitizer can stay clipped for a long time, so take a run at once if it can hold no pulse.
    length = if mark.is_raised { 1 } else { filters.run_length(at) }
    upset: Reason = if mark.is_reset { :reset } else { :clipped }
    if mark.is_reset or mark.is_clipped {
      @advance(time, filters, block_start)
      @note_upset(upset, length)
      prove @state() == before.note_upset(wave, upset, length)
    }

    spec noted = if mark.is_reset or mark.is_clipped { @state() } else { before }
    if mark.is_raised and time >= @next_pulse_from() {
      @advance(time, filters, block_start)
      prove @state() == noted
      @note_pulse()
      prove @state() == noted.note_pulse(wave)
    }

    prove if mark.is_raised { @state() == before.note(wave) }
    prove @state().wait(wave, time + length) == before.run(wave, time + length) by {
      if not mark.is_raised { skips.upset_run(wave, before, upset, length) }
    }

    proof skips.runs_add_up(wave, first, time, time + length)
    from = at + length
  }

  proof skips.unmarked(wave, first, @state(), min(block_start + from, end), end)
  @advance(block_start + filters.block_size, filters, block_start)
}

// Until this time, the latest pulse explains a raised filter. After it, only another step can.
fn Inspector.next_pulse_from(self) -> Int { @latest.time + @plan.pair_time() }

// Takes note of a pulse that's detected on the sample `now`.
fn Inspector.note_pulse(edit self) {
  proved require @next_pulse_from() <= @now < max_count

  is_piled_up = @now - @latest.time < @plan.min_spacing()
  if is_piled_up { @latest.reject(:pile_up, edit @counts, edit @entries) }
  @counts.detected += 1
  @earlier = @latest
  @latest = Pulse { time: @now, is_waiting: true }

  // An upset is blamed first, since the ringing after a reset would otherwise pass for pile-up.
  if @now - @settled_at < @plan.min_spacing() {
    @latest.reject(@upset, edit @counts, edit @entries)
  }

  if is_piled_up { @latest.reject(:pile_up, edit @counts, edit @entries) }
}

// Takes note of a reset or of clipping on the `length` samples from `now`.
fn Inspector.note_upset(edit self, upset: Reason, length: Size) {
  proved require @now + length <= max_count

  @reject_waiting(upset)
  @settled_at = max(@settled_at, @now + length + @plan.recovery_time)
  @upset = upset
}

fn Inspector.reject_waiting(edit self, reason: Reason) {
  @earlier.reject(reason, edit @counts, edit @entries)
  @latest.reject(reason, edit @counts, edit @entries)
}

// Counts the pulse under this reason, unless it has been counted already.
fn Pulse.reject(
  edit self,
  reason: Reason,
  edit counts: Spectrum,
  edit entries: ProofOnly<List<Entry>>,
) {
  proved require counts.rejected.total() + Int(@is_waiting) <= max_count

  if not @is_waiting { return }
  counts.rejected.enter(reason)
  entries = proof_only(entries + [Entry { time: @time, fate: :rejected(reason) }])
  @is_waiting = false
}

// Accounts for the samples from `now` up to `until`. Anything on them has already been noted.
fn Inspector.advance(edit self, until: Count, filters: Filters, block_start: Count) {
  proved require block_start <= @now <= until <= block_start + filters.block_size
  proved require filters.plan == @plan and filters.block_start() == block_start
  claim @now == until and @counts.samples == old @counts.samples + until - old @now
  claim @state() == (old self).state().wait(filters.wave, until)

  // What's due before the handover arrived too long before the latest pulse to pile up with it. At
  // high rates there's seldom room for anything there, and it's faster to see that first.
  handover = @latest.time + @plan.fast_length
  has_room = @earlier.is_waiting or @latest.time - @earlier.time >= 2 * @plan.min_spacing()
  if @now < handover and has_room {
    @account(:earlier, min(handover, until), filters, block_start)
  }

  proof skips.waits_add_up(filters.wave, (old self).state(), @now, until)
  @account(:latest, until, filters, block_start)
}

// Measures one of the last two pulses if it's due before `until`, and counts the time after it.
inline fn Inspector.account(
  edit self,
  which: Which,
  until: Count,
  filters: Filters,
  block_start: Count,
) {
  proved require block_start <= @now <= until <= block_start + filters.block_size
  proved require filters.plan == @plan and filters.block_start() == block_start
  proved require skips.depends_on_one(filters.wave, @state(), which is :earlier, until)
  claim @now == until and @counts.samples == old @counts.samples + until - old @now
  claim @state() == (old self).state().wait(filters.wave, until)

  proof skips.wait_at_once(filters.wave, @state(), which is :earlier, until)
  edit pulse = if which is :earlier { @earlier } else { @latest }
  due = pulse.time + @plan.wait_time() - 1
  if pulse.is_waiting and due < until {
    if @baseline.level() is some(level) {
      if filters.is_past_limit(due - block_start) {
        pulse.reject(:past_limit, edit @counts, edit @entries)
      } else {
        reading = filters.slow(due - block_start)
        @counts.enter_measured(@plan, reading, level)
        spec fate = fate_of(@plan, reading - level)
        @entries = proof_only(@entries + [Entry { time: pulse.time, fate }])
        pulse.is_waiting = false
      }
    } else {
      pulse.reject(:warm_up, edit @counts, edit @entries)
    }
  }

  // On a quiet sample, the slow filter reads just what it would for a pulse with no height.
  spacing = @plan.min_spacing()
  quiet_from = max(@now, max(pulse.time, @settled_at) + spacing + @plan.wait_time() - 1)
  var usable = 0
  if quiet_from < until {
    usable =
      follow_baseline(edit @baseline, @quiet_samples, quiet_from, until, filters, block_start)
    @quiet_samples += until - quiet_from
  }

  @counts.samples += until - @now
  @counts.usable_samples += usable
  @counts.unusable_samples += until - @now - usable
  @now = until
}

// Reads the baseline on a stretch of quiet samples, and returns how many of them are usable. It's
// read past the start limit too, so that the limit changes no pulse's energy.
inline fn follow_baseline(
  edit baseline: Baseline,
  quiet_before: Count,
  from: Count,
  until: Count,
  filters: Filters,
  block_start: Count,
) -> Int {
  proved require block_start <= from < until <= block_start + filters.block_size
  proved require filters.block_start() == block_start
  claim 0 <= result <= until - from
  claim skips.Stretch { mean: baseline.mean(), usable: result }
    == skips.quiet_stretch(filters.wave, (old baseline).mean(), quiet_before, from, until)

  // Readings are evenly spaced in quiet time, so those just after a pulse get no more than their
  // share. If they went by the clock, short stretches that kept step with it could miss them all.
  spacing = filters.plan.min_spacing()
  first_reading = from + spacing - 1 - quiet_before % spacing
  var usable_from = from
  spec first = baseline.mean()
  proof skips.no_reading(filters.wave, first, quiet_before, from, from, first_reading, until)
  for time in first_reading..until by spacing {
    invariant (quiet_before + time + 1 - from) % spacing == 0
    invariant from <= usable_from <= min(time, until)
    invariant skips.quiet_stretch(filters.wave, first, quiet_before, from, min(time, until))
      == skips.Stretch {
        mean: baseline.mean(),
        usable: if baseline.mean().is_known() {
          min(time, until)
            - usable_from
            - filters.wave.due_past_limit(usable_from, min(time, until))
        } else {
          0
        },
      }

    if baseline.level() is none { usable_from = time + 1 }
    baseline.add(filters.slow(time - block_start))
    proof skips.no_reading(filters.wave, first, quiet_before, from, time + 1, time + spacing, until)
    proof skips.past_limit_adds_up(filters.wave, usable_from, time + 1, min(time + spacing, until))
  }

  if baseline.level() is none { return 0 }
  until - usable_from - filters.count_past_limit(usable_from - block_start, until - block_start)
}

// The next sample won't follow on from the last one. Its voltage may be anywhere, and it may come
// just after a reset that we didn't see.
pub fn Inspector.end_stream(edit self) {
  @reject_waiting(:cut_off)
  @watch_from = @now + @plan.fast_span() - 1
  @settled_at = max(@settled_at, @watch_from + @plan.recovery_time)
  @upset = :warm_up
}

// Returns the counts and starts new ones. A pulse that's still waiting moves to the new ones.
pub fn Inspector.drain(edit self) -> Spectrum {
  waiting = @waiting()
  var drained = replace(edit @counts, Spectrum.empty(@plan))
  drained.detected -= waiting
  @counts.detected = waiting

  @drained = proof_only(
    Tally {
      entries: @drained.entries + @entries,
      samples: @now,
      usable: @drained.usable + drained.usable_samples,
    }
  )
  @entries = proof_only([])
  drained
}
