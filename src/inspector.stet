// Decides which pulses can be measured, and which samples are usable time.
//
// A pulse waits until `min_spacing - 1` more samples have gone by, and is measured on the last of
// them unless something has spoiled it. A sample is usable if a pulse that was due to be measured
// on it would have been. So pulses and time are held to one test, and their ratio is the true rate.

import ./baseline { Baseline }
import ./filters { Filters, max_block }
import ./settings { Plan }
import ./spectrum { Count, Reason, Spectrum, max_count }

// What has happened since the inspector was made. Only the proofs use it, so it's never stored.
spec data History {
  // When each pulse was detected, and which of those entered the histogram.
  pulses: List<Int>,
  binned: List<Int>,

  // Each run of samples that was reset or clipped, from its first sample to just past its last.
  upsets: List<(Int, Int)>,

  // How many pulses earlier drains have returned, and how many of those were in a bin.
  drained_pulses: Int,
  drained_binned: Int,
}

// A number of samples since the inspector was made, with room for a recovery on either side.
type Time = Int where -(1 << 33) <= it <= max_count + (1 << 33)

pub type Inspector {
  pub readonly plan: Plan,
  baseline: Baseline,

  // The counts since the last drain. Its `detected` includes a pulse that's still waiting.
  pub readonly counts: Spectrum,

  // The first sample that hasn't been counted as usable or unusable.
  pub readonly now: Count = 0,

  // When the latest pulse was detected, and whether it's waiting to be measured.
  last_pulse: Time,
  pub readonly is_waiting: Bool = false,

  // The first sample on which the fast filter sees only this stream.
  watch_from: Time,

  // The first sample that can be trusted after the latest upset, and what that was. An upset is a
  // reset, a clipped sample or the start of a stream.
  settled_at: Time,
  upset: Reason = :warm_up,
  history: ProofOnly<History>,
}
  // **Every pulse is counted once,** unless it's the one that's waiting.
  claim @counts.detected == @counts.entered() + Int(@is_waiting)
  claim @history.pulses.size == @history.drained_pulses + @counts.detected
  // **Every sample is counted once.**
  claim @counts.samples == @counts.usable_samples + @counts.unusable_samples
  // **Each count in the histogram is a different detected pulse.**
  claim @history.binned.size == @history.drained_binned + @counts.bins.sum()
  claim every time in @history.binned { @history.pulses.has(time) }
  claim every i in 1..@history.binned.size { @history.binned[i - 1] < @history.binned[i] }
  // **None of those is near another pulse, a reset or a clipped sample,** on either side.
  claim every time in @history.binned { is_alone(time, @history, @plan) }
  claim every method { @plan == old @plan }
  // The rest is why that stays true.
  claim if @is_waiting {
    is_alone(@last_pulse, @history, @plan) and @history.pulses.has(@last_pulse)
  }
  claim if @is_waiting {
    @last_pulse >= 0 and @now < @last_pulse + @plan.min_spacing()
  }
  claim @last_pulse <= @now and every time in @history.pulses { time <= @last_pulse }
  claim every time in @history.binned {
    time + @plan.min_spacing() <= @now and if @is_waiting { time < @last_pulse }
  }
  claim @watch_from < @now + @plan.fast_span()
  claim every (_, end) in @history.upsets { end + @plan.recovery_time <= @settled_at }
  // No count can overflow before the time does.
  claim @counts.samples <= @now and @counts.detected <= max(@last_pulse + 1, 0)

// The spacing is spelled out as README.md gives it, so that a slip in `min_spacing` breaks the
// proof.
spec fn is_alone(time: Int, history: History, plan: Plan) -> Bool {
  spacing = plan.slow_length + plan.fast_length + 2 * plan.rise_time - 3
  (every other in history.pulses { other == time or (other - time).abs() >= spacing })
    and every (first, end) in history.upsets {
      time + spacing <= first or end + plan.recovery_time + spacing <= time
    }
}

pub fn Inspector.new(plan: Plan) -> Inspector {
  watch_from = plan.fast_span() - 1
  Inspector {
    plan,
    baseline: Baseline.new(plan.baseline_readings),
    counts: Spectrum.empty(plan),
    last_pulse: -plan.min_spacing(),
    watch_from,
    settled_at: watch_from + plan.recovery_time,
    history: proof_only(
      History { pulses: [], binned: [], upsets: [], drained_pulses: 0, drained_binned: 0 }
    ),
  }
}

// Goes through the block that the filters have just loaded.
pub fn Inspector.scan(edit self, filters: Filters) {
  require @now + filters.block_size <= max_count
  claim @now == old @now + filters.block_size
  claim @counts.samples == old @counts.samples + filters.block_size

  block_start = @now
  var from = max(@watch_from - block_start, 0)
  while filters.next_marked(from, max(@next_pulse_from() - block_start, 0)) is some(at) {
    decreases max_block - from
    invariant block_start <= @now <= block_start + min(from, filters.block_size)

    time = block_start + at
    mark = filters.mark(at)

    // A digitizer can stay clipped for a long time, so take a run at once if it can hold no pulse.
    length = if mark.is_raised { 1 } else { filters.run_length(at) }
    if mark.is_reset or mark.is_clipped {
      @advance(time, filters, block_start)
      @note_upset(if mark.is_reset { :reset } else { :clipped }, length)
    }

    if mark.is_raised and time >= @next_pulse_from() {
      @advance(time, filters, block_start)
      @note_pulse()
    }

    from = at + length
  }

  @advance(block_start + filters.block_size, filters, block_start)
}

// Until this time, the latest pulse explains a raised filter. After it, only another step can.
fn Inspector.next_pulse_from(self) -> Int { @last_pulse + @plan.pulse_width() }

// Takes note of a pulse that's detected on the sample `now`.
fn Inspector.note_pulse(edit self) {
  proved require @last_pulse < @now < max_count

  @reject_waiting(:pile_up)
  @counts.detected += 1

  // An upset is blamed first, since the ringing after a reset would otherwise pass for pile-up.
  if @now - @settled_at < @plan.min_spacing() {
    @counts.rejected.add(@upset)
  } else if @now - @last_pulse < @plan.min_spacing() {
    @counts.rejected.add(:pile_up)
  } else {
    @is_waiting = true
  }

  @last_pulse = @now
  @history = proof_only(History { ..@history, pulses: @history.pulses + [@now] })
}

// Takes note of a reset or of clipping on the `length` samples from `now`.
fn Inspector.note_upset(edit self, upset: Reason, length: Size) {
  proved require @now + length <= max_count

  @reject_waiting(upset)
  @settled_at = max(@settled_at, @now + length + @plan.recovery_time)
  @upset = upset
  @history = proof_only(History { ..@history, upsets: @history.upsets + [(@now, @now + length)] })
}

fn Inspector.reject_waiting(edit self, reason: Reason) {
  if @is_waiting { @counts.rejected.add(reason) }
  @is_waiting = false
}

// Accounts for the samples from `now` up to `until`. Anything on them has already been noted.
fn Inspector.advance(edit self, until: Count, filters: Filters, block_start: Count) {
  proved require block_start <= @now <= until <= block_start + filters.block_size
  claim @now == until and @counts.samples == old @counts.samples + until - old @now

  spacing = @plan.min_spacing()
  due = @last_pulse + spacing - 1
  if @is_waiting and due < until {
    @is_waiting = false
    if @baseline.level() is some(level) {
      spec binned_before = @counts.bins.sum()
      @counts.add_measured(@plan, filters.slow(due - block_start), level)
      spec added = if @counts.bins.sum() > binned_before { [@last_pulse] } else { [] }
      @history = proof_only(History { ..@history, binned: @history.binned + added })
    } else {
      @counts.rejected.add(:warm_up)
    }
  }

  // On a clear sample, the slow filter reads just what it would for a pulse with no height.
  clear_from = max(@now, max(@last_pulse, @settled_at) + 2 * spacing - 1)
  var usable_from = clear_from
  if clear_from < until {
    // Readings are taken at fixed times, so those just after a pulse get no more than their share.
    for time in clear_from.round_up(spacing)..until by spacing {
      if @baseline.level() is none { usable_from = time + 1 }
      @baseline.add(filters.slow(time - block_start))
    }
  }

  usable = if @baseline.level() is none { 0 } else { max(until - usable_from, 0) }
  @counts.samples += until - @now
  @counts.usable_samples += usable
  @counts.unusable_samples += until - @now - usable
  @now = until
}

// The next sample won't follow on from the last one. Its voltage may be anywhere, and it may come
// just after a reset that we didn't see.
pub fn Inspector.end_stream(edit self) {
  @reject_waiting(:cut_off)
  @watch_from = @now + @plan.fast_span() - 1
  @settled_at = max(@settled_at, @watch_from + @plan.recovery_time)
  @upset = :warm_up
}

// Returns the counts and starts new ones. A pulse that's still waiting moves to the new ones.
pub fn Inspector.drain(edit self) -> Spectrum {
  var drained = replace(edit @counts, Spectrum.empty(@plan))
  if @is_waiting {
    drained.detected -= 1
    @counts.detected = 1
  }

  @history = proof_only(
    History {
      ..@history,
      drained_pulses: @history.drained_pulses + drained.detected,
      drained_binned: @history.drained_binned + drained.bins.sum(),
    }
  )

  drained
}
