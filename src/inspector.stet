// Decides which pulses can be measured, and which samples are usable time.
//
// A pulse waits until `wait_time - 1` more samples have gone by, and is measured on the last of
// them unless something has spoiled it. A sample is usable if a pulse that was due to be measured
// on it would have been. So pulses and time are held to one test, and their ratio is the true rate.

import ./baseline { Baseline }
import ./filters { Filters, max_block }
import ./settings { Plan }
import ./spectrum { Count, Reason, Spectrum, max_count }

// What has happened since the inspector was made. Only the proofs use it, so it's never stored.
spec data History {
  // When each pulse was detected, and which of those entered the histogram.
  pulses: List<Int>,
  binned: List<Int>,

  // Each run of samples that was reset or clipped, from its first sample to just past its last.
  upsets: List<(Int, Int)>,

  // How many pulses earlier drains have returned, and how many of those were in a bin.
  drained_pulses: Int,
  drained_binned: Int,
}

// A number of samples since the inspector was made, with room for a recovery on either side.
type Time = Int where -(1 << 33) <= it <= max_count + (1 << 33)

// When a pulse was detected, and whether it's waiting to be measured.
data Pulse { time: Time, is_waiting: Bool = false }
type Which = earlier | latest

pub type Inspector {
  pub readonly plan: Plan,
  baseline: Baseline,

  // The counts since the last drain. Its `detected` includes the pulses that are still waiting.
  pub readonly counts: Spectrum,

  // The first sample that hasn't been counted as usable or unusable.
  pub readonly now: Count = 0,

  // The last two pulses. The wait is longer than the minimum spacing, so both may be waiting.
  earlier: Pulse,
  latest: Pulse,

  // The first sample on which the fast filter sees only this stream.
  watch_from: Time,

  // The first sample that can be trusted after the latest upset, and what that was. An upset is a
  // reset, a clipped sample or the start of a stream.
  settled_at: Time,
  upset: Reason = :warm_up,
  history: ProofOnly<History>,
}
  // **Every pulse is counted once,** unless it's waiting.
  claim @counts.detected == @counts.entered() + Int(@earlier.is_waiting) + Int(@latest.is_waiting)
  claim @history.pulses.size == @history.drained_pulses + @counts.detected
  // **Every sample is counted once.**
  claim @counts.samples == @counts.usable_samples + @counts.unusable_samples
  // **Each count in the histogram is a different detected pulse.**
  claim @history.binned.size == @history.drained_binned + @counts.bins.sum()
  claim every time in @history.binned { @history.pulses.has(time) }
  claim every i in 1..@history.binned.size { @history.binned[i - 1] < @history.binned[i] }
  // **None of those is near another pulse, a reset or a clipped sample,** on either side.
  claim every time in @history.binned { is_alone(time, @history, @plan) }
  claim @counts.bins.size == @plan.bin_count and @counts.ev_per_bin == @plan.ev_per_bin
  claim every method { @plan == old @plan }
  // The rest is why that stays true.
  claim may_wait(@earlier, @now, @history, @plan) and may_wait(@latest, @now, @history, @plan)
  claim if @earlier.is_waiting { @earlier.time + @plan.min_spacing() <= @latest.time }
  claim @latest.time <= @now and every time in @history.pulses { time <= @latest.time }
  claim every time in @history.binned { time + @plan.wait_time() <= @now }
  claim @watch_from < @now + @plan.fast_span()
  claim every (_, end) in @history.upsets { end + @plan.recovery_time <= @settled_at }
  // No count can overflow before the time does.
  claim @counts.samples <= @now and @counts.detected <= max(@latest.time + 1, 0)

// How many pulses are waiting to be measured.
pub fn Inspector.waiting(self) -> Int { Int(@earlier.is_waiting) + Int(@latest.is_waiting) }

spec fn may_wait(pulse: Pulse, now: Int, history: History, plan: Plan) -> Bool {
  if pulse.is_waiting {
    0 <= pulse.time
      and now < pulse.time + plan.wait_time()
      and history.pulses.has(pulse.time)
      and is_alone(pulse.time, history, plan)
  } else {
    true
  }
}

// The spacing is spelled out as README.md gives it, so that a slip in `min_spacing` breaks the
// proof.
spec fn is_alone(time: Int, history: History, plan: Plan) -> Bool {
  spacing = plan.slow_length + plan.fast_length + 2 * plan.rise_time - 3
  (every other in history.pulses { other == time or (other - time).abs() >= spacing })
    and every (first, end) in history.upsets {
      time + spacing + plan.fast_length <= first or end + plan.recovery_time + spacing <= time
    }
}

pub fn Inspector.new(plan: Plan) -> Inspector {
  watch_from = plan.fast_span() - 1
  Inspector {
    plan,
    baseline: Baseline.new(plan.baseline_readings),
    counts: Spectrum.empty(plan),
    earlier: Pulse { time: -2 * plan.min_spacing() },
    latest: Pulse { time: -plan.min_spacing() },
    watch_from,
    settled_at: watch_from + plan.recovery_time,
    history: proof_only(
      History { pulses: [], binned: [], upsets: [], drained_pulses: 0, drained_binned: 0 }
    ),
  }
}

// Goes through the block that the filters have just loaded.
pub fn Inspector.scan(edit self, filters: Filters) {
  require @now + filters.block_size <= max_count
  claim @now == old @now + filters.block_size
  claim @counts.samples == old @counts.samples + filters.block_size

  block_start = @now
  var from = max(@watch_from - block_start, 0)
  while filters.next_marked(from, max(@next_pulse_from() - block_start, 0)) is some(at) {
    decreases max_block - from
    invariant block_start <= @now <= block_start + min(from, filters.block_size)

    time = block_start + at
    mark = filters.mark(at)

    // A digitizer can stay clipped for a long time, so take a run at once if it can hold no pulse.
    length = if mark.is_raised { 1 } else { filters.run_length(at) }
    if mark.is_reset or mark.is_clipped {
      @advance(time, filters, block_start)
      @note_upset(if mark.is_reset { :reset } else { :clipped }, length)
    }

    if mark.is_raised and time >= @next_pulse_from() {
      @advance(time, filters, block_start)
      @note_pulse()
    }

    from = at + length
  }

  @advance(block_start + filters.block_size, filters, block_start)
}

// Until this time, the latest pulse explains a raised filter. After it, only another step can.
fn Inspector.next_pulse_from(self) -> Int { @latest.time + @plan.pulse_width() }

// Takes note of a pulse that's detected on the sample `now`.
fn Inspector.note_pulse(edit self) {
  proved require @next_pulse_from() <= @now < max_count

  is_piled_up = @now - @latest.time < @plan.min_spacing()
  if is_piled_up { @latest.reject(:pile_up, edit @counts) }
  @counts.detected += 1
  @earlier = @latest
  @latest = Pulse { time: @now, is_waiting: true }

  // An upset is blamed first, since the ringing after a reset would otherwise pass for pile-up.
  if @now - @settled_at < @plan.min_spacing() { @latest.reject(@upset, edit @counts) }
  if is_piled_up { @latest.reject(:pile_up, edit @counts) }
  @history = proof_only(History { ..@history, pulses: @history.pulses + [@now] })
}

// Takes note of a reset or of clipping on the `length` samples from `now`.
fn Inspector.note_upset(edit self, upset: Reason, length: Size) {
  proved require @now + length <= max_count

  @reject_waiting(upset)
  @settled_at = max(@settled_at, @now + length + @plan.recovery_time)
  @upset = upset
  @history = proof_only(History { ..@history, upsets: @history.upsets + [(@now, @now + length)] })
}

fn Inspector.reject_waiting(edit self, reason: Reason) {
  @earlier.reject(reason, edit @counts)
  @latest.reject(reason, edit @counts)
}

// Counts the pulse under this reason, unless it has been counted already.
fn Pulse.reject(edit self, reason: Reason, edit counts: Spectrum) {
  proved require counts.rejected.total() + Int(@is_waiting) <= max_count

  if @is_waiting { counts.rejected.add(reason) }
  @is_waiting = false
}

// Accounts for the samples from `now` up to `until`. Anything on them has already been noted.
fn Inspector.advance(edit self, until: Count, filters: Filters, block_start: Count) {
  proved require block_start <= @now <= until <= block_start + filters.block_size
  claim @now == until and @counts.samples == old @counts.samples + until - old @now

  // What's due before the handover arrived too long before the latest pulse to pile up with it. At
  // high rates there's seldom room for anything there, and it's faster to see that first.
  handover = @latest.time + @plan.fast_length
  has_room = @earlier.is_waiting or @latest.time - @earlier.time >= 2 * @plan.min_spacing()
  if @now < handover and has_room {
    @account(:earlier, min(handover, until), filters, block_start)
  }

  @account(:latest, until, filters, block_start)
}

// Measures one of the last two pulses if it's due before `until`, and counts the time after it.
inline fn Inspector.account(
  edit self,
  which: Which,
  until: Count,
  filters: Filters,
  block_start: Count,
) {
  proved require block_start <= @now <= until <= block_start + filters.block_size
  proved require if which is :earlier {
    until <= @latest.time + @plan.fast_length
  } else {
    @now == until or not @earlier.is_waiting
  }

  spacing = @plan.min_spacing()
  edit pulse = if which is :earlier { @earlier } else { @latest }
  due = pulse.time + @plan.wait_time() - 1
  if pulse.is_waiting and due < until {
    pulse.is_waiting = false
    if @baseline.level() is some(level) {
      spec binned_before = @counts.bins.sum()
      @counts.add_measured(@plan, filters.slow(due - block_start), level)
      spec added = if @counts.bins.sum() > binned_before { [pulse.time] } else { [] }
      @history = proof_only(History { ..@history, binned: @history.binned + added })
    } else {
      @counts.rejected.add(:warm_up)
    }
  }

  // On a clear sample, the slow filter reads just what it would for a pulse with no height.
  clear_from = max(@now, max(pulse.time, @settled_at) + spacing + @plan.wait_time() - 1)
  var usable_from = clear_from
  if clear_from < until {
    // Readings are taken at fixed times, so those just after a pulse get no more than their share.
    for time in clear_from.round_up(spacing)..until by spacing {
      if @baseline.level() is none { usable_from = time + 1 }
      @baseline.add(filters.slow(time - block_start))
    }
  }

  usable = if @baseline.level() is none { 0 } else { max(until - usable_from, 0) }
  @counts.samples += until - @now
  @counts.usable_samples += usable
  @counts.unusable_samples += until - @now - usable
  @now = until
}

// The next sample won't follow on from the last one. Its voltage may be anywhere, and it may come
// just after a reset that we didn't see.
pub fn Inspector.end_stream(edit self) {
  @reject_waiting(:cut_off)
  @watch_from = @now + @plan.fast_span() - 1
  @settled_at = max(@settled_at, @watch_from + @plan.recovery_time)
  @upset = :warm_up
}

// Returns the counts and starts new ones. A pulse that's still waiting moves to the new ones.
pub fn Inspector.drain(edit self) -> Spectrum {
  waiting = @waiting()
  var drained = replace(edit @counts, Spectrum.empty(@plan))
  drained.detected -= waiting
  @counts.detected = waiting

  @history = proof_only(
    History {
      ..@history,
      drained_pulses: @history.drained_pulses + drained.detected,
      drained_binned: @history.drained_binned + drained.bins.sum(),
    }
  )

  drained
}
