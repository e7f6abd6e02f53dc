// Turns an X-ray detector's raw samples into an energy spectrum, and reports which lines are in it.

// A panic would end the lab's program in the middle of a run.
must not panic

import ./src/filters { Filters, max_block }
import ./src/inspector { Inspector, Tally }
import ./src/proofs/growth
import ./src/proofs/replay { replay }
import ./src/recording { Recording }
import ./src/report
import ./src/settings { BadSetting, Plan, Settings }
import ./src/spectrum { Fate, Spectrum, max_count }

// Counts the X-rays in one detector's stream. Use it from one thread at a time.
pub type Counter {
  filters: Filters,
  inspector: Inspector,

  // How many samples it had at each end of a stream.
  ends: ProofOnly<List<Int>> = proof_only([]),
}
  // **Its state depends on nothing but its recording.**
  claim @inspector.state() == replay(@recording(), @inspector.now)
  claim @inspector.now == @filters.wave.samples.size
    and every end in @ends { end <= @inspector.now }
  claim @filters.plan == @inspector.plan
  claim every method { @inspector.plan == old @inspector.plan }

// All that it has been given.
pub spec fn Counter.recording(self) -> Recording { Recording { wave: @filters.wave, ends: @ends } }

// All that it has counted. proved.stet says what is true of it.
pub spec fn Counter.tally(self) -> Tally {
  state = @inspector.state()
  Tally { entries: state.entries, samples: @recording().wave.samples.size, usable: state.usable }
}

// The part of the tally that drains have returned.
spec fn Counter.drained(self) -> Tally { @inspector.drained }

// When each pulse that's still being measured was detected.
pub spec fn Counter.waiting(self) -> List<Int> { @inspector.state().waiting() }

// Fails if a setting is out of its range.
export fn Counter.new(settings: Settings) -> Counter fails BadSetting {
  // Just the valid settings are accepted, and those are the ones in use.
  claim succeeds == settings.is_valid()
  claim if succeeds { result.inspector.plan.settings() == settings }

  // It starts with nothing recorded, counted or drained.
  claim if succeeds {
    result.recording().wave.samples == []
      and result.recording().ends == []
      and result.tally() == Tally {}
      and result.waiting() == []
      and result.drained() == Tally {}
  }

  plan = Plan.new(settings)
  Counter { filters: Filters.new(plan), inspector: Inspector.new(plan) }
}

// Processes the stream's next samples, of which there may be any number.
export fn Counter.push(edit self, samples: [i16]) {
  require samples.size <= max_count - @inspector.now, "a counter takes at most 2^62 samples"
  claim @recording() == (old self).recording().followed_by(samples) and @drained() == old @drained()
  claim never allocates
  claim terminates

  for first in 0..samples.size by max_block {
    // The blocks so far have been recorded, in order.
    invariant @recording() == (old self).recording().followed_by(samples[..first])

    block = samples[first..min(first + max_block, samples.size)]
    proof growth.replay_of_more(@recording(), block, @inspector.now + block.size)
    @filters.load(block)
    @inspector.scan(@filters)
  }
}

// Call this at the end of a run, and whenever the digitizer has dropped samples. A pulse that's
// still being measured is rejected as cut off. The next push starts a new stream, with the same
// baseline.
export fn Counter.end_stream(edit self) {
  claim @recording() == (old self).recording().ended() and @drained() == old @drained()

  // The pulses that were waiting join the tally.
  claim @tally().entries.size == old @tally().entries.size + old @waiting().size
  claim @waiting() == []

  proof growth.replay_of_end(@recording(), @inspector.now)
  @ends = proof_only(@ends + [@inspector.now])
  @inspector.end_stream()
}

// Returns what has been counted since the last drain, and starts again from zero. The stream isn't
// interrupted, and a pulse that's still being measured goes into the next drain.
export fn Counter.drain(edit self) -> Spectrum {
  // Every pulse is in one bin or one rejection count, and every sample is usable or unusable.
  claim result.detected == result.bins.sum() + result.rejected.total()
  claim result.samples == result.usable_samples + result.unusable_samples

  // It returns just the part of the tally that earlier drains haven't.
  spec fresh = (old self).tally().entries[(old self).drained().entries.size..]
  claim result.detected == fresh.size
  claim every fate: Fate {
    result.count(fate) == fresh.count(entry => entry.fate == fate)
  }

  claim result.samples == @tally().samples - (old self).drained().samples
  claim result.usable_samples == @tally().usable - (old self).drained().usable

  // No later drain returns any of that again, and nothing else changes.
  claim @drained() == @tally()
  claim @tally() == old @tally()
    and @waiting() == old @waiting()
    and @recording() == old @recording()

  // The rest comes from the settings.
  claim result.bins.size == @inspector.plan.bin_count
    and result.ev_per_bin == @inspector.plan.ev_per_bin
  claim result.pair_time == 2 * (@inspector.plan.fast_length + @inspector.plan.rise_time) - 3
  claim result.threshold_micro_ev
    == @inspector.plan.pulse_threshold * @inspector.plan.micro_ev_per_count
  claim result.pile_up_time == @inspector.plan.slow_length - @inspector.plan.fast_length

  @inspector.drain()
}
