// NOTES.md's rules, for any counter, whatever calls it has been through. They're about its tally,
// which `Counter.drain` is proved to return, and use the terms of src/recording.stet. The rules for
// a report come last, in the terms of the claims on `report`.

import ./src/evidence { Evidence, Finding }
import ./src/explanation { Explanation }
import ./src/figures { figures_of }
import ./src/proofs/explained
import ./src/proofs/follows { replay_is_right }
import ./src/proofs/limit
import ./src/recording { Entry }
import ./src/regions { Line, Region, Scale }
import ./src/report { is_finding, is_region, report, scale_of }
import ./src/spectrum { Spectrum }
import ./xray { Counter }

// Rule 1. The tally has each detected pulse once, but for the last few, which are still waiting.
pub proof fn each_pulse_is_counted_once(counter: Counter) {
  spec (recording, size) = (counter.recording(), counter.recording().wave.samples.size)
  claim counter.tally().entries.map(entry => entry.time) + counter.waiting()
    == recording.pulses(size)
  claim every time in counter.waiting() { size <= time + recording.wave.delay() }

  replay_is_right(recording, size)
}

// A pulse is measured if it can be, and otherwise rejected for a true reason. Time is usable by the
// same test, which is what rule 6 rests on.
pub proof fn pulses_and_time_are_judged_alike(counter: Counter) {
  spec (recording, size) = (counter.recording(), counter.recording().wave.samples.size)
  claim every entry in counter.tally().entries { recording.is_right(entry) }
  claim counter.tally().usable == recording.usable_samples(size)

  replay_is_right(recording, size)
}

// Rule 2.
pub proof fn close_pulses_are_rejected(counter: Counter, entry: Entry, other: Int) {
  spec (recording, plan) = (counter.recording(), counter.recording().wave.plan)

  require counter.tally().entries.has(entry), recording.is_pulse(other)
  require 0
    < (other - entry.time).abs()
    < plan.slow_length + plan.fast_length + 2 * plan.rise_time - 3

  claim entry.fate is :rejected(_)

  pulses_and_time_are_judged_alike(counter)
}

// Rule 4, and the harm behind rule 2. Nothing that happens at any `time` reaches the samples on
// which a binned pulse was measured.
pub proof fn binned_pulses_are_unspoiled(counter: Counter, entry: Entry, time: Int) {
  spec (recording, wave) = (counter.recording(), counter.recording().wave)
  spec (from, until) = (wave.slow_from(entry.time), wave.slow_until(entry.time))
  spec recovered = time + 1 + wave.plan.recovery_time

  require counter.tally().entries.has(entry), entry.fate is :binned(_)

  // A reset may have begun on any sample that the fast filter was looking at.
  claim if wave.is_reset(time) { recovered <= from or until <= wave.fast_from(time) }
  claim if wave.is_clipped(time) { recovered <= from or until <= time }
  claim if time == 0 or recording.ends.has(time) { recovered <= from or until <= time }
  claim if recording.is_pulse(time) and time != entry.time {
    wave.rise_until(time) <= from or until <= wave.rise_from(time)
  }

  pulses_and_time_are_judged_alike(counter)
  prove recording.is_clear(entry.time)
}

// Rule 7. A push only adds its samples to the recording, and a drain leaves it alone.
pub proof fn pushes_and_drains_make_no_difference(a: Counter, b: Counter) {
  require a.recording() == b.recording()
  claim a.tally() == b.tally() and a.waiting() == b.waiting()
}

// Rule 11, in terms of the samples themselves.
pub proof fn binned_pulses_start_within_the_limit(counter: Counter, entry: Entry) {
  spec (samples, plan) = (counter.recording().wave.samples, counter.recording().wave.plan)
  spec start = entry.time - (plan.fast_length + plan.rise_time - 1)

  require counter.tally().entries.has(entry), entry.fate is :binned(_)

  claim 0 <= start < samples.size
  claim if plan.start_limit is some(voltage) {
    if plan.polarity is :rising { samples[start] <= voltage } else { samples[start] >= voltage }
  }

  pulses_and_time_are_judged_alike(counter)
  each_pulse_is_counted_once(counter)
  prove counter.tally().entries.map(counted => counted.time).has(entry.time)
}

// Rule 11. The same pulses are counted with a limit as with none, and each goes to the same place,
// unless it's past the limit and would have been measured.
pub proof fn a_limit_moves_only_pulses_past_it(counter: Counter, unlimited: Counter) {
  spec recording = counter.recording()

  require unlimited.recording() == recording.without_limit()

  claim counter.tally().entries == unlimited.tally().entries.map(entry => recording.limited(entry))
  claim counter.waiting() == unlimited.waiting()

  limit.replays_agree(recording, recording.wave.samples.size)
}

// Rule 8. It holds wherever each X-ray's energy is within its bin, and so whatever the bin width.
pub proof fn explained_lines_are_not_found(
  drain: Spectrum,
  sample_rate: F64,
  flank_size: Int,
  lines: [Line],
  at: Int,
  region: Region,
  explanation: Explanation,
) {
  require 0 <= at < lines.size, is_region(region, drain, lines, lines[at], flank_size)
  require explanation.is_possible(drain, region), explanation.accounts_for(drain.bins, region)

  claim if report(drain, sample_rate, flank_size, lines) returns findings {
    findings[at].verdict != :found
  }

  if drain.pair_time >= 1 { explained.net_is_within_pairs(drain, region, explanation) }
}

// Rule 9. A pulse is in one bin, and no bin is in a window twice, in two windows, or in a window
// and any line's flank.
pub proof fn no_bin_counts_twice(
  drain: Spectrum,
  sample_rate: F64,
  flank_size: Int,
  lines: [Line],
  i: Int,
  a: Region,
  j: Int,
  b: Region,
) {
  require report(drain, sample_rate, flank_size, lines) returns _
  require 0 <= i < lines.size, is_region(a, drain, lines, lines[i], flank_size)
  require 0 <= j < lines.size, is_region(b, drain, lines, lines[j], flank_size)

  claim every at in 0..a.window.size {
    every later in at + 1..a.window.size { a.window[at] < a.window[later] }
  }

  claim every bin in a.window { i == j or not b.window.has(bin) }
  claim every bin in a.window { not b.below.has(bin) and not b.above.has(bin) }

  // A window's bins are listed, and a flank's are free.
  if scale_of(drain) is some(scale) {
    prove every bin in a.window { scale.is_listed(lines, bin) }
    prove every bin in b.below { not scale.is_listed(lines, bin) }
    prove every bin in b.above { not scale.is_listed(lines, bin) }
  }
}

// Rule 7. A line's finding is the same, to the last bit, wherever it's listed.
pub proof fn lines_are_listed_in_any_order(
  drain: Spectrum,
  sample_rate: F64,
  flank_size: Int,
  a: [Line],
  i: Int,
  b: [Line],
  j: Int,
) {
  require is_permutation(a, b), 0 <= i < a.size, 0 <= j < b.size, a[i] == b[j]
  claim if report(drain, sample_rate, flank_size, a) returns first
      and report(drain, sample_rate, flank_size, b) returns second {
    identical(first[i], second[j])
  }

  prove every x: Evidence {
    every y: Evidence {
      if x.figures() == y.figures() { x == y }
    }
  } by {
    x.equals_by_figures(y)
  }

  if scale_of(drain) is some(scale) { regions.free_bins_ignore_order(scale, a, b) }
}

// Rule 7. Any order of adding can be reached by swapping and regrouping, and neither changes the
// sum, or whether there is one.
pub proof fn drains_add_in_any_order(a: Spectrum, b: Spectrum, c: Spectrum) {
  claim if a.plus(b) returns sum { b.plus(a) == sum }
  claim if a.plus(b) returns first and first.plus(c) returns sum { a.plus(b.plus(c)) == sum }
}
