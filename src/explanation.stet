// What it means for a straight background and pairs to account for a line's counts. Only the proofs
// use this.

import ./allowance { busy_samples_of }
import ./figures { liftable }
import ./pairs { count_in, pairs_in }
import ./regions { Region }
import ./spectrum { Count, Spectrum }

// Each amount is in units of 1 / `unit`, so it can be any fraction.
pub spec data Explanation {
  unit: Int,

  // A straight line.
  start: Int,
  slope: Int,

  // How much of the pair spectrum really passed for one pulse.
  share: Int,

  // How many of the pairs in each of its bins landed in the next.
  raised: List<Int>,

  // How many pulses were lifted into the window by X-rays under the threshold.
  lifted: Int,
}

// It asks for no more pairs than the pair time could make in the busy time.
pub spec fn Explanation.is_possible(self, drain: Spectrum, region: Region) -> Bool {
  (busy, most) = (busy_samples_of(drain), @unit * drain.pair_time)
  @unit > 0
    and @share >= 0
    and @share * busy <= most
    and @lifted * busy <= most * liftable(drain, region) * drain.bins.sum()
    and @raises_only_pairs(drain.bins)
}

// No bin raises more pairs than it has.
pub spec fn Explanation.raises_only_pairs(self, counts: [Count]) -> Bool {
  every bin in 0..counts.size { 0 <= @raised_from(bin) <= @share * pairs_in(counts, bin) }
}

pub spec fn Explanation.raised_from(self, bin: Int) -> Int { @raised.get(bin) else 0 }

// The pairs that end up in a bin.
pub spec fn Explanation.landed(self, counts: [Count], bin: Int) -> Int {
  @share * pairs_in(counts, bin) - @raised_from(bin) + @raised_from(bin - 1)
}

// What the straight line and those pairs leave of a bin's count.
pub spec fn Explanation.excess(self, counts: [Count], bin: Int) -> Int {
  @unit * count_in(counts, bin) - @start - @slope * bin - @landed(counts, bin)
}

// The window has no more counts than it explains, and the flanks have no fewer.
pub spec fn Explanation.accounts_for(self, counts: [Count], region: Region) -> Bool {
  region.window.sum(bin => @excess(counts, bin)) <= @lifted
    and region.below.sum(bin => @excess(counts, bin)) >= 0
    and region.above.sum(bin => @excess(counts, bin)) >= 0
}
