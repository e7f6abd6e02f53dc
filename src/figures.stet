// What a line's figures ought to be, as plain sums over its bins. Only the proofs use this.

part proofs/figures

import ./allowance { busy_samples_of }
import ./evidence { Verdict }
import ./pairs { count_in, pairs_in }
import ./regions { Bin, Region }
import ./spectrum { Count, Spectrum }

// Each figure is a fraction, so these are their numerators. The background and the net are over the
// divisor, the variance is over its square, and the pairs are over it and the busy samples.
pub spec data Figures {
  gross: Int,
  background: Int,
  net: Int,
  variance: Int,
  pairs: Int,
  divisor: Int,
  usable_samples: Int,
  busy_samples: Int,
}

// With flanks of F bins whose numbers add up to L and U, and whose counts add up to A and B, the
// straight line goes through (L / F, A / F) and (U / F, B / F). So its height at bin k is
// (A * (U - F * k) + B * (F * k - L)) / (F * (U - L)).
pub spec fn divisor_of(region: Region) -> Int {
  region.below.size * (region.above.sum() - region.below.sum())
}

pub spec fn lower_weight(region: Region) -> Int {
  region.window.sum(bin => region.above.sum() - region.below.size * bin)
}

pub spec fn upper_weight(region: Region) -> Int {
  region.window.sum(bin => region.below.size * bin - region.below.sum())
}

// A line's net in any spectrum, times the divisor.
pub spec fn net_of(region: Region, height: fn(Int) -> Int) -> Int {
  divisor_of(region) * region.window.sum(bin => height(bin))
    - lower_weight(region) * region.below.sum(bin => height(bin))
    - upper_weight(region) * region.above.sum(bin => height(bin))
}

// Each pair lands in its bin of the pair spectrum or the next. This is all those that may land in
// the window, less a level background of those that must land in the emptier flank. It's times the
// divisor. The straight line through two flanks with the same counts is level, so the emptier one
// takes both weights.
pub spec fn pair_net_of(counts: [Count], region: Region) -> Int {
  window = pairs_reaching(counts, region.window)
  level = min(pairs_within(counts, region.below), pairs_within(counts, region.above))
  divisor_of(region) * window - (lower_weight(region) + upper_weight(region)) * level
}

pub spec fn pairs_reaching(counts: [Count], window: [Bin]) -> Int {
  first = window.first() else 0
  pairs_in(counts, first - 1) + window.sum(bin => pairs_in(counts, bin))
}

pub spec fn has_next(flank: [Bin], bin: Int) -> Bool {
  any other in flank { other == bin + 1 }
}

pub spec fn pairs_within(counts: [Count], flank: [Bin]) -> Int {
  flank.filter(bin => has_next(flank, bin)).sum(bin => pairs_in(counts, bin))
}

// An X-ray under the threshold could lift a pulse from the top of one bin into a later one.
spec fn is_within_threshold(drain: Spectrum, bin: Int, later: Int) -> Bool {
  (later - (bin + 1)) * drain.ev_per_bin * 1_000_000 < drain.threshold_micro_ev
}

// The counts below a line's window that such an X-ray could lift into it.
pub spec fn liftable(drain: Spectrum, region: Region) -> Int {
  first = region.window.first() else 0
  range_list(0, first)
    .sum(bin => if is_within_threshold(drain, bin, first) { count_in(drain.bins, bin) } else { 0 })
}

pub spec fn figures_of(drain: Spectrum, region: Region) -> Figures {
  (a, b, divisor) = (lower_weight(region), upper_weight(region), divisor_of(region))
  gross = region.window.sum(bin => count_in(drain.bins, bin))
  below = region.below.sum(bin => count_in(drain.bins, bin))
  above = region.above.sum(bin => count_in(drain.bins, bin))
  pair_net = pair_net_of(drain.bins, region)
  lifted = liftable(drain, region) * drain.bins.sum()
  Figures {
    gross,
    background: a * below + b * above,
    net: net_of(region, bin => count_in(drain.bins, bin)),
    variance: divisor * divisor * gross + a * a * below + b * b * above,
    pairs: (max(pair_net, 0) + divisor * lifted) * drain.pair_time,
    divisor,
    usable_samples: drain.usable_samples,
    busy_samples: busy_samples_of(drain),
  }
}

// Both sides of each comparison are squared, so that there's no root to take.
pub spec fn Figures.verdict(self) -> Verdict {
  excess = @net * @busy_samples - @pairs
  if excess > 0 and excess * excess > 9 * @variance * @busy_samples * @busy_samples {
    return :found
  }

  if @net > 0 and @net * @net > 9 * @variance { :doubtful } else { :not_found }
}
