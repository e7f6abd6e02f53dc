// Why a straight background and pairs leave no net beyond the allowance.

import ../explanation { Explanation }
import ../figures {
  divisor_of, figures_of, has_next, liftable, lower_weight, net_of, pair_net_of, pairs_reaching,
  pairs_within, upper_weight, weights_from_sums,
}
import ../pairs { count_in, pairs_in }
import ../regions { Bin, Region, is_rising }
import ../spectrum { Count, Spectrum }

pub proof fn net_is_within_pairs(drain: Spectrum, region: Region, why: Explanation) {
  spec (counts, figures) = (drain.bins, figures_of(drain, region))

  require region.fits(counts.size), drain.pair_time >= 1
  require why.is_possible(drain, region), why.accounts_for(counts, region)

  claim figures.net * figures.busy_samples <= figures.pairs

  spec (a, b, divisor) = (lower_weight(region), upper_weight(region), divisor_of(region))
  spec below = region.below.sum(bin => why.excess(counts, bin))
  spec window = region.window.sum(bin => why.excess(counts, bin))
  spec above = region.above.sum(bin => why.excess(counts, bin))
  spec landed_net = net_of(region, bin => why.landed(counts, bin))
  weights_are_fair(region, counts.size)
  excess_adds_up(counts, region.below, why)
  excess_adds_up(counts, region.window, why)
  excess_adds_up(counts, region.above, why)

  // The straight line cancels, so the excess's net is the counts' less the pairs'.
  prove divisor * window - a * below - b * above == why.unit * figures.net - landed_net
  prove divisor * window - a * below - b * above <= divisor * why.lifted
  landed_net_is_within_pair_net(counts, region, why)
  share_is_within_the_allowance(
    figures.net,
    pair_net_of(counts, region),
    liftable(drain, region) * counts.sum(),
    divisor,
    why,
    figures.busy_samples,
    drain.pair_time,
  )
}

proof fn excess_adds_up(counts: [Count], bins: [Bin], why: Explanation) {
  decreases bins.size
  claim bins.sum(bin => why.excess(counts, bin))
    == why.unit * bins.sum(bin => count_in(counts, bin))
      - why.start * bins.size
      - why.slope * bins.sum()
      - bins.sum(bin => why.landed(counts, bin))

  if bins.size > 0 { excess_adds_up(counts, bins[..bins.size - 1], why) }
}

proof fn landed_net_is_within_pair_net(counts: [Count], region: Region, why: Explanation) {
  require region.fits(counts.size), why.share >= 0, why.raises_only_pairs(counts)
  claim net_of(region, bin => why.landed(counts, bin)) <= why.share * pair_net_of(counts, region)

  spec (a, b, divisor) = (lower_weight(region), upper_weight(region), divisor_of(region))
  spec below = region.below.sum(bin => why.landed(counts, bin))
  spec window = region.window.sum(bin => why.landed(counts, bin))
  spec above = region.above.sum(bin => why.landed(counts, bin))
  spec may_land = pairs_reaching(counts, region.window)
  spec level = min(pairs_within(counts, region.below), pairs_within(counts, region.above))
  weights_are_fair(region, counts.size)
  prove region.below[0] < region.window[0] and region.above[0] < counts.size
  window_keeps_all_but_its_top(counts, region.window, region.window[0], why)
  flank_keeps_its_pairs(counts, region.below, region.below.size, why)
  flank_keeps_its_pairs(counts, region.above, region.above.size, why)
  prove window <= why.share * may_land
  prove divisor * window - a * below - b * above
    <= why.share * (divisor * may_land - (a + b) * level)
}

// Pairs that are raised within a run of bins stay in it, so only its ends count.
proof fn window_keeps_all_but_its_top(counts: [Count], bins: [Bin], first: Int, why: Explanation) {
  require every at, bin in bins { bin == first + at }
  decreases bins.size
  claim bins.sum(bin => why.landed(counts, bin))
    == why.share * bins.sum(bin => pairs_in(counts, bin))
      + why.raised_from(first - 1)
      - why.raised_from(first + bins.size - 1)

  if bins.size > 0 {
    window_keeps_all_but_its_top(counts, bins[..bins.size - 1], first, why)
  }
}

// Of the pairs that must land in a flank, its first bins lack only those that the last one raised.
proof fn flank_keeps_its_pairs(counts: [Count], flank: [Bin], size: Int, why: Explanation) {
  require 0 <= size <= flank.size, is_rising(flank), every bin in flank { bin < counts.size }
  require why.raises_only_pairs(counts)
  decreases size

  spec is_followed = 0 < size < flank.size and flank[size] == flank[size - 1] + 1
  spec lacking = if is_followed { why.raised_from(flank[size - 1]) } else { 0 }
  spec must_land =
    flank[..size].filter(bin => has_next(flank, bin)).sum(bin => pairs_in(counts, bin))
  claim flank[..size].sum(bin => why.landed(counts, bin)) + lacking >= why.share * must_land

  if size > 0 { flank_keeps_its_pairs(counts, flank, size - 1, why) }
}

// No weight is negative, and they cancel a constant and a slope.
proof fn weights_are_fair(region: Region, bin_count: Int) {
  spec (a, b, divisor) = (lower_weight(region), upper_weight(region), divisor_of(region))

  require region.fits(bin_count)

  claim a >= 0 and b >= 0 and divisor > 0
  claim divisor * region.window.size == a * region.below.size + b * region.above.size
  claim divisor * region.window.sum() == a * region.below.sum() + b * region.above.sum()

  spec (from, until) = (region.window[0], region.window[0] + region.window.size)
  weights_from_sums(region)
  sum_bounds(region.below, bin => bin, 0, from - 1)
  sum_bounds(region.above, bin => bin, until, bin_count)
}

proof fn share_is_within_the_allowance(
  net: Int,
  pair_net: Int,
  lifted: Int,
  divisor: Int,
  why: Explanation,
  busy: Int,
  pair_time: Int,
) {
  require why.unit > 0, why.share >= 0, busy >= 0, divisor > 0
  require why.share * busy <= why.unit * pair_time,
    why.lifted * busy <= why.unit * pair_time * lifted
  require why.unit * net <= why.share * pair_net + divisor * why.lifted
  claim net * busy <= (max(pair_net, 0) + divisor * lifted) * pair_time

  spec (most, pairs) = (why.unit * pair_time, max(pair_net, 0))
  prove why.unit * net * busy <= why.share * busy * pairs + divisor * (why.lifted * busy)
  prove why.share * busy * pairs <= most * pairs
  prove divisor * (why.lifted * busy) <= divisor * (most * lifted)
}
