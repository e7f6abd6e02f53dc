// Why a straight background and pairs leave no net beyond the allowance.

import ../figures { divisor_of, figures_of, lower_weight, net_of, upper_weight, weights_from_sums }
import ../pairs { count_in, pairs_in }
import ../regions { Bin, Region }
import ../spectrum { Count, Spectrum }

pub proof fn net_is_within_pairs(
  drain: Spectrum,
  region: Region,
  start: Int,
  slope: Int,
  share: Int,
  unit: Int,
) {
  spec (counts, figures) = (drain.bins, figures_of(drain, region))

  require region.fits(counts.size)
  require unit > 0, share >= 0, share * drain.usable_samples <= unit * drain.pair_time
  require every bin in region.window { excess(counts, bin, start, slope, share, unit) <= 0 }
  require every bin in region.below { excess(counts, bin, start, slope, share, unit) >= 0 }
  require every bin in region.above { excess(counts, bin, start, slope, share, unit) >= 0 }

  claim figures.net * drain.usable_samples <= figures.pairs

  spec (a, b, divisor) = (lower_weight(region), upper_weight(region), divisor_of(region))
  spec below = region.below.sum(bin => excess(counts, bin, start, slope, share, unit))
  spec window = region.window.sum(bin => excess(counts, bin, start, slope, share, unit))
  spec above = region.above.sum(bin => excess(counts, bin, start, slope, share, unit))
  spec pair_net = net_of(region, bin => pairs_in(counts, bin))
  weights_are_fair(region, counts.size)
  excess_adds_up(counts, region.below, start, slope, share, unit)
  excess_adds_up(counts, region.window, start, slope, share, unit)
  excess_adds_up(counts, region.above, start, slope, share, unit)

  // The straight line cancels, so the excess's net is the counts' less the pairs'. It's at most 0.
  prove window <= 0 and below >= 0 and above >= 0
  prove divisor * window - a * below - b * above == unit * figures.net - share * pair_net
  prove divisor * window - a * below - b * above <= 0
  share_is_within_the_allowance(
    figures.net, pair_net, share, unit, drain.usable_samples, drain.pair_time,
  )
}

// What the straight line and the pairs leave of a bin's count.
pub spec fn excess(
  counts: [Count],
  bin: Int,
  start: Int,
  slope: Int,
  share: Int,
  unit: Int,
) -> Int {
  unit * count_in(counts, bin) - start - slope * bin - share * pairs_in(counts, bin)
}

proof fn excess_adds_up(
  counts: [Count],
  bins: [Bin],
  start: Int,
  slope: Int,
  share: Int,
  unit: Int,
) {
  decreases bins.size
  claim bins.sum(bin => excess(counts, bin, start, slope, share, unit))
    == unit * bins.sum(bin => count_in(counts, bin))
      - start * bins.size
      - slope * bins.sum()
      - share * bins.sum(bin => pairs_in(counts, bin))

  if bins.size > 0 {
    excess_adds_up(counts, bins[..bins.size - 1], start, slope, share, unit)
  }
}

// No weight is negative, and they cancel a constant and a slope.
proof fn weights_are_fair(region: Region, bin_count: Int) {
  spec (a, b, divisor) = (lower_weight(region), upper_weight(region), divisor_of(region))

  require region.fits(bin_count)

  claim a >= 0 and b >= 0 and divisor > 0
  claim divisor * region.window.size == a * region.below.size + b * region.above.size
  claim divisor * region.window.sum() == a * region.below.sum() + b * region.above.sum()

  spec (from, until) = (region.window[0], region.window[0] + region.window.size)
  weights_from_sums(region)
  sum_bounds(region.below, bin => bin, 0, from - 1)
  sum_bounds(region.above, bin => bin, until, bin_count)
}

proof fn share_is_within_the_allowance(
  net: Int,
  pair_net: Int,
  share: Int,
  unit: Int,
  usable: Int,
  pair_time: Int,
) {
  require unit > 0, share >= 0, usable >= 0, share * usable <= unit * pair_time
  require unit * net <= share * pair_net
  claim net * usable <= max(pair_net, 0) * pair_time
}
