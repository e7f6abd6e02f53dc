// Why the code can work out the sums in src/figures.stet without going a bin at a time.

part of figures

pub proof fn liftable_bins_are_a_run(drain: Spectrum, from: Int, first: Int, until: Int) {
  require 0 <= from <= first <= drain.bins.size, 0 <= until <= first
  require every bin in 0..first { is_within_threshold(drain, bin, first) == (bin >= from) }
  decreases until
  claim range_list(0, until).sum(bin => if is_within_threshold(drain, bin, first) {
    count_in(drain.bins, bin)
  } else {
    0
  }) == drain.bins[min(from, until)..until].sum()

  if until > 0 { liftable_bins_are_a_run(drain, from, first, until - 1) }
}

pub proof fn weights_from_sums(region: Region) {
  spec (flank_size, width) = (region.below.size, region.window.size)
  claim lower_weight(region) == width * region.above.sum() - flank_size * region.window.sum()
  claim upper_weight(region) == flank_size * region.window.sum() - width * region.below.sum()
}

// These two are `pair_net_of` and a line's pairs, times the flank size in place of the divisor.
pub spec fn scaled_pair_net(counts: [Count], region: Region) -> Int {
  level = min(pairs_within(counts, region.below), pairs_within(counts, region.above))
  region.below.size * pairs_reaching(counts, region.window) - region.window.size * level
}

pub spec fn scaled_pairs(drain: Spectrum, region: Region) -> Int {
  lifted = liftable(drain, region) * drain.bins.sum()
  (max(scaled_pair_net(drain.bins, region), 0) + lifted * region.below.size) * drain.pair_time
}

// The two weights add up to the window's bins times the distance, and the divisor is the flank size
// times it. So a level background needs neither weight.
pub proof fn pairs_from_scaled(drain: Spectrum, region: Region) {
  spec distance = region.above.sum() - region.below.sum()

  require region.fits(drain.bins.size)

  claim figures_of(drain, region).pairs == scaled_pairs(drain, region) * distance

  spec net = scaled_pair_net(drain.bins, region)
  weights_from_sums(region)
  prove distance >= 0
  prove pair_net_of(drain.bins, region) == distance * net
  prove max(pair_net_of(drain.bins, region), 0) == distance * max(net, 0)
}
