// Why the code can work out the sums in src/figures.stet without going a bin at a time.

part of figures

pub proof fn liftable_bins_are_a_run(drain: Spectrum, from: Int, first: Int, until: Int) {
  require 0 <= from <= first <= drain.bins.size, 0 <= until <= first
  require every bin in 0..first { is_within_threshold(drain, bin, first) == (bin >= from) }
  decreases until
  claim range_list(0, until).sum(bin => if is_within_threshold(drain, bin, first) {
    count_in(drain.bins, bin)
  } else {
    0
  }) == drain.bins[min(from, until)..until].sum()

  if until > 0 { liftable_bins_are_a_run(drain, from, first, until - 1) }
}

pub proof fn weights_from_sums(region: Region) {
  spec (flank_size, width) = (region.below.size, region.window.size)
  claim lower_weight(region) == width * region.above.sum() - flank_size * region.window.sum()
  claim upper_weight(region) == flank_size * region.window.sum() - width * region.below.sum()
}
