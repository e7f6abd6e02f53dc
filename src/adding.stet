// Adds two drains. What a sum ought to be comes first, and then the code.

part of spectrum

spec fn Spectrum.fits_with(self, other: Spectrum) -> Bool {
  (every bin in 0..min(@bins.size, other.bins.size) { @bins[bin] + other.bins[bin] <= 1 << 62 })
    and (every why: Reason { @rejected.count(why) + other.rejected.count(why) <= 1 << 62 })
    and @detected + other.detected <= 1 << 62
    and @samples + other.samples <= 1 << 62
    and @usable_samples + other.usable_samples <= 1 << 62
    and @unusable_samples + other.unusable_samples <= 1 << 62
}

spec fn Spectrum.is_shaped_like(self, other: Spectrum) -> Bool {
  @ev_per_bin == other.ev_per_bin
    and @bins.size == other.bins.size
    and @pair_time == other.pair_time
}

spec fn Spectrum.is_sum_of(self, a: Spectrum, b: Spectrum) -> Bool {
  @is_shaped_like(a)
    and @is_shaped_like(b)
    and (every bin in 0..@bins.size { @bins[bin] == a.bins[bin] + b.bins[bin] })
    and (every why: Reason {
      @rejected.count(why) == a.rejected.count(why) + b.rejected.count(why)
    })
    and @detected == a.detected + b.detected
    and @samples == a.samples + b.samples
    and @usable_samples == a.usable_samples + b.usable_samples
    and @unusable_samples == a.unusable_samples + b.unusable_samples
    and @threshold_micro_ev == max(a.threshold_micro_ev, b.threshold_micro_ev)
    and @pile_up_time
      == if a.pile_up_time > 0 and b.pile_up_time > 0 {
        min(a.pile_up_time, b.pile_up_time)
      } else {
        max(a.pile_up_time, b.pile_up_time)
      }
}

// Why two drains weren't added.
pub table BadSum | rule: Str {
  ev_per_bin     | "the drains must have the same bin width"
  bin_count      | "the drains must have the same number of bins"
  pair_time      | "the drains must have the same pair time"
  too_large      | "no total may be more than 2^62"
}

// Says what the drains have to be.
export fn BadSum.message(self) -> Str { @rule }

// Returns a new drain with the sum of each count, the higher threshold and the shorter pile-up
// time, and leaves these two as they were. They may be the same one.
export fn Spectrum.plus(self, other: Spectrum) -> Spectrum fails BadSum {
  claim succeeds == (@is_shaped_like(other) and @fits_with(other))
  claim if succeeds { result.is_sum_of(self, other) }
  claim if succeeds and @adds_up() and other.adds_up() { result.adds_up() }

  if @ev_per_bin != other.ev_per_bin { fail :ev_per_bin }
  if @bins.size != other.bins.size { fail :bin_count }
  if @pair_time != other.pair_time { fail :pair_time }

  var bins = copy @bins
  for bin in 0..@bins.size { bins[bin] = add_counts(@bins[bin], other.bins[bin]) }

  Spectrum {
    bins,
    ev_per_bin: @ev_per_bin,
    detected: add_counts(@detected, other.detected),
    rejected: @rejected.plus(other.rejected),
    samples: add_counts(@samples, other.samples),
    usable_samples: add_counts(@usable_samples, other.usable_samples),
    unusable_samples: add_counts(@unusable_samples, other.unusable_samples),
    pair_time: @pair_time,
    threshold_micro_ev: max(@threshold_micro_ev, other.threshold_micro_ev),
    pile_up_time: shorter_known(@pile_up_time, other.pile_up_time),
  }
}

fn shorter_known(a: Int, b: Int) -> Int {
  if min(a, b) > 0 { min(a, b) } else { max(a, b) }
}

fn Rejected.plus(self, other: Rejected) -> Rejected fails BadSum {
  Rejected {
    pile_up: add_counts(@pile_up, other.pile_up),
    reset: add_counts(@reset, other.reset),
    clipped: add_counts(@clipped, other.clipped),
    warm_up: add_counts(@warm_up, other.warm_up),
    cut_off: add_counts(@cut_off, other.cut_off),
    below_range: add_counts(@below_range, other.below_range),
    above_range: add_counts(@above_range, other.above_range),
    past_limit: add_counts(@past_limit, other.past_limit),
  }
}

fn add_counts(a: Count, b: Count) -> Count fails BadSum {
  if a > max_count - b { fail :too_large }
  a + b
}
