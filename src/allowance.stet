// The allowance for pairs, which is how much of a line's net could be two X-rays that passed for
// one. README.md gives its formula, under Pairs.

import big { Integer }
import ./figures { liftable, pairs_reaching, pairs_within, scaled_pair_net, scaled_pairs }
import ./pairs { PairSpectrum }
import ./regions { Bin, Region }
import ./spectrum { Count, Spectrum }

// A drain, with what the allowances for all its lines have in common.
pub type Allowance {
  pub readonly drain: read Spectrum,
  pub readonly busy_samples: Count,
  pairs: PairSpectrum,
}
  claim @drain.ev_per_bin >= 1 and @pairs.counts == @drain.bins
  claim @busy_samples == busy_samples_of(@drain)
  claim every method { @drain == old @drain }

pub fn Allowance.new(drain: Spectrum) -> Allowance {
  proved require drain.ev_per_bin >= 1, drain.bins.size <= 1 << 20
  claim result.drain == drain

  Allowance { drain, busy_samples: busy_samples_of(drain), pairs: PairSpectrum.new(drain.bins) }
}

// A line's pairs, times its flank size and the busy samples.
pub fn Allowance.for_line(edit self, region: Region) -> Integer {
  proved require region.fits(@drain.bins.size)
  claim result.value() == scaled_pairs(@drain, region)

  seen = at_least_zero(@pair_net(region))
  lifted = @lifted_pairs(region).mul_int(region.below.size)
  seen.add(lifted).mul_int(@drain.pair_time)
}

// A line's net in the pair spectrum, times its flank size. An energy may be anywhere in its bin, so
// a pair may really have landed one bin higher than the pair spectrum has it.
fn Allowance.pair_net(edit self, region: Region) -> Integer {
  proved require region.fits(@drain.bins.size)
  claim result.value() == scaled_pair_net(@drain.bins, region)

  window = @may_land_in(region.window)
  below = @must_land_in(region.below)
  above = @must_land_in(region.above)

  // Only the emptier flank is trusted, since the other may hold part of the window's own peak. The
  // background is level, so each bin of the window has that flank's mean.
  emptier = if below.compare(above) < 0 { below } else { above }
  window.mul_int(region.below.size).sub(emptier.mul_int(region.window.size))
}

fn Allowance.may_land_in(edit self, window: [Bin]) -> Integer {
  proved require window.size > 0, every bin in window { 0 < bin < @drain.bins.size }
  claim result.value() == pairs_reaching(@drain.bins, window)

  @pairs.sum([window[0] - 1] + window)
}

fn Allowance.must_land_in(edit self, flank: [Bin]) -> Integer {
  proved require every bin in flank { bin < @drain.bins.size }
  claim result.value() == pairs_within(@drain.bins, flank)

  @pairs.sum(flank.filter(bin => flank.has(bin + 1)))
}

// The pairs that X-rays under the threshold could make, by lifting a pulse into a line's window.
// The histogram can't show those X-rays, so they're taken to be as many as it does show.
fn Allowance.lifted_pairs(self, region: Region) -> Integer {
  proved require region.fits(@drain.bins.size)
  claim result.value() == liftable(@drain, region) * @drain.bins.sum()

  first = region.window[0]
  span = @drain.threshold_micro_ev.ceil_div(1_000_000).ceil_div(@drain.ev_per_bin)
  from = first - span.clamp(0, first)
  proof figures.liftable_bins_are_a_run(@drain, from, first, first)
  within_reach = Integer.from_i128(@pairs.counts_below(first) - @pairs.counts_below(from))
  within_reach.mul(Integer.from_i128(@pairs.counts_below(@drain.bins.size)))
}

fn at_least_zero(n: Integer) -> Integer {
  if n.negative { Integer.from_int(0) } else { n }
}

// How long the measured pulses would take to come at the rate that the pile-ups show, if that's
// less than the usable time. A weak run adds usable time but hardly any pile-ups, so it can't make
// the pairs of a strong one look rare.
pub fn busy_samples_of(drain: Spectrum) -> Count {
  claim min(1, drain.usable_samples) <= result <= drain.usable_samples
  claim if drain.rejected.pile_up == 0 or drain.pile_up_time <= 0 { result == drain.usable_samples }

  rejected = drain.rejected
  if rejected.pile_up == 0 or drain.pile_up_time <= 0 { return drain.usable_samples }
  measured =
    drain.bins.sum(count => F64(count)) + F64(rejected.below_range) + F64(rejected.above_range)

  // Pulses pile up past the start limit too, so those that didn't are counted there as well.
  lone = measured + F64(rejected.past_limit)

  // The share of pulses with no other in the pile-up time on either side is e^(-2 * rate * time).
  rate = (F64(rejected.pile_up) / lone).log1p() / (2.0 * F64(drain.pile_up_time))
  min((measured / rate).to_int_clamped(low: 1), drain.usable_samples)
}
