// Weighs one line's counts against its background and its pairs.
//
// All of it is in whole numbers until the figures are given out, since rounding could tip a verdict
// that's on the edge, or leave a net where a huge background should cancel.

import big { Integer }
import ./allowance { Allowance }
import ./figures { Figures, divisor_of, figures_of, lower_weight, upper_weight }
import ./pairs { count_in }
import ./regions { Bin, Region }
import ./spectrum { Count }

// A line is found if its net less its pairs is more than three errors, and doubtful if only its net
// is. A weaker beam makes fewer pairs, and so settles a doubtful line.
pub type Verdict = not_found | doubtful | found

// What a report says of one line.
pub data Finding {
  // The counts in its window.
  gross: F64,

  // The straight line through its two flanks, summed over the window.
  background: F64,

  // The gross less the background, which may be negative, and its standard error.
  net: F64,
  error: F64,

  // Those two per usable second.
  rate: F64,
  rate_error: F64,

  // How much of the net could be two X-rays that passed for one, of which one may have been under
  // the threshold. It's only an allowance, so it hasn't been taken off the net or the rate.
  pairs: F64,
  verdict: Verdict,
}

// The counts in a line's flanks and its window.
data Sums { below: Integer, window: Integer, above: Integer }

// The background is (below * the lower flank's sum + above * the upper one's) / divisor. The
// divisor is the flank size times the distance, which is from one flank's sum of bin numbers to the
// other's.
data Weights { below: Int, above: Int, distance: Int, divisor: Int }

fn Weights.new(region: Region) -> Weights {
  proved require region.fits(1 << 20)
  claim result.below == lower_weight(region) and result.above == upper_weight(region)
  claim result.divisor == divisor_of(region)
  claim result.distance == region.above.sum() - region.below.sum()

  proof figures.weights_from_sums(region)
  (below, window, above) = (region.below.sum(), region.window.sum(), region.above.sum())
  (flank_size, width) = (region.below.size, region.window.size)
  Weights {
    below: width * above - flank_size * window,
    above: flank_size * window - width * below,
    distance: above - below,
    divisor: flank_size * (above - below),
  }
}

// These two are times the divisor.
fn Weights.background(self, sums: Sums) -> Integer {
  sums.below.mul_int(@below).add(sums.above.mul_int(@above))
}

fn Weights.net(self, sums: Sums) -> Integer { sums.window.mul_int(@divisor).sub(@background(sums)) }

// The error's square, times the divisor's.
fn Weights.variance(self, sums: Sums) -> Integer {
  sums.window
    .mul_int(@divisor)
    .mul_int(@divisor)
    .add(sums.below.mul_int(@below).mul_int(@below))
    .add(sums.above.mul_int(@above).mul_int(@above))
}

// A line's figures before rounding. They're times the divisor, as the weights give them, and the
// pairs are also times the busy samples.
pub type Evidence {
  gross: Integer,
  background: Integer,
  net: Integer,
  variance: Integer,
  pairs: Integer,
  divisor: Int,
  usable_samples: Count,
  busy_samples: Count,
}

pub spec fn Evidence.figures(self) -> Figures {
  Figures {
    gross: @gross.value(),
    background: @background.value(),
    net: @net.value(),
    variance: @variance.value(),
    pairs: @pairs.value(),
    divisor: @divisor,
    usable_samples: @usable_samples,
    busy_samples: @busy_samples,
  }
}

pub proof fn Evidence.equals_by_figures(self, other: Evidence) {
  claim if @figures() == other.figures() { self == other }

  @gross.equals_by_value(other.gross)
  @background.equals_by_value(other.background)
  @net.equals_by_value(other.net)
  @variance.equals_by_value(other.variance)
  @pairs.equals_by_value(other.pairs)
}

// Weighs a line in the allowance's drain.
pub fn Evidence.new(region: Region, edit allowance: Allowance) -> Evidence {
  proved require region.fits(allowance.drain.bins.size)
  claim result.figures() == figures_of(allowance.drain, region)
  claim allowance.drain == old allowance.drain

  weights = Weights.new(region)
  counts = Sums {
    below: sum_of(allowance.drain.bins, region.below),
    window: sum_of(allowance.drain.bins, region.window),
    above: sum_of(allowance.drain.bins, region.above),
  }

  // The allowance is already times the flank size, so the distance makes that the divisor.
  proof figures.pairs_from_scaled(allowance.drain, region)
  Evidence {
    gross: counts.window,
    background: weights.background(counts),
    net: weights.net(counts),
    variance: weights.variance(counts),
    pairs: allowance.for_line(region).mul_int(weights.distance),
    divisor: weights.divisor,
    usable_samples: allowance.drain.usable_samples,
    busy_samples: allowance.busy_samples,
  }
}

fn sum_of(counts: [Count], bins: [Bin]) -> Integer {
  proved require bins.size <= 1 << 20, every bin in bins { bin < counts.size }
  claim result.value() == bins.sum(bin => count_in(counts, bin))

  Integer.from_i128(bins.sum(bin => i128(counts[bin])))
}

fn Evidence.verdict(self) -> Verdict {
  claim result == @figures().verdict()

  excess = @net.mul_int(@busy_samples).sub(@pairs)
  variance = @variance.mul_int(@busy_samples).mul_int(@busy_samples)
  if is_over_three_errors(excess, variance) { return :found }
  if is_over_three_errors(@net, @variance) { :doubtful } else { :not_found }
}

fn is_over_three_errors(excess: Integer, variance: Integer) -> Bool {
  excess.sign() > 0 and excess.mul(excess).compare(variance.mul_int(9)) > 0
}

pub fn Evidence.finding(self, sample_rate: F64) -> Finding {
  claim result.verdict == @figures().verdict()

  (divisor, usable_samples) = (F64(@divisor), F64(@usable_samples))
  net = rounded(@net) / divisor
  error = rounded(@variance).sqrt() / divisor
  Finding {
    gross: rounded(@gross),
    background: rounded(@background) / divisor,
    net,
    error,
    rate: net * sample_rate / usable_samples,
    rate_error: error * sample_rate / usable_samples,
    pairs: rounded(@pairs) / divisor / F64(@busy_samples),
    verdict: @verdict(),
  }
}

// No figure reaches 2^300, and a float only overflows at 2^1024.
fn rounded(n: Integer) -> F64 { n.to_float() else F64.infinity() }
