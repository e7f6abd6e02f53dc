// The counts that a drain returns, and the energy scale of their histogram.

import ./settings { Plan }

// At a billion samples a second, this is over a century's worth.
pub const max_count = 1 << 62

pub type Count = Int where 0 <= it <= max_count

// Why a pulse didn't enter the histogram.
pub type Reason =
  | pile_up
  | reset
  | clipped
  | warm_up
  | cut_off
  | below_range
  | above_range
  | past_limit

// How many pulses were rejected for each reason. A pulse is counted under one reason only.
pub data Rejected {
  // Another pulse was too close.
  pile_up: Count = 0,

  // A reset was too close.
  reset: Count = 0,

  // A clipped sample was too close.
  clipped: Count = 0,

  // The stream had only just begun, or the baseline wasn't known yet.
  warm_up: Count = 0,

  // The stream ended before the pulse could be measured.
  cut_off: Count = 0,

  // The pulse was measured, and its energy was negative.
  below_range: Count = 0,

  // The pulse was measured, and its energy was past the last bin.
  above_range: Count = 0,

  // The pulse could have been measured, but its starting voltage was past the start limit.
  past_limit: Count = 0,
}

// What was counted between two drains.
pub data Spectrum {
  // Bin i counts the pulses from i * ev_per_bin eV up to, but not including, the next bin's start.
  bins: List<Count>,
  ev_per_bin: Int,

  // The sum of the bins and the rejections.
  detected: Count = 0,
  rejected: Rejected = Rejected {},

  // The sum of the usable and the unusable samples.
  samples: Count = 0,

  // The time in which an X-ray would have been measured. Divide a count by this to compare runs.
  usable_samples: Count = 0,
  unusable_samples: Count = 0,

  // Two X-rays that begin fewer than this many samples apart may have passed for one pulse.
  pair_time: Int,

  // The pulse threshold's energy, in millionths of an eV, or 0 if that's unknown.
  threshold_micro_ev: Int = 0,

  // The minimum spacing less the pair time, or 0 if that's unknown. It's the range of gaps at which
  // two X-rays are told apart, and then pile up.
  pile_up_time: Int = 0,
}

pub spec fn Rejected.total(self) -> Int {
  @pile_up + @reset + @clipped + @warm_up + @cut_off + @below_range + @above_range + @past_limit
}

// How many pulses have entered a bin or a rejection count.
pub spec fn Spectrum.entered(self) -> Int { @bins.sum() + @rejected.total() }

// Where a pulse is counted.
pub spec type Fate = binned(Int) | rejected(Reason)

pub spec fn Rejected.count(self, reason: Reason) -> Int {
  match reason {
    :pile_up => @pile_up
    :reset => @reset
    :clipped => @clipped
    :warm_up => @warm_up
    :cut_off => @cut_off
    :below_range => @below_range
    :above_range => @above_range
    :past_limit => @past_limit
  }
}

pub spec fn Spectrum.count(self, fate: Fate) -> Int {
  match fate {
    :binned(bin) => if 0 <= bin < @bins.size { Int(@bins[bin]) } else { 0 }
    :rejected(reason) => @rejected.count(reason)
  }
}

// Where a pulse belongs if it adds `excess` to the slow filter's reading.
pub spec fn fate_of(plan: Plan, excess: Int) -> Fate {
  bin = (excess * plan.micro_ev_per_count).floor_div(plan.slow_length * 1_000_000 * plan.ev_per_bin)
  if bin < 0 { return :rejected(:below_range) }
  if bin < plan.bin_count { :binned(bin) } else { :rejected(:above_range) }
}

// **A step is counted in the bin whose range holds its energy,** and rejected only if there's none.
pub proof fn bin_holds_the_energy(plan: Plan, height: Int) {
  spec (micro_ev, width) = (height * plan.micro_ev_per_count, plan.ev_per_bin * 1_000_000)
  claim match fate_of(plan, height * plan.slow_length) {
    :binned(bin) => 0 <= bin < plan.bin_count and bin * width <= micro_ev < (bin + 1) * width
    :rejected(:below_range) => micro_ev < 0
    :rejected(:above_range) => micro_ev >= plan.bin_count * width
    :rejected(_) => false
  }
}

pub fn Spectrum.empty(plan: Plan) -> Spectrum {
  claim result.bins.sum() == 0 and every fate: Fate { result.count(fate) == 0 }

  Spectrum {
    bins: List.filled(plan.bin_count, 0),
    ev_per_bin: plan.ev_per_bin,
    pair_time: plan.pair_time(),
    threshold_micro_ev: plan.pulse_threshold * plan.micro_ev_per_count,
    pile_up_time: plan.min_spacing() - plan.pair_time(),
  }
}

// Counts one pulse under this reason.
pub fn Rejected.enter(edit self, reason: Reason) {
  proved require @total() < max_count
  claim @total() == old @total() + 1
  claim every other: Reason { @count(other) == old @count(other) + Int(other == reason) }

  match reason {
    :pile_up => @pile_up += 1
    :reset => @reset += 1
    :clipped => @clipped += 1
    :warm_up => @warm_up += 1
    :cut_off => @cut_off += 1
    :below_range => @below_range += 1
    :above_range => @above_range += 1
    :past_limit => @past_limit += 1
  }
}

// Counts one pulse, given what the slow filter read for it and what it reads for no pulse.
pub fn Spectrum.enter_measured(edit self, plan: Plan, reading: i32, baseline: i32) {
  proved require @entered() < max_count, @bins.size == plan.bin_count
  claim @entered() == old @entered() + 1
  claim old @bins.sum() <= @bins.sum() <= old @bins.sum() + 1
  claim every fate: Fate {
    @count(fate) == old @count(fate) + Int(fate == fate_of(plan, reading - baseline))
  }

  // The energy stays a fraction until it's binned, so it's rounded only once.
  scaled_energy = (Int(reading) - baseline) * plan.micro_ev_per_count
  bin = scaled_energy.floor_div(plan.slow_length * 1_000_000 * plan.ev_per_bin)
  if bin < 0 {
    @rejected.enter(:below_range)
  } else if bin >= @bins.size {
    @rejected.enter(:above_range)
  } else {
    @bins[bin] += 1
  }
}

// How long the measured pulses would take to come at the rate that the pile-ups show, if that's
// less than the usable time. A weak run adds usable time but hardly any pile-ups, so it can't make
// the pairs of a strong one look rare.
pub fn Spectrum.busy_samples(self) -> Count {
  claim min(1, @usable_samples) <= result <= @usable_samples
  claim if @rejected.pile_up == 0 or @pile_up_time <= 0 { result == @usable_samples }

  if @rejected.pile_up == 0 or @pile_up_time <= 0 { return @usable_samples }
  measured =
    @bins.sum(count => F64(count)) + F64(@rejected.below_range) + F64(@rejected.above_range)

  // Pulses pile up past the start limit too, so those that didn't are counted there as well.
  lone = measured + F64(@rejected.past_limit)

  // The share of pulses with no other in the pile-up time on either side is e^(-2 * rate * time).
  rate = (F64(@rejected.pile_up) / lone).log1p() / (2.0 * F64(@pile_up_time))
  min((measured / rate).to_int_clamped(low: 1), @usable_samples)
}

// Why two drains weren't added.
pub table BadSum | rule: Str {
  ev_per_bin     | "the drains must have the same bin width"
  bin_count      | "the drains must have the same number of bins"
  pair_time      | "the drains must have the same pair time"
  too_large      | "no total may be more than 2^62"
}

// Says what the drains have to be.
export fn BadSum.message(self) -> Str { @rule }

// Every pulse is in one bin or one rejection count, and every sample is usable or unusable.
pub spec fn Spectrum.adds_up(self) -> Bool {
  @detected == @entered() and @samples == @usable_samples + @unusable_samples
}

spec fn Spectrum.fits_with(self, other: Spectrum) -> Bool {
  (every bin in 0..min(@bins.size, other.bins.size) { @bins[bin] + other.bins[bin] <= 1 << 62 })
    and (every why: Reason { @rejected.count(why) + other.rejected.count(why) <= 1 << 62 })
    and @detected + other.detected <= 1 << 62
    and @samples + other.samples <= 1 << 62
    and @usable_samples + other.usable_samples <= 1 << 62
    and @unusable_samples + other.unusable_samples <= 1 << 62
}

spec fn Spectrum.is_shaped_like(self, other: Spectrum) -> Bool {
  @ev_per_bin == other.ev_per_bin
    and @bins.size == other.bins.size
    and @pair_time == other.pair_time
}

spec fn Spectrum.is_sum_of(self, a: Spectrum, b: Spectrum) -> Bool {
  @is_shaped_like(a)
    and @is_shaped_like(b)
    and (every bin in 0..@bins.size { @bins[bin] == a.bins[bin] + b.bins[bin] })
    and (every why: Reason {
      @rejected.count(why) == a.rejected.count(why) + b.rejected.count(why)
    })
    and @detected == a.detected + b.detected
    and @samples == a.samples + b.samples
    and @usable_samples == a.usable_samples + b.usable_samples
    and @unusable_samples == a.unusable_samples + b.unusable_samples
    and @threshold_micro_ev == max(a.threshold_micro_ev, b.threshold_micro_ev)
    and @pile_up_time
      == if a.pile_up_time > 0 and b.pile_up_time > 0 {
        min(a.pile_up_time, b.pile_up_time)
      } else {
        max(a.pile_up_time, b.pile_up_time)
      }
}

// Returns a new drain with the sum of each count, the higher threshold and the shorter pile-up
// time, and leaves these two as they were. They may be the same one.
export fn Spectrum.plus(self, other: Spectrum) -> Spectrum fails BadSum {
  claim succeeds == (@is_shaped_like(other) and @fits_with(other))
  claim if succeeds { result.is_sum_of(self, other) }
  claim if succeeds and @adds_up() and other.adds_up() { result.adds_up() }

  if @ev_per_bin != other.ev_per_bin { fail :ev_per_bin }
  if @bins.size != other.bins.size { fail :bin_count }
  if @pair_time != other.pair_time { fail :pair_time }

  var bins = copy @bins
  for bin in 0..@bins.size { bins[bin] = add_counts(@bins[bin], other.bins[bin]) }

  Spectrum {
    bins,
    ev_per_bin: @ev_per_bin,
    detected: add_counts(@detected, other.detected),
    rejected: @rejected.plus(other.rejected),
    samples: add_counts(@samples, other.samples),
    usable_samples: add_counts(@usable_samples, other.usable_samples),
    unusable_samples: add_counts(@unusable_samples, other.unusable_samples),
    pair_time: @pair_time,
    threshold_micro_ev: max(@threshold_micro_ev, other.threshold_micro_ev),
    pile_up_time: shorter_known(@pile_up_time, other.pile_up_time),
  }
}

fn shorter_known(a: Int, b: Int) -> Int {
  if min(a, b) > 0 { min(a, b) } else { max(a, b) }
}

fn Rejected.plus(self, other: Rejected) -> Rejected fails BadSum {
  Rejected {
    pile_up: add_counts(@pile_up, other.pile_up),
    reset: add_counts(@reset, other.reset),
    clipped: add_counts(@clipped, other.clipped),
    warm_up: add_counts(@warm_up, other.warm_up),
    cut_off: add_counts(@cut_off, other.cut_off),
    below_range: add_counts(@below_range, other.below_range),
    above_range: add_counts(@above_range, other.above_range),
    past_limit: add_counts(@past_limit, other.past_limit),
  }
}

fn add_counts(a: Count, b: Count) -> Count fails BadSum {
  if a > max_count - b { fail :too_large }
  a + b
}
