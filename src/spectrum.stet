// The counts that a drain returns, and the energy scale of their histogram.

part adding, binning

import ./settings { Plan }

// At a billion samples a second, this is over a century's worth.
pub const max_count = 1 << 62

pub type Count = Int where 0 <= it <= max_count

// Why a pulse didn't enter the histogram.
pub type Reason =
  | pile_up
  | reset
  | clipped
  | warm_up
  | cut_off
  | below_range
  | above_range
  | past_limit

// How many pulses were rejected for each reason. A pulse is counted under one reason only.
pub data Rejected {
  // Another pulse was too close.
  pile_up: Count = 0,

  // A reset was too close.
  reset: Count = 0,

  // A clipped sample was too close.
  clipped: Count = 0,

  // The stream had only just begun, or the baseline wasn't known yet.
  warm_up: Count = 0,

  // The stream ended before the pulse could be measured.
  cut_off: Count = 0,

  // The pulse was measured, and its energy was negative.
  below_range: Count = 0,

  // The pulse was measured, and its energy was past the last bin.
  above_range: Count = 0,

  // The pulse could have been measured, but its starting voltage was past the start limit.
  past_limit: Count = 0,
}

// What was counted between two drains.
pub data Spectrum {
  // Bin i counts the pulses from i * ev_per_bin eV up to, but not including, the next bin's start.
  bins: List<Count>,
  ev_per_bin: Int,

  // The sum of the bins and the rejections.
  detected: Count = 0,
  rejected: Rejected = Rejected {},

  // The sum of the usable and the unusable samples.
  samples: Count = 0,

  // The time in which an X-ray would have been measured. Divide a count by this to compare runs.
  usable_samples: Count = 0,
  unusable_samples: Count = 0,

  // Two X-rays that begin fewer than this many samples apart may have passed for one pulse.
  pair_time: Int,

  // The pulse threshold's energy, in millionths of an eV, or 0 if that's unknown.
  threshold_micro_ev: Int = 0,

  // The minimum spacing less the pair time, or 0 if that's unknown. It's the range of gaps at which
  // two X-rays are told apart, and then pile up.
  pile_up_time: Int = 0,
}

pub spec fn Rejected.total(self) -> Int {
  @pile_up + @reset + @clipped + @warm_up + @cut_off + @below_range + @above_range + @past_limit
}

// How many pulses have entered a bin or a rejection count.
pub spec fn Spectrum.entered(self) -> Int { @bins.sum() + @rejected.total() }

// Every pulse is in one bin or one rejection count, and every sample is usable or unusable.
pub spec fn Spectrum.adds_up(self) -> Bool {
  @detected == @entered() and @samples == @usable_samples + @unusable_samples
}

// Where a pulse is counted.
pub spec type Fate = binned(Int) | rejected(Reason)

pub spec fn Rejected.count(self, reason: Reason) -> Int {
  match reason {
    :pile_up => @pile_up
    :reset => @reset
    :clipped => @clipped
    :warm_up => @warm_up
    :cut_off => @cut_off
    :below_range => @below_range
    :above_range => @above_range
    :past_limit => @past_limit
  }
}

pub spec fn Spectrum.count(self, fate: Fate) -> Int {
  match fate {
    :binned(bin) => if 0 <= bin < @bins.size { Int(@bins[bin]) } else { 0 }
    :rejected(reason) => @rejected.count(reason)
  }
}

pub fn Spectrum.empty(plan: Plan) -> Spectrum {
  claim result.bins.sum() == 0 and every fate: Fate { result.count(fate) == 0 }

  Spectrum {
    bins: List.filled(plan.bin_count, 0),
    ev_per_bin: plan.ev_per_bin,
    pair_time: plan.pair_time(),
    threshold_micro_ev: plan.pulse_threshold * plan.micro_ev_per_count,
    pile_up_time: plan.min_spacing() - plan.pair_time(),
  }
}
