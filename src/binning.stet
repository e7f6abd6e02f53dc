// Enters one pulse in a bin or a rejection count. Where it belongs comes first, and then the code.

part of spectrum

// Where a pulse belongs if it adds `excess` to the slow filter's reading.
pub spec fn fate_of(plan: Plan, excess: Int) -> Fate {
  bin = (excess * plan.micro_ev_per_count).floor_div(plan.slow_length * 1_000_000 * plan.ev_per_bin)
  if bin < 0 { return :rejected(:below_range) }
  if bin < plan.bin_count { :binned(bin) } else { :rejected(:above_range) }
}

// **A step is counted in the bin whose range holds its energy,** and rejected only if there's none.
pub proof fn bin_holds_the_energy(plan: Plan, height: Int) {
  spec (micro_ev, width) = (height * plan.micro_ev_per_count, plan.ev_per_bin * 1_000_000)
  claim match fate_of(plan, height * plan.slow_length) {
    :binned(bin) => 0 <= bin < plan.bin_count and bin * width <= micro_ev < (bin + 1) * width
    :rejected(:below_range) => micro_ev < 0
    :rejected(:above_range) => micro_ev >= plan.bin_count * width
    :rejected(_) => false
  }
}

// Counts one pulse under this reason.
pub fn Rejected.enter(edit self, reason: Reason) {
  proved require @total() < max_count
  claim @total() == old @total() + 1
  claim every other: Reason { @count(other) == old @count(other) + Int(other == reason) }

  match reason {
    :pile_up => @pile_up += 1
    :reset => @reset += 1
    :clipped => @clipped += 1
    :warm_up => @warm_up += 1
    :cut_off => @cut_off += 1
    :below_range => @below_range += 1
    :above_range => @above_range += 1
    :past_limit => @past_limit += 1
  }
}

// Counts one pulse, given what the slow filter read for it and what it reads for no pulse.
pub fn Spectrum.enter_measured(edit self, plan: Plan, reading: i32, baseline: i32) {
  proved require @entered() < max_count, @bins.size == plan.bin_count
  claim @entered() == old @entered() + 1
  claim old @bins.sum() <= @bins.sum() <= old @bins.sum() + 1
  claim every fate: Fate {
    @count(fate) == old @count(fate) + Int(fate == fate_of(plan, reading - baseline))
  }

  // The energy stays a fraction until it's binned, so it's rounded only once.
  scaled_energy = (Int(reading) - baseline) * plan.micro_ev_per_count
  bin = scaled_energy.floor_div(plan.slow_length * 1_000_000 * plan.ev_per_bin)
  if bin < 0 {
    @rejected.enter(:below_range)
  } else if bin >= @bins.size {
    @rejected.enter(:above_range)
  } else {
    @bins[bin] += 1
  }
}
