// Why the running sums and the marks are those of the waveform.

part of filters

// Each sum after `from` is the one before it plus a voltage. `sums[0]` stands for the time
// `origin`.
spec fn are_sums(sums: [i32], from: Int, until: Int, wave: Waveform, origin: Int) -> Bool {
  0 <= from
    and until <= sums.size
    and every at in from + 1..until { sums[at] -% sums[at - 1] == wave.voltage(origin + at) }
}

// These are the marks of the group that begins at `first`, as far as the waveform goes.
spec fn Marks.has_fast_bits(self, wave: Waveform, first: Int) -> Bool {
  every k in 0..group_size {
    if first + k < wave.samples.size {
      has_bit(@raised, k) == wave.is_raised(first + k)
        and has_bit(@reset, k) == wave.is_reset(first + k)
    }
  }
}

spec fn Marks.has_clip_bits(self, wave: Waveform, first: Int) -> Bool {
  every k in 0..group_size {
    if first + k < wave.samples.size { has_bit(@clipped, k) == wave.is_clipped(first + k) }
  }
}

// The fast filter, worked out from the running sums up to `sums[last]`.
spec fn fast_of(sums: [i32], last: Int, plan: Plan) -> i32 {
  first = last - plan.fast_span()
  if first < 0 or last >= sums.size { return 0 }
  (sums[last] -% sums[last - plan.fast_length]) -% (sums[first + plan.fast_length] -% sums[first])
}

// The running sum wraps, but its difference across a filter's length doesn't.
proof fn difference_is_sum(sums: [i32], first: Int, last: Int, wave: Waveform, origin: Int) {
  require first <= last <= first + 16_384, are_sums(sums, first, last + 1, wave, origin)
  claim sums[last] -% sums[first] == wave.sum(origin + first + 1, origin + last + 1)
  claim wave.sum(origin + first + 1, origin + last + 1).abs() <= 32_768 * (last - first)
  decreases last - first

  if first < last { difference_is_sum(sums, first, last - 1, wave, origin) }
}

proof fn fast_is_right(sums: [i32], last: Int, wave: Waveform, origin: Int) {
  require are_sums(sums, last - wave.plan.fast_span(), last + 1, wave, origin)
  claim fast_of(sums, last, wave.plan) == wave.fast(origin + last)

  first = last - wave.plan.fast_span()
  difference_is_sum(sums, last - wave.plan.fast_length, last, wave, origin)
  difference_is_sum(sums, first, first + wave.plan.fast_length, wave, origin)
}

spec fn Marks.is_alike(self, a: Int, b: Int) -> Bool {
  has_bit(@raised, a) == has_bit(@raised, b)
    and has_bit(@reset, a) == has_bit(@reset, b)
    and has_bit(@clipped, a) == has_bit(@clipped, b)
}

proof fn run_is_even(marks: Marks, changes: u64, lane: Int, length: Int) {
  require 0 <= lane < lane + length <= group_size
  require every k in lane..lane + length - 1 { not has_bit(changes, k) }
  require every k in 0..group_size - 1 { has_bit(changes, k) or marks.is_alike(k, k + 1) }
  claim every k in lane..lane + length { marks.is_alike(lane, k) }
}
