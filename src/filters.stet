// The fast filter that finds steps, and the slow one that measures them.
//
// Both are differences of a running sum of the samples, so neither costs more for being long. The
// fast filter runs on a whole block at once, and the slow one only where it's asked for.

import ./settings { Plan }

// A block's samples, sums and marks fit in the processor's first cache.
pub const max_block = 2048

// What the fast filter and the clipping test say of one sample.
pub data Mark { is_raised: Bool, is_reset: Bool, is_clipped: Bool }

// A Mark is stored as a byte, which is 0 for most samples.
const raised_bit: u8 = 1
const reset_bit: u8 = 2
const clipped_bit: u8 = 4

pub type Filters {
  plan: Plan,

  // The running sum after each sample, negated if steps fall. It wraps, which does no harm, since
  // only the differences across a filter's length are used, and those fit in 32 bits.
  sums: List<i32>,

  // Where the latest block begins in `sums`. All that the filters look back on lies before it.
  start: Size,
  pub readonly block_size: Size = 0,
  marks: [u8; max_block] = [0; max_block],
}
  claim history(@plan) <= @start and @start + @block_size <= @sums.size
  claim @block_size <= max_block and history(@plan) + max_block <= @sums.size

// How far back the slow filter looks.
fn history(plan: Plan) -> Size {
  plan.detection_lag() + 2 * plan.slow_length + plan.slow_gap()
}

// The filters begin as if every earlier sample had been 0.
pub fn Filters.new(plan: Plan) -> Filters {
  // The spare room keeps it rare that the history is moved, however small the blocks are.
  Filters { plan, sums: List.filled(2 * (history(plan) + max_block), 0), start: history(plan) }
}

// Runs the filters over the stream's next samples. The other methods count from the first of these.
pub fn Filters.load(edit self, block: [i16]) {
  require block.size <= max_block
  claim @block_size == block.size

  @start += @block_size
  @block_size = block.size
  if @start + block.size > @sums.size {
    kept = history(@plan)
    @sums.copy_items(@start - kept, 0, kept)
    @start = kept
  }

  end = @start + block.size
  accumulate(block, @plan, @sums[@start - 1], edit @sums[@start..end])
  mark_samples(block, @plan, @sums[@start - @plan.fast_span()..end], edit @marks[..block.size])
}

fn accumulate(block: [i16], plan: Plan, earlier_sum: i32, edit sums: [i32]) {
  require sums.size == block.size

  sign: i32 = if plan.polarity is :rising { 1 } else { -1 }
  var sum = earlier_sum
  for at, sample in block {
    sum = sum +% sign * i32(sample)
    sums[at] = sum
  }
}

// `sums` begins one span of the fast filter before the block does.
simd fn mark_samples(block: [i16], plan: Plan, sums: [i32], edit marks: [u8]) {
  require marks.size == block.size, sums.size == plan.fast_span() + block.size

  size = block.size
  before_start = sums[..size]
  before_end = sums[plan.fast_length..][..size]
  after_start = sums[plan.fast_span() - plan.fast_length..][..size]
  after_end = sums[plan.fast_span()..][..size]
  pulse_level = i32(plan.pulse_threshold * plan.fast_length)
  reset_level = i32(-plan.reset_threshold * plan.fast_length)

  for at in 0..size {
    fast = (after_end[at] -% after_start[at]) -% (before_end[at] -% before_start[at])
    is_clipped = (block[at] <= plan.clip_low) | (block[at] >= plan.clip_high)
    marks[at] = (if fast >= pulse_level { raised_bit } else { 0 })
      | (if fast <= reset_level { reset_bit } else { 0 })
      | (if is_clipped { clipped_bit } else { 0 })
  }
}

// Returns the first sample at or after `from` that is raised, reset or clipped.
pub simd fn Filters.next_marked(self, from: Size) -> Size? {
  claim if result is some(at) { from <= at < @block_size }

  for at in from..@block_size {
    if @marks[at] != 0 { return at }
  }

  none
}

pub fn Filters.mark(self, at: Size) -> Mark {
  require at < @block_size

  bits = @marks[at]
  Mark {
    is_raised: (bits & raised_bit) != 0,
    is_reset: (bits & reset_bit) != 0,
    is_clipped: (bits & clipped_bit) != 0,
  }
}

// Returns the slow filter's reading. A lone step that was detected `min_spacing() - 1` samples
// before `at` adds exactly its height times the filter's length to that.
pub fn Filters.slow(self, at: Size) -> i32 {
  require at < @block_size

  // The filter runs late, so that any step which it has reached has also been detected.
  after_end = @start + at - @plan.detection_lag()
  before_end = after_end - @plan.slow_length - @plan.slow_gap()
  after = @sums[after_end] -% @sums[after_end - @plan.slow_length]
  before = @sums[before_end] -% @sums[before_end - @plan.slow_length]
  after -% before
}
