// The fast filter that finds steps, and the slow one that measures them.
//
// Both are differences of a running sum of the samples, so neither costs more for being long. The
// fast filter runs on a whole block at once, and the slow one only where it's asked for.

part proofs/filters

import masks
import ./settings { Plan, Polarity }
import ./waveform { Waveform }

// A block's samples and sums fit in the processor's first cache.
pub const max_block = 2048

// Samples are filtered in groups, with one bit of a u64 for each.
const group_size = 64

// What the fast filter and the clipping test say of one sample.
pub data Mark { is_raised: Bool, is_reset: Bool, is_clipped: Bool }

// The same for a group. The bits past the end of a block mean nothing.
data Marks { raised: u64 = 0, reset: u64 = 0, clipped: u64 = 0 }

pub type Filters {
  pub readonly plan: Plan,

  // The running sum after each sample, negated if steps fall. It wraps, which does no harm, since
  // only the differences across a filter's length are used, and those fit in 32 bits.
  sums: List<i32>,

  // Where the latest block begins in `sums`. All that the filters look back on lies before it.
  start: Size,
  pub readonly block_size: Size = 0,
  marks: [Marks; max_block / group_size] = [Marks {}; max_block / group_size],

  // All that has been loaded, up to the end of the latest block.
  pub readonly wave: ProofOnly<Waveform>,
}
  claim @wave.plan == @plan and @block_size <= @wave.samples.size
  claim history(@plan) <= @start and @start + @block_size <= @sums.size
  claim @block_size <= max_block and history(@plan) + max_block + group_size <= @sums.size
  // **The sums and the marks are those of the waveform.**
  claim are_sums(@sums, @start - history(@plan), @start + @block_size, @wave, @origin())
  claim every group in 0..max_block / group_size {
    @marks[group].has_clip_bits(@wave, @block_start() + group * group_size)
      and @marks[group].has_fast_bits(@wave, @block_start() + group * group_size)
  }

// The time of the latest block's first sample.
pub spec fn Filters.block_start(self) -> Int { @wave.samples.size - @block_size }

// The time that `sums[0]` stands for.
spec fn Filters.origin(self) -> Int { @block_start() - @start }

// How far back the slow filter looks.
fn history(plan: Plan) -> Size {
  plan.fast_span() - 1 + 2 * plan.slow_length + plan.slow_gap()
}

// The filters begin as if every earlier sample had been 0.
pub fn Filters.new(plan: Plan) -> Filters {
  // The spare room keeps it rare that the history is moved, however small the blocks are.
  Filters {
    plan,
    sums: List.filled(2 * (history(plan) + max_block), 0),
    start: history(plan),
    wave: proof_only(Waveform { plan, samples: [] }),
  }
}

// Runs the filters over the stream's next samples. The other methods count from the first of these.
pub simd fn Filters.load(edit self, block: [i16]) {
  require block.size <= max_block
  claim @block_size == block.size and @wave == (old @wave).followed_by(block)

  @wave = proof_only(@wave.followed_by(block))
  @start += @block_size
  @block_size = block.size
  if @start + block.size + group_size > @sums.size {
    kept = history(@plan)
    @sums.copy_items(@start - kept, 0, kept)
    @start = kept
  }

  spec origin = @wave.samples.size - block.size - @start
  spec oldest = @start - history(@plan)

  // A last group that's short is padded with zeros, whose sums the next block overwrites.
  whole_groups = block.size / group_size
  rest = block[whole_groups * group_size..]
  var padded = [i16(0); group_size]
  padded[..rest.size].copy_from(rest)

  // The marks are a separate pass, since loading a vector that straddles two recent stores is slow.
  var sum = @sums[@start - 1]
  for group in 0..block.size.ceil_div(group_size) {
    invariant sum == @sums[@start + group * group_size - 1]
    invariant are_sums(@sums, oldest, @start + min(group * group_size, block.size), @wave, origin)

    at = group * group_size
    samples = if group < whole_groups { block[at..][..group_size] } else { padded[..] }
    sum = accumulate(samples, @plan.polarity, sum, edit @sums[@start + at..][..group_size])
    @marks[group].clipped = masks.bitmask_x64(k => {
      (samples[k] <= @plan.clip_low) | (samples[k] >= @plan.clip_high)
    })
  }

  for group in 0..block.size.ceil_div(group_size) {
    // Each group's marks stay right while the later ones are filled in.
    invariant every done in 0..group {
      @marks[done].has_fast_bits(@wave, origin + @start + done * group_size)
    }

    reach = @sums[@start + group * group_size - @plan.fast_span()..]
    (@marks[group].raised, @marks[group].reset) = run_fast_filter(reach, @plan)
    spec first = origin + @start + group * group_size
    prove every k in 0..min(group_size, block.size - group * group_size) {
      fast_of(reach, @plan.fast_span() + k, @plan) == @wave.fast(first + k)
    } by {
      fast_is_right(reach, @plan.fast_span() + k, @wave, first - @plan.fast_span())
    }
  }
}

// Writes a group's running sums, and returns the last.
inline fn accumulate(samples: [i16], polarity: Polarity, earlier: i32, edit sums: [i32]) -> i32 {
  require samples.size == group_size, sums.size == group_size
  claim result == sums[group_size - 1]
  claim every k in 0..group_size {
    sums[k] -% (if k == 0 { earlier } else { sums[k - 1] })
      == if polarity is :rising { Int(samples[k]) } else { -Int(samples[k]) }
  }

  flip: i32 = if polarity is :rising { 0 } else { -1 }
  var sum = earlier
  for at in 0..group_size by 8 {
    // Eight running sums take three vector additions.
    var ones = [i32(0); 8], twos = [i32(0); 8], fours = [i32(0); 8], eights = [i32(0); 8]
    for k in 0..8 { ones[k] = (i32(samples[at + k]) ^ flip) -% flip }
    for k in 0..8 {
      twos[k] = ones[k] +% if k >= 1 { ones[k - 1] } else { 0 }
    }

    for k in 0..8 {
      fours[k] = twos[k] +% if k >= 2 { twos[k - 2] } else { 0 }
    }

    for k in 0..8 {
      eights[k] = fours[k] +% if k >= 4 { fours[k - 4] } else { 0 }
    }

    for k in 0..8 { sums[at + k] = sum +% eights[k] }
    sum = sum +% eights[7]
  }

  sum
}

// Returns which of a group's samples are raised, and which are reset. `sums` begins one span of the
// fast filter before the group does.
inline fn run_fast_filter(sums: [i32], plan: Plan) -> (u64, u64) {
  require sums.size >= plan.fast_span() + group_size
  claim every k in 0..group_size {
    fast = fast_of(sums, plan.fast_span() + k, plan)
    has_bit(result.0, k) == (fast >= plan.pulse_threshold * plan.fast_length)
      and has_bit(result.1, k) == (fast <= -plan.reset_threshold * plan.fast_length)
  }

  before_start = sums[..group_size]
  before_end = sums[plan.fast_length..][..group_size]
  after_start = sums[plan.fast_span() - plan.fast_length..][..group_size]
  after_end = sums[plan.fast_span()..][..group_size]
  var fast = [i32(0); group_size]
  for k in 0..group_size {
    fast[k] = (after_end[k] -% after_start[k]) -% (before_end[k] -% before_start[k])
  }

  pulse_level = i32(plan.pulse_threshold * plan.fast_length)
  reset_level = i32(-plan.reset_threshold * plan.fast_length)
  (masks.bitmask_x64(k => fast[k] >= pulse_level), masks.bitmask_x64(k => fast[k] <= reset_level))
}

// Returns the first sample at or after `from` that is reset or clipped, or that is raised and isn't
// before `raised_from`.
pub fn Filters.next_marked(self, from: Size, raised_from: Size) -> Size? {
  claim if result is some(at) { from <= at < @block_size and @is_wanted(at, raised_from) }
  claim every at in from..(result else @block_size) { not @is_wanted(at, raised_from) }

  for group in from / group_size..@block_size.ceil_div(group_size) {
    invariant every at in from..min(group * group_size, @block_size) {
      not @is_wanted(at, raised_from)
    }

    first = group * group_size
    marks = @marks[group]
    marked = marks.reset | marks.clipped | without_lowest(marks.raised, raised_from - first)
    wanted = without_lowest(marked, from - first)
    prove every k in 0..min(group_size, @block_size - first) {
      has_bit(wanted, k) == (first + k >= from and @is_wanted(first + k, raised_from))
    }

    if wanted != 0 {
      at = first + masks.first_set_bit(wanted)
      return if at < @block_size { at } else { none }
    }
  }

  none
}

spec fn Filters.is_wanted(self, at: Int, raised_from: Int) -> Bool {
  time = @block_start() + at
  @wave.is_reset(time) or @wave.is_clipped(time) or (@wave.is_raised(time) and at >= raised_from)
}

fn without_lowest(bits: u64, count: Int) -> u64 {
  claim every k in 0..64 { has_bit(result, k) == (k >= count and has_bit(bits, k)) }

  if count <= 0 { bits } else if count < 64 { (bits >> count) << count } else { 0 }
}

pub fn Filters.mark(self, at: Size) -> Mark {
  require at < @block_size
  claim result.is_raised == @wave.is_raised(@block_start() + at)
  claim result.is_reset == @wave.is_reset(@block_start() + at)
  claim result.is_clipped == @wave.is_clipped(@block_start() + at)

  marks = @marks[at / group_size]
  bit = u64(1) << (at % group_size)
  Mark {
    is_raised: (marks.raised & bit) != 0,
    is_reset: (marks.reset & bit) != 0,
    is_clipped: (marks.clipped & bit) != 0,
  }
}

// Returns how many samples in a row have the same mark as `at`, up to the end of its group.
pub fn Filters.run_length(self, at: Size) -> Size {
  require at < @block_size
  claim 1 <= result <= @block_size - at
  claim every time in @block_start() + at..@block_start() + at + result {
    @wave.is_raised(time) == @wave.is_raised(@block_start() + at)
      and @wave.is_reset(time) == @wave.is_reset(@block_start() + at)
      and @wave.is_clipped(time) == @wave.is_clipped(@block_start() + at)
  }

  // Bit k is set if the sample after k has another mark.
  marks = @marks[at / group_size]
  changes = (marks.raised ^ (marks.raised >> 1))
    | (marks.reset ^ (marks.reset >> 1))
    | (marks.clipped ^ (marks.clipped >> 1))
  lane = at % group_size
  length = min(masks.first_set_bit(changes >> lane) + 1, min(group_size - lane, @block_size - at))
  proof run_is_even(marks, changes, lane, length)
  length
}

// Returns the slow filter's reading. A lone step that was detected `wait_time() - 1` samples
// before `at` adds exactly its height times the filter's length to that.
pub fn Filters.slow(self, at: Size) -> i32 {
  require at < @block_size
  claim result == @wave.slow(@block_start() + at - @wave.delay())

  // The filter runs late, so that any step or reset which it has reached has also been detected.
  after_end = @start + at - (@plan.fast_span() - 1)
  before_end = after_end - @plan.slow_length - @plan.slow_gap()
  after = @sums[after_end] -% @sums[after_end - @plan.slow_length]
  before = @sums[before_end] -% @sums[before_end - @plan.slow_length]
  proof difference_is_sum(@sums, after_end - @plan.slow_length, after_end, @wave, @origin())
  proof difference_is_sum(@sums, before_end - @plan.slow_length, before_end, @wave, @origin())
  after -% before
}

// Whether a pulse that's due to be measured on `at` started past the limit.
pub fn Filters.is_past_limit(self, at: Size) -> Bool {
  require at < @block_size
  claim result == @wave.is_past_limit(@block_start() + at - @wave.delay())

  highest = highest_start(@plan) else return false
  start = @start + at - start_lag(@plan)
  @sums[start] -% @sums[start - 1] > highest
}

// How many of the samples from `from` up to `until` that's true of.
pub inline fn Filters.count_past_limit(self, from: Size, until: Size) -> Int {
  require from <= until <= @block_size
  claim result == @wave.due_past_limit(@block_start() + from, @block_start() + until)

  highest = highest_start(@plan) else return 0
  first = @start + from - start_lag(@plan)
  count_above(@sums[first - 1..first + until - from], highest)
}

// The start limit, negated as the sums are if steps fall.
fn highest_start(plan: Plan) -> i32? {
  limit = try plan.start_limit
  if plan.polarity is :rising { i32(limit) } else { -i32(limit) }
}

// How long before a pulse is due it starts. That's on the last sample before the slow filter's gap.
fn start_lag(plan: Plan) -> Size { plan.fast_span() - 1 + plan.min_spacing() }

// Counts the samples that are above `highest`, given their running sums and the one before them.
simd fn count_above(sums: [i32], highest: i32) -> Int {
  require 1 <= sums.size <= max_block + 1

  var count = i32(0)
  for at in 1..sums.size { count += i32(sums[at] -% sums[at - 1] > highest) }
  count
}
