import random
import ./fixtures { small }
import ./settings { Polarity, Settings }

// Adds up the `length` samples that end at `last`.
fn window(samples: [i16], last: Int, length: Int) -> Int {
  samples[max(last + 1 - length, 0)..max(last + 1, 0)].sum(sample => Int(sample))
}

fn trapezoid(samples: [i16], last: Int, length: Int, gap: Int) -> Int {
  window(samples, last, length) - window(samples, last - length - gap, length)
}

test "both filters equal plain sums, across blocks of every size" {
  polarity = each(Polarity.all)
  sign = if polarity is :rising { 1 } else { -1 }
  var rng = random.new(1)
  samples = List.filled_by(12_000, _ => i16(rng.between(29_800, 30_003)))
  var filters = Filters.new(Plan.new(Settings { ..small, polarity })), first = 0

  while first < samples.size {
    size = min(rng.below(if rng.chance(0.2) { max_block + 1 } else { 70 }), samples.size - first)
    filters.load(samples[first..first + size])
    for at in 0..size {
      fast = sign * trapezoid(samples, first + at, 2, 2)
      is_clipped = samples[first + at] >= 30_000
      expect filters.mark(at) == Mark { is_raised: fast >= 40, is_reset: fast <= -200, is_clipped }
      expect filters.slow(at) == sign * trapezoid(samples, first + at - 5, 8, 5)
    }

    first += size
  }
}

test "only marked samples are found" {
  var filters = Filters.new(Plan.new(small))
  filters.load(List.filled_by(300, at => if at < 100 { i16(0) } else { 20 }))

  // A step that just reaches the threshold raises the filter only on its flat top.
  expect filters.next_marked(each(0, 101), 0) == 101
  expect filters.next_marked(103, 0) == 103 and filters.next_marked(0, 103) == 103
  expect filters.next_marked(each(104, 300, 301), 0) is none
  expect filters.next_marked(0, 104) is none
}

test "the longest filters hold a step across the whole range, while the running sum wraps" {
  longest = Settings { ..small, rise_time: 1, fast_length: 1, slow_length: 16_384 }
  var filters = Filters.new(Plan.new(longest))
  for _ in 0..40 { filters.load([i16(-32_768); max_block]) }
  for _ in 0..8 { filters.load([i16(32_767); max_block]) }

  // The slow filter runs one sample late.
  filters.load([i16(32_767)])
  expect filters.slow(0) == 65_535 * 16_384
}

test "a run ends where its mark changes, or with its group or its block" {
  var filters = Filters.new(Plan.new(Settings { ..small, clip_high: 5 }))
  filters.load(List.filled_by(100, at => if at < 10 or at == 20 { i16(0) } else { 5 }))
  expect [0, 10, 19, 20, 21, 63, 64].map(at => filters.run_length(at)) == [10, 10, 1, 1, 43, 1, 36]
}
