// Why a search of the free bins finds a line's flanks.

part of regions

proof fn free_is_rising(scale: Scale, lines: [Line]) {
  spec free = scale.free(lines)
  claim every i in 0..free.size {
    every j in i + 1..free.size { free[i] < free[j] }
  }

  claim every bin in free {
    0 <= bin < scale.bin_count and not scale.is_listed(lines, bin)
  }
}

proof fn window_is_a_range(scale: Scale, line: Line, from: Int, until: Int, end: Int) {
  require 0 <= from <= until, 0 <= end <= scale.bin_count
  require every bin in 0..scale.bin_count { scale.is_in(line, bin) == (from <= bin < until) }
  decreases end
  claim range_list(0, end).filter(bin => scale.is_in(line, bin))
    == range_list(from, min(until, end))

  if end > 0 { window_is_a_range(scale, line, from, until, end - 1) }
}

proof fn line_splits_the_free_bins(
  scale: Scale,
  lines: [Line],
  line: Line,
  from: Int,
  until: Int,
  split: Int,
) {
  spec free = scale.free(lines)

  require lines.has(line), 0 <= from < until <= scale.bin_count, 0 <= split <= free.size
  require every bin in 0..scale.bin_count {
    (bin < from) == (bin * scale.ev_per_bin < line.from_ev)
  }

  require every bin in 0..scale.bin_count {
    (bin < until) == (bin * scale.ev_per_bin < line.until_ev)
  }

  require every at in 0..free.size { (at < split) == (free[at] < from) }

  claim scale.window(line) == range_list(from, until)
  claim scale.free_below(lines, line) == free[..split]
  claim scale.free_above(lines, line) == free[split..]
  claim every at in split..free.size { until <= free[at] }

  window_is_a_range(scale, line, from, until, scale.bin_count)

  filter_all(free[..split], bin => bin * scale.ev_per_bin < line.from_ev)
  filter_none(free[split..], bin => bin * scale.ev_per_bin < line.from_ev)
  filter_none(free[..split], bin => bin * scale.ev_per_bin >= line.until_ev)
  filter_all(free[split..], bin => bin * scale.ev_per_bin >= line.until_ev)
}

pub proof fn free_bins_ignore_order(scale: Scale, a: [Line], b: [Line]) {
  require is_permutation(a, b)
  claim scale.free(a) == scale.free(b)

  filter_same(
    range_list(0, scale.bin_count),
    bin => not scale.is_listed(a, bin),
    bin => not scale.is_listed(b, bin),
  )
}
