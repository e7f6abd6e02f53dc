// Which bins measure each line: its window, and a flank on each side for the background.

part proofs/regions

import ./refusal { Refusal }
import ./settings { BinCount, BinWidth }

// Where to look for a line. Its window is the bins that start at or above from_ev, and below
// until_ev.
pub data Line { from_ev: Int, until_ev: Int }

pub type FlankSize = Int where 1 <= it <= 1024

// A bin's number, or the end of the histogram.
pub type Bin = Int where 0 <= it <= 1 << 20

// A line's bins, in rising order. A flank may have gaps, where other lines' windows are.
pub data Region { below: List<Bin>, window: List<Bin>, above: List<Bin> }

// A histogram's energy scale.
pub data Scale { ev_per_bin: BinWidth, bin_count: BinCount }

pub spec fn Scale.is_in(self, line: Line, bin: Int) -> Bool {
  0 <= bin < @bin_count and line.from_ev <= bin * @ev_per_bin < line.until_ev
}

pub spec fn Scale.window(self, line: Line) -> [Int] {
  range_list(0, @bin_count).filter(bin => @is_in(line, bin))
}

pub spec fn Scale.is_listed(self, lines: [Line], bin: Int) -> Bool {
  any line in lines { @is_in(line, bin) }
}

// The bins that are in no line's window.
pub spec fn Scale.free(self, lines: [Line]) -> [Int] {
  range_list(0, @bin_count).filter(bin => not @is_listed(lines, bin))
}

// Those of them on each side of a line.
pub spec fn Scale.free_below(self, lines: [Line], line: Line) -> [Int] {
  @free(lines).filter(bin => bin * @ev_per_bin < line.from_ev)
}

pub spec fn Scale.free_above(self, lines: [Line], line: Line) -> [Int] {
  @free(lines).filter(bin => bin * @ev_per_bin >= line.until_ev)
}

// The window of `lines[at]` isn't empty, and shares no bin with an earlier one.
pub spec fn Scale.has_own_window(self, lines: [Line], at: Int) -> Bool {
  0 <= at < lines.size
    and (any bin in 0..@bin_count { @is_in(lines[at], bin) })
    and every bin in 0..@bin_count {
      if @is_in(lines[at], bin) { not @is_listed(lines[..at], bin) }
    }
}

pub spec fn Scale.has_flanks(self, lines: [Line], line: Line, flank_size: Int) -> Bool {
  @free_below(lines, line).size >= flank_size and @free_above(lines, line).size >= flank_size
}

pub spec fn Scale.has_room(self, lines: [Line], flank_size: Int) -> Bool {
  (every at in 0..lines.size { @has_own_window(lines, at) })
    and every line in lines { @has_flanks(lines, line, flank_size) }
}

// **A line's region is its window, and the nearest free bins on each side.**
pub spec fn Region.is_of(self, scale: Scale, lines: [Line], line: Line, flank_size: Int) -> Bool {
  (below, above) = (scale.free_below(lines, line), scale.free_above(lines, line))
  0 <= flank_size <= min(below.size, above.size)
    and @below == below[below.size - flank_size..]
    and @window == scale.window(line)
    and @above == above[..flank_size]
}

pub spec fn is_rising(bins: [Bin]) -> Bool {
  every i in 0..bins.size {
    every j in i + 1..bins.size { bins[i] < bins[j] }
  }
}

// What the arithmetic needs of a region.
pub spec fn Region.fits(self, bin_count: Int) -> Bool {
  1 <= @below.size <= 1024
    and @above.size == @below.size
    and 1 <= @window.size <= 1 << 20
    and is_rising(@below)
    and is_rising(@above)
    and (every at, bin in @window { bin == @window[0] + at })
    and (every bin in @below { bin < @window[0] })
    and (every bin in @window { @window[0] <= bin < @window[0] + @window.size })
    and every bin in @above { @window[0] + @window.size <= bin < bin_count }
}

// How many bins start below an energy.
fn Scale.bins_below(self, ev: Int) -> Bin {
  claim result <= @bin_count
  claim every bin in 0..@bin_count { (bin < result) == (bin * @ev_per_bin < ev) }

  ev.ceil_div(@ev_per_bin).clamp(0, @bin_count)
}

// Returns each line's region, in the order given.
pub fn find_regions(scale: Scale, lines: [Line], flank_size: FlankSize) -> List<Region>
    fails Refusal {
  claim succeeds == scale.has_room(lines, flank_size)
  claim if succeeds {
    result.size == lines.size and every at, region in result {
      region.is_of(scale, lines, lines[at], flank_size) and region.fits(scale.bin_count)
    }
  }

  free = free_bins(scale, lines)
  var regions = List<Region>()
  for at, line in lines {
    (from, until) = (scale.bins_below(line.from_ev), scale.bins_below(line.until_ev))
    proof free_is_rising(scale, lines)
    split = free.partition_point(bin => bin < from)
    proof line_splits_the_free_bins(scale, lines, line, from, until, split)
    if split < flank_size or free.size - split < flank_size {
      fail Refusal { reason: :short_flank, line: at }
    }

    regions.push(Region {
      below: free[split - flank_size..split],
      window: List.filled_by(until - from, offset => from + offset),
      above: free[split..split + flank_size],
    })
  }

  regions
}

// Returns the bins that are in no line's window, in rising order.
fn free_bins(scale: Scale, lines: [Line]) -> List<Bin> fails Refusal {
  claim succeeds == every at in 0..lines.size { scale.has_own_window(lines, at) }
  claim if succeeds { result == scale.free(lines) }

  var is_listed = List.filled(scale.bin_count, false)
  for at, line in lines {
    invariant every bin in 0..scale.bin_count {
      is_listed[bin] == scale.is_listed(lines[..at], bin)
    }

    invariant every done in 0..at { scale.has_own_window(lines, done) }

    (from, until) = (scale.bins_below(line.from_ev), scale.bins_below(line.until_ev))
    if until <= from { fail Refusal { reason: :empty_window, line: at } }
    for bin in from..until {
      invariant every other in from..bin { not scale.is_listed(lines[..at], other) }

      if is_listed[bin] { fail Refusal { reason: :shared_bin, line: at } }
      is_listed[bin] = true
    }

    prove scale.is_in(line, from)
  }

  var free = List<Bin>()
  for bin in 0..scale.bin_count {
    invariant free == range_list(0, bin).filter(other => not scale.is_listed(lines, other))

    if not is_listed[bin] { free.push(bin) }
  }

  free
}
