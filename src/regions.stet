// Which bins measure each line: its window, and a flank on each side for the background.

import ./refusal { Refusal }
import ./settings { BinCount, BinWidth }

// Where to look for a line. Its window is the bins that start at or above from_ev, and below
// until_ev.
pub data Line { from_ev: Int, until_ev: Int }

pub type FlankSize = Int where 1 <= it <= 1024

// A bin's number, or the end of the histogram.
pub type Bin = Int where 0 <= it <= 1 << 20

// A line's bins, in rising order. A flank may have gaps, where other lines' windows are.
pub data Region { below: List<Bin>, window: List<Bin>, above: List<Bin> }

// A histogram's energy scale.
pub data Scale { ev_per_bin: BinWidth, bin_count: BinCount }

// How many bins start below an energy.
fn Scale.bins_below(self, ev: Int) -> Bin { ev.ceil_div(@ev_per_bin).clamp(0, @bin_count) }

// Returns each line's region, in the order given.
pub fn find_regions(scale: Scale, lines: [Line], flank_size: FlankSize) -> List<Region>
    fails Refusal {
  free = free_bins(scale, lines)
  var regions = List<Region>()
  for at, line in lines {
    (from, until) = (scale.bins_below(line.from_ev), scale.bins_below(line.until_ev))
    split = free.partition_point(bin => bin < from)
    if split < flank_size or free.size - split < flank_size {
      fail Refusal { reason: :short_flank, line: at }
    }

    regions.push(Region {
      below: free[split - flank_size..split],
      window: List.filled_by(until - from, offset => from + offset),
      above: free[split..split + flank_size],
    })
  }

  regions
}

// Returns the bins that are in no line's window, in rising order.
fn free_bins(scale: Scale, lines: [Line]) -> List<Bin> fails Refusal {
  var is_listed = List.filled(scale.bin_count, false)
  for at, line in lines {
    (from, until) = (scale.bins_below(line.from_ev), scale.bins_below(line.until_ev))
    if until <= from { fail Refusal { reason: :empty_window, line: at } }
    for bin in from..until {
      if is_listed[bin] { fail Refusal { reason: :shared_bin, line: at } }
      is_listed[bin] = true
    }
  }

  var free = List<Bin>()
  for bin in 0..scale.bin_count {
    if not is_listed[bin] { free.push(bin) }
  }

  free
}
