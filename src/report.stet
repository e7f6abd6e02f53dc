// Reports which of the caller's lines are really in a drain.

import ./evidence { Evidence, Finding }
import ./pairs { PairSpectrum }
import ./refusal { Refusal }
import ./regions { FlankSize, Line, Scale, find_regions }
import ./settings { BinCount, BinWidth }
import ./spectrum { Spectrum }

// Returns a finding for each of 1 to 128 lines, in the order given. The sample rate is from 1 to
// 10^10 a second. A line's background comes from the nearest flank_size bins on each side that are
// in no line's window, and that's from 1 to 1,024.
export fn report(drain: Spectrum, sample_rate: F64, flank_size: Int, lines: [Line]) -> List<Finding>
    fails Refusal {
  if not 1.0 <= sample_rate <= 1e10 { fail Refusal { reason: :sample_rate } }
  flank = FlankSize.of(flank_size) else fail Refusal { reason: :flank_size }
  if not 1 <= lines.size <= 128 { fail Refusal { reason: :line_count } }
  ev_per_bin = BinWidth.of(drain.ev_per_bin) else fail Refusal { reason: :ev_per_bin }
  bin_count = BinCount.of(drain.bins.size) else fail Refusal { reason: :bin_count }
  if drain.pair_time < 1 { fail Refusal { reason: :pair_time } }
  if drain.usable_samples == 0 { fail Refusal { reason: :no_usable_time } }

  regions = find_regions(Scale { ev_per_bin, bin_count }, lines, flank)
  var pairs = PairSpectrum.new(drain.bins), findings = List<Finding>()
  for region in regions {
    findings.push(Evidence.new(drain, region, edit pairs).finding(sample_rate))
  }

  findings
}
