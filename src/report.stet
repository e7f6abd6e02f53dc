// Reports which of the caller's lines are really in a drain.

import ./allowance { Allowance }
import ./evidence { Evidence, Finding }
import ./figures { figures_of }
import ./refusal { Refusal }
import ./regions { FlankSize, Line, Region, Scale, find_regions }
import ./settings { BinCount, BinWidth }
import ./spectrum { Spectrum }

// A drain's energy scale, if it's one that a counter could have.
pub spec fn scale_of(drain: Spectrum) -> Scale? {
  if not (1 <= drain.ev_per_bin <= 1_000_000 and 1 <= drain.bins.size <= 1 << 20) { return none }
  Scale { ev_per_bin: drain.ev_per_bin, bin_count: drain.bins.size }
}

// `region` is that of `line`, among these lines.
pub spec fn is_region(
  region: Region,
  drain: Spectrum,
  lines: [Line],
  line: Line,
  flank_size: Int,
) -> Bool {
  scale_of(drain) is some(scale)
    and region.is_of(scale, lines, line, flank_size)
    and region.fits(scale.bin_count)
}

// The finding has the verdict for a region's exact figures, and was rounded from just those.
pub spec fn is_finding(
  finding: Finding,
  drain: Spectrum,
  region: Region,
  sample_rate: F64,
) -> Bool {
  finding.verdict == figures_of(drain, region).verdict() and any evidence: Evidence {
    evidence.figures() == figures_of(drain, region)
      and identical(finding, evidence.finding(sample_rate))
  }
}

// Returns a finding for each of 1 to 128 lines, in the order given. The sample rate is from 1 to
// 10^10 a second. A line's background comes from the nearest flank_size bins on each side that are
// in no line's window, and that's from 1 to 1,024.
export fn report(drain: Spectrum, sample_rate: F64, flank_size: Int, lines: [Line]) -> List<Finding>
    fails Refusal {
  claim succeeds
    == (1.0 <= sample_rate <= 1e10
      and 1 <= flank_size <= 1024
      and 1 <= lines.size <= 128
      and drain.pair_time >= 1
      and drain.usable_samples > 0
      and drain.rejected.below_range * drain.pair_time * 500 <= drain.usable_samples
      and scale_of(drain) is some(scale)
      and scale.has_room(lines, flank_size))
  claim if succeeds {
    result.size == lines.size and every at, finding in result {
      any region: Region {
        is_region(region, drain, lines, lines[at], flank_size)
          and is_finding(finding, drain, region, sample_rate)
      }
    }
  }

  if not 1.0 <= sample_rate <= 1e10 { fail Refusal { reason: :sample_rate } }
  flank = FlankSize.of(flank_size) else fail Refusal { reason: :flank_size }
  if not 1 <= lines.size <= 128 { fail Refusal { reason: :line_count } }
  ev_per_bin = BinWidth.of(drain.ev_per_bin) else fail Refusal { reason: :ev_per_bin }
  bin_count = BinCount.of(drain.bins.size) else fail Refusal { reason: :bin_count }
  if drain.pair_time < 1 { fail Refusal { reason: :pair_time } }
  if drain.usable_samples == 0 { fail Refusal { reason: :no_usable_time } }
  if is_noisy(drain) { fail Refusal { reason: :noise } }

  regions = find_regions(Scale { ev_per_bin, bin_count }, lines, flank)
  var allowance = Allowance.new(drain), findings = List<Finding>()
  for at, region in regions {
    invariant allowance.drain == drain and findings.size == at

    findings.push(Evidence.new(region, edit allowance).finding(sample_rate))
  }

  findings
}

// The usable time has to be at least this many pair times for each pulse that's below range. With
// just that many, the simulated detector's rates may read about 1% high.
const pair_times_per_pulse_below_range = 500

// Noise that sets off pulses makes rates read high. Such a pulse has no height, so about half of
// them are below range, and that count shows how often they come.
fn is_noisy(drain: Spectrum) -> Bool {
  proved require drain.pair_time >= 1

  // This divides, since the product of the count and the pair time could overflow.
  usable_pair_times = drain.usable_samples / drain.pair_time
  drain.rejected.below_range > usable_pair_times / pair_times_per_pulse_below_range
}
