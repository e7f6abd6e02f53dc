import ./evidence { Verdict }
import ./spectrum { Count, Rejected, max_count }

// One usable second, in 400 bins of 10 eV.
fn drain_of(count_in: fn(Int) -> Count) -> Spectrum {
  bins = List.filled_by(400, count_in)
  Spectrum { bins, ev_per_bin: 10, pair_time: 15, usable_samples: 40_000_000 }
}

fn peaks(counts: [(Int, Count)]) -> Spectrum {
  var drain = drain_of(_ => 0)
  for (bin, count) in counts { drain.bins[bin] = count }
  drain
}

fn findings(drain: Spectrum, energies: [(Int, Int)]) -> List<Finding> fails Refusal {
  report(drain, 40e6, 4, energies.map(((from_ev, until_ev)) => Line { from_ev, until_ev }))
}

test "a peak on a flat background is found" {
  drain = drain_of(bin => if 148 <= bin <= 151 { 600 } else { 100 })
  line = findings(Spectrum { ..drain, usable_samples: 20_000_000 }, [(1475, 1520)])[0]
  expect (line.gross, line.background, line.net, line.rate) == (2400.0, 400.0, 2000.0, 4000.0)
  expect line.error.to_fixed(3) == "50.990" and line.rate_error.to_fixed(3) == "101.980"
  expect line.pairs == 3.09 and line.verdict == :found
}

test "a listed neighbor stays out of a sloping background, and an unlisted one biases it" {
  drain = drain_of(bin => 10 * bin + if 104 <= bin <= 109 { 1000 } else { 0 })
  both = findings(drain, [(1040, 1100), (1000, 1040)])
  expect (both[0].gross, both[0].background, both[0].net) == (12_390.0, 6390.0, 6000.0)
  expect both[0].error.to_fixed(3) == "132.877" and both[0].verdict == :found
  expect (both[1].gross, both[1].net) == (4060.0, 0.0)
  expect both[1].error.to_fixed(3) == "80.087" and both[1].verdict == :not_found

  alone = findings(drain, [(1000, 1040)])[0]
  expect (alone.background, alone.net, alone.rate) == (6060.0, -2000.0, -2000.0)
  expect alone.error.to_fixed(3) == "84.202" and alone.verdict == :not_found
}

test "a curved background is found as a line, and nearer flanks lessen its net" {
  hump = drain_of(bin => 200_000 - 5 * (bin - 200) * (bin - 200))
  drain = Spectrum { ..hump, usable_samples: max_count }
  (flank_size, net) = each((4, 227_987.5), (40, 723_917.5))
  line = report(drain, 40e6, flank_size, [Line { from_ev: 1700, until_ev: 2310 }])[0]
  expect (line.gross, line.net, line.verdict) == (12_105_450.0, net, :found)
}

test "a sample rate needn't be whole" {
  drain = Spectrum { ..peaks([(101, 100)]), usable_samples: 1000 }
  line = report(drain, 2.5, 4, [Line { from_ev: 1000, until_ev: 1040 }])[0]
  expect (line.rate, line.rate_error) == (0.25, 0.025)
}

test "a peak that pairs could explain is doubtful" {
  (silver, verdict) = each((600, Verdict.doubtful), (2500, :doubtful), (2600, :found))
  drain = peaks([(52, 10_000), (148, 80_000), (200, 300), (262, 500), (296, silver)])
  lines = findings(drain, [(1460, 1500), (1980, 2020), (2600, 2640), (2940, 2980)])
  expect lines.map(line => line.net) == [80_000.0, 300.0, 500.0, F64(silver)]
  expect lines.map(line => line.pairs) == [0.0, 600.0, 0.0, 2400.0]
  expect lines.map(line => line.verdict) == [:found, :doubtful, :found, verdict]
}

test "pairs in a flank don't make the allowance negative" {
  line = findings(peaks([(49, 80_000), (101, 9)]), [(1000, 1040)])[0]
  expect line.pairs == 0.0 and line.verdict == :not_found
}

test "a window gets the pairs that may land in it, in their bin or the next" {
  // The pairs of bin 50 are in bin 100 or 101, and there are 2,400 of them.
  drain = peaks([(50, 80_000)])
  (from_ev, pairs) = each((960, 0.0), (970, 2400.0), (1000, 2400.0), (1010, 2400.0), (1020, 0.0))
  expect findings(drain, [(from_ev, from_ev + 40)])[0].pairs == pairs
}

test "pairs are taken off at the level of those that must land in the emptier flank" {
  // These make 4 pairs in bin 96, 12 in bin 100 and 9 in bin 104.
  drain = Spectrum { ..peaks([(48, 2), (52, 3)]), usable_samples: 15 }
  expect findings(drain, [(1000, 1040)])[0].pairs == 12.0 - 4.0

  // Bin 96 is now the last of the lower flank, so its pairs may have left it.
  expect findings(drain, [(1000, 1040), (970, 1000)])[0].pairs == 12.0
}

test "the bins that span the threshold energy below a window add to its pairs" {
  (threshold_micro_ev, pairs, verdict) = each(
    (250_000_000, 2460.0, Verdict.doubtful),
    (201_000_000, 2460.0, Verdict.doubtful),
    (200_000_001, 2460.0, Verdict.doubtful),
    (Int.max_value(), 2460.0, Verdict.doubtful),
    (200_000_000, 0.0, Verdict.found),
    (0, 0.0, Verdict.found),
    (Int.min_value(), 0.0, Verdict.found),
  )

  counts = peaks([(148, 80_000), (170, 2000)])
  drain = Spectrum { ..counts, detected: 82_000, samples: 40_000_000, threshold_micro_ev }
  line = findings(drain, each([(1690, 1730)], [(1690, 1730), (1460, 1500)]))[0]
  expect (line.net, line.pairs, line.verdict) == (2000.0, pairs, verdict)
}

test "adding an empty drain keeps the threshold energy, the pile-up time and a line's pairs" {
  counts = peaks([(148, 80_000), (170, 2000)])
  drain = Spectrum { ..counts, threshold_micro_ev: 250_000_000, pile_up_time: 36 }
  empty = Spectrum { ..peaks([]), usable_samples: 0 }
  sum = each(drain.plus(empty), empty.plus(drain))
  expect (sum.threshold_micro_ev, sum.pile_up_time) == (250_000_000, 36)

  line = findings(sum, [(1690, 1730)])[0]
  expect (line.pairs, line.verdict) == (2460.0, :doubtful)
}

// 8,000 of 88,000 pulses piled up, which is a rate of ln(1.1) / 72 a sample.
test "pairs go by the pile-ups, once those show a higher rate than the usable time does" {
  (usable_samples, busy_samples) =
    each((40_000_000, 40_000_000), (80_000_000, 60_434_258), (max_count, 60_434_258))
  counts = Spectrum { ..peaks([(148, 80_000)]), usable_samples, threshold_micro_ev: 250_000_000 }
  drain = Spectrum { ..counts, rejected: Rejected { pile_up: 8000 }, pile_up_time: 36 }
  for line in findings(drain, [(1690, 1730), (2940, 2980)]) {
    expect line.pairs == 80_000.0 * 80_000.0 * 15.0 / F64(busy_samples)
  }
}

test "pulses out of range and past the limit count toward the busy samples, and not the rate" {
  (past_limit, pile_up_time, pairs, verdict) = each(
    (30_000, 36, "1412.003", Verdict.doubtful),
    (0, 36, "1854.269", Verdict.doubtful),
    (30_000, 0, "480.000", Verdict.found),
    (30_000, -1, "480.000", Verdict.found),
  )

  rejected = Rejected { below_range: 600, above_range: 8000, pile_up: 12_000, past_limit }
  counts = peaks([(148, 80_000), (296, 1400)])
  drain = Spectrum { ..counts, rejected, pile_up_time, usable_samples: 200_000_000 }
  line = findings(drain, [(2940, 2980)])[0]
  expect (line.net, line.rate) == (1400.0, 280.0)
  expect line.pairs.to_fixed(3) == pairs and line.verdict == verdict
}

test "pile-ups of any number give a busy time, however few pulses were measured" {
  (count, past_limit) = (each(0, 1, max_count), each(0, max_count))
  rejected = Rejected { pile_up: each(1, max_count), above_range: count, past_limit }
  pile_up_time = each(Int.min_value(), 0, 1, Int.max_value())
  drain = Spectrum {
    ..drain_of(_ => count),
    rejected,
    pile_up_time,
    usable_samples: each(1, max_count),
  }

  line = findings(drain, [(1000, 1040)])[0]
  expect line.net == 0.0 and line.pairs.is_finite() and line.verdict == :not_found
}

test "a net has to be more than three errors" {
  nine = findings(peaks([(101, 9)]), [(1000, 1040)])[0]
  expect (nine.net, nine.error) == (9.0, 3.0) and nine.verdict == :not_found
  expect findings(peaks([(101, 10)]), [(1000, 1040)])[0].verdict == :found

  empty = findings(peaks([]), [(1000, 1040)])[0]
  figures = [empty.gross, empty.background, empty.net, empty.error, empty.rate, empty.rate_error]
  expect figures.all(figure => figure == 0.0) and empty.pairs == 0.0 and empty.verdict == :not_found
}

// The pairs are 2^60 - 3 * 2^30, and a float can't tell a net of 2^60 from one more.
test "one count decides a verdict, however large the peak" {
  (extra, verdict) = each((0, Verdict.doubtful), (1, :found))
  drain = peaks([(50, 1 << 30), (100, (1 << 60) + extra)])
  scaled = Spectrum { ..drain, pair_time: (1 << 30) - 3, usable_samples: 1 << 30 }
  expect findings(scaled, [(1000, 1040)])[0].verdict == verdict
}

test "the fullest bins cancel exactly" {
  drain = Spectrum { ..drain_of(bin => max_count - 7 * bin), usable_samples: each(1, max_count) }
  for line in findings(drain, [(1000, 1030), (1030, 1100), (1110, 3000)]) {
    expect line.net == 0.0 and line.pairs.is_finite() and line.verdict == :not_found
  }
}

// Each number is out of range until the ones before it have been refused.
test "a report is refused for the first thing that's wrong" {
  var drain = Spectrum {
    bins: [],
    ev_per_bin: 0,
    pair_time: 0,
    rejected: Rejected { below_range: 1 },
  }

  line = Line { from_ev: 500, until_ev: 500 }
  expect report(drain, 0.0, 0, []) fails Refusal { reason: :sample_rate, line: none }
  expect report(drain, 1.0, 0, []) fails Refusal { reason: :flank_size, line: none }
  expect report(drain, 1.0, 1, []) fails Refusal { reason: :line_count, line: none }
  expect report(drain, 1.0, 1, [line]) fails Refusal { reason: :ev_per_bin, line: none }
  drain.ev_per_bin = 1
  expect report(drain, 1.0, 1, [line]) fails Refusal { reason: :bin_count, line: none }
  drain.bins = [0]
  expect report(drain, 1.0, 1, [line]) fails Refusal { reason: :pair_time, line: none }
  drain.pair_time = 1
  expect report(drain, 1.0, 1, [line]) fails Refusal { reason: :no_usable_time, line: none }
  drain.usable_samples = 1
  expect report(drain, 1.0, 1, [line]) fails Refusal { reason: :noise, line: none }
  drain.rejected.below_range = 0
  expect report(drain, 1.0, 1, [line]) fails Refusal { reason: :empty_window, line: 0 }
}

fn noisy(below_range: Count, usable_samples: Count = 7_500_000) -> Spectrum {
  Spectrum { ..peaks([]), rejected: Rejected { below_range }, usable_samples }
}

test "a report is refused if too many pulses are below range" {
  line = each((1000, 1040), (500, 500))
  expect findings(noisy(1000), [(1000, 1040)]) succeeds
  expect findings(noisy(each(1001, max_count)), [line]) fails Refusal { reason: :noise, line: none }
  expect findings(noisy(1000, 7_499_999), [line]) fails Refusal { reason: :noise, .. }
  expect findings(noisy(1001, 0), [line]) fails Refusal { reason: :no_usable_time, .. }

  slowest = Spectrum { ..noisy(1, max_count), pair_time: Int.max_value() }
  expect findings(slowest, [line]) fails Refusal { reason: :noise, .. }
  expect Refusal { reason: :noise }.message()
    == "noise may be setting off pulses, so raise the pulse threshold"
}

test "a drain that's too noisy for a report can be added" {
  expect noisy(1001).plus(noisy(1001)) == noisy(2002, 15_000_000)
}

test "noise goes by a sum's totals, so a quiet drain can hide a noisy one" {
  expect findings(noisy(1001).plus(noisy(0, 7500)), [(1000, 1040)]) succeeds
  expect findings(noisy(1001).plus(noisy(0, 7499)), [(1000, 1040)]) fails Refusal {
    reason: :noise,
    ..,
  }
}

test "each number is accepted up to its limit, and no further" {
  drain = Spectrum { ..peaks([]), bins: List.filled(2200, 0), ev_per_bin: 1_000_000 }
  lines = List.filled_by(129, n => Line {
    from_ev: (1024 + n) * 1_000_000,
    until_ev: (1025 + n) * 1_000_000,
  })

  expect report(drain, 1e10, 1024, lines[..128]).size == 128
  expect report(drain, 1.0, 1025, lines[..128]) fails Refusal { reason: :flank_size, .. }
  expect report(drain, 1.0, 1, lines) fails Refusal { reason: :line_count, .. }
  for rate in [0.999, 1e10 + 1.0, -1.0, F64.nan(), F64.infinity()] {
    expect report(drain, rate, 1, lines[..1]) fails Refusal { reason: :sample_rate, .. }
  }

  wide = Spectrum { ..drain, ev_per_bin: 1_000_001 }
  long = Spectrum { ..drain, bins: List.filled((1 << 20) + 1, 0) }
  expect report(wide, 1.0, 1, lines[..1]) fails Refusal { reason: :ev_per_bin, .. }
  expect report(long, 1.0, 1, lines[..1]) fails Refusal { reason: :bin_count, .. }
}
