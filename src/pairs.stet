// Sums over the pair spectrum. Its bin k is the sum of bin i's count times bin j's, over every
// ordered i and j with i + j = k. Nothing here is scaled by the pair time yet.
//
// Working out all of it would take 2^39 products for the largest histogram. But the sum of all its
// bins below an edge takes one pass, and a report only has four edges for each line.

part proofs/pairs

import big { Integer }
import ./regions { Bin }
import ./spectrum { Count }

pub spec fn count_in(counts: [Count], bin: Int) -> Int {
  if 0 <= bin < counts.size { Int(counts[bin]) } else { 0 }
}

// One bin of the pair spectrum.
pub spec fn pairs_in(counts: [Count], bin: Int) -> Int {
  range_list(0, bin + 1).sum(i => count_in(counts, i) * count_in(counts, bin - i))
}

spec fn pairs_below(counts: [Count], edge: Int) -> Int {
  range_list(0, edge).sum(bin => pairs_in(counts, bin))
}

// The sum of up to 2^20 counts.
pub type Total = i128 where 0 <= it <= 1 << 82

pub type PairSpectrum {
  pub readonly counts: [Count],

  // Item i is the sum of the counts up to and including bin i.
  totals: List<Total>,

  // The sum below each edge so far. A flank can have a gap for every other line, and those gaps are
  // the same for many flanks.
  known: Map<Int, Integer>,
}
  claim @counts.size <= 1 << 20 and are_totals(@totals, @counts)
  claim every edge, sum in @known { sum.value() == pairs_below(@counts, edge) }
  claim every method { @counts == old @counts }

pub fn PairSpectrum.new(counts: [Count]) -> PairSpectrum {
  proved require counts.size <= 1 << 20
  claim result.counts == counts

  var totals = List<Total>(), total: i128 = 0
  for count in counts {
    total += count
    totals.push(total)
  }

  PairSpectrum { counts, totals, known: Map() }
}

// Adds up some of its bins. Only the ends of each unbroken run cost anything.
pub fn PairSpectrum.sum(edit self, bins: [Bin]) -> Integer {
  proved require every bin in bins { bin < @counts.size }
  claim result.value() == bins.sum(bin => pairs_in(@counts, bin))

  var sum = Integer.from_int(0), end = 0
  for at, bin in bins {
    // The sum lacks the end of the latest run, which is only added once the run is over.
    invariant sum.value() + pairs_below(@counts, end)
      == bins[..at].sum(done => pairs_in(@counts, done))

    prove pairs_below(@counts, bin + 1) == pairs_below(@counts, bin) + pairs_in(@counts, bin)
    if bin != end { sum = sum.add(@below(end)).sub(@below(bin)) }
    end = bin + 1
  }

  sum.add(@below(end))
}

// Adds up the histogram's own bins below an edge, and not their pairs.
pub fn PairSpectrum.counts_below(self, edge: Bin) -> Total {
  proved require edge <= @counts.size
  claim result == @counts[..edge].sum()

  if edge == 0 { 0 } else { @totals[edge - 1] }
}

fn PairSpectrum.below(edit self, edge: Bin) -> Integer {
  proved require edge <= @counts.size
  claim result.value() == pairs_below(@counts, edge)

  if @known.get(edge) is some(sum) { return sum }
  sum = sum_below(@counts, @totals, edge)
  @known[edge] = sum
  sum
}

// Pairs each bin with all those that keep the two below the edge.
fn sum_below(counts: [Count], totals: [Total], edge: Bin) -> Integer {
  proved require edge <= counts.size, are_totals(totals, counts)
  claim result.value() == pairs_below(counts, edge)

  // The sum can take 164 bits, so each total is cut in half.
  var high: i128 = 0, low: i128 = 0
  for bin in 0..edge {
    invariant 0 <= high <= bin << 103 and 0 <= low <= bin << 103
    invariant high * (1 << 41) + low == paired(counts, edge, bin)

    (count, partners) = (i128(counts[bin]), totals[edge - 1 - bin])
    prove partners == total_below(counts, edge - bin)
    high += count * Int(partners / (1 << 41))
    low += count * Int(partners % (1 << 41))
  }

  proof all_are_paired(counts, edge)
  Integer.from_i128(high).mul_int(1 << 41).add(Integer.from_i128(low))
}
