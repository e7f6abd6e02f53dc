// Sums over the pair spectrum. Its bin k is the sum of bin i's count times bin j's, over every
// ordered i and j with i + j = k. Nothing here is scaled by the pair time yet.
//
// Working out all of it would take 2^39 products for the largest histogram. But the sum of all its
// bins below an edge takes one pass, and a report only has four edges for each line.

import big { Integer }
import ./regions { Bin }
import ./spectrum { Count }

// The sum of up to 2^20 counts.
type Total = i128 where 0 <= it <= 1 << 82

pub type PairSpectrum {
  counts: [Count],

  // Item i is the sum of the counts up to and including bin i.
  totals: List<Total>,

  // The sum below each edge so far. A flank can have a gap for every other line, and those gaps are
  // the same for many flanks.
  known: Map<Int, Integer>,
}

pub fn PairSpectrum.new(counts: [Count]) -> PairSpectrum {
  proved require counts.size <= 1 << 20

  var totals = List<Total>(), total: i128 = 0
  for count in counts {
    total += count
    totals.push(total)
  }

  PairSpectrum { counts, totals, known: Map() }
}

// Adds up some of its bins. Only the ends of each unbroken run cost anything.
pub fn PairSpectrum.sum(edit self, bins: [Bin]) -> Integer {
  proved require every bin in bins { bin < @counts.size }

  var sum = Integer.from_int(0), end = 0
  for bin in bins {
    if bin != end { sum = sum.add(@below(end)).sub(@below(bin)) }
    end = bin + 1
  }

  sum.add(@below(end))
}

fn PairSpectrum.below(edit self, edge: Bin) -> Integer {
  proved require edge <= @counts.size

  if @known.get(edge) is some(sum) { return sum }
  sum = sum_below(@counts[..edge], @totals[..edge])
  @known[edge] = sum
  sum
}

// Pairs each bin with all those that keep the two below the edge, which is where these lists end.
fn sum_below(counts: [Count], totals: [Total]) -> Integer {
  proved require counts.size == totals.size <= 1 << 20

  // The sum can take 164 bits, so each total is cut in half.
  var high: i128 = 0, low: i128 = 0
  for bin, count in counts {
    partners = totals[totals.size - 1 - bin]
    high += i128(count) * Int(partners / (1 << 41))
    low += i128(count) * Int(partners % (1 << 41))
  }

  Integer.from_i128(high).mul_int(1 << 41).add(Integer.from_i128(low))
}
